import ./screens { has_line, screen_after }

const up = "\x1b[A"
const down = "\x1b[B"

fn is_page_of(screen: Str, name: Str) -> Bool { has_line(screen, [name, "Reporting line"]) }

test "a page shows the team and the nearest shared manager" {
  screen = screen_after("sean\r")
  expect is_page_of(screen, "Seán Murphy") and has_line(screen, ["Team", "Platform"])
  expect screen.contains("Shared manager  José Núñez")
  expect screen.contains("manager Krzysztof Wałęsa") and screen.contains("team    Nguyễn Thị Linh")
}

test "Enter opens the selected match" {
  expect is_page_of(screen_after("shawn{down}\r"), "Seán Murphy")
}

test "a page says when one of you is above the other" {
  expect screen_after("peggy\r").contains("Shared manager  None (you report up to")
  expect screen_after("priya\r", me: "zoe").contains("Shared manager  José Núñez (Priya Raman")
  expect not screen_after("priya\r").contains("Shared manager")
}

test "the reporting line can be walked up and down" {
  expect is_page_of(screen_after("sean\rm"), "Krzysztof Wałęsa")
  expect is_page_of(screen_after("sean\rmmmmm"), "Margaret Okafor")
  expect is_page_of(screen_after("sean\rs"), "José Núñez")
  expect is_page_of(screen_after("sean\r{up}{up}\r{down}{down}\r"), "Zoë van der Berg")
}

test "Esc retraces the walk, and / starts again" {
  expect screen_after("sean\rmm\x1b\x1b") == screen_after("sean\r")
  expect screen_after("sean\r\r\x1b") == screen_after("sean")
  expect screen_after("sean\rmm/") == screen_after("")
}
