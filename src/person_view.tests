import ./screens { has_line, screen_after }

const up = "\x1b[A"
const down = "\x1b[B"

fn is_page_of(screen: Str, name: Str) -> Bool { has_line(screen, [name, "Reporting line"]) }

test "a page shows the team and the nearest shared manager" {
  screen = screen_after("sean\r")
  expect is_page_of(screen, "Seán Murphy") and has_line(screen, ["Team", "Platform"])
  expect screen.contains("Shared manager  José Núñez")
  expect screen.contains("manager Krzysztof Wałęsa") and screen.contains("team    Nguyễn Thị Linh")
}

test "Enter opens the selected match" {
  expect is_page_of(screen_after("shawn{down}\r"), "Seán Murphy")
}

test "a page says when one of you is above the other" {
  expect screen_after("peggy\r").contains("Shared manager  None (you report up to")
  expect screen_after("priya\r", me: "zoe").contains("Shared manager  José Núñez (Priya Raman")
  expect not screen_after("priya\r").contains("Shared manager")
}

test "the reporting line can be walked up and down" {
  expect is_page_of(screen_after("sean\rm"), "Krzysztof Wałęsa")
  expect is_page_of(screen_after("sean\rmmmmm"), "Margaret Okafor")
  expect is_page_of(screen_after("sean\rs"), "José Núñez")
  expect is_page_of(screen_after("sean\r{up}{up}\r{down}{down}\r"), "Zoë van der Berg")
}

test "Esc retraces the walk, and / starts again" {
  expect screen_after("sean\rmm\x1b\x1b") == screen_after("sean\r")
  expect screen_after("sean\r\r\x1b") == screen_after("sean")
  expect screen_after("sean\rmm/") == screen_after("")
}

test "someone who is away is marked, and their substitutes are followed" {
  expect has_line(screen_after("shivawn"), ["Siobhán", "away"])
  screen = screen_after("shivawn\r")
  expect screen.contains("Away through Fri 15 Jan 2027 (Vacation)")
  expect screen.contains("Also away: Krzysztof Wałęsa")
  expect screen.contains("Ask Nguyễn Thị Linh, who is covering.")
  expect is_page_of(screen_after("shivawn\rc"), "Nguyễn Thị Linh")
}

test "the cover follows the chosen day" {
  expect screen_after("shivawn\r\x1b[C").contains("Ask Krzysztof Wałęsa, who is covering.")
  expect screen_after("shivawn\rd2027-01-09\r").contains("no working hours that day")
  back = screen_after("shivawn\rd2027-01-18\r")
  expect back.contains("Present") and not back.contains("Ask ")
}

test "a circle is reported, and a manager who is away is passed over" {
  screen = screen_after("neev\r")
  expect screen.contains("The substitutes lead in a circle")
  expect screen.contains("Ask Robert Schmidt, the nearest present")
  expect screen_after("neev\rd2027-01-08\r").contains("Ask François Lefèvre, the nearest present")
}

test "a manager is offered if no substitute is named" {
  screen = screen_after("soren\r")
  expect screen.contains("No substitute is named.") and screen.contains("Ask Zoë van der Berg")
}
