import ./screens { screen_after }

test "shared hours are given on both clocks, and drawn" {
  screen = screen_after("linh\r")
  expect screen.contains("Both at work 09:00–12:00 (16:00–19:00 for them)")
  expect screen.contains("      00    03    06    09    12    15    18    21")
  expect screen.contains("You   ··················██████░░░░░░░░░░·············· Europe/London")
  expect screen.contains("Them  ······░░░░░░░░░░░░██████························ Asia/Ho_Chi")
}

test "their clock is left out if it's the same as mine" {
  expect screen_after("sean\r").contains("Both at work 09:00–17:00  ")
  expect screen_after("priya\r").contains("You work 09:00–17:00")
}

test "a day with nothing in common says so" {
  expect screen_after("shivawn\r").contains("No hours in common.  ")
  expect screen_after("sean\r", me: "zoe").contains("No hours in common. You don't work that day.")
  expect screen_after("sean\r", me: "niamh").contains("No hours in common. You're away that day.")
}
