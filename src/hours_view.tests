import ./screens { sample, says, screen_after }

test "shared hours are given on both clocks, and drawn" {
  screen = screen_after("linh\r")
  expect screen.contains("Both at work 09:00–12:00 (16:00–19:00 for them)")
  expect screen.contains("      00    03    06    09    12    15    18    21")
  expect screen.contains("You   ··················██████░░░░░░░░░░·············· Europe/London")
  expect screen.contains("Them  ······░░░░░░░░░░░░██████························ Asia/Ho_Chi")
}

test "their clock is left out if it's the same as mine" {
  expect screen_after("sean\r").contains("Both at work 09:00–17:00  ")
  expect screen_after("priya\r").contains("You work 09:00–17:00")
}

test "their weekday is given if it's another date for them" {
  expect screen_after("lakshmi\r", me: "shawn")
    .contains("Both at work 09:30–17:00 (21:00–04:30 for them)")
  file = sample.replace("America/Chicago", "America/Los_Angeles")
  expect screen_after("shawn\r", me: "xiao", file: file.replace("Asia/Singapore", "Asia/Tokyo"))
    .contains("Both at work 09:00–10:00 (Tue 16:00–17:00 for them)")
}

test "each stretch of shared hours is given" {
  expect screen_after("jose\r")
    .contains("Both at work 09:00–13:00, 14:30–17:00 (10:00–14:00, 15:30–18:00 for them)")
}

test "a day with nothing in common says so" {
  expect screen_after("shivawn\r").contains("No hours in common.  ")
  expect screen_after("sean\r", me: "zoe").contains("No hours in common. You don't work that day.")
  expect screen_after("sean\r", me: "niamh").contains("No hours in common. You're away that day.")
}

test "someone whose shift reaches into their day off isn't said to have no hours" {
  friday = screen_after("lakshmi\rd2027-01-08\r", me: "lakshmi")
  expect says(friday, "You work 00:00–05:00")
  expect says(friday, "Not away, but only works 00:00–05:00 that day, your time")
}

test "a substitute who isn't at work until my day is over comes with a warning" {
  file = sample
    .replace("America/Chicago", "America/Anchorage")
    .replace(`"from": "2027-01-05"`, `"from": "2027-01-04"`)
  monday = screen_after("francois\rd2027-01-04\r", me: "xiao", file: file)
  expect says(monday, "Ask Shawn Wright, who is covering. They have no working hours that day.")
}
