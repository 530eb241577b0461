import ./screens { has_line, screen_after }

test "the list narrows with each key, and says why each person matched" {
  expect screen_after("").contains("Xiao Zhang")
  screen = screen_after("shivawn")
  expect has_line(screen, ["Siobhán O'Connor", "Database Engineer", "Platform", "sounds like"])
  expect not screen.contains("Xiao Zhang")
}

test "Enter does nothing if nobody matches, and Esc clears the search" {
  expect screen_after("plktrsk\r").contains("Nobody matches.")
  expect screen_after("plktrsk\x1b") == screen_after("")
}

test "a user who wasn't named picks themselves first" {
  expect screen_after("", me: "").contains("Who are you?")
  expect screen_after("preeya\r", me: "") == screen_after("")
}

test "today is read from the user's own clock" {
  evening = "2027-01-06T20:00:00Z"
  expect screen_after("", at: evening).contains("Today, Wed 6 Jan 2027")
  expect screen_after("", me: "xiao", at: evening).contains("Today, Thu 7 Jan 2027")
}

test "the arrows change the day, and t returns to today" {
  expect screen_after("sean\r\x1b[C\x1b[C").contains("Fri 8 Jan 2027")
  expect screen_after("sean\r\x1b[D/").contains("Tue 5 Jan 2027")
  expect screen_after("sean\r\x1b[Dt") == screen_after("sean\r")
  expect screen_after("sean\rd9998-12-31\r\x1b[C").contains("31 Dec 9998")
}

test "a day can be typed, from either page" {
  expect screen_after("sean\rd2027-03-01\r").contains("Mon 1 Mar 2027")
  expect screen_after("se\x042027-03-01\ran\r") == screen_after("sean\rd2027-03-01\r")
  expect screen_after("sean\rd2027-03-01\rd\r") == screen_after("sean\r")
}

test "a day that doesn't exist is refused" {
  expect screen_after("\x042027-02-30\r").contains("That isn't a date")
  expect screen_after("\x042027-02-30\r\x1b") == screen_after("")
}
