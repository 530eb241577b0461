import ./screens { has_line, screen_after }

test "the list narrows with each key, and says why each person matched" {
  expect screen_after("").contains("Xiao Zhang")
  screen = screen_after("shivawn")
  expect has_line(screen, ["Siobhán O'Connor", "Database Engineer", "Platform", "sounds like"])
  expect not screen.contains("Xiao Zhang")
}

test "Enter does nothing if nobody matches, and Esc clears the search" {
  expect screen_after("plktrsk\r").contains("Nobody matches.")
  expect screen_after("plktrsk\x1b") == screen_after("")
}

test "a user who wasn't named picks themselves first" {
  expect screen_after("", me: "").contains("Who are you?")
  expect screen_after("preeya\r", me: "") == screen_after("")
}
