import ./screens { sample, says, screen_after }

const eight = "jose\ra/zoe\ra/sean\ra/linh\ra/shawn\ra/xiao\ra/neev\ra/soren\ra/"

test "colleagues stay in the order that they were added" {
  var call = Call.new()
  for number in [5, 2, 7, 2] { expect call.add(Id(number)) }
  call.take_off(Id(5))
  expect call.add(Id(5)) and call.colleagues == [Id(2), Id(7), Id(5)]
}

test "a adds a colleague or takes them off, and their page says so" {
  size = each((80, 24), (80, 22), (60, 12), (40, 10))
  expect screen_after("soren\r", size: size).contains("a add")
  added = screen_after("soren\ra", size: size)
  expect added.contains("On the call") and added.contains("a drop")
  expect says(added, "Working that day: José Núñez.")
  expect screen_after("soren\raa", size: size) == screen_after("soren\r", size: size)
  expect screen_after("soren\ra/soren\r", size: size) == added
  expect not screen_after("soren\ram", size: size).contains("On the call")
}

test "a does nothing on my own page" {
  expect screen_after("priya\ra") == screen_after("priya\r")
  expect not screen_after("priya\r").contains("a add")
}

test "a ninth colleague is refused until there's room" {
  size = each((80, 24), (40, 10))
  refused = screen_after("{eight}robert\ra", size: size)
  expect refused.contains("The call is full.") and not refused.contains("On the call")
  for keys in ["robert\r", "robert\ram", "robert\ra\x1b\r", "robert\ra/robert\r"] {
    expect not screen_after(eight + keys, size: size).contains("The call is full.")
  }

  expect screen_after("{eight}zoe\ra/robert\ra", size: size).contains("On the call")
}

test "that the call is full is said on any day, until I leave the page" {
  expect screen_after("{eight}robert\ra\x1b[C").contains("The call is full.")
  back = screen_after("{eight}robert\ra\x1b[Cp\x1b")
  expect back.contains("╭ Robert Schmidt") and not back.contains("The call is full.")
}

test "a long name doesn't hide that someone is on the call" {
  file = sample.replace("Seán Murphy", "Seán {"Murphy ".repeat(20)}")
  expect screen_after("sean\ra", size: each((40, 10), (80, 24)), file: file).contains("On the call")
}
