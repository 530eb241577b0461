import ./example_files {
  Entry, Leave, all_hours, file_of, january, kim_abroad, person, two_substitutes,
}
import ./screens { Browser, down, has_line, sample, screen_after, up }

const eight = ["jose", "zoe", "sean", "peggy", "krzysztof", "francois", "neev", "shivawn"]

// Returns the screen after `me` has added these people, opened the plan and typed these keys. Today
// is Monday 4 January, and the chosen day is Wednesday.
fn plan_of(
  names: [Str],
  keys: Str = "",
  me: Str = "priya",
  size: (Int, Int) = (80, 24),
  file: [u8] = sample,
) -> Text {
  adding = names.map(name => "{name}\ra/").join("")
  all_keys = "\x042027-01-06\r{adding}\x10{keys}"
  screen_after(all_keys, me: me, at: "2027-01-04T12:00:00Z", size: size, file: file)
}

fn times_in(screen: Str) -> List<Text> {
  screen.lines()[1..].filter(line => line.contains(" 2027 ")).map(line => "{line.trim()}")
}

test "the plan opens from a page or the search, and Esc goes back" {
  expect screen_after("sean\r").contains("p plan") and screen_after("").contains("ctrl+p plan")
  expect screen_after("sean\rp") == screen_after("se\x10")
  expect screen_after("sean\rp").contains("To add someone, open their page and press a.")
  expect screen_after("sean\rmp\x1b") == screen_after("sean\rm")
  expect screen_after("se{down}\x10\x1b\r") == screen_after("se{down}\r")
  expect screen_after("sean\rp/") == screen_after("")
}

test "there's no plan until I've said who I am" {
  expect screen_after("\x10", me: "") == screen_after("", me: "")
}

test "it lists five times, and the chosen one on each colleague's clock" {
  screen = plan_of(["jose", "zoe"], down)
  expect times_in(screen) == [
    "Thu 7 Jan 2027 09:00–13:00",
    "Thu 7 Jan 2027 14:30–16:00",
    "Mon 11 Jan 2027 09:00–13:00",
    "Mon 11 Jan 2027 14:30–16:00",
    "Tue 12 Jan 2027 09:00–13:00",
  ]
  expect has_line(screen, ["1 José Núñez", "Thu 15:30–17:00"])
  expect has_line(screen, ["2 Zoë van der Berg", "Thu 15:30–17:00"])
  expect plan_of(["jose", "zoe"], down + up) == plan_of(["jose", "zoe"])
}

test "+ and - change the length, from 15 to 240 minutes" {
  both = ["jose", "zoe"]
  expect plan_of(both).contains("\n30 minutes") and plan_of(both, "---").contains("\n15 minutes")
  expect plan_of(both, "{down}++++") == plan_of(both, down).replace("30 minutes", "90 minutes")
  mornings =
    ["Thu 7", "Mon 11", "Tue 12", "Thu 14", "Mon 18"].map(day => "{day} Jan 2027 09:00–13:00")
  expect times_in(plan_of(both, "+++++")) == mornings
  longest = plan_of(both, "+".repeat(14))
  expect longest.contains("240 minutes") and times_in(longest) == mornings
  expect plan_of(both, "+".repeat(15)) == longest
  expect plan_of(both, "+/sean\rp") == plan_of(both, "+")
}

test "when other times are listed, the first is chosen" {
  expect plan_of(["jose", "zoe"], "{down}+++++") == plan_of(["jose", "zoe"], "+++++")
  expect plan_of(["jose", "zoe"], "{down}\x1b\x10") == plan_of(["jose", "zoe"])
}

test "when only the starts of the times change, the first is chosen too" {
  wednesday = "d2027-01-11\r{down}{down}"
  expect plan_of(["shawn", "sean"], wednesday).contains("2 Seán Murphy   Wed 15:00–17:00")
  expect plan_of(["shawn", "sean"], "{wednesday}+").contains("2 Seán Murphy   Wed 15:00–17:00")

  screen = plan_of(["shawn", "sean"], "{wednesday}+1")
  expect times_in(screen)[0] == "Mon 11 Jan 2027 09:00–17:00"
  expect screen.contains("1 Seán Murphy  Mon 09:00–17:00")
}

// Opens the plan at the first of these moments, and types each step's keys at its own. Returns the
// listed times after each step, and which of them is chosen.
fn choices_after(me: Str, names: [Str], steps: [(Str, Str)]) -> List<(List<Text>, Size)> {
  var browser = Browser.new(me)
  _ = browser.press(names.map(name => "{name}\ra/").join("") + "\x10", "2027-01-{steps[0].0}Z")
  steps.map(((at, keys)) => {
    screen = browser.press(keys, "2027-01-{at}Z")
    (times_in(screen), browser.app.time_choice.selected)
  })
}

test "whatever I do, the first time is chosen just when it changes a listed one" {
  (me, names) = each(
    ("priya", "shawn sean"),
    ("priya", "sean linh"),
    ("priya", "jose zoe"),
    ("priya", "shivawn sean"),
    ("lakshmi", "shawn robert"),
  )
  at = each("06T10:20:00", "06T20:00:00")
  day = each("", "d2027-01-05\r", "d2027-01-11\r")
  keys = each("1", "2", "+", "-", "c", "t", "\x1b[C", "\x1b[D", "d2027-01-06\r")
  [(before, chosen), (after, still_chosen)] = choices_after(me, names.words().list(), [
    (at, "{day}{down}{down}"),
    (at, keys),
  ]) else panic("there are two steps")
  expect chosen == 2 and still_chosen == if after == before { 2 } else { 0 }
}

test "the clock keeps my choice when it moves the start of today's time, even at midnight" {
  (me, earlier, later) =
    each(("priya", "06T15:10:00", "06T15:20:00"), ("lakshmi", "06T18:25:00", "06T18:35:00"))

  // These keys change no time, and may be typed just as the clock moves one.
  keys = each("", "+", "c")
  [(before, _), (after, chosen)] = choices_after(
    me,
    ["shawn"],
    [(earlier, down + down), (later, keys)],
  ) else panic("there are two steps")
  expect after[0] != before[0] and after[1..] == before[1..] and chosen == 2
}

test "the clock keeps my choice after I've picked today by its date" {
  steps = [
    ("06T15:10:00", "{down}{down}"[..]),
    ("06T15:10:00", "d2027-01-06\r"),
    ("06T15:20:00", ""),
  ]
  expect choices_after("priya", ["shawn"], steps).map(step => step.1) == [2, 2, 2]
}

test "when the clock takes away today's time, the first is chosen" {
  steps = [("06T16:20:00", "{down}{down}"[..]), ("06T16:35:00", "")]
  [(before, chosen), (after, then_chosen)] =
    choices_after("priya", ["shawn"], steps) else panic("there are two steps")
  expect before[0] == "Wed 6 Jan 2027 16:30–17:00"
  expect chosen == 2 and before[2] == "Fri 8 Jan 2027 15:00–17:00"
  expect then_chosen == 0 and after[0] == "Thu 7 Jan 2027 15:00–17:00"
}

test "the day changes as it does on a page" {
  expect times_in(plan_of(["linh"], "\x1b[C"))[0] == "Thu 7 Jan 2027 09:00–12:00"
  expect times_in(plan_of(["linh"], "\x1b[D"))[0] == "Tue 5 Jan 2027 09:00–12:00"
  expect times_in(plan_of(["linh"], "d2027-02-01\r"))[0] == "Mon 1 Feb 2027 09:00–12:00"
  expect times_in(plan_of(["linh"], "t"))[0] == "Tue 5 Jan 2027 09:00–12:00"
  expect screen_after("linh\rap", at: "2027-01-06T11:20:00Z").contains("Wed 6 Jan 2027 11:30–12:00")
}

test "a number takes that colleague off" {
  three = ["linh", "shawn", "sean"]
  expect plan_of(three).contains("No time suits everyone in the next year.")
  expect plan_of(three, each("0", "4")) == plan_of(three)
  screen = plan_of(three, "2")
  expect screen.contains("2 Seán Murphy") and not screen.contains("Shawn")
  expect times_in(screen)[0] == "Wed 6 Jan 2027 09:00–12:00"
  expect plan_of(three, "111") == plan_of([])
}

test "a ninth colleague becomes number 8 once another is taken off" {
  expect plan_of(eight + ["robert"]) == plan_of(eight)
  expect plan_of(eight + ["robert", "zoe", "robert"]).contains("8 Robert Schmidt")
}

test "an end on a later date shows that date" {
  first = plan_of(["shawn"], me: "lakshmi")
  expect times_in(first)[..2]
    == ["Wed 6 Jan 2027 00:00–04:30", "Wed 6 Jan 2027 21:00–Thu 7 Jan 2027 04:30"]
  expect has_line(first, ["1 Shawn Wright", "Tue 12:30–17:00"])
  expect has_line(plan_of(["shawn"], down, me: "lakshmi"), ["1 Shawn Wright", "Wed 09:30–17:00"])
  expect has_line(plan_of(["lakshmi"], me: "shawn"), ["1 Lakshmi Iyer", "Wed 21:00–Thu 04:30"])

  always = sample.replace("mon-fri 09:00-17:00", "mon-sun 00:00-24:00")
  expect times_in(plan_of(["sean"], file: always)) == ["Wed 6 Jan 2027 00:00–Wed 5 Jan 2028 24:00"]
}

test "a shift that's written as two is one time, unless an absence cancels the second" {
  (absences, first): (List<Leave>, Str) = each(
    ([], "Mon 11 Jan 2027 09:00–Tue 12 Jan 2027 05:00"),
    ([january(12, 12)], "Mon 11 Jan 2027 09:00–24:00"),
  )
  bo = Entry { ..person("Bo Berg"), hours: ["mon 09:00-24:00", "tue 00:00-05:00"], absences }
  file = file_of([person("Priya"), bo], hours: all_hours)
  expect times_in(plan_of(["bo"], "d2027-01-11\r", file: file))[0] == first
}

test "at 80x24, five times and eight colleagues are in view together" {
  screen = plan_of(eight, file: sample.replace("Murphy", "Murphy ".repeat(each(1, 20))))
  expect times_in(screen).size == 5
  for number in 1..=8 {
    expect screen.lines().any(line => line.starts_with("{number} ") and line.contains(":00–"))
  }
}

test "from 80x24 up, the times are headed with whose clock they're on" {
  size = each((80, 24), (120, 40), (79, 24), (80, 23), (120, 23), (40, 10))
  screen = screen_after(
    eight.map(name => "{name}\ra/").join("") + "\x10",
    at: "2027-01-07T12:00:00Z",
    size: size,
  )
  is_large = size.0 >= 80 and size.1 >= 24
  expect screen.contains("Times, on your clock") == is_large
  expect screen.lines()[if is_large { 3 } else { 2 }].starts_with("Mon 18 Jan 2027 09:00–13:00")
  if is_large {
    expect times_in(screen).size == 5
    for number in 1..=8 { expect screen.contains("\n{number} ") }
  }
}

test "the times without a colleague are headed too, but there's no heading without a time" {
  expect plan_of(["linh", "shawn"]).contains("Times, on your clock\nWithout Nguyễn Thị Linh:")
  expect not plan_of(["linh", "shawn"], size: (80, 23)).contains("your clock")
  expect not plan_of(["linh"], me: "shawn").contains("your clock")
  expect not plan_of([]).contains("your clock")
}

test "from 40x10 up, the chosen time is in view, or that there's none" {
  size = (each(40, 42, 79), each(10, 11, 14, 24))
  expect plan_of(eight, down.repeat(4), size: size).contains("Thu 21 Jan 2027 09:00–13:00")
  overnight = plan_of(["shawn"], down.repeat(4), me: "lakshmi", size: size)
  expect overnight.contains("Tue 12 Jan 2027 21:00–")
    and overnight.contains("Wed 13 Jan 2027 04:30")
  expect plan_of(eight[..6] + ["linh", "shawn"], size: size)
    .contains("No time suits everyone in the next year.")
}

test "the plan hints at the keys that work" {
  rest = "+/- length  c cover  escape back  / find  q quit  d day (←→)"
  (screen, hints) = each(
    (plan_of([], size: (100, 24)), rest),
    (plan_of(["jose"], size: (100, 24)), "↑↓ time  1 drop  {rest}"),
    (plan_of(["linh", "shawn"], size: (100, 24)), "1-2 drop  {rest}"),
  )
  expect screen.lines().last() == some(hints[..])
}

test "when nothing suits, it gives the first time without each colleague who makes a difference" {
  expect times_in(plan_of(["linh", "shawn", "sean"])) == [
    "Without Nguyễn Thị Linh: Wed 6 Jan 2027 15:00–17:00",
    "Without Shawn Wright: Wed 6 Jan 2027 09:00–12:00",
  ]
  expect times_in(plan_of(["linh", "shawn", "sean"], "+".repeat(11)))
    == ["Without Shawn Wright: Mon 29 Mar 2027 09:00–13:00"]
  expect not plan_of(["linh", "sean"]).contains("Without")

  alone = plan_of(["linh"], me: "shawn")
  expect alone.contains("No time suits everyone") and not alone.contains("Without")
}

test "on a narrow screen, a time without someone is on the row below their name" {
  expect plan_of(["linh", "shawn"], size: (40, 10))
    .contains("Without Shawn Wright:\n  Wed 6 Jan 2027 09:00–12:00")
}

test "cover stands in only while that's turned on" {
  off = plan_of(["shivawn"])
  expect off.contains("Cover may stand in: off")
    and times_in(off)[0] == "Mon 18 Jan 2027 09:00–17:00"
  expect plan_of(["shivawn"], "cc") == off

  on = plan_of(["shivawn"], "c")
  expect on.contains("Cover may stand in: on") and plan_of(["shivawn"], "c/\x10") == on
  expect times_in(on)[..2] == ["Wed 6 Jan 2027 09:00–12:00", "Thu 7 Jan 2027 09:00–16:00"]
  expect has_line(on, ["1 Nguyễn Thị Linh for Siobhán O'Connor", "Wed 16:00–19:00"])
  expect has_line(plan_of(["shivawn"], "c{down}"), [
    "1 Krzysztof Wałęsa for Siobhán O'Connor",
    "Thu 10:00–17:00",
  ])
}

test "the stand-in follows the date, until the colleague is back" {
  for at, (time, row) in [
    ("Wed 6 Jan 2027 14:00–17:00", "1 Robert Schmidt for Niamh Byrne  Wed 09:00–12:00"),
    ("Thu 7 Jan 2027 14:00–17:00", "1 Robert Schmidt for Niamh Byrne  Thu 09:00–12:00"),
    ("Fri 8 Jan 2027 09:00–16:00", "1 François Lefèvre for Niamh Byrne  Fri 10:00–17:00"),
    ("Mon 11 Jan 2027 09:00–17:00", "1 Niamh Byrne  Mon 09:00–17:00"),
    ("Tue 12 Jan 2027 09:00–17:00", "1 Niamh Byrne  Tue 09:00–17:00"),
  ] {
    screen = plan_of(["neev"], "c{down.repeat(at)}")
    expect times_in(screen)[at] == time and screen.contains(row)
  }
}

// I'm in Los Angeles, where the afternoon is Kim's next morning.
fn plan_with_kim(keys: Str, absent_until: Int) -> Text {
  file = kim_abroad("America/Los_Angeles", "Australia/Sydney", 12, absent_until)
  plan_of(["kim"], "d2027-01-11\rc{keys}", me: "me", file: file)
}

test "nobody stands in for a colleague who is already back on her own clock" {
  back = plan_with_kim("", absent_until: 12)
  expect times_in(back)[0] == "Tue 12 Jan 2027 14:00–17:00"
  expect back.contains("1 Kim Park  Wed 09:00–12:00")

  longer = plan_with_kim("", absent_until: 13)
  expect times_in(longer)[..2] == ["Tue 12 Jan 2027 14:00–17:00", "Wed 13 Jan 2027 14:00–17:00"]
  expect longer.contains("1 Sam Hill for Kim Park  Wed 09:00–12:00")
  expect plan_with_kim(down, absent_until: 13).contains("1 Kim Park  Thu 09:00–12:00")
}

test "a usual substitute stands in when the one that an absence names is away too" {
  screen = plan_of(["ann"], "d2027-01-11\rc", file: two_substitutes())
  expect times_in(screen)[0] == "Mon 11 Jan 2027 09:00–17:00"
  expect screen.contains("1 Cy Young for Ann Lee")
}

test "I don't stand in" {
  expect times_in(plan_of(["francois"], "c", me: "shawn"))[0] == "Fri 8 Jan 2027 09:00–10:00"
}

test "one person may stand in for several, and be on the call too" {
  screen = plan_of(["shivawn", "krzysztof", "linh"], "c")
  expect times_in(screen)[0] == "Wed 6 Jan 2027 09:00–12:00"
  expect screen.count("Nguyễn Thị Linh") == 3 and screen.count("Wed 16:00–19:00") == 3
}

test "a stretch ends where a replacement begins, ends or changes" {
  file = sample.replace("mon-fri 09:00-17:00", "mon-sun 00:00-24:00")
  expect times_in(plan_of(["neev"], "cd2027-01-02\r", me: "sean", file: file)) == [
    "Sat 2 Jan 2027 00:00–Sun 3 Jan 2027 24:00",
    "Mon 4 Jan 2027 00:00–23:00",  // François's own absence begins at midnight in Paris.
    "Tue 5 Jan 2027 00:00–Thu 7 Jan 2027 24:00",
    "Fri 8 Jan 2027 00:00–24:00",
    "Sat 9 Jan 2027 00:00–Sat 1 Jan 2028 24:00",
  ]
}

test "at 40 columns, a stand-in's time goes below their name" {
  expect plan_of(["shivawn"], "c", size: (40, 10))
    .contains("1 Nguyễn Thị Linh for Siobhán O'Connor\n  Wed 16:00–19:00")
}

test "on a small screen, whichever time is chosen is whole, among times of one row and two" {
  file = sample
    .replace(`"sun-thu 21:00-05:00"`, `"sun-thu 21:00-05:00", "mon-fri 06:00-08:00"`)
    .replace("mon-fri 09:00-17:00", "mon-sun 00:00-24:00")
  names = ["sean", "peggy", "shawn", "robert", "xiao"][..each(1..=5)]
  at = each(0..5)
  chosen = times_in(plan_of(names, me: "lakshmi", file: file))[at]
  screen = plan_of(names, down.repeat(at), me: "lakshmi", size: (40, each(10..=12)), file: file)
  expect screen.replace("┃", "").words().list().join("").contains(chosen.replace(" ", ""))
}

test "the mark for colleagues who are cut off hides nobody's time" {
  lines = plan_of(eight, "c", size: (40, 10)).lines()
  expect lines[7].starts_with("5 ") and lines[7].ends_with("16:00–17:00…")
}

test "no keys in the plan panic, on a screen of any size" (
  choices: List<u8>,
  columns: u8,
  rows: u8,
) {
  keys = ["1", "2", "c", "+++", "-", "t", "\x1b[C", "\x1b[F", up, down, "\x1bjose\rap", "d\r"]
  typed = choices.first_items(8).map(choice => keys[choice % keys.size]).join("")
  _ = plan_of(["neev", "linh", "shivawn"], typed, size: (columns, rows % 30))
}

test "the example in README.md" {
  expect plan_of(["shivawn", "jose"], "c{down}").lines()[1..11].map(line => line.trim_end()) == [
    "30 minutes · Cover may stand in: on",
    "Times, on your clock",
    "Wed 6 Jan 2027 09:00–12:00",
    "Thu 7 Jan 2027 09:00–13:00",
    "Thu 7 Jan 2027 14:30–16:00",
    "Fri 8 Jan 2027 09:00–13:00",
    "Mon 11 Jan 2027 09:00–13:00",
    "Colleagues, on their own clocks",
    "1 Krzysztof Wałęsa for Siobhán O'Connor  Thu 10:00–14:00",
    "2 José Núñez                             Thu 10:00–14:00",
  ]
}
