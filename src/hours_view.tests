import ./example_files { Entry, Leave, all_hours, file_of, january, person }
import ./screens { has_line, sample, says, screen_after }

test "shared hours are given on both clocks, and drawn" {
  screen = screen_after("linh\r")
  expect screen.contains("Both at work 09:00–12:00 (16:00–19:00 for them)")
  expect screen.contains("      00    03    06    09    12    15    18    21")
  expect screen.contains("You   ··················██████░░░░░░░░░░·············· Europe/London")
  expect screen.contains("Them  ······░░░░░░░░░░░░██████························ Asia/Ho_Chi")
}

test "their clock is left out if it's the same as mine" {
  expect screen_after("sean\r").contains("Both at work 09:00–17:00  ")
  expect screen_after("priya\r").contains("You work 09:00–17:00")
}

test "their weekday is given if it's another date for them" {
  expect screen_after("lakshmi\r", me: "shawn")
    .contains("Both at work 09:30–17:00 (21:00–04:30 for them)")
  file = sample.replace("America/Chicago", "America/Los_Angeles")
  expect screen_after("shawn\r", me: "xiao", file: file.replace("Asia/Singapore", "Asia/Tokyo"))
    .contains("Both at work 09:00–10:00 (Tue 16:00–17:00 for them)")
}

test "the zone EST has no summer time, but a city does" {
  (zone, sentence) = each(
    ("EST", "Both at work 15:00–17:00 (09:00–11:00 for them)"),
    ("America/New_York", "Both at work 14:00–17:00 (09:00–12:00 for them)"),
  )
  file = file_of([person("Priya"), Entry { ..person("Bo Berg"), zone }])
  expect screen_after("bo\rd2027-07-07\r", file: file).contains(sentence)
}

test "each stretch of shared hours is given" {
  expect screen_after("jose\r")
    .contains("Both at work 09:00–13:00, 14:30–17:00 (10:00–14:00, 15:30–18:00 for them)")
}

test "a day with nothing in common says so" {
  expect screen_after("shivawn\r").contains("No hours in common. Next:")
  expect screen_after("sean\r", me: "zoe").contains("No hours in common. You don't work that day.")
  expect screen_after("sean\r", me: "niamh").contains("No hours in common. You're away that day.")
}

test "someone whose shift reaches into their day off isn't said to have no hours" {
  friday = screen_after("lakshmi\rd2027-01-08\r", me: "lakshmi")
  expect says(friday, "You work 00:00–05:00")
  expect says(friday, "Not away, but only works 00:00–05:00 that day, your time")
}

test "a substitute who isn't at work until my day is over comes with a warning" {
  file = sample
    .replace("America/Chicago", "America/Anchorage")
    .replace(`"from": "2027-01-05"`, `"from": "2027-01-04"`)
  monday = screen_after("francois\rd2027-01-04\r", me: "xiao", file: file)
  expect says(monday, "Ask Shawn Wright, who is covering. They have no working hours that day.")
}

test "hours around the clock don't read as no time at all" {
  file = sample.replace("mon-fri 09:00-17:00", "mon-sun 00:00-24:00")
  expect says(screen_after("sean\r", file: file), "Both at work 00:00–24:00")

  // This day ends when the clocks jump from midnight to 01:00.
  in_chile = file.replace("Europe/London", "America/Santiago")
  expect says(screen_after("priya\rd2027-09-04\r", file: in_chile), "You work 00:00–24:00")
}

// Bo has one shift a week, on a `day` from 4 to 8 January, and may be away on one date. His clock
// is `offset` hours ahead of mine.
data Week { offset: Int, day: Int, start: Int, length: Int, away_on: Int? }

fn each_week() -> Week {
  day = each(4..=8)

  // The longest day shift begins at 13:00, since a file can't have "9:00-8:00".
  (start, length) =
    each((0, 2), (0, 8), (0, 23), (9, 2), (9, 8), (13, 23), (22, 2), (22, 8), (22, 23))
  Week {
    offset: each(-12, -8, 0, 9),
    day,
    start,
    length,
    away_on: if day != 6 and each(false, true) { day } else { none },
  }
}

// I work around the clock in UTC. Ann is away, and Bo is her substitute.
fn Week.file(self) -> Text {
  zone = if @offset > 0 { "Etc/GMT-{@offset}" } else { "Etc/GMT+{-@offset}" }
  weekday = ["mon", "tue", "wed", "thu", "fri"][@day - 4]
  shift = "{weekday} {@start}:00-{(@start + @length) % 24}:00"
  absences: List<Leave> = if @away_on is some(day) { [january(day, day)] } else { [] }
  people = [
    person("Me"),
    Entry { ..person("Ann"), substitute: "bo", absences: [january(1, 31)] },
    Entry { ..person("Bo"), zone, hours: [shift], absences },
  ]
  file_of(people, "UTC", all_hours)
}

// Returns from when until when Bo works in my 6 January, if he does.
fn Week.hours_worked(self) -> (Int, Int)? {
  if @away_on == some(@day) { return none }
  start = 24 * (@day - 6) + @start - @offset
  (from, until) = (max(start, 0), min(start + @length, 24))
  if from < until { (from, until) } else { none }
}

test "what's said of someone's day agrees with the hours that they work in mine" {
  week = each_week()
  worked = week.hours_worked()
  for keys in ["bo\r", "ann\r"] {
    screen = screen_after(keys, me: "me", file: week.file())
    expect says(screen.lower_ascii(), "no working hours") == (worked is none)

    // On their day off, a shift from another date may still reach into my day.
    expect says(screen, "only work") == (worked is not none and week.day != 6)
  }
}

test "with no hours in my day, someone is only \"Not away\" if no absence has taken them" {
  week = each_week()
  would_work = Week { ..week, away_on: none }.hours_worked() is not none
  is_missed = would_work and week.away_on is not none
  weekday = ["Mon", "Tue", "Wed", "Thu", "Fri"][week.day - 4]
  screen = screen_after("bo\r", me: "me", file: week.file())
  expect says(screen, "Not away, but has no working hours that day") == not would_work
  expect says(screen, "No working hours that day: away on their {weekday} {week.day} Jan 2027")
    == is_missed
}

test "shared hours are given as the hours of my day when they begin and end" {
  week = each_week()
  expected = match week.hours_worked() {
    some((from, until)) => "Both at work {from.zero_pad(2)}:00–{until.zero_pad(2)}:00"
    none => "No hours in common."
  }

  expect says(screen_after("bo\r", me: "me", file: week.file()), expected)
}

// Returns the cells of the timeline's row that has this caption.
fn cells(screen: Str, caption: Str) -> List<Char> {
  line = screen.lines().first_where(each => each.starts_with("│ {caption} ")) else return []
  line.char_list().filter(cell => cell is '·' | '░' | '█')
}

test "at 40 columns, the timeline reaches the evening" {
  screen = screen_after("lakshmi\r", size: (40, 24))
  expect screen.contains("│       00 03 06 09 12 15 18 21")
  expect cells(screen, "You") == "·········░░░░░░██·······".char_list()
  expect cells(screen, "Them") == "···············██░░░░░░░".char_list()
}

// I work all day, and Bo from 15:45 to 17:00 and from 23:00 to midnight on the same clock.
fn late_worker_in(zone: Str) -> Text {
  bo = Entry { ..person("Bo"), hours: ["mon-sun 15:45-17:00", "mon-sun 23:00-24:00"] }
  file_of([person("Me"), bo], zone, all_hours)
}

test "from 40 columns up, the timeline covers the whole day, however long that is" {
  // After the day's length come the minutes into it at which Bo's two shifts begin.
  (zone, day, minutes, early, late) = each(
    ("UTC", "2027-01-06", 24 * 60, 945, 1380),
    ("Europe/London", "2027-03-28", 23 * 60, 885, 1320),
    ("Europe/London", "2027-10-31", 25 * 60, 1005, 1440),
    ("Australia/Lord_Howe", "2027-04-04", 24 * 60 + 30, 975, 1410),
    ("Pacific/Kwajalein", "1969-09-30", 47 * 60, 945, 1380),
  )
  columns = each(40, 41, 57, 58, 59, 60, 61, 62, 79, 80, 120)
  screen = screen_after("bo\rd{day}\r", me: "me", size: (columns, 24), file: late_worker_in(zone))
  drawn = cells(screen, "Them")

  // Only a day that happened twice, as a country crossed the date line, needs cells of two hours.
  sizes: List<Int> = if minutes <= 25 * 60 { [30, 60] } else { [30, 60, 120] }
  fitting = sizes.first_where(size => minutes.ceil_div(size) == drawn.size)
  expect fitting is not none and cells(screen, "You").size == drawn.size
  size = fitting else return
  for at, cell in drawn {
    (from, until) = (at * size, (at + 1) * size)
    expect (cell == '█') == (from < early + 75 and early < until or late < until)
  }

  expect not has_line(screen, ["00 ", "06 ", "…"])
}

test "with no hours in common, a page gives the next ones" {
  expect screen_after("shivawn\r")
    .contains("No hours in common. Next: Mon 18 Jan 2027 09:00–17:00  ")
  expect screen_after("xiao\r").contains("Next: Mon 29 Mar 2027 09:00–10:00  ")
  expect screen_after("jose\rd2027-01-09\r")
    .contains("Next: Mon 11 Jan 2027 09:00–13:00, 14:30–17:00")
  expect screen_after("linh\r", me: "shawn").contains("No hours in common. None in the next year.")
}

test "nothing is added if we share hours, or on my own page" {
  screen = screen_after(each("sean\r", "priya\rd2027-01-09\r"))
  expect not screen.contains("Next") and not screen.contains("next year")
}

test "on a small screen, the next hours get their room after the shared manager" {
  size = (each(40, 47, 56, 57, 60, 79, 80), each(10..=24))
  screen = screen_after(each("neev\r", "soren\r", "xiao\r", "neev\rd2027-01-09\r"), size: size)
  if not screen.contains("Next: ") and screen.cut_text("Shared manager").1 is some(rest) {
    // The page is full, so the hints come next.
    expect rest.lines()[1].contains("m manager")
  }

  if has_line(screen, ["Next: "]) and not has_line(screen, ["No hours in common.", "Next: "]) {
    expect screen.contains("Shared manager") or screen.contains("day. Next: ")
  }

  if size.1 >= 15 { expect has_line(screen, ["Next: ", " 2027 09:00–1"]) }
}

test "a narrow box makes room for the next hours in its title" {
  screen = screen_after("neev\r", size: (40, 24))
  expect screen.contains("╭ On your clock: No hours in common. ")
  expect screen.contains("│ Next: Mon 11 Jan 2027 09:00–17:00")
}

test "n goes to the day of the next shared hours, if there is one" {
  size = each((80, 24), (40, 10))
  expect screen_after("shivawn\r", size: size).contains("n next")
  expect screen_after("shivawn\rn", size: size)
    == screen_after("shivawn\rd2027-01-18\r", size: size)
  for (keys, me) in [("sean\r", "priya"), ("linh\r", "shawn"), ("zoe\r", "zoe")] {
    screen = screen_after(keys, me: me, size: size)
    expect not screen.contains("n next") and screen_after("{keys}n", me: me, size: size) == screen
  }
}
