import tzdata

test "a shift has days and times" {
  expect parse_shift("mon-wed,Fri 9:00-17:30")
    == Shift { weekdays: [1, 2, 3, 5], start: 9h, end: 17h + 30m }
  expect parse_shift("sat 00:00-24:00") == Shift { weekdays: [6], start: 0h, end: 24h }
}

test "days wrap around the week, and times around midnight" {
  expect parse_shift("sun-tue 22:00-06:00") == Shift { weekdays: [7, 1, 2], start: 22h, end: 30h }
}

test "anything else is refused" {
  expect parse_shift(each("", "mon", "mo 9:00-17:00", "mon, 9:00-17:00", "mon 9-17", "mon 9:00"))
    is none
  expect parse_shift(each("mon 9:00-9:00", "mon 9:0-17:00", "mon 9:60-17:00", "mon 9:00-24:01"))
    is none
}

// Returns the shift's start and end in UTC.
fn in_berlin(shift: Str, day: Str) -> Text {
  schedule = Schedule {
    zone: Frozen.of(tzdata.load("Europe/Berlin") else panic("that's a zone")),
    shifts: [parse_shift(shift) else panic("that's a shift")],
  }

  spans = schedule.shifts_on(Date.parse(day) else panic("that's a date"))
  spans.map(span => "{zone.format("%a %R", span.start)} {zone.format("%a %R", span.end)}").join(",")
}

test "shifts follow the person's clock in winter and summer" {
  expect in_berlin("mon-fri 09:00-17:00", "2027-01-06") == "Wed 08:00 Wed 16:00"
  expect in_berlin("mon-fri 09:00-17:00", "2027-07-07") == "Wed 07:00 Wed 15:00"
  expect in_berlin("mon-fri 09:00-17:00", "2027-01-09") == ""
}

test "a skipped time is the jump, and a repeated time is the first" {
  expect in_berlin("sun 02:30-06:00", "2027-03-28") == "Sun 01:00 Sun 04:00"
  expect in_berlin("sat 22:00-02:30", "2027-10-30") == "Sat 20:00 Sun 00:30"
}
