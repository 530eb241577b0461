import ./example_files { Entry, january }

fn in_oslo(people: [Entry], hours: Str = "mon-fri 08:00-16:00") -> Text {
  example_files.file_of(people, "Europe/Oslo", [hours], teams: ["Sales"])
}

const ann = Entry { id: "ann", name: "Ann Lee", team: "Sales" }
const bo = Entry { id: "bo", name: "Bo Ek", team: "Sales" }

fn refusal(file: Str) -> Text {
  _ = parse(file) catch e { return "{e.message}" }
  "accepted"
}

test "a manager may come later in the file" {
  staff = parse(in_oslo([Entry { ..ann, manager: "bo", title: "Seller" }, bo]))
  first = staff.people[Id(0)]
  expect (first.name, first.team, first.title) == ("Ann Lee", "Sales", "Seller")
  expect first.manager == staff.find("bo") and staff.people[Id(1)].manager is none
}

test "a reference to nothing is refused" {
  expect refusal(in_oslo([Entry { ..ann, manager: "zed" }])) == "unknown manager zed for ann"
  expect refusal(in_oslo([Entry { ..ann, team: "Sails" }])) == "unknown team Sails for ann"
}

test "a repeated id is refused" {
  expect refusal(in_oslo([ann, ann])) == "two people have the id ann"
}

test "a circle of managers is refused" {
  expect refusal(in_oslo([Entry { ..ann, manager: "ann" }]))
    == "the managers of ann lead in a circle"
}

test "a misspelled field or a blank name is refused, with its place" {
  expect refusal(in_oslo([Entry { ..ann, manager: "bo" }]).replace("manager", "manger"))
    .starts_with(`"people[0]": line 1: manger isn't allowed`)
  expect refusal(in_oslo([Entry { ..ann, name: " " }])) == `"people[0].name": can't be blank`
}

test "absences and substitutes are read" {
  staff = parse(in_oslo([
    Entry { ..ann, substitute: "bo" },
    Entry { ..bo, absences: [january(4, 8, "Skiing", substitute: "ann")] },
  ]))
  absence = staff.people[Id(1)].absences[0]
  expect "{absence.first_day} {absence.last_day} {absence.reason}" == "2027-01-04 2027-01-08 Skiing"
  expect absence.substitute == Id(0) and staff.people[Id(0)].substitute == Id(1)
}

test "a backward absence or an unknown substitute is refused" {
  expect refusal(in_oslo([Entry { ..ann, absences: [january(4, 3)] }]))
    .contains("ends before it begins")
  expect refusal(in_oslo([Entry { ..ann, substitute: "zed" }])) == "unknown substitute zed for ann"
}

test "a person's own zone or hours replace the usual ones" {
  abroad = parse(in_oslo([Entry { ..ann, zone: "Asia/Tokyo" }])).people[Id(0)].schedule
  expect abroad.zone.name() == "Asia/Tokyo" and abroad.shifts.map(shift => shift.start) == [8h]
  late = parse(in_oslo([Entry { ..ann, hours: ["mon 12:00-20:00"] }])).people[Id(0)].schedule
  expect late.zone.name() == "Europe/Oslo" and late.shifts.map(shift => shift.start) == [12h]
}

test "an unknown zone or unreadable hours are refused" {
  expect refusal(in_oslo([Entry { ..ann, zone: "Atlantis" }])) == "unknown time zone Atlantis"
  expect refusal(in_oslo([Entry { ..ann, hours: ["9 to 5"] }]))
    .starts_with(`can't read the hours "9 to 5"`)
}

// These hours are Ann's own in one file, and the usual ones in the other.
fn files_with(hours: Str) -> List<Text> {
  [in_oslo([Entry { ..ann, hours: [hours] }]), in_oslo([ann], hours)]
}

test "hours that look as if they're on the 12-hour clock are refused" {
  hours = each("mon-fri 9:00-5:00", "mon-fri 09:00-05:00", "sat 12:00-1:00")
  for file in files_with(hours) {
    expect refusal(file).contains("\"{hours}\"") and refusal(file).contains("use the 24-hour clock")
  }
}

test "night shifts and hours without a leading zero are accepted" {
  hours = each("fri 22:00-06:00", "mon 13:00-01:00", "mon 12:30-00:30", "mon 9:00-17:00")
  for file in files_with(hours) { expect refusal(file) == "accepted" }
}

fn clock_text(minutes: Int, width: Size) -> Text {
  "{(minutes / 60).zero_pad(width)}:{(minutes % 60).zero_pad(2)}"
}

// Returns how long the shift is taken to be, or none if the file is refused.
fn minutes_read(start: Int, end: Int, width: Size) -> Int? {
  hours = "mon {clock_text(start, width)}-{clock_text(end, width)}"
  staff = parse(files_with(hours)[0]) catch _ { return none }
  shift = staff.people[Id(0)].schedule.shifts[0]
  (shift.end - shift.start).seconds() / 60
}

const day_minutes = 24 * 60

// The first and last minutes of each hour of the day.
const edges = List.filled_by(48, i => i / 2 * 60 + i % 2 * 59)

fn on_12_hour_clock(minutes: Int) -> Int { (minutes - 60).floor_mod(12 * 60) + 60 }

test "a shift of under 12 hours on the 12-hour clock is never read with another length" {
  (start, width) = (each(edges), each(1, 2))
  for end in edges {
    length = (end - start).floor_mod(day_minutes)
    if not (0 < length < 12 * 60) { continue }
    taken = minutes_read(on_12_hour_clock(start), on_12_hour_clock(end), width)
    expect taken is none or taken == length
  }
}

test "on the 24-hour clock, a shift is read whole unless it runs backward within 1:00 to 12:59" {
  (start, width) = (each(edges), each(1, 2))
  for end in edges.filter(minutes => minutes != start) {
    is_refused = end < start and [start, end].all(minutes => 1 <= minutes / 60 <= 12)
    expect minutes_read(start, end, width)
      == if is_refused { none } else { some((end - start).floor_mod(day_minutes)) }
  }
}
