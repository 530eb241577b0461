import random
import time
import tzdata
import ./directory { Absence }
import ./fixtures { anyone_below, moment }
import ./schedule { Schedule, Shift }
import ./screens { sample }
import ./staff_file

// Returns the times on my clock. Today is Monday 4 January, unless `now` says otherwise.
fn times_for(
  handles: Str,
  minutes: Int = 30,
  me: Str = "priya",
  day: Str = "2027-01-06",
  now: Str = "2027-01-04T12:00:00Z",
  file: [u8] = sample,
) -> List<Text> {
  staff = staff_file.parse(file)
  user = staff.find(me) else panic("that's an id")
  var call = Call.new()
  for handle in handles.words() { _ = call.add(staff.find(handle) else panic("that's an id")) }
  call.minutes = minutes
  chosen = time.Date.parse(day) else panic("that's a date")
  clock = staff.people[user].schedule.zone
  find(staff, Question.new(staff, user, call, chosen, moment(now))).times.map(each => {
    "{clock.format("%-d %b %R", each.span.start)} to {clock.format("%-d %b %R", each.span.end)}"
  })
}

test "a time is a whole stretch that's at least as long as the call" {
  expect times_for("jose zoe", each(30, 90)) == [
    "7 Jan 09:00 to 7 Jan 13:00",
    "7 Jan 14:30 to 7 Jan 16:00",
    "11 Jan 09:00 to 11 Jan 13:00",
    "11 Jan 14:30 to 11 Jan 16:00",
    "12 Jan 09:00 to 12 Jan 13:00",
  ]
  expect times_for("jose zoe", each(105, 240))
    == [7, 11, 12, 14, 18].map(day => "{day} Jan 09:00 to {day} Jan 13:00")
  expect times_for("linh shawn sean").is_empty()
}

test "midnight breaks nothing, but the search's start does" {
  expect times_for("shawn", me: "lakshmi")[..2]
    == ["6 Jan 00:00 to 6 Jan 04:30", "6 Jan 21:00 to 7 Jan 04:30"]
}

test "a longer call waits for the weeks when only one of our clocks has changed" {
  expect times_for("shawn", 150)[0] == "15 Mar 14:00 to 15 Mar 17:00"
}

test "today begins at the first quarter hour that isn't past" {
  (clock, first) = each(
    ("11:15:00", "6 Jan 11:15 to 6 Jan 12:00"),
    ("11:20:00", "6 Jan 11:30 to 6 Jan 12:00"),
    ("11:30:00", "6 Jan 11:30 to 6 Jan 12:00"),
    ("11:30:01", "7 Jan 09:00 to 7 Jan 12:00"),
    ("11:31:00", "7 Jan 09:00 to 7 Jan 12:00"),
    ("23:50:00", "7 Jan 09:00 to 7 Jan 12:00"),
  )
  expect times_for("linh", now: "2027-01-06T{clock}Z")[0] == first
}

test "today and its quarter hours are those of my own clock" {
  // In Kolkata it's already 01:40 on Wednesday.
  expect times_for("shawn", me: "lakshmi", now: "2027-01-05T20:10:00Z")[0]
    == "6 Jan 01:45 to 6 Jan 04:30"

  // Liberia's clocks were 44 minutes and 30 seconds behind UTC.
  file = sample.replace("Europe/London", "Africa/Monrovia")
  expect times_for("margaret", day: "1971-01-06", now: "1971-01-06T12:00:00Z", file: file)[0]
    == "6 Jan 11:30 to 6 Jan 17:00"
}

fn everyone_working(hours: Str) -> List<u8> { sample.replace(`"mon-fri 09:00-17:00"`, hours) }

test "shifts that touch are one stretch, which is cut where the search ends" {
  file = everyone_working(`"mon-sun 06:00-18:00", "mon-sun 18:00-06:00"`)
  expect times_for("sean", file: file) == ["6 Jan 00:00 to 6 Jan 00:00"]
  expect times_for("sean", day: "9998-12-30", file: file) == ["30 Dec 00:00 to 1 Jan 00:00"]
}

test "a stretch is cut at the end of the 365th day before it's measured" {
  file = everyone_working(`"wed 23:00-05:00"`).replace("2027-04-30", "2028-01-04")
  here = file.replace("Europe/Copenhagen", "Europe/London")
  expect times_for("soren", 60, file: here) == ["5 Jan 23:00 to 6 Jan 00:00"]
  expect times_for("soren", 75, file: here).is_empty()
}

test "a stretch is measured in real minutes when the clocks change" {
  file = everyone_working(`"sun 00:00-03:00"`)
  expect times_for("sean", 180, day: "2027-03-28", file: file)[0] == "4 Apr 00:00 to 4 Apr 03:00"
  expect times_for("sean", 240, file: file) == ["31 Oct 00:00 to 31 Oct 03:00"]
}

// The rest of this file compares the plan with a model, which reads everyone's wall clock at each
// half hour of the year.
const places = ["Europe/Berlin", "Asia/Kolkata", "Pacific/Kiritimati", "Pacific/Pago_Pago"]

// Berlin's clocks go forward on the 28th.
fn march(day: Int) -> time.Date {
  time.Date.of(2027, 3, 1)?.plus_days(day - 1) else panic("that's near March")
}

fn any_shift(edit rng: random.Rng) -> Shift {
  (start, hours) = if rng.below(4) == 0 { (0, 24) } else { (rng.below(24), 1 + rng.below(23)) }
  weekdays = [1, 2, 3, 4, 5, 6, 7].filter(_ => rng.below(4) > 0)
  Shift { weekdays, start: 1h * start, end: 1h * (start + hours) }
}

fn any_absence(edit rng: random.Rng) -> Absence {
  first = 22 + rng.below(12)
  days = if rng.below(5) == 0 { 355 + rng.below(15) } else { rng.below(4) }
  Absence {
    first_day: march(first),
    last_day: march(first + days),
    substitute: anyone_below(edit rng, 5),
  }
}

fn any_company(edit rng: random.Rng) -> Directory {
  Directory.new(List.filled_by(5, i => Person {
    handle: "p{i}",
    name: "Person {i}",
    manager: anyone_below(edit rng, i),
    substitute: anyone_below(edit rng, 5),
    schedule: Schedule {
      zone: Frozen.of(tzdata.load(places[rng.below(places.size)]) else panic("that's a zone")),
      shifts: List.filled_by(1 + rng.below(2), _ => any_shift(edit rng)),
    },
    absences: List.filled_by(rng.below(3), _ => any_absence(edit rng)),
  }))
}

// Returns the dates of the person's shifts that would be under way, if they had no absences.
fn shift_dates(person: Person, at: Moment) -> List<time.Date> {
  wall = person.schedule.zone.to_local(at)
  [0, 1].filter_map(days_ago => {
    began = wall.date.plus_days(-days_ago) else panic("it's 2027")
    elapsed = Duration.from_ms(wall.time.ms_since_midnight()) + 24h * days_ago
    is_on = person.schedule.shifts.any(shift => {
      shift.weekdays.has(began.weekday()) and shift.start <= elapsed < shift.end
    })

    if is_on { began } else { none }
  })
}

fn is_working(person: Person, at: Moment) -> Bool {
  shift_dates(person, at).any(date => not person.is_away(date))
}

fn model_attendee(staff: Directory, question: Question, id: Id, date: time.Date) -> Id {
  asked = cover.find(staff, id, date)?.suggested() else return id
  if not question.call.allows_stand_ins or asked == question.me { return id }

  dates = List
    .filled_by(144, step => date.start_of_day() + 30m * (step - 48))
    .filter(at => staff.people[question.me].schedule.zone.to_local(at).date == date)
    .flat_map(at => shift_dates(staff.people[id], at))
  if dates.is_empty() or dates.any(began => staff.people[id].is_away(began)) { asked } else { id }
}

fn model_times(staff: Directory, question: Question, colleagues: [Id]) -> List<Time> {
  user = staff.people[question.me]
  var stretches = List<Time>(), by_date = Map<Int, List<Id>>()
  for step in -48..48 * 367 {
    at = question.day.start_of_day() + 30m * step
    date = user.schedule.zone.to_local(at).date
    is_searched = 0 <= date.day_number() - question.day.day_number() < 365
    if not is_searched or not is_working(user, at) { continue }

    attendees = by_date.get_or_insert_by(date.day_number(), () => {
      colleagues.map(id => model_attendee(staff, question, id, date))
    })

    if not attendees.all(id => is_working(staff.people[id], at)) { continue }
    if edit stretches.last() is some(last) and last.span.end == at and last.attendees == attendees {
      last.span.end = at + 30m
    } else {
      stretches.push(Time { span: Span { start: at, end: at + 30m }, attendees })
    }
  }

  stretches.retain(each => each.span.end - each.span.start >= 1m * question.call.minutes)
  stretches.first_items(5)
}

test "the plan agrees with everyone's wall clock" {
  var rng = random.new(each(0..120))
  staff = any_company(edit rng)
  var call = Call.new()
  for _ in 0..1 + rng.below(5) { _ = call.add(Id(1 + rng.below(4))) }
  call.minutes = 15 * (1 + rng.below(16))
  call.allows_stand_ins = rng.below(3) > 0
  question = Question.new(staff, Id(0), call, march(24 + rng.below(4)), Moment.epoch())

  found = find(staff, question)
  expect found.times == model_times(staff, question, call.colleagues)

  var fallbacks = List<Time?>()
  for left_out in call.colleagues {
    if not found.times.is_empty() or call.colleagues.size < 2 { break }
    fallbacks.push(
      model_times(staff, question, call.colleagues.filter(id => id != left_out)).first()
    )
  }

  expect found.fallbacks == fallbacks
}
