import ./directory { Absence }
import ./fixtures { date, worker }
import ./schedule { Shift }

fn office(place: Str) -> Person { worker(place, ["mon-fri 09:00-17:00"]) }

fn shared(me: Person, colleague: Person, day: Str = "2027-01-06") -> Text {
  clock = me.schedule.zone
  compare(me, colleague, date(day)).both
    .map(span => "{clock.format("%R", span.start)}-{clock.format("%R", span.end)}")
    .join(" ")
}

test "shared hours follow each country's own change to summer time" {
  expect shared(office("Europe/Berlin"), office("America/New_York")) == "15:00-17:00"
  expect shared(office("Europe/Berlin"), office("America/New_York"), "2027-03-17") == "14:00-17:00"
}

test "a break is left out, and shifts that only touch share nothing" {
  split = worker("UTC", ["wed 13:00-15:00", "wed 08:00-12:00", "wed 14:00-18:00"])
  expect shared(office("UTC"), split) == "09:00-12:00 13:00-17:00"
  expect shared(office("UTC"), worker("UTC", ["wed 17:00-23:00"])) == ""
}

test "across the date line, my morning is their yesterday" {
  var colleague = office("America/Los_Angeles")
  expect shared(office("Asia/Tokyo"), colleague) == "09:00-10:00"
  expect shared(office("Asia/Tokyo"), colleague, "2027-01-04") == ""
  colleague.absences.push(Absence { first_day: date("2027-01-05"), last_day: date("2027-01-05") })
  expect shared(office("Asia/Tokyo"), colleague) == ""
}

test "a night shift reaches my day from three dates back" {
  me = worker("Pacific/Kiritimati", ["wed 00:00-24:00"])
  expect shared(me, worker("Pacific/Pago_Pago", ["sun 23:59-23:30"])) == "00:00-00:30"
  expect shared(
    worker("Pacific/Pago_Pago", ["wed 00:00-24:00"]),
    worker("Pacific/Kiritimati", ["fri 00:00-08:00"]),
  ) == "23:00-00:00"
}

test "a shift that the clocks jump over is no time at work" {
  skipped = worker("Europe/Berlin", ["sun 02:10-02:50"])
  expect shared(worker("UTC", ["sun 00:00-24:00"]), skipped, "2027-03-28") == ""
}

test "the first and last days that can be chosen work" {
  nights = worker("Pacific/Kiritimati", ["mon-sun 23:00-22:00"])
  expect shared(nights, nights, each("0001-01-01", "9998-12-31")) != ""
}

table Place  | zone_name: Str {
  berlin     | "Europe/Berlin"
  kolkata    | "Asia/Kolkata"
  kiritimati | "Pacific/Kiritimati"
  pago_pago  | "Pacific/Pago_Pago"
}

type Weekday = Int where 1 <= it <= 7
type Hour = Int where 0 <= it < 24
data Sketch { place: Place, shifts: List<(List<Weekday>, Hour, Hour)>, away_on: Weekday }

// Berlin's clocks go forward on the fourth of these days.
fn spring_day(number: Weekday) -> Date { date("2027-03-{24 + number}") }

fn Sketch.person(self) -> Person {
  var person = worker(@place.zone_name, [])
  for (weekdays, start, length) in @shifts {
    person.schedule.shifts.push(Shift {
      weekdays,
      start: 1h * start,
      end: 1h * (start + length + 1),
    })
  }

  person.absences.push(Absence { first_day: spring_day(@away_on), last_day: spring_day(@away_on) })
  person
}

// The model looks at the person's wall clock, and asks whether a shift from today or yesterday is
// on.
fn is_working(person: Person, moment: Moment) -> Bool {
  wall = person.schedule.zone.to_local(moment)
  [0, 1].any(days_ago => {
    began = wall.date.plus_days(-days_ago) else panic("it's 2027")
    elapsed = Duration.from_ms(wall.time.ms_since_midnight()) + 24h * days_ago
    began != person.absences[0].first_day and person.schedule.shifts.any(shift => {
      shift.weekdays.has(began.weekday()) and shift.start <= elapsed < shift.end
    })
  })
}

test "shared hours agree with the wall clocks" (one: Sketch, other: Sketch, number: Weekday) {
  (me, colleague, day) = (one.person(), other.person(), spring_day(number))
  both = compare(me, colleague, day).both
  for step in -48..96 {
    moment = day.start_of_day() + 30m * step
    is_that_day = me.schedule.zone.to_local(moment).date == day
    expect both.any(span => span.start <= moment < span.end)
      == (is_that_day and is_working(me, moment) and is_working(colleague, moment))
  }

  for i in 1..both.size { expect both[i - 1].end < both[i].start }
}

fn away(take person: Person, from: Str, to: Str) -> Person {
  person.absences.push(Absence { first_day: date(from), last_day: date(to) })
  person
}

test "of the shifts that are missed in my day, the earliest is named" {
  (me, day) = (office("Pacific/Kiritimati"), date("2027-01-06"))

  // My Wednesday runs from their 23:00 on Monday to their 23:00 on Tuesday.
  evenings = worker("Pacific/Pago_Pago", ["mon-sun 20:00-24:00"])
  missed = [1, 5, 6].map(from => {
    first_missed_shift(me, away(evenings, "2027-01-0{from}", "2027-01-09"), day)
  })

  expect missed == [some(date("2027-01-04")), some(date("2027-01-05")), none]
}

test "the next shared day is looked for on the following 365 days" {
  me = worker("UTC", ["mon-sun 09:00-17:00"])
  expect next_shared_day(me, me, date("2027-01-06")) == date("2027-01-07")
  colleague = away(me, "2027-01-01", "2028-01-05")
  expect next_shared_day(me, colleague, date("2027-01-06")) == date("2028-01-06")
  expect next_shared_day(me, colleague, date("2027-01-05")) is none
}

test "an absence before the search cancels a night shift that would reach into it" {
  me = worker("Pacific/Kiritimati", ["wed 00:00-24:00"])
  colleague = away(worker("Pacific/Pago_Pago", ["sun 23:59-23:30"]), "2027-01-03", "2027-01-03")
  expect next_shared_day(me, colleague, date("2027-01-05")) == date("2027-01-13")
}

test "the next shared day is one that can be chosen" {
  me = worker("UTC", ["mon-sun 09:00-17:00"])
  expect next_shared_day(me, me, date("9998-12-30")) == date("9998-12-31")
  expect next_shared_day(me, me, date("9998-12-31")) is none
}
