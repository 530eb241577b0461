// Dates and people, for the tests of the rules.
import random
import time { Date }
import tzdata
import ./directory { Absence, Id, Person }
import ./schedule { Schedule }

pub fn date(text: Str) -> Date { Date.parse(text) else panic("that's a date") }

pub fn moment(text: Str) -> Moment { time.parse(text) else panic("that's a time") }

pub fn june(day: Int) -> Date { Date.of(2027, 6, day) else panic("June has that day") }

// Each absence is its first day and its last.
pub fn worker(place: Str, hours: [Str], absences: [(Date, Date)] = []) -> Person {
  zone = Frozen.of(tzdata.load(place) else panic("that's a zone"))
  shifts = hours.map(text => schedule.parse_shift(text) else panic("that's a shift"))
  Person {
    handle: "w",
    name: "Worker",
    schedule: Schedule { zone, shifts },
    absences: absences.map(((first, last)) => Absence { first_day: first, last_day: last }),
  }
}

// Draws one of the first `count` people, or nobody.
pub fn anyone_below(edit rng: random.Rng, count: Int) -> Id? {
  drawn = rng.below(count + 1)
  if drawn < count { Id(drawn) } else { none }
}
