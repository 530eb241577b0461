// Works out how long someone who is away stays away.
import time { Date }
import ./directory { Person, falls_on }

// A shift begins on this date. For someone with no hours at all, every date counts.
spec fn is_workday(person: Person, date: Date) -> Bool {
  person.schedule.shifts.is_empty()
    or any shift in person.schedule.shifts { shift.weekdays.has(date.weekday()) }
}

spec fn is_absent(person: Person, date: Date) -> Bool {
  any absence in person.absences { falls_on(absence, date) }
}

// Returns the end of the last of the absences that follow on from this day.
pub fn last_day(person: Person, day: Date) -> Date {
  // **Not too late.** Until then, an absence cancels every shift.
  claim every date: Date {
    if day < date <= result and is_workday(person, date) { is_absent(person, date) }
  }

  // **Not too early.** There's a workday to come back to before any absence that ends later.
  claim every absence in person.absences {
    if result < absence.last_day {
      any date: Date {
        result < date < absence.first_day and is_workday(person, date)
      }
    }
  }

  claim day <= result
  claim if is_absent(person, day) {
    any absence in person.absences { absence.last_day == result }
  }

  var last = day
  for absence in person.absences.sorted_by(each => each.first_day) {
    if time.days_between(last, absence.first_day) <= 1 { last = max(last, absence.last_day) }
  }

  last
}
