// Works out how long someone who is away stays away.
import time { Date }
import ./directory { Person, falls_on }

// A shift begins on this date. For someone with no hours at all, every date counts.
spec fn is_workday(person: Person, date: Date) -> Bool {
  person.schedule.shifts.is_empty()
    or any shift in person.schedule.shifts { shift.weekdays.has(date.weekday()) }
}

spec fn is_absent(person: Person, date: Date) -> Bool {
  any absence in person.absences { falls_on(absence, date) }
}

// Returns the end of the last of the absences that follow on from this day.
pub fn last_day(person: Person, day: Date) -> Date {
  // **Not too late.** Until then, an absence cancels every shift.
  claim every date: Date {
    if day < date <= result and is_workday(person, date) { is_absent(person, date) }
  }

  // **Not too early.** There's a workday to come back to before any absence that ends later.
  claim every absence in person.absences {
    if result < absence.last_day {
      any date: Date {
        result < date < absence.first_day and is_workday(person, date)
      }
    }
  }

  claim day <= result
  claim if is_absent(person, day) {
    any absence in person.absences { absence.last_day == result }
  }

  var last = day
  in_order = person.absences.sorted_by(each => each.first_day)
  for at, absence in in_order {
    invariant every passed in in_order[..at] { passed.last_day <= last }
    invariant last == day or any joined in person.absences { joined.last_day == last }

    if has_workday_between(person, last, absence.first_day) { break }
    last = max(last, absence.last_day)
  }

  last
}

// However far apart the dates are, this finds a workday within a week.
fn has_workday_between(person: Person, after: Date, before: Date) -> Bool {
  claim result == any date: Date { after < date < before and is_workday(person, date) }

  shifts = person.schedule.shifts
  for number in after.day_number() + 1..before.day_number() {
    invariant every date: Date {
      if after < date and date.day_number() < number { not is_workday(person, date) }
    }

    weekday = Date.from_day_number(number).weekday()
    if shifts.is_empty() or shifts.any(shift => shift.weekdays.has(weekday)) { return true }
  }

  false
}
