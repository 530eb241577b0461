// Works out when people are at work, and when two of them both are.
import time { Date }
import ./directory { Person, falls_on }
import ./schedule { Span, covers }

// A day that can be chosen. The days around it have to be on the calendar too.
pub type Day = Date where 1 <= it.year <= 9998, "must be in the years 1 to 9998"

// Clocks differ by up to 26 hours, and a night shift ends within 48 hours of its day's start, so a
// shift from further off than this can't reach the chosen day.
const days_around = 3

// How many days a search for shared hours covers.
const days_searched = 365

// One day on my clock. Each list is in order, and its spans don't touch.
pub data SharedDay { whole: Span, mine: List<Span>, theirs: List<Span>, both: List<Span> }

// The person is on a shift from a date near this day, and has no absence on that date.
pub spec fn is_at_work(person: Person, day: Day, moment: Moment) -> Bool {
  any offset in -3..=3 { works_shift_from(person, day.plus_days(offset), moment) }
}

spec fn works_shift_from(person: Person, began: Date?, moment: Moment) -> Bool {
  date = began else return false
  person.schedule.is_on_shift(date, moment)
    and every absence in person.absences { not falls_on(absence, date) }
}

pub spec fn is_during(person: Person, day: Day, moment: Moment) -> Bool {
  person.schedule.moment(day, 0h) <= moment < person.schedule.moment(day, 24h)
}

pub fn compare(me: Person, colleague: Person, day: Day) -> SharedDay {
  // **Shared hours.** They're exactly the moments of my day when we're both at work.
  claim every moment: Moment {
    covers(result.both, moment)
      == (is_during(me, day, moment)
        and is_at_work(me, day, moment)
        and is_at_work(colleague, day, moment))
  }

  claim every moment: Moment {
    covers(result.mine, moment) == (is_during(me, day, moment) and is_at_work(me, day, moment))
  }

  claim every moment: Moment {
    covers(result.theirs, moment)
      == (is_during(me, day, moment) and is_at_work(colleague, day, moment))
  }

  // No span is empty, so nobody is told of shared hours that take no time.
  claim every span in result.both { span.start < span.end }

  whole = me.schedule.whole_day(day)
  mine = overlap(work_around(me, day), [whole])
  theirs = overlap(work_around(colleague, day), [whole])
  SharedDay { whole, mine, theirs, both: overlap(mine, theirs) }
}

pub spec fn works_in_my_day(me: Person, colleague: Person, day: Day) -> Bool {
  any moment: Moment {
    is_during(me, day, moment) and is_at_work(colleague, day, moment)
  }
}

pub fn has_hours(me: Person, colleague: Person, day: Day) -> Bool {
  claim result == works_in_my_day(me, colleague, day)

  theirs = overlap(work_around(colleague, day), [me.schedule.whole_day(day)])
  prove if theirs.first() is some(span) { covers(theirs, span.start) }
  not theirs.is_empty()
}

// A shift from this date near my day would reach into it, but an absence cancels that shift.
pub spec fn misses_shift(me: Person, colleague: Person, day: Day, date: Date) -> Bool {
  -3 <= date.day_number() - day.day_number() <= 3
    and (any absence in colleague.absences { falls_on(absence, date) })
    and any moment: Moment {
      is_during(me, day, moment) and colleague.schedule.is_on_shift(date, moment)
    }
}

// Returns the date, on their own calendar, of the earliest shift that they miss in my day.
pub fn first_missed_shift(me: Person, colleague: Person, day: Day) -> Date? {
  claim if result is some(first) { misses_shift(me, colleague, day, first) }
  claim every date: Date {
    if misses_shift(me, colleague, day, date) { result is some(first) and first <= date }
  }

  whole = me.schedule.whole_day(day)
  for offset in -days_around..days_around + 1 {
    invariant every date: Date {
      if misses_shift(me, colleague, day, date) { date.day_number() >= day.day_number() + offset }
    }

    date = day.plus_days(offset) else panic("a Day is far from the calendar's ends")
    if not colleague.is_away(date) { continue }
    missed = overlap(colleague.schedule.shifts_on(date), [whole])
    prove if missed.first() is some(span) { covers(missed, span.start) }
    if not missed.is_empty() { return date }
  }

  none
}

pub spec fn works_as_usual(me: Person, colleague: Person, day: Day) -> Bool {
  works_in_my_day(me, colleague, day)
    and every date: Date { not misses_shift(me, colleague, day, date) }
}

// Says for each of my days whether the colleague is working their usual hours in it.
pub fn works_as_usual_by_day(me: Person, colleague: Person, days: [Day]) -> List<Bool> {
  claim result.size == days.size
  claim every at, day in days { result[at] == works_as_usual(me, colleague, day) }

  them = trimmed(colleague, days)
  days.map(day => first_missed_shift(me, them, day) is none and has_hours(me, them, day))
}

spec fn share_hours(me: Person, colleague: Person, day: Day) -> Bool {
  any moment: Moment {
    is_during(me, day, moment)
      and is_at_work(me, day, moment)
      and is_at_work(colleague, day, moment)
  }
}

// Returns the first day in the year after this one on which we share some hours.
pub fn next_shared_day(me: Person, colleague: Person, day: Day) -> Day? {
  claim if result is some(next) {
    1 <= next.day_number() - day.day_number() <= 365 and share_hours(me, colleague, next)
  }

  // No day with shared hours is passed over.
  claim every other: Day {
    if 1 <= other.day_number() - day.day_number() <= 365 and share_hours(me, colleague, other) {
      result is some(next) and next.day_number() <= other.day_number()
    }
  }

  days = year_from(try Day.of(try day.plus_days(1)))
  (user, them) = (trimmed(me, days), trimmed(colleague, days))
  for at, each in days {
    invariant every passed in days[..at] { not share_hours(me, colleague, passed) }

    both = compare(user, them, each).both
    prove if both.first() is some(span) { covers(both, span.start) }
    if not both.is_empty() { return each }
  }

  none
}

// Returns the days that a search covers, as far as they can be chosen.
pub fn year_from(first: Day) -> List<Day> {
  claim every i, day in result { day.day_number() == first.day_number() + i }
  claim every day: Day {
    result.has(day) == (0 <= day.day_number() - first.day_number() < 365)
  }

  var days = List<Day>()
  for offset in 0..days_searched {
    invariant every day: Day {
      days.has(day) == (0 <= day.day_number() - first.day_number() < offset)
    }

    date = first.plus_days(offset) else break
    days.push(Day.of(date) else break)
  }

  days
}

// Leaves out the absences that can't matter on these days, so that a long history isn't read again
// for each of them.
pub fn trimmed(person: Person, days: [Day]) -> Person {
  claim identical(result.schedule, person.schedule)
  claim every day in days {
    every moment: Moment {
      is_at_work(result, day, moment) == is_at_work(person, day, moment)
    }
  }

  claim every day in days {
    every me: Person {
      works_as_usual(me, result, day) == works_as_usual(me, person, day)
    }
  }

  first = days.min() else return person
  last = days.max() else return person
  absences = person.absences.filter(absence => {
    first.day_number() - days_around <= absence.last_day.day_number()
      and absence.first_day.day_number() <= last.day_number() + days_around
  })

  Person { ..person, absences }
}

// Returns the parts of these spans of one day in which the person is at work.
pub fn at_work_during(person: Person, day: Day, spans: [Span]) -> List<Span> {
  claim every moment: Moment {
    covers(result, moment) == (covers(spans, moment) and is_at_work(person, day, moment))
  }

  claim every span in result { span.start < span.end }

  overlap(work_around(person, day), spans)
}

fn work_around(person: Person, day: Day) -> List<Span> {
  claim every moment: Moment { covers(result, moment) == is_at_work(person, day, moment) }

  var spans = List<Span>()
  for offset in -days_around..days_around + 1 {
    invariant every moment: Moment {
      covers(spans, moment) == any done in -days_around..offset {
        works_shift_from(person, day.plus_days(done), moment)
      }
    }

    date = day.plus_days(offset) else panic("a Day is far from the calendar's ends")
    if not person.is_away(date) { spans.append(person.schedule.shifts_on(date)) }
  }

  merged(spans)
}

// The spans are in order, and none is empty or touches another.
pub spec fn are_apart(spans: [Span]) -> Bool {
  (every span in spans { span.start < span.end }) and every later in 0..spans.size {
    every earlier in 0..later { spans[earlier].end < spans[later].start }
  }
}

// Joins the spans that touch or overlap.
pub fn merged(spans: [Span]) -> List<Span> {
  claim every moment: Moment { covers(result, moment) == covers(spans, moment) }
  claim if every span in spans { span.start < span.end } { are_apart(result) }

  in_order = spans.sorted_by(each => each.start)
  var joined = List<Span>()
  for at, span in in_order {
    invariant every moment: Moment { covers(joined, moment) == covers(in_order[..at], moment) }
    invariant if joined.last() is some(last) {
      every later in at..in_order.size { last.start <= in_order[later].start }
    }

    if edit joined.last() is some(last) and span.start <= last.end {
      last.end = max(last.end, span.end)
    } else {
      joined.push(span)
    }
  }

  joined
}

fn overlap(ones: [Span], others: [Span]) -> List<Span> {
  claim every moment: Moment {
    covers(result, moment) == (covers(ones, moment) and covers(others, moment))
  }

  claim every span in result { span.start < span.end }

  var common = List<Span>()
  for one in ones {
    spec before = common
    for j, other in others {
      invariant every moment: Moment {
        covers(common, moment)
          == (covers(before, moment)
            or one.start <= moment < one.end and covers(others[..j], moment))
      }

      both = Span { start: max(one.start, other.start), end: min(one.end, other.end) }
      if both.start < both.end { common.push(both) }
    }
  }

  common
}
