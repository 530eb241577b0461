// Works out when people are at work, and when two of them both are.
import time { Date }
import ./directory { Person }
import ./schedule { Span }

// A day that can be chosen. The days around it have to be on the calendar too.
pub type Day = Date where 1 <= it.year <= 9998, "must be in the years 1 to 9998"

// Clocks differ by up to 26 hours, and a night shift ends within 48 hours of its day's start, so a
// shift from further off than this can't reach the chosen day.
const days_around = 3

// One day on my clock. Each list is in order, and its spans don't touch.
pub data SharedDay { whole: Span, mine: List<Span>, theirs: List<Span>, both: List<Span> }

pub fn compare(me: Person, colleague: Person, day: Day) -> SharedDay {
  claim every moment: Moment {
    covers(result.both, moment) == (covers(result.mine, moment) and covers(result.theirs, moment))
  }

  whole = me.schedule.whole_day(day)
  mine = overlap(work_around(me, day), [whole])
  theirs = overlap(work_around(colleague, day), [whole])
  SharedDay { whole, mine, theirs, both: overlap(mine, theirs) }
}

pub spec fn covers(spans: [Span], moment: Moment) -> Bool {
  any span in spans { span.start <= moment < span.end }
}

fn work_around(person: Person, day: Day) -> List<Span> {
  var spans = List<Span>()
  for offset in -days_around..=days_around {
    date = day.plus_days(offset) else panic("a Day is far from the calendar's ends")
    if not person.is_away(date) { spans.append(person.schedule.shifts_on(date)) }
  }

  merged(spans)
}

fn merged(spans: [Span]) -> List<Span> {
  var joined = List<Span>()
  for span in spans.sorted_by(each => each.start) {
    if edit joined.last() is some(last) and span.start <= last.end {
      last.end = max(last.end, span.end)
    } else {
      joined.push(span)
    }
  }

  joined
}

fn overlap(ones: [Span], others: [Span]) -> List<Span> {
  claim every moment: Moment {
    covers(result, moment) == (covers(ones, moment) and covers(others, moment))
  }

  var common = List<Span>()
  for one in ones {
    spec before = common
    for j, other in others {
      invariant every moment: Moment {
        covers(common, moment)
          == (covers(before, moment)
            or one.start <= moment < one.end and covers(others[..j], moment))
      }

      both = Span { start: max(one.start, other.start), end: min(one.end, other.end) }
      if both.start < both.end { common.push(both) }
    }
  }

  common
}
