// Finds the times at which everyone on a call is at work.
part plan_rules

import zone { Zone }
import ./call { Call }
import ./cover { is_absent }
import ./cover_calendar { CoverCalendar }
import ./directory { Directory, Id, Person }
import ./hours { Day, are_apart, is_at_work, is_during, works_as_usual }
import ./schedule { Span, covers }

const max_times = 5

// The plan covers a year from `day`, but nothing before `from`.
pub data Question { me: Id, call: Call, day: Day, from: Moment }

// There's one attendee for each colleague, in the call's order: that colleague, or their stand-in.
pub data Time { span: Span, attendees: List<Id> }

// If no time suits two or more colleagues, `fallbacks` has the first time without each of them.
pub data Plan { times: List<Time>, fallbacks: List<Time?> }

// Who would attend on one day of mine, besides me.
data Roster { day: Day, attendees: List<Id> }

pub fn Question.new(staff: Directory, me: Id, call: Call, day: Day, now: Moment) -> Question {
  schedule = staff.people[me].schedule
  is_today = schedule.zone.to_local(now).date == day
  from = if is_today { next_quarter_hour(schedule.zone, now) } else { schedule.moment(day, 0h) }
  Question { me, call, day, from }
}

fn next_quarter_hour(clock: Zone, now: Moment) -> Moment {
  offset = 1s * clock.offset_at(now).seconds
  (now + offset).round_up(15m) - offset
}

// The rules are claimed of these three steps.
pub fn find(staff: Directory, question: Question) -> Plan {
  spec all = rosters_for(staff, question)
  claim result == Planner.new(staff, question, all).plan(all)

  rosters = rosters_for(staff, question)
  Planner.new(staff, question, rosters).plan(rosters)
}

fn Planner.plan(self, rosters: [Roster]) -> Plan {
  proved require every roster in rosters { @days.has(roster.day) }
  claim @terms(rosters).are_first(result.times, 5)

  spec size = @question.call.colleagues.size
  claim result.fallbacks.size == if result.times.is_empty() and size >= 2 { size } else { 0 }
  claim every place, first in result.fallbacks {
    first == @first_times(without(rosters, place), 1).first()
  }

  times = @first_times(rosters, max_times)
  colleagues = @question.call.colleagues.size
  count = if times.is_empty() and colleagues >= 2 { colleagues } else { 0 }
  fallbacks = List.filled_by(count, place => @first_times(without(rosters, place), 1).first())
  Plan { times, fallbacks }
}

fn without(rosters: [Roster], place: Size) -> List<Roster> {
  claim result.size == rosters.size
  claim every i, roster in result {
    roster.day == rosters[i].day and roster.attendees == rosters[i].attendees.without(place)
  }

  rosters.map(roster => Roster {
    day: roster.day,
    attendees: roster.attendees[..place] + roster.attendees[place + 1..],
  })
}

fn rosters_for(staff: Directory, question: Question) -> List<Roster> {
  spec year = hours.year_from(question.day)
  claim result.size == year.size and every i, roster in result { roster.day == year[i] }
  claim every roster in result { is_rightly_filled(staff, question, roster) }

  days = hours.year_from(question.day)
  colleagues = question.call.colleagues
  if not question.call.allows_stand_ins {
    return days.map(day => Roster { day, attendees: colleagues })
  }

  // Someone who is away by my calendar may be at work by their own.
  user = staff.people[question.me]
  as_usual = colleagues.map(id => hours.works_as_usual_by_day(user, staff.people[id], days))
  var calendar = CoverCalendar.new(staff), rosters = List<Roster>()
  for at, day in days {
    invariant calendar.is_sound(staff, question.day.day_number() + at)
    invariant every roster in rosters { is_rightly_filled(staff, question, roster) }

    var attendees = List<Id>()
    for done, id in colleagues {
      invariant attendees.size == done and every place, attendee in attendees {
        may_attend(staff, question, day, colleagues[place], attendee)
      }

      suggested = if as_usual[done][at] { none } else { calendar.suggested(staff, id, day) }
      attendees.push(if suggested is some(other) and other != question.me { other } else { id })
    }

    rosters.push(Roster { day, attendees })
  }

  rosters
}

// `people` has me and everyone who may attend, with just the absences that matter on `days`.
type Planner {
  staff: read Directory,
  question: read Question,
  days: List<Day>,
  people: Map<Id, Person>,
}
  // This spells out `are_trimmed`, which makes the proof of `all_at_work` much quicker.
  claim every id: Id {
    if @people.has(id) { is_trimmed(@staff, id, @people[id], @days) }
  }

fn Planner.new(staff: Directory, question: Question, rosters: [Roster]) -> Planner {
  claim identical(result.staff, staff) and identical(result.question, question)
  claim result.days == hours.year_from(question.day)

  days = hours.year_from(question.day)
  var people = Map<Id, Person>()
  for id in [question.me] + rosters.flat_map(roster => roster.attendees) {
    invariant are_trimmed(staff, people, days)

    if people.has(id) { continue }
    spec before = people
    people[id] = hours.trimmed(staff.people[id], days)
    proof one_more_is_trimmed(staff, before, people, id, days)
  }

  Planner { staff, question, days, people }
}

spec fn Planner.terms(self, rosters: [Roster]) -> Terms {
  Terms { staff: @staff, question: @question, rosters }
}

fn Planner.first_times(self, rosters: [Roster], count: Size) -> List<Time> {
  proved require every roster in rosters { @days.has(roster.day) }
  claim @terms(rosters).are_first(result, count)

  spec terms = @terms(rosters)
  all = @all_times(rosters)
  times = earliest(all, count)
  prove every time in times { terms.is_whole(time) } by { is_among_whole(terms, all, time) }
  prove every roster in rosters {
    every span: Span {
      if terms.allow(roster.attendees, span) {
        is_listed(times, roster.attendees, span) or is_full_before(times, count, span)
      }
    }
  }

  times
}

fn earliest(times: [Time], count: Size) -> List<Time> {
  claim result.size <= count and are_in_order(result)
  claim if times.all_distinct(time => time) { result.all_distinct(time => time) }
  claim every time in result { times.has(time) }
  claim every time in times { result.has(time) or is_full_before(result, count, time.span) }

  in_order = times.sorted_by(time => time.span.start)
  in_order.first_items(count)
}

fn Planner.all_times(self, rosters: [Roster]) -> List<Time> {
  proved require every roster in rosters { @days.has(roster.day) }
  spec terms = @terms(rosters)
  claim result.all_distinct(time => time) and every time in result { terms.is_whole(time) }
  claim every roster in rosters { terms.are_complete(result, roster.attendees) }

  var times = List<Time>(), searched = Set<List<Id>>()
  for at, roster in rosters {
    invariant times.all_distinct(time => time)
    invariant every time in times { terms.is_whole(time) and searched.has(time.attendees) }
    invariant every attendees in searched { terms.are_complete(times, attendees) }
    invariant every passed in rosters[..at] { searched.has(passed.attendees) }

    if searched.has(roster.attendees) { continue }
    searched.add(roster.attendees)
    times.append(@times_with(roster.attendees, rosters))
  }

  times
}

fn Planner.times_with(self, attendees: [Id], rosters: [Roster]) -> List<Time> {
  proved require every roster in rosters { @days.has(roster.day) }
  spec terms = @terms(rosters)
  claim result.all_distinct(time => time) and terms.are_complete(result, attendees)
  claim every time in result { time.attendees == attendees and terms.is_whole(time) }

  stretches = @stretches(attendees, rosters)
  var times = List<Time>()
  for at, span in stretches {
    invariant times.all_distinct(time => time)
    invariant every time in times { stretches[..at].has(time.span) }
    invariant every passed in stretches[..at] {
      if terms.is_long_enough(passed) {
        any time in times { time.span == passed }
      }
    }

    if span.end - span.start >= 1m * @question.call.minutes {
      time = Time { span, attendees }
      times.push(time)
    }
  }

  prove every span: Span {
    if terms.allow(attendees, span) { is_listed(times, attendees, span) }
  } by {
    lies_in_one_stretch(terms, attendees, stretches, span)
  }

  times
}

// A stretch can only run from one day into the next if the same people would attend on both.
fn Planner.stretches(self, attendees: [Id], rosters: [Roster]) -> List<Span> {
  proved require every roster in rosters { @days.has(roster.day) }
  claim @terms(rosters).has_stretches(attendees, result)

  var spans = List<Span>()
  for at, roster in rosters {
    invariant every span in spans { span.start < span.end }
    invariant every moment: Moment {
      covers(spans, moment) == @terms(rosters[..at]).suits(attendees, moment)
    }

    if roster.attendees == attendees { spans.append(@all_at_work(roster)) }
  }

  hours.merged(spans)
}

fn Planner.all_at_work(self, roster: Roster) -> List<Span> {
  proved require @days.has(roster.day)
  claim every span in result { span.start < span.end }
  claim every moment: Moment {
    covers(result, moment) == are_all_at_work(@staff, @question, roster, moment)
  }

  user = @people[@question.me]
  whole = user.schedule.whole_day(roster.day)
  left = Span { start: max(whole.start, @question.from), end: whole.end }
  var spans = hours.at_work_during(user, roster.day, [left])
  spec mine = spans
  for at, id in roster.attendees {
    invariant every span in spans { span.start < span.end }
    invariant every moment: Moment {
      covers(spans, moment)
        == (covers(mine, moment)
          and every passed in roster.attendees[..at] { works(@staff, passed, roster.day, moment) })
    }

    if spans.is_empty() { break }
    spans = hours.at_work_during(@people[id], roster.day, spans)
  }

  spans
}
