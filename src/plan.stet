// Finds the times at which everyone on a call is at work.
import zone { Zone }
import ./call { Call }
import ./cover_calendar { CoverCalendar }
import ./directory { Directory, Id, Person }
import ./hours { Day }
import ./schedule { Span }

const max_times = 5

// The search covers a year from `day`, but nothing before `from`.
pub data Question { me: Id, call: Call, day: Day, from: Moment }

// There's one attendee for each colleague, in the call's order: that colleague, or their stand-in.
pub data Time { span: Span, attendees: List<Id> }

// The first time that the rest would have, without the colleague at this place in the call.
pub data Fallback { without: Size, time: Time }

// There are only fallbacks if there are no times.
pub data Plan { times: List<Time>, fallbacks: List<Fallback> }

// Who would attend on one day of mine, besides me.
data Roster { day: Day, attendees: List<Id> }

pub fn Question.new(staff: Directory, me: Id, call: Call, day: Day, now: Moment) -> Question {
  schedule = staff.people[me].schedule
  is_today = schedule.zone.to_local(now).date == day
  from = if is_today { next_quarter_hour(schedule.zone, now) } else { schedule.moment(day, 0h) }
  Question { me, call, day, from }
}

fn next_quarter_hour(clock: Zone, now: Moment) -> Moment {
  offset = 1s * clock.offset_at(now).seconds
  (now + offset).round_up(15m) - offset
}

pub fn find(staff: Directory, question: Question) -> Plan {
  rosters = rosters_for(staff, question)
  search = Search.new(staff, question, rosters)
  times = search.first_times(rosters)
  needs_fallbacks = times.is_empty() and question.call.colleagues.size >= 2
  Plan { times, fallbacks: if needs_fallbacks { search.fallbacks(rosters) } else { [] } }
}

fn rosters_for(staff: Directory, question: Question) -> List<Roster> {
  days = hours.year_from(question.day)
  colleagues = question.call.colleagues
  if not question.call.allows_stand_ins {
    return days.map(day => Roster { day, attendees: colleagues })
  }

  var calendar = CoverCalendar.new(staff), rosters = List<Roster>()
  for day in days {
    var attendees = List<Id>()
    for id in colleagues {
      suggested = calendar.suggested(staff, id, day)
      attendees.push(if suggested is some(other) and other != question.me { other } else { id })
    }

    rosters.push(Roster { day, attendees })
  }

  rosters
}

// `people` has me and everyone who may attend, with just the absences that matter this year.
type Search { question: read Question, people: Map<Id, Person> }

fn Search.new(staff: Directory, question: Question, rosters: [Roster]) -> Search {
  days = hours.year_from(question.day)
  var people = Map<Id, Person>()
  for id in [question.me] + rosters.flat_map(roster => roster.attendees) {
    if not people.has(id) { people[id] = hours.trimmed(staff.people[id], days) }
  }

  Search { question, people }
}

fn Search.fallbacks(self, rosters: [Roster]) -> List<Fallback> {
  var found = List<Fallback>()
  for place in 0..@question.call.colleagues.size {
    if @first_times(without(rosters, place)).first() is some(time) {
      found.push(Fallback { without: place, time })
    }
  }

  found
}

fn without(rosters: [Roster], place: Size) -> List<Roster> {
  rosters.map(roster => Roster {
    day: roster.day,
    attendees: roster.attendees[..place] + roster.attendees[place + 1..],
  })
}

fn Search.first_times(self, rosters: [Roster]) -> List<Time> {
  var times = List<Time>(), searched = Set<List<Id>>()
  for roster in rosters {
    if searched.has(roster.attendees) { continue }
    searched.add(roster.attendees)
    times.append(@times_with(roster.attendees, rosters))
  }

  times.sort_by(time => time.span.start)
  times.truncate(max_times)
  times
}

// A stretch can only run from one day into the next if the same people would attend on both.
fn Search.times_with(self, attendees: [Id], rosters: [Roster]) -> List<Time> {
  var spans = List<Span>()
  for roster in rosters {
    if roster.attendees == attendees { spans.append(@all_at_work(roster)) }
  }

  hours.merged(spans)
    .filter(span => span.end - span.start >= 1m * @question.call.minutes)
    .map(span => Time { span, attendees })
}

fn Search.all_at_work(self, roster: Roster) -> List<Span> {
  user = @people[@question.me]
  whole = user.schedule.whole_day(roster.day)
  left = Span { start: max(whole.start, @question.from), end: whole.end }
  var spans = hours.at_work_during(user, roster.day, [left])
  for id in roster.attendees {
    if spans.is_empty() { break }
    spans = hours.at_work_during(@people[id], roster.day, spans)
  }

  spans
}
