// What the plan's claims mean, and the lemmas that prove them. None of this runs.
part of plan

spec fn works(staff: Directory, id: Id, day: Day, moment: Moment) -> Bool {
  person = staff.people.get(Int(id)) else return false
  is_at_work(person, day, moment)
}

// The moment is in that day of mine, the plan has begun, and all who would attend are at work.
spec fn are_all_at_work(
  staff: Directory,
  question: Question,
  roster: Roster,
  moment: Moment,
) -> Bool {
  user = staff.people.get(Int(question.me)) else return false
  question.from <= moment
    and is_during(user, roster.day, moment)
    and is_at_work(user, roster.day, moment)
    and every id in roster.attendees { works(staff, id, roster.day, moment) }
}

// The rules that a time is judged by.
spec data Terms { staff: Directory, question: Question, rosters: List<Roster> }

spec fn Terms.suits(self, attendees: [Id], moment: Moment) -> Bool {
  opaque

  any roster in @rosters {
    roster.attendees == attendees and are_all_at_work(@staff, @question, roster, moment)
  }
}

spec fn Terms.is_long_enough(self, span: Span) -> Bool {
  span.end.micros() - span.start.micros() >= @question.call.minutes * 60_000_000
}

// **Everyone is at work.** That's so throughout the span, which is long enough for the call.
spec fn Terms.allow(self, attendees: [Id], span: Span) -> Bool {
  opaque

  @is_long_enough(span) and every moment: Moment {
    if span.start <= moment < span.end { @suits(attendees, moment) }
  }
}

// **Not cut short.** It couldn't begin a microsecond earlier, or end one later.
spec fn Terms.is_whole(self, time: Time) -> Bool {
  opaque

  @allow(time.attendees, time.span)
    and not @suits(time.attendees, time.span.end)
    and every moment: Moment {
      if moment.micros() + 1 == time.span.start.micros() { not @suits(time.attendees, moment) }
    }
}

spec fn is_listed(times: [Time], attendees: [Id], span: Span) -> Bool {
  any time in times {
    time.attendees == attendees and time.span.start <= span.start and span.end <= time.span.end
  }
}

spec fn are_in_order(times: [Time]) -> Bool {
  every later in 0..times.size {
    every earlier in 0..later { times[earlier].span.start <= times[later].span.start }
  }
}

spec fn is_full_before(times: [Time], count: Int, span: Span) -> Bool {
  times.size == count and every time in times { time.span.start <= span.start }
}

// **None is skipped.** Whatever would do is part of a listed time, unless earlier ones fill the
// list.
spec fn Terms.are_first(self, times: [Time], count: Int) -> Bool {
  opaque

  times.size <= count
    and times.all_distinct(time => time)
    and are_in_order(times)
    and (every time in times { @is_whole(time) })
    and every roster in @rosters {
      every span: Span {
        if @allow(roster.attendees, span) {
          is_listed(times, roster.attendees, span) or is_full_before(times, count, span)
        }
      }
    }
}

// **A stand-in is never away.** Nor is there one unless that's allowed, and the colleague is away
// and isn't working their usual hours in my day.
spec fn may_attend(staff: Directory, question: Question, day: Day, colleague: Id, id: Id) -> Bool {
  if id == colleague { return true }
  user = staff.people.get(Int(question.me)) else return false
  replaced = staff.people.get(Int(colleague)) else return false
  question.call.allows_stand_ins
    and id != question.me
    and is_absent(staff, colleague, day)
    and not works_as_usual(user, replaced, day)
    and not is_absent(staff, id, day)
}

spec fn is_rightly_filled(staff: Directory, question: Question, roster: Roster) -> Bool {
  colleagues = question.call.colleagues
  roster.attendees.size == colleagues.size and every place, id in roster.attendees {
    may_attend(staff, question, roster.day, colleagues[place], id)
  }
}

spec fn Terms.are_complete(self, times: [Time], attendees: [Id]) -> Bool {
  every span: Span {
    if @allow(attendees, span) { is_listed(times, attendees, span) }
  }
}

// The stretches don't touch, and cover just the moments that suit these attendees.
spec fn Terms.has_stretches(self, attendees: [Id], stretches: [Span]) -> Bool {
  are_apart(stretches)
    and every moment: Moment { covers(stretches, moment) == @suits(attendees, moment) }
}

spec fn is_trimmed(staff: Directory, id: Id, person: Person, days: [Day]) -> Bool {
  opaque

  whole = staff.people.get(Int(id)) else return false
  identical(person.schedule, whole.schedule) and every day in days {
    every moment: Moment {
      is_at_work(person, day, moment) == is_at_work(whole, day, moment)
    }
  }
}

spec fn are_trimmed(staff: Directory, people: Map<Id, Person>, days: [Day]) -> Bool {
  every id: Id {
    if people.has(id) { is_trimmed(staff, id, people[id], days) }
  }
}

// A stretch's end isn't covered, so a span that's covered throughout can't run past it.
proof fn lies_in_one_stretch(terms: Terms, attendees: [Id], stretches: [Span], span: Span) {
  require terms.has_stretches(attendees, stretches) and terms.allow(attendees, span)
  claim any stretch in stretches {
    stretch.start <= span.start and span.end <= stretch.end and terms.is_long_enough(stretch)
  }

  if stretches.first_where(each => each.start <= span.start < each.end) is some(stretch) {
    prove not covers(stretches, stretch.end)
  }
}

proof fn is_among_whole(terms: Terms, times: [Time], time: Time) {
  require times.has(time), every each in times { terms.is_whole(each) }
  claim terms.is_whole(time)

  if times.find(time) is some(at) {
    prove identical(times[at].attendees, time.attendees)
    prove identical(times[at], time)
    prove terms.is_whole(times[at])
  }
}

// Adding `id` leaves the others as they were. The prover has to be shown that for each of them,
// since it doesn't look inside `is_trimmed`.
proof fn one_more_is_trimmed(
  staff: Directory,
  before: Map<Id, Person>,
  after: Map<Id, Person>,
  id: Id,
  days: [Day],
) {
  require are_trimmed(staff, before, days), after.has(id), is_trimmed(staff, id, after[id], days)
  require every other: Id {
    if other != id and after.has(other) {
      before.has(other) and identical(before[other], after[other])
    }
  }

  claim are_trimmed(staff, after, days)

  prove every known: Id {
    if after.has(known) { is_trimmed(staff, known, after[known], days) }
  } by {
    if known == id {
      prove is_trimmed(staff, id, after[id], days)
      prove is_trimmed(staff, known, after[known], days)
    } else {
      is_still_trimmed(staff, known, before[known], after[known], days)
    }
  }
}

proof fn is_still_trimmed(staff: Directory, id: Id, before: Person, after: Person, days: [Day]) {
  require is_trimmed(staff, id, before, days) and identical(before, after)
  claim is_trimmed(staff, id, after, days)
}
