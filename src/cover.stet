// Finds who is covering for someone who is away.
import time { Date }
import ./directory { Absence, Directory, Id, falls_on }
import ./hours { Day, works_in_my_day }

pub data Cover {
  // The person who was asked for, and then each substitute who turned out to be away too.
  away: List<Id>,
  outcome: Outcome,
}

// `manager` is the nearest present manager of the person who was asked for.
pub type Outcome = substitute(Id) | circle(back_to: Id, manager: Id?) | nobody_named(manager: Id?)

// Returns the person to ask instead.
pub fn Cover.suggested(self) -> Id? {
  claim if @outcome is :substitute(id) { result == some(id) }
  claim if @outcome is :circle(_, manager) | :nobody_named(manager) { result == manager }

  match @outcome {
    :substitute(id) => id
    :circle(_, manager) | :nobody_named(manager) => manager
  }
}

// This is written apart from `Person.is_away`, so that a slip in that can't satisfy the claims.
pub spec fn is_absent(staff: Directory, id: Id, day: Date) -> Bool {
  Int(id) < staff.people.size
    and any absence in staff.people[id].absences { falls_on(absence, day) }
}

// This is written apart from `Person.substitute_on`, for the same reason. Of the absences on that
// day, the first that names a substitute decides. If none does, it's the usual one.
spec fn has_named(staff: Directory, id: Id, day: Date, named: Id?) -> Bool {
  person = staff.people.get(Int(id)) else return false
  absences = person.absences
  if every absence in absences { not names_someone(absence, day) } {
    return named == person.substitute
  }

  any i in 0..absences.size {
    names_someone(absences[i], day)
      and named == absences[i].substitute
      and every earlier in 0..i { not names_someone(absences[earlier], day) }
  }
}

spec fn names_someone(absence: Absence, day: Date) -> Bool {
  falls_on(absence, day) and absence.substitute is not none
}

// The chain begins at `start`, everyone in it is absent, and each named the next.
spec fn is_absent_chain(staff: Directory, start: Id, chain: [Id], day: Date) -> Bool {
  chain.get(0) == some(start)
    and (every id in chain { is_absent(staff, id, day) })
    and every i in 1..chain.size { has_named(staff, chain[i - 1], day, chain[i]) }
}

spec fn lacks_usual_substitute(staff: Directory, id: Id, day: Date) -> Bool {
  person = staff.people.get(Int(id)) else return false
  if person.substitute is some(usual) { is_absent(staff, usual, day) }
}

spec fn is_first_usual(staff: Directory, chain: [Id], day: Date, usual: Id) -> Bool {
  not is_absent(staff, usual, day) and any i in 0..chain.size {
    staff.people.get(Int(chain[i]))?.substitute == some(usual)
      and every earlier in 0..i { lacks_usual_substitute(staff, chain[earlier], day) }
  }
}

// The outcome is the right one for whoever the last person in the chain named.
spec fn ends_rightly(staff: Directory, cover: Cover, day: Date) -> Bool {
  last = cover.away.last() else return false
  match cover.outcome {
    :substitute(id) => has_named(staff, last, day, id)
      or has_named(staff, last, day, none) and is_first_usual(staff, cover.away, day, id)
    :circle(id, _) => has_named(staff, last, day, id) and cover.away.has(id)
    :nobody_named(_) => has_named(staff, last, day, none)
  }
}

// Returns none if the person is present, and so needs no cover.
pub fn find(staff: Directory, id: Id, day: Date) -> Cover? {
  // **Never absent.** Whoever is suggested, substitute or manager, isn't away that day.
  claim if result is some(cover) and cover.suggested() is some(suggested) {
    not is_absent(staff, suggested, day)
  }

  claim (result is not none) == is_absent(staff, id, day)
  claim if result is some(cover) {
    is_absent_chain(staff, id, cover.away, day) and ends_rightly(staff, cover, day)
  }

  claim if result?.outcome is some(:circle(_, manager) | :nobody_named(manager)) {
    manager == staff.managers_above(id).filter(each => not is_absent(staff, each, day)).get(0)
  }

  // If I'm told that every substitute is away, so is the usual one of everyone in the chain.
  claim if result is some(cover) and cover.outcome is :nobody_named(_) {
    every passed in cover.away { lacks_usual_substitute(staff, passed, day) }
  }

  // Nobody is left without a suggestion while one of their managers is present.
  claim if result is some(cover) and cover.suggested() is none {
    every manager in staff.managers_above(id) { is_absent(staff, manager, day) }
  }

  claim if result is some(cover) { cover.away.all_distinct(each => each) }
  claim terminates

  if not staff.people[id].is_away(day) { return none }

  var away: List<Id> = [id], seen = Set.of([id]), current = id
  while staff.people[current].substitute_on(day) is some(next) {
    decreases staff.people.size - away.size
    invariant away.all_distinct(each => each) and away.size <= staff.people.size
    invariant every passed in away { seen.has(passed) }
    invariant is_absent_chain(staff, id, away, day) and away.last() == some(current)
    invariant every passed in seen { away.has(passed) }

    if not staff.people[next].is_away(day) { return Cover { away, outcome: :substitute(next) } }
    if seen.has(next) {
      return Cover { away, outcome: :circle(next, nearest_present_manager(staff, id, day)) }
    }

    seen.add(next)
    away.push(next)
    proof pigeonhole_in_range(away, each => Int(each), 0, staff.people.size)
    current = next
  }

  if first_present_usual(staff, away, day) is some(usual) {
    return Cover { away, outcome: :substitute(usual) }
  }

  Cover { away, outcome: :nobody_named(nearest_present_manager(staff, id, day)) }
}

// Returns the first of these people's usual substitutes who isn't away.
fn first_present_usual(staff: Directory, chain: [Id], day: Date) -> Id? {
  claim if result is some(usual) {
    is_first_usual(staff, chain, day, usual)
  } else {
    every id in chain { lacks_usual_substitute(staff, id, day) }
  }

  // Many people may share a usual substitute, whose absences are then read just once.
  var known_away = Set<Id>()
  for at, id in chain {
    invariant every known in known_away { is_absent(staff, known, day) }
    invariant every earlier in 0..at { lacks_usual_substitute(staff, chain[earlier], day) }

    usual = staff.people[id].substitute else continue
    if not known_away.has(usual) and not staff.people[usual].is_away(day) { return usual }
    known_away.add(usual)
  }

  none
}

fn nearest_present_manager(staff: Directory, id: Id, day: Date) -> Id? {
  claim result == staff.managers_above(id).filter(each => not is_absent(staff, each, day)).get(0)

  staff.managers_above(id).first_where(manager => not staff.people[manager].is_away(day))
}

spec fn can_answer(staff: Directory, me: Id, id: Id, day: Day) -> Bool {
  user = staff.people.get(Int(me)) else return false
  person = staff.people.get(Int(id)) else return false
  not is_absent(staff, id, day) and works_in_my_day(user, person, day)
}

spec fn is_first_to_answer(staff: Directory, me: Id, ids: [Id], day: Day, named: Id?) -> Bool {
  first = named else return every id in ids { not can_answer(staff, me, id, day) }
  can_answer(staff, me, first, day) and any i in 0..ids.size {
    ids[i] == first and every earlier in ids[..i] { not can_answer(staff, me, earlier, day) }
  }
}

// Returns who else to try, if the person who is suggested in place of `id` has no hours in my day.
pub fn find_working(staff: Directory, me: Id, id: Id, day: Day) -> Id? {
  // **Really working.** Whoever is named isn't away that day, and has working hours in mine.
  claim if result is some(working) { can_answer(staff, me, working, day) }

  claim if find(staff, id, day)?.suggested() is some(asked)
      and not can_answer(staff, me, asked, day) {
    is_first_to_answer(staff, me, asking_order(staff, id, day), day, result)
  } else {
    result is none
  }

  suggested = try find(staff, id, day)?.suggested()
  if hours.has_hours(staff.people[me], staff.people[suggested], day) { return none }

  first_working(staff, me, asking_order(staff, id, day), day)
}

fn asking_order(staff: Directory, id: Id, day: Date) -> List<Id> {
  claim result == substitute_chain(staff, id, day) + staff.managers_above(id)

  substitute_chain(staff, id, day) + staff.managers_above(id)
}

fn first_working(staff: Directory, me: Id, ids: [Id], day: Day) -> Id? {
  claim is_first_to_answer(staff, me, ids, day, result)

  for id in ids {
    person = staff.people[id]
    if not person.is_away(day) and hours.has_hours(staff.people[me], person, day) { return id }
  }

  none
}

// Returns the person and then each substitute in turn, away or not, until they end or repeat.
fn substitute_chain(staff: Directory, id: Id, day: Date) -> List<Id> {
  claim result.get(0) == some(id)
  claim every i in 1..result.size { has_named(staff, result[i - 1], day, result[i]) }
  claim result.last() is some(last)
    and (has_named(staff, last, day, none)
      or any earlier in result { has_named(staff, last, day, earlier) })
  claim terminates

  var chain: List<Id> = [id], seen = Set.of([id]), current = id
  while staff.people[current].substitute_on(day) is some(next) and not seen.has(next) {
    decreases staff.people.size + 1 - chain.size

    // Nobody is in the chain twice, so it can't outgrow the directory.
    invariant chain.all_distinct(each => each) and chain.size <= staff.people.size + 1
    invariant every passed in chain { seen.has(passed) }
    invariant every passed in seen { chain.has(passed) }
    invariant every passed in chain[..chain.size - 1] { Int(passed) < staff.people.size }
    invariant chain.get(0) == some(id) and chain.last() == some(current)
    invariant every i in 1..chain.size { has_named(staff, chain[i - 1], day, chain[i]) }

    proof pigeonhole_in_range(chain, each => Int(each), 0, staff.people.size)
    seen.add(next)
    chain.push(next)
    current = next
  }

  chain
}
