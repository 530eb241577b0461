// Finds who is covering for someone who is away.
import time { Date }
import ./directory { Absence, Directory, Id, falls_on }
import ./hours { Day, works_in_my_day }

pub data Cover {
  // The person who was asked for, and then each substitute who turned out to be away too.
  away: List<Id>,
  outcome: Outcome,
}

// `manager` is the nearest present manager of the person who was asked for.
pub type Outcome =
  | substitute(Id)
  | circle(back_to: Id, manager: Id?)
  // No substitute is named, or all who are named are away, and so are the usual ones.
  | no_substitute_left(manager: Id?)

// Returns the person to ask instead.
pub fn Cover.suggested(self) -> Id? {
  claim if @outcome is :substitute(id) { result == some(id) }
  claim if @outcome is :circle(_, manager) | :no_substitute_left(manager) { result == manager }

  match @outcome {
    :substitute(id) => id
    :circle(_, manager) | :no_substitute_left(manager) => manager
  }
}

// This is written apart from `Person.is_away`, so that a slip in that can't satisfy the claims.
pub spec fn is_absent(staff: Directory, id: Id, day: Date) -> Bool {
  Int(id) < staff.people.size
    and any absence in staff.people[id].absences { falls_on(absence, day) }
}

// This is written apart from `Person.substitute_on`, for the same reason. Of the absences on that
// day, the first that names a substitute decides. If none does, it's the usual one.
spec fn has_named(staff: Directory, id: Id, day: Date, named: Id?) -> Bool {
  person = staff.people.get(Int(id)) else return false
  absences = person.absences
  if every absence in absences { not names_someone(absence, day) } {
    return named == person.substitute
  }

  any i in 0..absences.size {
    names_someone(absences[i], day)
      and named == absences[i].substitute
      and every earlier in 0..i { not names_someone(absences[earlier], day) }
  }
}

spec fn names_someone(absence: Absence, day: Date) -> Bool {
  falls_on(absence, day) and absence.substitute is not none
}

// The chain begins at `start`, and each person in it named the next.
spec fn is_chain(staff: Directory, start: Id, chain: [Id], day: Date) -> Bool {
  chain.get(0) == some(start)
    and every i in 1..chain.size { has_named(staff, chain[i - 1], day, chain[i]) }
}

spec fn is_absent_chain(staff: Directory, start: Id, chain: [Id], day: Date) -> Bool {
  is_chain(staff, start, chain, day) and every id in chain { is_absent(staff, id, day) }
}

spec fn lacks_usual_substitute(staff: Directory, id: Id, day: Date) -> Bool {
  person = staff.people.get(Int(id)) else return false
  if person.substitute is some(usual) { is_absent(staff, usual, day) }
}

spec fn is_first_usual(staff: Directory, chain: [Id], day: Date, usual: Id) -> Bool {
  not is_absent(staff, usual, day) and any i in 0..chain.size {
    staff.people.get(Int(chain[i]))?.substitute == some(usual)
      and every earlier in 0..i { lacks_usual_substitute(staff, chain[earlier], day) }
  }
}

// The outcome is the right one for whoever the last person in the chain named.
spec fn ends_rightly(staff: Directory, cover: Cover, day: Date) -> Bool {
  last = cover.away.last() else return false
  match cover.outcome {
    :substitute(id) => has_named(staff, last, day, id)
      or has_named(staff, last, day, none) and is_first_usual(staff, cover.away, day, id)
    :circle(id, _) => has_named(staff, last, day, id) and cover.away.has(id)
    :no_substitute_left(_) => has_named(staff, last, day, none)
  }
}

// Returns none if the person is present, and so needs no cover.
pub fn find(staff: Directory, id: Id, day: Date) -> Cover? {
  // **Never absent.** Whoever is suggested, substitute or manager, isn't away that day.
  claim if result is some(cover) and cover.suggested() is some(suggested) {
    not is_absent(staff, suggested, day)
  }

  claim (result is not none) == is_absent(staff, id, day)
  claim if result is some(cover) {
    is_absent_chain(staff, id, cover.away, day) and ends_rightly(staff, cover, day)
  }

  claim if result?.outcome is some(:circle(_, manager) | :no_substitute_left(manager)) {
    manager == staff.managers_above(id).filter(each => not is_absent(staff, each, day)).get(0)
  }

  // If I'm told that every substitute is away, so is the usual one of everyone in the chain.
  claim if result is some(cover) and cover.outcome is :no_substitute_left(_) {
    every passed in cover.away { lacks_usual_substitute(staff, passed, day) }
  }

  claim if result is some(cover) { cover.away.all_distinct(each => each) }
  claim terminates

  if not staff.people[id].is_away(day) { return none }

  Chain { ids, end } = follow_substitutes(staff, id, day, stops_at_present: true)
  outcome: Outcome = match end {
    :present(next) => :substitute(next)
    :repeat(next) => :circle(next, nearest_present_manager(staff, id, day))
    :dead_end => match first_present_usual(staff, ids, day) {
      some(usual) => :substitute(usual)
      none => :no_substitute_left(nearest_present_manager(staff, id, day))
    }
  }

  Cover { away: ids, outcome }
}

// A person and then each substitute in turn. `end` says whom the last of them named.
data Chain { ids: List<Id>, end: ChainEnd }
type ChainEnd = present(Id) | repeat(Id) | dead_end

// Goes on until the substitutes end or repeat, or if it `stops_at_present`, until one isn't away.
fn follow_substitutes(staff: Directory, id: Id, day: Date, stops_at_present: Bool) -> Chain {
  claim is_chain(staff, id, result.ids, day) and result.ids.all_distinct(each => each)
  claim if stops_at_present {
    every passed in result.ids[1..] { is_absent(staff, passed, day) }
  }

  claim result.ids.last() is some(last) and match result.end {
    :present(next) =>
      has_named(staff, last, day, next) and stops_at_present and not is_absent(staff, next, day)
    :repeat(next) => has_named(staff, last, day, next) and result.ids.has(next)
    :dead_end => has_named(staff, last, day, none)
  }

  claim terminates

  var ids: List<Id> = [id], seen = Set.of([id]), current = id
  while staff.people[current].substitute_on(day) is some(next) {
    decreases staff.people.size + 1 - ids.size

    // Nobody is in the chain twice, so it can't outgrow the directory.
    invariant ids.all_distinct(each => each) and ids.size <= staff.people.size + 1
    invariant every passed in ids { seen.has(passed) }
    invariant every passed in seen { ids.has(passed) }
    invariant is_chain(staff, id, ids, day) and ids.last() == some(current)

    if seen.has(next) { return Chain { ids, end: :repeat(next) } }
    if stops_at_present and not staff.people[next].is_away(day) {
      return Chain { ids, end: :present(next) }
    }

    proof pigeonhole_in_range(ids, each => Int(each), 0, staff.people.size)
    seen.add(next)
    ids.push(next)
    current = next
  }

  Chain { ids, end: :dead_end }
}

// Returns the first of these people's usual substitutes who isn't away.
fn first_present_usual(staff: Directory, chain: [Id], day: Date) -> Id? {
  claim if result is some(usual) {
    is_first_usual(staff, chain, day, usual)
  } else {
    every id in chain { lacks_usual_substitute(staff, id, day) }
  }

  // Many people may share a usual substitute, whose absences are then read just once.
  var known_away = Set<Id>()
  for at, id in chain {
    invariant every known in known_away { is_absent(staff, known, day) }
    invariant every earlier in 0..at { lacks_usual_substitute(staff, chain[earlier], day) }

    usual = staff.people[id].substitute else continue
    if not known_away.has(usual) and not staff.people[usual].is_away(day) { return usual }
    known_away.add(usual)
  }

  none
}

fn nearest_present_manager(staff: Directory, id: Id, day: Date) -> Id? {
  claim result == staff.managers_above(id).filter(each => not is_absent(staff, each, day)).get(0)

  staff.managers_above(id).first_where(manager => not staff.people[manager].is_away(day))
}

spec fn can_answer(staff: Directory, me: Id, id: Id, day: Day) -> Bool {
  user = staff.people.get(Int(me)) else return false
  person = staff.people.get(Int(id)) else return false
  not is_absent(staff, id, day) and works_in_my_day(user, person, day)
}

spec fn is_first_to_answer(staff: Directory, me: Id, ids: [Id], day: Day, named: Id?) -> Bool {
  first = named else return every id in ids { not can_answer(staff, me, id, day) }
  can_answer(staff, me, first, day) and any i in 0..ids.size {
    ids[i] == first and every earlier in ids[..i] { not can_answer(staff, me, earlier, day) }
  }
}

// Returns who else to try, if the person who is suggested in place of `id` has no hours in my day.
pub fn find_working(staff: Directory, me: Id, id: Id, day: Day) -> Id? {
  // **Really working.** Whoever is named isn't away that day, and has working hours in mine.
  claim if result is some(working) { can_answer(staff, me, working, day) }

  claim if find(staff, id, day)?.suggested() is some(asked)
      and not can_answer(staff, me, asked, day) {
    is_first_to_answer(staff, me, asking_order(staff, id, day), day, result)
  } else {
    result is none
  }

  suggested = try find(staff, id, day)?.suggested()
  if hours.has_hours(staff.people[me], staff.people[suggested], day) { return none }

  first_working(staff, me, asking_order(staff, id, day), day)
}

// The whole chain of substitutes comes first, away or not, and then the managers.
fn asking_order(staff: Directory, id: Id, day: Date) -> List<Id> {
  claim result
    == follow_substitutes(staff, id, day, stops_at_present: false).ids + staff.managers_above(id)

  follow_substitutes(staff, id, day, stops_at_present: false).ids + staff.managers_above(id)
}

fn first_working(staff: Directory, me: Id, ids: [Id], day: Day) -> Id? {
  claim is_first_to_answer(staff, me, ids, day, result)

  for id in ids {
    person = staff.people[id]
    if not person.is_away(day) and hours.has_hours(staff.people[me], person, day) { return id }
  }

  none
}
