// Says whom people's pages suggest, on one day after another. To call `cover.find` for each day
// would follow a long chain of substitutes thousands of times, so this remembers what it has seen.
import time { Date }
import ./cover { is_absent }
import ./directory { Absence, Directory, Id, Person, falls_on }

// Days are numbered as by `Date.day_number`, and this one never comes.
const never_day = Int.max_value()

pub type CoverCalendar { substitutes: Walker, managers: Walker }

// What it remembers is true of the days from this one on.
pub spec fn CoverCalendar.is_sound(self, staff: Directory, from: Int) -> Bool {
  @substitutes.is_sound(staff, from) and @managers.is_sound(staff, from)
}

pub fn CoverCalendar.new(staff: Directory) -> CoverCalendar {
  claim every from: Int { result.is_sound(staff, from) }

  CoverCalendar {
    substitutes: Walker.new(staff, :substitute),
    managers: Walker.new(staff, :manager),
  }
}

// Returns what `cover.find` suggests. No day can be earlier than the one that was asked for before.
pub fn CoverCalendar.suggested(edit self, staff: Directory, id: Id, day: Date) -> Id? {
  proved require @is_sound(staff, day.day_number())
  claim @is_sound(staff, day.day_number())
  claim if result is some(other) {
    is_absent(staff, id, day) and not is_absent(staff, other, day)
  }

  found =
    @substitutes.first_present(staff, id, day) else try @managers.first_present(staff, id, day)
  if found == id { none } else { found }
}

type Link = substitute | manager

// How things stand with one person before the day `until`, and the last walk that passed them.
data Stop { is_away: Bool, next: Id?, until: Int, walk: Int }

// Follows one kind of link from someone who is away to the first person who isn't.
type Walker {
  link: Link,
  stops: List<Stop>,
  // Whom each walk found.
  ends: List<Id?> = [],
  // The walks from this one on would find the same people again, before the day `until`.
  first_valid_walk: Size = 0,
  until: Int = never_day,
}

// On all of these days the person is away, or on all of them they aren't.
spec fn stays(staff: Directory, id: Id, from: Int, until: Int, is_away: Bool) -> Bool {
  every date: Date {
    if from <= date.day_number() < until { is_absent(staff, id, date) == is_away }
  }
}

spec fn Walker.is_sound(self, staff: Directory, from: Int) -> Bool {
  @stops.size == staff.people.size
    and (every id: Id {
      if @stops.get(Int(id)) is some(stop) { stays(staff, id, from, stop.until, stop.is_away) }
    })
    and every walk in @first_valid_walk..@ends.size {
      if @ends[walk] is some(id) { stays(staff, id, from, @until, is_away: false) }
    }
}

fn Walker.new(staff: Directory, link: Link) -> Walker {
  unread = Stop { is_away: false, next: none, until: Int.min_value(), walk: -1 }
  Walker { link, stops: List.filled(staff.people.size, unread) }
}

fn Walker.first_present(edit self, staff: Directory, start: Id, day: Date) -> Id? {
  proved require @is_sound(staff, day.day_number())
  claim @is_sound(staff, day.day_number())
  claim if result is some(found) { not is_absent(staff, found, day) }
  claim is_absent(staff, start, day) or result == some(start)

  number = day.day_number()
  if @until <= number { (@first_valid_walk, @until) = (@ends.size, never_day) }

  var current: Id? = start, found: Id? = none
  while current is some(id) {
    invariant @is_sound(staff, number) and number < @until and found is none

    edit stop = @stops[Int(id)]
    if stop.until <= number { stop = Stop.new(staff.people[id], @link, day) }
    @until = min(@until, stop.until)
    if not stop.is_away {
      found = id
      break
    }

    // This walk has gone in a circle, or else it has joined one whose end is known.
    if stop.walk == @ends.size { break }
    if stop.walk >= @first_valid_walk {
      found = @ends[stop.walk]
      break
    }

    stop.walk = @ends.size
    current = stop.next
  }

  @ends.push(found)
  found
}

fn Stop.new(person: Person, link: Link, day: Date) -> Stop {
  next = match link {
    :substitute => person.substitute_on(day)
    :manager => person.manager
  }

  Stop { is_away: person.is_away(day), next, until: next_change(person, day), walk: -1 }
}

spec fn is_steady(absence: Absence, from: Date, until: Int) -> Bool {
  every date: Date {
    if from.day_number() <= date.day_number() < until {
      falls_on(absence, date) == falls_on(absence, from)
    }
  }
}

// Returns the first later day on which one of the person's absences begins, or has just ended.
fn next_change(person: Person, day: Date) -> Int {
  claim day.day_number() < result
  claim every absence in person.absences { is_steady(absence, day, result) }

  var soonest = never_day
  for absence in person.absences {
    if day < absence.first_day {
      soonest = min(soonest, absence.first_day.day_number())
    } else if day <= absence.last_day {
      soonest = min(soonest, absence.last_day.day_number() + 1)
    }
  }

  soonest
}
