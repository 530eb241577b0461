// Says whom people's pages suggest, on one day after another. To call `cover.find` for each day
// would follow a long chain of substitutes thousands of times, so this remembers what it has seen.
import time { Date }
import ./cover { is_absent }
import ./directory { Absence, Directory, Id, Person, falls_on }

// Days are numbered as by `Date.day_number`, and this one never comes.
const never_day = Int.max_value()

pub type CoverCalendar { substitutes: Walker, usual_substitutes: Walker, managers: Walker }

// What it remembers is true of the days from this one on.
pub spec fn CoverCalendar.is_sound(self, staff: Directory, from: Int) -> Bool {
  @substitutes.is_sound(staff, from)
    and @usual_substitutes.is_sound(staff, from)
    and @managers.is_sound(staff, from)
}

pub fn CoverCalendar.new(staff: Directory) -> CoverCalendar {
  claim every from: Int { result.is_sound(staff, from) }

  CoverCalendar {
    substitutes: Walker.new(staff, :substitute),
    usual_substitutes: Walker.new(staff, :usual_substitute),
    managers: Walker.new(staff, :manager),
  }
}

// Returns what `cover.find` suggests. No day can be earlier than the one that was asked for before.
pub fn CoverCalendar.suggested(edit self, staff: Directory, id: Id, day: Date) -> Id? {
  proved require @is_sound(staff, day.day_number())
  claim @is_sound(staff, day.day_number())
  claim if result is some(other) {
    is_absent(staff, id, day) and not is_absent(staff, other, day)
  }

  var end = @substitutes.first_present(staff, id, day)
  if end == :found(id) { return none }
  if end is :dead_end { end = @usual_substitutes.first_present(staff, id, day) }
  if end is not :found(_) { end = @managers.first_present(staff, id, day) }
  if end is :found(other) { other } else { none }
}

type Link = substitute | usual_substitute | manager

// Returns whom a walk tries at someone who is away, before it goes on.
fn Link.backup(self, staff: Directory, id: Id) -> Id? {
  match self {
    :usual_substitute => staff.people[id].substitute
    :substitute | :manager => none
  }
}

// Returns whom a walk goes on to.
fn Link.next(self, person: Person, day: Date) -> Id? {
  match self {
    :substitute | :usual_substitute => person.substitute_on(day)
    :manager => person.manager
  }
}

type End = found(Id) | circle | dead_end

// Walks are numbered by their positions in `Walker.ends`, so this is earlier than any valid one. An
// optional would make each Stop larger, and long walks slower.
const no_walk = -1

// How things stand with one person before the day `until`, and the last walk that passed them.
data Stop { is_away: Bool, next: Id?, until: Int, last_walk: Int = no_walk }

// Follows one kind of link from someone who is away to the first person who isn't.
type Walker {
  link: Link,
  stops: List<Stop>,
  // How each walk ended.
  ends: List<End> = [],
  // The walks from this one on would find the same people again, before the day `until`.
  first_valid_walk: Size = 0,
  until: Int = never_day,
}

// On all of these days the person is away, or on all of them they aren't.
spec fn stays(staff: Directory, id: Id, from: Int, until: Int, is_away: Bool) -> Bool {
  every date: Date {
    if from <= date.day_number() < until { is_absent(staff, id, date) == is_away }
  }
}

spec fn Walker.is_sound(self, staff: Directory, from: Int) -> Bool {
  @stops.size == staff.people.size
    and (every id: Id {
      if @stops.get(Int(id)) is some(stop) { stays(staff, id, from, stop.until, stop.is_away) }
    })
    and every walk in @first_valid_walk..@ends.size {
      if @ends[walk] is :found(id) { stays(staff, id, from, @until, is_away: false) }
    }
}

fn Walker.new(staff: Directory, link: Link) -> Walker {
  unread = Stop { is_away: false, next: none, until: Int.min_value() }
  Walker { link, stops: List.filled(staff.people.size, unread) }
}

fn Walker.first_present(edit self, staff: Directory, start: Id, day: Date) -> End {
  proved require @is_sound(staff, day.day_number())
  claim @is_sound(staff, day.day_number())
  claim if result is :found(found) { not is_absent(staff, found, day) }
  claim is_absent(staff, start, day) or result == :found(start)

  number = day.day_number()
  if @until <= number { (@first_valid_walk, @until) = (@ends.size, never_day) }

  var current: Id? = start, end = End.dead_end
  while current is some(id) {
    invariant @is_sound(staff, number) and number < @until and end is :dead_end
    invariant current == some(start) or is_absent(staff, start, day)

    if not @update_stop(staff, id, day).is_away {
      end = :found(id)
      break
    }

    if @link.backup(staff, id) is some(backup) and not @update_stop(staff, backup, day).is_away {
      end = :found(backup)
      break
    }

    // This walk has gone in a circle, or else it has joined one whose end is known.
    edit stop = @stops[Int(id)]
    if stop.last_walk >= @first_valid_walk {
      end = if stop.last_walk == @ends.size { :circle } else { @ends[stop.last_walk] }
      break
    }

    stop.last_walk = @ends.size
    current = stop.next
  }

  @ends.push(end)
  end
}

// Brings the person's stop up to date, and returns it. The walks so far are then valid only while
// it is.
fn Walker.update_stop(edit self, staff: Directory, id: Id, day: Date) -> Stop {
  edit stop = @stops[Int(id)]
  if stop.until <= day.day_number() { stop = Stop.new(staff.people[id], @link, day) }
  @until = min(@until, stop.until)
  stop
}

fn Stop.new(person: Person, link: Link, day: Date) -> Stop {
  Stop {
    is_away: person.is_away(day),
    next: link.next(person, day),
    until: next_change(person, day),
  }
}

spec fn is_steady(absence: Absence, from: Date, until: Int) -> Bool {
  every date: Date {
    if from.day_number() <= date.day_number() < until {
      falls_on(absence, date) == falls_on(absence, from)
    }
  }
}

// Returns the first later day on which one of the person's absences begins, or has just ended.
fn next_change(person: Person, day: Date) -> Int {
  claim day.day_number() < result
  claim every absence in person.absences { is_steady(absence, day, result) }

  var soonest = never_day
  for absence in person.absences {
    if day < absence.first_day {
      soonest = min(soonest, absence.first_day.day_number())
    } else if day <= absence.last_day {
      soonest = min(soonest, absence.last_day.day_number() + 1)
    }
  }

  soonest
}
