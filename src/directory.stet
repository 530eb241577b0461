// The people of an organization, their teams, reporting lines and absences.
import time { Date }
import ./schedule { Schedule }

pub type Id = index of Directory.people

pub data Person {
  // What the file and the command line call this person.
  handle: Text,
  name: Text,
  nicknames: List<Text> = [],
  title: Text = "",
  contact: Text = "",
  team: Text = "",
  manager: Id? = none,
  substitute: Id? = none,
  schedule: Schedule = Schedule {},
  absences: List<Absence> = [],
}

// A substitute who is named here replaces the person's usual one.
pub data Absence { first_day: Date, last_day: Date, reason: Text = "", substitute: Id? = none }

pub fn Absence.includes(self, day: Date) -> Bool { @first_day <= day <= @last_day }

pub fn Person.is_away(self, day: Date) -> Bool { @absences.any(absence => absence.includes(day)) }

pub fn Person.substitute_on(self, day: Date) -> Id? {
  naming =
    @absences.first_where(absence => absence.includes(day) and absence.substitute is not none)
  naming?.substitute else @substitute
}

pub type Directory { pub readonly people: List<Person> }

// This person would be their own manager, directly or through others.
pub data ManagerCircle { handle: Text }

pub fn Directory.new(take people: List<Person>) -> Directory {
  directory = Directory { people }
  if directory.find_manager_circle() is some(id) {
    fail ManagerCircle { handle: directory.people[id].handle }
  }

  directory
}

// Climbs from each person in turn, and stops at anyone whom a climb has already passed. If that was
// the same climb, they're in a circle.
fn Directory.find_manager_circle(self) -> Id? {
  var climbed_from = SideTable<Id, Id?>.filled(@people, none)
  for start: Id, _ in @people {
    var next: Id? = start
    while next is some(id) and climbed_from[id] is none {
      climbed_from[id] = start
      next = @people[id].manager
    }

    if next is some(id) and climbed_from[id] == some(start) { return id }
  }

  none
}

pub fn Directory.find(self, handle: Str) -> Id? {
  Id(try @people.find_where(person => person.handle == handle))
}

// `line` holds all of the person's managers, from the direct one to the top.
pub spec fn is_line_above(directory: Directory, id: Id, line: [Id]) -> Bool {
  directory.people[id].manager == line.get(0) and every i in 0..line.size {
    Int(line[i]) < directory.people.size and directory.people[line[i]].manager == line.get(i + 1)
  }
}

// Returns the person's managers, nearest first.
pub fn Directory.managers_above(self, id: Id) -> List<Id> {
  claim is_line_above(self, id, result)

  var line = List<Id>(), current = id
  while @people[current].manager is some(manager) {
    invariant current == (line.last() else id)
    invariant line.is_empty() or @people[id].manager == some(line[0])

    // Each manager so far reports to the next.
    invariant every i in 0..line.size - 1 {
      Int(line[i]) < @people.size and @people[line[i]].manager == some(line[i + 1])
    }

    line.push(manager)
    current = manager
  }

  line
}

// Returns the nearest manager who is above both people.
pub fn Directory.shared_manager(self, one: Id, other: Id) -> Id? {
  spec ours = @managers_above(one)
  spec theirs = @managers_above(other)
  claim if result is none {
    every manager in ours { not theirs.has(manager) }
  }

  claim if result is some(shared) {
    theirs.has(shared) and any i in 0..ours.size {
      ours[i] == shared and every nearer in 0..i { not theirs.has(ours[nearer]) }
    }
  }

  above_other = Set.of(@managers_above(other))
  @managers_above(one).first_where(manager => above_other.has(manager))
}

pub fn Directory.direct_reports(self, id: Id) -> List<Id> {
  @ids_where(person => person.manager == some(id))
}

pub fn Directory.members_of(self, team: Str) -> List<Id> {
  @ids_where(person => person.team == team)
}

fn Directory.ids_where(self, is_wanted: fn(Person) -> Bool) -> List<Id> {
  var ids = List<Id>()
  for id: Id, person in @people {
    if is_wanted(person) { ids.push(id) }
  }

  ids
}
