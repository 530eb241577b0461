// The people of an organization, their teams, reporting lines and absences.
import time { Date }
import ./schedule { Schedule }

pub type Id = index of Directory.people

pub data Person {
  // What the file and the command line call this person.
  handle: Text,
  name: Text,
  nicknames: List<Text> = [],
  title: Text = "",
  contact: Text = "",
  team: Text = "",
  manager: Id? = none,
  substitute: Id? = none,
  schedule: Schedule = Schedule {},
  absences: List<Absence> = [],
}

// A substitute who is named here replaces the person's usual one.
pub data Absence { first_day: Date, last_day: Date, reason: Text = "", substitute: Id? = none }

pub fn Absence.includes(self, day: Date) -> Bool { @first_day <= day <= @last_day }

// Claims use this and not `includes`, so that one slip can't change both them and the code.
pub spec fn falls_on(absence: Absence, day: Date) -> Bool {
  not (day < absence.first_day) and not (absence.last_day < day)
}

pub fn Person.is_away(self, day: Date) -> Bool { @absences.any(absence => absence.includes(day)) }

pub fn Person.substitute_on(self, day: Date) -> Id? {
  naming =
    @absences.first_where(absence => absence.includes(day) and absence.substitute is not none)
  naming?.substitute else @substitute
}

pub type Directory {
  pub readonly people: List<Person>,
  // All the teams that the file names, even those that nobody is in.
  pub readonly teams: List<Text>,
  ranks: ProofOnly<List<Rank>>,
}
  // **No circle of managers.** Each manager is in the directory, and outranks those who report to
  // them.
  claim is_hierarchy(@people, @ranks)

// Ranks exist only in proofs, to show that a walk up the line can't come back to where it was. One
// says which climb of `check_for_circle` passed a person, and how many people were left by then.
data Rank { climb: Size, unvisited: Size }

spec fn outranks(one: Rank, other: Rank) -> Bool {
  one.climb < other.climb or one.climb == other.climb and one.unvisited < other.unvisited
}

spec fn is_hierarchy(people: [Person], ranks: [Rank]) -> Bool {
  ranks.size == people.size and every i in 0..people.size {
    if people[i].manager is some(manager) {
      Int(manager) < people.size and outranks(ranks[Int(manager)], ranks[i])
    }
  }
}

// Each person in `chain` reports to the next, and the last of them to `end`.
spec fn leads_to(people: [Person], chain: [Id], end: Id?) -> Bool {
  every i in 0..chain.size {
    Int(chain[i]) < people.size
      and people[Int(chain[i])].manager == if i + 1 < chain.size { some(chain[i + 1]) } else { end }
  }
}

spec data Circle { members: List<Id> }

spec fn is_circle_from(people: [Person], handle: Str, circle: Circle) -> Bool {
  first = circle.members.first() else return false
  leads_to(people, circle.members, first) and people[Int(first)].handle == handle
}

// This person would be their own manager, directly or through others.
pub data ManagerCircle { handle: Text }

pub fn Directory.new(take people: List<Person>, take teams: List<Text> = []) -> Directory {
  claim terminates
  claim if succeeds {
    identical(result.people, old people) and result.teams == old teams
  }

  // People are only refused for a real circle, and the one who is named is in it.
  claim if fails ManagerCircle(refused) {
    any circle: Circle { is_circle_from(old people, refused.handle, circle) }
  }

  ranks = check_for_circle(people)
  Directory { people, teams, ranks }
}

// Climbs from each person in turn, and stops at anyone whom a climb has already passed. If that was
// the same climb, they're in a circle.
fn check_for_circle(people: [Person]) -> ProofOnly<List<Rank>> {
  claim if succeeds { is_hierarchy(people, result) }
  claim if fails ManagerCircle(refused) {
    any circle: Circle { is_circle_from(people, refused.handle, circle) }
  }

  var climbed_from = List<Size?>.filled(people.size, none)
  spec var ranks = people.map(_ => Rank { climb: 0, unvisited: 0 })
  for start in 0..people.size {
    invariant ranks.size == people.size and climbed_from.size == people.size

    // Between climbs, everyone who has been passed is outranked by their manager, if they have one.
    invariant every i in 0..people.size {
      if climbed_from[i] is some(climb) {
        climb < start and ranks[i].climb == climb and is_settled(people, climbed_from, ranks, i)
      }
    }

    var next: Id? = Id(start)
    spec var path = List<Id>()
    while next is some(id) and climbed_from[Int(id)] is none {
      spec unvisited = climbed_from.count(climb => climb is none)

      decreases unvisited
      invariant ranks.size == people.size and climbed_from.size == people.size
      invariant every i in 0..start { climbed_from[i] is not none }
      invariant climbed_from[start] is not none or next == some(Id(start))
      invariant leads_to(people, path, next)
      invariant every i in 0..people.size {
        if climbed_from[i] == some(start) { path.has(Id(i)) and ranks[i].unvisited > unvisited }
      }

      // Everyone who has been passed is settled, except for the latest.
      invariant every i in 0..people.size {
        if climbed_from[i] is some(climb) {
          is_latest = climb == start
            and next is not none
            and people[i].manager == next
            and ranks[i].unvisited == unvisited + 1
          climb <= start
            and ranks[i].climb == climb
            and (is_latest or is_settled(people, climbed_from, ranks, i))
        }
      }

      spec ranks[Int(id)] = Rank { climb: start, unvisited }
      spec path = path + [id]
      climbed_from[Int(id)] = start
      next = people[Int(id)].manager
    }

    if next is some(id) and climbed_from[Int(id)] == some(start) {
      handle = people[Int(id)].handle
      prove is_circle_from(people, handle, Circle { members: path[path.find(id) else 0..] })
      fail ManagerCircle { handle }
    }
  }

  proof_only(ranks)
}

// If this person has a manager, a climb has passed them too, and given them a higher rank.
spec fn is_settled(people: [Person], climbed_from: [Size?], ranks: [Rank], i: Int) -> Bool {
  manager = people[i].manager else return true
  Int(manager) < people.size
    and climbed_from[Int(manager)] is not none
    and outranks(ranks[Int(manager)], ranks[i])
}

pub fn Directory.find(self, handle: Str) -> Id? {
  Id(try @people.find_where(person => person.handle == handle))
}

// `line` holds all of the person's managers, from the direct one to the top.
pub spec fn is_line_above(directory: Directory, id: Id, line: [Id]) -> Bool {
  directory.people[id].manager == line.get(0) and every i in 0..line.size {
    Int(line[i]) < directory.people.size and directory.people[line[i]].manager == line.get(i + 1)
  }
}

// Returns the person's managers, nearest first.
pub fn Directory.managers_above(self, id: Id) -> List<Id> {
  claim is_line_above(self, id, result)
  claim terminates

  // Nobody is above themselves.
  claim not result.has(id)

  var line = List<Id>(), current = id
  while @people[current].manager is some(manager) {
    spec rank = @ranks.get(Int(current)) else Rank { climb: 0, unvisited: 0 }

    decreases (rank.climb, rank.unvisited)
    invariant every above in line {
      Int(above) < @people.size and outranks(@ranks[Int(above)], @ranks[Int(id)])
    }

    invariant current == (line.last() else id)
    invariant line.is_empty() or @people[id].manager == some(line[0])

    // Each manager so far reports to the next.
    invariant every i in 0..line.size - 1 {
      Int(line[i]) < @people.size and @people[line[i]].manager == some(line[i + 1])
    }

    line.push(manager)
    current = manager
  }

  line
}

// Returns the nearest manager who is above both people.
pub fn Directory.shared_manager(self, one: Id, other: Id) -> Id? {
  spec ours = @managers_above(one)
  spec theirs = @managers_above(other)
  claim if result is none {
    every manager in ours { not theirs.has(manager) }
  }

  claim if result is some(shared) {
    theirs.has(shared) and any i in 0..ours.size {
      ours[i] == shared and every nearer in 0..i { not theirs.has(ours[nearer]) }
    }
  }

  claim result != some(one) and result != some(other)
  claim terminates

  above_other = Set.of(@managers_above(other))
  @managers_above(one).first_where(manager => above_other.has(manager))
}

pub fn Directory.direct_reports(self, id: Id) -> List<Id> {
  claim every i in 0..@people.size { result.has(Id(i)) == (@people[i].manager == some(id)) }

  @ids_where(person => person.manager == some(id))
}

pub fn Directory.members_of(self, team: Str) -> List<Id> {
  claim every i in 0..@people.size { result.has(Id(i)) == (@people[i].team == team) }

  @ids_where(person => person.team == team)
}

fn Directory.ids_where(self, is_wanted: fn(Person) -> Bool) -> List<Id> {
  claim every i in 0..@people.size { result.has(Id(i)) == is_wanted(@people[i]) }

  var ids = List<Id>()
  for id: Id, person in @people {
    if is_wanted(person) { ids.push(id) }
  }

  ids
}
