import ./directory { Absence, Person }
import ./fixtures { june }

const ann = Id(0)
const bo = Id(1)
const cy = Id(2)
const lead = Id(3)
const chief = Id(4)

// Ann, Bo and Cy report to the lead, who reports to the chief. Those in `away` are gone from 10 to
// 12 June, and `named` has each person's usual substitute.
fn team(away: [Id], named: [(Id, Id)]) -> List<Person> {
  managers: List<Id?> = [lead, lead, lead, chief, none]
  List.filled_by(5, i => Person {
    handle: "p{i}",
    name: "Person {i}",
    manager: managers[i],
    substitute: named.first_where(pair => pair.0 == Id(i)).map(pair => pair.1),
    absences: if away.has(Id(i)) {
      [Absence { first_day: june(10), last_day: june(12) }]
    } else {
      []
    },
  })
}

fn cover_for_ann(away: [Id], named: [(Id, Id)], day: Int = 11) -> Cover? {
  find(Directory.new(team(away, named)), ann, june(day))
}

test "an absence includes its first and last days, and no others" {
  expect cover_for_ann([ann], [(ann, bo)], each(9, 13)) is none
  expect cover_for_ann([ann], [(ann, bo)], each(10, 12))
    == Cover { away: [ann], outcome: :substitute(bo) }
}

test "substitutes are followed to someone who is present" {
  expect cover_for_ann([ann, bo], [(ann, bo), (bo, cy), (cy, ann)])
    == Cover { away: [ann, bo], outcome: :substitute(cy) }
}

test "a circle is reported, with the nearest present manager" {
  named = [(ann, bo), (bo, ann)]
  expect cover_for_ann([ann, bo], named)?.outcome == :circle(ann, lead)
  expect cover_for_ann([ann, bo, lead], named)?.outcome == :circle(ann, chief)
  expect cover_for_ann([ann, bo, lead, chief], named)?.outcome == :circle(ann, none)
}

test "a circle may have one person, or leave out the first" {
  expect cover_for_ann([ann], [(ann, ann)])?.outcome == :circle(ann, lead)
  expect cover_for_ann([ann, bo, cy], [(ann, bo), (bo, cy), (cy, bo)])
    == Cover { away: [ann, bo, cy], outcome: :circle(bo, lead) }
}

test "a manager is offered when the substitutes run out" {
  expect cover_for_ann([ann, bo], [(ann, bo)])
    == Cover { away: [ann, bo], outcome: :no_substitute_left(lead) }
}

test "an absence's own substitute replaces the usual one, even inside a longer absence" {
  var people = team([ann], [(ann, bo)])
  people[0].absences.push(Absence { first_day: june(11), last_day: june(11), substitute: cy })
  staff = Directory.new(people)
  expect find(staff, ann, june(11))?.outcome == :substitute(cy)
  expect find(staff, ann, june(12))?.outcome == :substitute(bo)
}

test "of overlapping absences, the first in the file that names a substitute decides" {
  var people = team([ann], [(ann, lead)])
  people[0].absences.append([
    Absence { first_day: june(11), last_day: june(12), substitute: cy },
    Absence { first_day: june(1), last_day: june(30), substitute: bo },
  ])
  staff = Directory.new(people)
  expect find(staff, ann, june(11))?.suggested() == cy
  expect find(staff, ann, june(10))?.suggested() == bo
}

test "after a dead end, the first usual substitute who is present comes before a manager" {
  // Ann's absence names Bo, whose absence names Cy. The lead is away too, and names the chief.
  (for_ann, for_bo, outcome) = each(
    (chief, lead, Outcome.substitute(chief)),
    (lead, chief, Outcome.substitute(chief)),
    (lead, ann, Outcome.no_substitute_left(chief)),
  )
  var people = team([ann, bo, cy, lead], [(ann, for_ann), (bo, for_bo), (lead, chief)])
  people[0].absences[0].substitute = bo
  people[1].absences[0].substitute = cy
  expect find(Directory.new(people), ann, june(11)) == Cover { away: [ann, bo, cy], outcome }
}

test "every small team agrees with a plain walk" {
  everyone = [ann, bo, cy, lead, chief]
  for absent_bits in 0..16 {
    away = everyone.filter(id => id == ann or (absent_bits >> (Int(id) - 1)) % 2 == 1)
    for code in 0..125 {
      next = [Id(code % 5), Id(code / 5 % 5), Id(code / 25)]
      var reached: Id? = ann
      for _ in everyone {
        if reached is some(id) and away.has(id) { reached = next.get(Int(id)) }
      }

      is_circle = reached is some(id) and away.has(id)
      if is_circle or reached is none {
        reached = [lead, chief].first_where(id => not away.has(id))
      }

      cover = cover_for_ann(away, [(ann, next[0]), (bo, next[1]), (cy, next[2])])
        else panic("Ann is away")
      expect cover.suggested() == reached and (cover.outcome is :circle(_, _)) == is_circle
    }
  }
}
