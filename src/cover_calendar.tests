import random
import ./fixtures { anyone_below, june }

// Most of these people are away on most days, so there are long chains, circles and dead ends.
fn company(edit rng: random.Rng) -> Directory {
  size = 1 + rng.below(9)
  Directory.new(List.filled_by(size, i => Person {
    handle: "p{i}",
    name: "Person {i}",
    manager: anyone_below(edit rng, i),
    substitute: anyone_below(edit rng, size),
    absences: List.filled_by(rng.below(4), _ => {
      first = 1 + rng.below(10)
      Absence {
        first_day: june(first),
        last_day: june(first + rng.below(12)),
        substitute: if rng.below(3) == 0 { anyone_below(edit rng, size) } else { none },
      }
    }),
  }))
}

test "it suggests whom the page does, whoever is asked about and in whatever order" {
  var rng = random.new(1)
  for _ in 0..2000 {
    staff = company(edit rng)
    var calendar = CoverCalendar.new(staff)
    for day in 1..=22 {
      for _ in 0..rng.below(5) {
        id = Id(rng.below(staff.people.size))
        expect calendar.suggested(staff, id, june(day))
          == cover.find(staff, id, june(day))?.suggested()
      }
    }
  }
}
