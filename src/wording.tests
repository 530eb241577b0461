import ./directory { Absence, Directory }
import ./fixtures { june }

test "absences that follow each other are read as one" {
  absences: List<Absence> = [
    Absence { first_day: june(10), last_day: june(14), reason: "Course" },
    Absence { first_day: june(16), last_day: june(18) },
    Absence { first_day: june(7), last_day: june(9), reason: "Trip" },
  ]
  expect away(Person { handle: "a", name: "A", absences }, june(8))
    == "Away through Mon 14 Jun 2027 (Trip)"
}

test "a long circle is shortened, and may leave nobody to ask" {
  app = App.new(Directory.new(List.filled_by(9, i => Person { handle: "{i}", name: "P{i}" })), none)
  cover = Cover { away: List.filled_by(9, i => Id(i)), outcome: :circle(Id(0), none) }
  expect route(app, cover) == "The substitutes lead in a circle: P0 → 8 others → P0"
  expect suggestion(app, Id(0), cover, june(8)) == "No manager is present either."
}
