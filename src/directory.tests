// Person number i reports to `managers[i]`.
fn with_managers(managers: [Int?]) -> Directory {
  Directory.new(List.filled_by(managers.size, i => Person {
    handle: "p{i}",
    name: "Person {i}",
    team: if i % 2 == 0 { "Even" } else { "Odd" },
    manager: managers[i].map(manager => Id(manager)),
  }))
}

fn company() -> Directory { with_managers([none, 0, 0, 1, 1, 3, none]) }

test "managers are listed from the nearest to the top" {
  expect company().managers_above(Id(5)) == [Id(3), Id(1), Id(0)]
  expect company().managers_above(Id(0)).is_empty()
}

test "the shared manager is the nearest one above both" {
  expect company().shared_manager(Id(5), Id(4)) == Id(1)
  expect company().shared_manager(Id(5), Id(2)) == Id(0)
}

test "nobody is their own manager" {
  expect company().shared_manager(Id(5), Id(3)) == Id(1)
  expect company().shared_manager(Id(5), Id(0)) is none
}

test "people in separate trees share no manager" {
  expect company().shared_manager(Id(5), Id(6)) is none
}

test "people are found by handle, manager and team" {
  expect company().find("p4") == Id(4) and company().find("p9") is none
  expect company().direct_reports(Id(1)) == [Id(3), Id(4)]
  expect company().members_of("Odd") == [Id(1), Id(3), Id(5)]
}

fn reaches_the_top(managers: [Int?], start: Int) -> Bool {
  var current = start
  for _ in managers { current = managers[current] else return true }
  false
}

test "among four people, just the circles are refused, and sharing a manager is mutual" {
  for code in 0..625 {
    managers = List.filled_by(4, i => {
      digit = code / 5.pow(i) % 5
      if digit < 4 { some(digit) } else { none }
    })

    if not [0, 1, 2, 3].all(start => reaches_the_top(managers, start)) {
      expect with_managers(managers) fails ManagerCircle { .. }
      continue
    }

    directory = with_managers(managers)
    expect directory.shared_manager(Id(0), Id(1)) == directory.shared_manager(Id(1), Id(0))
  }
}
