import ./fixtures { worker }

// Day 0 is Monday 4 January 2027.
fn date(number: Int) -> Date {
  Date.of(2027, 1, 4)?.plus_days(number) else panic("that's a date")
}

test "leave ends on the last day of absence before the first day back at work" {
  // `workdays` counts from Monday.
  (hours, workdays): (List<Str>, List<Int>) = each(
    (["mon-fri 09:00-17:00"], [0, 1, 2, 3, 4]),
    (["wed 09:00-17:00"], [2]),
    (["sun 22:00-06:00", "thu 09:00-12:00"], [3, 6]),
    ([], [0, 1, 2, 3, 4, 5, 6]),
  )

  // The absences may overlap, hold one another, and be in any order.
  for code in 0..12 * 12 * 3 * 3 {
    (one, other) = (code % 12, code / 12 % 12 + 4)
    absences = [(other, other + code / 144 % 3), (0, 1), (one, one + code / 432 * 3)]
    var expected = 0
    for number in 0..20 {
      if absences.any(((first, last)) => first <= number <= last) {
        expected = number
      } else if workdays.has(number % 7) {
        break
      }
    }

    person = worker("UTC", hours, absences.map(((first, last)) => (date(first), date(last))))
    expect last_day(person, date(0)) == date(expected)
  }
}

test "absences may be far apart, and may reach the end of the calendar" {
  end = Date.of(9999, 12, 31) else panic("that's a Friday")
  monday = Date.of(9999, 12, 27) else panic("that's a date")
  hours = ["sun 23:00-22:00"]
  expect last_day(worker("UTC", hours, [(date(0), date(1)), (end, end)]), date(0)) == date(1)
  expect last_day(worker("UTC", hours, [(date(0), monday), (end, end)]), date(0)) == end
}
