// The proofs begin after the file is read, and end before the screen is drawn. This test goes from
// one to the other, and compares what the user is told with a plain model of the spec.
import ./example_files { Entry, Leave }
import ./screens { says, screen_after }

const people = ["Ann", "Bo", "Cy", "Di"]

type Who = Int where 0 <= it < 4
type June = Int where 1 <= it <= 3

data Trip { one_end: June, other_end: June, substitute: Who? }
type Trips = List<Trip> where it.size <= 3
data Sketch { manager: Who, substitute: Who?, trips: Trips }
type Company = [Sketch; 4]

// Each has one shift, on the dates from `first` to `last`. 0 is Monday 31 May, and 1 is 1 June. The
// clock is `offset` hours ahead of UTC.
table Rota | weekdays: Str | first: Int | last: Int | offset: Int | start: Int | end: Int {
  office   | "mon-fri"     | 0          | 4         | 0           | 9          | 17
  weekends | "sat-sun"     | 5          | 6         | 0           | 9          | 17
  midweek  | "wed"         | 2          | 2         | 0           | 9          | 17
  far_east | "mon-fri"     | 0          | 4         | 14          | 0          | 8
}

type Rotas = [Rota; 4]

fn Trip.first(self) -> Int { min(@one_end, @other_end) }
fn Trip.last(self) -> Int { max(@one_end, @other_end) }

// Only a later person can be a manager, so the file is never refused for a circle.
fn manager_of(company: Company, who: Who) -> Who? {
  if company[who].manager > who { company[who].manager } else { none }
}

fn id_of(who: Who?) -> Text? { who.map(each => "{people[each]}") }

fn file_of(company: Company, rotas: Rotas = [Rota.office; 4]) -> Text {
  example_files.file_of(List.filled_by(4, who => Entry {
    id: people[who],
    name: people[who],
    manager: id_of(manager_of(company, who)),
    substitute: id_of(company[who].substitute),
    zone: "Etc/GMT-{rotas[who].offset}",
    hours: ["{rotas[who].weekdays} {rotas[who].start}:00-{rotas[who].end}:00"],
    absences: company[who].trips.map(trip => Leave {
      from: "2027-06-0{trip.first()}",
      to: "2027-06-0{trip.last()}",
      substitute: id_of(trip.substitute),
    }),
  }))
}

fn trips_on(company: Company, who: Who, day: Int) -> List<Trip> {
  company[who].trips.filter(trip => trip.first() <= day <= trip.last())
}

fn is_away(company: Company, who: Who, day: Int) -> Bool {
  not trips_on(company, who, day).is_empty()
}

fn line_above(company: Company, who: Who) -> List<Who> {
  manager = manager_of(company, who) else return []
  var line = line_above(company, manager)
  line.insert(0, manager)
  line
}

fn named_by(company: Company, who: Who, day: June) -> Who? {
  trips_on(company, who, day).filter_map(trip => trip.substitute).get(0)
    else company[who].substitute
}

// After four steps among four people, anyone who is still away is in a circle.
fn last_substitute(company: Company, who: Who, day: June) -> Who? {
  var reached = who
  for _ in people {
    if not is_away(company, reached, day) { break }
    reached = try named_by(company, reached, day)
  }

  reached
}

// This is for a chain that ends with everyone away.
fn first_usual(company: Company, opened: Who, day: June) -> Who? {
  var reached = opened
  for _ in people {
    if company[reached].substitute is some(usual) and not is_away(company, usual, day) {
      return usual
    }

    reached = try named_by(company, reached, day)
  }

  none
}

fn expect_page(company: Company, me: Who, opened: Who, day: June) {
  screen = screen_after(
    "{people[opened]}\r",
    me: people[me],
    at: "2027-06-0{day}T12:00:00Z",
    file: file_of(company),
  )

  if me != opened {
    shared = line_above(company, me).first_where(each => line_above(company, opened).has(each))
    expect says(screen, "Shared manager {shared.map(each => people[each]) else "None"}")
    expect says(screen, "Both at work 09:00–17:00")
      == not (is_away(company, me, day) or is_away(company, opened, day))
  }

  is_gone = is_away(company, opened, day)
  expect says(screen, "Away through") == is_gone and says(screen, "Present") == not is_gone

  reached = if is_gone { last_substitute(company, opened, day) } else { none }
  is_circle = reached is some(who) and is_away(company, who, day)
  expect says(screen, "The substitutes lead in a circle") == is_circle

  manager = line_above(company, opened).first_where(each => not is_away(company, each, day))
  covering = if is_circle { none } else { reached else first_usual(company, opened, day) }
  to_ask = if is_gone { covering else manager } else { none }
  expect says(screen, "who is covering") == (is_gone and covering is not none)
  expect says(screen, "No manager is present") == (is_gone and to_ask is none)
  for who, name in people {
    expect says(screen, "Ask {name}") == (to_ask == some(who))
    if says(screen, "Ask {name}") { expect not is_away(company, who, day) }
  }
}

test "a page tells what a plain model finds in the file" (company: Company, me: Who, day: June) {
  for opened in 0..4 { expect_page(company, me, opened, day) }
}

// Few drawn companies have such a chain, so they're listed. Ann's absence names Bo, who is away.
test "every way on from an absent substitute leads to whom the model asks" {
  (named, usual) = (each(0..5), each(0..5))
  leave = Trip { one_end: 1, other_end: 3, substitute: none }
  company: Company = [
    Sketch { manager: 3, substitute: each(1..4), trips: [Trip { ..leave, substitute: 1 }] },
    Sketch {
      manager: 0,
      substitute: Who.of(usual),
      trips: [Trip { ..leave, substitute: Who.of(named) }],
    },
    Sketch {
      manager: 0,
      substitute: if each(false, true) { 3 } else { none },
      trips: if each(false, true) { [leave] } else { [] },
    },
    Sketch { manager: 0, substitute: none, trips: [] },
  ]
  expect_page(company, 3, 0, 2)
}

fn has_hours(company: Company, rotas: Rotas, me: Who, who: Who, day: June) -> Bool {
  rota = rotas[who]
  for date in rota.first..=rota.last {
    midnight = 24 * (date - day) + rotas[me].offset - rota.offset
    is_in_my_day = midnight + rota.start < 24 and midnight + rota.end > 0
    if is_in_my_day and not is_away(company, who, date) { return true }
  }

  false
}

// Four steps reach everyone in the chain, and going round again changes nobody's first place.
fn in_asking_order(company: Company, opened: Who, day: June) -> List<Who> {
  var order = List<Who>()
  for _ in people {
    order.push(named_by(company, order.last() else opened, day) else break)
  }

  order + line_above(company, opened)
}

fn expect_someone_working(company: Company, rotas: Rotas, me: Who, opened: Who, day: June) {
  file = file_of(company, rotas)
  (keys, at) = ("{people[opened]}\rd2027-06-0{day}\r", "2027-06-01T00:00:00Z")
  screen = screen_after(keys, me: people[me], at: at, file: file)
  is_stranded = [0, 1, 2, 3].any(who => {
    says(screen, "Ask {people[who]}") and not has_hours(company, rotas, me, who, day)
  })

  working = in_asking_order(company, opened, day).first_where(who => {
    is_stranded and not is_away(company, who, day) and has_hours(company, rotas, me, who, day)
  })

  expect says(screen, "Working that day") == (working is not none)
  expect screen.contains("w working") == (working is not none)
  if working is some(who) {
    expect says(screen, "Working that day: {people[who]}{if who == me { " (you)" } else { "" }}.")
  }

  expect screen_after("{keys}w", me: people[me], at: at, file: file)
    .contains("╭ {people[working else opened]}")
}

test "if whom to ask has no hours, I get the first who has" (
  company: Company,
  rotas: Rotas,
  me: Who,
  day: June,
) {
  for opened in 0..4 { expect_someone_working(company, rotas, me, opened, day) }
}

// A quick run draws too few companies to reach these, so they're listed. Ann is away and names Bo.
test "every way on from a substitute who isn't working leads to the first who is" {
  leave = Trip { one_end: 1, other_end: 3, substitute: none }
  company: Company = [
    Sketch { manager: 3, substitute: 1, trips: [leave] },
    Sketch {
      manager: 2,
      substitute: if each(false, true) { each(0, 2) } else { none },
      trips: [Trip { one_end: 3, other_end: 3, substitute: 3 }],
    },
    Sketch {
      manager: 0,
      substitute: each(1, 3),
      trips: if each(false, true) { [leave] } else { [] },
    },
    Sketch { manager: 0, substitute: none, trips: [] },
  ]
  rotas: Rotas = [
    :office,
    each(Rota.weekends, :far_east),
    each(Rota.all),
    each(Rota.office, :weekends),
  ]
  expect_someone_working(company, rotas, 3, 0, 2)
}
