// The proofs begin after the file is read, and end before the screen is drawn. This test goes from
// one to the other, and compares what the user is told with a plain model of the spec.
import ./screens { says, screen_after }

const people = ["Ann", "Bo", "Cy", "Di"]

type Who = Int where 0 <= it < 4
type June = Int where 1 <= it <= 3

data Trip { one_end: June, other_end: June, substitute: Who? }
type Trips = List<Trip> where it.size <= 3
data Sketch { manager: Who, substitute: Who?, trips: Trips }
type Company = [Sketch; 4]

fn Trip.first(self) -> Int { min(@one_end, @other_end) }
fn Trip.last(self) -> Int { max(@one_end, @other_end) }

// Only a later person can be a manager, so the file is never refused for a circle.
fn manager_of(company: Company, who: Who) -> Who? {
  if company[who].manager > who { company[who].manager } else { none }
}

fn reference(role: Str, who: Who?) -> Text {
  who.map(each => ", \"{role}\": \"{people[each]}\"") else ""
}

fn file_of(company: Company) -> Text {
  entries = List.filled_by(4, who => {
    trips = company[who].trips.map(trip => {
      dates = "\"from\": \"2027-06-0{trip.first()}\", \"to\": \"2027-06-0{trip.last()}\""
      "\{{dates}{reference("substitute", trip.substitute)}}"
    })

    identity = "\"id\": \"{people[who]}\", \"name\": \"{people[who]}\", \"team\": \"All\""
    links = reference("manager", manager_of(company, who))
      + reference("substitute", company[who].substitute)
    "\{{identity}{links}, \"absences\": [{trips.join(", ")}]}"
  })

  usual = `"zone": "UTC", "hours": ["mon-fri 09:00-17:00"], "teams": ["All"]`
  "\{{usual}, \"people\": [{entries.join(", ")}]}"
}

fn trips_on(company: Company, who: Who, day: June) -> List<Trip> {
  company[who].trips.filter(trip => trip.first() <= day <= trip.last())
}

fn is_away(company: Company, who: Who, day: June) -> Bool {
  not trips_on(company, who, day).is_empty()
}

fn line_above(company: Company, who: Who) -> List<Who> {
  manager = manager_of(company, who) else return []
  var line = line_above(company, manager)
  line.insert(0, manager)
  line
}

// After four steps among four people, anyone who is still away is in a circle.
fn last_substitute(company: Company, who: Who, day: June) -> Who? {
  var reached = who
  for _ in people {
    if not is_away(company, reached, day) { break }
    for_trip = trips_on(company, reached, day).filter_map(trip => trip.substitute).get(0)
    reached = try (for_trip else company[reached].substitute)
  }

  reached
}

fn expect_page(company: Company, me: Who, opened: Who, day: June) {
  screen = screen_after(
    "{people[opened]}\r",
    me: people[me],
    at: "2027-06-0{day}T12:00:00Z",
    file: file_of(company),
  )

  if me != opened {
    shared = line_above(company, me).first_where(each => line_above(company, opened).has(each))
    expect says(screen, "Shared manager {shared.map(each => people[each]) else "None"}")
    expect says(screen, "Both at work 09:00–17:00")
      == not (is_away(company, me, day) or is_away(company, opened, day))
  }

  is_gone = is_away(company, opened, day)
  expect says(screen, "Away through") == is_gone and says(screen, "Present") == not is_gone

  reached = if is_gone { last_substitute(company, opened, day) } else { none }
  is_circle = reached is some(who) and is_away(company, who, day)
  expect says(screen, "The substitutes lead in a circle") == is_circle

  manager = line_above(company, opened).first_where(each => not is_away(company, each, day))
  to_ask = if not is_gone { none } else if is_circle { manager } else { reached else manager }
  expect says(screen, "No manager is present") == (is_gone and to_ask is none)
  for who, name in people {
    expect says(screen, "Ask {name}") == (to_ask == some(who))
    if says(screen, "Ask {name}") { expect not is_away(company, who, day) }
  }
}

test "a page tells what a plain model finds in the file" (company: Company, me: Who, day: June) {
  for opened in 0..4 { expect_page(company, me, opened, day) }
}
