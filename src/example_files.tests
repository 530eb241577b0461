// Writes directory files for tests. These records are apart from the ones that staff_file.stet
// reads, so that a slip in a field's name can't change both.
import json { Json }

// A field that's none is left out of the file.
pub data Entry {
  id: Text,
  name: Text,
  team: Text = "All",
  title: Text? = none,
  manager: Text? = none,
  substitute: Text? = none,
  zone: Text? = none,
  hours: List<Text>? = none,
  absences: List<Leave>? = none,
}

pub data Leave { from: Text, to: Text, reason: Text? = none, substitute: Text? = none }

data File { zone: Text, hours: List<Text>, teams: List<Text>, people: List<Entry> }

File is Json

pub const office_hours: List<Text> = ["mon-fri 09:00-17:00"]
pub const all_hours: List<Text> = ["mon-sun 00:00-24:00"]

pub fn file_of(
  people: [Entry],
  zone: Str = "Europe/London",
  hours: [Text] = office_hours,
  teams: [Text] = ["All"],
) -> Text {
  json.encode(File { zone, hours, teams, people })
}

// Their id is their first name, in lower case.
pub fn person(name: Str) -> Entry { Entry { id: name.cut(' ').0.lower_ascii(), name } }

// Returns an absence from and to these days of January 2027.
pub fn january(from: Int, to: Int, reason: Text? = none, substitute: Text? = none) -> Leave {
  Leave { from: "2027-01-{from.zero_pad(2)}", to: "2027-01-{to.zero_pad(2)}", reason, substitute }
}

// I work in one zone, and Kim Park and her substitute in another. She is absent from and to these
// days of January.
pub fn kim_abroad(my_zone: Str, her_zone: Str, from: Int, to: Int) -> Text {
  people = [
    Entry { ..person("Me"), zone: my_zone },
    person("Sam Hill"),
    Entry { ..person("Kim Park"), substitute: "sam", absences: [january(from, to)] },
  ]
  file_of(people, her_zone)
}

// Ann, Bo and Dee are absent on 11 and 12 January. Ann's absence names Bo, her usual substitute is
// Cy, and Dee's is Ann.
pub fn two_substitutes(for_bo: Text? = none, is_cy_away: Bool = false) -> Text {
  leave = january(11, 12)
  file_of([
    person("Priya"),
    Entry { ..person("Ann Lee"), substitute: "cy", absences: [january(11, 12, substitute: "bo")] },
    Entry { ..person("Bo Berg"), substitute: for_bo, absences: [leave] },
    Entry { ..person("Cy Young"), absences: if is_cy_away { [leave] } else { [] } },
    Entry { ..person("Dee Fox"), substitute: "ann", absences: [leave] },
  ])
}
