// Reads a directory from the JSON that README.md describes.
import json { Json }
import time { Date }
import tzdata
import unicode
import zone { Zone }
import ./directory { Absence, Directory, Id, ManagerCircle, Person }
import ./schedule { Schedule }

type Label = Text where not unicode.trim(it).is_empty(), "can't be blank"

// `zone` and `hours` are for the people who have none of their own.
data StaffFile { zone: Text, hours: List<Text>, teams: List<Label>, people: List<PersonEntry> }

data PersonEntry {
  id: Label,
  name: Label,
  nicknames: List<Label> = [],
  title: Text = "",
  contact: Text = "",
  team: Text,
  manager: Text? = none,
  substitute: Text? = none,
  zone: Text? = none,
  hours: List<Text>? = none,
  absences: List<AbsenceEntry> = [],
}

data AbsenceEntry { from: Date, to: Date, reason: Text = "", substitute: Text? = none }
  where from <= to, "ends before it begins"

StaffFile is Json

pub data Invalid { message: LogLine }

pub fn parse(bytes: [u8]) -> Directory {
  // A misspelled field is refused, since skipping it would quietly give wrong answers.
  file = json.decode_strict<StaffFile>(bytes) catch e { fail Invalid { message: "{e}" } }
  teams = Set.of(file.teams)
  ids = number_people(file.people)
  var zones = Map<Text, Frozen<Zone>>()
  usual = Schedule { zone: load_zone(file.zone, edit zones), shifts: parse_hours(file.hours) }
  people = file.people.map(entry => entry.to_person(ids, teams, Schedule {
    zone: if entry.zone is some(name) { load_zone(name, edit zones) } else { usual.zone },
    shifts: if entry.hours is some(hours) { parse_hours(hours) } else { usual.shifts },
  }))

  Directory.new(people, file.teams.map(team => "{team}")) catch ManagerCircle(circle) {
    fail Invalid { message: "the managers of {circle.handle} lead in a circle" }
  }
}

fn number_people(entries: [PersonEntry]) -> Map<Text, Id> {
  var ids = Map<Text, Id>()
  for position, entry in entries {
    if ids.has(entry.id) {
      fail Invalid { message: "two people have the id {entry.id}" }
    }

    ids[entry.id] = Id(position)
  }

  ids
}

// Everyone in a zone shares one copy of its rules.
fn load_zone(name: Str, edit loaded: Map<Text, Frozen<Zone>>) -> Frozen<Zone> {
  if not loaded.has(name) {
    rules = tzdata.load(name) else fail Invalid { message: "unknown time zone {name}" }
    loaded[name] = Frozen.of(rules)
  }

  loaded[name]
}

fn parse_hours(hours: [Text]) -> List<schedule.Shift> {
  hours.map(text => {
    shift = schedule.parse_shift(text) else fail Invalid {
      message: "can't read the hours {text}: write them like \"mon-fri 09:00-17:00\"",
    }

    if shift.looks_like_12_hour_clock() {
      fail Invalid {
        message: "the hours {text} end before they begin: use the 24-hour clock, as in 09:00-17:00",
      }
    }

    shift
  })
}

fn PersonEntry.to_person(
  self,
  ids: Map<Text, Id>,
  teams: Set<Label>,
  take week: Schedule,
) -> Person {
  if not teams.has(@team) { fail Invalid { message: "unknown team {@team} for {@id}" } }

  Person {
    handle: @id,
    name: @name,
    nicknames: @nicknames.map(nickname => "{nickname}"),
    title: @title,
    contact: @contact,
    team: @team,
    manager: @resolve("manager", @manager, ids),
    substitute: @resolve("substitute", @substitute, ids),
    schedule: week,
    absences: @absences.map(absence => Absence {
      first_day: absence.from,
      last_day: absence.to,
      reason: absence.reason,
      substitute: @resolve("substitute", absence.substitute, ids),
    }),
  }
}

fn PersonEntry.resolve(self, role: Str, handle: Text?, ids: Map<Text, Id>) -> Id? {
  named = try handle
  id = ids.get(named) else fail Invalid { message: "unknown {role} {named} for {@id}" }
  id
}
