// Puts absences and cover into sentences.
import time { Date }
import zone
import ./app { App }
import ./cover { Cover }
import ./directory { Id, Person }

pub fn date(day: Date) -> Text { zone.format("%a %-d %b %Y", day.start_of_day()) }

// One absence may run straight into another, and the date given is the end of the last.
pub fn away(person: Person, day: Date) -> Text {
  var last_day = day, reasons = List<Text>()
  for absence in person.absences.sorted_by(each => each.first_day) {
    if time.days_between(last_day, absence.first_day) <= 1 {
      last_day = max(last_day, absence.last_day)
    }

    if absence.includes(day) and not absence.reason.is_empty() {
      reasons.push_unique(absence.reason)
    }
  }

  why = if reasons.is_empty() { "" } else { " ({reasons.join(", ")})" }
  "Away through {date(last_day)}{why}"
}

pub fn suggestion(app: App, cover: Cover, day: Date) -> Text {
  id = cover.suggested() else return "No manager is present either."
  role = if cover.outcome is :substitute(_) {
    "who is covering"
  } else {
    "the nearest present manager"
  }

  is_day_off = app.person(id).schedule.shifts_on(day).is_empty()
  caveat = if is_day_off { " They have no working hours that day." } else { "" }
  "Ask {app.name_of(id)}, {role}.{caveat}"
}

// Says how the suggestion was reached, unless it's just the person's own substitute.
pub fn route(app: App, cover: Cover) -> Text? {
  is_direct = cover.away.size == 1
  match cover.outcome {
    :substitute(_) if is_direct => none
    :substitute(_) => "Also away: {chain(app, cover.away[1..])}"
    :circle(back_to, _) => "The substitutes lead in a circle: {chain(app, cover.away + [back_to])}"
    :nobody_named(_) if is_direct => "No substitute is named."
    :nobody_named(_) => "Every substitute is away: {chain(app, cover.away[1..])}"
  }
}

// A long chain loses its middle, so that it can't push the suggestion off the screen.
fn chain(app: App, ids: [Id]) -> Text {
  if ids.size <= 4 { return ids.map(id => app.name_of(id)).join(" → ") }
  "{app.name_of(ids[0])} → {ids.size - 2} others → {app.name_of(ids[ids.size - 1])}"
}
