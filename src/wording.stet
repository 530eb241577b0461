// Puts absences, cover and hours into sentences.
import time { Date }
import zone { Zone }
import ./app { App }
import ./cover { Cover }
import ./directory { Id, Person }
import ./hours { Day }
import ./leave
import ./schedule { Span }

const date_pattern = "%a %-d %b %Y"

pub fn date(day: Date) -> Text { zone.format(date_pattern, day.start_of_day()) }

pub fn times(spans: [Span], clock: Zone, has_weekday: Bool = false) -> Text {
  start_pattern = if has_weekday { "%a %R" } else { "%R" }
  spans
    .map(span => "{clock.format(start_pattern, span.start)}–{end_time(span.end, clock)}")
    .join(", ")
}

pub fn stretch(span: Span, clock: Zone) -> Text { dated(span, clock, date_pattern) }

pub fn weekday_stretch(span: Span, clock: Zone) -> Text { dated(span, clock, "%a") }

fn dated(span: Span, clock: Zone, pattern: Str) -> Text {
  last = span.end - 1ms
  ends_later = clock.to_local(span.start).date < clock.to_local(last).date
  end_date = if ends_later { "{clock.format(pattern, last)} " } else { "" }
  "{clock.format("{pattern} %R", span.start)}–{end_date}{end_time(span.end, clock)}"
}

// The end of a day is 24:00, as in the file, even if the clocks jump at that moment.
fn end_time(end: Moment, clock: Zone) -> Text {
  ends_day = clock.to_local(end - 1ms).date < clock.to_local(end).date
  if ends_day { "24:00" } else { clock.format("%R", end) }
}

pub fn next_hours(me: Person, colleague: Person, next: Day?) -> Text {
  day = next else return "None in the next year."
  "Next: {date(day)} {times(hours.compare(me, colleague, day).both, me.schedule.zone)}"
}

// `only` is for a day off, which a shift from another of the person's dates reaches into.
type WorkingDay = usual | only(Text) | no_hours

// The day is the one on my clock, as it is on the timeline.
fn working_day(app: App, me: Id, id: Id, day: Day) -> WorkingDay {
  at_work = hours.compare(app.person(me), app.person(id), day).theirs
  if at_work.is_empty() { return :no_hours }
  if not app.person(id).schedule.shifts_on(day).is_empty() { return :usual }
  :only(times(at_work, app.person(me).schedule.zone))
}

// This is for someone who isn't away, and is none on an ordinary working day.
pub fn day_off(app: App, me: Id, id: Id, day: Day) -> Text? {
  match working_day(app, me, id, day) {
    :usual => none
    :only(when) => "Not away, but only works {when} that day, your time"
    :no_hours => match hours.first_missed_shift(app.person(me), app.person(id), day) {
      some(missed) => "No working hours that day: away on their {date(missed)}"
      none => "Not away, but has no working hours that day"
    }
  }
}

pub fn away(person: Person, day: Date) -> Text {
  var reasons = List<Text>()
  for absence in person.absences.sorted_by(each => each.first_day) {
    if absence.includes(day) and not absence.reason.is_empty() {
      reasons.push_unique(absence.reason)
    }
  }

  why = if reasons.is_empty() { "" } else { " ({reasons.join(", ")})" }
  "Away through {date(leave.last_day(person, day))}{why}"
}

pub fn suggestion(app: App, me: Id, cover: Cover, day: Day) -> Text {
  id = cover.suggested() else return "No manager is present either."
  role = if cover.outcome is :substitute(_) {
    "who is covering"
  } else {
    "the nearest present manager"
  }

  caveat = match working_day(app, me, id, day) {
    :usual => ""
    :only(when) => " They only work {when} that day, your time."
    :no_hours => " They have no working hours that day."
  }

  "Ask {app.name_of(id)}, {role}.{caveat}"
}

// Says how the suggestion was reached, unless it's just the person's own substitute.
pub fn route(app: App, cover: Cover) -> Text? {
  is_direct = cover.away.size == 1
  match cover.outcome {
    :substitute(_) if is_direct => none
    :substitute(_) => "Also away: {chain(app, cover.away[1..])}"
    :circle(back_to, _) => "The substitutes lead in a circle: {chain(app, cover.away + [back_to])}"
    :no_substitute_left(_) if is_direct => "No substitute is named."
    :no_substitute_left(_) => "Every substitute is away: {chain(app, cover.away[1..])}"
  }
}

// A long chain loses its middle, so that it can't push the suggestion off the screen.
fn chain(app: App, ids: [Id]) -> Text {
  if ids.size <= 4 { return ids.map(id => app.name_of(id)).join(" → ") }
  "{app.name_of(ids[0])} → {ids.size - 2} others → {app.name_of(ids[ids.size - 1])}"
}
