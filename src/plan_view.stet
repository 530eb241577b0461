// Shows the times that suit the call, and handles the keys that change it.
import extra/term_ui as ui
import extra/tui { Style }
import ./app { App }
import ./directory { Id }
import ./hints { Hints }
import ./hours { Day }
import ./look { muted, warning }
import ./plan { Plan, Time }
import ./wording

// From this width up, each colleague has one row, so that eight of them fit below five times.
const min_columns_for_cut_names = 80
const gap = 2

pub fn keys(edit app: App, edit hints: Hints, me: Id, day: Day, now: Moment) {
  // This comes before any key takes effect, so that a move of the clock isn't put down to that key.
  found = app.find_plan(me, day, now)
  app.update_time_choice(found)

  colleagues = app.call.colleagues
  if not colleagues.is_empty() {
    // The list itself takes the arrows.
    if found.times.size > 1 { hints.offer("↑↓", "time") }
    hints.offer(if colleagues.size == 1 { "1" } else { "1-{colleagues.size}" }, "drop")
  }

  for at, id in colleagues {
    if ui.is_pressed(:char(Char(u8(Int('1') + at)))) { app.call.take_off(id) }
  }

  hints.offer("+/-", "length")
  if ui.is_pressed(:char('+')) { app.call.step_length(1) }
  if ui.is_pressed(:char('-')) { app.call.step_length(-1) }
  if hints.is_pressed(:char('c'), "cover") {
    app.call.allows_stand_ins = not app.call.allows_stand_ins
  }
}

pub fn show(edit app: App, me: Id, day: Day, now: Moment, size: (Size, Size)) {
  has_heading = look.has_spare_rows(size.0, size.1)
  found = app.find_plan(me, day, now)
  app.update_time_choice(found)
  stand_ins = if app.call.allows_stand_ins { "on" } else { "off" }
  ui.label("{app.call.minutes} minutes · Cover may stand in: {stand_ins}", style: Style {
    bold: true,
  })

  ui.component("plan", () => ui.with_size((columns, rows) => {
    if app.call.colleagues.is_empty() {
      ui.text("Nobody else is on the call. To add someone, open their page and press a.")
    } else if found.times.is_empty() {
      nothing_suits(app, me, found, columns, has_heading)
    } else {
      if has_heading { times_heading() }
      times_and_colleagues(edit app, me, found, columns, if has_heading { rows - 1 } else { rows })
    }
  }))
}

fn times_heading() { ui.label("Times, on your clock", style: muted) }

fn nothing_suits(app: App, me: Id, found: Plan, columns: Size, has_heading: Bool) {
  ui.text("No time suits everyone in the next year.", style: warning)
  if has_heading and found.fallbacks.any(fallback => fallback is not none) { times_heading() }
  for at, fallback in found.fallbacks {
    time = fallback else continue
    who = "Without {app.name_of(app.call.colleagues[at])}:"
    when = wording.stretch(time.span, app.person(me).schedule.zone)
    whole = "{who} {when}"
    rows = if tui.display_width(whole) <= columns {
      whole
    } else {
      "{who}\n{fitted("  {when}", columns)}"
    }

    for row in rows.lines() { ui.label(row) }
  }

  ui.label("Colleagues", style: muted)
  for at, id in app.call.colleagues { ui.label("{at + 1} {app.name_of(id)}") }
}

// The chosen time gets its room first, then the colleagues, and then the other times.
fn times_and_colleagues(edit app: App, me: Id, found: Plan, columns: Size, rows: Size) {
  items = found.times.map(time => {
    fitted(wording.stretch(time.span, app.person(me).schedule.zone), columns)
  })

  heights = items.map(item => item.lines().size)
  least = heights.max() else 0
  seats = Seats.new(app, found.times[app.time_choice.selected])
  is_stacked = columns < min(seats.width(), min_columns_for_cut_names)
    and least + 1 + 2 * seats.names.size <= rows
  left = rows - seats.names.size * if is_stacked { 2 } else { 1 }
  height = max(least, min(heights.sum(), left - 1))
  app.time_choice.selected = ui.list(
    "times",
    items.size,
    app.time_choice.selected,
    height: :fixed(height),
    at => ui.text(items[at]),
  )
  if height < left { ui.label("Colleagues, on their own clocks", style: muted) }

  // If some rows are cut off, the last column is for the ellipsis.
  seats.show(if left < height { max(columns - 1, 0) } else { columns }, is_stacked)
}

// A time that's too wide for a row, beside the scrollbar, has its end on the next.
fn fitted(time: Str, columns: Size) -> Text {
  if tui.display_width(time) < columns { time } else { time.replace("–", "–\n  ") }
}

// The two columns of the colleagues' rows.
data Seats { names: List<Text>, times: List<Text> }

fn Seats.new(app: App, time: Time) -> Seats {
  Seats {
    names: List.filled_by(time.attendees.size, at => seat_name(app, at, time.attendees[at])),
    times: time.attendees.map(
      id => wording.weekday_stretch(time.span, app.person(id).schedule.zone)
    ),
  }
}

fn seat_name(app: App, at: Size, attendee: Id) -> Text {
  colleague = app.call.colleagues[at]
  name = "{at + 1} {app.name_of(attendee)}"
  if attendee == colleague { name } else { "{name} for {app.name_of(colleague)}" }
}

fn widest(texts: [Text]) -> Size { texts.map(text => tui.display_width(text)).max() else 0 }

fn Seats.width(self) -> Int { widest(@names) + gap + widest(@times) }

fn Seats.show(self, columns: Size, is_stacked: Bool) {
  name_width = max(widest(@names) - max(@width() - columns, 0), 0)
  for at, name in @names {
    if is_stacked {
      ui.label(name)
      ui.label("  {@times[at]}")
    } else {
      ui.row(gap: gap, () => {
        ui.label(name, width: :fixed(name_width))
        ui.label(@times[at])
      })
    }
  }
}
