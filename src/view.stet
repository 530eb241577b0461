// The frame of the screen, the choice of day, and the search page.
import time { Date }
import extra/term_ui as ui
import extra/tui { Run, Style }
import ./app { App }
import ./hints { Hints }
import ./hours { Day }
import ./look { muted }
import ./names
import ./person_view
import ./plan_view
import ./wording

const program_name = "Staff directory"

pub fn show(edit app: App, now: Moment) {
  // The timer only makes the view run again, so that the day changes at midnight.
  _ = ui.every("clock", 30s)
  ui.with_size((columns, rows) => {
    // The keys come first, since the title bar may have to show some of their hints.
    var hints = Hints.new()
    page_keys(edit app, edit hints, now)

    // The page's keys don't work while a dialog is open.
    if app.typed_day is not none { hints.clear() }
    title_bar(app, now, hints.layout(columns, rows).spilled, columns)
    page(edit app, now, (columns, rows))
    day_dialog(edit app, edit hints)
    hints.layout(columns, rows).show_rows()
  })
}

fn page_keys(edit app: App, edit hints: Hints, now: Moment) {
  match app.screen(now) {
    :search(_) => search_keys(edit app, edit hints)
    :person(me, opened, day) => {
      person_view.keys(edit app, edit hints, me, opened.id, day)
      shared_keys(edit app, edit hints, day)
    }
    :plan(me, day) => {
      plan_view.keys(edit app, edit hints, me, day, now)
      shared_keys(edit app, edit hints, day)
    }
  }
}

// A key may just have opened another screen than `page_keys` found.
fn page(edit app: App, now: Moment, size: (Size, Size)) {
  match app.screen(now) {
    :search(day) => search_page(edit app, day)
    :person(me, opened, day) => person_view.show(edit app, me, opened, day)
    :plan(me, day) => plan_view.show(edit app, me, day, now, size)
  }
}

// To make room for hints, the program's name gives way, then mine, and then the word "Today".
fn title_bar(app: App, now: Moment, spilled: [Run], columns: Size) {
  day = app.day(now)
  is_today = day is not none and app.today(now) == day
  plain_date = day.map(each => wording.date(each)) else ""
  full_date = if is_today { "Today, {plain_date}" } else { plain_date }
  my_name = app.me.map(me => app.person(me).name) else ""

  // This is what's left for the names, once the padding and the gaps have been taken.
  room = columns - tui.row_width(spilled) - tui.display_width(full_date) - 6
  is_tight = not spilled.is_empty() and room < -2
  date = if is_tight { plain_date } else { full_date }
  ui.row(gap: 2, padding: (if is_tight { 0 } else { 1 }, 0), () => {
    if spilled.is_empty() or tui.display_width("{program_name}  {my_name}") <= room {
      ui.label(program_name, style: Style { bold: true })
    }

    has_my_name = app.me is not none and (spilled.is_empty() or room > 0)
    if has_my_name { ui.label(my_name, style: muted, width: :fill) }
    if not spilled.is_empty() {
      ui.styled_text(spilled, wraps: false, width: if has_my_name { :fit } else { :fill })
    }

    if day is not none {
      style = if is_today { Style {} } else { Style { color: :yellow, bold: true } }
      ui.label(date, style: style, width: :fixed(tui.display_width(date)))
    }
  })
}

// These work both on a person's page and in the plan.
fn shared_keys(edit app: App, edit hints: Hints, shown: Day) {
  if hints.is_pressed(:escape, "back") { app.go(:back) }
  if hints.is_pressed(:char('/'), "find") { app.go(:to_new_search) }
  if hints.is_pressed(:char('q'), "quit") or ui.is_pressed(:char('q'), mods: :ctrl) { ui.quit() }

  if ui.is_pressed(:left) { app.step_day(shown, -1) }
  if ui.is_pressed(:right) { app.step_day(shown, 1) }
  if ui.is_pressed(:char('t')) { app.chosen_day = none }
  if hints.is_pressed(:char('d'), "day (←→)") { app.typed_day = "" }
}

fn day_dialog(edit app: App, edit hints: Hints) {
  var typed = app.typed_day else return
  ui.dialog("day", "Which day?", () => {
    is_submitted =
      ui.text_input("date", edit typed, placeholder: "YYYY-MM-DD, or nothing for today")
    app.typed_day = typed
    is_valid = typed.is_blank() or parse_day(typed) is not none
    ui.label(
      if is_valid { "Press Enter to go there." } else { "That isn't a date like 2027-03-01." },
      style: muted,
    )
    if is_submitted and is_valid { (app.chosen_day, app.typed_day) = (parse_day(typed), none) }
    if hints.is_pressed(:escape, "cancel") { app.typed_day = none }
  })
}

fn parse_day(typed: Str) -> Day? { Day.of(try Date.parse(typed.trim())) }

fn search_page(edit app: App, day: Day?) {
  title = if app.me is none { "Who are you?" } else { "Find a colleague" }
  ui.panel(title, padding: (1, 0), () => ui.with_size((width, _) => {
    var typed = copy app.query
    is_submitted = ui.text_input("query", edit typed, placeholder: search_hint(width))
    if typed != app.query { app.search_for(typed) }
    ui.separator()
    hit_list(edit app, day, width)
    if is_submitted { app.accept_hit() }
  }))
}

fn search_hint(width: Size) -> Str {
  with_team = "Type a name the way it sounds (a team may follow), and press Enter"
  if tui.display_width(with_team) <= width { return with_team }
  "Type a name the way it sounds, and press Enter"
}

fn search_keys(edit app: App, edit hints: Hints) {
  if not app.query.is_empty() and hints.is_pressed(:escape, "clear") { app.search_for("") }
  if app.me is not none and hints.is_pressed(:char('d'), "day", mods: :ctrl) { app.typed_day = "" }
  if app.me is not none and hints.is_pressed(:char('p'), "plan", mods: :ctrl, is_extra: true) {
    app.go(:to_plan)
  }

  if hints.is_pressed(:char('q'), "quit", mods: :ctrl) { ui.quit() }
}

// A narrow list does without the title and then the team, to leave room for the name.
table HitColumn | heading: Str | width: ui.Length | min_list_width: Size {
  person        | "Name"       | :fill            | 0
  title         | "Title"      | :percent(24)     | 66
  team          | "Team"       | :percent(15)     | 50
  likeness      | "Match"      | :fixed(12)       | 0
}

fn hit_list(edit app: App, day: Day?, width: Size) {
  if app.hits.is_empty() {
    ui.label("Nobody matches.", style: muted)
    return ui.spacer()
  }

  has_words = not names.words(app.query).is_empty()
  columns = HitColumn.all.filter(column => column.min_list_width <= width)
  app.selected_hit = ui.table_list(
    "hits",
    columns.map(column => ui.TableColumn { title: column.heading, width: column.width }),
    app.hits.size,
    app.selected_hit,
    takes_focus: false,
    (row, column) => {
      hit = app.hits[row]
      person = app.person(hit.id)
      match columns[column] {
        :person => person_view.name_label(app, hit.id, day)
        :title => ui.label(person.title)
        :team => ui.label(person.team)
        :likeness => if has_words { ui.label(hit.likeness.kind.label, style: muted) }
      }
    },
  )
}
