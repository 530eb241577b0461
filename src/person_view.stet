// Shows the person who has been opened, and handles the keys that lead on to other people.
import extra/term_ui as ui
import extra/tui { Style }
import ./app { App }
import ./cover
import ./directory { Id }
import ./hours { Day }
import ./hours_view
import ./page { Link, Page, Relation }
import ./wording

const muted = Style { dim: true }
const warning = Style { color: :yellow }

// On a shorter screen, the card needs the room.
const min_rows_for_timeline = 20

pub fn show(edit app: App, me: Id, page: Page, day: Day) {
  ui.component("page {app.trail.size}", () => ui.with_size((_, rows) => {
    ui.row(height: :fill, () => {
      card(app, me, page.id, day)
      link_list(edit app, page, day)
    })

    hours_view.show(app, me, page.id, day, has_timeline: rows >= min_rows_for_timeline)
  }))

  shortcut(edit app, 'c', "cover", cover.find(app.staff, page.id, day)?.suggested())
  shortcut(edit app, 'm', "manager", app.person(page.id).manager)
  if page.id != me {
    shortcut(edit app, 's', "shared", app.staff.shared_manager(me, page.id))
  }

  if ui.is_pressed(:escape, help: "back") { app.go_back() }
  if ui.is_pressed(:char('/'), help: "find") { app.start_new_search() }
  if ui.is_pressed(:char('q'), help: "quit") or ui.is_pressed(:char('q'), mods: :ctrl) { ui.quit() }
}

// A key is only offered if it leads to someone.
fn shortcut(edit app: App, key: Char, help: Str, target: Id?) {
  if target is some(id) and ui.is_pressed(:char(key), help: help) { app.open(id) }
}

fn card(app: App, me: Id, id: Id, day: Day) {
  person = app.person(id)
  ui.panel(app.name_of(id), width: :fill, padding: (1, 0), () => {
    field("Known as", person.nicknames.join(", "))
    field("Title", person.title)
    field("Team", person.team)
    field("Contact", person.contact)
    if id != me { field("Shared manager", shared_manager_text(app, me, id)) }
    ui.separator()
    presence(app, id, day)
  })
}

fn presence(app: App, id: Id, day: Day) {
  person = app.person(id)
  if cover.find(app.staff, id, day) is some(found) {
    ui.text(wording.away(person, day), style: warning)
    if wording.route(app, found) is some(route) { ui.text(route) }
    ui.text(wording.suggestion(app, found, day), style: Style { bold: true })
  } else if person.schedule.shifts_on(day).is_empty() {
    ui.text("Not away, but has no working hours that day")
  } else {
    ui.text("Present", style: Style { color: :green })
  }
}

fn field(name: Str, value: Str) {
  if value.is_empty() { return }
  ui.row(() => {
    ui.label(name, style: muted, width: :fixed(16))
    ui.text(value, width: :fill)
  })
}

fn shared_manager_text(app: App, me: Id, id: Id) -> Text {
  shared = app.staff.shared_manager(me, id).map(manager => app.name_of(manager)) else "None"
  if app.staff.managers_above(me).has(id) { return "{shared} (you report up to {app.name_of(id)})" }
  if app.staff.managers_above(id).has(me) {
    return "{shared} ({app.name_of(id)} reports up to you)"
  }

  shared
}

fn link_list(edit app: App, page: Page, day: Day) {
  ui.panel("Reporting line and team", width: :percent(40), () => {
    selected =
      ui.list("links", page.links.size, page.selected, row => link_row(app, page.links[row], day))
    app.select_link(selected)
    if ui.is_pressed(:enter) { app.open(page.links[selected].id) }
  })
}

table caption(relation: Relation) -> Str {
  :manager  => "manager"
  :subject  => "      ●"
  :report   => "report"
  :teammate => "team"
}

fn link_row(app: App, link: Link, day: Day) {
  ui.row(gap: 1, () => {
    ui.label(caption(link.relation), style: muted, width: :fixed(7))
    name_label(app, link.id, day)
  })
}

pub fn name_label(app: App, id: Id, day: Day?) {
  ui.row(width: :fill, gap: 1, () => {
    ui.label(app.name_of(id), width: :fill)
    if day is some(shown) and app.person(id).is_away(shown) { ui.label("away", style: warning) }
  })
}
