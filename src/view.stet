// The frame of the screen, and the search page.
import extra/term_ui as ui
import extra/tui { Style }
import ./app { App }
import ./names
import ./person_view

const muted = Style { dim: true }

pub fn show(edit app: App) {
  title_bar(app)
  if app.me is some(me) and app.trail.last() is some(page) {
    person_view.show(edit app, me, page)
  } else {
    search_page(edit app)
  }

  ui.key_help()
}

fn title_bar(app: App) {
  ui.row(gap: 2, padding: (1, 0), () => {
    ui.label("Staff directory", style: Style { bold: true })
    if app.me is some(me) { ui.label(app.person(me).name, style: muted, width: :fill) }
  })
}

fn search_page(edit app: App) {
  title = if app.me is none { "Who are you?" } else { "Find a colleague" }
  ui.panel(title, padding: (1, 0), () => {
    var typed = copy app.query
    hint = "Type a name the way it sounds, and press Enter"
    is_submitted = ui.text_input("query", edit typed, placeholder: hint)
    if typed != app.query { app.search_for(typed) }
    ui.separator()
    hit_list(edit app)
    if is_submitted { app.accept_hit() }
  })

  if not app.query.is_empty() and ui.is_pressed(:escape, help: "clear") { app.search_for("") }
  if ui.is_pressed(:char('q'), mods: :ctrl, help: "quit") { ui.quit() }
}

const hit_columns = [
  ui.TableColumn { title: "Name" },
  ui.TableColumn { title: "Title", width: :percent(24) },
  ui.TableColumn { title: "Team", width: :percent(15) },
  ui.TableColumn { title: "Match", width: :fixed(12) },
]

fn hit_list(edit app: App) {
  if app.hits.is_empty() {
    ui.label("Nobody matches.", style: muted)
    return ui.spacer()
  }

  has_words = not names.words(app.query).is_empty()
  app.selected_hit = ui.table_list(
    "hits",
    hit_columns,
    app.hits.size,
    app.selected_hit,
    takes_focus: false,
    (row, column) => {
      hit = app.hits[row]
      person = app.person(hit.id)
      match column {
        0 => ui.label(person.name)
        1 => ui.label(person.title)
        2 => ui.label(person.team)
        else => if has_words { ui.label(hit.likeness.kind.label, style: muted) }
      }
    },
  )
}
