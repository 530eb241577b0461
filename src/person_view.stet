// Shows the person who has been opened, and handles the keys that lead on to other people.
import extra/term_ui as ui
import extra/tui { Run, Style }
import ./app { App }
import ./directory { Id, Person }
import ./hints { Hints }
import ./hours { Day }
import ./hours_view { Summary }
import ./look { muted, warning }
import ./page { Link, Page, Relation }
import ./profile { Profile }
import ./wording

// With less room than this, the page does without the card's border, and gives its sentences the
// whole width. Either way, whom to ask comes first, since what doesn't fit is cut from the end.
const min_columns_for_card = 80
const min_rows_for_card = 20

// A page that's too narrow for the card still has the timeline, if it's as tall.
const min_rows_for_timeline = min_rows_for_card

// If the reporting line would leave less than this beside it, it goes below the details.
const min_details_width = 33

// Beside the start of its name, a row of the reporting line needs two borders, a caption, a gap, an
// ellipsis, " away" and a scrollbar.
const caption_width = 7
const columns_around_name = 2 + caption_width + 1 + 1 + 5 + 1
const border_rows = 2

// Below the details, this many of the reporting line's rows come before the title and contact.
const links_before_extras = 5

type Layout = card | list_beside | list_below

fn layout_for(columns: Size, rows: Size, list_width: Size) -> Layout {
  if columns - list_width < min_details_width { return :list_below }
  if columns >= min_columns_for_card and rows >= min_rows_for_card { :card } else { :list_beside }
}

pub fn show(edit app: App, me: Id, page: Page, day: Day) {
  profile = app.find_profile(me, page.id, day)
  ui.component("page {app.trail.size}", () => ui.with_size((columns, rows) => {
    list_width = max(columns * 2 / 5, page.name_width + columns_around_name)
    match layout_for(columns, rows, list_width) {
      :card => card_layout(edit app, profile, page, columns, list_width)
      :list_beside => {
        next = full_width_top(app, profile, columns, rows)
        details_beside_list(edit app, profile, page, next, list_width)
      }
      :list_below => {
        next = full_width_top(app, profile, columns, rows)
        details_above_list(edit app, profile, page, next)
      }
    }
  }))
}

pub fn keys(edit app: App, edit hints: Hints, me: Id, id: Id, day: Day) {
  profile = app.find_profile(me, id, day)
  shortcut(edit app, edit hints, 'c', "cover", profile.cover?.suggested())
  shortcut(edit app, edit hints, 'w', "working", profile.working)
  shortcut(edit app, edit hints, 'm', "manager", app.person(id).manager)
  if id != me {
    shortcut(edit app, edit hints, 's', "shared", app.staff.shared_manager(me, id))
  }

  if profile.next_day is some(next) and hints.is_pressed(:char('n'), "next", is_extra: true) {
    app.chosen_day = next
  }

  if app.call.colleagues.has(id) {
    if hints.is_pressed(:char('a'), "drop", is_extra: true) { app.call.take_off(id) }
  } else if id != me and hints.is_pressed(:char('a'), "add", is_extra: true) {
    app.add_to_call(id)
  }

  if hints.is_pressed(:char('p'), "plan", is_extra: true) { app.go(:to_plan) }
}

// A key is only offered if it leads to someone.
fn shortcut(edit app: App, edit hints: Hints, key: Char, help: Str, target: Id?) {
  if target is some(id) and hints.is_pressed(:char(key), help) { app.go(:to_person(id)) }
}

fn card_layout(edit app: App, profile: Profile, page: Page, columns: Size, list_width: Size) {
  ui.row(height: :fill, () => {
    card(app, profile)
    link_list(edit app, page, profile.day, :fixed(list_width))
  })

  hours_view.show(app, profile, Summary.roomy(app, profile, columns))
}

fn card(app: App, profile: Profile) {
  name = app.name_of(profile.id)
  ui.panel(name, width: :fill, padding: (1, 0), () => ui.with_size((columns, _) => {
    call_status(app, profile.id)
    presence(app, profile, columns)
    ui.separator()
    details(app, profile, next: none)
  }))
}

// Shows the name, the cover and the hours. Returns "Next" if the hours had no room for it, since it
// then waits for the shared manager.
fn full_width_top(app: App, profile: Profile, columns: Size, rows: Size) -> Text? {
  ui.row(gap: 2, () => {
    ui.label(app.name_of(profile.id), style: Style { bold: true, underline: true }, width: :fill)
    call_status(app, profile.id)
  })

  presence(app, profile, columns)
  summary = Summary.tight(app, profile, columns, has_timeline: rows >= min_rows_for_timeline)
  hours_view.show(app, profile, summary)
  summary.left_over
}

fn call_status(app: App, id: Id) {
  if app.call.colleagues.has(id) {
    ui.label("On the call", style: Style { color: :green })
  } else if app.was_refused {
    ui.label("The call is full.", style: warning)
  }
}

fn details(app: App, profile: Profile, next: Text?) {
  team_and_manager(app, profile.me, profile.id)
  sentence = next else return ui.column(height: :fill, () => extras(app.person(profile.id)))
  ui.with_size((columns, _) => {
    uncut_text(sentence, Style {}, columns)
    extras(app.person(profile.id))
  })
}

fn details_beside_list(edit app: App, profile: Profile, page: Page, next: Text?, list_width: Size) {
  ui.row(height: :fill, () => {
    // This draws nothing. It asks for the box's least height, so that long paragraphs give way.
    ui.column(width: :fixed(0), height: :fixed(border_rows + 1), () => {})
    ui.column(width: :fill, () => details(app, profile, next))
    link_list(edit app, page, profile.day, :fixed(list_width))
  })
}

fn details_above_list(edit app: App, profile: Profile, page: Page, next: Text?) {
  team_and_manager(app, profile.me, profile.id)
  ui.with_size((columns, all_rows) => {
    if next is some(sentence) { uncut_text(sentence, Style {}, columns) }
    rows = all_rows - (next.map(sentence => rows_for(sentence, columns)) else 0)
    wanted_rows = min(page.links.size, links_before_extras) + border_rows
    list_rows = if rows > border_rows { wanted_rows } else { 0 }
    ui.column(height: :at_most(max(rows - list_rows, 0)), () => extras(app.person(page.id)))
    link_list(edit app, page, profile.day, :fill)
  })
}

fn team_and_manager(app: App, me: Id, id: Id) {
  field("Team", app.person(id).team)
  if id != me { field("Shared manager", shared_manager_text(app, me, id)) }
}

// These only get the room that's left over.
fn extras(person: Person) {
  field("Title", person.title)
  field("Contact", person.contact)
  field("Known as", person.nicknames.join(", "))
}

// A paragraph may be cut down to its first row, so those here begin with what matters most.
fn presence(app: App, profile: Profile, columns: Size) {
  (me, id, day) = (profile.me, profile.id, profile.day)
  if profile.cover is some(found) {
    ui.text(wording.away(app.person(id), day), style: warning)
    if wording.route(app, found) is some(route) { ui.text(route) }
    uncut_text(wording.suggestion(app, me, found, day), Style { bold: true }, columns)
    if profile.working is some(other) {
      uncut_text("Working that day: {app.name_of(other)}.", Style { bold: true }, columns)
    }
  } else if wording.day_off(app, me, id, day) is some(sentence) {
    ui.text(sentence)
  } else {
    ui.text("Present", style: Style { color: :green })
  }
}

// This keeps all of its rows when the paragraphs around it have to shrink.
fn uncut_text(text: Str, style: Style, columns: Size) {
  ui.column(height: :fixed(rows_for(text, columns)), () => ui.text(text, style: style))
}

fn rows_for(text: Str, columns: Size) -> Size { tui.wrap([Run { text }], columns).size }

fn field(name: Str, value: Str) {
  if value.is_empty() { return }
  ui.row(() => {
    ui.label(name, style: muted, width: :fixed(16))
    ui.text(value, width: :fill)
  })
}

fn shared_manager_text(app: App, me: Id, id: Id) -> Text {
  shared = app.staff.shared_manager(me, id).map(manager => app.name_of(manager)) else "None"
  if app.staff.managers_above(me).has(id) { return "{shared} (you report up to {app.name_of(id)})" }
  if app.staff.managers_above(id).has(me) {
    return "{shared} ({app.name_of(id)} reports up to you)"
  }

  shared
}

// With no room for a row, the box has no height. It's still there, so that its keys work.
fn link_list(edit app: App, page: Page, day: Day, width: ui.Length) {
  ui.with_size(width: width, (_, rows) => {
    link_box(edit app, page, day, if rows > border_rows { :fill } else { :fixed(0) })
  })
}

fn link_box(edit app: App, page: Page, day: Day, height: ui.Length) {
  ui.panel("Reporting line and team", height: height, () => {
    selected =
      ui.list("links", page.links.size, page.selected, row => link_row(app, page.links[row], day))
    app.select_link(selected)
    if ui.is_pressed(:enter) { app.go(:to_person(page.links[selected].id)) }
  })
}

table caption(relation: Relation) -> Str {
  :manager  => "manager"
  :subject  => "      ●"
  :report   => "report"
  :teammate => "team"
}

fn link_row(app: App, link: Link, day: Day) {
  ui.row(gap: 1, () => {
    ui.label(caption(link.relation), style: muted, width: :fixed(caption_width))
    name_label(app, link.id, day)
  })
}

pub fn name_label(app: App, id: Id, day: Day?) {
  ui.row(width: :fill, gap: 1, () => {
    ui.label(app.name_of(id), width: :fill)
    if day is some(shown) and app.person(id).is_away(shown) { ui.label("away", style: warning) }
  })
}
