// Lists the keys that work now. Unlike `ui.key_help`, it never parts a key from its label.
import extra/term_ui as ui
import extra/tui { Keystroke, Run }
import ./look

data Hint { keys: Text, label: Text, is_extra: Bool = false }

// The keys that one pass of the view has offered so far.
pub type Hints { offered: List<Hint> }

// `spilled` has the extra hints that the rows at the foot of the screen have no room for.
pub data Layout { rows: List<List<Run>> = [], spilled: List<Run> = [] }

pub fn Hints.new() -> Hints { Hints { offered: [] } }

// This is `ui.is_pressed`, for a key that has a hint.
pub fn Hints.is_pressed(
  edit self,
  key: tui.Key,
  label: Str,
  mods: tui.Mods = :plain,
  is_extra: Bool = false,
) -> Bool {
  @offered.push(Hint { keys: "{Keystroke { key, mods }}", label, is_extra })
  ui.is_pressed(key, mods: mods)
}

// This is for several keys that share one hint.
pub fn Hints.offer(edit self, keys: Str, label: Str) { @offered.push(Hint { keys, label }) }

pub fn Hints.clear(edit self) { @offered.clear() }

pub fn Hints.layout(self, columns: Size, rows: Size) -> Layout {
  is_small = not look.has_spare_rows(columns, rows)
  var layout = Layout {}
  for hint in @offered.filter(each => not (is_small and each.is_extra)) {
    if edit layout.rows.last() is some(row) and hint.fits_in(row, columns) {
      row = hint.added_to(row)
    } else {
      layout.rows.push(hint.added_to([]))
    }
  }

  for hint in @offered.filter(each => is_small and each.is_extra) {
    if edit layout.rows.last_where(each => hint.fits_in(each, columns)) is some(row) {
      row = hint.added_to(row)
    } else {
      layout.spilled = hint.added_to(layout.spilled)
    }
  }

  layout
}

pub fn Layout.show_rows(self) {
  ui.column(height: :fit, () => {
    for row in @rows { ui.styled_text(row, wraps: false) }
  })
}

fn Hint.fits_in(self, row: [Run], columns: Size) -> Bool {
  tui.row_width(@added_to(row)) <= columns
}

fn Hint.added_to(self, row: [Run]) -> List<Run> {
  gap = if row.is_empty() { "" } else { "  " }
  row + [Run { text: "{gap}{@keys} " }, Run { text: @label, style: ui.theme().muted }]
}
