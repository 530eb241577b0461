// Lists the keys that work now. Unlike `ui.key_help`, it never parts a key from its label.
import extra/term_ui as ui
import extra/tui { Keystroke, Run }

data Hint { key: Keystroke, label: Text }

// The keys that one pass of the view has offered so far.
pub type Hints { offered: List<Hint> }

pub fn Hints.new() -> Hints { Hints { offered: [] } }

// This is `ui.is_pressed`, for a key that has a hint.
pub fn Hints.is_pressed(edit self, key: tui.Key, label: Str, mods: tui.Mods = :plain) -> Bool {
  @offered.push(Hint { key: Keystroke { key, mods }, label })
  ui.is_pressed(key, mods: mods)
}

pub fn Hints.clear(edit self) { @offered.clear() }

pub fn Hints.show(self) {
  ui.with_size(height: :fit, (columns, _) => {
    for row in @rows(columns) { ui.styled_text(row, wraps: false) }
  })
}

fn Hints.rows(self, columns: Size) -> List<List<Run>> {
  gap = Run { text: "  " }
  var rows = List<List<Run>>()
  for hint in @offered {
    runs: List<Run> = [
      Run { text: "{hint.key} " },
      Run { text: hint.label, style: ui.theme().muted },
    ]
    if edit rows.last() is some(row) and tui.row_width(row + [gap] + runs) <= columns {
      row.push(gap)
      row.append(runs)
    } else {
      rows.push(runs)
    }
  }

  rows
}
