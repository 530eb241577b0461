// What the views have in common.
import extra/tui { Style }

pub const muted = Style { dim: true }
pub const warning = Style { color: :yellow }

// A smaller screen has no row to spare for the extra hints, or for a heading.
pub fn has_spare_rows(columns: Size, rows: Size) -> Bool { columns >= 80 and rows >= 24 }
