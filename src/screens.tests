// Helpers for tests that type into the sample directory, and read the screen.
import extra/term_ui as ui
import ./app { App }
import ./fixtures { moment }
import ./staff_file
import ./view

pub const sample: [u8] = embed "../sample.json"

pub const up = "\x1b[A"
pub const down = "\x1b[B"

const wednesday_noon = "2027-01-06T12:00:00Z"

// The program with no terminal, for a test that types in several steps.
pub type Browser { pub readonly app: App, session: ui.Session }

// If `me` is nobody's id, the program asks who I am.
pub fn Browser.new(me: Str = "priya", size: (Int, Int) = (80, 24), file: [u8] = sample) -> Browser {
  staff = staff_file.parse(file)
  Browser { app: App.new(staff, staff.find(me)), session: ui.Session.new(size) }
}

// Types these keys at that time, and returns the screen.
pub fn Browser.press(edit self, keys: Str, at: Str = wednesday_noon) -> Text {
  now = moment(at)
  @session.send_keys(keys, uses_alt: false)
  @session
    .render((edit provider) => with ui.View = edit provider { view.show(edit @app, now) })
    .text()
}

// Returns the screen after `me` has typed these keys.
pub fn screen_after(
  keys: Str,
  me: Str = "priya",
  at: Str = wednesday_noon,
  size: (Int, Int) = (80, 24),
  file: [u8] = sample,
) -> Text {
  var browser = Browser.new(me, size, file)
  browser.press(keys, at)
}

// Returns whether one line has all of these parts.
pub fn has_line(screen: Str, parts: [Str]) -> Bool {
  screen.lines().any(line => parts.all(part => line.contains(part)))
}

// Returns whether the left of a person's page has all of this, however it's wrapped.
pub fn says(screen: Str, sentence: Str) -> Bool {
  left = screen.lines().map(line => line.trim_prefix("│").replace("╭", "│").replace("╰", "│"))
  left
    .map(line => line.cut_text("│").0)
    .join("")
    .replace(" ", "")
    .contains(sentence.replace(" ", ""))
}
