// Shows the hours that the user shares with a colleague, in words and on a timeline.
import zone { Zone }
import extra/term_ui as ui
import extra/tui { Run, Style }
import ./app { App }
import ./directory { Person }
import ./hours { Day, SharedDay }
import ./look { muted }
import ./profile { Profile }
import ./schedule { Span }
import ./wording { times }

const time_per_mark = 3h
const min_cells_per_mark = 3
const caption_width = 6
const box_title = "Hours, on your clock"
const columns_around_box = 4
const nothing_shared = "No hours in common."

// What's said of the hours, in rows of `width`. With a timeline, it's in a box that has `title`.
pub type Summary {
  title: Text = box_title,
  words: Text,
  width: Size,
  has_timeline: Bool,
  // The sentence about the next shared hours, if the page has to find it another place.
  pub readonly left_over: Text? = none,
}

// "Next" is always part of this one, even if that takes another row.
pub fn Summary.roomy(app: App, profile: Profile, columns: Size) -> Summary {
  plain = Summary.without_next(app, profile, columns, has_timeline: true)
  next = next_sentence(app, profile) else return plain
  plain.adding(next)
}

// "Next" is left over if it would take another row. A box can free one, by saying in its title that
// there are no hours in common.
pub fn Summary.tight(app: App, profile: Profile, columns: Size, has_timeline: Bool) -> Summary {
  plain = Summary.without_next(app, profile, columns, has_timeline)
  next = next_sentence(app, profile) else return plain
  var choices: List<Summary> = [plain]
  if has_timeline and plain.words.strip_prefix(nothing_shared) is some(rest) {
    choices.push(Summary { ..plain, title: "On your clock: {nothing_shared}", words: rest.trim() })
  }

  choices.map(choice => choice.adding(next)).first_where(choice => choice.rows() <= plain.rows())
    else Summary { ..plain, left_over: next }
}

fn Summary.without_next(app: App, profile: Profile, columns: Size, has_timeline: Bool) -> Summary {
  user = app.person(profile.me)
  words = if profile.id == profile.me {
    own_summary(user, profile.shared, profile.day)
  } else {
    summary(user, app.person(profile.id), profile.shared, profile.day)
  }

  width = if has_timeline { max(columns - columns_around_box, 0) } else { columns }
  Summary { words, width, has_timeline }
}

fn next_sentence(app: App, profile: Profile) -> Text? {
  if not profile.has_none_in_common { return none }
  wording.next_hours(app.person(profile.me), app.person(profile.id), profile.next_day)
}

// The sentence stays in one piece, so it begins a new row unless it fits on the last.
fn Summary.adding(self, sentence: Str) -> Summary {
  joined = Summary { ..self, words: "{@words} {sentence}".trim() }
  if joined.rows() == @rows() { return joined }
  Summary { ..self, words: "{@words}\n{sentence}".trim() }
}

fn Summary.rows(self) -> Size { tui.wrap([Run { text: @words }], @width).size }

pub fn show(app: App, profile: Profile, said: Summary) {
  if not said.has_timeline { return ui.text(said.words) }

  (user, colleague, shared) = (app.person(profile.me), app.person(profile.id), profile.shared)
  ui.panel(said.title, padding: (1, 0), () => {
    ui.text(said.words)
    ui.with_size(height: :fit, (columns, _) => {
      cell_time = fitting_cell_time(shared.whole, columns)
      axis(shared.whole, user.schedule.zone, cell_time)
      bar("You", user, shared.mine, shared, cell_time)
      if profile.id != profile.me { bar("Them", colleague, shared.theirs, shared, cell_time) }
    })
  })
}

fn own_summary(user: Person, shared: SharedDay, day: Day) -> Text {
  if not shared.mine.is_empty() { return "You work {times(shared.mine, user.schedule.zone)}" }
  if user.is_away(day) { "You're away that day." } else { "You don't work that day." }
}

fn summary(user: Person, colleague: Person, shared: SharedDay, day: Day) -> Text {
  if shared.mine.is_empty() { return "{nothing_shared} {own_summary(user, shared, day)}" }

  if shared.both.is_empty() { return nothing_shared }

  their_clock = colleague.schedule.zone
  is_other_date = shared.both.any(span => their_clock.to_local(span.start).date != day)
  mine = times(shared.both, user.schedule.zone)
  theirs = times(shared.both, their_clock, has_weekday: is_other_date)
  if mine == theirs { "Both at work {mine}" } else { "Both at work {mine} ({theirs} for them)" }
}

// One column is left over, for the ellipsis of a zone's name that's cut. Two hours is for a day
// that was repeated when a country crossed the date line.
fn fitting_cell_time(whole: Span, columns: Size) -> Duration {
  [30m, 1h].first_where(time => caption_width + cell_starts(whole, time).size < columns) else 2h
}

fn cell_starts(whole: Span, cell_time: Duration) -> List<Moment> {
  count = (whole.end - whole.start).ms().ceil_div(cell_time.ms())
  List.filled_by(count, cell => whole.start + cell_time * cell)
}

fn axis(whole: Span, clock: Zone, cell_time: Duration) {
  cells_per_mark = max(time_per_mark.ms() / cell_time.ms(), min_cells_per_mark)
  marks = cell_starts(whole, cell_time)
    .chunks(cells_per_mark)
    .map(cells => clock.format("%H", cells[0]).pad_end(cells_per_mark))
  ui.label(" ".repeat(caption_width) + marks.join("").trim_end(), style: muted)
}

fn bar(caption: Str, person: Person, at_work: [Span], shared: SharedDay, cell_time: Duration) {
  var runs: List<Run> = [Run { text: caption.pad_end(caption_width) }]
  for start in cell_starts(shared.whole, cell_time) {
    runs.push(
      if touches_cell(shared.both, start, cell_time) {
        Run { text: "█", style: Style { color: :green } }
      } else if touches_cell(at_work, start, cell_time) {
        Run { text: "░" }
      } else {
        Run { text: "·", style: muted }
      }
    )
  }

  if person.schedule.zone.name() is some(place) {
    runs.push(Run { text: " {place}", style: muted })
  }

  ui.styled_text(runs, wraps: false)
}

fn touches_cell(spans: [Span], start: Moment, cell_time: Duration) -> Bool {
  spans.any(span => span.start < start + cell_time and start < span.end)
}
