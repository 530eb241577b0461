// Which of the plan's times is chosen, and when the choice goes back to the first.
import ./call { Call }
import ./hours { Day }
import ./schedule { Span }

// The times that the plan lists, and all that I can change them by. `chosen_day` is none while the
// day follows the clock.
pub data Listing { spans: List<Span>, call: Call, chosen_day: Day? }

pub type TimeChoice { pub selected: Size, last_listing: Listing? }

pub fn TimeChoice.new() -> TimeChoice { TimeChoice { selected: 0, last_listing: none } }

// Chooses the first time, if these are other times than were listed before.
pub fn TimeChoice.follow(edit self, take listing: Listing) {
  if not (@last_listing is some(last) and has_same_times(last, listing)) { @selected = 0 }
  @last_listing = listing
}

// A time that's under way begins later as the clock moves on, so unless I've changed something,
// times are known by their ends.
fn has_same_times(before: Listing, after: Listing) -> Bool {
  is_my_doing = before.call != after.call or before.chosen_day != after.chosen_day
  if is_my_doing { return before.spans == after.spans }
  before.spans.map(span => span.end) == after.spans.map(span => span.end)
}
