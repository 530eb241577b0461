// How closely one typed word matches one word of a name.
import ./nicknames
import ./sounds { Sound }
import ./typos

// The best kind comes first.
pub table Kind | label: Str {
  exact        | "exact"
  team         | "team"
  same_letters | "same letters"
  nickname     | "nickname"
  prefix       | "starts with"
  sound        | "sounds like"
  spelling     | "spelled like"
  inside       | "contains"
}

// Within one kind, a smaller distance is a better match.
pub data Likeness { kind: Kind, distance: Int = 0 }

pub fn Likeness.rank(self) -> (Int, Int) { (Int(@kind), @distance) }

// Several words together match only as well as the worst of them.
pub fn Likeness.plus(self, other: Likeness) -> Likeness {
  Likeness {
    kind: if Int(@kind) < Int(other.kind) { other.kind } else { @kind },
    distance: @distance + other.distance,
  }
}

// A plain word, with all that's needed to compare it worked out ahead.
pub type Word { text: Text, letters: List<Char>, families: List<Int>, sounds: List<Sound> }

pub fn Word.new(text: Str) -> Word {
  Word {
    text,
    letters: text.char_list(),
    families: nicknames.families_of(text),
    sounds: sounds.of(text),
  }
}

table typos_allowed(letter_count: Size) -> Size {
  0..=3 => 0
  4..=6 => 1
  else  => 2
}

// One or two Latin letters are inside too many names, but a single Chinese character isn't.
const min_inside_bytes = 3

// This is never `:exact` or `:team`, which are facts about a whole query.
pub fn between(typed: Word, known: Word) -> Likeness? {
  if typed.text == known.text { return Likeness { kind: :same_letters } }
  if typed.families.any(family => known.families.has(family)) {
    return Likeness { kind: :nickname }
  }

  if known.text.starts_with(typed.text) { return Likeness { kind: :prefix } }

  slips = typos.count(typed.letters, known.letters, typos_allowed(typed.letters.size))
  if sounds.distance(typed.sounds, known.sounds) is some(distance) {
    // Of two names that sound as near, one that's also spelled alike comes first.
    return Likeness { kind: :sound, distance: 2 * distance + if slips is none { 1 } else { 0 } }
  }

  if slips is some(distance) { return Likeness { kind: :spelling, distance } }
  if typed.text.size >= min_inside_bytes and known.text.contains(typed.text) {
    return Likeness { kind: :inside }
  }

  none
}
