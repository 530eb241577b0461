// Guesses how a name sounds, and measures how alike two names sound.
//
// Nothing says which language a name is from, so each sound is a set of possibilities: the j of
// "jose" may be English, German or Spanish. Two sounds are the same if their sets overlap.

// A set of phonemes, with a bit for each letter. They sound as in English, except that c is the
// start of "chin", x is the start of "shin", and the vowels are as in Spanish.
type Phonemes = u32

fn phonemes(letters: Str) -> Phonemes {
  var set: Phonemes = 0
  for letter in letters.bytes { set |= u32(1) << (letter - 'a') }
  set
}

const vowels = phonemes("aeiou")
const faint = phonemes("aeiouhwy")

// The phonemes in each of these are easy to mistake for each other on a call.
const confusable = [
  "pb", "td", "kg", "fv", "bv", "sz", "sx", "cjx", "ct", "mn", "uw", "iy", "lw",
].map(group => phonemes(group))

// What each kind of difference adds to the distance.
const other_vowel_cost = 1
const slight_cost = 2
const plain_cost = 5

pub type Sound { options: Phonemes, similar: Phonemes, drop_cost: Int }

// Reads a set such as "kx", or "w?" for one that may be silent.
fn Sound.new(written: Str) -> Sound {
  options = phonemes(written.trim_suffix("?"))
  var similar: Phonemes = 0
  for group in confusable {
    if (group & options) != 0 { similar |= group }
  }

  drop_cost = if written.ends_with("?") {
    0
  } else if (options & ~faint) == 0 {
    slight_cost
  } else {
    plain_cost
  }

  Sound { options, similar, drop_cost }
}

// Each rule is `before[letters]after`, and then the sounds that those letters make. `before` and
// `after` list what the neighboring letter may be, where a dot is the edge of the word. The first
// rule that fits is used, and a letter that has none stands for its own phoneme.
const spellings = [
  // Vowels
  "[aoi] i",
  "[ao] aou",
  "[aigh] ae",
  "[ai] aei",
  "[ay]aeiou ae yi?",
  "[ay] aei",
  "[ae] ae",
  "[au] ao",
  "[aw]aeiou a wv",
  "[aw] ao",
  "[eau] o",
  "[eigh] ei",
  "[ee] ie",
  "s[ea] aeio",
  "[ea] iea",
  "[ei] eia",
  "[ey] eia",
  "[eoi] o e?",
  "[eu] y? uo",
  "[ew]aeiou eu wv",
  "[ew] y? u",
  "[e]. ei?",
  "[igh] ia",
  "[ie] ie",
  "[ia]m i a?",
  "[i]aou iy?",
  "[oo] uo",
  "[ou] uo",
  "j[o]a ow",
  "[oa] o",
  "[oe] oe i?",
  "[ois]. ow ai s?",
  "[ow]aeiou o wv?",
  "[ow] o v?",
  "[ue] uw e?",
  "[u]aio uw",
  "[y]aeiou yi",
  "[y] i",

  // Consonants
  "[bh] bv",
  "m[b]. b?",
  "[ch] cxkh",
  "[ck] k",
  "[c]q k?",
  "[cz] c",
  "[c]eiy sckx",
  "[c]aou ks",
  "[c]. kcs",
  "[c] k",
  "[dg] j",
  "[dj] j",
  "[dh] d?",
  "[dt] t",
  ".[gh] g",
  "[gh] gf?",
  "[g]n g?",
  "[gu]ei g w?",
  "[g]eiy gjh",
  ".[h] h",
  "[h] h?",
  "[j]ou jhy?",
  "aeo[j] jhyi",
  "[j] jhyx",
  ".[kn] n",
  "[kh] kh",
  "[ll]aeo ly",
  "a[l]fkm l?",
  ".[mc] m a? k",
  "[mh] mv",
  ".[nguy] n? wu i?",
  "[ng]. n g?",
  "[ph] fvp",
  "m[p]s p?",
  "[ques]. k e? s?",
  "[qu] k w?",
  "[q]i kc",
  "[q] k",
  "[rz] rxz",
  "[r]. r?",
  "[sch] xs k?",
  "[sh] x",
  "[sz] sx",
  "[sio] sx io",
  "aeiouy[s]aeiouy. szx",
  "[s]ei sx",
  "[tch] c",
  "[th] tf",
  "[ts] t? sz",
  "[tz] t? sz",
  "eio[t]. t?",
  ".[wr] r",
  "[w] wv",
  ".[x] xzsh",
  "[x] k s",
  "[zh] jz",
  "[z] zs",
]

data Rule { before: Text, letters: Text, after: Text, sounds: List<Sound> }

fn Rule.new(written: Str) -> Rule {
  (before, some(rest)) = written.cut('[') else panic("a rule has brackets")
  (letters, some(tail)) = rest.cut(']') else panic("a rule has brackets")
  (after, some(sounds)) = tail.cut(' ') else panic("a rule has sounds")
  Rule { before, letters, after, sounds: sounds.words().map(sound => Sound.new(sound)) }
}

const rules = spellings.map(written => Rule.new(written))

fn Rule.fits(self, word: [u8], at: Size) -> Bool {
  word[at..].starts_with(@letters)
    and allows(@before, word.get(at - 1))
    and allows(@after, word.get(at + @letters.size))
}

fn allows(context: Str, neighbor: u8?) -> Bool {
  context.is_empty() or context.bytes.has(neighbor else '.')
}

// Returns the sounds of a plain word. There are none unless it's all in the letters a to z.
pub fn of(word: Str) -> List<Sound> {
  if not word.bytes.all(letter => letter is 'a'..='z') { return [] }

  var sounds = List<Sound>(), at = 0
  while at < word.size {
    rule: read Rule? = rules.first_where(each => each.fits(word, at))
    length = rule?.letters.size else 1
    is_doubled = length == 1 and word.get(at + 1) == some(word[at])
    if not is_doubled {
      if rule is some(found) {
        sounds.extend(found.sounds)
      } else {
        sounds.push(Sound.new(word[at..at + 1]))
      }
    }

    at += length
  }

  sounds
}

fn change_cost(one: Sound, other: Sound) -> Int {
  if (one.options & other.options) != 0 { return 0 }
  if (one.options & vowels) != 0 and (other.options & vowels) != 0 { return other_vowel_cost }
  if (one.similar & other.options) != 0 { slight_cost } else { plain_cost }
}

table tolerance(sound_count: Size) -> Int {
  0..=2 => 1
  3     => 2
  4..=5 => 3
  6..=7 => 4
  else  => 5
}

// Returns the cheapest way to turn one list of sounds into the other, or none if they aren't alike.
pub fn distance(heard: [Sound], known: [Sound]) -> Int? {
  if heard.is_empty() or known.is_empty() { return none }
  limit = tolerance(min(heard.size, known.size))

  // `costs[i]` is the distance between what's been heard so far and `known[..i]`.
  var costs = List.filled(known.size + 1, 0)
  for i, sound in known { costs[i + 1] = costs[i] + sound.drop_cost }
  for next in heard {
    var diagonal = costs[0]
    costs[0] += next.drop_cost
    for i, sound in known {
      changed = diagonal + change_cost(next, sound)
      diagonal = costs[i + 1]
      costs[i + 1] = min(changed, min(diagonal + next.drop_cost, costs[i] + sound.drop_cost))
    }

    if costs.all(cost => cost > limit) { return none }
  }

  if costs[known.size] <= limit { costs[known.size] } else { none }
}
