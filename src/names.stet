// Reduces a name, or what someone typed for it, to the plain words that are compared.
import text_search
import unicode

// Returns the words in lower case, without accents or apostrophes. Other punctuation separates
// words.
pub fn words(name: Str) -> List<Text> {
  var plain = ""
  for char in folded(name).chars {
    if is_ignored(char) { continue }
    if plain_letters.get(char) is some(letters) {
      plain.add(letters)
    } else {
      plain.push_char(if is_part_of_word(char) { char } else { ' ' })
    }
  }

  plain.words().map(word => "{word}")
}

// Unicode can't split a hook or a stroke from its letter, and `text_search.fold` only knows the
// common ones. Each group is a plain spelling, and then the other letters that it stands for.
const letter_groups = """
  a:ᶏ b:ᵬᶀꞗ c:ɕꞓꞔ d:ẟȡᵭᶁᶑꟈ e:ᶒⱸꬴɚᶕᶓ f:ᵮᶂꞙ g:ᶃꞡ h:ɦⱨꞕ i:ᶖ j:ʝ k:ᶄⱪꝁꝃꝅꞣ l:ȴɫɬɭᶅⱡꝉꞎꬷꬸꬹ
  m:ɱᵯᶆꬺ n:ȵɳᵰᶇꞑꞥꬻꬼ o:ⱺꝋꝍᶗꬿ p:ᵱᵽᶈꝑꝓꝕ q:ʠꝗꝙ r:ɼɽɾᵲᵳᶉꞧꭉ s:ẜẝȿʂᵴᶊꞩꟊꟍʆᶋᶘ t:ƫȶᵵ th:þꝥꝧ
  u:ᶙꞹꭎꭒ v:ᶌⱱⱴꝟ w:ⱳ x:ᶍꭖꭗꭘꭙ y:ỿꭚ z:ɀʐʑᵶᶎⱬƺʓᶚ
  г:ғҕӷӻ ж:җ з:ҙ й:ҋ к:қҝҟӄ л:ӆԓԡԯ м:ӎ н:ңӈӊԣԩ о:ө п:ҧԥ р:ҏ с:ҫ т:ҭꚋ у:үұ х:ҳӽӿ ч:ҷҹ ы:ꙑ һ:ԧ
  """

const plain_letters: Map<Char, Text> = read_letter_groups()

fn read_letter_groups() -> Map<Char, Text> {
  var by_letter = Map<Char, Text>()
  for group in letter_groups.words() {
    (plain, some(letters)) = group.cut(':') else panic("a group has a colon")
    for letter in letters.chars { by_letter[letter] = plain }
  }

  by_letter
}

// Free-standing accents have to go first, since NFKD turns most of them into a space and a mark.
fn folded(name: Str) -> Text {
  var kept = ""
  for char in name.chars {
    if not is_free_standing_accent(char) { kept.push_char(char) }
  }

  unicode.fold_full(text_search.fold(unicode.nfkd(kept)))
}

// Unicode files most of them as modifier symbols. The rest are overlines, a Greek subscript and
// Arabic vowel signs.
fn is_free_standing_accent(char: Char) -> Bool {
  unicode.category(char) is :modifier_symbol
    or char is '~' | '‗' | '‾' | '\u{fe49}'..='\u{fe4c}'
    or char is '\u{37a}' | '\u{fc5e}'..='\u{fc63}' | '\u{fe70}'..='\u{fe7f}'
}

fn is_ignored(char: Char) -> Bool {
  is_like_apostrophe(char) or is_optional_mark(char) or unicode.is_default_ignorable(char)
}

// The range has the apostrophe-like letters, such as the Hawaiian ʻokina. After it come those of
// Armenian, Hebrew and N'Ko, and the saltillo.
fn is_like_apostrophe(char: Char) -> Bool {
  char is '\'' | '‘' | '’' | '‚' | '‛' | '·' | '\u{2b9}'..='\u{2ff}'
    or char is '\u{55a}' | '\u{5f3}' | '\u{7f4}' | '\u{7f5}' | '\u{a78c}'
}

// The accents that any script may use are `inherited`, but so are the voicing marks of Japanese.
fn is_optional_mark(char: Char) -> Bool {
  if unicode.category(char) is not :nonspacing_mark | :enclosing_mark { return false }
  match unicode.script(char) {
    :inherited => char is not '\u{3099}' | '\u{309a}'
    :cyrillic | :hebrew | :arabic | :syriac => true
    else => is_nukta(char)
  }
}

// The dot that India's scripts put by a letter for a borrowed sound, and that's often left out.
fn is_nukta(char: Char) -> Bool {
  char is '\u{93c}' | '\u{9bc}' | '\u{a3c}' | '\u{abc}' | '\u{afd}'..='\u{aff}'
    or char is '\u{b3c}' | '\u{c3c}' | '\u{cbc}' | '\u{1c37}'
}

// The marks that are left after folding belong to the spelling, as Hindi's vowel signs do.
fn is_part_of_word(char: Char) -> Bool {
  unicode.is_letter(char)
    or unicode.is_digit(char)
    or unicode.category(char) is :nonspacing_mark | :spacing_mark
}
