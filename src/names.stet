// Reduces a name, or what someone typed for it, to the plain words that are compared.
import text_search
import unicode

// Returns the words in lower case, without accents or apostrophes. Other punctuation separates
// words.
pub fn words(name: Str) -> List<Text> {
  var plain = ""
  for char in folded(name).chars {
    match char {
      'þ' => plain.add("th")
      'ẜ' | 'ẝ' => plain.push('s')
      'ẟ' => plain.push('d')
      _ if is_ignored(char) => {}
      _ if is_part_of_word(char) => plain.push_char(char)
      else => plain.push(' ')
    }
  }

  plain.words().map(word => "{word}")
}

// Free-standing accents have to go first, since NFKD turns most of them into a space and a mark.
fn folded(name: Str) -> Text {
  var kept = ""
  for char in name.chars {
    if not is_free_standing_accent(char) { kept.push_char(char) }
  }

  unicode.fold_full(text_search.fold(unicode.nfkd(kept)))
}

// Unicode files most of them as modifier symbols. The rest are overlines, a Greek subscript and
// Arabic vowel signs.
fn is_free_standing_accent(char: Char) -> Bool {
  unicode.category(char) is :modifier_symbol
    or char is '~' | '‗' | '‾' | '\u{fe49}'..='\u{fe4c}'
    or char is '\u{37a}' | '\u{fc5e}'..='\u{fc63}' | '\u{fe70}'..='\u{fe7f}'
}

fn is_ignored(char: Char) -> Bool {
  is_like_apostrophe(char) or is_rare_accent(char) or unicode.is_default_ignorable(char)
}

// The range has the apostrophe-like letters, such as the Hawaiian ʻokina.
fn is_like_apostrophe(char: Char) -> Bool {
  char is '\'' | '‘' | '’' | '‛' | '·' | '\u{2b9}'..='\u{2ff}'
}

// These are the combining accents that `text_search.fold` leaves in.
fn is_rare_accent(char: Char) -> Bool {
  char is '\u{483}'..='\u{489}' | '\u{1ab0}'..='\u{1aff}' | '\u{1dc0}'..='\u{1dff}'
    or char is '\u{20d0}'..='\u{20ff}' | '\u{fe20}'..='\u{fe2f}'
}

// The marks that are left after folding belong to the spelling, as Hindi's vowel signs do.
fn is_part_of_word(char: Char) -> Bool {
  unicode.is_letter(char)
    or unicode.is_digit(char)
    or unicode.category(char) is :nonspacing_mark | :spacing_mark
}
