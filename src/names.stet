// Reduces a name, or what someone typed for it, to the plain words that are compared.
import text_search
import unicode

// Returns the words in lower case, without accents or apostrophes. Other punctuation separates
// words.
pub fn words(name: Str) -> List<Text> {
  var plain = ""
  for char in unicode.fold_full(text_search.fold(unicode.nfkd(name))).chars {
    match char {
      'þ' => plain.add("th")
      'ẜ' | 'ẝ' => plain.push('s')
      'ẟ' => plain.push('d')
      _ if is_ignored(char) => {}
      _ if is_part_of_word(char) => plain.push_char(char)
      else => plain.push(' ')
    }
  }

  plain.words().map(word => "{word}")
}

// The range has the apostrophe-like letters, such as the Hawaiian ʻokina, and free-standing
// accents.
fn is_ignored(char: Char) -> Bool {
  char is '\'' | '`' | '‘' | '’' | '·' | '\u{2b9}'..='\u{2ff}' or unicode.is_default_ignorable(char)
}

// The marks that are left after folding belong to the spelling, as Hindi's vowel signs do.
fn is_part_of_word(char: Char) -> Bool {
  unicode.is_letter(char)
    or unicode.is_digit(char)
    or unicode.category(char) is :nonspacing_mark | :spacing_mark
}
