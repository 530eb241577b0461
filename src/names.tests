test "case, accents and apostrophes are dropped" {
  expect words("  Seán O’Brien-MÜLLER ") == ["sean", "obrien", "muller"]
  expect words("Nguyễn Thị Đào") == ["nguyen", "thi", "dao"]
  expect words("Keʻala Gal·la Kris\u{ad}tin") == ["keala", "galla", "kristin"]
}

test "letters that aren't a base and an accent are made plain too" {
  expect words("Łukasz Søren Þóra Weiß Işık İpek Ærø")
    == ["lukasz", "soren", "thora", "weiss", "isik", "ipek", "aero"]
}

test "other scripts keep their letters" {
  expect words("Ἀθηνᾶ Фёдор 王伟 प्रिया") == ["αθηνα", "федор", "王伟", "प्रिया"]
  expect words("ゴトウ") != words("コトウ") and words("ป้อม") != words("ปอม")
}

// These are Unicode's blocks of combining diacritical marks, and the Cyrillic ones.
test "no combining accent changes a word" {
  (first, last) = each(
    (0x300, 0x36f),
    (0x483, 0x489),
    (0x1ab0, 0x1add),
    (0x1dc0, 0x1dff),
    (0x20d0, 0x20f0),
    (0xfe20, 0xfe2f),
  )
  for code in first..=last {
    accent = Char.of(u32(code)) else panic("that's a character")
    expect words("Jo{accent}se") == ["jose"]
  }
}

test "whatever a keyboard gives for an apostrophe or a lone accent is dropped" {
  for mark in "'`´‘’‛′ʼʹ＇\u{ff40}¨^~¯¸˘˙˚˛˜\u{02dd}ˇ΄".chars {
    expect words("O{mark}Neill") == ["oneill"]
    expect words("{mark}Ana{mark} {mark}Li") == ["ana", "li"]
  }
}

// Unicode spells a free-standing accent as a space with marks on it.
test "no free-standing accent splits a word" {
  for code in 0..=0xffff {
    char = Char.of(u32(code)) else continue
    if unicode.nfkd("{char}").char_list() is [' ', _, ..] { expect words("Jo{char}se") == ["jose"] }
  }
}

test "spaces and other punctuation still separate words" {
  for mark in " \u{a0}\u{3000}-–_.,/(".chars { expect words("Ana{mark}Li") == ["ana", "li"] }
}

test "every accented letter of Europe and Vietnam can be typed in ASCII" {
  for (first, last) in [(0xc0, 0x17f), (0x218, 0x21b), (0x1e00, 0x1ef9)] {
    for code in first..=last {
      letter = Char.of(u32(code)) else panic("that's a character")
      if unicode.is_letter(letter) {
        expect words("a{letter}a") is [word] and word.is_ascii() and word.size > 2
      }
    }
  }
}
