test "case, accents and apostrophes are dropped" {
  expect words("  Seán O’Brien-MÜLLER ") == ["sean", "obrien", "muller"]
  expect words("Nguyễn Thị Đào") == ["nguyen", "thi", "dao"]
  expect words("Keʻala Gal·la Kris\u{ad}tin") == ["keala", "galla", "kristin"]
}

test "letters that aren't a base and an accent are made plain too" {
  expect words("Łukasz Søren Þóra Weiß Işık İpek Ærø")
    == ["lukasz", "soren", "thora", "weiss", "isik", "ipek", "aero"]
}

test "other scripts keep their letters" {
  expect words("Ἀθηνᾶ Фёдор 王伟 प्रिया") == ["αθηνα", "федор", "王伟", "प्रिया"]
}

test "no combining accent changes a word" {
  for code in 0x300..=0x36f {
    accent = Char.of(u32(code)) else panic("that's a character")
    expect words("Jo{accent}se") == ["jose"]
  }
}

test "every accented letter of Europe and Vietnam can be typed in ASCII" {
  for (first, last) in [(0xc0, 0x17f), (0x218, 0x21b), (0x1e00, 0x1ef9)] {
    for code in first..=last {
      letter = Char.of(u32(code)) else panic("that's a character")
      if unicode.is_letter(letter) {
        expect words("a{letter}a") is [word] and word.is_ascii() and word.size > 2
      }
    }
  }
}
