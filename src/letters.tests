import ./code_points

fn attached(text: Str) -> List<Text> {
  Spelling.of(text.char_list()).attachments.map(pair => "{pair.base}{pair.mark}")
}

expect attached(each("e", "\u{e9}", "ch", "\u{301}", "\u{301}e")).is_empty()
expect attached("e\u{323}\u{302}") == ["e\u{323}", "e\u{302}"]
expect attached("i\u{301}j\u{301}") == ["i\u{301}", "j\u{301}"]

// Devanagari's vowel sign i takes up space, and Bengali has a joiner between ra and its virama.
expect attached("\u{915}\u{93f}") == ["\u{915}\u{93f}"]
expect attached("\u{9b0}\u{200d}\u{9cd}") == ["\u{9b0}\u{9cd}"]

fn is_lone(text: Str) -> Bool {
  Letter { written: Spelling.of(text.char_list()) }.is_lone_mark()
}

expect is_lone(each("\u{93f}", "\u{301}e", "\u{200d}\u{94d}"))
expect not is_lone(each("e", "\u{200d}", "\u{915}\u{93f}", "e\u{200d}\u{301}"))

// Otherwise a letter could need an attachment that no font is allowed to record.
test "a font's marks and a letter's marks are the same characters" {
  set_time_limit(120s)
  for code in 0..=0x10FFFF {
    character = Char.of(u32(code)) else continue
    expect is_mark(character) == code_points.marks.has(character)
  }
}

test "each variation selector is a mark, and no other mark goes without an attachment" {
  set_time_limit(120s)
  var unattached = List<Int>()
  for range in code_points.marks.ranges {
    for code in range.first..=range.last {
      mark = Char.of(u32(code)) else panic("a mark is a character")
      if attached("a{mark}").is_empty() { unattached.push(code) }
    }
  }

  expect unattached
    == [0x180B, 0x180C, 0x180D, 0x180F]
      + List.filled_by(16, at => 0xFE00 + at)
      + List.filled_by(240, at => 0xE0100 + at)
}

// A keycap's frame is attached to its digit, past the selector.
expect attached("1\u{fe0f}\u{20e3}") == ["1\u{20e3}"]
expect is_lone("\u{fe0f}") and not is_lone("\u{2764}\u{fe0f}")
