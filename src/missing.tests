import ./examples { e_acute, family, font, letter }

fn missing_text(faces: [Font], wanted: [Letter]) -> Text {
  Text.from_chars(in_family(family("alder", faces), wanted).characters)
}

fn plain(text: Str) -> List<Letter> { text.char_list().map(character => letter("{character}")) }

test "a missing character is reported once, in the order of the text, whichever style lacks it" {
  expect missing_text([font("zm"), font("am")], plain("zmyazya")) == "zya"
}

test "code points are reported as they were written" {
  expect missing_text([font("e")], [e_acute()]) == "\u{e9}"
  expect missing_text([font("\u{e9}e")], [letter("e\u{301}")]) == "\u{301}"
  expect missing_text([font("\u{c5}")], plain("\u{212b}\u{1f600}")) == "\u{212b}\u{1f600}"
}

test "a letter that's drawn by an equivalent lacks nothing" {
  expect missing_text([font("e\u{301}", ["e\u{301}"])], [e_acute()]) == ""
}

test "a mark that's there but can't be attached is a missing attachment" {
  wanted = [letter("x\u{301}"), letter("x\u{301}")]
  expect in_family(family("alder", [font("x\u{301}")]), wanted)
    == Missing { characters: [], attachments: [Attachment { base: 'x', mark: '\u{301}' }] }
}

test "missing attachments are in the order of the text, whichever style lacks them" {
  regular = font("ax\u{301}\u{323}", ["x\u{323}"])
  bold = font("ax\u{301}\u{323}", ["x\u{301}", "a\u{301}"])
  wanted = [letter("x\u{323}\u{301}"), letter("a\u{301}"), letter("x\u{301}")]
  found = in_family(family("alder", [regular, bold]), wanted).attachments
  expect found.map(pair => "{pair.base}{pair.mark}") == ["x\u{323}", "x\u{301}", "a\u{301}"]
}
