import ./examples { e_acute, family, font, letter }

test "a base from one family and a mark from another don't make a letter" {
  list = Fallback { families: [family("alder", [font("e")]), family("birch", [font("\u{301}")])] }
  wanted = [letter("e"), letter("e\u{301}"), letter("e\u{301}")]
  expect not list.covers(wanted)
  expect list.uncovered(wanted) == Uncovered { letters: [['e', '\u{301}']], characters: [] }
}

test "an accented letter goes whole to a later family, though the first has its base" {
  birch = family("birch", [font("e\u{301}", ["e\u{301}"])])
  list = Fallback { families: [family("alder", [font("e")]), birch] }
  expect list.family_for(letter("e")) == 0 and list.family_for(e_acute()) == 1
}

test "one family's regular and another's bold don't make a letter" {
  list = Fallback {
    families: [family("alder", [font("ax"), font("x")]), family("birch", [font("x"), font("ax")])],
  }

  expect list.uncovered([letter("z"), letter("x"), letter("a"), letter("z")]).characters
    == ['z', 'a']
}
