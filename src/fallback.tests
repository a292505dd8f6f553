import ./examples { e_acute, family, font, in_sample, letter, name }

test "a base from one family and a mark from another don't make a letter" {
  list = Fallback { families: [family("alder", [font("e")]), family("birch", [font("\u{301}")])] }
  wanted = [letter("e"), letter("e\u{301}"), letter("e\u{301}")]
  expect not list.covers(wanted)
  expect list.uncovered(in_sample(wanted))
    == Uncovered { letters: [['e', '\u{301}']], characters: [] }
}

test "an accented letter goes whole to a later family, though the first has its base" {
  birch = family("birch", [font("e\u{301}", ["e\u{301}"])])
  list = Fallback { families: [family("alder", [font("e")]), birch] }
  expect list.family_for(letter("e")) == 0 and list.family_for(e_acute()) == 1
}

test "one family's regular and another's bold don't make a letter" {
  list = Fallback {
    families: [family("alder", [font("ax"), font("x")]), family("birch", [font("x"), font("ax")])],
  }

  expect list.uncovered(in_sample([letter("z"), letter("x"), letter("a"), letter("z")])).characters
    == ['z', 'a']
}

test "a lone mark may be drawn for one language and for a sample, and not for another language" {
  sign = letter("\u{93f}")
  hindi = Alphabet { tag: name("hi"), letters: [letter("क"), sign] }
  marathi = Alphabet { tag: name("mr"), letters: [letter("ळ"), sign] }
  list = Fallback { families: [family("alder", [font("ळ")]), family("birch", [font("क\u{93f}")])] }
  expect list.undrawn_in(hindi).is_empty() and list.undrawn_in(marathi) == [sign]
  expect list.uncovered(Job { ..in_sample([sign]), alphabets: [hindi] }).letters.is_empty()
  expect list.uncovered(Job { ..in_sample([sign]), alphabets: [hindi, marathi] })
    == Uncovered { letters: [['\u{93f}']], characters: [] }
}
