import ./examples { e_acute, family, font, letter, name }

test "a letter is drawn by any one whole spelling" {
  expect font("\u{e9}").draws(e_acute())
  expect font("e\u{301}", ["e\u{301}"]).draws(e_acute())
  expect not font("e").draws(e_acute())
}

test "having a letter and a mark isn't enough, if the mark is only attached to another" {
  expect not font("ae\u{301}", ["a\u{301}"]).draws(e_acute())
}

test "each style may use a spelling of its own" {
  expect family("alder", [font("\u{e9}"), font("e\u{301}", ["e\u{301}"])]).supports([e_acute()])
}

test "one style that lacks a letter is enough to lose the language" {
  alder = family("alder", [font("ab"), font("a")])
  expect alder.supports([letter("a")]) and not alder.supports([letter("a"), letter("b")])
}

test "a style that the family lacks supports nothing" {
  recorded = Map.of_pairs([(name("regular"), font("a"))])
  alder = Family.in_styles(name("alder"), [name("regular"), name("bold")], recorded)
  expect not alder.supports([letter("a")]) and alder.missing_styles() == [name("bold")]
}
