import ./examples { e_acute, letter }

fn language(letters: RequiredLetters, equivalents: List<Equivalents> = []) -> Language {
  Language { name: "Test", letters, equivalents }
}

test "a required letter has its equivalents, wherever it comes among them" {
  groups: List<Equivalents> = [["e\u{301}", "\u{e9}"], ["ij", "\u{133}"]]
  expect language(["a", "\u{e9}"], groups).required() == [letter("a"), e_acute()]
}

expect language(["\u{e9}"]).required()[0].equivalents.is_empty()
expect language(["a", "b", "a"]).flaw() == :repeated_letter
expect language(["a"], [["a", "b"], ["b", "c"]]).flaw() == :repeated_equivalent
expect language(["a", "b"], [["a", "b"]]).flaw() is none
