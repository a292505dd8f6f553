import ./appearances { distinct }
import ./examples { e_acute, family, font, letter, name }
import ./letters { Letter }

fn nearest_to(letters: [Letter], catalog: [Family], listed: [Size] = []) -> Nearest? {
  other = Alphabet { tag: name("other"), letters: [letter("x"), letter("y"), letter("z")] }
  own = Alphabet { tag: name("own"), letters, is_kept_whole: true }
  job = Job { alphabets: [other, own], samples: [] }
  find(catalog, job, Survey.of(catalog, job), 1, listed)
}

test "a letter counts as it does in a check: in every style, by any spelling, and with its marks" {
  wanted = [letter("a"), letter("b"), e_acute(), letter("a\u{301}"), letter("\u{93f}")]
  catalog = [
    family("alder", [font("ab\u{e9}\u{93f}xyz"), font("axyz")]),
    family("birch", [font("a\u{301}"), font("a\u{301}")]),
    family("cedar", [font("\u{e9}\u{93f}"), font("e\u{301}\u{93f}", ["e\u{301}"])]),
  ]

  found = nearest_to(wanted, catalog, listed: [0, 1]) else panic("each family draws a letter")
  expect found.family == name("cedar")
  expect found.missing.characters == ["U+0061", "U+0062", "U+0301"]
}

type Position = Size where it < 5

fn characters_in(bits: u8) -> List<Char> {
  List
    .filled_by(4, at => at)
    .filter(at => ((bits >> at) & 1) == 1)
    .map(at => ['a', 'b', 'c', 'x'][at])
}

test "the nearest draws the most letters, and ties go by the list and then by name" (
  fonts: [u8; 5],
  picks: List<Position>,
) {
  names = ["elm", "birch", "alder", "damson", "cedar"]
  catalog =
    List.filled_by(5, at => family(names[at], [font(Text.from_chars(characters_in(fonts[at])))]))
  counts = fonts.map(bits => characters_in(bits & 0b111).size)
  by_name: List<Size> = [2, 1, 4, 3, 0]
  listed: List<Size> = distinct(picks.map(at => at))
  due = (listed + by_name).first_where(at => counts[at] > 0 and counts.all(n => n <= counts[at]))

  found = nearest_to([letter("a"), letter("b"), letter("c")], catalog, listed)
  expect found.map(one => one.family) == due.map(at => catalog[at].name)
}
