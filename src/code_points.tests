expect Range.read("U+e9") == Range { first: 0xE9, last: 0xE9 }
expect "{Range { first: 0x41, last: 0x1F600 }}" == "U+0041-1F600"

expect Range.read(each("", "U+", "0041", "U+110000", "U+42-41", "U+41-", "U+-41", "U+1-2-3"))
  is none

expect label('\u{e9}') == "U+00E9" and label('\u{1f600}') == "U+1F600"

test "a range reads back from its text" (range: Range) { expect Range.read("{range}") == range }

type Small = Int where 0 <= it <= 20

fn ranges_between(ends: [(Small, Small)]) -> List<Range> {
  ends.map(((a, b)) => Range { first: min(a, b), last: max(a, b) })
}

test "a set has just the characters of its ranges" (ends: List<(Small, Small)>) {
  given = ranges_between(ends)
  set = CharSet.of(given)
  for code in 0..=21 {
    expect set.has(Char(u8(code))) == given.any(range => range.first <= code <= range.last)
  }
}

test "sets compare as their characters do" (a: List<(Small, Small)>, b: List<(Small, Small)>) {
  (ours, theirs) = (CharSet.of(ranges_between(a)), CharSet.of(ranges_between(b)))
  members = List.filled_by(21, code => Char(u8(code))).filter(character => theirs.has(character))
  expect ours.has_all(theirs) == members.all(character => ours.has(character))
  expect ours.has_any(theirs) == members.any(character => ours.has(character))
}

expect marks.has(each('\u{301}', '\u{93e}', '\u{20dd}')) and not marks.has(each('e', '\u{b4}'))

test "ranges that touch are joined" {
  set = CharSet.of([Range { first: 5, last: 9 }, Range { first: 1, last: 4 }])
  expect set.ranges == [Range { first: 1, last: 9 }]
}

// The claims about replies all call `label`, and take it on trust.
test "every character's label is its own code point, in four to six capital hex digits" {
  set_time_limit(120s)
  for code in 0..=0x10FFFF {
    character = Char.of(u32(code)) else continue
    text = label(character)
    digits_needed = if code <= 0xFFFF { 4 } else if code <= 0xFFFFF { 5 } else { 6 }
    expect text.starts_with("U+") and text.size == 2 + digits_needed
    expect text[2..].bytes.all(digit => digit is '0'..='9' | 'A'..='F')
      and text[2..].parse_digits(16) == u64(code)
  }
}
