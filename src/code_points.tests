expect Range.read("U+e9") == Range { first: 0xE9, last: 0xE9 }
expect "{Range { first: 0x41, last: 0x1F600 }}" == "U+0041-1F600"

expect Range.read(each("", "U+", "0041", "U+110000", "U+42-41", "U+41-", "U+-41", "U+1-2-3"))
  is none

test "a range reads back from its text" (range: Range) { expect Range.read("{range}") == range }

type Small = Int where 0 <= it <= 20

test "a set has just the characters of its ranges" (ends: List<(Small, Small)>) {
  given = ends.map(((a, b)) => Range { first: min(a, b), last: max(a, b) })
  set = CharSet.of(given)
  for code in 0..=21 {
    expect set.has(Char(u8(code))) == given.any(range => range.first <= code <= range.last)
  }
}

test "ranges that touch are joined" {
  set = CharSet.of([Range { first: 5, last: 9 }, Range { first: 1, last: 4 }])
  expect set.ranges == [Range { first: 1, last: 9 }]
}
