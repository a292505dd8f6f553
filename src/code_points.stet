// Code points and sets of them, written as CSS's unicode-range does: U+00E9, or U+0041-005A.
import unicode

pub type Number = Int where 0 <= it <= 0x10FFFF

pub data Range { first: Number, last: Number } where first <= last

pub fn Range.has(self, code: Int) -> Bool { @first <= code <= @last }

fn digits(code: Int) -> Text { code.hex(4).upper_ascii() }

pub fn label(character: Char) -> Text { "U+{digits(Int(character))}" }

pub spec fn are_labels(texts: [Text], characters: [Char]) -> Bool {
  texts.size == characters.size
    and every at, character in characters { texts[at] == label(character) }
}

pub fn labels(characters: [Char]) -> List<Text> {
  claim are_labels(result, characters)

  characters.map(character => label(character))
}

fn read_digits(text: Str) -> Number? {
  if text.size > 6 { return none }
  Number.of(Int(try text.parse_digits(16)))
}

pub Range is Shown {
  fn text(self) -> Text {
    if @first == @last { "U+{digits(@first)}" } else { "U+{digits(@first)}-{digits(@last)}" }
  }
}

pub Range is FromText {
  misfit = "must be a code point such as U+00E9, or a range such as U+0041-005A"

  fn read(text: Str) -> Range? {
    (start, end) = (try text.strip_prefix("U+")).cut('-')
    first = try read_digits(start)
    last = try read_digits(end else start)
    if first <= last { Range { first, last } } else { none }
  }
}

pub type CharSet { pub readonly ranges: List<Range> }
  // The ranges are in order, and no two of them touch.
  claim every j in 0..@ranges.size {
    every i in 0..j { @ranges[i].last + 1 < @ranges[j].first }
  }

pub fn CharSet.empty() -> CharSet { CharSet { ranges: [] } }

pub spec fn is_among(code: Int, ranges: [Range]) -> Bool {
  any range in ranges { range.first <= code <= range.last }
}

// The ranges may overlap, and come in any order.
pub fn CharSet.of(given: [Range]) -> CharSet {
  claim every code: Int { is_among(code, result.ranges) == is_among(code, given) }

  var ranges = List<Range>()
  sorted = given.sorted_by(each_range => each_range.first)
  for at, range in sorted {
    invariant every code: Int { is_among(code, ranges) == is_among(code, sorted[..at]) }
    invariant if ranges.last() is some(top) {
      every later in sorted[at..] { top.first <= later.first }
    }

    if ranges.last() is some(top) and range.first <= top.last + 1 {
      ranges[ranges.size - 1] = Range { first: top.first, last: max(top.last, range.last) }
    } else {
      ranges.push(range)
    }
  }

  CharSet { ranges }
}

// Returns the range that has `code`, or else the next one above it.
fn CharSet.range_from(self, code: Int) -> Range? {
  @ranges.get(@ranges.partition_point(range => range.last < code))
}

pub fn CharSet.has(self, character: Char) -> Bool {
  claim result == is_among(Int(character), @ranges)

  @range_from(Int(character)) is some(range) and range.has(Int(character))
}

pub fn CharSet.has_all(self, other: CharSet) -> Bool {
  other.ranges.all(wanted => {
    @range_from(wanted.first) is some(range) and range.has(wanted.first) and range.has(wanted.last)
  })
}

pub fn CharSet.has_any(self, other: CharSet) -> Bool {
  other.ranges.any(
    wanted => @range_from(wanted.first) is some(range) and range.first <= wanted.last
  )
}

pub CharSet is StandIn {
  fn stand_in(self) -> List<Range> { @ranges }
  fn from_stand_in(take ranges: List<Range>) -> CharSet? { CharSet.of(ranges) }
}

// The combining marks, which are Unicode's general category M.
pub const marks: CharSet = in_category("M")

fn in_category(name: Str) -> CharSet {
  ends = unicode.category_ranges(name) else panic("Unicode has no such category")
  CharSet.of(ends.chunks(2).map(pair => Range { first: pair[0], last: pair[1] }))
}
