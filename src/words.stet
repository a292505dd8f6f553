// Which family of a fallback list sets each letter of a line, keeping its words whole if it can.
import unicode
import ./fallback { Fallback }
import ./letters { Letter, is_mark }

// `family` is a position in the list. There's none if no family draws the letter.
pub data Placed { letter: Letter, family: Int? }

fn is_in_words(letter: Letter) -> Bool {
  unicode.is_letter(letter.written.characters[0]) or is_mark(letter.written.characters[0])
}

// The letters from `start` up to `end` are a longest stretch of those that words are made of.
spec fn is_word(line: [Letter], start: Int, end: Int) -> Bool {
  0 <= start < end <= line.size
    and (every at in start..end { is_in_words(line[at]) })
    and (start == 0 or not is_in_words(line[start - 1]))
    and (end == line.size or not is_in_words(line[end]))
}

// The letter has a family that draws it, unless there's none in the list.
pub spec fn Placed.is_sound(self, list: Fallback) -> Bool {
  if @family is some(at) {
    0 <= at < list.families.size and list.families[at].draws(@letter)
  } else {
    not list.draws(@letter)
  }
}

// The stretches of a line that each go to one family if they can, widest first.
type Span = word | letter

// The letter at `at` is in the same span as the one before it.
fn continues(span: Span, line: [Letter], at: Int) -> Bool {
  0 < at < line.size and is_in_words(line[at - 1]) and is_in_words(line[at]) and span is :word
}

spec fn start_of(span: Span, line: [Letter], at: Int) -> Int {
  decreases at

  if continues(span, line, at) { start_of(span, line, at - 1) } else { at }
}

spec fn end_of(span: Span, line: [Letter], at: Int) -> Int {
  decreases line.size - at

  if continues(span, line, at + 1) { end_of(span, line, at + 1) } else { at + 1 }
}

// The first family tried that draws all of the span that has the letter at `at`.
spec fn taker(span: Span, list: Fallback, preferred: Int?, line: [Letter], at: Size) -> Int? {
  require at < line.size

  list.first_tried(preferred, line[start_of(span, line, at)..end_of(span, line, at)])
}

// The letter at `at` goes with its word, if any family draws all of that, and otherwise by itself.
spec fn due(list: Fallback, preferred: Int?, line: [Letter], at: Size) -> Int? {
  require at < line.size

  taker(:word, list, preferred, line, at) else list.first_tried(preferred, [line[at]])
}

// `preferred` is the position of a family to try before the others.
pub fn place(list: Fallback, preferred: Int?, line: [Letter]) -> List<Placed> {
  claim result.size == line.size
  claim every at, placed in result { placed.letter == line[at] and placed.is_sound(list) }
  claim every at, placed in result { placed.family == due(list, preferred, line, at) }

  // A word is never split between families if one in the list can draw all of it.
  claim every start: Int, end: Int {
    if is_word(line, start, end)
        and list.families.any(family => family.supports(line[start..end])) {
      every at in start..end { result[at].family == result[start].family }
    }
  }

  var families: List<Int?> = List.filled(line.size, none)
  for span in Span.all { fill(edit families, span, list, preferred, line) }
  List.filled_by(line.size, at => Placed { letter: line[at], family: families[at] })
}

// Gives each letter that has no family yet to the first tried that draws all of its span.
fn fill(edit families: List<Int?>, span: Span, list: Fallback, preferred: Int?, line: [Letter]) {
  proved require families.size == line.size
  claim families.size == line.size
  claim every at, family in families {
    family == ((old families)[at] else taker(span, list, preferred, line, at))
  }

  var start: Size = 0
  while start < line.size {
    var end = start + 1
    while continues(span, line, end) { end += 1 }
    if families[start..end].has(none) {
      family = list.first_tried(preferred, line[start..end])
      for at in start..end { families[at] = families[at] else family }
    }

    start = end
  }
}
