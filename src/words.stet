// Which family of a fallback list sets each letter of a line, keeping its words whole if it can.
import unicode
import ./fallback { Fallback }
import ./letters { Letter, is_mark }
import ./lines { Line }

// `family` is a position in the list. There's none if no family draws the letter.
pub data Placed { letter: Letter, family: Int? }

fn is_in_words(letter: Letter) -> Bool {
  unicode.is_letter(letter.written.characters[0]) or is_mark(letter.written.characters[0])
}

// An invisible character between two letters ends a word, unless it's a non-joiner.
fn ends_word(gap: [Char]) -> Bool { gap.any(character => character != '\u{200c}') }

// The letters from `start` up to `end` are a longest stretch of those that words are made of, with
// nothing between them that ends one.
spec fn is_word(line: Line, start: Int, end: Int) -> Bool {
  0 <= start < end <= line.letters.size
    and (every at in start..end { is_in_words(line.letters[at]) })
    and (every at in start..end - 1 { not ends_word(line.gap_after(at)) })
    and (start == 0
      or not is_in_words(line.letters[start - 1])
      or ends_word(line.gap_after(start - 1)))
    and (end == line.letters.size
      or not is_in_words(line.letters[end])
      or ends_word(line.gap_after(end - 1)))
}

// The same, whatever invisible characters are between them.
spec fn is_chain(line: Line, start: Int, end: Int) -> Bool {
  0 <= start < end <= line.letters.size
    and (every at in start..end { is_in_words(line.letters[at]) })
    and (start == 0 or not is_in_words(line.letters[start - 1]))
    and (end == line.letters.size or not is_in_words(line.letters[end]))
}

// The letter has a family that draws it, unless there's none in the list.
pub spec fn Placed.is_sound(self, list: Fallback) -> Bool {
  if @family is some(at) {
    0 <= at < list.families.size and list.families[at].draws(@letter)
  } else {
    not list.draws(@letter)
  }
}

// The stretches of a line that each go to one family if they can, widest first. A chain is of words
// with only invisible characters between them, and a non-joiner divides a word into parts.
type Span = chain | word | word_part | letter

// The letter at `at` is in the same span as the one before it.
fn continues(span: Span, line: Line, at: Int) -> Bool {
  0 < at < line.letters.size
    and is_in_words(line.letters[at - 1])
    and is_in_words(line.letters[at])
    and match span {
      :chain => true
      :word => not ends_word(line.gap_after(at - 1))
      :word_part => line.gap_after(at - 1).is_empty()
      :letter => false
    }
}

spec fn start_of(span: Span, line: Line, at: Size) -> Size {
  claim result <= at
  claim not continues(span, line, result)
    and every inside in result + 1..at + 1 { continues(span, line, inside) }
  decreases at

  if continues(span, line, at) { start_of(span, line, at - 1) } else { at }
}

spec fn end_of(span: Span, line: Line, at: Size) -> Size {
  require at < line.letters.size
  claim at < result <= line.letters.size
  claim not continues(span, line, result)
    and every inside in at + 1..result { continues(span, line, inside) }
  decreases line.letters.size - at

  if continues(span, line, at + 1) { end_of(span, line, at + 1) } else { at + 1 }
}

// The first family tried that draws all of the span that has the letter at `at`.
spec fn taker(span: Span, list: Fallback, preferred: Int?, line: Line, at: Size) -> Int? {
  require at < line.letters.size

  list.first_tried(preferred, line.letters[start_of(span, line, at)..end_of(span, line, at)])
}

// The letter at `at` goes with the widest of its spans that any family draws all of.
spec fn due(list: Fallback, preferred: Int?, line: Line, at: Size) -> Int? {
  require at < line.letters.size

  taker(:chain, list, preferred, line, at)
    else taker(:word, list, preferred, line, at)
    else taker(:word_part, list, preferred, line, at)
    else list.first_tried(preferred, [line.letters[at]])
}

// `preferred` is the position of a family to try before the others.
pub fn place(list: Fallback, preferred: Int?, line: Line) -> List<Placed> {
  claim result.size == line.letters.size
  claim every at, placed in result { placed.letter == line.letters[at] and placed.is_sound(list) }
  claim every at, placed in result { placed.family == due(list, preferred, line, at) }

  // A word is never split between families if one in the list can draw all of it. Nor are words
  // that have only invisible characters between them.
  claim every start: Int, end: Int {
    if (is_word(line, start, end) or is_chain(line, start, end))
        and list.families.any(family => family.supports(line.letters[start..end])) {
      every at in start..end { result[at].family == result[start].family }
    }
  }

  var families: List<Int?> = List.filled(line.letters.size, none)
  fill(edit families, :chain, list, preferred, line)
  fill(edit families, :word, list, preferred, line)
  fill(edit families, :word_part, list, preferred, line)
  fill(edit families, :letter, list, preferred, line)
  List.filled_by(line.letters.size, at => Placed { letter: line.letters[at], family: families[at] })
}

// Gives each letter that has no family yet to the first tried that draws all of its span.
fn fill(edit families: List<Int?>, span: Span, list: Fallback, preferred: Int?, line: Line) {
  proved require families.size == line.letters.size
  claim families.size == line.letters.size
  claim every at, family in families {
    family == ((old families)[at] else taker(span, list, preferred, line, at))
  }

  var start: Size = 0
  while start < line.letters.size {
    invariant every at in start..families.size { families[at] == (old families)[at] }

    end = span_end(span, line, start)
    if families[start..end].has(none) {
      family = list.first_tried(preferred, line.letters[start..end])
      for at in start..end { families[at] = families[at] else family }
    }

    start = end
  }
}

fn span_end(span: Span, line: Line, start: Size) -> Size {
  proved require start < line.letters.size and not continues(span, line, start)
  claim start < result <= line.letters.size and not continues(span, line, result)
  claim every at in start..result {
    start_of(span, line, at) == start and end_of(span, line, at) == result
  }

  var end = start + 1
  while continues(span, line, end) { end += 1 }
  end
}
