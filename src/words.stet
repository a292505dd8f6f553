// Which family of a fallback list sets each letter of a line, keeping its words whole if it can.
import unicode
import ./fallback { Fallback }
import ./letters { Letter, is_mark }

// `family` is a position in the list. There's none if no family draws the letter.
pub data Placed { letter: Letter, family: Int? }

fn is_in_words(letter: Letter) -> Bool {
  unicode.is_letter(letter.written.characters[0]) or is_mark(letter.written.characters[0])
}

// The letters from `start` up to `end` are a longest stretch of those that words are made of.
spec fn is_word(line: [Letter], start: Int, end: Int) -> Bool {
  0 <= start < end <= line.size
    and (every at in start..end { is_in_words(line[at]) })
    and (start == 0 or not is_in_words(line[start - 1]))
    and (end == line.size or not is_in_words(line[end]))
}

// The letter has a family that draws it, unless there's none in the list.
pub spec fn Placed.is_sound(self, list: Fallback) -> Bool {
  if @family is some(at) {
    0 <= at < list.families.size and list.families[at].draws(@letter)
  } else {
    not list.draws(@letter)
  }
}

// The letter at `at` goes with its word, if any family draws all of that, and otherwise by itself.
spec fn is_due(family: Int?, list: Fallback, preferred: Int?, line: [Letter], at: Size) -> Bool {
  require at < line.size

  alone = list.first_tried(preferred, [line[at]])
  if not is_in_words(line[at]) { return family == alone }
  every start: Int, end: Int {
    if is_word(line, start, end) and start <= at < end {
      family == (list.first_tried(preferred, line[start..end]) else alone)
    }
  }
}

// `preferred` is the position of a family to try before the others.
pub fn place(list: Fallback, preferred: Int?, line: [Letter]) -> List<Placed> {
  claim result.size == line.size
  claim every at, placed in result { placed.letter == line[at] and placed.is_sound(list) }
  claim every at, placed in result { is_due(placed.family, list, preferred, line, at) }

  // A word is never split between families if one in the list can draw all of it.
  claim every start: Int, end: Int {
    if is_word(line, start, end)
        and list.families.any(family => family.supports(line[start..end])) {
      every at in start..end { result[at].family == result[start].family }
    }
  }

  var placed = List<Placed>()
  while placed.size < line.size {
    invariant placed.size <= line.size and not is_inside_word(line, placed.size)
    invariant every at, done in placed { done.letter == line[at] and done.is_sound(list) }
    invariant every at, done in placed { is_due(done.family, list, preferred, line, at) }

    placed += place_next(list, preferred, line, placed.size)
  }

  placed
}

spec fn is_inside_word(line: [Letter], at: Int) -> Bool {
  0 < at < line.size and is_in_words(line[at - 1]) and is_in_words(line[at])
}

// Places the word that begins at `start`, or the one letter there if it's outside any.
fn place_next(list: Fallback, preferred: Int?, line: [Letter], start: Size) -> List<Placed> {
  proved require start < line.size and not is_inside_word(line, start)
  claim 1 <= result.size <= line.size - start and not is_inside_word(line, start + result.size)
  claim every at, placed in result { placed.letter == line[start + at] and placed.is_sound(list) }
  claim every at, placed in result { is_due(placed.family, list, preferred, line, start + at) }

  piece = line[start..piece_end(line, start)]
  whole = list.first_tried(preferred, piece)
  piece.map(letter => Placed { letter, family: whole else list.first_tried(preferred, [letter]) })
}

fn piece_end(line: [Letter], start: Size) -> Size {
  proved require start < line.size and not is_inside_word(line, start)
  claim if is_in_words(line[start]) { is_word(line, start, result) } else { result == start + 1 }

  var end = start + 1
  if not is_in_words(line[start]) { return end }
  while end < line.size and is_in_words(line[end]) { end += 1 }
  end
}
