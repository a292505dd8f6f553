// Which family of a fallback list sets each letter of a line, keeping its words whole if it can.
import unicode
import ./fallback { Fallback }
import ./letters { Letter, is_mark }

// `family` is a position in the list. There's none if no family draws the letter.
pub data Placed { letter: Letter, family: Int? }

fn is_in_words(letter: Letter) -> Bool {
  unicode.is_letter(letter.written.characters[0]) or is_mark(letter.written.characters[0])
}

// The letters from `start` up to `end` are a longest stretch of those that words are made of.
spec fn is_word(line: [Letter], start: Int, end: Int) -> Bool {
  0 <= start < end <= line.size
    and (every at in start..end { is_in_words(line[at]) })
    and (start == 0 or not is_in_words(line[start - 1]))
    and (end == line.size or not is_in_words(line[end]))
}

// The letter has a family that draws it, unless there's none in the list.
pub spec fn Placed.is_sound(self, list: Fallback) -> Bool {
  if @family is some(at) {
    0 <= at < list.families.size and list.families[at].draws(@letter)
  } else {
    not list.draws(@letter)
  }
}

// `preferred` is the position of a family to try before the others.
pub fn place(list: Fallback, preferred: Int?, line: [Letter]) -> List<Placed> {
  claim result.size == line.size
  claim every at, placed in result { placed.letter == line[at] and placed.is_sound(list) }
  claim every at, letter in line {
    is_in_words(letter) or result[at].family == list.first_tried(preferred, [letter])
  }

  claim every start: Int, end: Int {
    if is_word(line, start, end) {
      every at in start..end {
        result[at].family
          == (list.first_tried(preferred, line[start..end])
            else list.first_tried(preferred, [line[at]]))
      }
    }
  }

  // A word is never split between families if one in the list can draw all of it.
  claim every start: Int, end: Int {
    if is_word(line, start, end)
        and list.families.any(family => family.supports(line[start..end])) {
      every at in start..end { result[at].family == result[start].family }
    }
  }

  var placed = List<Placed>()
  while placed.size < line.size {
    start = placed.size
    placed += place_together(list, preferred, line[start..piece_end(line, start)])
  }

  placed
}

// The piece is the rest of a word, or one letter outside any.
fn piece_end(line: [Letter], start: Size) -> Size {
  proved require start < line.size
  claim start < result <= line.size

  var end = start + 1
  if not is_in_words(line[start]) { return end }
  while end < line.size and is_in_words(line[end]) { end += 1 }
  end
}

fn place_together(list: Fallback, preferred: Int?, piece: [Letter]) -> List<Placed> {
  whole = list.first_tried(preferred, piece)
  piece.map(letter => Placed { letter, family: whole else list.first_tried(preferred, [letter]) })
}
