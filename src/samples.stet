// Splits a customer's text into letters, each of which has to come from one font.
import unicode
import ./languages { Speller, max_spelling_size }
import ./letters { Letter, is_mark }

pub type SampleText = Text
  where not it.trim_prefix("\u{feff}").is_blank(), "can't be blank",
    not plain(it).replace("\n", "").has_controls(),
    "can't have a control character, apart from tabs and line breaks"

// Writes each line break as a line feed, and each tab as a space.
fn plain(text: Str) -> Text {
  characters = text.replace("\r\n", "\n").char_list().map(character => match character {
    '\u{b}' | '\u{c}' | '\r' | '\u{85}' | '\u{2028}' | '\u{2029}' => '\n'
    '\t' => ' '
    else => character
  })

  Text.from_chars(characters)
}

pub data Sample { lines: List<List<Letter>> }

// A line break needs no glyph, and a tab is set as a space.
pub fn Sample.of(text: Str, speller: Speller) -> Sample {
  claim every line in result.lines {
    every letter in line { speller.gives(letter) }
  }

  Sample { lines: plain(text).lines().map(line => split(line.char_list(), speller)) }
}

pub fn Sample.letters(self) -> List<Letter> { @lines.flatten() }

// For each character, whether a letter may begin with it. Graphemes keep together what has no
// marks, such as a flag or a Hangul syllable in jamo. They aren't enough, since Unicode lets some
// marks begin one, as Myanmar's vowel signs do.
fn letter_starts(line: [Char]) -> List<Bool> {
  claim result.size == line.size
  claim every at, may_start in result {
    if may_start { not is_mark(line[at]) }
  }

  var grapheme_starts = Set<Int>(), at = 0
  text = Text.from_chars(line)
  for grapheme in unicode.graphemes(text) {
    grapheme_starts.add(at)
    at += grapheme.char_count()
  }

  List.filled_by(line.size, index => grapheme_starts.has(index) and not is_mark(line[index]))
}

// The letter is the longest spelling that the language knows, such as Czech's ch, or else the
// shortest that there can be.
fn letter_end(line: [Char], starts: [Bool], start: Size, speller: Speller) -> Size {
  require start < line.size, starts.size == line.size
  claim start < result <= line.size
  claim result == line.size or starts[result]

  for end in reverse start + 1..min(start + max_spelling_size, line.size) + 1 {
    if (end == line.size or starts[end]) and speller.knows(line[start..end]) { return end }
  }

  var next = start + 1
  while next < line.size and not starts[next] { next += 1 }
  next
}

pub fn split(line: [Char], speller: Speller) -> List<Letter> {
  // Nothing is lost or changed, and no mark is parted from what comes before it.
  claim result.flat_map(letter => letter.written.characters) == line
  claim every at in 1..result.size { not is_mark(result[at].written.characters[0]) }
  claim every letter in result { speller.gives(letter) }

  starts = letter_starts(line)
  var found = List<Letter>(), start: Size = 0
  while start < line.size {
    invariant found.is_empty() or start == line.size or starts[start]

    end = letter_end(line, starts, start, speller)
    found.push(speller.letter(line[start..end]))
    start = end
  }

  found
}
