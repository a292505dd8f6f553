// Splits a customer's text into letters, each of which has to come from one font.
import unicode
import ./languages { Speller, max_spelling_size }
import ./letters { Letter, is_base, is_mark }
import ./lines { Line, is_line_break, visible, without_invisible }
import ./names { Name }

pub type SampleText = Text
  where not Text.from_chars(without_invisible(it.char_list())).is_blank(), "can't be blank",
    not plain(it).replace("\n", "").has_controls(),
    "can't have a control character, apart from tabs and line breaks"

// A carriage return and the line feed after it are one break.
spec fn would_merge(front: [Char], back: [Char]) -> Bool {
  front.last() == '\r' and back.first() == '\n'
}

spec fn as_plain(characters: [Char]) -> [Char] {
  last = characters.last() else return []
  before = characters[..characters.size - 1]
  if would_merge(before, [last]) { return as_plain(before) }
  as_plain(before) + [if is_line_break([last]) { '\n' } else if last == '\t' { ' ' } else { last }]
}

// Writes each line break as a line feed, and each tab as a space.
fn plain(text: Str) -> Text {
  claim utf8_chars(result) == as_plain(text.chars.remaining()).map(character => Int(character))

  given = text.char_list()
  var characters = List<Char>()
  for at, character in given {
    invariant characters == as_plain(given[..at])

    if character == '\n' and at > 0 and given[at - 1] == '\r' { continue }
    characters.push(match character {
      '\u{b}' | '\u{c}' | '\r' | '\u{85}' | '\u{2028}' | '\u{2029}' => '\n'
      '\t' => ' '
      else => character
    })
  }

  Text.from_chars(characters)
}

pub data Sample { lines: List<Line>, language: Name? = none }

spec fn has_each_base(characters: [Char]) -> Bool {
  every at, character in characters {
    if is_mark(character) { letters.last_base(characters[..at]) is not none }
  }
}

// Each mark is in the same letter as its base. Only at the start of a line can it have none.
spec fn keeps_marks(line: [Letter]) -> Bool {
  every at in 1..line.size { has_each_base(line[at].written.characters) }
}

// It has each line of the text, with all of its characters, and no mark is parted from its base.
pub spec fn Sample.spells(self, text: Str) -> Bool {
  opaque

  (every line in @lines { keeps_marks(line.letters) }) and any written: Text {
    utf8_chars(written) == as_plain(text.chars.remaining()).map(character => Int(character))
      and @lines.size == written.lines().size
      and every at, line in written.lines() { @lines[at].characters() == line.chars.remaining() }
  }
}

// A line break needs no glyph, and a tab is set as a space.
pub fn Sample.of(text: Str, speller: Speller, language: Name? = none) -> Sample {
  claim result.spells(text) and result.language == language
  claim every line in result.lines {
    every letter in line.letters { speller.gives(letter) }
  }

  Sample { lines: plain(text).lines().map(line => read_line(line.char_list(), speller)), language }
}

// The letters are found as if the invisible characters weren't there.
fn read_line(characters: [Char], speller: Speller) -> Line {
  claim result.characters() == characters
  claim result.letters == split(without_invisible(characters), speller)

  Line.of(characters, split(without_invisible(characters), speller))
}

// `text` is `front`, one line break of some kind, and then `back`.
spec fn breaks_between(text: [Char], front: [Char], kind: [Char], back: [Char]) -> Bool {
  text == front + kind + back
    and is_line_break(kind)
    and not would_merge(front, kind)
    and not would_merge(kind, back)
}

// A check or a recommendation sees nothing of a sample's text but the Sample.
pub proof fn any_line_break_will_do(
  a: Str,
  b: Str,
  front: [Char],
  in_a: [Char],
  in_b: [Char],
  back: [Char],
  speller: Speller,
  language: Name?,
) {
  require breaks_between(a.chars.remaining(), front, in_a, back)
  require breaks_between(b.chars.remaining(), front, in_b, back)
  claim Sample.of(a, speller, language) == Sample.of(b, speller, language)

  is_one_line_feed(front, in_a, back)
  is_one_line_feed(front, in_b, back)
  utf8_back(plain(a), plain(b))
}

// A check, and the choice of a fallback list, go by a sample's letters.
pub proof fn invisible_characters_change_no_letter(
  a: Str,
  b: Str,
  speller: Speller,
  language: Name?,
) {
  require plain(a).lines().map(line => visible(line.chars.remaining()))
    == plain(b).lines().map(line => visible(line.chars.remaining()))
  claim Sample.of(a, speller, language).letters() == Sample.of(b, speller, language).letters()
}

proof fn is_one_line_feed(front: [Char], kind: [Char], back: [Char]) {
  require is_line_break(kind), not would_merge(front, kind), not would_merge(kind, back)
  claim as_plain(front + kind + back) == as_plain(front) + ['\n'] + as_plain(back)
  decreases back.size

  if not back.is_empty() { is_one_line_feed(front, kind, back[..back.size - 1]) }
}

pub fn Sample.letters(self) -> List<Letter> { @lines.flat_map(line => line.letters) }

// No mark from `start` on has to look further back for its base.
spec fn strands_no_mark(line: [Char], start: Int) -> Bool {
  every at, character in line {
    if start <= at and is_mark(character) {
      any base in max(start, 0)..at { is_base(line[base]) }
    }
  }
}

// For each character, whether a letter may begin with it. Graphemes keep together what has no
// marks, such as a flag or a Hangul syllable in jamo. They aren't enough, since one may begin with
// a mark, as Myanmar's vowel signs do, or with a format character that comes before a mark.
fn letter_starts(line: [Char]) -> List<Bool> {
  claim result.size == line.size
  claim every at, may_start in result {
    if may_start { strands_no_mark(line, at) }
  }

  var grapheme_starts = Set<Int>(), at = 0
  text = Text.from_chars(line)
  for grapheme in unicode.graphemes(text) {
    grapheme_starts.add(at)
    at += grapheme.char_count()
  }

  var starts = List.filled(line.size, false), needs_base = false
  for index, character in reverse line {
    invariant needs_base or strands_no_mark(line, index)

    needs_base = is_mark(character) or (needs_base and not is_base(character))
    starts[index] = grapheme_starts.has(index) and not needs_base
  }

  starts
}

// The letter is the longest spelling that the language knows, such as Czech's ch, or else the
// shortest that there can be.
fn letter_end(line: [Char], starts: [Bool], start: Size, speller: Speller) -> Size {
  require start < line.size, starts.size == line.size
  claim start < result <= line.size
  claim result == line.size or starts[result]

  for end in reverse start + 1..min(start + max_spelling_size, line.size) + 1 {
    if (end == line.size or starts[end]) and speller.knows(line[start..end]) { return end }
  }

  var next = start + 1
  while next < line.size and not starts[next] { next += 1 }
  next
}

pub fn split(line: [Char], speller: Speller) -> List<Letter> {
  // Nothing is lost or changed, and no mark is parted from its base.
  claim result.flat_map(letter => letter.written.characters) == line
  claim keeps_marks(result)
  claim every letter in result { speller.gives(letter) }

  starts = letter_starts(line)
  var found = List<Letter>(), start: Size = 0
  while start < line.size {
    invariant found.is_empty() or start == line.size or starts[start]

    end = letter_end(line, starts, start, speller)
    found.push(speller.letter(line[start..end]))
    start = end
  }

  found
}
