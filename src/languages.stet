// A language, as its specialist records it.
import json { Json }
import ./letters { Letter, Spelling }
import ./lines { is_line_break }

pub const max_spelling_size = 32

pub type Sequence = Text
  where 1 <= it.char_count() <= max_spelling_size, "must have 1 to 32 characters",
    not it.has_controls(), "can't have a control character"

type Title = Text where 1 <= it.char_count() <= 100 and not it.has_controls()
type RequiredLetters = List<Sequence> where 1 <= it.size <= 20_000

// Any one of these spellings may stand for another.
type Equivalents = List<Sequence> where 2 <= it.size <= 8

pub data Language { name: Title, letters: RequiredLetters, equivalents: List<Equivalents> = [] }
pub Language is Json { is_saved = true }

pub table Flaw        | message: Literal {
  repeated_letter     | "A letter is listed twice."
  repeated_equivalent | "A spelling can only be listed once among the equivalents."
  line_break          | "A language can't have a line break in its name, letters or equivalents."
}

spec fn is_one_line(text: Str) -> Bool {
  every character in text.chars.remaining() { not is_line_break([character]) }
}

// Nothing in it would break a sample's line.
pub spec fn Language.is_unbroken(self) -> Bool {
  is_one_line(@name)
    and (every letter in @letters { is_one_line(letter) })
    and every group in @equivalents {
      every spelling in group { is_one_line(spelling) }
    }
}

// Returns why the language can't be recorded, if there's a reason.
pub fn Language.flaw(self) -> Flaw? {
  claim if result is none { @is_unbroken() }

  if has_repeats(@letters) { return :repeated_letter }
  if has_repeats(@equivalents.flatten()) { return :repeated_equivalent }
  if has_separator(@name)
      or @letters.any(letter => has_separator(letter))
      or @equivalents.any(group => group.any(spelling => has_separator(spelling))) {
    return :line_break
  }

  none
}

// These are the line breaks that aren't control characters. `Sequence` and `Title` have to allow
// them, since they also read stored languages, and older ones may have them.
fn has_separator(text: Str) -> Bool {
  text.char_list().any(character => character is '\u{2028}' | '\u{2029}')
}

fn has_repeats(sequences: [Sequence]) -> Bool { Set.of(sequences).size < sequences.size }

spec fn spellings_in(sequences: [Sequence]) -> [List<Char>] {
  sequences.map(sequence => sequence.chars.remaining())
}

// `group` has the written spelling, and `others` are the rest of it, in order.
spec fn are_the_rest(others: [Spelling], written: [Char], group: [List<Char>]) -> Bool {
  group.has(written)
    and others.map(other => other.characters) == group.filter(other => other != written)
}

// `others` are just the equivalents that the specialist recorded for this spelling.
pub spec fn Language.equates(self, written: [Char], others: [Spelling]) -> Bool {
  (any group in @equivalents { are_the_rest(others, written, spellings_in(group)) })
    or (others.is_empty() and every group in @equivalents { not spellings_in(group).has(written) })
}

// Knows one language's spellings, and the equivalents of each.
pub type Speller { equivalents: Map<List<Char>, List<Spelling>> }

pub spec fn Speller.gives(self, letter: Letter) -> Bool {
  letter.equivalents == (@equivalents.get(letter.written.characters) else [])
}

// For text that's in no language.
pub fn Speller.empty() -> Speller {
  claim every letter: Letter {
    if result.gives(letter) { letter.equivalents.is_empty() }
  }

  Speller { equivalents: Map() }
}

pub fn Language.speller(self) -> Speller {
  claim every letter: Letter {
    if result.gives(letter) { @equates(letter.written.characters, letter.equivalents) }
  }

  var equivalents = Map<List<Char>, List<Spelling>>()
  for letter in @letters {
    invariant every _, others in equivalents { others.is_empty() }

    equivalents[letter.char_list()] = []
  }

  for at, group in @equivalents {
    invariant every written, others in equivalents {
      (any done in @equivalents[..at] { are_the_rest(others, written, spellings_in(done)) })
        or (others.is_empty()
          and every done in @equivalents[..at] { not spellings_in(done).has(written) })
    }

    invariant every done in @equivalents[..at] {
      every written in spellings_in(done) { equivalents.has(written) }
    }

    spellings = group.map(sequence => sequence.char_list())
    prove spellings == spellings_in(group)
    add_group(edit equivalents, spellings)
  }

  Speller { equivalents }
}

fn add_group(edit equivalents: Map<List<Char>, List<Spelling>>, group: [List<Char>]) {
  claim every written in group {
    equivalents.get(written) is some(others) and are_the_rest(others, written, group)
  }

  claim every written: List<Char> {
    group.has(written) or equivalents.get(written) == (old equivalents).get(written)
  }

  for written in group {
    equivalents[written] = group.filter(other => other != written).map(other => Spelling.of(other))
  }
}

pub fn Speller.knows(self, written: [Char]) -> Bool { @equivalents.has(written) }

pub fn Speller.letter(self, written: [Char]) -> Letter {
  require written.size >= 1
  claim result.written.characters == written and @gives(result)

  Letter { written: Spelling.of(written), equivalents: @equivalents.get(written) else [] }
}

pub spec fn Language.requires(self, wanted: [Letter]) -> Bool {
  wanted.size == @letters.size and every at, letter in wanted {
    letter.written.characters == @letters[at].chars.remaining()
      and @equates(letter.written.characters, letter.equivalents)
  }
}

pub fn Language.required(self) -> List<Letter> {
  claim @requires(result)

  speller = @speller()
  @letters.map(written => speller.letter(written.char_list()))
}
