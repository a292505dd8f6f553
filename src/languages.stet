// A language, as its specialist records it.
import json { Json }
import ./letters { Letter, Spelling }

pub const max_spelling_size = 32

pub type Sequence = Text
  where 1 <= it.char_count() <= max_spelling_size, "must have 1 to 32 characters",
    not it.has_controls(), "can't have a control character"

type Title = Text where 1 <= it.char_count() <= 100 and not it.has_controls()
type Alphabet = List<Sequence> where 1 <= it.size <= 20_000

// Any one of these spellings may stand for another.
type Equivalents = List<Sequence> where 2 <= it.size <= 8

pub data Language { name: Title, letters: Alphabet, equivalents: List<Equivalents> = [] }
pub Language is Json { is_saved = true }

pub table Flaw        | message: Literal {
  repeated_letter     | "A letter is listed twice."
  repeated_equivalent | "A spelling can only be listed once among the equivalents."
}

// Returns why the language can't be recorded, if there's a reason.
pub fn Language.flaw(self) -> Flaw? {
  if has_repeats(@letters) { return :repeated_letter }
  if has_repeats(@equivalents.flatten()) { return :repeated_equivalent }
  none
}

fn has_repeats(sequences: [Sequence]) -> Bool { Set.of(sequences).size < sequences.size }

// Knows one language's spellings, and the equivalents of each.
pub type Speller { equivalents: Map<List<Char>, List<Spelling>> }

// For text that's in no language.
pub fn Speller.empty() -> Speller { Speller { equivalents: Map() } }

pub fn Language.speller(self) -> Speller {
  var equivalents = Map<List<Char>, List<Spelling>>()
  for letter in @letters { equivalents[letter.char_list()] = [] }
  for group in @equivalents {
    for spelling in group {
      others = group.filter(other => other != spelling)
      equivalents[spelling.char_list()] = others.map(other => Spelling.of(other.char_list()))
    }
  }

  Speller { equivalents }
}

pub fn Speller.knows(self, written: [Char]) -> Bool { @equivalents.has(written) }

pub fn Speller.letter(self, written: [Char]) -> Letter {
  require written.size >= 1
  claim result.written.characters == written

  Letter { written: Spelling.of(written), equivalents: @equivalents.get(written) else [] }
}

pub fn Language.required(self) -> List<Letter> {
  speller = @speller()
  @letters.map(written => speller.letter(written.char_list()))
}
