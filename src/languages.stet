// A language, as its specialist records it.
import json { Json }
import ./letters { Letter }

pub const max_spelling_size = 32

pub type Sequence = Text
  where 1 <= it.char_count() <= max_spelling_size, "must have 1 to 32 characters",
    not it.has_controls(), "can't have a control character"

type Title = Text where 1 <= it.char_count() <= 100 and not it.has_controls()
type Alphabet = List<Sequence> where 1 <= it.size <= 20_000

// Any one of these spellings may stand for another.
type Equivalents = List<Sequence> where 2 <= it.size <= 8

pub data Language is Json { name: Title, letters: Alphabet, equivalents: List<Equivalents> = [] }

pub table Flaw        | message: Literal {
  repeated_letter     | "A letter is listed twice."
  repeated_equivalent | "A spelling can only be listed once among the equivalents."
}

// Returns why the language can't be recorded, if there's a reason.
pub fn Language.flaw(self) -> Flaw? {
  if has_repeats(@letters) { return :repeated_letter }
  if has_repeats(@equivalents.flatten()) { return :repeated_equivalent }
  none
}

fn has_repeats(sequences: [Sequence]) -> Bool { Set.of(sequences).size < sequences.size }

// Knows the other ways that one language has of writing a letter. The empty one knows none.
pub type Speller { others: Map<Text, List<Text>> = Map() }

pub fn Language.speller(self) -> Speller {
  var others = Map<Text, List<Text>>()
  for group in @equivalents {
    for spelling in group { others[spelling] = group.filter(other => other != spelling) }
  }

  Speller { others }
}

pub fn Speller.letter(self, written: Str) -> Letter {
  if @others.get(written) is some(others) { Letter.of(written, others) } else { Letter.of(written) }
}

pub fn Language.required(self) -> List<Letter> {
  speller = @speller()
  @letters.map(written => speller.letter(written))
}
