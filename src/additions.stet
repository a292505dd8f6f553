// Characters that a designer could add to a family: what a set of them promises, and what the
// family would then draw. ranking.stet finds the sets to suggest.
import ./families { Family }
import ./fonts { Font }
import ./gains { draws_with, tags_gained, has_character, spells_with, without }
import ./jobs { Alphabet }
import ./letters { Letter, Spelling }
import ./names { Name }

pub data Addition { characters: List<Char>, completes: List<Name> }

// The better of two has the lower place.
pub fn Addition.place(self) -> (Int, Int) { (-@completes.size, @characters.size) }

// Drawing the characters gains just the languages that it names, and leaving any out gains fewer.
pub spec fn keeps_promise(
  family: Family,
  alphabets: [Alphabet],
  characters: [Char],
  completes: [Name],
) -> Bool {
  opaque

  not completes.is_empty()
    and completes == tags_gained(family, characters, alphabets)
    and every character in characters {
      tags_gained(family, without(characters, character), alphabets).size < completes.size
    }
}

pub spec fn all_keep_promise(family: Family, alphabets: [Alphabet], additions: [Addition]) -> Bool {
  every addition in additions {
    keeps_promise(family, alphabets, addition.characters, addition.completes)
  }
}

pub spec fn all_fit(additions: [Addition], most: Int) -> Bool {
  every addition in additions { addition.characters.size <= most }
}

// A language is open if the family doesn't support it yet.
pub spec fn are_open(family: Family, alphabets: [Alphabet]) -> Bool {
  every alphabet in alphabets { not family.supports(alphabet.letters) }
}

// A character is only drawn in a font that lacks it, and only there does it come with its
// attachments, as a base or as a mark.
fn is_new(font: Font, added: Set<Char>, character: Char) -> Bool {
  added.has(character) and not font.has(character)
}

pub fn would_spell(font: Font, added: Set<Char>, spelling: Spelling) -> Bool {
  claim result == spells_with(font, added.keys(), spelling)

  spelling.characters.all(character => added.has(character) or font.has(character))
    and spelling.attachments.all(
      pair => is_new(font, added, pair.mark)
        or is_new(font, added, pair.base)
        or font.attaches(pair)
    )
}

pub fn would_spell_any(font: Font, added: Set<Char>, letter: Letter) -> Bool {
  would_spell(font, added, letter.written)
    or letter.equivalents.any(spelling => would_spell(font, added, spelling))
}

pub fn would_draw(family: Family, added: Set<Char>, letter: Letter) -> Bool {
  claim result == draws_with(family, added.keys(), letter)

  family.faces.all(face => would_spell_any(face.font, added, letter))
}

// Each letter as it's written, and then its equivalents.
pub spec fn spelled(letter: Letter) -> [Char] {
  letter.written.characters + letter.equivalents.flat_map(spelling => spelling.characters)
}

pub fn characters_of(letter: Letter) -> List<Char> {
  claim result == spelled(letter)
  claim every character: Char { result.has(character) == has_character(letter, character) }

  letter.written.characters + letter.equivalents.flat_map(spelling => spelling.characters)
}
