// Which characters, if a designer added them to a family, would complete the most languages.
import ./appearances { follows }
import ./character_order { all_spellings, puts_in_order, text_of }
import ./exact_search { is_unbeaten }
import ./families { Family }
import ./fonts { Font }
import ./gains {
  draws_with, tags_gained, has_character, is_gained, spells_with, supports_with, without,
}
import ./goals { Ending }
import ./jobs { Alphabet }
import ./letters { Letter, Spelling }
import ./names { Name }
import ./numbering { Numbering }
import ./quick_sets
import ./trimming { cut_down }

part proofs/additions

pub data Addition { characters: List<Char>, completes: List<Name> }
pub data Ranking { additions: List<Addition>, ending: Ending }

// A few seconds of searching for the very best set.
const search_steps = 100_000_000

// The better of two has the lower place.
pub fn Addition.place(self) -> (Int, Int) { (-@completes.size, @characters.size) }

// Drawing the characters gains just the languages that it names, and leaving any out gains fewer.
pub spec fn keeps_promise(
  family: Family,
  alphabets: [Alphabet],
  characters: [Char],
  completes: [Name],
) -> Bool {
  opaque

  not completes.is_empty()
    and completes == tags_gained(family, characters, alphabets)
    and every character in characters {
      tags_gained(family, without(characters, character), alphabets).size < completes.size
    }
}

pub spec fn all_keep_promise(family: Family, alphabets: [Alphabet], additions: [Addition]) -> Bool {
  every addition in additions {
    keeps_promise(family, alphabets, addition.characters, addition.completes)
  }
}

pub spec fn all_fit(additions: [Addition], most: Int) -> Bool {
  every addition in additions { addition.characters.size <= most }
}

spec fn leads_with_best(
  ranking: Ranking,
  family: Family,
  alphabets: [Alphabet],
  most: Int,
) -> Bool {
  if ranking.additions.first() is some(first) {
    is_unbeaten(family, alphabets, most, first.completes.size, first.characters.size)
  } else {
    is_unbeaten(family, alphabets, most, 0, 0)
  }
}

pub spec fn are_open(family: Family, alphabets: [Alphabet]) -> Bool {
  every alphabet in alphabets { not family.supports(alphabet.letters) }
}

// A character is only drawn in a font that lacks it, and only there does it come with its
// attachments, as a base or as a mark.
fn is_new(font: Font, added: Set<Char>, character: Char) -> Bool {
  added.has(character) and not font.has(character)
}

pub fn would_spell(font: Font, added: Set<Char>, spelling: Spelling) -> Bool {
  claim result == spells_with(font, added.keys(), spelling)

  spelling.characters.all(character => added.has(character) or font.has(character))
    and spelling.attachments.all(
      pair => is_new(font, added, pair.mark)
        or is_new(font, added, pair.base)
        or font.attaches(pair)
    )
}

pub fn would_spell_any(font: Font, added: Set<Char>, letter: Letter) -> Bool {
  would_spell(font, added, letter.written)
    or letter.equivalents.any(spelling => would_spell(font, added, spelling))
}

pub fn would_draw(family: Family, added: Set<Char>, letter: Letter) -> Bool {
  claim result == draws_with(family, added.keys(), letter)

  family.faces.all(face => would_spell_any(face.font, added, letter))
}

// Returns the languages that the family doesn't support, each with only the letters that it lacks.
pub fn incomplete(family: Family, alphabets: [Alphabet]) -> List<Alphabet> {
  claim are_open(family, result)
  claim gain_alike(family, result, alphabets)

  var open = List<Alphabet>()
  for at, alphabet in alphabets {
    // A letter that's drawn stays drawn, so leaving it out changes nothing that can be gained.
    invariant are_open(family, open) and gain_alike(family, open, alphabets[..at])

    letters = alphabet.letters.filter(letter => not family.draws(letter))
    proof only_the_undrawn_matter(family, open, alphabets[..at], alphabet, Alphabet {
      tag: alphabet.tag,
      letters,
    })

    if not letters.is_empty() { open.push(Alphabet { tag: alphabet.tag, letters }) }
  }

  open
}

spec fn gain_alike(family: Family, a: [Alphabet], b: [Alphabet]) -> Bool {
  every added: List<Char> {
    tags_gained(family, added, a) == tags_gained(family, added, b)
  }
}

// Each letter as it's written, and then its equivalents.
pub spec fn spelled(letter: Letter) -> [Char] {
  letter.written.characters + letter.equivalents.flat_map(spelling => spelling.characters)
}

pub fn characters_of(letter: Letter) -> List<Char> {
  claim result == spelled(letter)
  claim every character: Char { result.has(character) == has_character(letter, character) }

  letter.written.characters + letter.equivalents.flat_map(spelling => spelling.characters)
}

// Returns up to `limit` sets of up to `most` characters that each complete a language, best first.
// A set's characters are in order of first appearance in the languages that it completes, which
// keep the order of `alphabets`.
pub fn rank(
  family: Family,
  alphabets: [Alphabet],
  most: Size,
  limit: Size,
  steps: Size = search_steps,
) -> Ranking {
  require limit >= 1
  claim all_keep_promise(family, alphabets, result.additions)
  claim every addition in result.additions {
    follows(addition.characters, text_of(alphabets, addition.completes))
  }

  claim result.additions.size <= limit and all_fit(result.additions, most)
  claim if result.ending is :best { leads_with_best(result, family, alphabets, most) }

  // A character may first appear in a letter that the family already draws.
  repertoires = alphabets.map(alphabet => character_order.repertoire(alphabet))
  open = incomplete(family, alphabets)
  found = search(family, open, most, steps)
  additions = found.additions.first_items(limit).map(addition => {
    characters = character_order.in_order(addition, alphabets, repertoires)
    proof promise_carries_over(family, open, alphabets, addition, characters)
    Addition { ..addition, characters }
  })

  Ranking { additions, ending: found.ending }
}

// The sets that are quick to find, led by a better one if a full search finds it.
fn search(family: Family, open: [Alphabet], most: Size, steps: Size) -> Ranking {
  proved require are_open(family, open)
  claim all_keep_promise(family, open, result.additions) and all_fit(result.additions, most)
  claim if result.ending is :best { leads_with_best(result, family, open, most) }

  numbered = Numbering.of(open)
  var additions = quick_sets.find(family, open, numbered, most)
  outcome = exact_search.best_set(family, open, additions.first()?.characters else [], most, steps)
  if cut_down(family, open, numbered, outcome.characters) is some(best)
      and (additions.is_empty() or best.place() < additions[0].place()) {
    additions.insert(0, best)
  }

  Ranking { additions, ending: outcome.ending }
}
