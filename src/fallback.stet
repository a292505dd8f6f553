// What a fallback list draws, once choosing.stet has chosen it. A language is set in the first
// family that supports it. If none does, each letter is set in the first that draws it in every
// style, unless it's a lone mark or is to be kept whole.
import ./appearances { distinct, first_appearances, follows, without_repeats }
import ./families { Family }
import ./jobs { Alphabet, Job }
import ./letters { Letter }
import ./missing
import ./names { Name }

pub data Fallback { families: List<Family> }

pub spec fn Fallback.lists(self, name: Name) -> Bool {
  any family in @families { family.name == name }
}

// Returns the position of the first family that draws the letter, with all of its marks.
pub fn Fallback.family_for(self, letter: Letter) -> Int? {
  claim if result is some(at) {
    0 <= at < @families.size
      and @families[at].faces.all(face => face.font.draws(letter))
      and not @families[..at].any(earlier => earlier.draws(letter))
  }

  claim (result is none) == not @families.any(family => family.draws(letter))

  @families.find_where(family => family.draws(letter))
}

// Returns the position of the family for a sample's word, or for one letter. The family at
// `preferred` is tried first, and then the others in order.
pub fn Fallback.first_tried(self, preferred: Int?, wanted: [Letter]) -> Int? {
  claim result
    == if preferred is some(at) and 0 <= at < @families.size and @families[at].supports(wanted) {
      at
    } else {
      @families.find_where(family => every letter in wanted { family.draws(letter) })
    }

  if preferred is some(at) and @families.get(at) is some(family) and family.supports(wanted) {
    return at
  }

  @families.find_where(family => family.supports(wanted))
}

pub spec fn Fallback.draws(self, letter: Letter) -> Bool {
  any family in @families { family.draws(letter) }
}

pub fn Fallback.covers(self, wanted: [Letter]) -> Bool {
  claim result == every letter in wanted { @draws(letter) }

  wanted.all(letter => @family_for(letter) is not none)
}

pub spec fn Fallback.family_in(self, alphabet: Alphabet, letter: Letter) -> Int? {
  @families.find_where(family => alphabet.takes_from(family, letter))
}

pub spec fn Fallback.draws_in(self, alphabet: Alphabet, letter: Letter) -> Bool {
  any family in @families { alphabet.takes_from(family, letter) }
}

// For each letter of a language that no family supports, the position of the family that sets it.
pub fn Fallback.families_for(self, alphabet: Alphabet) -> List<Int?> {
  proved require not @families.any(family => family.supports(alphabet.letters))
  claim result.size == alphabet.letters.size
  claim every at, letter in alphabet.letters { result[at] == @family_in(alphabet, letter) }

  alphabet.letters.map(letter => if alphabet.binds(letter) { none } else { @family_for(letter) })
}

pub fn Fallback.undrawn_in(self, alphabet: Alphabet) -> List<Letter> {
  claim result == alphabet.letters.filter(letter => not @draws_in(alphabet, letter))

  if @families.any(family => family.supports(alphabet.letters)) { return [] }
  alphabet.letters.filter(letter => alphabet.binds(letter) or @family_for(letter) is none)
}

pub spec fn Fallback.draws_all(self, job: Job) -> Bool {
  (every alphabet in job.alphabets {
    every letter in alphabet.letters { @draws_in(alphabet, letter) }
  }) and every letter in job.in_samples() { @draws(letter) }
}

// The letters that the list doesn't draw, in the order of the request.
spec fn Fallback.undrawn(self, job: Job) -> [Letter] {
  job.alphabets.flat_map(
    alphabet => alphabet.letters.filter(letter => not @draws_in(alphabet, letter))
  ) + job.in_samples().filter(letter => not @draws(letter))
}

// A letter can be left undrawn though none of its characters is missing, as when one family has
// the base and another the mark.
pub data Uncovered { letters: List<List<Char>>, characters: List<Char> }

// No family has the character in every style.
spec fn Fallback.lacks(self, character: Char) -> Bool {
  every family in @families {
    any face in family.faces { not face.font.has(character) }
  }
}

spec fn Fallback.lacks_just(self, found: [Char], undrawn: [Letter]) -> Bool {
  (every character in found {
    @lacks(character) and any letter in undrawn { letter.written.characters.has(character) }
  })
    and every letter in undrawn {
      every character in letter.written.characters {
        if @lacks(character) { found.has(character) }
      }
    }
}

// `left` has just the letters that aren't drawn, and those of their characters that are lacking,
// once each, in order of first appearance.
pub spec fn Fallback.leaves(self, left: Uncovered, job: Job) -> Bool {
  opaque

  left.letters == without_repeats(@undrawn(job).map(letter => letter.written.characters))
    and follows(left.characters, missing.characters_in(job.letters()))
    and @lacks_just(left.characters, @undrawn(job))
}

pub fn Fallback.uncovered(self, job: Job) -> Uncovered {
  claim @leaves(result, job)
  claim result.letters.is_empty() == @draws_all(job)

  undrawn = @undrawn_letters(job)
  absent = @absent_characters(undrawn)
  characters = first_appearances(missing.written_characters(job.letters()), Set.of(absent))
  prove every character in absent { missing.characters_in(job.letters()).has(character) }
  prove @lacks_just(characters, undrawn)
  Uncovered { letters: distinct(undrawn.map(letter => letter.written.characters)), characters }
}

fn Fallback.undrawn_letters(self, job: Job) -> List<Letter> {
  claim result == @undrawn(job)
  claim result.is_empty() == @draws_all(job)
  claim every letter in result { job.letters().has(letter) }

  undrawn = job.alphabets.flat_map(alphabet => @undrawn_in(alphabet))
    + job.sample_letters().filter(letter => @family_for(letter) is none)
  prove if not undrawn.is_empty() { undrawn.has(undrawn[0]) }
  undrawn
}

fn Fallback.absent_characters(self, undrawn: [Letter]) -> List<Char> {
  claim @lacks_just(result, undrawn)

  distinct(missing.written_characters(undrawn)).filter(character => not @has(character))
}

fn Fallback.has(self, character: Char) -> Bool {
  @families.any(family => family.faces.all(face => face.font.has(character)))
}
