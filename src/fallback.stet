// A fallback list: each letter is set in the first family that draws it in every style.
import bitset { BitSet }
import ./appearances { distinct, first_appearances, follows }
import ./cover { Choice }
import ./families { Family }
import ./letters { Letter }
import ./missing

// A second or two of searching.
const search_steps = 1_000_000_000

// One of the families at these positions draws the letter in every style.
pub spec fn is_drawn(catalog: [Family], positions: [Size], letter: Letter) -> Bool {
  any at in positions { at < catalog.size and catalog[at].draws(letter) }
}

// They draw each of the letters that any family in the catalog does.
pub spec fn draw_all_they_can(catalog: [Family], positions: [Size], wanted: [Letter]) -> Bool {
  every letter in wanted {
    if catalog.any(family => family.draws(letter)) { is_drawn(catalog, positions, letter) }
  }
}

// The choice is of positions in `catalog`.
pub fn choose(catalog: [Family], wanted: [Letter], most: Size) -> Choice {
  claim result.families.size <= most
  claim if result.ending is :shortest { draw_all_they_can(catalog, result.families, wanted) }
  claim every rival: List<Size> {
    if draw_all_they_can(catalog, rival, wanted) { cover.is_no_better(rival, result, most) }
  }

  drawn = catalog.map(family => drawn_by(family, wanted))
  cover.choose(drawn, most, search_steps)
}

fn drawn_by(family: Family, wanted: [Letter]) -> BitSet {
  claim every at: Int {
    result.has(at) == (0 <= at < wanted.size and family.draws(wanted[at]))
  }

  var drawn = BitSet.new()
  for at, letter in wanted {
    if family.draws(letter) { drawn.add(at) }
  }

  drawn
}

pub data Fallback { families: List<Family> }

// Returns the position of the family that sets the letter, with all of its marks.
pub fn Fallback.family_for(self, letter: Letter) -> Int? {
  claim if result is some(at) {
    0 <= at < @families.size
      and @families[at].faces.all(face => face.font.draws(letter))
      and not @families[..at].any(earlier => earlier.draws(letter))
  }

  claim (result is none) == not @families.any(family => family.draws(letter))

  @families.find_where(family => family.draws(letter))
}

pub spec fn Fallback.draws(self, letter: Letter) -> Bool {
  any family in @families { family.draws(letter) }
}

pub fn Fallback.covers(self, wanted: [Letter]) -> Bool {
  claim result == every letter in wanted { @draws(letter) }

  wanted.all(letter => @family_for(letter) is not none)
}

// A letter can be left undrawn though none of its characters is missing, as when one family has
// the base and another the mark.
pub data Uncovered { letters: List<List<Char>>, characters: List<Char> }

spec fn Fallback.if_undrawn(self, letter: Letter) -> List<List<Char>> {
  if @draws(letter) { [] } else { [letter.written.characters] }
}

// `found` has just the letters that aren't drawn, once each, in order of first appearance.
pub spec fn Fallback.leaves_letters(self, found: [List<Char>], wanted: [Letter]) -> Bool {
  follows(found, wanted.flat_map(letter => @if_undrawn(letter)))
    and every letter in wanted { @draws(letter) or found.has(letter.written.characters) }
}

// The character is in a letter that isn't drawn, and no family has it in every style.
spec fn Fallback.lacks(self, letter: Letter, character: Char) -> Bool {
  not @draws(letter) and letter.written.characters.has(character) and every family in @families {
    any face in family.faces { not face.font.has(character) }
  }
}

// `found` has just the characters that are lacking, once each, in order of first appearance.
pub spec fn Fallback.leaves_characters(self, found: [Char], wanted: [Letter]) -> Bool {
  follows(found, missing.characters_in(wanted))
    and (every character in found {
      any letter in wanted { @lacks(letter, character) }
    })
    and every letter in wanted {
      every character in letter.written.characters {
        if @lacks(letter, character) { found.has(character) }
      }
    }
}

pub fn Fallback.uncovered(self, wanted: [Letter]) -> Uncovered {
  claim @leaves_letters(result.letters, wanted)
  claim @leaves_characters(result.characters, wanted)
  claim result.letters.is_empty() == @covers(wanted)

  undrawn = wanted.filter(letter => @family_for(letter) is none)
  absent = @absent_characters(undrawn)
  prove undrawn.map(letter => letter.written.characters)
    == wanted.flat_map(letter => @if_undrawn(letter))
  characters = first_appearances(missing.written_characters(wanted), Set.of(absent))
  prove every letter in wanted {
    every character in letter.written.characters {
      if @lacks(letter, character) { characters.has(character) }
    }
  } by {
    prove undrawn.has(letter)
    prove missing.characters_in(wanted).has(character)
    prove absent.has(character)
  }

  Uncovered { letters: distinct(undrawn.map(letter => letter.written.characters)), characters }
}

fn Fallback.absent_characters(self, undrawn: [Letter]) -> List<Char> {
  proved require every letter in undrawn { not @draws(letter) }
  claim every character in result {
    any letter in undrawn { @lacks(letter, character) }
  }

  claim every letter in undrawn {
    every character in letter.written.characters {
      if @lacks(letter, character) { result.has(character) }
    }
  }

  undrawn.flat_map(letter => letter.written.characters.filter(character => not @has(character)))
}

fn Fallback.has(self, character: Char) -> Bool {
  @families.any(family => family.faces.all(face => face.font.has(character)))
}

// It's enough to look at each different letter once.
pub proof fn leaves_the_same(list: Fallback, left: Uncovered, wanted: [Letter]) {
  spec different = appearances.without_repeats(wanted)

  require list.leaves_letters(left.letters, different)
  require list.leaves_characters(left.characters, different)

  claim list.leaves_letters(left.letters, wanted)
  claim list.leaves_characters(left.characters, wanted)

  appearances.repeats_dont_matter(wanted, letter => list.if_undrawn(letter))
  appearances.repeats_dont_matter(wanted, letter => letter.written.characters)
}
