// A fallback list: each letter is set in the first family that draws it in every style.
import bitset { BitSet }
import ./appearances { distinct, first_appearances, follows }
import ./cover { Choice }
import ./families { Family }
import ./letters { Letter }
import ./missing

// A second or two of searching.
const search_steps = 1_000_000_000

// One of the families at these positions draws the letter in every style.
pub spec fn is_drawn(catalog: [Family], positions: [Size], letter: Letter) -> Bool {
  any at in positions { at < catalog.size and catalog[at].draws(letter) }
}

// They draw each of the letters that any family in the catalog does.
pub spec fn draw_all_they_can(catalog: [Family], positions: [Size], wanted: [Letter]) -> Bool {
  every letter in wanted {
    if catalog.any(family => family.draws(letter)) { is_drawn(catalog, positions, letter) }
  }
}

// The choice is of positions in `catalog`.
pub fn choose(catalog: [Family], wanted: [Letter], most: Size) -> Choice {
  claim result.families.size <= most
  claim if result.ending is :shortest { draw_all_they_can(catalog, result.families, wanted) }
  claim every rival: List<Size> {
    if draw_all_they_can(catalog, rival, wanted) { cover.is_no_better(rival, result, most) }
  }

  drawn = catalog.map(family => drawn_by(family, wanted))
  cover.choose(drawn, most, search_steps)
}

fn drawn_by(family: Family, wanted: [Letter]) -> BitSet {
  claim every at: Int {
    result.has(at) == (0 <= at < wanted.size and family.draws(wanted[at]))
  }

  var drawn = BitSet.new()
  for at, letter in wanted {
    if family.draws(letter) { drawn.add(at) }
  }

  drawn
}

pub data Fallback { families: List<Family> }

// Returns the position of the family that sets the letter, with all of its marks.
pub fn Fallback.family_for(self, letter: Letter) -> Int? {
  claim if result is some(at) {
    0 <= at < @families.size
      and @families[at].faces.all(face => face.font.draws(letter))
      and not @families[..at].any(earlier => earlier.draws(letter))
  }

  claim (result is none) == not @families.any(family => family.draws(letter))

  @families.find_where(family => family.draws(letter))
}

pub fn Fallback.covers(self, wanted: [Letter]) -> Bool {
  wanted.all(letter => @family_for(letter) is not none)
}

// A letter can be left undrawn though none of its characters is missing, as when one family has
// the base and another the mark.
pub data Uncovered { letters: List<List<Char>>, characters: List<Char> }

pub fn Fallback.uncovered(self, wanted: [Letter]) -> Uncovered {
  claim follows(result.characters, missing.written_characters(wanted))
  claim result.letters.is_empty() == @covers(wanted)

  undrawn = wanted.filter(letter => @family_for(letter) is none)
  absent = missing.written_characters(undrawn).filter(character => not @has(character))
  Uncovered {
    letters: distinct(undrawn.map(letter => letter.written.characters)),
    characters: first_appearances(missing.written_characters(wanted), Set.of(absent)),
  }
}

fn Fallback.has(self, character: Char) -> Bool {
  @families.any(family => family.faces.all(face => face.font.has(character)))
}
