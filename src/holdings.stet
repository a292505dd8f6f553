// Which of a request's letters each family draws. Its languages may give one letter a hundred
// different lists of equivalents, so a spelling is only tried once in a family's first font.
import bitset { BitSet }
import ./families { Family }
import ./fonts { Font }
import ./letters { Letter, Spelling }

// `held` has the positions of the letters that the family draws in every style.
pub spec fn is_held(held: BitSet, family: Family, letters: [Letter]) -> Bool {
  every at: Int {
    held.has(at) == (0 <= at < letters.size and family.draws(letters[at]))
  }
}

pub fn of_each(catalog: [Family], letters: [Letter]) -> List<BitSet> {
  claim result.size == catalog.size
  claim every at, family in catalog { is_held(result[at], family, letters) }

  index = Index.of(letters)
  catalog.map(family => index.held_by(family, letters))
}

// For each spelling, the positions of the letters that it may stand for.
type Index { spelled: Map<Spelling, List<Size>> }

spec fn is_spelling(spelling: Spelling, letter: Letter) -> Bool {
  spelling == letter.written or letter.equivalents.has(spelling)
}

spec fn Index.lists(self, spelling: Spelling, at: Int) -> Bool {
  @spelled.get(spelling) is some(positions) and any listed in positions { listed == at }
}

spec fn Index.is_of(self, letters: [Letter]) -> Bool {
  every spelling: Spelling, at: Int {
    @lists(spelling, at) == (0 <= at < letters.size and is_spelling(spelling, letters[at]))
  }
}

fn Index.of(letters: [Letter]) -> Index {
  claim result.is_of(letters)

  var index = Index { spelled: Map() }
  for at, letter in letters {
    index.add(letter.written, at)
    spec before = index
    for count, spelling in letter.equivalents {
      invariant every other: Spelling, position: Int {
        index.lists(other, position)
          == (before.lists(other, position)
            or (position == at and letter.equivalents[..count].has(other)))
      }

      index.add(spelling, at)
    }
  }

  index
}

fn Index.add(edit self, spelling: Spelling, at: Size) {
  claim every other: Spelling, position: Int {
    @lists(other, position)
      == ((old self).lists(other, position) or (other == spelling and position == at))
  }

  @spelled.get_or_insert(spelling, []).push(at)
}

fn Index.drawn_by(self, font: Font, letters: [Letter]) -> BitSet {
  proved require @is_of(letters)
  claim every at: Int {
    result.has(at) == (0 <= at < letters.size and font.draws(letters[at]))
  }

  var drawn = BitSet.new()
  for spelling, positions in @spelled {
    invariant every at: Int {
      drawn.has(at) == any done: Spelling {
        not _rest.has(done) and @lists(done, at) and font.can_spell(done)
      }
    }

    if font.can_spell(spelling) { add_each(edit drawn, positions) }
  }

  drawn
}

fn Index.held_by(self, family: Family, letters: [Letter]) -> BitSet {
  proved require @is_of(letters)
  claim is_held(result, family, letters)

  var held = @drawn_by(family.faces[0].font, letters)
  for face in family.faces[1..] {
    for at in held.list() {
      if not face.font.draws(letters[at]) { held.remove(at) }
    }
  }

  held
}

fn add_each(edit set: BitSet, positions: [Size]) {
  claim every at: Int {
    set.has(at) == ((old set).has(at) or any listed in positions { listed == at })
  }

  for at in positions { set.add(at) }
}
