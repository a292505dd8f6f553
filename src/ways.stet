// Lists the ways in which a designer could complete a language, as a goal for the search. There's
// more than one only where its letters have equivalents.
import ./budget { Budget }
import ./families { Family }
import ./fonts { Font }
import ./gains { draws_with, spells_with, supports_with }
import ./goals { Goal, is_within }
import ./letters { Letter, Spelling }

// Ways of over `most` characters are left out.
pub fn to_support(family: Family, wanted: [Letter], most: Size, edit budget: Budget) -> Goal {
  claim every added: List<Char> {
    if succeeds and added.size <= most {
      result.is_met(added) == supports_with(family, added, wanted)
    }
  }

  var goal = Goal { ways: [Set()] }
  for letter in wanted {
    if goal.ways.is_empty() { break }
    require_letter(edit goal, family, letter, most, edit budget)
  }

  goal
}

// Each style may use a spelling of its own.
fn require_letter(
  edit goal: Goal,
  family: Family,
  letter: Letter,
  most: Size,
  edit budget: Budget,
) {
  claim every added: List<Char> {
    if succeeds and added.size <= most {
      goal.is_met(added) == ((old goal).is_met(added) and draws_with(family, added, letter))
    }
  }

  for face in family.faces {
    require_too(edit goal, to_draw(face.font, letter), most, edit budget)
  }
}

spec fn spells_any(font: Font, added: [Char], letter: Letter) -> Bool {
  spells_with(font, added, letter.written)
    or any spelling in letter.equivalents { spells_with(font, added, spelling) }
}

fn to_draw(font: Font, letter: Letter) -> Goal {
  claim every added: List<Char> { result.is_met(added) == spells_any(font, added, letter) }

  var ways = letter.equivalents.filter_map(spelling => to_spell(font, spelling))
  if to_spell(font, letter.written) is some(way) { ways.push(way) }
  Goal { ways }
}

// There's no way if the font has a base and its mark, and doesn't attach them.
fn to_spell(font: Font, spelling: Spelling) -> Set<Char>? {
  claim every added: List<Char> {
    (result is some(way) and is_within(way, added)) == spells_with(font, added, spelling)
  }

  floats = spelling.attachments.any(
    pair => font.has(pair.base) and font.has(pair.mark) and not font.attaches(pair)
  )
  if floats { return none }
  Set.of(spelling.characters.filter(character => not font.has(character)))
}

fn require_too(edit goal: Goal, other: Goal, most: Size, edit budget: Budget) {
  claim every added: List<Char> {
    if succeeds and added.size <= most {
      goal.is_met(added) == ((old goal).is_met(added) and other.is_met(added))
    }
  }

  budget.spend(goal.ways.size * other.size())
  if goal.ways.all(way => other.is_met_by(way)) { return }

  budget.spend(other.ways.size * goal.size())
  var both = List<Set<Char>>()
  for at, way in goal.ways {
    invariant every added: List<Char> {
      if added.size <= most {
        has_one_within(both, added)
          == (has_one_within(goal.ways[..at], added) and other.is_met(added))
      }
    }

    add_unions(edit both, way, other, most)
  }

  goal = smallest(both, edit budget)
}

spec fn has_one_within(ways: [Set<Char>], added: [Char]) -> Bool {
  any way in ways { is_within(way, added) }
}

// Adds `way` joined to each of the other goal's ways.
fn add_unions(edit ways: List<Set<Char>>, way: Set<Char>, other: Goal, most: Size) {
  claim every added: List<Char> {
    if added.size <= most {
      has_one_within(ways, added)
        == (has_one_within(old ways, added) or (is_within(way, added) and other.is_met(added)))
    }
  }

  spec before = ways
  for at, more in other.ways {
    invariant every added: List<Char> {
      if added.size <= most {
        has_one_within(ways, added)
          == (has_one_within(before, added)
            or (is_within(way, added) and has_one_within(other.ways[..at], added)))
      }
    }

    union = way.union(more)
    proof goals.needs_its_size(union)

    if union.size <= most { ways.push(union) }
  }
}

// Leaves out each way that has all of another's characters.
fn smallest(ways: [Set<Char>], edit budget: Budget) -> Goal {
  claim every added: List<Char> {
    if succeeds {
      result.is_met(added) == any way in ways { is_within(way, added) }
    }
  }

  var goal = Goal { ways: [] }
  sorted = ways.sorted_by(way => way.size)
  for at, way in sorted {
    invariant every added: List<Char> {
      goal.is_met(added) == any done in sorted[..at] { is_within(done, added) }
    }

    budget.spend(goal.size())
    if not goal.is_met_by(way) { goal.ways.push(way) }
  }

  goal
}
