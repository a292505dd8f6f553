// What a designer gains by drawing some characters. It's all for claims: the search for suggestions
// is proved to agree with `tags_gained`, and `tags_gained` to agree with the fonts once they're
// redrawn.
import ./families { Family }
import ./fonts { Font }
import ./jobs { Alphabet }
import ./letters { Letter, Spelling }
import ./names { Name }

// The designer has added the characters that the font lacked. A pair that it had both of is
// attached just if it was before, and they've attached any other that the spelling needs.
spec fn is_redrawn_for(spelling: Spelling, before: Font, added: [Char], after: Font) -> Bool {
  (every character in spelling.characters {
    after.has(character) == (before.has(character) or added.has(character))
  })
    and every pair in spelling.attachments {
      if before.has(pair.base) and before.has(pair.mark) {
        after.attaches(pair) == before.attaches(pair)
      } else if after.has(pair.base) and after.has(pair.mark) {
        after.attaches(pair)
      }
    }
}

// They've done that in each style, for every spelling of the letter.
pub spec fn is_redrawn(letter: Letter, before: Family, added: [Char], after: Family) -> Bool {
  after.faces.size == before.faces.size and every at, face in before.faces {
    is_redrawn_for(letter.written, face.font, added, after.faces[at].font)
      and every spelling in letter.equivalents {
        is_redrawn_for(spelling, face.font, added, after.faces[at].font)
      }
  }
}

pub spec fn spells_with(font: Font, added: [Char], spelling: Spelling) -> Bool {
  (every character in spelling.characters { font.has(character) or added.has(character) })
    and every pair in spelling.attachments {
      if font.has(pair.base) and font.has(pair.mark) { font.attaches(pair) }
    }
}

pub spec fn draws_with(family: Family, added: [Char], letter: Letter) -> Bool {
  every face in family.faces {
    spells_with(face.font, added, letter.written)
      or any spelling in letter.equivalents { spells_with(face.font, added, spelling) }
  }
}

pub spec fn supports_with(family: Family, added: [Char], wanted: [Letter]) -> Bool {
  every letter in wanted { draws_with(family, added, letter) }
}

pub spec fn is_gained(family: Family, added: [Char], alphabet: Alphabet) -> Bool {
  supports_with(family, added, alphabet.letters) and not family.supports(alphabet.letters)
}

pub spec fn tags_gained(family: Family, added: [Char], alphabets: [Alphabet]) -> [Name] {
  alphabets.filter(alphabet => is_gained(family, added, alphabet)).map(alphabet => alphabet.tag)
}

// `tags_gained` has just the languages that a check would find newly supported, and none is lost.
pub proof fn is_what_a_check_finds(
  before: Family,
  added: [Char],
  after: Family,
  alphabets: [Alphabet],
) {
  require every alphabet in alphabets {
    every letter in alphabet.letters { is_redrawn(letter, before, added, after) }
  }

  claim tags_gained(before, added, alphabets)
    == alphabets
      .filter(
        alphabet => after.supports(alphabet.letters) and not before.supports(alphabet.letters)
      )
      .map(alphabet => alphabet.tag)
  claim every alphabet in alphabets {
    if before.supports(alphabet.letters) { after.supports(alphabet.letters) }
  }

  prove every alphabet in alphabets {
    every letter in alphabet.letters {
      after.draws(letter) == draws_with(before, added, letter)
        and if before.draws(letter) { after.draws(letter) }
    }
  } by {
    draws_once_redrawn(letter, before, added, after)
    nothing_is_lost(before, added, letter)
  }
}

proof fn spells_once_redrawn(spelling: Spelling, before: Font, added: [Char], after: Font) {
  require is_redrawn_for(spelling, before, added, after)
  claim after.can_spell(spelling) == spells_with(before, added, spelling)
}

proof fn draws_once_redrawn(letter: Letter, before: Family, added: [Char], after: Family) {
  require is_redrawn(letter, before, added, after)
  claim after.draws(letter) == draws_with(before, added, letter)

  prove every at, face in before.faces {
    after.faces[at].font.can_spell(letter.written) == spells_with(face.font, added, letter.written)
  } by {
    spells_once_redrawn(letter.written, face.font, added, after.faces[at].font)
  }
}

// ## Lemmas for the search

pub proof fn nothing_is_lost(family: Family, added: [Char], letter: Letter) {
  claim if family.draws(letter) { draws_with(family, added, letter) }
}

pub spec fn is_part_of(few: [Char], many: [Char]) -> Bool {
  every character in few { many.has(character) }
}

pub spec fn without(added: [Char], left_out: Char) -> [Char] {
  claim every character in result { added.has(character) and character != left_out }
  claim every character in added { character == left_out or result.has(character) }

  added.filter(character => character != left_out)
}

pub spec fn has_character(letter: Letter, character: Char) -> Bool {
  letter.written.characters.has(character)
    or any spelling in letter.equivalents { spelling.characters.has(character) }
}

// Only a letter's own characters matter to it, and more of them never hurt.
pub proof fn still_draws(family: Family, added: [Char], others: [Char], letter: Letter) {
  require draws_with(family, added, letter)
  require every character in added {
    if has_character(letter, character) { others.has(character) }
  }

  claim draws_with(family, others, letter)
}

pub proof fn more_draws_more(family: Family, few: [Char], many: [Char]) {
  require is_part_of(few, many)
  claim every letter: Letter {
    if draws_with(family, few, letter) { draws_with(family, many, letter) }
  }
}

pub proof fn gains_fewer(family: Family, few: [Char], many: [Char], alphabets: [Alphabet]) {
  require is_part_of(few, many)
  require any alphabet in alphabets {
    is_gained(family, many, alphabet) and not is_gained(family, few, alphabet)
  }

  claim tags_gained(family, few, alphabets).size < tags_gained(family, many, alphabets).size

  more_draws_more(family, few, many)

  prove alphabets.count(alphabet => is_gained(family, few, alphabet))
    < alphabets.count(alphabet => is_gained(family, many, alphabet))
}

pub proof fn gains_no_more(family: Family, few: [Char], many: [Char], alphabets: [Alphabet]) {
  require is_part_of(few, many)
  claim tags_gained(family, few, alphabets).size <= tags_gained(family, many, alphabets).size

  more_draws_more(family, few, many)
  prove every alphabet in alphabets {
    if is_gained(family, few, alphabet) { is_gained(family, many, alphabet) }
  }
}

pub proof fn gains_the_same(family: Family, few: [Char], many: [Char], alphabets: [Alphabet]) {
  require is_part_of(few, many)
  require every alphabet in alphabets {
    if is_gained(family, many, alphabet) { is_gained(family, few, alphabet) }
  }

  claim tags_gained(family, few, alphabets) == tags_gained(family, many, alphabets)

  more_draws_more(family, few, many)
  prove every alphabet in alphabets {
    is_gained(family, few, alphabet) == is_gained(family, many, alphabet)
  }
}
