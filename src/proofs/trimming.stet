// Why a set that's cut down keeps a suggestion's promise.
part of trimming

proof fn more_draws_all(family: Family, few: [Char], many: [Char], wanted: [read Letter]) {
  require is_part_of(few, many)
  claim if draws_all(family, few, wanted) { draws_all(family, many, wanted) }
}

// Fewer characters never draw more, and never make another less needed.
proof fn with_fewer(family: Family, few: [Char], many: [Char], wanted: [read Letter]) {
  require is_part_of(few, many)
  claim if draws_all(family, few, wanted) { draws_all(family, many, wanted) }
  claim every character in many {
    if is_needed(family, many, character, wanted) { is_needed(family, few, character, wanted) }
  }

  prove every character in many {
    if is_needed(family, many, character, wanted) { is_needed(family, few, character, wanted) }
  } by {
    more_draws_all(family, without(few, character), without(many, character), wanted)
  }
}

// Leaving out a character can only lose a letter that has it.
proof fn users_decide(
  family: Family,
  added: [Char],
  rest: [Char],
  character: Char,
  users: [read Letter],
  wanted: [read Letter],
) {
  require draws_all(family, added, wanted), are_users(users, character, wanted)
  require every other in added { other == character or rest.has(other) }
  claim draws_all(family, rest, wanted)
    == every letter in users { draws_with(family, rest, letter) }
}

// `wanted` has just the letters of the languages that the characters gain.
spec fn are_their_letters(
  wanted: [read Letter],
  family: Family,
  added: [Char],
  open: [Alphabet],
) -> Bool {
  (every letter in wanted {
    any alphabet in open {
      is_gained(family, added, alphabet) and alphabet.letters.has(letter)
    }
  })
    and every alphabet in open {
      if is_gained(family, added, alphabet) {
        every letter in alphabet.letters { wanted.has(letter) }
      }
    }
}

proof fn cut_down_keeps_promise(
  family: Family,
  open: [Alphabet],
  candidate: [Char],
  wanted: [read Letter],
  characters: [Char],
) {
  spec completes = tags_gained(family, candidate, open)

  require are_their_letters(wanted, family, candidate, open), not completes.is_empty()
  require is_part_of(characters, candidate), draws_all(family, characters, wanted)
  require every character in characters { is_needed(family, characters, character, wanted) }

  claim keeps_promise(family, open, characters, completes)

  gains.gains_the_same(family, characters, candidate, open)
  prove every character in characters {
    tags_gained(family, without(characters, character), open).size < completes.size
  } by {
    prove any letter in wanted {
      not draws_with(family, without(characters, character), letter)
    }

    gains.gains_fewer(family, without(characters, character), candidate, open)
  }
}
