// Why the search in additions.stet keeps a suggestion's promise.
part of additions

proof fn more_completes_more(
  family: Family,
  few: [Char],
  many: [Char],
  alphabets: [read Alphabet],
) {
  require is_part_of(few, many)
  claim if completes_all(family, few, alphabets) { completes_all(family, many, alphabets) }

  gains.more_draws_more(family, few, many)
}

// Fewer characters never complete more, and never make another less needed.
proof fn with_fewer(family: Family, few: [Char], many: [Char], alphabets: [read Alphabet]) {
  require is_part_of(few, many)
  claim if completes_all(family, few, alphabets) { completes_all(family, many, alphabets) }
  claim every character in many {
    if is_needed(family, many, character, alphabets) {
      is_needed(family, few, character, alphabets)
    }
  }

  more_completes_more(family, few, many, alphabets)
  prove every character in many {
    if is_needed(family, many, character, alphabets) {
      is_needed(family, few, character, alphabets)
    }
  } by {
    more_completes_more(family, without(few, character), without(many, character), alphabets)
  }
}

// Leaving out a character can only lose a letter that has it.
proof fn users_decide(
  family: Family,
  added: [Char],
  rest: [Char],
  character: Char,
  users: [read Letter],
  alphabets: [read Alphabet],
) {
  require completes_all(family, added, alphabets), are_users(users, character, alphabets)
  require every other in added { other == character or rest.has(other) }
  claim completes_all(family, rest, alphabets)
    == every letter in users { draws_with(family, rest, letter) }

  prove every alphabet in alphabets {
    every letter in alphabet.letters {
      if not has_character(letter, character) { draws_with(family, rest, letter) }
    }
  } by {
    gains.still_draws(family, added, rest, letter)
  }
}
