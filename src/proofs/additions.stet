// Why the search in additions.stet keeps a suggestion's promise.
part of additions

proof fn more_draws_all(family: Family, few: [Char], many: [Char], wanted: [read Letter]) {
  require is_part_of(few, many)
  claim if draws_all(family, few, wanted) { draws_all(family, many, wanted) }
}

// Fewer characters never draw more, and never make another less needed.
proof fn with_fewer(family: Family, few: [Char], many: [Char], wanted: [read Letter]) {
  require is_part_of(few, many)
  claim if draws_all(family, few, wanted) { draws_all(family, many, wanted) }
  claim every character in many {
    if is_needed(family, many, character, wanted) { is_needed(family, few, character, wanted) }
  }

  prove every character in many {
    if is_needed(family, many, character, wanted) { is_needed(family, few, character, wanted) }
  } by {
    more_draws_all(family, without(few, character), without(many, character), wanted)
  }
}

// Leaving out a character can only lose a letter that has it.
proof fn users_decide(
  family: Family,
  added: [Char],
  rest: [Char],
  character: Char,
  users: [read Letter],
  wanted: [read Letter],
) {
  require draws_all(family, added, wanted), are_users(users, character, wanted)
  require every other in added { other == character or rest.has(other) }
  claim draws_all(family, rest, wanted)
    == every letter in users { draws_with(family, rest, letter) }
}

// `wanted` has just the letters of the languages that the characters gain.
spec fn are_their_letters(
  wanted: [read Letter],
  family: Family,
  added: [Char],
  open: [Alphabet],
) -> Bool {
  (every letter in wanted {
    any alphabet in open {
      is_gained(family, added, alphabet) and alphabet.letters.has(letter)
    }
  })
    and every alphabet in open {
      if is_gained(family, added, alphabet) {
        every letter in alphabet.letters { wanted.has(letter) }
      }
    }
}

proof fn cut_down_keeps_promise(
  family: Family,
  open: [Alphabet],
  candidate: [Char],
  wanted: [read Letter],
  characters: [Char],
) {
  spec completes = tags_gained(family, candidate, open)

  require are_their_letters(wanted, family, candidate, open), not completes.is_empty()
  require is_part_of(characters, candidate), draws_all(family, characters, wanted)
  require every character in characters { is_needed(family, characters, character, wanted) }

  claim keeps_promise(family, open, characters, completes)

  gains.gains_the_same(family, characters, candidate, open)
  prove every character in characters {
    tags_gained(family, without(characters, character), open).size < completes.size
  } by {
    prove any letter in wanted {
      not draws_with(family, without(characters, character), letter)
    }

    gains.gains_fewer(family, without(characters, character), candidate, open)
  }
}

proof fn only_the_undrawn_matter(
  family: Family,
  open: [Alphabet],
  done: [Alphabet],
  whole: Alphabet,
  undrawn: Alphabet,
) {
  require gain_alike(family, open, done)
  require undrawn.tag == whole.tag,
    undrawn.letters == whole.letters.filter(letter => not family.draws(letter))
  claim gain_alike(
    family,
    if undrawn.letters.is_empty() { open } else { open + [undrawn] },
    done + [whole],
  )
  claim family.supports(undrawn.letters) == undrawn.letters.is_empty()

  prove family.supports(whole.letters) == undrawn.letters.is_empty()
  prove family.supports(undrawn.letters) == undrawn.letters.is_empty()
  prove every added: List<Char> {
    is_gained(family, added, whole) == is_gained(family, added, undrawn)
  } by {
    prove every letter in whole.letters {
      if family.draws(letter) { draws_with(family, added, letter) }
    } by {
      gains.nothing_is_lost(family, added, letter)
    }
  }
}

// A character that's needed is in one of the languages, so putting them in order loses none.
proof fn promise_carries_over(
  family: Family,
  open: [Alphabet],
  alphabets: [Alphabet],
  addition: Addition,
  ordered: List<Char>,
) {
  spec given = addition.characters

  require gain_alike(family, open, alphabets),
    keeps_promise(family, open, given, addition.completes)
  require puts_in_order(ordered, given, text_of(alphabets, addition.completes))

  claim keeps_promise(family, alphabets, ordered, addition.completes)

  prove tags_gained(family, given, alphabets) == addition.completes
  prove every alphabet in alphabets {
    if is_gained(family, given, alphabet) { is_gained(family, ordered, alphabet) }
  } by {
    only_its_own_matter(family, given, ordered, alphabet.letters)
  }

  gains.gains_the_same(family, ordered, given, alphabets)
  prove every character in ordered {
    tags_gained(family, without(ordered, character), alphabets).size < addition.completes.size
  } by {
    gains.gains_no_more(family, without(ordered, character), without(given, character), alphabets)
  }
}

proof fn only_its_own_matter(family: Family, added: [Char], others: [Char], wanted: [Letter]) {
  require supports_with(family, added, wanted)
  require every character in added {
    if all_spellings(wanted).has(character) { others.has(character) }
  }

  claim supports_with(family, others, wanted)

  prove every letter in wanted { draws_with(family, others, letter) } by {
    spec own = spelled(letter)
    prove every character in own { all_spellings(wanted).has(character) }

    gains.still_draws(family, added, others, letter)
  }
}
