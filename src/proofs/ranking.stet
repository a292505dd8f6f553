// Why a suggestion's promise holds of the whole languages, and once its characters are in order.
part of ranking

proof fn only_the_undrawn_matter(
  family: Family,
  open: [Alphabet],
  done: [Alphabet],
  whole: Alphabet,
  undrawn: Alphabet,
) {
  require gain_alike(family, open, done)
  require undrawn.tag == whole.tag,
    undrawn.letters == whole.letters.filter(letter => not family.draws(letter))
  claim gain_alike(
    family,
    if undrawn.letters.is_empty() { open } else { open + [undrawn] },
    done + [whole],
  )
  claim family.supports(undrawn.letters) == undrawn.letters.is_empty()

  prove family.supports(whole.letters) == undrawn.letters.is_empty()
  prove family.supports(undrawn.letters) == undrawn.letters.is_empty()
  prove every added: List<Char> {
    is_gained(family, added, whole) == is_gained(family, added, undrawn)
  } by {
    prove every letter in whole.letters {
      if family.draws(letter) { draws_with(family, added, letter) }
    } by {
      gains.nothing_is_lost(family, added, letter)
    }
  }
}

// A character that's needed is in one of the languages, so putting them in order loses none.
proof fn promise_carries_over(
  family: Family,
  open: [Alphabet],
  alphabets: [Alphabet],
  addition: Addition,
  ordered: List<Char>,
) {
  spec given = addition.characters

  require gain_alike(family, open, alphabets),
    keeps_promise(family, open, given, addition.completes)
  require puts_in_order(ordered, given, text_of(alphabets, addition.completes))

  claim keeps_promise(family, alphabets, ordered, addition.completes)

  prove tags_gained(family, given, alphabets) == addition.completes
  prove every alphabet in alphabets {
    if is_gained(family, given, alphabet) { is_gained(family, ordered, alphabet) }
  } by {
    only_its_own_matter(family, given, ordered, alphabet.letters)
  }

  gains.gains_the_same(family, ordered, given, alphabets)
  prove every character in ordered {
    tags_gained(family, without(ordered, character), alphabets).size < addition.completes.size
  } by {
    gains.gains_no_more(family, without(ordered, character), without(given, character), alphabets)
  }
}

proof fn only_its_own_matter(family: Family, added: [Char], others: [Char], wanted: [Letter]) {
  require supports_with(family, added, wanted)
  require every character in added {
    if all_spellings(wanted).has(character) { others.has(character) }
  }

  claim supports_with(family, others, wanted)

  prove every letter in wanted { draws_with(family, others, letter) } by {
    spec own = spelled(letter)
    prove every character in own { all_spellings(wanted).has(character) }

    gains.still_draws(family, added, others, letter)
  }
}
