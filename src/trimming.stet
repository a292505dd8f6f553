// Finds which languages a set of characters completes, and cuts it down to those that they need.
import bitset { BitSet }
import ./additions { Addition, are_open, characters_of, keeps_promise, would_draw }
import ./families { Family }
import ./gains { draws_with, tags_gained, has_character, is_gained, is_part_of, without }
import ./jobs { Alphabet }
import ./letters { Letter }
import ./numbering { Numbering }

part proofs/trimming

// Returns the candidate with only the characters that it needs, or none if it completes nothing.
pub fn cut_down(
  family: Family,
  open: [Alphabet],
  numbered: Numbering,
  candidate: [Char],
) -> Addition? {
  proved require are_open(family, open), numbered.is_of(open)
  claim (result is none) == tags_gained(family, candidate, open).is_empty()
  claim if result is some(addition) {
    keeps_promise(family, open, addition.characters, addition.completes)
      and addition.completes == tags_gained(family, candidate, open)
      and addition.characters.size <= candidate.size
  }

  completed = completed_by(family, open, numbered, candidate)
  if completed.is_empty() { return none }

  wanted = numbered.letters_of(completed)
  characters = needed(family, wanted, candidate)
  proof cut_down_keeps_promise(family, open, candidate, wanted, characters)
  Addition { characters, completes: completed.map(at => open[at].tag) }
}

spec fn are_gained(positions: [Size], family: Family, added: [Char], open: [Alphabet]) -> Bool {
  (every at in positions { at < open.size and is_gained(family, added, open[at]) })
    and every at, alphabet in open {
      if is_gained(family, added, alphabet) { positions.has(at) }
    }
}

// Returns the positions of the alphabets that the candidate completes.
fn completed_by(
  family: Family,
  open: [Alphabet],
  numbered: Numbering,
  candidate: [Char],
) -> List<Size> {
  proved require are_open(family, open), numbered.is_of(open)
  claim are_gained(result, family, candidate, open)
  claim result.map(at => open[at].tag) == tags_gained(family, candidate, open)

  added = Set.of(candidate)
  proof gains.more_draws_more(family, candidate, added.keys())
  proof gains.more_draws_more(family, added.keys(), candidate)
  var completed = List<Size>(), drawn = BitSet.new()
  for at in 0..open.size {
    // A letter that passed for one language passes for the next, since `added` is the same.
    invariant are_drawn(drawn, family, added.keys(), numbered.letters)
    invariant completed.map(done => open[done].tag) == tags_gained(family, candidate, open[..at])

    is_complete = would_draw_all(family, added, numbered.letters, numbered.numbers[at], edit drawn)
    prove is_complete == is_gained(family, candidate, open[at])
    if is_complete { completed.push(at) }
  }

  completed
}

spec fn are_drawn(drawn: BitSet, family: Family, added: [Char], letters: [Letter]) -> Bool {
  every number, letter in letters {
    if drawn.has(number) { draws_with(family, added, letter) }
  }
}

// `drawn` has the numbers of the letters that have already passed, which aren't tested again.
fn would_draw_all(
  family: Family,
  added: Set<Char>,
  letters: [Letter],
  numbers: [Size],
  edit drawn: BitSet,
) -> Bool {
  proved require every number in numbers { number < letters.size }
  proved require are_drawn(drawn, family, added.keys(), letters)
  claim are_drawn(drawn, family, added.keys(), letters)
  claim result == every number in numbers { draws_with(family, added.keys(), letters[number]) }

  for number in numbers {
    if drawn.has(number) { continue }
    if not would_draw(family, added, letters[number]) { return false }
    drawn.add(number)
  }

  true
}

// Returns part of `candidate` that draws the same letters, with no character to spare. One pass is
// enough, since leaving a character out never makes another less needed.
fn needed(family: Family, wanted: [read Letter], candidate: [Char]) -> List<Char> {
  proved require draws_all(family, candidate, wanted)
  claim is_part_of(result, candidate) and draws_all(family, result, wanted)
  claim every character in result { is_needed(family, result, character, wanted) }
  claim result.size <= candidate.size

  users = users_of(candidate, wanted)

  // The least used go first, so that a mark is kept in place of the letters that it stands in for.
  var kept = Set.of(candidate)
  order = candidate.sorted_by(each_one => users[each_one].size)
  proof with_fewer(family, candidate, kept.keys(), wanted)
  for at, character in order {
    invariant is_part_of(kept.keys(), candidate) and draws_all(family, kept.keys(), wanted)
    invariant every tried in order[..at] {
      if kept.has(tried) { is_needed(family, kept.keys(), tried, wanted) }
    }

    spec before = kept.keys()
    kept.swap_remove(character)
    spec rest = kept.keys()
    prove every other: Char {
      rest.has(other) == (before.has(other) and other != character)
    }

    proof users_decide(family, before, rest, character, users[character], wanted)
    if not users[character].all(letter => would_draw(family, kept, letter)) {
      kept.add(character)
      proof with_fewer(family, before, kept.keys(), wanted)
      proof with_fewer(family, without(before, character), rest, wanted)
    }

    proof with_fewer(family, kept.keys(), before, wanted)
  }

  found = candidate.filter(character => kept.has(character))
  proof with_fewer(family, kept.keys(), found, wanted)
  proof with_fewer(family, found, kept.keys(), wanted)
  prove every character in found { order.has(character) }
  found
}

spec fn draws_all(family: Family, added: [Char], wanted: [read Letter]) -> Bool {
  opaque

  every letter in wanted { draws_with(family, added, letter) }
}

spec fn is_needed(family: Family, added: [Char], character: Char, wanted: [read Letter]) -> Bool {
  not draws_all(family, without(added, character), wanted)
}

// `users` are those of the letters that have the character.
spec fn are_users(users: [read Letter], character: Char, wanted: [read Letter]) -> Bool {
  (every letter in users { wanted.has(letter) }) and every letter in wanted {
    if has_character(letter, character) { users.has(letter) }
  }
}

// For each of the characters, the letters that have it in some spelling.
fn users_of(characters: [Char], wanted: [read Letter]) -> Map<Char, List<read Letter>> {
  from wanted
  claim every character in characters {
    result.get(character) is some(letters) and are_users(letters, character, wanted)
  }

  var users = Map.of(characters, character => (character, List<read Letter>()))
  for at, letter in wanted {
    invariant every _, letters in users {
      every one in letters { wanted.has(one) }
    }

    invariant every one in wanted[..at] { is_listed(users, one) }

    add_user(edit users, letter)
  }

  users
}

spec fn is_listed(users: Map<Char, List<read Letter>>, letter: Letter) -> Bool {
  every character, letters in users {
    if has_character(letter, character) { letters.has(letter) }
  }
}

fn add_user(edit users: Map<Char, List<read Letter>>, letter: read Letter) {
  from letter

  claim every character: Char { users.has(character) == (old users).has(character) }
  claim is_listed(users, letter)
  claim every character, letters in users {
    (every one in (old users)[character] { letters.has(one) })
      and every one in letters { one == letter or (old users)[character].has(one) }
  }

  own = characters_of(letter)
  for at, character in own {
    invariant every done in own[..at] {
      if users.get(done) is some(letters) { letters.has(letter) }
    }

    if edit users.get(character) is some(letters) { letters.push(letter) }
  }
}
