// Which characters, if a designer added them to a family, would complete the most languages.
import ./appearances { distinct, first_appearances, follows, have_same_order }
import ./families { Family }
import ./fonts { Font }
import ./gains {
  draws_with, tags_gained, has_character, is_gained, is_part_of, spells_with, supports_with,
  without,
}
import ./jobs { Alphabet }
import ./letters { Letter, Spelling }
import ./missing
import ./names { Name }

part proofs/additions

pub data Addition { characters: List<Char>, completes: List<Name> }

// Drawing the characters gains just the languages that it names, and leaving any out gains fewer.
pub spec fn keeps_promise(
  family: Family,
  alphabets: [Alphabet],
  characters: [Char],
  completes: [Name],
) -> Bool {
  opaque

  not completes.is_empty()
    and completes == tags_gained(family, characters, alphabets)
    and every character in characters {
      tags_gained(family, without(characters, character), alphabets).size < completes.size
    }
}

spec fn all_keep_promise(family: Family, alphabets: [Alphabet], additions: [Addition]) -> Bool {
  every addition in additions {
    keeps_promise(family, alphabets, addition.characters, addition.completes)
  }
}

spec fn are_open(family: Family, alphabets: [Alphabet]) -> Bool {
  every alphabet in alphabets { not family.supports(alphabet.letters) }
}

// A character is only drawn in a font that lacks it, and only there does it come with its
// attachments, as a base or as a mark.
fn is_new(font: Font, added: Set<Char>, character: Char) -> Bool {
  added.has(character) and not font.has(character)
}

fn would_spell(font: Font, added: Set<Char>, spelling: Spelling) -> Bool {
  claim result == spells_with(font, added.keys(), spelling)

  spelling.characters.all(character => added.has(character) or font.has(character))
    and spelling.attachments.all(
      pair => is_new(font, added, pair.mark)
        or is_new(font, added, pair.base)
        or font.attaches(pair)
    )
}

fn would_spell_any(font: Font, added: Set<Char>, letter: Letter) -> Bool {
  would_spell(font, added, letter.written)
    or letter.equivalents.any(spelling => would_spell(font, added, spelling))
}

fn would_draw(family: Family, added: Set<Char>, letter: Letter) -> Bool {
  claim result == draws_with(family, added.keys(), letter)

  family.faces.all(face => would_spell_any(face.font, added, letter))
}

fn would_support(family: Family, added: Set<Char>, wanted: [Letter]) -> Bool {
  claim result == supports_with(family, added.keys(), wanted)

  wanted.all(letter => would_draw(family, added, letter))
}

// Returns the languages that the family doesn't support, each with only the letters that it lacks.
pub fn incomplete(family: Family, alphabets: [Alphabet]) -> List<Alphabet> {
  claim are_open(family, result)
  claim gain_alike(family, result, alphabets)

  var open = List<Alphabet>()
  for at, alphabet in alphabets {
    // A letter that's drawn stays drawn, so leaving it out changes nothing that can be gained.
    invariant are_open(family, open) and gain_alike(family, open, alphabets[..at])

    letters = alphabet.letters.filter(letter => not family.draws(letter))
    proof only_the_undrawn_matter(family, open, alphabets[..at], alphabet, Alphabet {
      tag: alphabet.tag,
      letters,
    })

    if not letters.is_empty() { open.push(Alphabet { tag: alphabet.tag, letters }) }
  }

  open
}

spec fn gain_alike(family: Family, a: [Alphabet], b: [Alphabet]) -> Bool {
  every added: List<Char> {
    tags_gained(family, added, a) == tags_gained(family, added, b)
  }
}

// Each letter as it's written, and then its equivalents.
spec fn spelled(letter: Letter) -> [Char] {
  letter.written.characters + letter.equivalents.flat_map(spelling => spelling.characters)
}

spec fn all_spellings(wanted: [Letter]) -> [Char] { wanted.flat_map(letter => spelled(letter)) }

// A suggestion's characters are in order of first appearance here.
pub spec fn text_of(alphabets: [Alphabet], tags: [Name]) -> [Char] {
  alphabets.flat_map(alphabet => if tags.has(alphabet.tag) {
    all_spellings(alphabet.letters)
  } else {
    []
  })
}

// Returns up to `limit` sets of up to `most` characters that each complete a language, best first.
// A set's characters are in order of first appearance in the languages that it completes, which
// keep the order of `alphabets`.
pub fn rank(family: Family, alphabets: [Alphabet], most: Size, limit: Size) -> List<Addition> {
  claim all_keep_promise(family, alphabets, result)
  claim every addition in result {
    follows(addition.characters, text_of(alphabets, addition.completes))
  }

  claim result.size <= limit

  // A character may first appear in a letter that the family already draws.
  repertoires = alphabets.map(alphabet => repertoire(alphabet))
  open = incomplete(family, alphabets)
  found = search(family, open, most)
  found.first_items(limit).map(addition => {
    characters = in_order(addition, alphabets, repertoires)
    proof promise_carries_over(family, open, alphabets, addition, characters)
    Addition { ..addition, characters }
  })
}

// Each of the language's characters, once, in order of first appearance.
fn repertoire(alphabet: Alphabet) -> List<Char> {
  claim have_same_order(result, all_spellings(alphabet.letters))

  distinct(alphabet.letters.flat_map(letter => characters_of(letter)))
}

spec fn puts_in_order(ordered: [Char], characters: [Char], text: [Char]) -> Bool {
  follows(ordered, text) and is_part_of(ordered, characters) and every character in characters {
    if text.has(character) { ordered.has(character) }
  }
}

fn in_order(addition: Addition, alphabets: [Alphabet], repertoires: [List<Char>]) -> List<Char> {
  require repertoires.size == alphabets.size
  proved require every at, alphabet in alphabets {
    have_same_order(repertoires[at], all_spellings(alphabet.letters))
  }

  claim puts_in_order(result, addition.characters, text_of(alphabets, addition.completes))

  named = Set.of(addition.completes)
  var text = List<Char>()
  for at, alphabet in alphabets {
    // The repertoires are much shorter than the letters, but their order is the same.
    invariant have_same_order(text, text_of(alphabets[..at], addition.completes))

    spec done = text_of(alphabets[..at], addition.completes)
    if named.has(alphabet.tag) {
      proof appearances.join_keeps_order(
        text,
        done,
        repertoires[at],
        all_spellings(alphabet.letters),
      )
      text.extend(repertoires[at])
    }
  }

  ordered = first_appearances(text, Set.of(addition.characters))
  proof appearances.follows_either(ordered, text, text_of(alphabets, addition.completes))
  ordered
}

// Finding the very best is NP-hard, so this tries each single character, what each language lacks,
// the fewest characters that would complete it, and some unions of those.
fn search(family: Family, open: [Alphabet], most: Size) -> List<Addition> {
  proved require are_open(family, open)
  claim all_keep_promise(family, open, result)

  candidates = open.flat_map(alphabet => candidates_for(family, alphabet.letters, most))
  var tried = Set<List<Char>>()
  simple = best_first(
    score(family, open, candidates.filter(characters => characters.size <= most), edit tried)
  )
  best = simple.first() else return []

  grown = unions([], simple, most) + unions(best.characters, simple, most)
  best_first(simple + score(family, open, grown, edit tried))
}

fn best_first(additions: [Addition]) -> List<Addition> {
  claim is_permutation(result, additions)

  additions.sorted_by(addition => (-addition.completes.size, addition.characters.size))
}

fn candidates_for(family: Family, undrawn: [Letter], most: Size) -> List<List<Char>> {
  // A character that's enough by itself has to be in some spelling of the first letter.
  singles: List<List<Char>> = characters_of(undrawn[0])
    .filter(character => family.faces.any(face => not face.font.has(character)))
    .map(character => [character])

  // Letters that leave no choice go first, and each letter's marks before its accented form.
  choices = undrawn.map(letter => decomposed(letter))
  var steps = steps_per_language
  least =
    fewest(family, choices.sorted_by(letter => letter.equivalents.size), Set(), most, edit steps)

  singles + [
    missing.in_family(family, undrawn).characters,
    missing.in_family(family, choices).characters,
    least else [],
  ]
}

// A few milliseconds of searching. A step is about one lookup in a font.
const steps_per_language = 100_000

// Returns `chosen` and as few more characters as will draw the letters, if that's `most` or fewer
// in all. Once the steps run out, it returns the best that it has found.
// allow(may-not-terminate): each call chooses another character, and a request allows 100 at most.
fn fewest(
  family: Family,
  wanted: [Letter],
  chosen: Set<Char>,
  most: Int,
  edit steps: Int,
) -> List<Char>? {
  at = wanted.find_where(letter => {
    steps -= family.faces.size
    not would_draw(family, chosen, letter)
  }) else return chosen.keys()

  face = family.faces.first_where(
    each_one => not would_spell_any(each_one.font, chosen, wanted[at])
  ) else panic("some style doesn't draw this letter")

  var best: List<Char>? = none, room = most
  for spelling in spellings(wanted[at]) {
    var grown = copy chosen
    grown.extend(spelling.characters.filter(character => not face.font.has(character)))
    steps -= grown.size
    if grown.size > room or not would_spell(face.font, grown, spelling) { continue }

    if fewest(family, wanted[at..], grown, room, edit steps) is some(found) {
      room = found.size - 1
      best = found
    }

    if steps <= 0 { break }
  }

  best
}

fn spellings(letter: Letter) -> List<Spelling> { [letter.written] + letter.equivalents }

fn characters_of(letter: Letter) -> List<Char> {
  claim result == spelled(letter)
  claim every character: Char { result.has(character) == has_character(letter, character) }

  letter.written.characters + letter.equivalents.flat_map(spelling => spelling.characters)
}

// The same letter, written in its longest spelling. A few marks can stand in for many letters.
fn decomposed(letter: Letter) -> Letter {
  longest_first = spellings(letter).sorted_by(spelling => -spelling.characters.size)
  Letter { written: longest_first[0], equivalents: copy longest_first[1..] }
}

// Grows `start` one addition at a time, always by the one that brings the fewest new characters.
fn unions(start: [Char], additions: [Addition], most: Size) -> List<List<Char>> {
  var chosen = Set.of(start), steps = List<List<Char>>()
  loop {
    extras =
      additions.map(addition => addition.characters.filter(character => not chosen.has(character)))
    fitting = extras.filter(extra => 1 <= extra.size <= most - chosen.size)
    chosen.extend(fitting.min_by(extra => extra.size) else return steps)
    steps.push(chosen.keys())
  }
}

// Cuts each candidate down to the characters that it needs. Leaves out those that complete nothing,
// and those that were already tried.
fn score(
  family: Family,
  open: [Alphabet],
  candidates: [List<Char>],
  edit tried: Set<List<Char>>,
) -> List<Addition> {
  proved require are_open(family, open)
  claim all_keep_promise(family, open, result)

  var additions = List<Addition>()
  for candidate in candidates {
    if not tried.add(candidate.sorted()) { continue }

    completed = completed_by(family, open, candidate)
    if completed.is_empty() { continue }

    characters = needed(family, completed, candidate)
    if characters.size == candidate.size or tried.add(characters.sorted()) {
      completes = completed.map(alphabet => alphabet.tag)
      proof cut_down_keeps_promise(family, open, candidate, completed, characters)
      additions.push(Addition { characters, completes })
    }
  }

  additions
}

fn completed_by(family: Family, open: [Alphabet], candidate: [Char]) -> List<read Alphabet> {
  from open
  proved require are_open(family, open)
  claim result == open.filter(alphabet => is_gained(family, candidate, alphabet))

  added = Set.of(candidate)
  proof gains.more_draws_more(family, candidate, added.keys())
  proof gains.more_draws_more(family, added.keys(), candidate)
  var completed = List<read Alphabet>()
  for at, alphabet in open {
    invariant completed == open[..at].filter(done => is_gained(family, candidate, done))

    if would_support(family, added, alphabet.letters) { completed.push(alphabet) }
  }

  completed
}

// Returns part of `candidate` that completes the same languages, with no character to spare. One
// pass is enough, since leaving a character out never makes another less needed.
fn needed(family: Family, completed: [read Alphabet], candidate: [Char]) -> List<Char> {
  proved require completes_all(family, candidate, completed)
  claim is_part_of(result, candidate) and completes_all(family, result, completed)
  claim every character in result { is_needed(family, result, character, completed) }

  users = users_of(candidate, completed)

  // The least used go first, so that a mark is kept in place of the letters that it stands in for.
  var kept = Set.of(candidate)
  order = candidate.sorted_by(each_one => users[each_one].size)
  proof with_fewer(family, candidate, kept.keys(), completed)
  for at, character in order {
    invariant is_part_of(kept.keys(), candidate) and completes_all(family, kept.keys(), completed)
    invariant every tried in order[..at] {
      if kept.has(tried) { is_needed(family, kept.keys(), tried, completed) }
    }

    spec before = kept.keys()
    kept.swap_remove(character)
    spec rest = kept.keys()
    prove every other: Char {
      rest.has(other) == (before.has(other) and other != character)
    }

    proof users_decide(family, before, rest, character, users[character], completed)
    if not users[character].all(letter => would_draw(family, kept, letter)) {
      kept.add(character)
      proof with_fewer(family, before, kept.keys(), completed)
      proof with_fewer(family, without(before, character), rest, completed)
    }

    proof with_fewer(family, kept.keys(), before, completed)
  }

  found = candidate.filter(character => kept.has(character))
  proof with_fewer(family, kept.keys(), found, completed)
  proof with_fewer(family, found, kept.keys(), completed)
  prove every character in found { order.has(character) }
  found
}

spec fn completes_all(family: Family, added: [Char], alphabets: [read Alphabet]) -> Bool {
  opaque

  every alphabet in alphabets { supports_with(family, added, alphabet.letters) }
}

spec fn is_needed(
  family: Family,
  added: [Char],
  character: Char,
  alphabets: [read Alphabet],
) -> Bool {
  not completes_all(family, without(added, character), alphabets)
}

// `users` are the alphabets' letters that have the character.
spec fn are_users(users: [read Letter], character: Char, alphabets: [read Alphabet]) -> Bool {
  (every letter in users {
    any alphabet in alphabets { alphabet.letters.has(letter) }
  })
    and every alphabet in alphabets {
      every letter in alphabet.letters {
        if has_character(letter, character) { users.has(letter) }
      }
    }
}

// For each of the characters, the letters that have it in some spelling.
fn users_of(characters: [Char], alphabets: [read Alphabet]) -> Map<Char, List<read Letter>> {
  from alphabets
  claim every character in characters {
    result.get(character) is some(letters) and are_users(letters, character, alphabets)
  }

  var users = Map.of(characters, character => (character, List<read Letter>()))
  for done, alphabet in alphabets {
    invariant every _, letters in users {
      every letter in letters {
        any other in alphabets { other.letters.has(letter) }
      }
    }

    invariant every other in alphabets[..done] {
      every letter in other.letters { is_listed(users, letter) }
    }

    for at, letter in alphabet.letters {
      invariant every _, letters in users {
        every one in letters {
          any other in alphabets { other.letters.has(one) }
        }
      }

      invariant every other in alphabets[..done] {
        every one in other.letters { is_listed(users, one) }
      }

      invariant every one in alphabet.letters[..at] { is_listed(users, one) }

      add_user(edit users, letter)
    }
  }

  users
}

spec fn is_listed(users: Map<Char, List<read Letter>>, letter: Letter) -> Bool {
  every character, letters in users {
    if has_character(letter, character) { letters.has(letter) }
  }
}

fn add_user(edit users: Map<Char, List<read Letter>>, letter: read Letter) {
  from letter

  claim every character: Char { users.has(character) == (old users).has(character) }
  claim is_listed(users, letter)
  claim every character, letters in users {
    (every one in (old users)[character] { letters.has(one) })
      and every one in letters { one == letter or (old users)[character].has(one) }
  }

  own = characters_of(letter)
  for at, character in own {
    invariant every done in own[..at] {
      if users.get(done) is some(letters) { letters.has(letter) }
    }

    if edit users.get(character) is some(letters) { letters.push(letter) }
  }
}
