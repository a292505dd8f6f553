// Which characters, if a designer added them to a family, would complete the most languages.
import ./appearances { distinct, first_appearances, follows, have_same_order }
import ./budget { Budget, OutOfSteps }
import ./families { Family }
import ./fonts { Font }
import ./gains {
  draws_with, tags_gained, has_character, is_gained, is_part_of, spells_with, supports_with,
  without,
}
import ./goals { Ending, Goal, Outcome }
import ./jobs { Alphabet }
import ./letters { Letter, Spelling }
import ./missing
import ./names { Name }
import ./numbering { Numbering }
import ./trimming { cut_down }
import ./ways

part proofs/additions

pub data Addition { characters: List<Char>, completes: List<Name> }
pub data Ranking { additions: List<Addition>, ending: Ending }

// A few seconds of searching for the very best set.
const search_steps = 100_000_000

// Drawing the characters gains just the languages that it names, and leaving any out gains fewer.
pub spec fn keeps_promise(
  family: Family,
  alphabets: [Alphabet],
  characters: [Char],
  completes: [Name],
) -> Bool {
  opaque

  not completes.is_empty()
    and completes == tags_gained(family, characters, alphabets)
    and every character in characters {
      tags_gained(family, without(characters, character), alphabets).size < completes.size
    }
}

spec fn all_keep_promise(family: Family, alphabets: [Alphabet], additions: [Addition]) -> Bool {
  every addition in additions {
    keeps_promise(family, alphabets, addition.characters, addition.completes)
  }
}

spec fn all_fit(additions: [Addition], most: Int) -> Bool {
  every addition in additions { addition.characters.size <= most }
}

// No set within the limit gains over `count` languages, and none of under `size` characters gains
// as many.
pub spec fn is_unbeaten(
  family: Family,
  alphabets: [Alphabet],
  most: Int,
  count: Int,
  size: Int,
) -> Bool {
  every rival: List<Char> {
    if rival.size <= most {
      tags_gained(family, rival, alphabets).size <= count
        and if rival.size < size { tags_gained(family, rival, alphabets).size < count }
    }
  }
}

spec fn leads_with_best(
  ranking: Ranking,
  family: Family,
  alphabets: [Alphabet],
  most: Int,
) -> Bool {
  if ranking.additions.first() is some(first) {
    is_unbeaten(family, alphabets, most, first.completes.size, first.characters.size)
  } else {
    is_unbeaten(family, alphabets, most, 0, 0)
  }
}

pub spec fn are_open(family: Family, alphabets: [Alphabet]) -> Bool {
  every alphabet in alphabets { not family.supports(alphabet.letters) }
}

// A character is only drawn in a font that lacks it, and only there does it come with its
// attachments, as a base or as a mark.
fn is_new(font: Font, added: Set<Char>, character: Char) -> Bool {
  added.has(character) and not font.has(character)
}

fn would_spell(font: Font, added: Set<Char>, spelling: Spelling) -> Bool {
  claim result == spells_with(font, added.keys(), spelling)

  spelling.characters.all(character => added.has(character) or font.has(character))
    and spelling.attachments.all(
      pair => is_new(font, added, pair.mark)
        or is_new(font, added, pair.base)
        or font.attaches(pair)
    )
}

fn would_spell_any(font: Font, added: Set<Char>, letter: Letter) -> Bool {
  would_spell(font, added, letter.written)
    or letter.equivalents.any(spelling => would_spell(font, added, spelling))
}

pub fn would_draw(family: Family, added: Set<Char>, letter: Letter) -> Bool {
  claim result == draws_with(family, added.keys(), letter)

  family.faces.all(face => would_spell_any(face.font, added, letter))
}

// Returns the languages that the family doesn't support, each with only the letters that it lacks.
pub fn incomplete(family: Family, alphabets: [Alphabet]) -> List<Alphabet> {
  claim are_open(family, result)
  claim gain_alike(family, result, alphabets)

  var open = List<Alphabet>()
  for at, alphabet in alphabets {
    // A letter that's drawn stays drawn, so leaving it out changes nothing that can be gained.
    invariant are_open(family, open) and gain_alike(family, open, alphabets[..at])

    letters = alphabet.letters.filter(letter => not family.draws(letter))
    proof only_the_undrawn_matter(family, open, alphabets[..at], alphabet, Alphabet {
      tag: alphabet.tag,
      letters,
    })

    if not letters.is_empty() { open.push(Alphabet { tag: alphabet.tag, letters }) }
  }

  open
}

spec fn gain_alike(family: Family, a: [Alphabet], b: [Alphabet]) -> Bool {
  every added: List<Char> {
    tags_gained(family, added, a) == tags_gained(family, added, b)
  }
}

// Each letter as it's written, and then its equivalents.
pub spec fn spelled(letter: Letter) -> [Char] {
  letter.written.characters + letter.equivalents.flat_map(spelling => spelling.characters)
}

spec fn all_spellings(wanted: [Letter]) -> [Char] { wanted.flat_map(letter => spelled(letter)) }

// A suggestion's characters are in order of first appearance here.
pub spec fn text_of(alphabets: [Alphabet], tags: [Name]) -> [Char] {
  alphabets.flat_map(alphabet => if tags.has(alphabet.tag) {
    all_spellings(alphabet.letters)
  } else {
    []
  })
}

// Returns up to `limit` sets of up to `most` characters that each complete a language, best first.
// A set's characters are in order of first appearance in the languages that it completes, which
// keep the order of `alphabets`.
pub fn rank(
  family: Family,
  alphabets: [Alphabet],
  most: Size,
  limit: Size,
  steps: Size = search_steps,
) -> Ranking {
  require limit >= 1
  claim all_keep_promise(family, alphabets, result.additions)
  claim every addition in result.additions {
    follows(addition.characters, text_of(alphabets, addition.completes))
  }

  claim result.additions.size <= limit and all_fit(result.additions, most)
  claim if result.ending is :best { leads_with_best(result, family, alphabets, most) }

  // A character may first appear in a letter that the family already draws.
  repertoires = alphabets.map(alphabet => repertoire(alphabet))
  open = incomplete(family, alphabets)
  found = search(family, open, most, steps)
  additions = found.additions.first_items(limit).map(addition => {
    characters = in_order(addition, alphabets, repertoires)
    proof promise_carries_over(family, open, alphabets, addition, characters)
    Addition { ..addition, characters }
  })

  Ranking { additions, ending: found.ending }
}

// Each of the language's characters, once, in order of first appearance.
fn repertoire(alphabet: Alphabet) -> List<Char> {
  claim have_same_order(result, all_spellings(alphabet.letters))

  distinct(alphabet.letters.flat_map(letter => characters_of(letter)))
}

spec fn puts_in_order(ordered: [Char], characters: [Char], text: [Char]) -> Bool {
  follows(ordered, text) and is_part_of(ordered, characters) and every character in characters {
    if text.has(character) { ordered.has(character) }
  }
}

fn in_order(addition: Addition, alphabets: [Alphabet], repertoires: [List<Char>]) -> List<Char> {
  require repertoires.size == alphabets.size
  proved require every at, alphabet in alphabets {
    have_same_order(repertoires[at], all_spellings(alphabet.letters))
  }

  claim puts_in_order(result, addition.characters, text_of(alphabets, addition.completes))
  claim result.size <= addition.characters.size

  named = Set.of(addition.completes)
  var text = List<Char>()
  for at, alphabet in alphabets {
    // The repertoires are much shorter than the letters, but their order is the same.
    invariant have_same_order(text, text_of(alphabets[..at], addition.completes))

    spec done = text_of(alphabets[..at], addition.completes)
    if named.has(alphabet.tag) {
      proof appearances.join_keeps_order(
        text,
        done,
        repertoires[at],
        all_spellings(alphabet.letters),
      )
      text.extend(repertoires[at])
    }
  }

  ordered = first_appearances(text, Set.of(addition.characters))
  proof appearances.follows_either(ordered, text, text_of(alphabets, addition.completes))
  proof pigeonhole(ordered, one => one, addition.characters)
  ordered
}

// The sets that are quick to find, led by a better one if a full search finds it.
fn search(family: Family, open: [Alphabet], most: Size, steps: Size) -> Ranking {
  proved require are_open(family, open)
  claim all_keep_promise(family, open, result.additions) and all_fit(result.additions, most)
  claim if result.ending is :best { leads_with_best(result, family, open, most) }

  numbered = Numbering.of(open)
  var additions = quick_sets(family, open, numbered, most)
  outcome = best_set(family, open, additions.first()?.characters else [], most, steps)
  if cut_down(family, open, numbered, outcome.characters) is some(best)
      and (additions.is_empty() or best.place() < additions[0].place()) {
    additions.insert(0, best)
  }

  Ranking { additions, ending: outcome.ending }
}

fn best_set(family: Family, open: [Alphabet], start: [Char], most: Size, steps: Size) -> Outcome {
  proved require are_open(family, open), start.size <= most
  claim result.characters.size <= most
  claim if result.ending is :best {
    is_unbeaten(
      family,
      open,
      most,
      tags_gained(family, result.characters, open).size,
      result.characters.size,
    )
  }

  var budget = Budget { steps }, wanted = List<Goal>()
  for at, alphabet in open {
    invariant every added: List<Char> {
      if added.size <= most {
        goals.met_count(wanted, added) == tags_gained(family, added, open[..at]).size
      }
    }

    wanted.push(ways.to_support(family, alphabet.letters, most, edit budget) catch OutOfSteps(_) {
      return Outcome { characters: copy start, ending: :cut_short }
    })
  }

  goals.improve(wanted, start, most, edit budget)
}

// Tries each single character, what each language lacks, the fewest characters that would complete
// it, and some unions of those.
fn quick_sets(family: Family, open: [Alphabet], numbered: Numbering, most: Size) -> List<Addition> {
  proved require are_open(family, open), numbered.is_of(open)
  claim all_keep_promise(family, open, result) and all_fit(result, most)

  candidates = open.flat_map(alphabet => candidates_for(family, alphabet.letters, most))
  var tried = Set<List<Char>>()
  simple = best_first(score(family, open, numbered, candidates, most, edit tried))
  best = simple.first() else return []

  grown = unions([], simple, most) + unions(best.characters, simple, most)
  best_first(simple + score(family, open, numbered, grown, most, edit tried))
}

fn best_first(additions: [Addition]) -> List<Addition> {
  claim is_permutation(result, additions)

  additions.sorted_by(addition => addition.place())
}

// The better of two has the lower place.
fn Addition.place(self) -> (Int, Int) { (-@completes.size, @characters.size) }

fn candidates_for(family: Family, undrawn: [Letter], most: Size) -> List<List<Char>> {
  // A character that's enough by itself has to be in some spelling of the first letter.
  singles: List<List<Char>> = characters_of(undrawn[0])
    .filter(character => family.faces.any(face => not face.font.has(character)))
    .map(character => [character])

  // Letters that leave no choice go first, and each letter's marks before its accented form.
  choices = undrawn.map(letter => decomposed(letter))
  var steps = steps_per_language
  least =
    fewest(family, choices.sorted_by(letter => letter.equivalents.size), Set(), most, edit steps)

  singles + [
    missing.in_family(family, undrawn).characters,
    missing.in_family(family, choices).characters,
    least else [],
  ]
}

// A few milliseconds of searching. A step is about one lookup in a font.
const steps_per_language = 100_000

// Returns `chosen` and as few more characters as will draw the letters, if that's `most` or fewer
// in all. Once the steps run out, it returns the best that it has found.
// allow(may-not-terminate): each call chooses another character, and a request allows 100 at most.
fn fewest(
  family: Family,
  wanted: [Letter],
  chosen: Set<Char>,
  most: Int,
  edit steps: Int,
) -> List<Char>? {
  at = wanted.find_where(letter => {
    steps -= family.faces.size
    not would_draw(family, chosen, letter)
  }) else return chosen.keys()

  face = family.faces.first_where(
    each_one => not would_spell_any(each_one.font, chosen, wanted[at])
  ) else panic("some style doesn't draw this letter")

  var best: List<Char>? = none, room = most
  for spelling in spellings(wanted[at]) {
    var grown = copy chosen
    grown.extend(spelling.characters.filter(character => not face.font.has(character)))
    steps -= grown.size
    if grown.size > room or not would_spell(face.font, grown, spelling) { continue }

    if fewest(family, wanted[at..], grown, room, edit steps) is some(found) {
      room = found.size - 1
      best = found
    }

    if steps <= 0 { break }
  }

  best
}

fn spellings(letter: Letter) -> List<Spelling> { [letter.written] + letter.equivalents }

pub fn characters_of(letter: Letter) -> List<Char> {
  claim result == spelled(letter)
  claim every character: Char { result.has(character) == has_character(letter, character) }

  letter.written.characters + letter.equivalents.flat_map(spelling => spelling.characters)
}

// The same letter, written in its longest spelling. A few marks can stand in for many letters.
fn decomposed(letter: Letter) -> Letter {
  longest_first = spellings(letter).sorted_by(spelling => -spelling.characters.size)
  Letter { written: longest_first[0], equivalents: copy longest_first[1..] }
}

// Grows `start` one addition at a time, always by the one that brings the fewest new characters.
fn unions(start: [Char], additions: [Addition], most: Size) -> List<List<Char>> {
  var chosen = Set.of(start), steps = List<List<Char>>()
  loop {
    extras =
      additions.map(addition => addition.characters.filter(character => not chosen.has(character)))
    fitting = extras.filter(extra => 1 <= extra.size <= most - chosen.size)
    chosen.extend(fitting.min_by(extra => extra.size) else return steps)
    steps.push(chosen.keys())
  }
}

// Cuts each candidate down. Leaves out those that are too large, those that complete nothing, and
// those that were already tried.
fn score(
  family: Family,
  open: [Alphabet],
  numbered: Numbering,
  candidates: [List<Char>],
  most: Size,
  edit tried: Set<List<Char>>,
) -> List<Addition> {
  proved require are_open(family, open), numbered.is_of(open)
  claim all_keep_promise(family, open, result) and all_fit(result, most)

  var additions = List<Addition>()
  for candidate in candidates {
    if candidate.size > most or not tried.add(candidate.sorted()) { continue }

    addition = cut_down(family, open, numbered, candidate) else continue
    if addition.characters.size == candidate.size or tried.add(addition.characters.sorted()) {
      additions.push(addition)
    }
  }

  additions
}
