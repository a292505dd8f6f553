// The suggestions that are quick to find. They're all that's offered, apart from any better one
// that exact_search.stet finds to go first.
import ./additions {
  Addition, all_fit, all_keep_promise, are_open, characters_of, would_draw, would_spell,
  would_spell_any,
}
import ./budget { Budget }
import ./families { Family }
import ./jobs { Alphabet }
import ./letters { Letter, Spelling }
import ./missing
import ./numbering { Numbering }
import ./trimming { cut_down }

// Tries each single character, what each language lacks, the fewest characters that would complete
// it, and some unions of those.
pub fn find(family: Family, open: [Alphabet], numbered: Numbering, most: Size) -> List<Addition> {
  proved require are_open(family, open), numbered.is_of(open)
  claim all_keep_promise(family, open, result) and all_fit(result, most)

  candidates = open.flat_map(alphabet => candidates_for(family, alphabet.letters, most))
  var tried = Set<List<Char>>()
  simple = best_first(cut_down_each(family, open, numbered, candidates, most, edit tried))
  best = simple.first() else return []

  grown = unions([], simple, most) + unions(best.characters, simple, most)
  best_first(simple + cut_down_each(family, open, numbered, grown, most, edit tried))
}

fn best_first(additions: [Addition]) -> List<Addition> {
  claim is_permutation(result, additions)

  additions.sorted_by(addition => addition.place())
}

fn candidates_for(family: Family, undrawn: [Letter], most: Size) -> List<List<Char>> {
  // A character that's enough by itself has to be in some spelling of the first letter.
  singles: List<List<Char>> = characters_of(undrawn[0])
    .filter(character => family.faces.any(face => not face.font.has(character)))
    .map(character => [character])

  // Letters that leave no choice go first, and each letter's marks before its accented form.
  choices = undrawn.map(letter => decomposed(letter))
  var budget = Budget { steps: steps_per_language }
  least =
    fewest(family, choices.sorted_by(letter => letter.equivalents.size), Set(), most, edit budget)

  singles + [
    missing.in_family(family, undrawn).characters,
    missing.in_family(family, choices).characters,
    least else [],
  ]
}

// A few milliseconds of searching. A step is about one lookup in a font.
const steps_per_language = 100_000

// Returns `chosen` and as few more characters as will draw the letters, if that's `most` or fewer
// in all. Once the steps run out, it returns the best that it has found.
//
// ways.stet can't do this job. It lists every way to complete a language, and has nothing to show
// if its steps run out, as they can for Vietnamese. This follows one way to its end before it tries
// another, so that such a language still gets a suggestion.
// allow(may-not-terminate): each call chooses another character, and a request allows 100 at most.
fn fewest(
  family: Family,
  wanted: [Letter],
  chosen: Set<Char>,
  most: Int,
  edit budget: Budget,
) -> List<Char>? {
  at = wanted.find_where(letter => {
    budget.spend_on_credit(family.faces.size)
    not would_draw(family, chosen, letter)
  }) else return chosen.keys()

  face = family.faces.first_where(
    each_one => not would_spell_any(each_one.font, chosen, wanted[at])
  ) else panic("some style doesn't draw this letter")

  var best: List<Char>? = none, room = most
  for spelling in spellings(wanted[at]) {
    var grown = copy chosen
    grown.extend(spelling.characters.filter(character => not face.font.has(character)))
    budget.spend_on_credit(grown.size)
    if grown.size > room or not would_spell(face.font, grown, spelling) { continue }

    if fewest(family, wanted[at..], grown, room, edit budget) is some(found) {
      room = found.size - 1
      best = found
    }

    if budget.is_spent() { break }
  }

  best
}

fn spellings(letter: Letter) -> List<Spelling> { [letter.written] + letter.equivalents }

// The same letter, written in its longest spelling. A few marks can stand in for many letters.
fn decomposed(letter: Letter) -> Letter {
  longest_first = spellings(letter).sorted_by(spelling => -spelling.characters.size)
  Letter { written: longest_first[0], equivalents: copy longest_first[1..] }
}

// Grows `start` one addition at a time, always by the one that brings the fewest new characters.
// Returns each set along the way.
fn unions(start: [Char], additions: [Addition], most: Size) -> List<List<Char>> {
  var chosen = Set.of(start), sets = List<List<Char>>()
  loop {
    extras =
      additions.map(addition => addition.characters.filter(character => not chosen.has(character)))
    fitting = extras.filter(extra => 1 <= extra.size <= most - chosen.size)
    chosen.extend(fitting.min_by(extra => extra.size) else return sets)
    sets.push(chosen.keys())
  }
}

// Cuts each candidate down. Leaves out those that are too large, those that complete nothing, and
// those that were already tried.
fn cut_down_each(
  family: Family,
  open: [Alphabet],
  numbered: Numbering,
  candidates: [List<Char>],
  most: Size,
  edit tried: Set<List<Char>>,
) -> List<Addition> {
  proved require are_open(family, open), numbered.is_of(open)
  claim all_keep_promise(family, open, result) and all_fit(result, most)

  var additions = List<Addition>()
  for candidate in candidates {
    if candidate.size > most or not tried.add(candidate.sorted()) { continue }

    addition = cut_down(family, open, numbered, candidate) else continue
    if addition.characters.size == candidate.size or tried.add(addition.characters.sorted()) {
      additions.push(addition)
    }
  }

  additions
}
