// Which characters, if a designer added them to a family, would complete the most languages.
import ./additions { Addition, all_fit, all_keep_promise, are_open, keeps_promise, spelled }
import ./appearances { follows }
import ./character_order { all_spellings, puts_in_order, text_of }
import ./exact_search { is_unbeaten }
import ./families { Family }
import ./gains { draws_with, tags_gained, is_gained, supports_with, without }
import ./goals { Ending }
import ./jobs { Alphabet }
import ./letters { Letter }
import ./numbering { Numbering }
import ./quick_sets
import ./trimming { cut_down }

part proofs/ranking

pub data Ranking { additions: List<Addition>, ending: Ending }

// A few seconds of searching for the very best set.
const search_steps = 100_000_000

spec fn leads_with_best(
  ranking: Ranking,
  family: Family,
  alphabets: [Alphabet],
  most: Int,
) -> Bool {
  if ranking.additions.first() is some(first) {
    is_unbeaten(family, alphabets, most, first.completes.size, first.characters.size)
  } else {
    is_unbeaten(family, alphabets, most, 0, 0)
  }
}

// Returns the languages that the family doesn't support, each with only the letters that it lacks.
pub fn incomplete(family: Family, alphabets: [Alphabet]) -> List<Alphabet> {
  claim are_open(family, result)
  claim gain_alike(family, result, alphabets)

  var open = List<Alphabet>()
  for at, alphabet in alphabets {
    // A letter that's drawn stays drawn, so leaving it out changes nothing that can be gained.
    invariant are_open(family, open) and gain_alike(family, open, alphabets[..at])

    letters = alphabet.letters.filter(letter => not family.draws(letter))
    proof only_the_undrawn_matter(family, open, alphabets[..at], alphabet, Alphabet {
      tag: alphabet.tag,
      letters,
    })

    if not letters.is_empty() { open.push(Alphabet { tag: alphabet.tag, letters }) }
  }

  open
}

spec fn gain_alike(family: Family, a: [Alphabet], b: [Alphabet]) -> Bool {
  every added: List<Char> {
    tags_gained(family, added, a) == tags_gained(family, added, b)
  }
}

// Returns up to `limit` sets of up to `most` characters that each complete a language, best first.
// A set's characters are in order of first appearance in the languages that it completes, which
// keep the order of `alphabets`.
pub fn rank(
  family: Family,
  alphabets: [Alphabet],
  most: Size,
  limit: Size,
  steps: Size = search_steps,
) -> Ranking {
  require limit >= 1
  claim all_keep_promise(family, alphabets, result.additions)
  claim every addition in result.additions {
    follows(addition.characters, text_of(alphabets, addition.completes))
  }

  claim result.additions.size <= limit and all_fit(result.additions, most)
  claim if result.ending is :best { leads_with_best(result, family, alphabets, most) }

  // A character may first appear in a letter that the family already draws.
  repertoires = alphabets.map(alphabet => character_order.repertoire(alphabet))
  open = incomplete(family, alphabets)
  found = search(family, open, most, steps)
  additions = found.additions.first_items(limit).map(addition => {
    characters = character_order.in_order(addition, alphabets, repertoires)
    proof promise_carries_over(family, open, alphabets, addition, characters)
    Addition { ..addition, characters }
  })

  Ranking { additions, ending: found.ending }
}

// The sets that are quick to find, led by a better one if a full search finds it.
fn search(family: Family, open: [Alphabet], most: Size, steps: Size) -> Ranking {
  proved require are_open(family, open)
  claim all_keep_promise(family, open, result.additions) and all_fit(result.additions, most)
  claim if result.ending is :best { leads_with_best(result, family, open, most) }

  numbered = Numbering.of(open)
  var additions = quick_sets.find(family, open, numbered, most)
  outcome = exact_search.best_set(family, open, additions.first()?.characters else [], most, steps)
  if cut_down(family, open, numbered, outcome.characters) is some(best)
      and (additions.is_empty() or best.place() < additions[0].place()) {
    additions.insert(0, best)
  }

  Ranking { additions, ending: outcome.ending }
}
