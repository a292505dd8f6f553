// The search for the very best set of characters. ways.stet turns each language into a goal, and
// goals.stet finds the set that meets the most of those.
import ./additions { are_open }
import ./budget { Budget, OutOfSteps }
import ./families { Family }
import ./gains { tags_gained }
import ./goals { Goal, Outcome }
import ./jobs { Alphabet }
import ./ways

// No set within the limit gains over `count` languages, and none of under `size` characters gains
// as many.
pub spec fn is_unbeaten(
  family: Family,
  alphabets: [Alphabet],
  most: Int,
  count: Int,
  size: Int,
) -> Bool {
  every rival: List<Char> {
    if rival.size <= most {
      tags_gained(family, rival, alphabets).size <= count
        and if rival.size < size { tags_gained(family, rival, alphabets).size < count }
    }
  }
}

// Returns `start`, or a better set of up to `most` characters.
pub fn best_set(
  family: Family,
  open: [Alphabet],
  start: [Char],
  most: Size,
  steps: Size,
) -> Outcome {
  proved require are_open(family, open), start.size <= most
  claim result.characters.size <= most
  claim if result.ending is :best {
    is_unbeaten(
      family,
      open,
      most,
      tags_gained(family, result.characters, open).size,
      result.characters.size,
    )
  }

  var budget = Budget { steps }, wanted = List<Goal>()
  for at, alphabet in open {
    invariant every added: List<Char> {
      if added.size <= most {
        goals.met_count(wanted, added) == tags_gained(family, added, open[..at]).size
      }
    }

    wanted.push(ways.to_support(family, alphabet.letters, most, edit budget) catch OutOfSteps(_) {
      return Outcome { characters: copy start, ending: :cut_short }
    })
  }

  goals.improve(wanted, start, most, edit budget)
}
