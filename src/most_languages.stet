// Looks for the families that cover the most languages, when there's no room to draw everything.
// As in cover.stet, `drawn[family]` is the set of letters that a family draws. A language is
// covered when all of its `needs` are drawn.
import bitset { BitSet }
import ./budget { Budget, OutOfSteps }
import ./cover { together, union, without }

// Returns `known`, unless up to `room` families cover more languages. Then it returns those that
// cover the most, or the best that were found before the steps ran out.
pub fn improve(
  known: [Size],
  drawn: [BitSet],
  needs: [BitSet],
  room: Size,
  steps: Size,
) -> List<Size> {
  proved require known.size <= room
  claim result.size <= room

  (met, drawable) = (together(drawn, known), union(drawn))
  var search = Search {
    drawn,
    rarity: cover.count_drawers(drawn, drawable),
    room,
    budget: Budget { steps },
    best: copy known,
    record: needs.count(letters => met.has_all(letters)),
  }

  everyone: List<Size> = List.filled_by(drawn.size, family => family)
  search.extend(
    [],
    needs.filter(letters => drawable.has_all(letters)),
    everyone,
  ) catch OutOfSteps(_) {}
  take search.best
}

type Search {
  drawn: [BitSet],
  rarity: List<Int>,
  room: Size,
  budget: Budget,
  best: List<Size>,
  record: Int,  // How many languages `best` covers.
}

// Tries adding the `offered` families to those `listed`. `lacking` has what's still needed by each
// language that hasn't been given up. Either the list gets a family that draws the rarest of those
// letters, or it gives up the languages that need it.
// allow(may-not-terminate): each call lists one more family, and a request allows a dozen at most.
fn Search.extend(edit self, listed: [Size], take lacking: List<BitSet>, offered: [Size]) {
  proved require listed.size <= @room and @best.size <= @room
  claim @room == old @room and @best.size <= @room

  @budget.spend(lacking.sum(letters => letters.key().size + 1))
  covered = lacking.count(letters => letters.is_empty())
  if covered > @record { (@best, @record) = (copy listed, covered) }
  if listed.size == @room { return }

  var untried = copy offered
  while lacking.size > @record {
    open = union(lacking)
    open_letters = open.list()
    rarest = open_letters.min_by(letter => @rarity[letter]) else return
    words = open.key().size
    candidates = untried.filter(family => @drawn[family].has(rarest))
    @budget.spend(open_letters.size + untried.size + (lacking.size + candidates.size) * words)

    // A family that leaves all that an earlier one did can do no better.
    var tried = List<BitSet>()
    for family in candidates.sorted_by(family => -@drawn[family].count_shared(open)) {
      left = without(open, @drawn[family])
      @budget.spend((tried.size + 1) * words)
      if tried.any(earlier => left.has_all(earlier)) { continue }

      @extend(listed + [family], lacking.map(letters => without(letters, @drawn[family])), untried)
      tried.push(left)
    }

    untried.retain(family => not @drawn[family].has(rarest))
    lacking.retain(letters => not letters.has(rarest))
  }
}
