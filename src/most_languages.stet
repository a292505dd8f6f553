// Looks for the families that cover the most languages, when there's no room to meet everything.
// As in cover.stet, `met[family]` is the set of demands that a family meets. A language is
// covered when all of its `needs` are met.
import bitset { BitSet }
import ./budget { Budget, OutOfSteps }
import ./cover { together, union, without }

// Returns `known`, unless up to `room` families cover more languages. Then it returns those that
// cover the most, or the best that were found before the steps ran out.
pub fn improve(
  known: [Size],
  met: [BitSet],
  needs: [BitSet],
  room: Size,
  steps: Size,
) -> List<Size> {
  proved require known.size <= room
  claim result.size <= room

  (met_by_known, reachable) = (together(met, known), union(met))
  var search = Search {
    met,
    rarity: cover.count_meeting(met, reachable),
    room,
    budget: Budget { steps },
    best: copy known,
    record: needs.count(demands => met_by_known.has_all(demands)),
  }

  everyone: List<Size> = List.filled_by(met.size, family => family)
  search.extend(
    [],
    needs.filter(demands => reachable.has_all(demands)),
    everyone,
  ) catch OutOfSteps(_) {}
  take search.best
}

type Search {
  met: [BitSet],
  rarity: List<Int>,
  room: Size,
  budget: Budget,
  best: List<Size>,
  record: Int,  // How many languages `best` covers.
}

// Tries adding the `offered` families to those `listed`. `lacking` has what's still needed by each
// language that hasn't been given up. Either the list gets a family that meets the rarest of those
// demands, or it gives up the languages that need it.
// allow(may-not-terminate): each call lists one more family, and a request allows a dozen at most.
fn Search.extend(edit self, listed: [Size], take lacking: List<BitSet>, offered: [Size]) {
  proved require listed.size <= @room and @best.size <= @room
  claim @room == old @room and @best.size <= @room

  @budget.spend(lacking.sum(demands => demands.key().size + 1))
  covered = lacking.count(demands => demands.is_empty())
  if covered > @record { (@best, @record) = (copy listed, covered) }
  if listed.size == @room { return }

  var untried = copy offered
  while lacking.size > @record {
    open = union(lacking)
    open_demands = open.list()
    rarest = open_demands.min_by(demand => @rarity[demand]) else return
    words = open.key().size
    candidates = untried.filter(family => @met[family].has(rarest))
    @budget.spend(open_demands.size + untried.size + (lacking.size + candidates.size) * words)

    // A family that leaves all that an earlier one did can do no better.
    var tried = List<BitSet>()
    for family in candidates.sorted_by(family => -@met[family].count_shared(open)) {
      left = without(open, @met[family])
      @budget.spend((tried.size + 1) * words)
      if tried.any(earlier => left.has_all(earlier)) { continue }

      @extend(listed + [family], lacking.map(demands => without(demands, @met[family])), untried)
      tried.push(left)
    }

    untried.retain(family => not @met[family].has(rarest))
    lacking.retain(demands => not demands.has(rarest))
  }
}
