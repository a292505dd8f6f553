// The families to add to the leads when no list was found that draws all that it can. It goes first
// for the most languages, and then for the most different letters.
import bitset { BitSet }
import ./cover { together }
import ./demands { Demands }
import ./most_languages

// `led` has the tallied demands that the leads meet, and `added[family]` the others that it does.
pub type Prospects { demands: read Demands, led: BitSet, added: List<BitSet> }

// `met[family]` has the demands that a family meets.
pub fn Prospects.of(demands: Demands, met: [BitSet], leads: [Size]) -> Prospects {
  tallied = met.map(own => demands.tallied(own))
  Prospects { demands, led: together(tallied, leads), added: cover.beyond(tallied, leads) }
}

// A list that goes for the most different letters alone.
pub fn Prospects.by_letters(self, most: Size) -> List<Size> {
  claim result.size <= most

  cover.greedy(@added, @demands.variants, most)
}

// It's no worse than any of the `starts` once they're grown, and covers the most languages that any
// list could, unless the steps run out. Ties go to the earlier family.
pub fn Prospects.choose(self, starts: [List<Size>], most: Size, steps: Size) -> List<Size> {
  proved require every start in starts { start.size <= most }
  claim result.size <= most

  best = @best_of(starts.map(start => @grown(start, most)))
  if most <= 1 { return best }

  needs = @demands.needs.map(own => cover.without(own, @led))
  @grown(most_languages.improve(best, @added, needs, most, steps), most)
}

// Of those that are worth the most, it's the first of the shortest.
pub fn Prospects.best_of(self, lists: [List<Size>]) -> List<Size> {
  claim lists.has(result)

  lists.max_by(list => (@demands.worth(@met_with(list)), -list.size))
    else panic("one list is always fit to choose")
}

// Keeps taking the family that adds the most worth, and drops any that's then of no use. One that
// only draws a letter for another of its languages adds no worth, but is better than none.
pub fn Prospects.grown(self, start: [Size], most: Size) -> List<Size> {
  proved require start.size <= most
  claim result.size <= most

  everyone: List<Size> = List.filled_by(@added.size, family => family)
  var families = copy start
  loop {
    cover.drop_spares(@added, edit families)
    if families.size == most { return families }

    met = @met_with(families)
    useful = everyone.filter(family => not met.has_all(@added[family]))
    best = useful.max_by(family => @demands.worth(joined(met, @added[family]))) else return families
    families.push(best)
  }
}

fn Prospects.met_with(self, families: [Size]) -> BitSet { joined(@led, together(@added, families)) }

fn joined(met: BitSet, more: BitSet) -> BitSet {
  var both = copy met
  both.add_all(more)
  both
}
