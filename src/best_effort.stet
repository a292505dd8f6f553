// The families to add to the leads when no list was found that draws all that it can. It goes first
// for the most languages, and then for the most different letters. `drawn[family]` has the demands
// that a family meets.
import bitset { BitSet }
import ./cover { together }
import ./demands { Demands }

// It's no worse than any one family, or than any of the `rivals`. Ties go to the earlier family.
pub fn choose(
  demands: Demands,
  drawn: [BitSet],
  leads: [Size],
  rivals: [List<Size>],
  most: Size,
) -> List<Size> {
  proved require every rival in rivals { rival.size <= most }
  claim result.size <= most

  tallies = drawn.map(met => demands.tallied(met))
  (led, added) = (together(tallies, leads), cover.beyond(tallies, leads))
  lists = [grown(demands, led, added, [], most)]
    + rivals.map(rival => grown(demands, led, added, rival, most))
  lists.max_by(list => (demands.worth(joined(led, together(added, list))), -list.size))
    else panic("there's at least one list")
}

// A list that goes for the most different letters alone.
pub fn by_letters(demands: Demands, drawn: [BitSet], leads: [Size], most: Size) -> List<Size> {
  claim result.size <= most

  cover.greedy(cover.beyond(drawn.map(met => demands.tallied(met)), leads), demands.variants, most)
}

// Keeps taking the family that adds the most worth, and drops any that's then of no use. One that
// only draws a letter for another of its languages adds no worth, but is better than none.
fn grown(demands: Demands, led: BitSet, added: [BitSet], start: [Size], most: Size) -> List<Size> {
  proved require start.size <= most
  claim result.size <= most

  var families = copy start
  loop {
    cover.drop_spares(added, edit families)
    if families.size == most { return families }

    met = joined(led, together(added, families))
    best = added.find_max_by(own => (demands.worth(joined(met, own)), not met.has_all(own)))
      else return families
    if met.has_all(added[best]) { return families }
    families.push(best)
  }
}

fn joined(met: BitSet, more: BitSet) -> BitSet {
  var both = copy met
  both.add_all(more)
  both
}
