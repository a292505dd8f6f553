// The list to give when none was found that draws all that it can. It goes first for the most
// languages, and then for the most letters. `drawn[family]` has the demands that a family meets.
import bitset { BitSet }
import ./cover
import ./demands { Demands }

// It's no worse than any one family, or than any of the `rivals`. Ties go to the earlier family.
pub fn choose(demands: Demands, drawn: [BitSet], rivals: [List<Size>], most: Size) -> List<Size> {
  proved require every rival in rivals { rival.size <= most }
  claim result.size <= most

  lists =
    [grown(demands, drawn, [], most)] + rivals.map(rival => grown(demands, drawn, rival, most))
  lists.max_by(list => (demands.worth(together(drawn, list)), -list.size))
    else panic("there's at least one list")
}

// Keeps taking the family that adds the most worth, and drops any that's then of no use.
fn grown(demands: Demands, drawn: [BitSet], start: [Size], most: Size) -> List<Size> {
  proved require start.size <= most
  claim result.size <= most

  var families = copy start
  loop {
    cover.drop_spares(drawn, edit families)
    if families.size == most { return families }

    met = together(drawn, families)
    best = drawn.find_max_by(own => demands.worth(joined(met, own))) else return families
    if met.has_all(drawn[best]) { return families }
    families.push(best)
  }
}

fn together(drawn: [BitSet], families: [Size]) -> BitSet {
  var met = BitSet.new()
  for family in families { met.add_all(drawn[family]) }
  met
}

fn joined(met: BitSet, more: BitSet) -> BitSet {
  var both = copy met
  both.add_all(more)
  both
}
