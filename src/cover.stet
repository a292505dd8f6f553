// Finds the fewest families that draw some letters. Here both are only numbers: `drawn[family]` is
// the set of letters that a family draws.
import bitset { BitSet }

// How the search ended.
// - shortest: the list draws every letter that any family does, and no shorter one would.
// - over_limit: that would take more families than were allowed.
// - cut_short: the search ran out of steps, so there may be a better list.
pub type Ending = shortest | over_limit | cut_short

pub data Choice { families: List<Size>, ending: Ending }

// The problem is NP-hard, so the work is limited. A step is about one word of a set.
type Budget { steps: Int }
type OutOfSteps {}

fn Budget.spend(edit self, steps: Int) {
  if steps > @steps { fail OutOfSteps {} }
  @steps -= steps
}

pub fn choose(drawn: [BitSet], most: Size, steps: Size) -> Choice {
  var wanted = BitSet.new()
  for letters in drawn { wanted.add_all(letters) }

  rarity = count_drawers(drawn, wanted)
  var budget = Budget { steps }
  for room in 0..most + 1 {
    found = search(drawn, rarity, wanted, room, edit budget) catch OutOfSteps(_) {
      return Choice { families: greedy(drawn, wanted, most), ending: :cut_short }
    }

    if found is some(families) { return Choice { families, ending: :shortest } }
  }

  Choice { families: greedy(drawn, wanted, most), ending: :over_limit }
}

// For each letter, how many families draw it.
fn count_drawers(drawn: [BitSet], wanted: BitSet) -> List<Int> {
  var counts = List.filled(if wanted.last() is some(top) { top + 1 } else { 0 }, 0)
  for letters in drawn {
    for letter in letters.iter() { counts[letter] += 1 }
  }

  counts
}

fn without(open: BitSet, letters: BitSet) -> BitSet {
  var left = copy open
  left.remove_all(letters)
  left
}

// Returns up to `room` families that draw the `open` letters, or none if there are no such
// families. One of them has to draw the rarest letter, so only those that do are tried.
fn search(
  drawn: [BitSet],
  rarity: [Int],
  open: BitSet,
  room: Size,
  edit budget: Budget,
) -> List<Size>? {
  open_letters = open.list()
  rarest = open_letters.min_by(letter => rarity[letter]) else return []
  if room == 0 { return none }

  words = open.key().size
  candidates = drawers(drawn, rarest)
  budget.spend(open_letters.size + drawn.size + candidates.size * words)
  if room == 1 {
    return [try candidates.first_where(family => drawn[family].has_all(open))]
  }

  var dead_ends = List<BitSet>()
  for family in candidates.sorted_by(each_family => -drawn[each_family].count_shared(open)) {
    // Many families draw much the same letters. One that leaves all that a dead end did is another.
    left = without(open, drawn[family])
    budget.spend((dead_ends.size + 1) * words)
    if dead_ends.any(dead_end => left.has_all(dead_end)) { continue }

    if search(drawn, rarity, left, room - 1, edit budget) is some(rest) { return [family] + rest }
    dead_ends.push(left)
  }

  none
}

fn drawers(drawn: [BitSet], letter: Size) -> List<Size> {
  var families = List<Size>()
  for family, letters in drawn {
    if letters.has(letter) { families.push(family) }
  }

  families
}

// Keeps taking the family that adds the most letters, and drops any that's then of no use.
fn greedy(drawn: [BitSet], wanted: BitSet, most: Size) -> List<Size> {
  var families = List<Size>(), open = copy wanted
  while families.size < most and not open.is_empty() {
    best = drawn.find_max_by(letters => letters.count_shared(open)) else break
    families.push(best)
    open.remove_all(drawn[best])
    while families.find_where(family => is_spare(drawn, families, family)) is some(at) {
      _ = families.remove(at)
    }
  }

  families
}

fn is_spare(drawn: [BitSet], families: [Size], family: Size) -> Bool {
  var only_here = copy drawn[family]
  for other in families {
    if other != family { only_here.remove_all(drawn[other]) }
  }

  only_here.is_empty()
}
