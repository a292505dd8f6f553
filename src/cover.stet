// Finds the fewest families that meet some demands, which demands.stet describes. Here both are
// only numbers: `met[family]` is the set of demands that a family meets.
import bitset { BitSet }
import ./budget { Budget, OutOfSteps }

part proofs/cover

// How the search ended.
// - shortest: the list meets every demand that any family does, and no shorter one would.
// - over_limit: that would take more families than were allowed.
// - cut_short: the search ran out of steps, so there may be a better list.
pub type Ending = shortest | over_limit | cut_short

pub data Choice { families: List<Size>, ending: Ending }

pub spec fn meets(met: [BitSet], family: Int, demand: Int) -> Bool {
  0 <= family < met.size and met[family].has(demand)
}

// The families meet every demand that any family does.
pub spec fn is_complete(met: [BitSet], families: [Size]) -> Bool {
  every demand: Int {
    if met.any(demands => demands.has(demand)) {
      any family in families { meets(met, family, demand) }
    }
  }
}

// What each ending promises about any other list that's complete.
pub spec fn is_no_better(rival: [Size], choice: Choice, most: Int) -> Bool {
  match choice.ending {
    :shortest => rival.size >= choice.families.size
    :over_limit => rival.size > most
    :cut_short => true
  }
}

spec fn covers(met: [BitSet], families: [Size], open: BitSet) -> Bool {
  every demand: Int {
    if open.has(demand) {
      any family in families { meets(met, family, demand) }
    }
  }
}

spec fn needs_more_than(met: [BitSet], open: BitSet, room: Int) -> Bool {
  every rival: List<Size> {
    if rival.size <= room { not covers(met, rival, open) }
  }
}

// The problem is NP-hard, so the work is limited. A step is about one word of a set. Only the
// ending `shortest` comes with any families.
pub fn choose(met: [BitSet], most: Size, steps: Size) -> Choice {
  claim result.families.size <= most
  claim if result.ending is :shortest { is_complete(met, result.families) }
  claim every rival: List<Size> {
    if is_complete(met, rival) { is_no_better(rival, result, most) }
  }

  wanted = union(met)
  rarity = count_meeting(met, wanted)
  var budget = Budget { steps }
  for room in 0..most + 1 {
    invariant needs_more_than(met, wanted, room - 1)

    found = search(met, rarity, wanted, room, edit budget) catch OutOfSteps(_) {
      return Choice { families: [], ending: :cut_short }
    }

    if found is some(families) { return Choice { families, ending: :shortest } }
  }

  Choice { families: [], ending: :over_limit }
}

// Returns a complete list that's no longer than `known`, which is kept if it's complete itself.
// Returns none if there's no such list, and fails if the steps run out.
pub fn as_short_as(known: [Size], met: [BitSet], steps: Size) -> List<Size>? {
  claim if succeeds and result is some(families) {
    families.size <= known.size and is_complete(met, families)
  }

  claim every rival: List<Size> {
    if succeeds and result is none and is_complete(met, rival) { rival.size > known.size }
  }

  wanted = union(met)
  if together(met, known).has_all(wanted) { return copy known }

  var budget = Budget { steps }
  search(met, count_meeting(met, wanted), wanted, known.size, edit budget)
}

// The demands that these families meet.
pub fn together(met: [BitSet], families: [Size]) -> BitSet {
  claim every demand: Int {
    result.has(demand) == any family in families { meets(met, family, demand) }
  }

  var demands = BitSet.new()
  for family in families { demands.add_all(met[family]) }
  demands
}

// What each family would add to a list that has the `leads`.
pub fn beyond(met: [BitSet], leads: [Size]) -> List<BitSet> {
  claim every others: List<Size> {
    is_complete(result, others) == is_complete(met, leads + others)
  }

  led = together(met, leads)
  met.map(demands => without(demands, led))
}

pub fn union(met: [BitSet]) -> BitSet {
  claim every demand: Int {
    result.has(demand) == met.any(demands => demands.has(demand))
  }

  var all = BitSet.new()
  for demands in met { all.add_all(demands) }
  all
}

// For each demand, how many families meet it.
pub fn count_meeting(met: [BitSet], wanted: BitSet) -> List<Int> {
  var counts = List.filled(if wanted.last() is some(top) { top + 1 } else { 0 }, 0)
  for demands in met {
    for demand in demands.iter() { counts[demand] += 1 }
  }

  counts
}

pub fn without(open: BitSet, demands: BitSet) -> BitSet {
  var left = copy open
  left.remove_all(demands)
  left
}

// Returns up to `room` families that meet the `open` demands, or none if there are no such
// families. One of them has to meet the rarest demand, so only those that do are tried.
// allow(deep-input): each call has less room, and a request allows a dozen families at most.
fn search(
  met: [BitSet],
  rarity: [Int],
  open: BitSet,
  room: Size,
  edit budget: Budget,
) -> List<Size>? {
  claim if succeeds and result is some(families) {
    families.size <= room and covers(met, families, open)
  }

  claim if succeeds and result is none { needs_more_than(met, open, room) }
  claim terminates
  decreases room

  open_demands = open.list()
  rarest = open_demands.min_by(demand => rarity[demand]) else return []
  if room == 0 { return none }

  words = open.key().size
  candidates = families_meeting(met, rarest)
  budget.spend(open_demands.size + met.size + candidates.size * words)
  if room == 1 {
    return [try candidates.first_where(family => met[family].has_all(open))]
  }

  var dead_ends = List<BitSet>()
  promising = candidates.sorted_by(family => -met[family].count_shared(open))
  for at, family in promising {
    // This is why it's safe to skip a family below.
    invariant every dead_end in dead_ends { needs_more_than(met, dead_end, room - 1) }
    invariant every tried in promising[..at] { is_ruled_out(met, open, room, tried) }

    // Many families meet much the same demands. One that leaves all that a dead end did is another.
    left = without(open, met[family])
    budget.spend((dead_ends.size + 1) * words)
    if dead_ends.first_where(dead_end => left.has_all(dead_end)) is some(known) {
      proof rule_out(met, open, room, family, known)
      continue
    }

    if search(met, rarity, left, room - 1, edit budget) is some(rest) { return [family] + rest }
    proof rule_out(met, open, room, family, left)
    dead_ends.push(left)
  }

  proof exhaust(met, open, room, rarest)
  none
}

fn families_meeting(met: [BitSet], demand: Size) -> List<Size> {
  claim every family: Size { result.has(family) == meets(met, family, demand) }

  var families = List<Size>()
  for family, demands in met {
    if demands.has(demand) { families.push(family) }
  }

  families
}

// Keeps taking the family that adds the most demands, apart from the `uncounted`, and drops any
// that's then of no use.
pub fn greedy(met: [BitSet], uncounted: BitSet, most: Size) -> List<Size> {
  claim result.size <= most

  var families = List<Size>(), open = without(union(met), uncounted)
  while families.size < most and not open.is_empty() {
    best = met.find_max_by(demands => demands.count_shared(open)) else break
    families.push(best)
    open.remove_all(met[best])
    drop_spares(met, edit families)
  }

  families
}

// Leaves out families whose demands the others meet.
pub fn drop_spares(met: [BitSet], edit families: List<Size>) {
  claim families.size <= old families.size

  while families.find_where(family => is_spare(met, families, family)) is some(at) {
    _ = families.remove(at)
  }
}

fn is_spare(met: [BitSet], families: [Size], family: Size) -> Bool {
  var only_here = copy met[family]
  for other in families {
    if other != family { only_here.remove_all(met[other]) }
  }

  only_here.is_empty()
}
