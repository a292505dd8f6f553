// Finds the fewest families that draw some letters. Here both are only numbers: `drawn[family]` is
// the set of letters that a family draws.
import bitset { BitSet }
import ./budget { Budget, OutOfSteps }

part proofs/cover

// How the search ended.
// - shortest: the list draws every letter that any family does, and no shorter one would.
// - over_limit: that would take more families than were allowed.
// - cut_short: the search ran out of steps, so there may be a better list.
pub type Ending = shortest | over_limit | cut_short

pub data Choice { families: List<Size>, ending: Ending }

pub spec fn draws(drawn: [BitSet], family: Int, letter: Int) -> Bool {
  0 <= family < drawn.size and drawn[family].has(letter)
}

// The families draw every letter that any family does.
pub spec fn is_complete(drawn: [BitSet], families: [Size]) -> Bool {
  every letter: Int {
    if drawn.any(letters => letters.has(letter)) {
      any family in families { draws(drawn, family, letter) }
    }
  }
}

// What each ending promises about any other list that's complete.
pub spec fn is_no_better(rival: [Size], choice: Choice, most: Int) -> Bool {
  match choice.ending {
    :shortest => rival.size >= choice.families.size
    :over_limit => rival.size > most
    :cut_short => true
  }
}

spec fn covers(drawn: [BitSet], families: [Size], open: BitSet) -> Bool {
  every letter: Int {
    if open.has(letter) {
      any family in families { draws(drawn, family, letter) }
    }
  }
}

spec fn needs_more_than(drawn: [BitSet], open: BitSet, room: Int) -> Bool {
  every rival: List<Size> {
    if rival.size <= room { not covers(drawn, rival, open) }
  }
}

// The problem is NP-hard, so the work is limited. A step is about one word of a set. Only the
// ending `shortest` comes with any families.
pub fn choose(drawn: [BitSet], most: Size, steps: Size) -> Choice {
  claim result.families.size <= most
  claim if result.ending is :shortest { is_complete(drawn, result.families) }
  claim every rival: List<Size> {
    if is_complete(drawn, rival) { is_no_better(rival, result, most) }
  }

  wanted = union(drawn)
  rarity = count_drawers(drawn, wanted)
  var budget = Budget { steps }
  for room in 0..most + 1 {
    invariant needs_more_than(drawn, wanted, room - 1)

    found = search(drawn, rarity, wanted, room, edit budget) catch OutOfSteps(_) {
      return Choice { families: [], ending: :cut_short }
    }

    if found is some(families) { return Choice { families, ending: :shortest } }
  }

  Choice { families: [], ending: :over_limit }
}

// Returns a complete list that's no longer than `known`, which is kept if it's complete itself.
// Returns none if there's no such list, and fails if the steps run out.
pub fn as_short_as(known: [Size], drawn: [BitSet], steps: Size) -> List<Size>? {
  claim if succeeds and result is some(families) {
    families.size <= known.size and is_complete(drawn, families)
  }

  claim every rival: List<Size> {
    if succeeds and result is none and is_complete(drawn, rival) { rival.size > known.size }
  }

  wanted = union(drawn)
  if together(drawn, known).has_all(wanted) { return copy known }

  var budget = Budget { steps }
  search(drawn, count_drawers(drawn, wanted), wanted, known.size, edit budget)
}

// The letters that these families draw.
pub fn together(drawn: [BitSet], families: [Size]) -> BitSet {
  claim every letter: Int {
    result.has(letter) == any family in families { draws(drawn, family, letter) }
  }

  var letters = BitSet.new()
  for family in families { letters.add_all(drawn[family]) }
  letters
}

// What each family would add to a list that has the `leads`.
pub fn beyond(drawn: [BitSet], leads: [Size]) -> List<BitSet> {
  claim every others: List<Size> {
    is_complete(result, others) == is_complete(drawn, leads + others)
  }

  led = together(drawn, leads)
  drawn.map(letters => without(letters, led))
}

pub fn union(drawn: [BitSet]) -> BitSet {
  claim every letter: Int {
    result.has(letter) == drawn.any(letters => letters.has(letter))
  }

  var all = BitSet.new()
  for letters in drawn { all.add_all(letters) }
  all
}

// For each letter, how many families draw it.
pub fn count_drawers(drawn: [BitSet], wanted: BitSet) -> List<Int> {
  var counts = List.filled(if wanted.last() is some(top) { top + 1 } else { 0 }, 0)
  for letters in drawn {
    for letter in letters.iter() { counts[letter] += 1 }
  }

  counts
}

pub fn without(open: BitSet, letters: BitSet) -> BitSet {
  var left = copy open
  left.remove_all(letters)
  left
}

// Returns up to `room` families that draw the `open` letters, or none if there are no such
// families. One of them has to draw the rarest letter, so only those that do are tried.
// allow(deep-input): each call has less room, and a request allows a dozen families at most.
fn search(
  drawn: [BitSet],
  rarity: [Int],
  open: BitSet,
  room: Size,
  edit budget: Budget,
) -> List<Size>? {
  claim if succeeds and result is some(families) {
    families.size <= room and covers(drawn, families, open)
  }

  claim if succeeds and result is none { needs_more_than(drawn, open, room) }
  claim terminates
  decreases room

  open_letters = open.list()
  rarest = open_letters.min_by(letter => rarity[letter]) else return []
  if room == 0 { return none }

  words = open.key().size
  candidates = drawers(drawn, rarest)
  budget.spend(open_letters.size + drawn.size + candidates.size * words)
  if room == 1 {
    return [try candidates.first_where(family => drawn[family].has_all(open))]
  }

  var dead_ends = List<BitSet>()
  promising = candidates.sorted_by(family => -drawn[family].count_shared(open))
  for at, family in promising {
    // This is why it's safe to skip a family below.
    invariant every dead_end in dead_ends { needs_more_than(drawn, dead_end, room - 1) }
    invariant every tried in promising[..at] { is_ruled_out(drawn, open, room, tried) }

    // Many families draw much the same letters. One that leaves all that a dead end did is another.
    left = without(open, drawn[family])
    budget.spend((dead_ends.size + 1) * words)
    if dead_ends.first_where(dead_end => left.has_all(dead_end)) is some(known) {
      proof rule_out(drawn, open, room, family, known)
      continue
    }

    if search(drawn, rarity, left, room - 1, edit budget) is some(rest) { return [family] + rest }
    proof rule_out(drawn, open, room, family, left)
    dead_ends.push(left)
  }

  proof exhaust(drawn, open, room, rarest)
  none
}

fn drawers(drawn: [BitSet], letter: Size) -> List<Size> {
  claim every family: Size { result.has(family) == draws(drawn, family, letter) }

  var families = List<Size>()
  for family, letters in drawn {
    if letters.has(letter) { families.push(family) }
  }

  families
}

// Keeps taking the family that adds the most letters, apart from the `uncounted`, and drops any
// that's then of no use.
pub fn greedy(drawn: [BitSet], uncounted: BitSet, most: Size) -> List<Size> {
  claim result.size <= most

  var families = List<Size>(), open = without(union(drawn), uncounted)
  while families.size < most and not open.is_empty() {
    best = drawn.find_max_by(letters => letters.count_shared(open)) else break
    families.push(best)
    open.remove_all(drawn[best])
    drop_spares(drawn, edit families)
  }

  families
}

// Leaves out families whose letters the others draw.
pub fn drop_spares(drawn: [BitSet], edit families: List<Size>) {
  claim families.size <= old families.size

  while families.find_where(family => is_spare(drawn, families, family)) is some(at) {
    _ = families.remove(at)
  }
}

fn is_spare(drawn: [BitSet], families: [Size], family: Size) -> Bool {
  var only_here = copy drawn[family]
  for other in families {
    if other != family { only_here.remove_all(drawn[other]) }
  }

  only_here.is_empty()
}
