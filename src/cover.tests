const plenty = 1_000_000

fn sets(demands: [List<Size>]) -> List<BitSet> { demands.map(each_set => BitSet.of(each_set)) }

// The family with the most demands isn't in the shortest list.
fn trap() -> List<BitSet> { sets([[0, 1, 3, 4], [0, 1, 2], [3, 4, 5]]) }

expect choose(trap(), 3, plenty) == Choice { families: [1, 2], ending: :shortest }
expect choose(trap(), 1, plenty) == Choice { families: [], ending: :over_limit }
expect choose(trap(), 3, 0) == Choice { families: [], ending: :cut_short }
expect choose(sets([]), 3, plenty) == Choice { families: [], ending: :shortest }
expect choose(sets([[], []]), 3, plenty) == Choice { families: [], ending: :shortest }

expect greedy(trap(), BitSet.new(), 1) == [0]
expect greedy(trap(), BitSet.new(), 3) == [1, 2]
expect greedy(trap(), BitSet.of([0, 1]), 1) == [2]

type Limit = Size where 1 <= it <= 5

// Each byte is a family, and each of its bits a demand.
fn met_by(masks: [u8], families: [Size]) -> u8 {
  var demands: u8 = 0
  for family in families { demands |= masks[family] }
  demands
}

fn fewest_by_trying_all(masks: [u8]) -> Int {
  everyone: List<Size> = List.filled_by(masks.size, family => family)
  var fewest = masks.size
  for subset in 0..1 << masks.size {
    families = everyone.filter(family => ((subset >> family) & 1) == 1)
    if met_by(masks, families) == met_by(masks, everyone) { fewest = min(fewest, families.size) }
  }

  fewest
}

test "the list is as short as trying every one finds" (pairs: [(u8, u8); 7], most: Limit) {
  masks = pairs.map(((a, b)) => a & b)
  met = masks.map(mask => BitSet.of_words([u64(mask)]))
  (choice, fewest) = (choose(met, most, plenty), fewest_by_trying_all(masks))
  families = if fewest <= most { choice.families } else { greedy(met, BitSet.new(), most) }
  expect families.size == min(fewest, most)
  expect choice.ending == if fewest <= most { :shortest } else { :over_limit }
  if fewest <= most {
    expect met_by(masks, choice.families) == met_by(masks, [0, 1, 2, 3, 4, 5, 6])
  }
}

test "hundreds of like families for each script don't use up the steps" {
  met = List.filled_by(1_200, family => {
    var demands = BitSet.new()
    script = family % 6
    _ = demands.add_range(script * 100, script * 100 + 40 + family % 61)
    demands
  })

  expect choose(met, 5, plenty).ending == :over_limit
  expect choose(met, 6, plenty).ending == :shortest
}
