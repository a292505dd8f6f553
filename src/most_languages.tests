import random

const plenty = 1_000_000

fn random_sets(edit rng: random.Rng, count: Size, most: Size) -> List<BitSet> {
  List.filled_by(count, _ => BitSet.of(List.filled_by(most, _ => Size(rng.below(14)))))
}

fn covered(families: [Size], met: [BitSet], needs: [BitSet]) -> Int {
  needs.count(demands => demands.list().all(one => families.any(family => met[family].has(one))))
}

fn most_by_trying_all(met: [BitSet], needs: [BitSet], room: Size) -> Int {
  everyone: List<Size> = List.filled_by(met.size, family => family)
  var most = 0
  for subset in 0..1 << met.size {
    families = everyone.filter(family => ((subset >> family) & 1) == 1)
    if families.size <= room { most = max(most, covered(families, met, needs)) }
  }

  most
}

type Room = Size where 1 <= it <= 4

test "the list covers as many languages as trying every one finds" (
  seed: u64,
  room: Room,
  few: u8,
) {
  var rng = random.new(seed)
  met = random_sets(edit rng, 8, most: 4)
  needs = random_sets(edit rng, 9, most: 2)
  best = improve([], met, needs, room, plenty)
  expect best.size <= room and covered(best, met, needs) == most_by_trying_all(met, needs, room)

  // A list that's as good is kept, and so is one that can't be beaten in time.
  expect improve(best.reversed(), met, needs, room, plenty) == best.reversed()
  hurried = improve([0], met, needs, room, Size(few))
  expect hurried == [0]
    or (hurried.size <= room and covered(hurried, met, needs) > covered([0], met, needs))
}
