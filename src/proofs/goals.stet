// Why the search in goals.stet misses no better set.
part of goals

pub proof fn needs_its_size(way: Set<Char>) {
  claim every added: List<Char> {
    if is_within(way, added) { way.size <= added.size }
  } by {
    if is_within(way, added) { pigeonhole(way.keys(), one => one, added) }
  }
}

// `many` has each of `few` that weighs anything.
proof fn part_weighs_less(few: [Char], many: [Char], weight: fn(Char) -> Int) {
  require few.all_distinct(one => one)
  require every one in few { weight(one) <= 0 or many.has(one) }
  require every one in many { weight(one) >= 0 }
  claim few.sum(weight) <= many.sum(weight)
  decreases few.size

  if few.last() is some(last) {
    spec before = few[..few.size - 1]
    if many.find(last) is some(at) {
      part_weighs_less(before, many.without(at), weight)
    } else {
      part_weighs_less(before, many, weight)
    }
  }
}

proof fn weighs_a_whole(way: Set<Char>, shares: Map<Char, Size>, added: [Char]) {
  require is_shared_out(way, shares), is_within(way, added)
  claim total_weight(shares, added) >= whole

  part_weighs_less(way.keys(), added, one => weight_of(shares, one))
  prove total_weight(shares, way.keys()) >= way.size * whole.ceil_div(way.size)
}

proof fn weights_add(a: Map<Char, Size>, b: Map<Char, Size>, both: Map<Char, Size>, added: [Char]) {
  require every one: Char {
    weight_of(both, one) == weight_of(a, one) + weight_of(b, one)
  }

  claim total_weight(both, added) == total_weight(a, added) + total_weight(b, added)
  decreases added.size

  if not added.is_empty() { weights_add(a, b, both, added[..added.size - 1]) }
}

proof fn one_more_goal(
  before: Map<Char, Size>,
  shares: Map<Char, Size>,
  after: Map<Char, Size>,
  done: [Goal],
  goal: Goal,
) {
  require are_enough(before, done), every way in goal.ways { is_shared_out(way, shares) }
  require every one: Char {
    weight_of(after, one) == weight_of(before, one) + weight_of(shares, one)
  }

  claim are_enough(after, done + [goal])

  prove every added: List<Char> {
    met_count(done + [goal], added) * whole <= total_weight(after, added)
  } by {
    weights_add(before, shares, after, added)
    if goal.ways.first_where(way => is_within(way, added)) is some(way) {
      weighs_a_whole(way, shares, added)
    }
  }
}

proof fn floor_limits(weights: Map<Char, Size>, room: Int, floor: Int) {
  spec limit = room * floor + weights.keys().sum(one => excess(weights, one, floor))

  require floor >= 0

  claim is_limit(limit, weights, room)

  prove every added: List<Char> {
    if added.size <= room and added.all_distinct(one => one) {
      total_weight(weights, added) <= limit
    }
  } by {
    part_weighs_less(added, weights.keys(), one => excess(weights, one, floor))
  }
}

proof fn count_apart(goals: [Goal], added: [Char]) {
  spec open = goals.filter(goal => not goal.ways.any(way => way.is_empty()))

  claim met_count(goals, added) == met_count(open, added) + goals.size - open.size

  decreases goals.size

  if goals.last() is some(last) {
    count_apart(goals[..goals.size - 1], added)
    prove if last.ways.any(way => way.is_empty()) { last.is_met(added) }
  }
}

proof fn meet_alike(goals: [Goal], a: [Char], b: [Char]) {
  require every one: Char { a.has(one) == b.has(one) }
  claim met_count(goals, a) == met_count(goals, b)
}

proof fn too_light(goals: [Goal], weights: Map<Char, Size>, limit: Int, room: Int, needed: Int) {
  require are_enough(weights, goals), is_limit(limit, weights, room)
  claim if limit < needed * whole { is_out_of_reach(goals, room, needed) }

  prove every rival: List<Char> {
    if rival.size <= room { met_count(goals, rival) * whole <= limit }
  } by {
    spec once: List<Char> = appearances.without_repeats(rival)
    meet_alike(goals, rival, once)
    prove once.all_distinct(one => one)
    pigeonhole(once, one => one, rival)
  }
}

// A set either has the character, or it doesn't.
proof fn both_fall_short(
  goals: [Goal],
  drawn: [Goal],
  avoided: [Goal],
  character: Char,
  room: Int,
  needed: Int,
) {
  require is_out_of_reach(drawn, room - 1, needed)
  require every added: List<Char> {
    if added.size < room {
      met_count(drawn, added) == met_count(goals, [character] + added)
    }
  }

  require every added: List<Char> {
    added.has(character) or met_count(avoided, added) == met_count(goals, added)
  }

  claim if is_out_of_reach(avoided, room, needed) { is_out_of_reach(goals, room, needed) }

  prove every rival: List<Char> {
    if rival.size <= room and rival.has(character) { met_count(goals, rival) < needed }
  } by {
    spec rest: List<Char> = rival.without(rival.find(character) else 0)
    meet_alike(goals, rival, [character] + rest)
  }
}
