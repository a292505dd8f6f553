// Finds the characters that meet the most goals. A goal stands for a language, and is met by all
// the characters of any one of its ways. The problem is NP-hard, so the work is limited. A step is
// about one character of a way.
import ./appearances
import ./budget { Budget, OutOfSteps }

part proofs/goals

pub data Goal { ways: List<Set<Char>> }

pub spec fn is_within(way: Set<Char>, added: [Char]) -> Bool {
  every character in way { added.has(character) }
}

pub spec fn Goal.is_met(self, added: [Char]) -> Bool {
  any way in @ways { is_within(way, added) }
}

pub spec fn met_count(goals: [Goal], added: [Char]) -> Int {
  goals.count(goal => goal.is_met(added))
}

pub fn Goal.is_met_by(self, added: Set<Char>) -> Bool {
  claim result == @is_met(added.keys())

  @ways.any(way => added.has_all(way))
}

// The steps that it takes to read it.
pub fn Goal.size(self) -> Int { 1 + @ways.sum(way => 1 + way.size) }

fn count_met(goals: [Goal], added: [Char]) -> Int {
  claim result == met_count(goals, added)

  chosen = Set.of(added)
  goals.count(goal => goal.is_met_by(chosen))
}

// How the search ended.
// - best: no set within the limit meets more goals, and no smaller one meets as many.
// - cut_short: the search ran out of steps, so there may be a better set.
pub type Ending = best | cut_short

pub data Outcome { characters: List<Char>, ending: Ending }

spec fn is_out_of_reach(goals: [Goal], room: Int, target: Int) -> Bool {
  every rival: List<Char> {
    if rival.size <= room { met_count(goals, rival) < target }
  }
}

// Returns `start`, or a better set of up to `most` characters.
pub fn improve(goals: [Goal], start: [Char], most: Size, edit budget: Budget) -> Outcome {
  proved require start.size <= most
  claim result.characters.size <= most
  claim every rival: List<Char> {
    if result.ending is :best and rival.size <= most {
      met_count(goals, rival) <= met_count(goals, result.characters)
        and if rival.size < result.characters.size {
          met_count(goals, rival) < met_count(goals, result.characters)
        }
    }
  }

  var characters = copy start
  loop {
    better = reach(goals, most, count_met(goals, characters) + 1, edit budget) catch OutOfSteps(_) {
      return Outcome { characters, ending: :cut_short }
    }

    characters = better else break
  }

  count = count_met(goals, characters)
  while not characters.is_empty() {
    invariant characters.size <= most and met_count(goals, characters) == count

    smaller = reach(goals, characters.size - 1, count, edit budget) catch OutOfSteps(_) {
      return Outcome { characters, ending: :cut_short }
    }

    characters = smaller else break
  }

  Outcome { characters, ending: :best }
}

// Returns up to `room` characters that meet `target` goals, or none if there are no such
// characters. It tries the sets that have the weightiest character, and then those that don't.
// allow(deep-input): each call has less room, and a request allows 100 characters at most.
fn reach(take goals: List<Goal>, room: Size, target: Int, edit budget: Budget) -> List<Char>? {
  claim if succeeds and result is some(found) {
    found.size <= room and met_count(old goals, found) >= target
  }

  claim if succeeds and result is none { is_out_of_reach(old goals, room, target) }
  decreases room

  total = goals.size
  budget.spend(goals.sum(goal => goal.size()))
  drop_met(edit goals)
  needed = target - (total - goals.size)
  if needed <= 0 { return [] }

  spec open = goals
  loop {
    invariant every added: List<Char> { met_count(goals, added) <= met_count(open, added) }
    invariant if is_out_of_reach(goals, room, needed) { is_out_of_reach(open, room, needed) }

    budget.spend(goals.sum(goal => goal.size()))

    // If even the heaviest characters that fit weigh less than the goals needed, no set will do.
    weights = weigh(goals)
    limit = heaviest_total(weights, room)
    proof too_light(goals, weights, limit, room, needed)
    if room == 0 or goals.size < needed or limit < needed * whole { return none }

    next = weights.entry_list().max_by(entry => entry.value)?.key else panic("something has weight")
    rest = once_drawn(goals, next, room - 1)
    spec tried = rest
    if reach(rest, room - 1, needed, edit budget) is some(found) { return [next] + found }

    spec before = goals
    rule_out(edit goals, next)
    proof both_fall_short(before, tried, goals, next, room, needed)
  }
}

spec fn are_open(goals: [Goal]) -> Bool {
  every goal in goals {
    every way in goal.ways { way.size >= 1 }
  }
}

// Leaves out the goals that need nothing more.
fn drop_met(edit goals: List<Goal>) {
  claim are_open(goals)
  claim every added: List<Char> {
    met_count(old goals, added) == met_count(goals, added) + (old goals).size - goals.size
  }

  spec before = goals
  goals.retain(goal => not goal.ways.any(way => way.is_empty()))
  prove every added: List<Char> {
    met_count(before, added) == met_count(goals, added) + before.size - goals.size
  } by {
    count_apart(before, added)
  }
}

// What's left of the goals once the character is drawn, with room for this many more.
fn once_drawn(goals: [Goal], character: Char, room: Size) -> List<Goal> {
  claim every added: List<Char> {
    if added.size <= room {
      met_count(result, added) == met_count(goals, [character] + added)
    }
  }

  var left = List<Goal>()
  for goal in goals {
    rest = goal.once_drawn(character, room)
    if not rest.ways.is_empty() { left.push(rest) }
  }

  left
}

fn Goal.once_drawn(self, character: Char, room: Size) -> Goal {
  claim every added: List<Char> {
    if added.size <= room { result.is_met(added) == @is_met([character] + added) }
  }

  var ways = List<Set<Char>>()
  for at, way in @ways {
    invariant every added: List<Char> {
      if added.size <= room {
        (any rest in ways { is_within(rest, added) })
          == any done in @ways[..at] { is_within(done, [character] + added) }
      }
    }

    var rest = copy way
    rest.swap_remove(character)
    proof needs_its_size(rest)
    if rest.size <= room { ways.push(rest) }
  }

  Goal { ways }
}

// Leaves out the ways that have the character.
fn rule_out(edit goals: List<Goal>, character: Char) {
  claim if are_open(old goals) { are_open(goals) }
  claim every added: List<Char> {
    met_count(goals, added) <= met_count(old goals, added)
      and (added.has(character) or met_count(goals, added) == met_count(old goals, added))
  }

  for edit goal in goals { goal.ways.retain(way => not way.has(character)) }
  goals.retain(goal => not goal.ways.is_empty())
}

// What a goal weighs. Each number up to 16 divides it, so shares are seldom rounded up.
const whole = 720_720

spec fn weight_of(weights: Map<Char, Size>, character: Char) -> Int {
  weights.get(character) else 0
}

spec fn total_weight(weights: Map<Char, Size>, added: [Char]) -> Int {
  added.sum(character => weight_of(weights, character))
}

// Any characters weigh at least as much as the goals that they meet.
spec fn are_enough(weights: Map<Char, Size>, goals: [Goal]) -> Bool {
  every added: List<Char> {
    met_count(goals, added) * whole <= total_weight(weights, added)
  }
}

// A character's weight is the total of its shares in the goals.
fn weigh(goals: [Goal]) -> Map<Char, Size> {
  proved require are_open(goals)
  claim are_enough(result, goals)

  var weights = Map<Char, Size>()
  for at, goal in goals {
    // Characters that meet a goal have all the shares of one of its ways, which make a whole.
    invariant are_enough(weights, goals[..at])

    spec before = weights
    shares = goal.shares()
    add_shares(edit weights, shares)
    proof one_more_goal(before, shares, weights, goals[..at], goal)
  }

  weights
}

fn add_shares(edit weights: Map<Char, Size>, shares: Map<Char, Size>) {
  claim every character: Char {
    weight_of(weights, character)
      == weight_of(old weights, character) + weight_of(shares, character)
  }

  for character, share in shares { weights.get_or_insert(character, 0) += share }
}

spec fn is_shared_out(way: Set<Char>, shares: Map<Char, Size>) -> Bool {
  way.size >= 1
    and every character in way { weight_of(shares, character) >= whole.ceil_div(way.size) }
}

// Each way splits the goal's weight among its characters, and each keeps its largest share.
fn Goal.shares(self) -> Map<Char, Size> {
  proved require every way in @ways { way.size >= 1 }
  claim every way in @ways { is_shared_out(way, result) }

  var shares = Map<Char, Size>()
  for way in @ways { raise(edit shares, way, whole.ceil_div(way.size)) }
  shares
}

fn raise(edit shares: Map<Char, Size>, way: Set<Char>, share: Size) {
  claim every character in way { weight_of(shares, character) >= share }
  claim every character: Char {
    weight_of(shares, character) >= weight_of(old shares, character)
  }

  for character in way {
    edit held = shares.get_or_insert(character, 0)
    held = max(held, share)
  }
}

// Each character weighs no more than `floor` and its excess, whatever `floor` is.
spec fn excess(weights: Map<Char, Size>, character: Char, floor: Int) -> Int {
  max(weight_of(weights, character) - floor, 0)
}

spec fn is_limit(limit: Int, weights: Map<Char, Size>, room: Int) -> Bool {
  every added: List<Char> {
    if added.size <= room and added.all_distinct(one => one) {
      total_weight(weights, added) <= limit
    }
  }
}

// The total of the `room` largest weights.
fn heaviest_total(weights: Map<Char, Size>, room: Size) -> Int {
  claim is_limit(result, weights, room)

  floor = weights.values().sorted_by(weight => -weight).get(room) else 0
  above = weights.keys().sum(character => max(weights[character] - floor, 0))
  proof floor_limits(weights, room, floor)
  room * floor + above
}
