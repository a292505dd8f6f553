fn goal(ways: [Text]) -> Goal { Goal { ways: ways.map(way => Set.of(way.char_list())) } }

fn pick(goals: [Goal], start: Str, most: Size, steps: Int = 1_000_000) -> (Text, Ending) {
  var budget = Budget { steps }
  found = improve(goals, start.char_list(), most, edit budget)
  (Text.from_chars(found.characters.sorted()), found.ending)
}

// The weightiest character, x, isn't in the best set.
fn trap() -> List<Goal> {
  [goal(["xpq"]), goal(["xrs"]), goal(["xtu"]), goal(["xvw"]), goal(["ab"]), goal(["bc", "yz"])]
}

expect pick(trap(), "", 3) == ("abc", :best)
expect pick(trap(), "xpq", 3, steps: 0) == ("pqx", :cut_short)
expect pick(trap(), "", 1) == ("", :best)
expect pick([goal(["abc", "d"])], "abc", 3) == ("d", :best)
expect pick([], "", 3) == ("", :best)

test "hundreds of goals that share nothing don't use up the steps" {
  goals =
    List.filled_by(300, at => goal([Text.from_chars([0, 1, 2].map(own => han(3 * at + own)))]))
  (characters, ending) = pick(goals, "", 10)
  expect characters.char_count() == 9 and ending == :best
}

fn han(number: Int) -> Char { Char.of(u32(0x4E00 + number)) else panic("it's a character") }
