import random
import ./appearances { distinct }
import ./examples { family, font, in_sample, letter, name }
import ./jobs { Alphabet }

// In this model, a byte has a bit for each of these letters. Each has one other spelling.
const world: List<Char> = ['a', 'b', 'c', 'd', 'e', 'f', '\u{301}', '\u{302}']
const respellings: List<Char> = ['A', 'B', 'C', 'D', 'E', 'F', 'G', 'H']
const lone_marks: u8 = 0b1100_0000

fn positions_in(bits: u8) -> List<Size> {
  List.filled_by(8, at => Size(at)).filter(at => ((bits >> at) & 1) == 1)
}

// A family has its `letters`, and the other spellings of those that are `respelled`. A language or
// a sample asks for its `letters`, and accepts those other spellings.
data Bits { letters: u8, respelled: u8 = 0 }

fn Bits.drawn_by(self, one: Bits) -> u8 { @letters & (one.letters | (one.respelled & @respelled)) }

fn Bits.characters(self) -> Text {
  Text.from_chars(
    positions_in(@letters).map(at => world[at])
      + positions_in(@respelled).map(at => respellings[at])
  )
}

fn Bits.asked(self) -> List<Letter> {
  positions_in(@letters).map(at => {
    if positions_in(@respelled).has(at) {
      letter("{world[at]}", ["{respellings[at]}"])
    } else {
      letter("{world[at]}")
    }
  })
}

const plenty = 1_000_000

type Room = Size where 1 <= it <= 3

type LeadCount = Size where it <= 2

// The last `lead_count` families lead, and the list has `room` for others.
data Case {
  families: List<Bits>,
  languages: List<Bits>,
  samples: List<Bits>,
  keep_whole: Bool = false,
  lead_count: LeadCount = 0,
  room: Room,
  steps: Size = plenty,
}

fn Case.leads(self) -> List<Size> { List.filled_by(@lead_count, at => @families.size - 1 - at) }

fn Case.catalog(self) -> List<Family> {
  List.filled_by(@families.size, at => family("f{at}", [font(@families[at].characters())]))
}

fn Case.job(self) -> Job {
  Job {
    alphabets: List.filled_by(@languages.size, at => {
      Alphabet { tag: name("l{at}"), letters: @languages[at].asked(), is_kept_whole: @keep_whole }
    }),
    samples: @samples.flat_map(sample => in_sample(sample.asked()).samples),
  }
}

fn Case.survey(self) -> Survey { Survey.of(@catalog(), @job()) }

fn Case.choice(self) -> Choice {
  choose(@catalog(), @job(), @survey(), @leads(), @lead_count + @room, @steps)
}

fn Case.is_whole(self, language: Bits, list: [Size]) -> Bool {
  list.any(at => language.drawn_by(@families[at]) == language.letters)
}

// What the list draws for each language, and then for each sample.
fn Case.drawn(self, list: [Size]) -> List<u8> {
  @languages.map(language => {
    if @is_whole(language, list) { return language.letters }
    if @keep_whole {
      0
    } else {
      any_of(list.map(at => language.drawn_by(@families[at]))) & ~lone_marks
    }
  }) + @samples.map(sample => any_of(list.map(at => sample.drawn_by(@families[at]))))
}

fn any_of(sets: [u8]) -> u8 {
  var all: u8 = 0
  for one in sets { all |= one }
  all
}

// How many of the languages the list covers, and how many different letters it draws.
fn Case.served(self, list: [Size]) -> (Int, Int) {
  drawn = @drawn(list)
  is_covered = List.filled_by(@languages.size, at => drawn[at] == @languages[at].letters)
  (is_covered.count(it_is => it_is), positions_in(any_of(drawn)).size)
}

fn Case.languages_covered(self) -> Int { @served(@choice().families).0 }

// Each list of the leads and up to `room` others.
fn Case.lists(self, room: Size) -> List<List<Size>> {
  List
    .filled_by(1 << (@families.size - @lead_count), subset => positions_in(u8(subset)))
    .filter(others => others.size <= room)
    .map(others => @leads() + others)
}

fn Case.expect_a_good_effort(self) {
  (choice, leads) = (@choice(), @leads())
  expect choice.families[..@lead_count] == leads
  expect choice.families.size <= @lead_count + @room
    and distinct(choice.families) == choice.families
  expect choice.families[@lead_count..]
    .map(at => (-@served([at]).0, -@served([at]).1, at))
    .is_sorted()
  if choice.ending is :shortest { return }

  chosen = @served(choice.families)
  for at in 0..@families.size {
    alone = @served(leads + [at])
    expect chosen >= alone
    if @room == 1 and @drawn(leads + [at]) != @drawn(leads) {
      expect chosen > alone or choice.families[@lead_count] <= at
    }
  }

  if @steps == plenty {
    expect @lists(@room).all(list => @served(list).0 <= chosen.0)
  }

  // Nor does it do worse than a list that goes by single letters, unless the steps ran out and that
  // one owes a language to the samples.
  by_letters = @served(leads + by_single_letters(@survey(), leads, @room, @steps))
  if chosen < by_letters {
    expect @steps < plenty and not @samples.is_empty()
    bare = Case { ..self, samples: [] }
    expect by_letters.0 > bare.languages_covered()
    bare.expect_a_good_effort()
  }
}

// With and without leads, and with and without keeping languages whole.
fn Case.variations(self) -> List<Case> {
  [(false, 0), (false, 1), (false, 2), (true, 0), (true, 1)].map(
    ((keep_whole, lead_count)) => Case { ..self, keep_whole, lead_count }
  )
}

fn plainly(sets: [u8]) -> List<Bits> { sets.map(letters => Bits { letters }) }

test "a best effort goes for the most languages, then the most letters, and then by name" (
  families: [(u8, u8); 5],
  languages: [(u8, u8); 4],
  sample: u8,
  room: Room,
  is_hurried: Bool,
) {
  drawn = Case {
    families: plainly(families.map(((a, b)) => a ^ b)),
    languages: plainly(languages.map(((a, b)) => a & b).filter(language => language != 0)),
    samples: plainly([sample]),
    room,
    steps: if is_hurried { 0 } else { plenty },
  }

  for one in drawn.variations() { one.expect_a_good_effort() }
}

// Each has up to `most` letters, so that it takes several families to draw them all.
fn random_bits(edit rng: random.Rng, count: Size, most: Size) -> List<Bits> {
  List.filled_by(count, _ => Bits {
    letters: any_of(List.filled_by(most, _ => u8(1 << rng.below(8)))),
    respelled: u8(rng.below(256) & rng.below(256)),
  })
}

fn Case.random(seed: u64, room: Room) -> Case {
  var rng = random.new(seed)
  Case {
    families: random_bits(edit rng, 7, most: 3),
    languages: random_bits(edit rng, 6, most: 2),
    samples: random_bits(edit rng, 2, most: 2),
    room,
  }
}

test "a best effort counts a letter once, though each language and sample has its own equivalents" (
  seed: u64,
  room: Room,
  is_hurried: Bool,
) {
  drawn = Case { ..Case.random(seed, room), steps: if is_hurried { 0 } else { plenty } }
  for one in drawn.variations() { one.expect_a_good_effort() }
}

// Nor may they gain a language, since a later one could lose it.
fn Case.expect_samples_to_cost_nothing(self) {
  due = Case { ..self, samples: [] }.languages_covered()
  for count in 1..=@samples.size {
    expect Case { ..self, samples: @samples[..count] }.languages_covered() == due
  }
}

// These run out anywhere from the first step of a search to the last.
type FewSteps = Size where it <= 300

test "adding a sample never changes the number of languages that are covered" (
  seed: u64,
  room: Room,
  few: FewSteps,
) {
  for steps in [few, 10 * few, plenty] {
    for one in Case { ..Case.random(seed, room), steps }.variations() {
      one.expect_samples_to_cost_nothing()
    }
  }
}

test "a sample that would lead a hurried search to more languages doesn't raise their number" {
  families = plainly([
    0b0101_0001, 0b0111_1010, 0b0011_1001, 0b1101_1110, 0b0101_0001, 0b1011_0000, 0b0011_1100,
  ])
  languages = plainly([1, 2, 4, 8, 16, 32])
  for steps in 0..120 {
    Case {
      families,
      languages,
      samples: plainly([0b1100_0000]),
      room: 2,
      steps,
    }.expect_samples_to_cost_nothing()
  }
}

// It has a family for each language that any family supports.
fn Case.is_unsplit(self, list: [Size]) -> Bool {
  everyone: List<Size> = List.filled_by(@families.size, at => at)
  @languages.all(language => @is_whole(language, list) == @is_whole(language, everyone))
}

test "a shortest list gives each language a family, if one that's as short and draws as much does" (
  seed: u64,
) {
  var rng = random.new(seed)
  drawn = Case {
    families: random_bits(edit rng, 7, most: 5),
    languages: random_bits(edit rng, 3, most: 3),
    samples: random_bits(edit rng, rng.below(2), most: 2),
    room: 3,
  }

  for one in drawn.variations() {
    choice = one.choice()
    if choice.ending is not :shortest or one.is_unsplit(choice.families) { continue }

    for list in one.lists(choice.families.size - one.lead_count) {
      expect one.drawn(list) != one.drawn(choice.families) or not one.is_unsplit(list)
    }
  }
}

test "a list is still shortest if the steps run out while looking for an unsplit one" {
  drawn = Case {
    families: plainly([0b1101, 0b10, 0b11]),
    languages: plainly(List.filled(20, u8(0b11)) + [0b1100]),  // These make it the longer search.
    samples: [],
    room: 3,
  }

  outcomes = distinct(List.filled_by(100, steps => Case { ..drawn, steps }.choice()))
  expect outcomes.filter(choice => choice.ending is :shortest).map(choice => choice.families)
    == [[0, 1], [2, 0]]
}

test "a hurried best effort keeps a rival's letters, if adding to it would gain a language" {
  for one in Case { ..Case.random(3336914146707550780, room: 3), steps: 0 }.variations() {
    one.expect_a_good_effort()
  }
}

test "two families that share a language are chosen over two that each look better alone" {
  Case {
    families: plainly([0b00_0111, 0b11_1000, 0b01_1001, 0b100_0000]),
    languages: plainly([0b11_0110, 0b1001]),
    samples: plainly([0b100_0000]),
    room: 2,
  }.expect_a_good_effort()
}
