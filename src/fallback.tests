import ./examples { e_acute, family, font, letter, name }
import ./lines { Line }
import ./samples { Sample }

fn in_sample(letters: [Letter]) -> Job {
  line = Line.of(letters.flat_map(one => one.written.characters), letters)
  Job { alphabets: [], samples: [Sample { lines: [line] }] }
}

test "a base from one family and a mark from another don't make a letter" {
  list = Fallback { families: [family("alder", [font("e")]), family("birch", [font("\u{301}")])] }
  wanted = [letter("e"), letter("e\u{301}"), letter("e\u{301}")]
  expect not list.covers(wanted)
  expect list.uncovered(in_sample(wanted))
    == Uncovered { letters: [['e', '\u{301}']], characters: [] }
}

test "an accented letter goes whole to a later family, though the first has its base" {
  birch = family("birch", [font("e\u{301}", ["e\u{301}"])])
  list = Fallback { families: [family("alder", [font("e")]), birch] }
  expect list.family_for(letter("e")) == 0 and list.family_for(e_acute()) == 1
}

test "one family's regular and another's bold don't make a letter" {
  list = Fallback {
    families: [family("alder", [font("ax"), font("x")]), family("birch", [font("x"), font("ax")])],
  }

  expect list.uncovered(in_sample([letter("z"), letter("x"), letter("a"), letter("z")])).characters
    == ['z', 'a']
}

test "a lone mark may be drawn for one language and for a sample, and not for another language" {
  sign = letter("\u{93f}")
  hindi = Alphabet { tag: name("hi"), letters: [letter("क"), sign] }
  marathi = Alphabet { tag: name("mr"), letters: [letter("ळ"), sign] }
  list = Fallback { families: [family("alder", [font("ळ")]), family("birch", [font("क\u{93f}")])] }
  expect list.undrawn_in(hindi).is_empty() and list.undrawn_in(marathi) == [sign]
  expect list.uncovered(Job { ..in_sample([sign]), alphabets: [hindi] }).letters.is_empty()
  expect list.uncovered(Job { ..in_sample([sign]), alphabets: [hindi, marathi] })
    == Uncovered { letters: [['\u{93f}']], characters: [] }
}

// In this model, a family or a language is a byte, with a bit for each of these that it has.
const world: List<Char> = ['a', 'b', 'c', 'd', 'e', 'f', '\u{301}', '\u{302}']
const lone_marks: u8 = 0b1100_0000

fn characters_in(bits: u8) -> List<Char> {
  List.filled_by(8, at => at).filter(at => ((bits >> at) & 1) == 1).map(at => world[at])
}

fn letters_in(bits: u8) -> List<Letter> { characters_in(bits).map(one => letter("{one}")) }

// How many of the languages the families cover, and how many different letters they draw.
fn served(families: [u8], languages: [u8], sample: u8, keep_whole: Bool) -> (Int, Int) {
  var held: u8 = 0
  for one in families { held |= one }

  var covered = 0, drawn = held & sample
  for language in languages {
    is_whole = families.any(one => (one & language) == language)
    own = if is_whole { language } else if keep_whole { 0 } else { held & language & ~lone_marks }
    if own == language { covered += 1 }
    drawn |= own
  }

  (covered, characters_in(drawn).size)
}

type Room = Size where 1 <= it <= 3

type LeadCount = Size where it <= 2

// The last `lead_count` families lead, and the list has `room` for others.
fn expect_a_good_effort(
  families: [u8],
  languages: [u8],
  sample: u8,
  keep_whole: Bool,
  lead_count: LeadCount,
  room: Room,
  steps: Size,
) {
  catalog = List.filled_by(families.size, at => {
    family("f{at}", [font(Text.from_chars(characters_in(families[at])))])
  })

  alphabets = List.filled_by(languages.size, at => {
    Alphabet { tag: name("l{at}"), letters: letters_in(languages[at]), is_kept_whole: keep_whole }
  })

  job = Job { ..in_sample(letters_in(sample)), alphabets }
  survey = Survey.of(catalog, job, distinct(job.letters()))
  leads: List<Size> = List.filled_by(lead_count, at => families.size - 1 - at)
  choice = choose(catalog, job, survey, leads, lead_count + room, steps)
  expect choice.families[..lead_count] == leads
  expect choice.families.size <= lead_count + room and distinct(choice.families) == choice.families
  if choice.ending is :shortest { return }

  led = leads.map(at => families[at])
  chosen = served(choice.families.map(at => families[at]), languages, sample, keep_whole)
  for at, one in families {
    alone = served(led + [one], languages, sample, keep_whole)
    expect chosen >= alone
    if room == 1 and at < choice.families[lead_count] { expect chosen > alone }
  }

  // Nor does it do worse than a list that goes by single letters.
  by_letters = cover.choose(cover.beyond(survey.held, leads), room, steps).families
  expect chosen >= served(led + by_letters.map(at => families[at]), languages, sample, keep_whole)
}

test "a best effort goes for the most languages, then the most letters, and then by name" (
  families: [(u8, u8); 5],
  languages: [(u8, u8); 4],
  sample: u8,
  room: Room,
  is_hurried: Bool,
) {
  for (keep_whole, lead_count) in [(false, 0), (false, 1), (false, 2), (true, 0), (true, 1)] {
    expect_a_good_effort(
      families.map(((a, b)) => a ^ b),
      languages.map(((a, b)) => a & b).filter(language => language != 0),
      sample,
      keep_whole,
      lead_count,
      room,
      steps: if is_hurried { 0 } else { 1_000_000 },
    )
  }
}

test "two families that share a language are chosen over two that each look better alone" {
  families: List<u8> = [0b00_0111, 0b11_1000, 0b01_1001, 0b100_0000]
  expect_a_good_effort(
    families,
    [0b11_0110, 0b1001],
    sample: 0b100_0000,
    keep_whole: false,
    lead_count: 0,
    room: 2,
    steps: 1_000_000,
  )
}
