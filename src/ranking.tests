import unicode
import ./examples { e_acute, family, font, letter, name }
import ./fonts { Font }
import ./names { Name }

fn alphabet(tag: Str, characters: Str) -> Alphabet {
  Alphabet {
    tag: name(tag),
    letters: characters.char_list().map(character => letter("{character}")),
  }
}

fn ranked(faces: [Font], alphabets: [Alphabet], most: Size) -> List<Text> {
  rank(family("alder", faces), alphabets, most, limit: 100).additions.map(addition => {
    "{Text.from_chars(addition.characters)}: {addition.completes.map(tag => "{tag}").join(" ")}"
  })
}

fn nordic() -> List<Alphabet> {
  [alphabet("de", "aäöüß"), alphabet("en", "a"), alphabet("fi", "aäö"), alphabet("sv", "aåäö")]
}

test "the set that completes the most languages comes first, within the designer's limit" {
  expect ranked([font("a")], nordic(), 1).is_empty()
  expect ranked([font("a")], nordic(), 4) == ["äöå: fi sv", "äöüß: de fi", "äö: fi"]
  expect ranked([font("a")], nordic(), 5)[0] == "äöüßå: de fi sv"
}

test "a character is only enough if it completes every style" {
  alphabets = [alphabet("xx", "ab"), alphabet("yy", "a"), alphabet("zz", "ac")]
  expect ranked([font("b"), font("bc")], alphabets, 1) == ["a: xx yy"]
}

test "one mark can complete languages that would need several accented letters" {
  alphabets = [
    Alphabet { tag: name("es"), letters: [letter("á", ["a\u{301}"]), e_acute()] },
    Alphabet { tag: name("fr"), letters: [e_acute()] },
  ]
  expect ranked([font("ae")], alphabets, 1) == ["\u{301}: es fr", "é: fr"]
}

test "an accented letter isn't suggested along with a mark that stands in for it" {
  alphabets = [
    Alphabet { tag: name("es"), letters: [letter("á", ["a\u{301}"]), e_acute(), letter("ñ")] },
    Alphabet { tag: name("fr"), letters: [e_acute()] },
  ]
  expect ranked([font("ae")], alphabets, 9)
    == ["\u{301}ñ: es fr", "áéñ: es fr", "\u{301}: fr", "é: fr"]
}

test "a mark that every style has isn't suggested, though it isn't attached" {
  alphabets = [Alphabet { tag: name("fr"), letters: [e_acute()] }]
  expect ranked([font("e\u{301}")], alphabets, 5) == ["é: fr"]
}

fn only(letters: [Letter]) -> List<Alphabet> { [Alphabet { tag: name("xx"), letters }] }

test "accented letters are suggested where the font can't attach the marks that are written" {
  letters = [letter("e\u{301}", ["é"]), letter("e\u{300}", ["è"])]
  expect ranked([font("e\u{301}\u{300}")], only(letters), 10) == ["éè: xx"]
}

test "a suggestion may spell one letter whole, and others with a mark" {
  letters = [letter("à", ["a\u{300}"]), letter("è", ["e\u{300}"]), e_acute()]
  expect ranked([font("ae\u{301}")], only(letters), 2) == ["\u{300}é: xx"]
}

test "a set that fits the designer's limit is suggested, though the language lacks more" {
  letters = [
    letter("á", ["a\u{301}"]),
    letter("ẹ", ["e\u{323}"]),
    letter("ẹ\u{301}", ["e\u{323}\u{301}"]),
  ]
  most = each(2, 3)
  expect ranked([font("ae\u{323}")], only(letters), most) == ["\u{301}ẹ: xx"]
}

// Its 12 vowels in 5 tones, and đ, in both cases. Each may also be spelled with marks.
fn vietnamese() -> List<Letter> {
  var letters: List<Letter> = [letter("đ"), letter("Đ")]
  for vowel in "aăâeêioôơuưyAĂÂEÊIOÔƠUƯY".chars {
    for tone in ["", "\u{300}", "\u{301}", "\u{303}", "\u{309}", "\u{323}"] {
      letters.push(letter(unicode.nfc("{vowel}{tone}"), [unicode.nfd("{vowel}{tone}")]))
    }
  }

  letters
}

test "a language is still offered when it has too many ways to be spelled to try them all" {
  // The 36 letters with a circumflex are drawn whole. The rest take 7 marks, and đ and Đ.
  unattached = family("alder", [font("aeiouyAEIOUY\u{302}")])
  expect rank(unattached, only(vietnamese()), most: 100, limit: 1).additions[0].characters.size
    == 45
}

// The model draws the characters into new fonts, and asks those what they support.
const world: List<Char> = ['a', 'e', 'é', '\u{301}']

data Draft { has: [Bool; 4], accents_a: Bool, accents_e: Bool }

// The designer only draws what this style lacks, so a pair that it already had stays as it was.
fn Draft.font(self, added: [Char]) -> Font {
  had = among_world(@has)
  characters = Set.of(had + added)
  var attached = List<Text>()
  for (base, accents) in [('a', @accents_a), ('e', @accents_e)] {
    pair = Set.of([base, '\u{301}'])
    if characters.has_all(pair) and (accents or not Set.of(had).has_all(pair)) {
      attached.push("{base}\u{301}")
    }
  }

  font(Text.from_chars(characters.keys()), attached)
}

type Pick = Size where it < 6
type Limit = Size where 1 <= it <= 4

fn picked(picks: [List<Pick>]) -> List<Alphabet> {
  choices = [
    letter("a"),
    letter("e"),
    e_acute(),
    letter("a\u{301}"),
    letter("e\u{301}", ["é"]),
    letter("a", ["é", "e\u{301}"]),
  ]
  List.filled_by(picks.size, at => Alphabet {
    tag: name("l{at}"),
    letters: picks[at].map(pick => choices[pick]),
  })
}

fn drafted(drafts: [Draft], added: [Char] = []) -> Family {
  family("alder", drafts.map(draft => draft.font(added)))
}

test "drawing a suggestion completes just its languages" (
  drafts: [Draft; 2],
  picks: [List<Pick>; 3],
  most: Limit,
) {
  alphabets = picked(picks)
  additions = rank(drafted(drafts), alphabets, most, limit: 100).additions
  for addition in additions {
    expect 1 <= addition.characters.size <= most
    expect addition.completes == gained(drafts, addition.characters, alphabets)
  }

  expect additions.map(addition => (-addition.completes.size, addition.characters.size)).is_sorted()
  for character in world {
    expect additions.any(addition => addition.characters == [character])
      == not gained(drafts, [character], alphabets).is_empty()
  }
}

test "a suggestion needs each of its characters, and is listed once" (
  drafts: [Draft; 2],
  picks: [List<Pick>; 3],
  most: Limit,
) {
  alphabets = picked(picks)
  additions = rank(drafted(drafts), alphabets, most, limit: 100).additions
  for addition in additions {
    for left_out in addition.characters {
      rest = addition.characters.filter(character => character != left_out)
      expect gained(drafts, rest, alphabets) != addition.completes
    }

    expect additions.count(other => Set.of(other.characters) == Set.of(addition.characters)) == 1
  }
}

test "a suggestion's characters come once each, in order of first appearance" (
  drafts: [Draft; 2],
  picks: [List<Pick>; 3],
  most: Limit,
) {
  alphabets = picked(picks)
  for addition in rank(drafted(drafts), alphabets, most, limit: 100).additions {
    var text = List<Char>()
    for language in alphabets.filter(each_one => addition.completes.has(each_one.tag)) {
      for required in language.letters {
        text.extend(required.written.characters)
        for spelling in required.equivalents { text.extend(spelling.characters) }
      }
    }

    expect addition.characters
      == world
        .filter(character => addition.characters.has(character) and text.has(character))
        .sorted_by(character => text.find(character) else panic("it's in the text"))
  }
}

const spellings_in_world: List<Text> = ["a", "e", "é", "aé", "a\u{301}", "e\u{301}"]

fn each_subset() -> List<List<Char>> {
  List.filled_by(16, bits => among_world([
    (bits & 1) > 0,
    (bits & 2) > 0,
    (bits & 4) > 0,
    bits > 7,
  ]))
}

test "a language is offered with as few characters as any set needs, if that's within the limit" (
  drafts: [Draft; 2],
  picks: [List<(Pick, Pick)>; 2],
  most: Limit,
) {
  alphabets = List.filled_by(2, at => Alphabet {
    tag: name("l{at}"),
    letters: picks[at].map(((a, b)) => letter(spellings_in_world[a], [spellings_in_world[b]])),
  })

  ranking = rank(drafted(drafts), alphabets, most, limit: 100)
  additions = ranking.additions
  expect ranking.ending == :best
  for language in alphabets {
    enough = each_subset()
      .filter(added => added.size <= most and gained(drafts, added, alphabets).has(language.tag))
    offered = additions.filter(addition => addition.completes.has(language.tag))
    expect offered.map(addition => addition.characters.size).min()
      == enough.map(added => added.size).min()
  }
}

const wide_world: List<Char> = ['a', 'b', 'c', 'd', 'e', 'f', 'g']

type Wide = Size where it < 7

// A letter is one character, and may have an equivalent of two.
data WideLetter { written: Wide, other: (Wide, Wide)? }

fn WideLetter.letter(self) -> Letter {
  others: List<Text> = if @other is some((a, b)) { ["{wide_world[a]}{wide_world[b]}"] } else { [] }
  letter("{wide_world[@written]}", others)
}

// How many languages the best set completes, and how many characters it has, by trying every set.
fn best_of_all(faces: [Text], alphabets: [Alphabet], most: Size) -> (Int, Int) {
  var best = (0, 0)
  already = supported_count(faces, "", alphabets)
  for bits in 0..1 << wide_world.size {
    added =
      List.filled_by(7, at => at).filter(at => ((bits >> at) & 1) == 1).map(at => wide_world[at])
    if added.size > most { continue }

    count = supported_count(faces, Text.from_chars(added), alphabets) - already
    if (count, -added.size) > (best.0, -best.1) { best = (count, added.size) }
  }

  best
}

fn supported_count(faces: [Text], added: Str, alphabets: [Alphabet]) -> Int {
  redrawn_family = family("alder", faces.map(characters => font("{characters}{added}")))
  alphabets.count(each_one => redrawn_family.supports(each_one.letters))
}

test "no set completes more languages than the first suggestion, or as many with fewer" (
  has: [Wide?; 2],
  picks: [[WideLetter; 2]; 6],
  most: Limit,
) {
  set_time_limit(120s)
  faces = has.map(own => if own is some(at) { "z{wide_world[at]}" } else { "z" })
  alphabets = List.filled_by(6, at => Alphabet {
    tag: name("l{at}"),
    letters: picks[at].map(pick => pick.letter()),
  })

  alder = family("alder", faces.map(characters => font(characters)))
  ranking = rank(alder, alphabets, most, limit: 100)
  expect ranking.ending == :best
  expect (ranking.additions.first().map(first => (first.completes.size, first.characters.size))
      else (0, 0))
    == best_of_all(faces, alphabets, most)

  // A search that's cut short offers the quick sets, and a full one only puts a better one first.
  quick = rank(alder, alphabets, most, limit: 100, steps: 0)
  expect (quick.ending is :cut_short)
    == alphabets.any(each_one => not alder.supports(each_one.letters))
  expect ranking.additions == quick.additions or ranking.additions[1..] == quick.additions
}

fn gained(drafts: [Draft], added: [Char], alphabets: [Alphabet]) -> List<Name> {
  (before, after) = (drafted(drafts), drafted(drafts, added))
  alphabets
    .filter(each_one => after.supports(each_one.letters) and not before.supports(each_one.letters))
    .map(each_one => each_one.tag)
}

// A suggestion's promise is proved of fonts that are `is_redrawn`, and would say nothing if none
// were.
fn redrawn(draft: Draft, draws: [Bool; 4], pick: Pick) -> Family {
  tested claim gains.is_redrawn(
    picked([[pick]])[0].letters[0],
    drafted([draft]),
    among_world(draws),
    result,
  )

  drafted([draft], among_world(draws))
}

test "the model redraws a font as the proof supposes" (draft: Draft, draws: [Bool; 4], pick: Pick) {
  expect among_world(draws)
    .all(character => redrawn(draft, draws, pick).faces[0].font.has(character))
}

fn among_world(chosen: [Bool; 4]) -> List<Char> {
  world.filter(character => chosen[world.find(character) else 0])
}
