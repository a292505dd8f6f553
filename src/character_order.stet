// Puts a suggestion's characters in order of first appearance in the languages that it completes.
import ./additions { Addition, characters_of, spelled }
import ./appearances { distinct, first_appearances, follows, have_same_order }
import ./gains { is_part_of }
import ./jobs { Alphabet }
import ./letters { Letter }
import ./names { Name }

pub spec fn all_spellings(wanted: [Letter]) -> [Char] { wanted.flat_map(letter => spelled(letter)) }

// A suggestion's characters are in order of first appearance here.
pub spec fn text_of(alphabets: [Alphabet], tags: [Name]) -> [Char] {
  alphabets.flat_map(alphabet => if tags.has(alphabet.tag) {
    all_spellings(alphabet.letters)
  } else {
    []
  })
}

// Each of the language's characters, once, in order of first appearance.
pub fn repertoire(alphabet: Alphabet) -> List<Char> {
  claim have_same_order(result, all_spellings(alphabet.letters))

  distinct(alphabet.letters.flat_map(letter => characters_of(letter)))
}

pub spec fn puts_in_order(ordered: [Char], characters: [Char], text: [Char]) -> Bool {
  follows(ordered, text) and is_part_of(ordered, characters) and every character in characters {
    if text.has(character) { ordered.has(character) }
  }
}

pub fn in_order(
  addition: Addition,
  alphabets: [Alphabet],
  repertoires: [List<Char>],
) -> List<Char> {
  require repertoires.size == alphabets.size
  proved require every at, alphabet in alphabets {
    have_same_order(repertoires[at], all_spellings(alphabet.letters))
  }

  claim puts_in_order(result, addition.characters, text_of(alphabets, addition.completes))
  claim result.size <= addition.characters.size

  named = Set.of(addition.completes)
  var text = List<Char>()
  for at, alphabet in alphabets {
    // The repertoires are much shorter than the letters, but their order is the same.
    invariant have_same_order(text, text_of(alphabets[..at], addition.completes))

    spec done = text_of(alphabets[..at], addition.completes)
    if named.has(alphabet.tag) {
      proof appearances.join_keeps_order(
        text,
        done,
        repertoires[at],
        all_spellings(alphabet.letters),
      )
      text.extend(repertoires[at])
    }
  }

  ordered = first_appearances(text, Set.of(addition.characters))
  proof appearances.follows_either(ordered, text, text_of(alphabets, addition.completes))
  proof pigeonhole(ordered, one => one, addition.characters)
  ordered
}
