// What to draw next for a family, as its designer is told it.
import json { Json }
import ./additions
import ./appearances { follows }
import ./character_order
import ./code_points { are_labels, labels }
import ./families { Family }
import ./gains { tags_gained }
import ./goals { Ending }
import ./jobs { Alphabet }
import ./missing
import ./names { Name }
import ./ranking
import ./reports { Gaps }

pub data Suggestion is Json { characters: List<Text>, completes: List<Name> }
pub data Unsupported is Json { tag: Name, missing: Gaps }

pub data Advice is Json {
  family: Name,
  missing_styles: List<Name>,
  suggestions: List<Suggestion>,
  search: Ending,
  supported: List<Name>,
  unsupported: List<Unsupported>,  // Those that lack the fewest characters come first.
}

// It keeps its promise, and has each character once, in order of first appearance.
spec fn is_sound(suggestion: Suggestion, family: Family, alphabets: [Alphabet]) -> Bool {
  any characters: List<Char> {
    are_labels(suggestion.characters, characters)
      and additions.keeps_promise(family, alphabets, characters, suggestion.completes)
      and follows(characters, character_order.text_of(alphabets, suggestion.completes))
  }
}

// It completes no more languages than the first suggestion, and fewer if it's smaller.
spec fn is_no_better(
  rival: [Char],
  first: Suggestion?,
  family: Family,
  alphabets: [Alphabet],
) -> Bool {
  count = tags_gained(family, rival, alphabets).size
  offered = first else return count == 0
  count <= offered.completes.size
    and if rival.size < offered.characters.size { count < offered.completes.size }
}

pub fn advise(family: Family, alphabets: [Alphabet], max_characters: Size, limit: Size) -> Advice {
  require limit >= 1
  claim every suggestion in result.suggestions { is_sound(suggestion, family, alphabets) }
  claim result.suggestions.size <= limit
  claim every suggestion in result.suggestions { suggestion.characters.size <= max_characters }

  // A designer who's told that it's the best can't do better within their limit.
  claim every rival: List<Char> {
    if result.search is :best and rival.size <= max_characters {
      is_no_better(rival, result.suggestions.first(), family, alphabets)
    }
  }

  claim result.family == family.name and result.missing_styles == family.missing_styles()
  claim result.supported
    == alphabets.filter(alphabet => family.supports(alphabet.letters)).map(alphabet => alphabet.tag)
  claim result.unsupported.size == alphabets.size - result.supported.size
  claim every entry in result.unsupported {
    any alphabet in alphabets {
      entry.tag == alphabet.tag
        and not family.supports(alphabet.letters)
        and entry.missing == Gaps.of(missing.in_family(family, alphabet.letters))
    }
  }

  ranked = ranking.rank(family, alphabets, max_characters, limit)
  var supported = List<Name>(), unsupported = List<Unsupported>()
  for alphabet in alphabets {
    if family.supports(alphabet.letters) {
      supported.push(alphabet.tag)
    } else {
      gaps = Gaps.of(missing.in_family(family, alphabet.letters))
      unsupported.push(Unsupported { tag: alphabet.tag, missing: gaps })
    }
  }

  unsupported.sort_by(language => language.missing.characters.size)
  Advice {
    family: family.name,
    missing_styles: family.missing_styles(),
    suggestions: ranked.additions.map(addition => Suggestion {
      characters: labels(addition.characters),
      completes: addition.completes,
    }),
    search: ranked.ending,
    supported,
    unsupported,
  }
}
