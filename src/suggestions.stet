// What to draw next for a family, as its designer is told it.
import json { Json }
import ./additions
import ./code_points { label }
import ./families { Family }
import ./jobs { Alphabet }
import ./missing
import ./names { Name }
import ./reports { Gaps }

pub data Suggestion is Json { characters: List<Text>, completes: List<Name> }
pub data Unsupported is Json { tag: Name, missing: Gaps }

pub data Advice is Json {
  family: Name,
  missing_styles: List<Name>,
  suggestions: List<Suggestion>,
  supported: List<Name>,
  unsupported: List<Unsupported>,  // Those that lack the fewest characters come first.
}

pub fn advise(family: Family, alphabets: [Alphabet], max_characters: Size, limit: Size) -> Advice {
  ranked = additions.rank(family, alphabets, max_characters, limit)
  var supported = List<Name>(), unsupported = List<Unsupported>()
  for alphabet in alphabets {
    if family.supports(alphabet.letters) {
      supported.push(alphabet.tag)
    } else {
      gaps = Gaps.of(missing.in_family(family, alphabet.letters))
      unsupported.push(Unsupported { tag: alphabet.tag, missing: gaps })
    }
  }

  unsupported.sort_by(language => language.missing.characters.size)
  Advice {
    family: family.name,
    missing_styles: family.missing_styles(),
    suggestions: ranked.map(addition => Suggestion {
      characters: addition.characters.map(character => label(character)),
      completes: addition.completes,
    }),
    supported,
    unsupported,
  }
}
