// The families that cover a request, and a fallback list for it, as the customer is told them.
import error
import json { Json }
import ./appearances { distinct }
import ./code_points { label }
import ./cover { Ending }
import ./fallback { Fallback }
import ./families { Family }
import ./jobs { Job }
import ./letters { Letter }
import ./names { Name }
import ./runs { Setting }

// Each is tried in every font. Chinese, Japanese and Korean together need about 22,000.
const max_different_letters = 30_000

pub data LanguageCover is Json {
  tag: Name,
  is_covered: Bool,
  drawn_by: List<Name>,      // The families that the list sets its letters in.
  supported_by: List<Name>,  // Those of the list that could set it alone.
}

pub data Uncovered is Json { letters: List<List<Text>>, characters: List<Text> }

pub data Recommendation is Json {
  covering_families: List<Name>,
  fallback: List<Name>,
  is_covered: Bool,
  search: Ending,
  missing: Uncovered,
  languages: List<LanguageCover>,
  samples: List<Setting>,
}

pub fn recommend(catalog: [Family], job: Job, most: Size) -> Recommendation {
  // A customer who's told that the list is enough can set every letter with it.
  claim if succeeds and result.is_covered {
    every letter in job.letters() {
      any family in catalog { result.fallback.has(family.name) and family.draws(letter) }
    }
  }

  claim if succeeds { result.fallback.size <= most }

  wanted = distinct(job.letters())
  if wanted.size > max_different_letters {
    fail error.new(
      422,
      "Ask for up to {max_different_letters} different letters.",
      code: "too_many_letters",
    )
  }

  choice = fallback.choose(catalog, wanted, most)
  list = in_order(choice.families.map(at => catalog[at]), job, wanted)
  names = list.families.map(family => family.name)
  is_covered = list.covers(wanted)

  prove if is_covered {
    every letter in wanted {
      any family in catalog { names.has(family.name) and family.draws(letter) }
    }
  }

  uncovered = list.uncovered(wanted)
  Recommendation {
    covering_families: supporting(catalog, wanted),
    fallback: names,
    is_covered,
    search: choice.ending,
    missing: Uncovered {
      letters: uncovered.letters.map(letter => letter.map(character => label(character))),
      characters: uncovered.characters.map(character => label(character)),
    },
    languages: job.alphabets.map(alphabet => LanguageCover {
      tag: alphabet.tag,
      is_covered: list.covers(alphabet.letters),
      drawn_by: drawing(list, alphabet.letters),
      supported_by: supporting(list.families, alphabet.letters),
    }),
    samples: job.samples.map(sample => runs.set(list, sample)),
  }
}

// The family that supports the most languages leads, so that they're set in it alone.
fn in_order(chosen: [Family], job: Job, wanted: [Letter]) -> Fallback {
  claim is_permutation(result.families, chosen)

  families = chosen.sorted_by(
    family => (
      -job.alphabets.count(alphabet => family.supports(alphabet.letters)),
      -wanted.count(letter => family.draws(letter)),
      family.name,
    )
  )
  Fallback { families }
}

fn supporting(families: [Family], wanted: [Letter]) -> List<Name> {
  claim every name in result {
    any family in families { family.name == name and family.supports(wanted) }
  }

  claim every family in families {
    if family.supports(wanted) { result.has(family.name) }
  }

  families.filter_map(family => if family.supports(wanted) { family.name } else { none })
}

fn drawing(list: Fallback, wanted: [Letter]) -> List<Name> {
  used = Set.of(wanted.filter_map(letter => list.family_for(letter)))
  used.keys().sorted().map(at => list.families[at].name)
}
