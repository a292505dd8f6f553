// The families that cover a request, and a fallback list for it, as the customer is told them.
import error
import json { Json }
import ./appearances { distinct }
import ./choosing
import ./code_points { are_labels, labels }
import ./cover { Ending }
import ./demands { Survey }
import ./fallback { Fallback }
import ./families { Family }
import ./jobs { Alphabet, Job }
import ./languages { Language }
import ./letters { Letter, is_mark }
import ./names { Name }
import ./nearest { Nearest }
import ./runs { Setting }

// Each is tried in every font. Chinese, Japanese and Korean together need about 22,000.
const max_different_letters = 30_000

// So is each of their marks, and a sample's letter may have any number of those.
const max_sample_marks = 8_000

pub data LanguageCover {
  tag: Name,
  is_covered: Bool,
  family: Name?,             // The first of the list that supports it, which sets all of it.
  drawn_by: List<Name>,      // The families that the list sets its letters in.
  supported_by: List<Name>,  // Those of the list that could set it alone.
  nearest: Nearest?,         // It only has one if it has no `family`.
}

pub LanguageCover is Json { writes_null = true }

pub data Uncovered is Json { letters: List<List<Text>>, characters: List<Text> }

pub data Recommendation is Json {
  covering_families: List<Name>,
  fallback: List<Name>,
  is_covered: Bool,
  search: Ending,
  missing: Uncovered,
  languages: List<LanguageCover>,
  samples: List<Setting>,
}

// The name is anywhere in the reply.
pub spec fn Recommendation.mentions(self, name: Name) -> Bool {
  @covering_families.has(name)
    or @fallback.has(name)
    or (any language in @languages { language.mentions(name) })
    or any setting in @samples { setting.mentions(name) }
}

spec fn LanguageCover.mentions(self, name: Name) -> Bool {
  @family == name
    or @drawn_by.has(name)
    or @supported_by.has(name)
    or (@nearest is some(found) and found.family == name)
}

// The names of those that draw every letter, in the order given.
spec fn enough_alone(families: [Family], wanted: [Letter]) -> [Name] {
  families
    .filter(family => every letter in wanted { family.draws(letter) })
    .map(family => family.name)
}

// The families at these positions draw every letter of the request.
spec fn draw_all(catalog: [Family], positions: [Size], job: Job) -> Bool {
  (every alphabet in job.alphabets {
    every letter in alphabet.letters {
      any at in positions {
        at < catalog.size and alphabet.takes_from(catalog[at], letter)
      }
    }
  })
    and every letter in job.in_samples() {
      any at in positions { at < catalog.size and catalog[at].draws(letter) }
    }
}

proof fn enough_for_either(families: [Family], a: [Letter], b: [Letter]) {
  require every letter in a { b.has(letter) }
  require every letter in b { a.has(letter) }
  claim enough_alone(families, a) == enough_alone(families, b)
}

spec fn tells_missing(told: Uncovered, left: fallback.Uncovered) -> Bool {
  are_labels(told.characters, left.characters)
    and told.letters.size == left.letters.size
    and every at, written in left.letters { are_labels(told.letters[at], written) }
}

spec fn tells_language(told: LanguageCover, list: Fallback, alphabet: Alphabet) -> Bool {
  told.tag == alphabet.tag
    and told.is_covered == (every letter in alphabet.letters { list.draws_in(alphabet, letter) })
    and told.supported_by == enough_alone(list.families, alphabet.letters)
    and told.family == told.supported_by.first()
    and if told.family is some(name) {
      told.drawn_by == [name]
    } else {
      names_those_used(told.drawn_by, list, alphabet)
    }
}

spec fn names_those_used(names: [Name], list: Fallback, alphabet: Alphabet) -> Bool {
  (every name in names {
    any letter in alphabet.letters {
      list.family_in(alphabet, letter) is some(at) and list.families[at].name == name
    }
  })
    and every letter in alphabet.letters {
      if list.family_in(alphabet, letter) is some(at) { names.has(list.families[at].name) }
    }
}

spec fn tells_nearest(told: LanguageCover, catalog: [Family], alphabet: Alphabet) -> Bool {
  if told.family is none {
    nearest.is_fair(told.nearest, catalog, alphabet)
  } else {
    told.nearest is none
  }
}

// Every part of the reply is true of this one list.
spec fn tells_of(
  told: Recommendation,
  list: Fallback,
  job: Job,
  known: Map<Name, Language>,
) -> Bool {
  told.fallback == list.families.map(family => family.name)
    and told.is_covered == list.draws_all(job)
    and (any left: fallback.Uncovered {
      list.leaves(left, job) and tells_missing(told.missing, left)
    })
    and told.languages.size == job.alphabets.size
    and (every at, alphabet in job.alphabets { tells_language(told.languages[at], list, alphabet) })
    and told.samples.size == job.samples.size
    and every at, sample in job.samples {
      runs.sets_sample(
        told.samples[at],
        list,
        runs.preferred_for(list, sample.language, known),
        sample,
      )
    }
}

// Letters that are written alike are one letter, whatever their equivalents.
spec fn different_letters(job: Job) -> Int {
  appearances.without_repeats(job.letters().map(letter => letter.written.characters)).size
}

fn count_letters(job: Job) -> Int {
  claim result == different_letters(job)

  distinct(job.letters().map(letter => letter.written.characters)).size
}

// A letter's marks count as it's written, and once however often it's used.
spec fn marks_in_samples(job: Job) -> Int {
  appearances.without_repeats(job.in_samples().map(letter => letter.written.characters))
    .sum(characters => characters.count(character => is_mark(character)))
}

fn count_marks(job: Job) -> Int {
  claim result == marks_in_samples(job)

  spellings = distinct(job.sample_letters().map(letter => letter.written.characters))
  spellings.sum(characters => characters.count(character => is_mark(character)))
}

// `known` has the samples' languages. `leads` are the positions in `catalog` of the families that
// have to begin the list.
pub fn recommend(
  catalog: [Family],
  job: Job,
  known: Map<Name, Language>,
  leads: [Size],
  most: Size,
) -> Recommendation {
  proved require leads.size <= most and every lead in leads { lead < catalog.size }

  // A customer who's told that the list is enough can set every letter with it.
  claim if succeeds and result.is_covered {
    every letter in job.letters() {
      any family in catalog { result.fallback.has(family.name) and family.draws(letter) }
    }
  }

  // A language's lone marks are never parted from its letters, nor is one that's kept whole split.
  claim every at, alphabet in job.alphabets {
    if succeeds
        and (result.is_covered or result.languages[at].is_covered)
        and alphabet.letters.any(letter => alphabet.is_kept_whole or letter.is_lone_mark()) {
      any family in catalog {
        result.fallback.has(family.name) and family.supports(alphabet.letters)
      }
    }
  }

  claim every name: Name {
    if succeeds and result.mentions(name) {
      any family in catalog { family.name == name }
    }
  }

  claim if succeeds { leads.size <= result.fallback.size <= most }
  claim every at, lead in leads {
    if succeeds { result.fallback[at] == catalog[lead].name }
  }

  claim if succeeds {
    any list: Fallback {
      list.families.all(family => catalog.has(family)) and tells_of(result, list, job, known)
    }
  }

  claim fails == (different_letters(job) > 30_000 or marks_in_samples(job) > 8_000)
  claim if succeeds {
    result.covering_families == enough_alone(catalog, job.letters())
  }

  claim every at, alphabet in job.alphabets {
    if succeeds { tells_nearest(result.languages[at], catalog, alphabet) }
  }

  // `search` is true of the list, whichever families of the catalog one tries after the leads.
  claim if succeeds and result.search is :shortest {
    any positions: List<Size> {
      positions.all(at => at < catalog.size)
        and result.fallback == positions.map(at => catalog[at].name)
        and choosing.draw_all_they_can(catalog, positions, job)
    }
  }

  claim every others: List<Size> {
    if succeeds and choosing.draw_all_they_can(catalog, leads + others, job) {
      match result.search {
        :shortest => leads.size + others.size >= result.fallback.size
        :over_limit => leads.size + others.size > most
        :cut_short => true
      }
    }
  }

  // Unless the search was cut short, nobody is turned away if a list within the limit would do.
  claim every others: List<Size> {
    if succeeds
        and result.search is not :cut_short
        and leads.size + others.size <= most
        and draw_all(catalog, leads + others, job) {
      result.is_covered
    }
  }

  if count_letters(job) > max_different_letters {
    fail error.new(
      422,
      "Ask for up to {max_different_letters} different letters.",
      code: "too_many_letters",
    )
  }

  if count_marks(job) > max_sample_marks {
    fail error.new(
      422,
      "The samples' different letters may have up to {max_sample_marks} marks in all.",
      code: "too_many_marks",
    )
  }

  survey = Survey.of(catalog, job)
  wanted = survey.demands.letters
  choice = choosing.choose(catalog, job, survey, leads, most)
  list = Fallback { families: choice.families.map(at => catalog[at]) }
  left = list.uncovered(job)

  proof enough_for_either(catalog, wanted, job.letters())
  prove every letter in job.letters() {
    if list.draws_all(job) { list.draws(letter) }
  }

  told = Recommendation {
    covering_families: supporting(catalog, wanted),
    fallback: list.families.map(family => family.name),
    is_covered: left.letters.is_empty(),
    search: choice.ending,
    missing: Uncovered.of(left),
    languages: language_covers(catalog, job, survey, list, choice.families),
    samples: runs.set_each(list, job.samples, known),
  }

  prove every name: Name {
    if list.lists(name) { catalog.any(family => family.name == name) }
  }

  prove every at, alphabet in job.alphabets {
    every name: Name {
      if told.languages[at].mentions(name) { catalog.any(family => family.name == name) }
    }
  } by {
    names_no_stranger(told.languages[at], catalog, list, alphabet)
  }

  told
}

proof fn names_no_stranger(
  told: LanguageCover,
  catalog: [Family],
  list: Fallback,
  alphabet: Alphabet,
) {
  require tells_language(told, list, alphabet), tells_nearest(told, catalog, alphabet)
  claim every name: Name {
    if told.mentions(name) {
      list.lists(name) or catalog.any(family => family.name == name)
    }
  }
}

fn Uncovered.of(left: fallback.Uncovered) -> Uncovered {
  claim tells_missing(result, left)

  Uncovered {
    letters: left.letters.map(written => labels(written)),
    characters: labels(left.characters),
  }
}

// `listed` has the list's positions in `catalog`.
fn language_covers(
  catalog: [Family],
  job: Job,
  survey: Survey,
  list: Fallback,
  listed: [Size],
) -> List<LanguageCover> {
  proved require survey.is_of(catalog, job)
  claim result.size == job.alphabets.size
  claim every at, alphabet in job.alphabets {
    tells_language(result[at], list, alphabet) and tells_nearest(result[at], catalog, alphabet)
  }

  var covers = List<LanguageCover>()
  for at, alphabet in job.alphabets {
    var told = LanguageCover.of(list, alphabet)
    if told.family is none {
      told.nearest = nearest.find(catalog, job, survey, at, listed)
    }

    covers.push(told)
  }

  covers
}

fn LanguageCover.of(list: Fallback, alphabet: Alphabet) -> LanguageCover {
  claim tells_language(result, list, alphabet) and result.nearest is none

  supported_by = supporting(list.families, alphabet.letters)
  family = supported_by.first()
  LanguageCover {
    tag: alphabet.tag,
    is_covered: list.undrawn_in(alphabet).is_empty(),
    family,
    drawn_by: if family is some(name) { [name] } else { drawing(list, alphabet) },
    supported_by,
    nearest: none,
  }
}

fn supporting(families: [Family], wanted: [Letter]) -> List<Name> {
  claim result == enough_alone(families, wanted)
  claim every name in result {
    any family in families { family.name == name and family.supports(wanted) }
  }

  claim every family in families {
    if family.supports(wanted) { result.has(family.name) }
  }

  families.filter_map(family => if family.supports(wanted) { family.name } else { none })
}

fn drawing(list: Fallback, alphabet: Alphabet) -> List<Name> {
  proved require not list.families.any(family => family.supports(alphabet.letters))
  claim names_those_used(result, list, alphabet)

  used = Set.of(list.families_for(alphabet).filter_map(at => at))
  positions = used.keys().sorted()
  prove every letter in alphabet.letters {
    if list.family_in(alphabet, letter) is some(at) { used.has(at) }
  }

  names = positions.map(at => list.families[at].name)
  prove every letter in alphabet.letters {
    if list.family_in(alphabet, letter) is some(at) { positions.has(at) }
  }

  names
}
