// The family that comes closest to a language, for a customer to add or to have completed.
import json { Json }
import ./demands { Survey }
import ./families { Family }
import ./jobs { Alphabet, Job }
import ./missing
import ./names { Name }
import ./reports { Gaps }

pub data Nearest is Json { family: Name, missing: Gaps }

spec fn draws_some(family: Family, alphabet: Alphabet) -> Bool {
  any letter in alphabet.letters { family.draws(letter) }
}

// If any family draws some of the language, it's one of those, with what a check would find.
pub spec fn is_fair(told: Nearest?, catalog: [Family], alphabet: Alphabet) -> Bool {
  if told is some(found) {
    any family in catalog {
      found.family == family.name
        and draws_some(family, alphabet)
        and found.missing == Gaps.of(missing.in_family(family, alphabet.letters))
    }
  } else {
    not catalog.any(family => draws_some(family, alphabet))
  }
}

// It draws the most letters of the job's language at that position. Ties go by `listed`, which has
// the fallback list's positions in `catalog`, and then by name.
pub fn find(
  catalog: [Family],
  job: Job,
  survey: Survey,
  language: Size,
  listed: [Size],
) -> Nearest? {
  proved require survey.is_of(catalog, job) and language < job.alphabets.size
  claim is_fair(result, catalog, job.alphabets[language])

  wanted = survey.demands.languages[language].letters
  prove every at, family in catalog {
    survey.held[at].has_any(wanted) == draws_some(family, job.alphabets[language])
  } by {
    survey.demands.holds_some(job, language, family, survey.held[at])
  }

  candidates = List.filled_by(catalog.size, at => at).filter(at => survey.held[at].has_any(wanted))
  best = try candidates.min_by(at => {
    (-survey.held[at].count_shared(wanted), listed.find(at) else listed.size, catalog[at].name)
  })

  Nearest {
    family: catalog[best].name,
    missing: Gaps.of(missing.in_family(catalog[best], job.alphabets[language].letters)),
  }
}
