// Why a list that's complete in the search's numbers is one that draws all that it can.
part of choosing

spec fn matches_catalog(met: [BitSet], catalog: [Family], job: Job, letters: [Letter]) -> Bool {
  job.has_just(letters)
    and met.size == catalog.size
    and every at, family in catalog { matches_family(met[at], family, job, letters) }
}

proof fn is_complete_alike(catalog: [Family], job: Job, letters: [Letter], met: [BitSet]) {
  require matches_catalog(met, catalog, job, letters)
  claim every list: List<Size> {
    cover.is_complete(met, list) == draw_all_they_can(catalog, list, job)
  } by {
    if cover.is_complete(met, list) { draws_its_letters(catalog, job, letters, met, list) }
    if draw_all_they_can(catalog, list, job) { has_its_numbers(catalog, job, letters, met, list) }
  }
}

proof fn draws_its_letters(
  catalog: [Family],
  job: Job,
  letters: [Letter],
  met: [BitSet],
  list: [Size],
) {
  require matches_catalog(met, catalog, job, letters), cover.is_complete(met, list)
  claim draw_all_they_can(catalog, list, job)

  prove every number, letter in letters {
    if catalog.any(family => draws_somewhere(family, letter, job)) {
      any at in list { at < catalog.size and catalog[at].draws(letter) }
    }
  } by {
    prove if catalog.any(family => draws_somewhere(family, letter, job)) {
      met.any(own => own.has(number))
    }
  }

  prove every number, alphabet in job.alphabets {
    if alphabet.needs_one_family() and catalog.any(family => family.supports(alphabet.letters)) {
      any at in list { at < catalog.size and catalog[at].supports(alphabet.letters) }
    }
  } by {
    prove if alphabet.needs_one_family()
        and catalog.any(family => family.supports(alphabet.letters)) {
      met.any(own => own.has(letters.size + number))
    }
  }
}

proof fn has_its_numbers(
  catalog: [Family],
  job: Job,
  letters: [Letter],
  met: [BitSet],
  list: [Size],
) {
  require matches_catalog(met, catalog, job, letters), draw_all_they_can(catalog, list, job)
  claim cover.is_complete(met, list)

  prove every number: Int {
    if met.any(own => own.has(number)) {
      any at in list { cover.meets(met, at, number) }
    }
  } by {
    if 0 <= number < letters.size {
      prove every at, family in catalog {
        met[at].has(number) == draws_somewhere(family, letters[number], job)
      }
    } else if letters.size <= number < letters.size + job.alphabets.size {
      spec alphabet = job.alphabets[number - letters.size]
      prove every at, family in catalog {
        met[at].has(number) == (alphabet.needs_one_family() and family.supports(alphabet.letters))
      }
    }
  }
}

// `more` is `met`, with a number for each language that the family supports.
spec fn has_supported(more: BitSet, met: BitSet, family: Family, job: Job, first: Int) -> Bool {
  every number: Int {
    more.has(number)
      == (met.has(number)
        or (first <= number < first + job.alphabets.size
          and family.supports(job.alphabets[number - first].letters)))
  }
}

proof fn is_unsplit_alike(
  catalog: [Family],
  job: Job,
  letters: [Letter],
  met: [BitSet],
  whole: [BitSet],
  list: [Size],
) {
  require matches_catalog(met, catalog, job, letters), whole.size == catalog.size
  require every at, family in catalog {
    has_supported(whole[at], met[at], family, job, letters.size)
  }

  claim cover.is_complete(whole, list) == is_unsplit(catalog, list, job)

  prove every number, alphabet in job.alphabets {
    every at, family in catalog {
      whole[at].has(letters.size + number) == family.supports(alphabet.letters)
        and met[at].has(letters.size + number)
          == (alphabet.needs_one_family() and family.supports(alphabet.letters))
    }
  }

  if cover.is_complete(whole, list) {
    prove every number, alphabet in job.alphabets {
      if catalog.any(family => family.supports(alphabet.letters)) {
        any at in list { at < catalog.size and catalog[at].supports(alphabet.letters) }
      }
    }

    draws_its_letters(catalog, job, letters, met, list)
  }

  if is_unsplit(catalog, list, job) { has_its_numbers(catalog, job, letters, met, list) }
}
