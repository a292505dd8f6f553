// Chooses the families of a fallback list: the fewest that draw all that they can, or else a best
// effort.
import bitset { BitSet }
import ./best_effort { Prospects }
import ./budget { OutOfSteps }
import ./cover { Choice, together }
import ./demands { Demands, Survey, draws_somewhere, matches_family }
import ./families { Family }
import ./jobs { Job }
import ./letters { Letter }

part proofs/choosing

// A second or two of searching.
const search_steps = 1_000_000_000

// The families at these positions draw each of the letters that any family in the catalog does.
pub spec fn draw_all_they_can(catalog: [Family], positions: [Size], job: Job) -> Bool {
  (every alphabet in job.alphabets {
    every letter in alphabet.letters {
      if catalog.any(family => alphabet.takes_from(family, letter)) {
        any at in positions {
          at < catalog.size and alphabet.takes_from(catalog[at], letter)
        }
      }
    }
  })
    and every letter in job.in_samples() {
      if catalog.any(family => family.draws(letter)) {
        any at in positions { at < catalog.size and catalog[at].draws(letter) }
      }
    }
}

// They do that, and each language that any family in the catalog supports has one of them that
// does.
spec fn is_unsplit(catalog: [Family], positions: [Size], job: Job) -> Bool {
  draw_all_they_can(catalog, positions, job) and every alphabet in job.alphabets {
    if catalog.any(family => family.supports(alphabet.letters)) {
      any at in positions { at < catalog.size and catalog[at].supports(alphabet.letters) }
    }
  }
}

// The choice is of positions in `catalog`, as the `leads` that begin it are.
// allow(may-not-terminate): it only calls itself to leave out the samples, so once at most.
pub fn choose(
  catalog: [Family],
  job: Job,
  survey: Survey,
  leads: [Size],
  most: Size,
  steps: Size = search_steps,
) -> Choice {
  proved require survey.is_of(catalog, job)
  proved require leads.size <= most and every lead in leads { lead < catalog.size }
  claim leads.size <= result.families.size <= most and result.families[..leads.size] == leads
  claim if result.ending is :shortest { draw_all_they_can(catalog, result.families, job) }
  claim every others: List<Size> {
    if draw_all_they_can(catalog, leads + others, job) {
      cover.is_no_better(leads + others, result, most)
    }
  }

  demands = survey.demands
  held = survey.held
  met = held.map(letters => demands.met_by(letters))
  prove every at, family in catalog { matches_family(met[at], family, job, demands.letters) } by {
    demands.met_matches_family(job, family, held[at], met[at])
  }

  proof is_complete_alike(catalog, job, demands.letters, met)
  room = most - leads.size
  var choice = cover.choose(cover.beyond(met, leads), room, steps)

  // The languages alone settle how many of them are covered, so that no sample can lower that. If
  // their search was cut short, that even holds against a list that only a sample led to.
  var unsampled: List<Size>? = none
  if not job.samples.is_empty() {
    alone = choose(
      catalog,
      job.without_samples(),
      survey.without_samples(catalog, job),
      leads,
      most,
      steps,
    )
    unsampled = alone.families[leads.size..]
    if choice.ending is :shortest
        and demands.covered(together(met, alone.families))
          < demands.covered(together(met, leads + choice.families)) {
      choice.ending = :cut_short
    }
  }

  if choice.ending is :shortest {
    found = unsplit(catalog, job, survey, met, leads, choice.families, steps) catch OutOfSteps(_) {
      none
    }

    if found is some(families) { choice.families = families }
  } else {
    // Going by letters alone can find a language that takes several families. Lone marks and whole
    // languages change which letters count, so that's tried both with their rule and without it.
    prospects = Prospects.of(demands, met, leads)
    var rivals: List<List<Size>> = [prospects.by_letters(room)]
    if room > 1 and held != met { rivals.push(by_single_letters(survey, leads, room, steps)) }

    choice.families = if unsampled is some(families) {
      prospects.choose_like(families, rivals, room)
    } else {
      prospects.choose(rivals, room, steps / 10)
    }
  }

  Choice { ..choice, families: leads + in_order(choice.families, demands, met, catalog) }
}

// The families to add to the leads in place of the `shortest`, to draw as much and also have one
// for each language that any family supports. Returns none if that would take more of them.
fn unsplit(
  catalog: [Family],
  job: Job,
  survey: Survey,
  met: [BitSet],
  leads: [Size],
  shortest: [Size],
  steps: Size,
) -> List<Size>? {
  proved require survey.is_of(catalog, job)
    and matches_catalog(met, catalog, job, survey.demands.letters)
  claim if succeeds and result is some(others) {
    others.size <= shortest.size and is_unsplit(catalog, leads + others, job)
  }

  claim every others: List<Size> {
    if succeeds and result is none and is_unsplit(catalog, leads + others, job) {
      others.size > shortest.size
    }
  }

  whole = List.filled_by(met.size, at => survey.demands.with_supported(met[at], survey.held[at]))
  prove every at, family in catalog {
    has_supported(whole[at], met[at], family, job, survey.demands.letters.size)
  } by {
    survey.demands.supports_alike(job, family, survey.held[at])
  }

  added = cover.beyond(whole, leads)
  prove every others: List<Size> {
    cover.is_complete(added, others) == is_unsplit(catalog, leads + others, job)
  } by {
    is_unsplit_alike(catalog, job, survey.demands.letters, met, whole, leads + others)
  }

  cover.as_short_as(shortest, added, steps)
}

// The families to add to the leads, if any letter could come from any family that has it.
fn by_single_letters(survey: Survey, leads: [Size], room: Size, steps: Size) -> List<Size> {
  claim result.size <= room

  choice = cover.choose(cover.beyond(survey.held, leads), room, steps)
  if choice.ending is :shortest { return choice.families }
  Prospects.of(survey.demands, survey.held, leads).by_letters(room)
}

// The family that supports the most languages comes first, so that they're set in it alone.
fn in_order(chosen: [Size], demands: Demands, met: [BitSet], catalog: [Family]) -> List<Size> {
  claim is_permutation(result, chosen)

  chosen.sorted_by(at => {
    (languages, letters) = demands.worth(demands.tallied(met[at]))
    (-languages, -letters, catalog[at].name)
  })
}
