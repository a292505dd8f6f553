// Chooses the families of a fallback list: the fewest that draw all that they can, or else a best
// effort.
import bitset { BitSet }
import ./best_effort { Prospects }
import ./budget { OutOfSteps }
import ./cover { Choice, Ending, together }
import ./demands { Survey, draws_somewhere, matches_family }
import ./families { Family }
import ./jobs { Job }
import ./letters { Letter }

part proofs/choosing

// A second or two of searching.
const search_steps = 1_000_000_000

// The families at these positions draw each of the letters that any family in the catalog does.
pub spec fn draw_all_they_can(catalog: [Family], positions: [Size], job: Job) -> Bool {
  (every alphabet in job.alphabets {
    every letter in alphabet.letters {
      if catalog.any(family => alphabet.takes_from(family, letter)) {
        any at in positions {
          at < catalog.size and alphabet.takes_from(catalog[at], letter)
        }
      }
    }
  })
    and every letter in job.in_samples() {
      if catalog.any(family => family.draws(letter)) {
        any at in positions { at < catalog.size and catalog[at].draws(letter) }
      }
    }
}

// They do that, and each language that any family in the catalog supports has one of them that
// does.
spec fn is_unsplit(catalog: [Family], positions: [Size], job: Job) -> Bool {
  draw_all_they_can(catalog, positions, job) and every alphabet in job.alphabets {
    if catalog.any(family => family.supports(alphabet.letters)) {
      any at in positions { at < catalog.size and catalog[at].supports(alphabet.letters) }
    }
  }
}

// The choice is of positions in `catalog`, as the `leads` that begin it are.
pub fn choose(
  catalog: [Family],
  job: Job,
  survey: Survey,
  leads: [Size],
  most: Size,
  steps: Size = search_steps,
) -> Choice {
  proved require survey.is_of(catalog, job)
  proved require leads.size <= most and every lead in leads { lead < catalog.size }
  claim leads.size <= result.families.size <= most and result.families[..leads.size] == leads
  claim if result.ending is :shortest { draw_all_they_can(catalog, result.families, job) }
  claim every others: List<Size> {
    if draw_all_they_can(catalog, leads + others, job) {
      cover.is_no_better(leads + others, result, most)
    }
  }

  chooser = Chooser.of(catalog, job, survey, leads, most - leads.size, steps)
  added = if job.samples.is_empty() { chooser.for_languages() } else { chooser.for_samples() }
  Choice { ..added, families: leads + added.families }
}

// One request's search. Its methods return the families to add to the leads, for which there's
// `room`. `met[family]` has the demands that a family meets, and each search gets its own `steps`.
type Chooser {
  catalog: [Family],
  job: read Job,
  survey: read Survey,
  leads: [Size],
  room: Size,
  steps: Size,
  met: List<BitSet>,
}

spec fn Chooser.is_sound(self) -> Bool {
  @survey.is_of(@catalog, @job) and matches_catalog(@met, @catalog, @job, @survey.demands.letters)
}

// The families fit, and the ending is true of them.
spec fn Chooser.allows(self, added: Choice) -> Bool {
  added.families.size <= @room
    and (if added.ending is :shortest {
      draw_all_they_can(@catalog, @leads + added.families, @job)
    })
    and every others: List<Size> {
      if draw_all_they_can(@catalog, @leads + others, @job) {
        cover.is_no_better(others, added, @room)
      }
    }
}

fn Chooser.of(
  catalog: [Family],
  job: Job,
  survey: Survey,
  leads: [Size],
  room: Size,
  steps: Size,
) -> Chooser {
  proved require survey.is_of(catalog, job)
  claim result.is_sound()

  met = survey.held.map(held => survey.demands.met_by(held))
  prove every at, family in catalog {
    matches_family(met[at], family, job, survey.demands.letters)
  } by {
    survey.demands.met_matches_family(job, family, survey.held[at], met[at])
  }

  Chooser { catalog, job, survey, leads, room, steps, met }
}

// For a request without samples.
fn Chooser.for_languages(self) -> Choice {
  proved require @is_sound()
  claim @allows(result)

  found = @fewest()
  if found.ending is :shortest {
    return @in_order(@unsplit_if_possible(found.families), :shortest)
  }

  // This search only improves a list that's already in hand, and the ones before it may each have
  // used all of their steps. So it gets a tenth as many, to add little to the wait.
  improving_steps = @steps / 10
  prospects = @prospects()
  @in_order(prospects.choose(@starts(prospects), @room, improving_steps), found.ending)
}

// A sample never costs a language, because every list that this returns covers just as many as the
// request would without its samples. It can't cover more either, even if that search was cut short
// and a sample leads to a better list, since the next sample could lose them again.
fn Chooser.for_samples(self) -> Choice {
  proved require @is_sound()
  claim @allows(result)

  unsampled = @without_samples()
  due = @covered(unsampled)

  // A shortest list covers every language that any list could, so never fewer than are due.
  found = @fewest()
  if found.ending is :shortest and @covered(found.families) <= due {
    return @in_order(@unsplit_if_possible(found.families), :shortest)
  }

  // Growing a list loses no language, so the one that starts from `unsampled` always passes.
  prospects = @prospects()
  lists = (@starts(prospects) + [unsampled]).map(start => {
    full = prospects.grown(start, @room)
    if @covered(full) <= due { full } else { start }
  })

  best = prospects.best_of(lists.filter(list => @covered(list) == due))
  @in_order(best, if found.ending is :shortest { :cut_short } else { found.ending })
}

// What the same request would get without its samples.
fn Chooser.without_samples(self) -> List<Size> {
  proved require @is_sound()
  claim result.size <= @room

  job = @job.without_samples()
  survey = @survey.without_samples(@catalog, @job)
  Chooser.of(@catalog, job, survey, @leads, @room, @steps).for_languages().families
}

// How many of the requested languages the leads cover with these families.
fn Chooser.covered(self, added: [Size]) -> Int {
  @survey.demands.covered(together(@met, @leads + added))
}

// The family that supports the most languages comes first, so that they're set in it alone.
fn Chooser.in_order(self, added: [Size], ending: Ending) -> Choice {
  claim is_permutation(result.families, added) and result.ending == ending

  demands = @survey.demands
  families = added.sorted_by(at => {
    (languages, letters) = demands.worth(demands.tallied(@met[at]))
    (-languages, -letters, @catalog[at].name)
  })

  Choice { families, ending }
}

// ## A shortest list

fn Chooser.fewest(self) -> Choice {
  proved require @is_sound()
  claim @allows(result)

  proof is_complete_alike(@catalog, @job, @survey.demands.letters, @met)
  cover.choose(cover.beyond(@met, @leads), @room, @steps)
}

fn Chooser.unsplit_if_possible(self, shortest: [Size]) -> List<Size> {
  proved require @is_sound() and draw_all_they_can(@catalog, @leads + shortest, @job)
  claim result.size <= shortest.size and draw_all_they_can(@catalog, @leads + result, @job)

  found = @unsplit(shortest) catch OutOfSteps(_) { none }
  found else copy shortest
}

// The families to take in place of the `shortest`, to draw as much and also have one for each
// language that any family supports. Returns none if that would take more of them.
fn Chooser.unsplit(self, shortest: [Size]) -> List<Size>? {
  proved require @is_sound()
  claim if succeeds and result is some(others) {
    others.size <= shortest.size and is_unsplit(@catalog, @leads + others, @job)
  }

  claim every others: List<Size> {
    if succeeds and result is none and is_unsplit(@catalog, @leads + others, @job) {
      others.size > shortest.size
    }
  }

  demands = @survey.demands
  whole = List.filled_by(@met.size, at => demands.with_supported(@met[at], @survey.held[at]))
  prove every at, family in @catalog {
    has_supported(whole[at], @met[at], family, @job, demands.letters.size)
  } by {
    demands.supports_alike(@job, family, @survey.held[at])
  }

  added = cover.beyond(whole, @leads)
  prove every others: List<Size> {
    cover.is_complete(added, others) == is_unsplit(@catalog, @leads + others, @job)
  } by {
    is_unsplit_alike(@catalog, @job, demands.letters, @met, whole, @leads + others)
  }

  cover.as_short_as(shortest, added, @steps)
}

// ## A best effort

fn Chooser.prospects(self) -> Prospects { Prospects.of(@survey.demands, @met, @leads) }

// The lists that a best effort is grown from. Going by letters alone can find a language that takes
// several families. Lone marks and whole languages change which letters count, so that's tried both
// with their rule and without it.
fn Chooser.starts(self, prospects: Prospects) -> List<List<Size>> {
  claim every start in result { start.size <= @room }

  var starts: List<List<Size>> = [[], prospects.by_letters(@room)]
  if @room > 1 and @survey.held != @met {
    starts.push(by_single_letters(@survey, @leads, @room, @steps))
  }

  starts
}

// The families to add to the leads, if any letter could come from any family that has it.
fn by_single_letters(survey: Survey, leads: [Size], room: Size, steps: Size) -> List<Size> {
  claim result.size <= room

  choice = cover.choose(cover.beyond(survey.held, leads), room, steps)
  if choice.ending is :shortest { return choice.families }
  Prospects.of(survey.demands, survey.held, leads).by_letters(room)
}
