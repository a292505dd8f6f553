// A fallback list. A language is set in the first family that supports it. If none does, each
// letter is set in the first that draws it in every style, unless it's a lone mark or is to be kept
// whole.
import bitset { BitSet }
import ./appearances { distinct, first_appearances, follows, without_repeats }
import ./best_effort { Prospects }
import ./budget { OutOfSteps }
import ./cover { Choice, together }
import ./demands { Demands, Survey, draws_somewhere, matches_family }
import ./families { Family }
import ./jobs { Alphabet, Job }
import ./letters { Letter }
import ./missing
import ./names { Name }

part proofs/fallback

// A second or two of searching.
const search_steps = 1_000_000_000

// The families at these positions draw each of the letters that any family in the catalog does.
pub spec fn draw_all_they_can(catalog: [Family], positions: [Size], job: Job) -> Bool {
  (every alphabet in job.alphabets {
    every letter in alphabet.letters {
      if catalog.any(family => alphabet.takes_from(family, letter)) {
        any at in positions {
          at < catalog.size and alphabet.takes_from(catalog[at], letter)
        }
      }
    }
  })
    and every letter in job.in_samples() {
      if catalog.any(family => family.draws(letter)) {
        any at in positions { at < catalog.size and catalog[at].draws(letter) }
      }
    }
}

// They do that, and each language that any family in the catalog supports has one of them that
// does.
spec fn is_unsplit(catalog: [Family], positions: [Size], job: Job) -> Bool {
  draw_all_they_can(catalog, positions, job) and every alphabet in job.alphabets {
    if catalog.any(family => family.supports(alphabet.letters)) {
      any at in positions { at < catalog.size and catalog[at].supports(alphabet.letters) }
    }
  }
}

// The choice is of positions in `catalog`, as the `leads` that begin it are.
// allow(may-not-terminate): it only calls itself to leave out the samples, so once at most.
pub fn choose(
  catalog: [Family],
  job: Job,
  survey: Survey,
  leads: [Size],
  most: Size,
  steps: Size = search_steps,
) -> Choice {
  proved require survey.is_of(catalog, job)
  proved require leads.size <= most and every lead in leads { lead < catalog.size }
  claim leads.size <= result.families.size <= most and result.families[..leads.size] == leads
  claim if result.ending is :shortest { draw_all_they_can(catalog, result.families, job) }
  claim every others: List<Size> {
    if draw_all_they_can(catalog, leads + others, job) {
      cover.is_no_better(leads + others, result, most)
    }
  }

  demands = survey.demands
  held = survey.held
  met = held.map(letters => demands.met_by(letters))
  prove every at, family in catalog { matches_family(met[at], family, job, demands.letters) } by {
    demands.met_matches_family(job, family, held[at], met[at])
  }

  proof is_complete_alike(catalog, job, demands.letters, met)
  room = most - leads.size
  var choice = cover.choose(cover.beyond(met, leads), room, steps)

  // The languages alone settle how many of them are covered, so that no sample can lower that. If
  // their search was cut short, that even holds against a list that only a sample led to.
  var unsampled: List<Size>? = none
  if not job.samples.is_empty() {
    alone = choose(
      catalog,
      job.without_samples(),
      survey.without_samples(catalog, job),
      leads,
      most,
      steps,
    )
    unsampled = alone.families[leads.size..]
    if choice.ending is :shortest
        and demands.covered(together(met, alone.families))
          < demands.covered(together(met, leads + choice.families)) {
      choice.ending = :cut_short
    }
  }

  if choice.ending is :shortest {
    found = unsplit(catalog, job, survey, met, leads, choice.families, steps) catch OutOfSteps(_) {
      none
    }

    if found is some(families) { choice.families = families }
  } else {
    // Going by letters alone can find a language that takes several families. Lone marks and whole
    // languages change which letters count, so that's tried both with their rule and without it.
    prospects = Prospects.of(demands, met, leads)
    var rivals: List<List<Size>> = [prospects.by_letters(room)]
    if room > 1 and held != met { rivals.push(by_single_letters(survey, leads, room, steps)) }

    choice.families = if unsampled is some(families) {
      prospects.choose_like(families, rivals, room)
    } else {
      prospects.choose(rivals, room, steps / 10)
    }
  }

  Choice { ..choice, families: leads + in_order(choice.families, demands, met, catalog) }
}

// The families to add to the leads in place of the `shortest`, to draw as much and also have one
// for each language that any family supports. Returns none if that would take more of them.
fn unsplit(
  catalog: [Family],
  job: Job,
  survey: Survey,
  met: [BitSet],
  leads: [Size],
  shortest: [Size],
  steps: Size,
) -> List<Size>? {
  proved require survey.is_of(catalog, job)
    and matches_catalog(met, catalog, job, survey.demands.letters)
  claim if succeeds and result is some(others) {
    others.size <= shortest.size and is_unsplit(catalog, leads + others, job)
  }

  claim every others: List<Size> {
    if succeeds and result is none and is_unsplit(catalog, leads + others, job) {
      others.size > shortest.size
    }
  }

  whole = List.filled_by(met.size, at => survey.demands.with_supported(met[at], survey.held[at]))
  prove every at, family in catalog {
    has_supported(whole[at], met[at], family, job, survey.demands.letters.size)
  } by {
    survey.demands.supports_alike(job, family, survey.held[at])
  }

  added = cover.beyond(whole, leads)
  prove every others: List<Size> {
    cover.is_complete(added, others) == is_unsplit(catalog, leads + others, job)
  } by {
    is_unsplit_alike(catalog, job, survey.demands.letters, met, whole, leads + others)
  }

  cover.as_short_as(shortest, added, steps)
}

// The families to add to the leads, if any letter could come from any family that has it.
fn by_single_letters(survey: Survey, leads: [Size], room: Size, steps: Size) -> List<Size> {
  claim result.size <= room

  choice = cover.choose(cover.beyond(survey.held, leads), room, steps)
  if choice.ending is :shortest { return choice.families }
  Prospects.of(survey.demands, survey.held, leads).by_letters(room)
}

// The family that supports the most languages comes first, so that they're set in it alone.
fn in_order(chosen: [Size], demands: Demands, met: [BitSet], catalog: [Family]) -> List<Size> {
  claim is_permutation(result, chosen)

  chosen.sorted_by(at => {
    (languages, letters) = demands.worth(demands.tallied(met[at]))
    (-languages, -letters, catalog[at].name)
  })
}

pub data Fallback { families: List<Family> }

pub spec fn Fallback.lists(self, name: Name) -> Bool {
  any family in @families { family.name == name }
}

// Returns the position of the first family that draws the letter, with all of its marks.
pub fn Fallback.family_for(self, letter: Letter) -> Int? {
  claim if result is some(at) {
    0 <= at < @families.size
      and @families[at].faces.all(face => face.font.draws(letter))
      and not @families[..at].any(earlier => earlier.draws(letter))
  }

  claim (result is none) == not @families.any(family => family.draws(letter))

  @families.find_where(family => family.draws(letter))
}

// Returns the position of the family for a sample's word, or for one letter. The family at
// `preferred` is tried first, and then the others in order.
pub fn Fallback.first_tried(self, preferred: Int?, wanted: [Letter]) -> Int? {
  claim result
    == if preferred is some(at) and 0 <= at < @families.size and @families[at].supports(wanted) {
      at
    } else {
      @families.find_where(family => every letter in wanted { family.draws(letter) })
    }

  if preferred is some(at) and @families.get(at) is some(family) and family.supports(wanted) {
    return at
  }

  @families.find_where(family => family.supports(wanted))
}

pub spec fn Fallback.draws(self, letter: Letter) -> Bool {
  any family in @families { family.draws(letter) }
}

pub fn Fallback.covers(self, wanted: [Letter]) -> Bool {
  claim result == every letter in wanted { @draws(letter) }

  wanted.all(letter => @family_for(letter) is not none)
}

pub spec fn Fallback.family_in(self, alphabet: Alphabet, letter: Letter) -> Int? {
  @families.find_where(family => alphabet.takes_from(family, letter))
}

pub spec fn Fallback.draws_in(self, alphabet: Alphabet, letter: Letter) -> Bool {
  any family in @families { alphabet.takes_from(family, letter) }
}

// For each letter of a language that no family supports, the position of the family that sets it.
pub fn Fallback.families_for(self, alphabet: Alphabet) -> List<Int?> {
  proved require not @families.any(family => family.supports(alphabet.letters))
  claim result.size == alphabet.letters.size
  claim every at, letter in alphabet.letters { result[at] == @family_in(alphabet, letter) }

  alphabet.letters.map(letter => if alphabet.binds(letter) { none } else { @family_for(letter) })
}

pub fn Fallback.undrawn_in(self, alphabet: Alphabet) -> List<Letter> {
  claim result == alphabet.letters.filter(letter => not @draws_in(alphabet, letter))

  if @families.any(family => family.supports(alphabet.letters)) { return [] }
  alphabet.letters.filter(letter => alphabet.binds(letter) or @family_for(letter) is none)
}

pub spec fn Fallback.draws_all(self, job: Job) -> Bool {
  (every alphabet in job.alphabets {
    every letter in alphabet.letters { @draws_in(alphabet, letter) }
  }) and every letter in job.in_samples() { @draws(letter) }
}

// The letters that the list doesn't draw, in the order of the request.
spec fn Fallback.undrawn(self, job: Job) -> [Letter] {
  job.alphabets.flat_map(
    alphabet => alphabet.letters.filter(letter => not @draws_in(alphabet, letter))
  ) + job.in_samples().filter(letter => not @draws(letter))
}

// A letter can be left undrawn though none of its characters is missing, as when one family has
// the base and another the mark.
pub data Uncovered { letters: List<List<Char>>, characters: List<Char> }

// No family has the character in every style.
spec fn Fallback.lacks(self, character: Char) -> Bool {
  every family in @families {
    any face in family.faces { not face.font.has(character) }
  }
}

spec fn Fallback.lacks_just(self, found: [Char], undrawn: [Letter]) -> Bool {
  (every character in found {
    @lacks(character) and any letter in undrawn { letter.written.characters.has(character) }
  })
    and every letter in undrawn {
      every character in letter.written.characters {
        if @lacks(character) { found.has(character) }
      }
    }
}

// `left` has just the letters that aren't drawn, and those of their characters that are lacking,
// once each, in order of first appearance.
pub spec fn Fallback.leaves(self, left: Uncovered, job: Job) -> Bool {
  opaque

  left.letters == without_repeats(@undrawn(job).map(letter => letter.written.characters))
    and follows(left.characters, missing.characters_in(job.letters()))
    and @lacks_just(left.characters, @undrawn(job))
}

pub fn Fallback.uncovered(self, job: Job) -> Uncovered {
  claim @leaves(result, job)
  claim result.letters.is_empty() == @draws_all(job)

  undrawn = @undrawn_letters(job)
  absent = @absent_characters(undrawn)
  characters = first_appearances(missing.written_characters(job.letters()), Set.of(absent))
  prove every character in absent { missing.characters_in(job.letters()).has(character) }
  prove @lacks_just(characters, undrawn)
  Uncovered { letters: distinct(undrawn.map(letter => letter.written.characters)), characters }
}

fn Fallback.undrawn_letters(self, job: Job) -> List<Letter> {
  claim result == @undrawn(job)
  claim result.is_empty() == @draws_all(job)
  claim every letter in result { job.letters().has(letter) }

  undrawn = job.alphabets.flat_map(alphabet => @undrawn_in(alphabet))
    + job.sample_letters().filter(letter => @family_for(letter) is none)
  prove if not undrawn.is_empty() { undrawn.has(undrawn[0]) }
  undrawn
}

fn Fallback.absent_characters(self, undrawn: [Letter]) -> List<Char> {
  claim @lacks_just(result, undrawn)

  distinct(missing.written_characters(undrawn)).filter(character => not @has(character))
}

fn Fallback.has(self, character: Char) -> Bool {
  @families.any(family => family.faces.all(face => face.font.has(character)))
}
