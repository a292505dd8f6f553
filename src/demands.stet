// What a request asks of a fallback list, as numbered demands, so that the searches can work on
// sets of bits. `Demands.of` hands out the numbers, which are of three kinds, in this order:
// 1. A letter, with one list of equivalents. It has a number for each list that the request gives
//    it, since a family may draw it by one and not another. Those are its variants.
// 2. A language's being whole, which is met by a family that supports it alone.
// 3. A tally for each letter that has variants, which is met if any of them is. Only `tallied` adds
//    these, so that a letter can be counted once.
import bitset { BitSet }
import ./appearances { distinct, without_repeats }
import ./families { Family }
import ./holdings { is_held }
import ./jobs { Job }
import ./letters { Letter }
import ./numbering { Numbering }

pub type Demands {
  pub readonly letters: List<Letter>,
  loose: BitSet,  // The letters that a family may draw, whatever else it has.
  pub readonly languages: List<Wanted>,  // In the order of the request.
  pub readonly needs: List<BitSet>,  // What a list has to meet to cover each of them.
  tallies: List<Tally>,
  pub readonly variants: BitSet,  // Those of every tally.
  counted: BitSet,  // One number for each different letter: its tally, or else its own.
}

// A requested language. `whole` is the number for its being all in one family.
pub data Wanted { letters: BitSet, whole: Size, needs_one_family: Bool }

data Tally { number: Size, variants: List<Size> }

spec fn are_numbers(numbers: BitSet, some_of: [Letter], letters: [Letter]) -> Bool {
  every at: Int {
    numbers.has(at) == (0 <= at < letters.size and some_of.has(letters[at]))
  }
}

fn positions_where(letters: [Letter], passes: pure fn(Letter) -> Bool) -> BitSet {
  claim every at: Int {
    result.has(at) == (0 <= at < letters.size and passes(letters[at]))
  }

  var positions = BitSet.new()
  for at, letter in letters {
    if passes(letter) { positions.add(at) }
  }

  positions
}

spec fn is_loose(letter: Letter, job: Job) -> Bool {
  job.in_samples().has(letter)
    or any alphabet in job.alphabets { alphabet.letters.has(letter) and not alphabet.binds(letter) }
}

pub spec fn Demands.are_of(self, job: Job) -> Bool {
  opaque

  job.has_just(@letters)
    and (every at: Int {
      @loose.has(at) == (0 <= at < @letters.size and is_loose(@letters[at], job))
    })
    and @languages.size == job.alphabets.size
    and every at, alphabet in job.alphabets {
      are_numbers(@languages[at].letters, alphabet.letters, @letters)
        and @languages[at].whole == @letters.size + at
        and @languages[at].needs_one_family == alphabet.needs_one_family()
    }
}

fn Demands.of(job: Job) -> Demands {
  claim result.are_of(job) and result.letters == without_repeats(job.letters())

  Numbering { letters, numbers } = Numbering.among(distinct(job.letters()), job.alphabets)
  languages = List.filled_by(numbers.size, at => Wanted {
    letters: BitSet.of(numbers[at]),
    whole: letters.size + at,
    needs_one_family: job.alphabets[at].needs_one_family(),
  })

  alike = written_alike(letters)
  tallies = List.filled_by(alike.size, at => Tally {
    number: letters.size + languages.size + at,
    variants: alike[at],
  })

  variants = BitSet.of(alike.flatten())
  var counted = variants.complement(below: letters.size)
  for tally in tallies { counted.add(tally.number) }

  Demands {
    loose: loose_among(letters, job, languages),
    needs: languages.map(language => language.needs()),
    languages,
    tallies,
    variants,
    counted,
    letters,
  }
}

fn Wanted.needs(self) -> BitSet {
  var needs = copy @letters
  if @needs_one_family { needs.add(@whole) }
  needs
}

// The variants of each letter that has several.
fn written_alike(letters: [Letter]) -> List<List<Size>> {
  numbers: List<Size> = List.filled_by(letters.size, at => at)
  numbers.group_by(at => letters[at].written.characters).values().filter(group => group.size > 1)
}

fn loose_among(letters: [Letter], job: Job, languages: [Wanted]) -> BitSet {
  proved require languages.size == job.alphabets.size and every at, alphabet in job.alphabets {
    are_numbers(languages[at].letters, alphabet.letters, letters)
  }

  claim every at: Int {
    result.has(at) == (0 <= at < letters.size and is_loose(letters[at], job))
  }

  var loose = BitSet.new()
  for at, alphabet in job.alphabets {
    invariant every number: Int {
      loose.has(number) == any done in 0..at {
        not job.alphabets[done].is_kept_whole and languages[done].letters.has(number)
      }
    }

    if not alphabet.is_kept_whole { loose.add_all(languages[at].letters) }
  }

  loose.retain_all(positions_where(letters, letter => not letter.is_lone_mark()))
  sampled = Set.of(job.sample_letters())
  loose.add_all(positions_where(letters, letter => sampled.has(letter)))
  loose
}

pub proof fn Demands.holds_some(self, job: Job, language: Size, family: Family, held: BitSet) {
  require @are_of(job), is_held(held, family, @letters), language < job.alphabets.size
  claim held.has_any(@languages[language].letters)
    == any letter in job.alphabets[language].letters { family.draws(letter) }
}

pub proof fn Demands.supports_alike(self, job: Job, family: Family, held: BitSet) {
  require @are_of(job), is_held(held, family, @letters)
  claim every at, alphabet in job.alphabets {
    held.has_all(@languages[at].letters) == family.supports(alphabet.letters)
  }
}

// Each letter is tried in each font only once, for the search and for the nearest families.
pub data Survey { demands: Demands, held: List<BitSet> }

pub spec fn Survey.is_of(self, catalog: [Family], job: Job) -> Bool {
  @demands.are_of(job)
    and job.has_just(@demands.letters)
    and @demands.letters == without_repeats(job.letters())
    and @demands.languages.size == job.alphabets.size
    and @held.size == catalog.size
    and every at, family in catalog { is_held(@held[at], family, @demands.letters) }
}

pub fn Survey.of(catalog: [Family], job: Job) -> Survey {
  claim result.is_of(catalog, job)

  demands = Demands.of(job)
  Survey { held: holdings.of_each(catalog, demands.letters), demands }
}

// The languages' letters have the first numbers, so none has to be tried again.
pub fn Survey.without_samples(self, catalog: [Family], job: Job) -> Survey {
  proved require @is_of(catalog, job)
  claim result.is_of(catalog, job.without_samples())

  demands = Demands.of(job.without_samples())
  proof appearances.first_stay_first(job.without_samples().letters(), job.in_samples())
  kept = positions_where(demands.letters, _ => true)
  var held = copy @held
  for edit letters in held { letters.retain_all(kept) }
  Survey { demands, held }
}

// The demands that a family meets, if it holds these letters. A language's being whole is only
// among them if it needs one family.
pub fn Demands.met_by(self, held: BitSet) -> BitSet {
  claim every number: Int { result.has(number) == @is_met(number, held) }

  var met = copy held
  met.retain_all(@loose)
  for language in @languages {
    if language.needs_one_family and held.has_all(language.letters) {
      met.add_all(language.letters)
      met.add(language.whole)
    }
  }

  met
}

spec fn Demands.is_met(self, number: Int, held: BitSet) -> Bool {
  (held.has(number) and @loose.has(number)) or any language in @languages {
    language.needs_one_family
      and held.has_all(language.letters)
      and (language.letters.has(number) or number == language.whole)
  }
}

// The family draws the letter for a sample, or for some language that lists it.
pub spec fn draws_somewhere(family: Family, letter: Letter, job: Job) -> Bool {
  (job.in_samples().has(letter) and family.draws(letter)) or any alphabet in job.alphabets {
    alphabet.letters.has(letter) and alphabet.takes_from(family, letter)
  }
}

// `met` has the numbers of just what the family draws of the request.
pub spec fn matches_family(met: BitSet, family: Family, job: Job, letters: [Letter]) -> Bool {
  opaque

  (every number: Int {
    if met.has(number) { 0 <= number < letters.size + job.alphabets.size }
  })
    and (every at, letter in letters { met.has(at) == draws_somewhere(family, letter, job) })
    and every at, alphabet in job.alphabets {
      met.has(letters.size + at)
        == (alphabet.needs_one_family() and family.supports(alphabet.letters))
    }
}

pub proof fn Demands.met_matches_family(self, job: Job, family: Family, held: BitSet, met: BitSet) {
  require @are_of(job), is_held(held, family, @letters)
  require every number: Int { met.has(number) == @is_met(number, held) }
  claim matches_family(met, family, job, @letters)

  @supports_alike(job, family, held)
  prove every at, letter in @letters { met.has(at) == draws_somewhere(family, letter, job) }
}

// Adds the `whole` of each language that the family supports, whether or not it needs one family.
pub fn Demands.with_supported(self, met: BitSet, held: BitSet) -> BitSet {
  claim @adds_supported(result, met, held)

  var more = copy met
  for language in @languages {
    if held.has_all(language.letters) { more.add(language.whole) }
  }

  more
}

pub spec fn Demands.adds_supported(self, more: BitSet, met: BitSet, held: BitSet) -> Bool {
  every number: Int {
    more.has(number)
      == (met.has(number) or any language in @languages {
        held.has_all(language.letters) and number == language.whole
      })
  }
}

// How many languages a list covers by meeting these demands.
pub fn Demands.covered(self, met: BitSet) -> Int { @needs.count(needs => met.has_all(needs)) }

// Adds the tally of each letter that has a variant in `met`. A union of such sets is tallied too.
pub fn Demands.tallied(self, met: BitSet) -> BitSet {
  var more = copy met
  if not met.has_any(@variants) { return more }

  for tally in @tallies {
    if tally.variants.any(variant => met.has(variant)) { more.add(tally.number) }
  }

  more
}

// How many languages a list covers, and how many different letters it draws, by the `tallied`
// demands that it meets.
pub fn Demands.worth(self, met: BitSet) -> (Int, Int) {
  (@covered(met), met.count_shared(@counted))
}
