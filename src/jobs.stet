// A customer's request, and the letters that it comes to.
import error
import json { Json }
import ./families { Family }
import ./languages { Language, Speller }
import ./letters { Letter }
import ./names { Name }
import ./samples { Sample, SampleText }

pub type Styles = List<Name>
  where 1 <= it.size <= 20, "must list 1 to 20 styles",
    Set.of(it).size == it.size, "can't repeat a style"

type Tags = List<Name>
  where it.size <= 100, "can list up to 100 languages",
    Set.of(it).size == it.size, "can't repeat a language"

data GivenSample is Json { text: SampleText, language: Name? = none }
type GivenSamples = List<GivenSample> where it.size <= 100, "can list up to 100 samples"

pub data Request is Json { styles: Styles, languages: Tags = [], samples: GivenSamples = [] }

// A sample may be in a language that the request doesn't otherwise ask for.
pub fn Request.tags(self) -> List<Name> {
  @languages + @samples.filter_map(sample => sample.language)
}

pub data Alphabet { tag: Name, letters: List<Letter>, is_kept_whole: Bool = false }

// In a recommendation, a family draws a language's lone mark only if it supports the language. If
// the language is kept whole, that goes for each of its letters.
pub spec fn Alphabet.takes_from(self, family: Family, letter: Letter) -> Bool {
  family.draws(letter) and if @is_kept_whole or letter.is_lone_mark() { family.supports(@letters) }
}

// The letter can only come from a family that supports the language.
pub fn Alphabet.binds(self, letter: Letter) -> Bool { @is_kept_whole or letter.is_lone_mark() }

pub fn Alphabet.needs_one_family(self) -> Bool { @letters.any(letter => @binds(letter)) }

pub data Job { alphabets: List<Alphabet>, samples: List<Sample> }

// Its letters have the equivalents of the language that it names, and of no other.
spec fn is_in_its_language(sample: Sample, tag: Name?, known: Map<Name, Language>) -> Bool {
  sample.language == tag and every line in sample.lines {
    every letter in line.letters { is_spelled_in(letter, tag, known) }
  }
}

spec fn is_spelled_in(letter: Letter, tag: Name?, known: Map<Name, Language>) -> Bool {
  opaque

  if tag is some(named) {
    known.get(named) is some(language)
      and language.equates(letter.written.characters, letter.equivalents)
  } else {
    letter.equivalents.is_empty()
  }
}

spec fn is_recorded(alphabet: Alphabet, known: Map<Name, Language>) -> Bool {
  known.get(alphabet.tag) is some(language) and language.requires(alphabet.letters)
}

// `known` has whichever of the request's languages are recorded.
pub fn Job.of(request: Request, known: Map<Name, Language>, keep_whole: Bool = false) -> Job {
  claim succeeds
    == ((not request.languages.is_empty() or not request.samples.is_empty())
      and (every tag in request.languages { known.has(tag) })
      and every given in request.samples {
        if given.language is some(tag) { known.has(tag) }
      })

  claim if succeeds {
    result.alphabets.map(alphabet => alphabet.tag) == request.languages
      and every alphabet in result.alphabets {
        is_recorded(alphabet, known) and alphabet.is_kept_whole == keep_whole
      }
  }

  claim if succeeds {
    result.samples.size == request.samples.size and every at, given in request.samples {
      result.samples[at].spells(given.text)
        and is_in_its_language(result.samples[at], given.language, known)
    }
  }

  if request.languages.is_empty() and request.samples.is_empty() {
    fail error.bad_request("Give at least one language or sample.", code: "nothing_to_check")
  }

  var alphabets = List<Alphabet>()
  for at, tag in request.languages {
    language = known.get(tag) else fail unknown_language("languages[{at}] isn't a known language.")
    alphabets.push(Alphabet { tag, letters: language.required(), is_kept_whole: keep_whole })
  }

  var spellers = Map<Name, Speller>(), samples = List<Sample>()
  for at, given in request.samples {
    invariant every tag, speller in spellers {
      every letter: Letter {
        if speller.gives(letter) { is_spelled_in(letter, tag, known) }
      }
    }

    invariant samples.size == at
    invariant every done, sample in samples {
      sample.spells(request.samples[done].text)
        and is_in_its_language(sample, request.samples[done].language, known)
    }

    if given.language is some(tag) {
      language =
        known.get(tag) else fail unknown_language("samples[{at}] isn't in a known language.")
      samples.push(
        Sample.of(given.text, spellers.get_or_insert_by(tag, () => language.speller()), tag)
      )
    } else {
      samples.push(Sample.of(given.text, Speller.empty()))
    }
  }

  Job { alphabets, samples }
}

fn unknown_language(take reason: error.Sentence) -> error.Error {
  error.new(422, reason, code: "unknown_language")
}

// In the order of the request, with its languages before its samples.
pub fn Job.letters(self) -> List<Letter> {
  claim result
    == @alphabets.flat_map(alphabet => alphabet.letters)
      + @samples.flat_map(sample => sample.lines.flat_map(line => line.letters))

  @alphabets.flat_map(alphabet => alphabet.letters) + @sample_letters()
}

pub fn Job.without_samples(self) -> Job { Job { alphabets: @alphabets, samples: [] } }

pub spec fn Job.in_samples(self) -> [Letter] {
  @samples.flat_map(sample => sample.lines.flat_map(line => line.letters))
}

pub fn Job.sample_letters(self) -> List<Letter> {
  claim result == @in_samples()

  @samples.flat_map(sample => sample.letters())
}

// `letters` are those of the request, in any order and however often.
pub spec fn Job.has_just(self, letters: [Letter]) -> Bool {
  (every alphabet in @alphabets {
    every letter in alphabet.letters { letters.has(letter) }
  })
    and (every letter in @in_samples() { letters.has(letter) })
    and every letter in letters {
      @in_samples().has(letter) or any alphabet in @alphabets { alphabet.letters.has(letter) }
    }
}

pub proof fn is_supported_in_parts(job: Job, family: Family) {
  require every sample in job.samples { sample.letters() returns _ }
  claim family.supports(job.letters())
    == (job.alphabets.all(alphabet => family.supports(alphabet.letters))
      and job.samples.all(sample => family.supports(sample.letters())))

  spec in_languages = job.alphabets.flat_map(alphabet => alphabet.letters)
  spec in_samples = job.samples.flat_map(sample => sample.lines.flat_map(line => line.letters))
  prove every alphabet in job.alphabets {
    every letter in alphabet.letters { in_languages.has(letter) }
  }

  prove every sample in job.samples {
    every letter in sample.letters() { in_samples.has(letter) }
  }
}
