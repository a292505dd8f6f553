// How one family measures up to a request, as the customer is told it.
import json { Json }
import ./code_points { label }
import ./families { Family }
import ./jobs { Job }
import ./letters { Letter }
import ./missing
import ./names { Name }

pub data AttachmentGap is Json { base: Text, mark: Text }
pub data Gaps is Json { characters: List<Text>, attachments: List<AttachmentGap> }

pub fn Gaps.of(found: missing.Missing) -> Gaps {
  claim result.characters == found.characters.map(character => label(character))
  claim result.attachments.size == found.attachments.size
  claim every at, pair in found.attachments {
    result.attachments[at].base == label(pair.base)
      and result.attachments[at].mark == label(pair.mark)
  }

  Gaps {
    characters: found.characters.map(character => label(character)),
    attachments: found.attachments.map(pair => AttachmentGap {
      base: label(pair.base),
      mark: label(pair.mark),
    }),
  }
}

pub data LanguageReport is Json {
  tag: Name,
  is_supported: Bool,
  failing_styles: List<Name>,
  missing: Gaps,
}

pub data SampleReport is Json { is_supported: Bool, failing_styles: List<Name>, missing: Gaps }

pub data Report is Json {
  family: Name,
  is_covered: Bool,
  missing_styles: List<Name>,
  missing: Gaps,
  languages: List<LanguageReport>,
  samples: List<SampleReport>,
}

// In the order of the request.
spec fn styles_that_fail(family: Family, wanted: [Letter]) -> [Name] {
  family.faces
    .filter(face => any letter in wanted { not face.font.draws(letter) })
    .map(face => face.style)
}

fn failing_styles(family: Family, wanted: [Letter]) -> List<Name> {
  claim result == styles_that_fail(family, wanted)
  claim result.is_empty() == family.supports(wanted)

  family.faces.filter_map(face => {
    if wanted.all(letter => face.font.draws(letter)) { none } else { face.style }
  })
}

pub fn check(family: Family, job: Job) -> Report {
  claim result.languages.size == job.alphabets.size
  claim every at, alphabet in job.alphabets {
    result.languages[at].tag == alphabet.tag
      and result.languages[at].is_supported == family.supports(alphabet.letters)
      and result.languages[at].failing_styles == styles_that_fail(family, alphabet.letters)
      and result.languages[at].missing == Gaps.of(missing.in_family(family, alphabet.letters))
  }

  claim result.samples.size == job.samples.size
  claim every at, sample in job.samples {
    result.samples[at].is_supported == family.supports(sample.letters())
      and result.samples[at].failing_styles == styles_that_fail(family, sample.letters())
      and result.samples[at].missing == Gaps.of(missing.in_family(family, sample.letters()))
  }

  claim result.missing == Gaps.of(missing.in_family(family, job.letters()))
  claim result.family == family.name and result.missing_styles == family.missing_styles()

  // Nobody is turned away without being told what's missing, or told of a gap that isn't one.
  claim result.is_covered
    == (result.missing.characters.is_empty() and result.missing.attachments.is_empty())

  claim result.is_covered
    == (job.alphabets.all(alphabet => family.supports(alphabet.letters))
      and job.samples.all(sample => family.supports(sample.letters())))

  languages = job.alphabets.map(alphabet => LanguageReport {
    tag: alphabet.tag,
    is_supported: family.supports(alphabet.letters),
    failing_styles: failing_styles(family, alphabet.letters),
    missing: Gaps.of(missing.in_family(family, alphabet.letters)),
  })

  samples = job.samples.map(sample => {
    wanted = sample.letters()
    SampleReport {
      is_supported: family.supports(wanted),
      failing_styles: failing_styles(family, wanted),
      missing: Gaps.of(missing.in_family(family, wanted)),
    }
  })

  proof missing.is_empty_just_when_supported(family, job.letters())
  proof jobs.is_supported_in_parts(job, family)
  Report {
    family: family.name,
    is_covered: languages.all(language => language.is_supported)
      and samples.all(sample => sample.is_supported),
    missing_styles: family.missing_styles(),
    missing: Gaps.of(missing.in_family(family, job.letters())),
    languages,
    samples,
  }
}
