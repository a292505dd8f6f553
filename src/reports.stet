// How one family measures up to a request, as the customer is told it.
import json { Json }
import ./code_points { label }
import ./families { Family }
import ./jobs { Job }
import ./letters { Letter }
import ./missing
import ./names { Name }

pub data AttachmentGap is Json { base: Text, mark: Text }
pub data Gaps is Json { characters: List<Text>, attachments: List<AttachmentGap> }

pub fn Gaps.of(found: missing.Missing) -> Gaps {
  Gaps {
    characters: found.characters.map(character => label(character)),
    attachments: found.attachments.map(pair => AttachmentGap {
      base: label(pair.base),
      mark: label(pair.mark),
    }),
  }
}

pub data LanguageReport is Json {
  tag: Name,
  is_supported: Bool,
  failing_styles: List<Name>,
  missing: Gaps,
}

pub data SampleReport is Json { is_supported: Bool, failing_styles: List<Name>, missing: Gaps }

pub data Report is Json {
  family: Name,
  is_covered: Bool,
  missing_styles: List<Name>,
  missing: Gaps,
  languages: List<LanguageReport>,
  samples: List<SampleReport>,
}

fn failing_styles(family: Family, wanted: [Letter]) -> List<Name> {
  family.faces.filter_map(face => {
    if wanted.all(letter => face.font.draws(letter)) { none } else { face.style }
  })
}

pub fn check(family: Family, job: Job) -> Report {
  claim result.languages.size == job.alphabets.size
  claim every at, alphabet in job.alphabets {
    result.languages[at].is_supported == family.supports(alphabet.letters)
  }

  claim result.is_covered
    == (job.alphabets.all(alphabet => family.supports(alphabet.letters))
      and job.samples.all(sample => family.supports(sample.letters())))

  languages = job.alphabets.map(alphabet => LanguageReport {
    tag: alphabet.tag,
    is_supported: family.supports(alphabet.letters),
    failing_styles: failing_styles(family, alphabet.letters),
    missing: Gaps.of(missing.in_family(family, alphabet.letters)),
  })

  samples = job.samples.map(sample => {
    wanted = sample.letters()
    SampleReport {
      is_supported: family.supports(wanted),
      failing_styles: failing_styles(family, wanted),
      missing: Gaps.of(missing.in_family(family, wanted)),
    }
  })

  Report {
    family: family.name,
    is_covered: languages.all(language => language.is_supported)
      and samples.all(sample => sample.is_supported),
    missing_styles: family.missing_styles(),
    missing: Gaps.of(missing.in_family(family, job.letters())),
    languages,
    samples,
  }
}
