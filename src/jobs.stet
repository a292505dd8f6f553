// A customer's request, and the letters that it comes to.
import error
import json { Json }
import ./languages { Language }
import ./letters { Letter }
import ./names { Name }

pub type Styles = List<Name>
  where 1 <= it.size <= 20, "must list 1 to 20 styles",
    Set.of(it).size == it.size, "can't repeat a style"

type Tags = List<Name>
  where it.size <= 100, "can list up to 100 languages",
    Set.of(it).size == it.size, "can't repeat a language"

pub data Request is Json { styles: Styles, languages: Tags = [] }

pub data Alphabet { tag: Name, letters: List<Letter> }

pub data Job { alphabets: List<Alphabet> }

// `known` has whichever of the request's languages are recorded.
pub fn Job.of(request: Request, known: Map<Name, Language>) -> Job {
  if request.languages.is_empty() {
    fail error.bad_request("Ask for at least one language.", code: "nothing_to_check")
  }

  var alphabets = List<Alphabet>()
  for at, tag in request.languages {
    language = known.get(tag)
      else fail error.new(422, "languages[{at}] isn't a known language.", code: "unknown_language")
    alphabets.push(Alphabet { tag, letters: language.required() })
  }

  Job { alphabets }
}

// In the order of the request.
pub fn Job.letters(self) -> List<Letter> { @alphabets.flat_map(alphabet => alphabet.letters) }
