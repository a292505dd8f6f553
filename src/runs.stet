// How a fallback list sets a sample: which family each stretch of the text goes to.
import json { Json }
import ./appearances { distinct }
import ./code_points { are_labels, labels }
import ./fallback { Fallback }
import ./families { Face, Family }
import ./languages { Language }
import ./letters { Letter }
import ./lines { Line }
import ./names { Name }
import ./samples { Sample }
import ./words { Placed }

// The text is as the customer wrote it. It has no family if none in the list draws it.
pub data Run { family: Name?, text: Text }
pub Run is Json { writes_null = true }

// In this style, the family only draws the letter by an equivalent spelling.
pub data Respelling is Json { family: Name, style: Name, written: List<Text>, drawn_as: List<Text> }

pub data Setting is Json { is_covered: Bool, lines: List<List<Run>>, respellings: List<Respelling> }

pub spec fn Setting.mentions(self, name: Name) -> Bool {
  (any line in @lines {
    any run in line { run.family == name }
  }) or any respelling in @respellings { respelling.family == name }
}

spec fn setter(list: Fallback, position: Int?) -> Name? {
  (try list.families.get(try position)).name
}

// Each code point of the runs, with the family of its run.
spec fn as_set(runs: [Run]) -> [(Name?, Int)] {
  runs.flat_map(run => utf8_chars(run.text).map(code => (run.family, code)))
}

// Each code point of the line, with the family that's due to set it. An invisible one goes with the
// character before it, or else with the line's first letter, or else to the first family tried.
spec fn as_due(list: Fallback, preferred: Int?, line: Line, placed: [Placed]) -> [(Name?, Int)] {
  first = if placed.first() is some(one) { one.family } else { list.first_tried(preferred, []) }
  in_family(list, first, line.opening) + with_their_letters(list, line, placed)
}

spec fn with_their_letters(list: Fallback, line: Line, placed: [Placed]) -> [(Name?, Int)] {
  last = placed.last() else return []
  with_their_letters(list, line, placed[..placed.size - 1])
    + in_family(list, last.family, line.pasted.get(placed.size - 1) else [])
}

spec fn in_family(list: Fallback, position: Int?, characters: [Char]) -> [(Name?, Int)] {
  characters.map(character => (setter(list, position), Int(character)))
}

// The runs spell the line, and give each character to its letter's family. A run only ends where
// the family changes, so never inside a letter.
spec fn sets_line(
  runs: [Run],
  list: Fallback,
  preferred: Int?,
  line: Line,
  placed: [Placed],
) -> Bool {
  spelled(runs) == line.characters().map(character => Int(character))
    and as_set(runs) == as_due(list, preferred, line, placed)
    and are_longest(runs)
}

spec fn spelled(runs: [Run]) -> [Int] { runs.flat_map(run => utf8_chars(run.text)) }

spec fn are_longest(runs: [Run]) -> Bool {
  (every run in runs { not run.text.is_empty() })
    and every at in 1..runs.size { runs[at - 1].family != runs[at].family }
}

// The face can't spell the letter as it's written, and can as the respelling has it.
spec fn respells(respelling: Respelling, family: Family, face: Face, letter: Letter) -> Bool {
  opaque

  respelling.family == family.name
    and respelling.style == face.style
    and not face.font.can_spell(letter.written)
    and are_labels(respelling.written, letter.written.characters)
    and any spelling in letter.equivalents {
      face.font.can_spell(spelling) and are_labels(respelling.drawn_as, spelling.characters)
    }
}

spec fn is_due(respelling: Respelling, list: Fallback, placed: Placed) -> Bool {
  placed.family is some(at)
    and list.families.get(at) is some(family)
    and any face in family.faces { respells(respelling, family, face, placed.letter) }
}

spec fn names_each_due(respellings: [Respelling], list: Fallback, placed: Placed) -> Bool {
  if placed.family is some(at) and list.families.get(at) is some(family) {
    every face in family.faces {
      face.font.can_spell(placed.letter.written)
        or any respelling in respellings { respells(respelling, family, face, placed.letter) }
    }
  }
}

spec fn has_just_those_due(respellings: [Respelling], list: Fallback, wanted: [Placed]) -> Bool {
  (every respelling in respellings {
    any placed in wanted { is_due(respelling, list, placed) }
  }) and every placed in wanted { names_each_due(respellings, list, placed) }
}

pub spec fn sets_sample(setting: Setting, list: Fallback, preferred: Int?, sample: Sample) -> Bool {
  opaque

  spec lines = sample.lines.map(line => words.place(list, preferred, line))
  setting.is_covered
      == (every letter in sample.lines.flat_map(line => line.letters) { list.draws(letter) })
    and setting.lines.size == lines.size
    and (every at, line in lines {
      sets_line(setting.lines[at], list, preferred, sample.lines[at], line)
    })
    and has_just_those_due(setting.respellings, list, lines.flat_map(line => line))
}

// The position of the first listed family that supports the language that a sample names.
pub fn preferred_for(list: Fallback, tag: Name?, known: Map<Name, Language>) -> Int? {
  claim if tag is some(named) and known.get(named) is some(language) {
    every at, family in list.families {
      (result == at)
        == (family.supports(language.required())
          and not list.families[..at].any(earlier => earlier.supports(language.required())))
    }
  } else {
    result is none
  }

  required = (try known.get(try tag)).required()
  list.families.find_where(family => family.supports(required))
}

pub fn set_each(list: Fallback, samples: [Sample], known: Map<Name, Language>) -> List<Setting> {
  claim result.size == samples.size
  claim every at, sample in samples {
    sets_sample(result[at], list, preferred_for(list, sample.language, known), sample)
  }

  claim every setting in result {
    every name: Name {
      if setting.mentions(name) { list.lists(name) }
    }
  }

  // Many samples may name one large language.
  tags = distinct(samples.map(sample => sample.language))
  preferred = Map.of(tags, tag => (tag, preferred_for(list, tag, known)))
  samples.map(sample => set(list, preferred[sample.language], sample))
}

fn set(list: Fallback, preferred: Int?, sample: Sample) -> Setting {
  claim sets_sample(result, list, preferred, sample)
  claim every name: Name {
    if result.mentions(name) { list.lists(name) }
  }

  lines = sample.lines.map(line => words.place(list, preferred, line))
  Setting {
    is_covered: list.covers(distinct(sample.letters())),
    lines: List.filled_by(lines.size, at => runs_of(list, preferred, sample.lines[at], lines[at])),
    respellings: respellings_in(list, distinct(lines.flatten())),
  }
}

fn runs_of(list: Fallback, preferred: Int?, line: Line, placed: [Placed]) -> List<Run> {
  proved require placed.size == line.letters.size and every one in placed { one.is_sound(list) }
  claim sets_line(result, list, preferred, line, placed)
  claim every run in result {
    if run.family is some(name) { list.lists(name) }
  }

  var runs = List<Run>()
  first = opening_family(list, preferred, placed)
  if not line.opening.is_empty() { add_to(edit runs, list, first, line.opening) }
  for at, one in placed {
    invariant as_set(runs)
      == in_family(list, first, line.opening) + with_their_letters(list, line, placed[..at])
    invariant spelled(runs) == (line.opening + line.pasted[..at].flat_map(piece => piece)).map(
      character => Int(character)
    )

    add_to(edit runs, list, one.family, line.pasted[at])
  }

  runs
}

// The family for the invisible characters that begin a line, which is that of its first letter. If
// it has no letters, any family can set it, so asking for none finds the very first that's tried.
fn opening_family(list: Fallback, preferred: Int?, placed: [Placed]) -> Int? {
  if placed.first() is some(one) { one.family } else { list.first_tried(preferred, wanted: []) }
}

fn add_to(edit runs: List<Run>, list: Fallback, position: Int?, characters: [Char]) {
  proved require not characters.is_empty() and are_longest(runs)
  claim as_set(runs) == as_set(old runs) + in_family(list, position, characters)
  claim spelled(runs) == spelled(old runs) + characters.map(character => Int(character))
  claim are_longest(runs)
  claim every run in runs {
    if run.family is some(name) {
      list.lists(name) or any earlier in old runs { earlier.family == name }
    }
  }

  (family, text) = (position.map(at => list.families[at].name), Text.from_chars(characters))
  if runs.last() is some(last) and last.family == family {
    runs[runs.size - 1].text.add(text)
  } else {
    runs.push(Run { family, text })
  }
}

fn respellings_in(list: Fallback, wanted: [Placed]) -> List<Respelling> {
  proved require every placed in wanted { placed.is_sound(list) }
  claim has_just_those_due(result, list, wanted)

  wanted.flat_map(placed => respellings_of(list, placed))
}

fn respellings_of(list: Fallback, placed: Placed) -> List<Respelling> {
  proved require placed.is_sound(list)
  claim every respelling in result { is_due(respelling, list, placed) }
  claim names_each_due(result, list, placed)

  at = placed.family else return []
  family = list.families[at]
  family.faces.filter_map(face => respelling_for(family, face, placed.letter))
}

fn respelling_for(family: Family, face: Face, letter: Letter) -> Respelling? {
  proved require face.font.draws(letter)
  claim (result is none) == face.font.can_spell(letter.written)
  claim if result is some(respelling) { respells(respelling, family, face, letter) }

  if face.font.can_spell(letter.written) { return none }

  used = letter.equivalents.first_where(spelling => face.font.can_spell(spelling))
    else panic("a letter's family draws it in every style")
  Respelling {
    family: family.name,
    style: face.style,
    written: labels(letter.written.characters),
    drawn_as: labels(used.characters),
  }
}
