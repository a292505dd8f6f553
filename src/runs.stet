// How a fallback list sets a sample: which family each stretch of the text goes to.
import json { Json }
import ./appearances { distinct }
import ./code_points { are_labels, labels }
import ./fallback { Fallback }
import ./families { Face }
import ./letters { Letter }
import ./names { Name }
import ./samples { Sample }

// The text is as the customer wrote it. It has no family if none in the list draws it.
pub data Run { family: Name?, text: Text }
pub Run is Json { writes_null = true }

// In this style, the letter's font only draws it by an equivalent spelling.
pub data Respelling is Json { style: Name, written: List<Text>, drawn_as: List<Text> }

pub data Setting is Json { is_covered: Bool, lines: List<List<Run>>, respellings: List<Respelling> }

pub spec fn Setting.mentions(self, name: Name) -> Bool {
  any line in @lines {
    any run in line { run.family == name }
  }
}

// The first family that draws the whole letter in every style.
spec fn setter(list: Fallback, letter: Letter) -> Name? {
  (try list.families.first_where(family => family.draws(letter))).name
}

// Each code point of the runs, with the family of its run.
spec fn as_set(runs: [Run]) -> [(Name?, Int)] {
  runs.flat_map(run => utf8_chars(run.text).map(code => (run.family, code)))
}

// Each code point of the line, with the family of its letter.
spec fn as_due(list: Fallback, line: [Letter]) -> [(Name?, Int)] {
  line.flat_map(
    letter => letter.written.characters.map(character => (setter(list, letter), Int(character)))
  )
}

// The runs spell the line, and give each character to its letter's family. A run only ends where
// the family changes, so never inside a letter.
spec fn sets_line(runs: [Run], list: Fallback, line: [Letter]) -> Bool {
  as_set(runs) == as_due(list, line)
    and (every run in runs { not run.text.is_empty() })
    and every at in 1..runs.size { runs[at - 1].family != runs[at].family }
}

// The face can't spell the letter as it's written, and can as the respelling has it.
spec fn respells(respelling: Respelling, face: Face, letter: Letter) -> Bool {
  opaque

  respelling.style == face.style
    and not face.font.can_spell(letter.written)
    and are_labels(respelling.written, letter.written.characters)
    and any spelling in letter.equivalents {
      face.font.can_spell(spelling) and are_labels(respelling.drawn_as, spelling.characters)
    }
}

spec fn is_due(respelling: Respelling, list: Fallback, letter: Letter) -> Bool {
  list.family_for(letter) is some(at)
    and any face in list.families[at].faces { respells(respelling, face, letter) }
}

spec fn names_each_due(respellings: [Respelling], list: Fallback, letter: Letter) -> Bool {
  if list.family_for(letter) is some(at) {
    every face in list.families[at].faces {
      face.font.can_spell(letter.written)
        or any respelling in respellings { respells(respelling, face, letter) }
    }
  }
}

spec fn has_just_those_due(respellings: [Respelling], list: Fallback, wanted: [Letter]) -> Bool {
  (every respelling in respellings {
    any letter in wanted { is_due(respelling, list, letter) }
  }) and every letter in wanted { names_each_due(respellings, list, letter) }
}

pub spec fn sets_sample(setting: Setting, list: Fallback, sample: Sample) -> Bool {
  opaque

  spec wanted = sample.lines.flat_map(line => line)
  setting.is_covered == (every letter in wanted { list.draws(letter) })
    and setting.lines.size == sample.lines.size
    and (every at, line in sample.lines { sets_line(setting.lines[at], list, line) })
    and has_just_those_due(setting.respellings, list, wanted)
}

pub fn set(list: Fallback, sample: Sample) -> Setting {
  claim sets_sample(result, list, sample)

  different = distinct(sample.letters())
  respellings = respellings_in(list, different)
  Setting {
    is_covered: list.covers(different),
    lines: sample.lines.map(line => runs_of(list, line)),
    respellings,
  }
}

fn runs_of(list: Fallback, line: [Letter]) -> List<Run> {
  claim sets_line(result, list, line)

  var runs = List<Run>()
  for done, letter in line {
    invariant sets_line(runs, list, line[..done])

    family = list.family_for(letter).map(at => list.families[at].name)
    prove family == setter(list, letter)
    if runs.last() is some(last) and last.family == family {
      runs[runs.size - 1].text.add(letter.written.text())
    } else {
      runs.push(Run { family, text: letter.written.text() })
    }
  }

  runs
}

fn respellings_in(list: Fallback, wanted: [Letter]) -> List<Respelling> {
  claim has_just_those_due(result, list, wanted)

  respellings = wanted.flat_map(letter => respellings_of(list, letter))
  prove every letter in wanted { names_each_due(respellings, list, letter) } by {
    spec own = respellings_of(list, letter)
    prove names_each_due(own, list, letter)
  }

  respellings
}

fn respellings_of(list: Fallback, letter: Letter) -> List<Respelling> {
  claim every respelling in result { is_due(respelling, list, letter) }
  claim names_each_due(result, list, letter)

  at = list.family_for(letter) else return []
  list.families[at].faces.filter_map(face => respelling_for(face, letter))
}

fn respelling_for(face: Face, letter: Letter) -> Respelling? {
  proved require face.font.draws(letter)
  claim (result is none) == face.font.can_spell(letter.written)
  claim if result is some(respelling) { respells(respelling, face, letter) }

  if face.font.can_spell(letter.written) { return none }

  used = letter.equivalents.first_where(spelling => face.font.can_spell(spelling))
    else panic("a letter's family draws it in every style")
  Respelling {
    style: face.style,
    written: labels(letter.written.characters),
    drawn_as: labels(used.characters),
  }
}
