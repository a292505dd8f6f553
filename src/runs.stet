// How a fallback list sets a sample: which family each stretch of the text goes to.
import json { Json }
import ./appearances { distinct }
import ./code_points { label }
import ./fallback { Fallback }
import ./letters { Letter }
import ./names { Name }
import ./samples { Sample }

// The text is as the customer wrote it. It has no family if none in the list draws it.
pub data Run { family: Name?, text: Text }
pub Run is Json { writes_null = true }

// In this style, the letter's font only draws it by an equivalent spelling.
pub data Respelling is Json { style: Name, written: List<Text>, drawn_as: List<Text> }

pub data Setting is Json { is_covered: Bool, lines: List<List<Run>>, respellings: List<Respelling> }

pub fn set(list: Fallback, sample: Sample) -> Setting {
  different = distinct(sample.letters())
  Setting {
    is_covered: list.covers(different),
    lines: sample.lines.map(line => runs_of(list, line)),
    respellings: different.flat_map(letter => respellings_of(list, letter)),
  }
}

fn runs_of(list: Fallback, line: [Letter]) -> List<Run> {
  var runs = List<Run>()
  for letter in line {
    family = list.family_for(letter).map(at => list.families[at].name)
    if runs.last() is some(last) and last.family == family {
      runs[runs.size - 1].text.add(letter.written.text())
    } else {
      runs.push(Run { family, text: letter.written.text() })
    }
  }

  runs
}

fn respellings_of(list: Fallback, letter: Letter) -> List<Respelling> {
  at = list.family_for(letter) else return []
  list.families[at].faces.filter_map(face => {
    if face.font.can_spell(letter.written) { return none }

    used = letter.equivalents.first_where(spelling => face.font.can_spell(spelling))
      else panic("a letter's family draws it in every style")
    Respelling {
      style: face.style,
      written: letter.written.characters.map(character => label(character)),
      drawn_as: used.characters.map(character => label(character)),
    }
  })
}
