// A family, as a request sees it: one font for each style that was asked for.
import ./code_points { CharSet }
import ./fonts { Font, Glyphs }
import ./letters { Letter }
import ./names { Name }

pub data Face { style: Name, font: Font }

pub type Family { pub readonly name: Name, pub readonly faces: List<Face> }
  // With no styles, it would support every language.
  claim @faces.size >= 1

// A style that the family lacks gets a font with no characters, which draws nothing.
pub fn Family.in_styles(name: Name, styles: [Name], recorded: Map<Name, Font>) -> Family {
  require styles.size >= 1
  claim result.name == name and result.faces.map(face => face.style) == styles
  claim every face in result.faces {
    if recorded.get(face.style) is some(font) {
      face.font == font
    } else {
      face.font.characters.ranges.is_empty()
    }
  }

  claim every letter: Letter {
    result.draws(letter)
      == every style in styles { recorded.get(style) is some(font) and font.draws(letter) }
  }

  faces = styles.map(style => Face { style, font: recorded.get(style) else blank_font() })
  Family { name, faces }
}

fn blank_font() -> Font { Font.of(Glyphs { characters: CharSet.empty() }) }

// A font that was recorded always has a character.
pub fn Family.missing_styles(self) -> List<Name> {
  @faces.filter(face => face.font.characters.ranges.is_empty()).map(face => face.style)
}

pub fn Family.draws(self, letter: Letter) -> Bool {
  claim result == every face in @faces { face.font.draws(letter) }

  @faces.all(face => face.font.draws(letter))
}

pub fn Family.supports(self, required: [Letter]) -> Bool {
  claim result == every face in @faces {
    every letter in required { face.font.draws(letter) }
  }

  required.all(letter => @draws(letter))
}
