// What a family would need in order to draw some letters.
import ./appearances { first_appearances, follows }
import ./families { Family }
import ./fonts { Font }
import ./letters { Attachment, Letter }

pub data Missing { characters: List<Char>, attachments: List<Attachment> }

pub fn written_characters(wanted: [Letter]) -> List<Char> {
  claim result == characters_in(wanted)

  wanted.flat_map(letter => letter.written.characters)
}

// First appearance goes by these two.
pub spec fn characters_in(wanted: [Letter]) -> [Char] {
  wanted.flat_map(letter => letter.written.characters)
}

pub spec fn attachments_in(wanted: [Letter]) -> [Attachment] {
  wanted.flat_map(letter => letter.written.attachments)
}

// A letter that a font draws by an equivalent spelling lacks nothing there. Any other lacks what
// its written spelling does.
spec fn lacks(font: Font, letter: Letter, character: Char) -> Bool {
  not font.draws(letter) and letter.written.characters.has(character) and not font.has(character)
}

spec fn floats(font: Font, letter: Letter, pair: Attachment) -> Bool {
  not font.draws(letter) and letter.written.attachments.has(pair) and not font.attaches(pair)
}

fn absent_characters(font: Font, wanted: [Letter]) -> List<Char> {
  claim every character in result {
    any letter in wanted { lacks(font, letter, character) }
  }

  claim every letter in wanted {
    every character in letter.written.characters {
      if lacks(font, letter, character) { result.has(character) }
    }
  }

  wanted.flat_map(letter => if font.draws(letter) {
    []
  } else {
    letter.written.characters.filter(character => not font.has(character))
  })
}

fn absent_attachments(font: Font, wanted: [Letter]) -> List<Attachment> {
  claim every pair in result {
    any letter in wanted { floats(font, letter, pair) }
  }

  claim every letter in wanted {
    every pair in letter.written.attachments {
      if floats(font, letter, pair) { result.has(pair) }
    }
  }

  wanted.flat_map(letter => if font.draws(letter) {
    []
  } else {
    letter.written.attachments.filter(pair => not font.attaches(pair))
  })
}

spec fn has_just_what_is_lacking(found: [Char], family: Family, wanted: [Letter]) -> Bool {
  found.all(character => any face in family.faces {
    any letter in wanted { lacks(face.font, letter, character) }
  })
    and every face in family.faces {
      every letter in wanted {
        every character in letter.written.characters {
          if lacks(face.font, letter, character) { found.has(character) }
        }
      }
    }
}

spec fn has_just_what_floats(found: [Attachment], family: Family, wanted: [Letter]) -> Bool {
  found.all(pair => any face in family.faces {
    any letter in wanted { floats(face.font, letter, pair) }
  })
    and every face in family.faces {
      every letter in wanted {
        every pair in letter.written.attachments {
          if floats(face.font, letter, pair) { found.has(pair) }
        }
      }
    }
}

pub fn in_family(family: Family, wanted: [Letter]) -> Missing {
  claim has_just_what_is_lacking(result.characters, family, wanted)
  claim has_just_what_floats(result.attachments, family, wanted)
  claim follows(result.characters, characters_in(wanted))
  claim follows(result.attachments, attachments_in(wanted))
  claim every j in 0..result.characters.size {
    every i in 0..j { result.characters[i] != result.characters[j] }
  }

  Missing {
    characters: missing_characters(family, wanted),
    attachments: missing_attachments(family, wanted),
  }
}

fn missing_characters(family: Family, wanted: [Letter]) -> List<Char> {
  claim has_just_what_is_lacking(result, family, wanted)
  claim follows(result, characters_in(wanted))

  absent = family.faces.flat_map(face => absent_characters(face.font, wanted))
  prove has_just_what_is_lacking(absent, family, wanted)
  prove every character in absent { characters_in(wanted).has(character) }
  first_appearances(written_characters(wanted), Set.of(absent))
}

fn missing_attachments(family: Family, wanted: [Letter]) -> List<Attachment> {
  claim has_just_what_floats(result, family, wanted)
  claim follows(result, attachments_in(wanted))

  absent = family.faces.flat_map(face => absent_attachments(face.font, wanted))
  prove has_just_what_floats(absent, family, wanted)
  prove every pair in absent { attachments_in(wanted).has(pair) }
  first_appearances(wanted.flat_map(letter => letter.written.attachments), Set.of(absent))
}

// Nobody is turned away without a reason, or sent to draw what isn't needed.
pub proof fn is_empty_just_when_supported(family: Family, wanted: [Letter]) {
  spec found = in_family(family, wanted)
  claim family.supports(wanted) == (found.characters.is_empty() and found.attachments.is_empty())

  if not found.characters.is_empty() { prove found.characters.has(found.characters[0]) }
  if not found.attachments.is_empty() { prove found.attachments.has(found.attachments[0]) }
}
