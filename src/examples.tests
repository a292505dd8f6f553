// Short ways to write fonts, families and letters in tests.
import ./attachments { AttachmentGroup }
import ./code_points { CharSet, Range }
import ./families { Family }
import ./fonts { Font, Glyphs }
import ./jobs { Job }
import ./letters { Letter, Spelling }
import ./lines { Line }
import ./names { Name }
import ./samples { Sample }

pub fn name(text: Str) -> Name { Name.read(text) else panic("that isn't a name") }

fn set_of(characters: [Char]) -> CharSet {
  CharSet.of(characters.map(character => Range { first: Int(character), last: Int(character) }))
}

// Each text of `attached` is a base and then the marks that it takes.
pub fn font(characters: Str, attached: [Text] = []) -> Font {
  Font.of(Glyphs {
    characters: set_of(characters.char_list()),
    attachments: attached.map(text => {
      group = text.char_list()
      AttachmentGroup { bases: set_of(group[..1]), marks: set_of(group[1..]) }
    }),
  })
}

// The fonts are its regular and, if there's a second, its bold.
pub fn family(called: Str, faces: [Font]) -> Family {
  styles = [name("regular"), name("bold")]
  recorded = Map.of_pairs(List.filled_by(faces.size, at => (styles[at], faces[at])))
  Family.in_styles(name(called), styles[..faces.size], recorded)
}

pub fn letter(written: Str, equivalents: [Text] = []) -> Letter {
  Letter {
    written: Spelling.of(written.char_list()),
    equivalents: equivalents.map(text => Spelling.of(text.char_list())),
  }
}

pub fn e_acute() -> Letter { letter("\u{e9}", ["e\u{301}"]) }

// A request for one sample, which has these letters.
pub fn in_sample(letters: [Letter]) -> Job {
  line = Line.of(letters.flat_map(one => one.written.characters), letters)
  Job { alphabets: [], samples: [Sample { lines: [line] }] }
}

pub const invisible_characters: List<Char> = (
  "\u{ad}\u{61c}\u{200b}\u{200c}\u{200e}\u{200f}\u{202a}\u{202b}\u{202c}\u{202d}\u{202e}"
    + "\u{2060}\u{2066}\u{2067}\u{2068}\u{2069}\u{feff}"
).char_list()
