// A line of a sample: the letters that fonts have to draw, and the invisible characters that were
// pasted among them, which no font needs.
import ./letters { Letter }

pub spec fn is_line_break(characters: [Char]) -> Bool {
  characters == ['\r', '\n']
    or (characters.size == 1
      and (0x0A <= Int(characters[0]) <= 0x0D or Int(characters[0]) is 0x85 | 0x2028 | 0x2029))
}

// The joiner, U+200D, doesn't count as invisible, since it asks the font for a joined form.
pub fn is_invisible(character: Char) -> Bool {
  Int(character) is 0xAD | 0x61C | 0x200B | 0x200C | 0x200E | 0x200F | 0x202A..=0x202E | 0x2060
    | 0x2066..=0x2069 | 0xFEFF
}

pub fn without_invisible(characters: [Char]) -> List<Char> {
  claim result == visible(characters)

  characters.filter(character => not is_invisible(character))
}

pub spec fn visible(characters: [Char]) -> [Char] {
  characters.filter(character => not is_invisible(character))
}

// `opening` has the invisible characters that begin the line. `pasted` has each letter as it was
// pasted, with those that are inside it and after it.
pub type Line {
  pub readonly opening: List<Char>,
  pub readonly letters: List<Letter>,
  pub readonly pasted: List<List<Char>>,
}
  claim @pasted.size == @letters.size
  claim every character in @opening { is_invisible(character) }
  claim every at, characters in @pasted { is_pasted(characters, @letters[at]) }

spec fn is_pasted(characters: [Char], letter: Letter) -> Bool {
  characters.size >= 1
    and not is_invisible(characters[0])
    and visible(characters) == letter.written.characters
}

pub spec fn Line.characters(self) -> [Char] { @opening + @pasted.flat_map(piece => piece) }

pub fn Line.of(characters: [Char], take letters: List<Letter>) -> Line {
  proved require letters.flat_map(letter => letter.written.characters) == visible(characters)
  claim result.characters() == characters and result.letters == old letters

  var start = fitting(characters, 0), pasted = List<List<Char>>()
  opening = characters[..start]
  for at, letter in letters {
    invariant start == characters.size
      or (start < characters.size and not is_invisible(characters[start]))
    invariant visible(characters[start..])
      == letters[at..].flat_map(later => later.written.characters)
    invariant opening + pasted.flat_map(piece => piece) == characters[..start]

    rest = characters[start..]
    size = fitting(rest, letter.written.characters.size)
    pasted.push(rest[..size])
    start += size
  }

  Line { opening, letters, pasted }
}

// The size of the longest beginning that has just `count` visible characters.
fn fitting(characters: [Char], count: Size) -> Size {
  proved require count <= visible(characters).size
  claim result == characters.size
    or (result < characters.size and not is_invisible(characters[result]))
  claim visible(characters[..result]).size == count
  claim visible(characters[..result]) + visible(characters[result..]) == visible(characters)

  var seen = 0
  for at, character in characters {
    invariant seen == visible(characters[..at]).size <= count

    if is_invisible(character) { continue }
    if seen == count { return at }
    seen += 1
  }

  characters.size
}

// The invisible characters between the letter at `at` and the next.
pub fn Line.gap_after(self, at: Size) -> [Char] {
  require at < @letters.size

  last = @pasted[at].find_last_where(character => not is_invisible(character))
    else panic("a letter has a visible character")
  @pasted[at][last + 1..]
}
