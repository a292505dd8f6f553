// The invisible characters that come with pasted copy. No font needs them to draw a sample.

// U+200D isn't one, since it asks the font for a joined form.
pub fn is_invisible(character: Char) -> Bool {
  Int(character) is 0xAD | 0x61C | 0x200B | 0x200C | 0x200E | 0x200F | 0x202A..=0x202E | 0x2060
    | 0x2066..=0x2069 | 0xFEFF
}

pub fn without_invisible(characters: [Char]) -> List<Char> {
  characters.filter(character => not is_invisible(character))
}
