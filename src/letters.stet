// Letters, and the sequences of characters that spell them.
import unicode

pub fn is_mark(character: Char) -> Bool {
  unicode.category(character) is :nonspacing_mark | :spacing_mark | :enclosing_mark
}

// A mark looks past a format character, such as a joiner or a soft hyphen, to the letter before it.
pub fn is_base(character: Char) -> Bool {
  not is_mark(character) and unicode.category(character) is not :format
}

// It's a mark that picks a form of its letter, and has no shape of its own to attach.
pub fn is_variation_selector(character: Char) -> Bool {
  Int(character) is 0x180B..=0x180D | 0x180F | 0xFE00..=0xFE0F | 0xE0100..=0xE01EF
}

pub data Attachment { base: Char, mark: Char }

// The attachment that the character at `at` needs, if it's a mark and has a base before it. A
// variation selector needs none.
pub spec fn attachment_at(characters: [Char], at: Int) -> Attachment? {
  if not (0 <= at < characters.size and is_mark(characters[at])) { return none }
  if is_variation_selector(characters[at]) { return none }
  Attachment { base: try last_base(characters[..at]), mark: characters[at] }
}

pub spec fn last_base(characters: [Char]) -> Char? {
  claim if result is some(base) { characters.has(base) }
  claim (result is none) == not characters.any(character => is_base(character))

  last = try characters.last()
  if is_base(last) { last } else { last_base(characters[..characters.size - 1]) }
}

// The attachments that the characters need, in the order of their marks.
pub spec fn attachments_in(characters: [Char]) -> [Attachment] {
  if characters.is_empty() { return [] }

  last = characters.size - 1
  attachments_in(characters[..last])
    + if attachment_at(characters, last) is some(pair) { [pair] } else { [] }
}

// The characters are kept exactly as they were written, in no normal form.
pub type Spelling {
  pub readonly characters: List<Char>,
  pub readonly attachments: List<Attachment>,
}
  claim @characters.size >= 1
  claim every at in 0..@characters.size {
    if attachment_at(@characters, at) is some(pair) { @attachments.has(pair) }
  }
  claim every pair in @attachments {
    any at in 0..@characters.size { attachment_at(@characters, at) == pair }
  }
  claim every pair in @attachments { @characters.has(pair.base) and @characters.has(pair.mark) }
  claim @attachments == attachments_in(@characters)
  // So no font is ever asked to attach one, or said to lack that attachment.
  claim every pair in @attachments { not is_variation_selector(pair.mark) }

pub fn Spelling.of(characters: [Char]) -> Spelling {
  require characters.size >= 1
  claim result.characters == characters

  var attachments = List<Attachment>(), latest: Char? = none
  for at, character in characters {
    invariant latest == last_base(characters[..at])

    if is_base(character) {
      latest = character
    } else if is_mark(character) and not is_variation_selector(character) and latest is some(base) {
      attachments.push(Attachment { base, mark: character })
    }
  }

  Spelling { characters: copy characters, attachments }
}

pub fn Spelling.text(self) -> Text { Text.from_chars(@characters) }

// A font may draw the letter as it was written, or by any one of its equivalents.
pub data Letter { written: Spelling, equivalents: List<Spelling> = [] }

// In a language's list, such a letter stands for a mark on any of the language's other letters.
pub fn Letter.is_lone_mark(self) -> Bool {
  claim result == any at, character in @written.characters {
    is_mark(character) and last_base(@written.characters[..at]) is none
  }

  @written.characters.first_where(character => is_base(character) or is_mark(character))
      is some(first)
    and is_mark(first)
}
