// What one font holds: its characters, and the marks that it can attach to them.
import json { Json }
import ./attachments { AttachmentGroup, Attachments, is_listed }
import ./code_points { CharSet, is_among }
import ./letters { Attachment, Letter, Spelling }

// A font as staff record it.
pub data Glyphs { characters: CharSet, attachments: List<AttachmentGroup> = [] }
pub Glyphs is Json { is_saved = true }

pub table Flaw        | message: Literal {
  no_characters       | "A font needs at least one character."
  unlisted_attachment | "Each base and mark of an attachment has to be among the font's characters."
  not_a_mark          | "Only a combining mark can be attached."
  mark_as_base        | "A mark is attached to its letter, so another mark can't be its base."
}

// Returns why the font can't be recorded, if there's a reason.
pub fn Glyphs.flaw(self) -> Flaw? {
  if @characters.ranges.is_empty() { return :no_characters }

  for group in @attachments {
    if not @characters.has_all(group.bases) or not @characters.has_all(group.marks) {
      return :unlisted_attachment
    }

    if not code_points.marks.has_all(group.marks) { return :not_a_mark }
    if code_points.marks.has_any(group.bases) { return :mark_as_base }
  }

  none
}

pub data Font { characters: CharSet, attachments: Attachments }

pub fn Font.of(take glyphs: Glyphs) -> Font {
  claim result.characters == old glyphs.characters
  claim every pair: Attachment {
    result.attaches(pair) == is_listed(pair, old glyphs.attachments)
  }

  Font { attachments: Attachments.of(glyphs.attachments), characters: take glyphs.characters }
}

pub fn Font.has(self, character: Char) -> Bool {
  claim result == is_among(Int(character), @characters.ranges)

  @characters.has(character)
}

pub fn Font.attaches(self, pair: Attachment) -> Bool {
  claim result == @attachments.holds(pair)

  @attachments.has(pair)
}

pub fn Font.can_spell(self, spelling: Spelling) -> Bool {
  // No character is left to another font, and no mark is left floating.
  claim result == every at, character in spelling.characters {
    @has(character)
      and if letters.attachment_at(spelling.characters, at) is some(pair) { @attaches(pair) }
  }

  spelling.characters.all(character => @has(character))
    and spelling.attachments.all(pair => @attaches(pair))
}

pub fn Font.draws(self, letter: Letter) -> Bool {
  claim result == any spelling in [letter.written] + letter.equivalents { @can_spell(spelling) }

  @can_spell(letter.written) or letter.equivalents.any(spelling => @can_spell(spelling))
}
