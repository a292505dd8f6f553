// Reads the fonts and languages that a request needs. They're read as text and decoded later, so
// that a large catalog holds neither a core nor a connection while that's done.
import error
import json
import sql { Row }
import server/db { Tx }
import server/http { SignedIn }
import ./access
import ./families { Family }
import ./fonts { Font, Glyphs }
import ./languages { Language }
import ./names { Name }

pub data StoredFont is Row { family: Name, style: Name, glyphs: Text }
pub data StoredLanguage is Row { tag: Name, definition: Text }

// Fails with 404 if the family has no font in any style.
pub fn fonts_of(
  caller: SignedIn<Text>,
  edit tx: Tx,
  family: Name,
  styles: [Name],
) -> List<StoredFont> {
  rows = access.fonts(caller).where("family = {family}")
  _ = error.found(tx.one<Name>("select style from {rows} limit 1"))
  tx.all<StoredFont>("select family, style, glyphs from {rows} where style = any({styles})")
}

// In order of family.
pub fn fonts_in(caller: SignedIn<Text>, edit tx: Tx, styles: [Name]) -> List<StoredFont> {
  tx.all<StoredFont>("""
    select family, style, glyphs from {access.fonts(caller)}
    where style = any({styles}) order by family
    """)
}

// Those of the families that have a font in any style.
pub fn families_among(caller: SignedIn<Text>, edit tx: Tx, names: [Name]) -> List<Name> {
  tx.all<Name>("select distinct family from {access.fonts(caller)} where family = any({names})")
}

pub fn languages_tagged(caller: SignedIn<Text>, edit tx: Tx, tags: [Name]) -> List<StoredLanguage> {
  tx.all<StoredLanguage>(
    "select tag, definition from {access.languages(caller)} where tag = any({tags})"
  )
}

pub fn all_languages(caller: SignedIn<Text>, edit tx: Tx) -> List<StoredLanguage> {
  tx.all<StoredLanguage>("select tag, definition from {access.languages(caller)} order by tag")
}

pub fn decode_family(name: Name, styles: [Name], stored: [StoredFont]) -> Family {
  var recorded = Map<Name, Font>()
  for row in stored {
    glyphs = json.try_decode<Glyphs>(row.glyphs) else panic("a stored font is damaged")
    recorded[row.style] = Font.of(glyphs)
  }

  Family.in_styles(name, styles, recorded)
}

// The rows have to be in order of family.
pub fn decode_families(styles: [Name], stored: [StoredFont]) -> List<Family> {
  stored.chunks_by(row => row.family).map(rows => decode_family(rows[0].family, styles, rows))
}

pub fn decode_languages(stored: [StoredLanguage]) -> Map<Name, Language> {
  Map.of(
    stored,
    row => (
      row.tag,
      json.try_decode<Language>(row.definition) else panic("a stored language is damaged"),
    ),
  )
}
