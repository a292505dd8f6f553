// Staff record fonts. A family exists for as long as it has one.
import error
import json { Json }
import server/db { Tx }
import server/http { Staff }
import server/verbs { Verbs }
import ./access
import ./code_points { CharSet }
import ./names { Name }

pub fn add_routes(edit router: http.Router<Text>) {
  router.with(http.Options { max_body: 1 << 20 }, group => {
    group.change("PUT /families/:family/fonts/:style", put_font)
  })
}

data Font is Json { characters: CharSet }

fn put_font(staff: Staff<Text>, edit tx: Tx, family: Name, style: Name, font: Font) {
  if font.characters.ranges.is_empty() { fail error.bad_request("A font needs a character.") }

  tx.execute("""
    insert into {access.fonts_for_staff(staff)} (family, style, glyphs)
    values ({family}, {style}, {json.AsText(font)})
    on conflict (family, style) do update set glyphs = excluded.glyphs
    """)
}
