// Staff record fonts. A family exists for as long as it has one.
import error
import json { Json }
import sql { Row }
import server/db { Page, Tx }
import server/http { SignedIn, Staff }
import server/owned
import server/verbs { Verbs }
import ./access
import ./fonts { Glyphs }
import ./names { Name }
import ./quotas

pub fn add_routes(edit router: http.Router<Text>) {
  router.read("GET /families", list_families)
  router.read("GET /families/:family/fonts/:style", show_font)
  router.change("DELETE /families/:family/fonts/:style", remove_font)
  router.with(http.Options { max_body: 1 << 20 }, group => {
    group.change("PUT /families/:family/fonts/:style", put_font)
  })
}

data FamilyEntry is Json, Row { family: Name, styles: List<Name> }

fn list_families(caller: SignedIn<Text>, paging: owned.Wanted<100>) -> Page<FamilyEntry> {
  rows: sql.Rows<FamilyEntry> = """
    select family, array_agg(style order by style) as styles
    from {access.fonts(caller)} group by family
    """
  db.page<FamilyEntry>(rows, "family", paging.page())
}

fn show_font(caller: SignedIn<Text>, family: Name, style: Name) -> Glyphs {
  stored = db.one<json.AsText<Glyphs>>(
    "select glyphs from {access.fonts(caller)} where family = {family} and style = {style}"
  )
  error.found(stored).value
}

fn put_font(staff: Staff<Text>, edit tx: Tx, family: Name, style: Name, font: Glyphs) {
  if font.flaw() is some(flaw) { fail error.bad_request("{flaw.message}", code: "{flaw}") }

  rows = access.fonts_for_staff(staff)
  tx.execute("""
    insert into {rows} (family, style, glyphs)
    values ({family}, {style}, {json.AsText(font)})
    on conflict (family, style) do update set glyphs = excluded.glyphs
    """)
  quotas.check_fonts(edit tx, rows.read_only())
}

fn remove_font(staff: Staff<Text>, edit tx: Tx, family: Name, style: Name) {
  tx.must_change(
    "delete from {access.fonts_for_staff(staff)} where family = {family} and style = {style}"
  )
}
