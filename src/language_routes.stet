// Specialists record languages.
import error
import json { Json }
import sql { Row }
import server/db { Page, Tx }
import server/http { SignedIn }
import server/owned
import server/verbs { Verbs }
import ./access { Specialist }
import ./languages { Language }
import ./names { Name }
import ./quotas

pub fn add_routes(edit router: http.Router<Text>) {
  router.read("GET /languages", list_languages)
  router.read("GET /languages/:tag", show_language)
  router.change("DELETE /languages/:tag", remove_language)
  router.with(http.Options { max_body: 1 << 20 }, group => {
    group.change("PUT /languages/:tag", put_language)
  })
}

data LanguageEntry is Json, Row { tag: Name, name: Text? }

fn list_languages(caller: SignedIn<Text>, paging: owned.Wanted<100>) -> Page<LanguageEntry> {
  rows: sql.Rows<LanguageEntry> =
    "select tag, definition ->> 'name' as name from {access.languages(caller)}"
  db.page<LanguageEntry>(rows, "tag", paging.page())
}

fn show_language(caller: SignedIn<Text>, tag: Name) -> Language {
  stored = db.one<json.AsText<Language>>(
    "select definition from {access.languages(caller)} where tag = {tag}"
  )
  error.found(stored).value
}

fn put_language(specialist: Specialist, edit tx: Tx, tag: Name, language: Language) {
  claim before Tx.execute(_, _) { language.is_unbroken() }

  if language.flaw() is some(flaw) { fail error.bad_request("{flaw.message}", code: "{flaw}") }

  rows = access.languages_for_specialist(specialist)
  tx.execute("""
    insert into {rows} (tag, definition)
    values ({tag}, {json.AsText(language)})
    on conflict (tag) do update set definition = excluded.definition
    """)
  quotas.check_languages(edit tx, rows.read_only())
}

fn remove_language(specialist: Specialist, edit tx: Tx, tag: Name) {
  tx.must_change("delete from {access.languages_for_specialist(specialist)} where tag = {tag}")
}
