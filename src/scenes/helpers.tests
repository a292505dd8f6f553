// What the scenes share: their callers, and one way to record, to ask and to write a reply's parts.
import json { Json }
import server/scenarios { Reply, TestClient, as_user }

// ## Callers

pub const admin_token: Str = "the admin's token for tests"

fn with_token(name: Str, token: Str) -> TestClient {
  as_user(name).with_header("authorization", "Bearer {token}")
}

pub fn admin() -> TestClient { with_token("admin", admin_token) }

pub fn add_account(name: Str, role: Str) -> TestClient {
  body = json.object().text("name", name).text("role", role).finish()
  id = admin().post("/accounts", body).int_at("id")
  with_token(name, admin().post("/accounts/{id}/token", "").text_at("token"))
}

// ## Recording the catalog

pub const ascii_font: Str = `{"characters":["U+0020-007E"]}`

pub const accented_font: Str = """
  \{"characters":["U+0020-007E","U+0301"],"attachments":[\{"bases":["U+0065"],"marks":["U+0301"]}]}
  """

pub const french: Str = `{"name":"French","letters":["a","é"],"equivalents":[["é","e\u0301"]]}`

pub fn put_font(family: Str, style: Str, body: Str) {
  expect admin().put("/families/{family}/fonts/{style}", body).status() == 204
}

// Records a font that has no attachments.
pub fn put_characters(family: Str, characters: Str, style: Str = "regular") {
  labels = characters.char_list().map(character => "U+{Int(character).hex(4)}")
  put_font(family, style, json.object().put("characters", labels).finish())
}

pub fn put_language(tag: Str, letters: [Text], equivalents: [List<Text>] = []) {
  var body = json.object().put("name", tag).put("letters", letters)
  if not equivalents.is_empty() { body = body.put("equivalents", equivalents) }
  expect admin().put("/languages/{tag}", body.finish()).status() == 204
}

// Alder's regular has French and German, and its bold only French, by attaching the accent. Birch
// has Greek in both styles, and Cedar has Greek and German in regular alone.
pub fn stock_catalog() {
  put_language("fr", ["a", "é"], [["é", "e\u{301}"]])
  put_language("de", ["a", "ü", "ß", "ä"])
  put_language("el", ["α", "β"])
  put_font("alder", "regular", `{"characters":["U+0020-007E","U+00C0-00FF"]}`)
  put_font("alder", "bold", accented_font)
  for style in ["regular", "bold"] { put_font("birch", style, `{"characters":["U+03B1-03C9"]}`) }
  put_font("cedar", "regular", `{"characters":["U+0061","U+00DF","U+00E4","U+00FC","U+03B1-03C9"]}`)
}

pub fn numbered(prefix: Str, count: Size) -> List<Text> {
  List.filled_by(count, at => "{prefix}{at}")
}

// ## Asking questions

pub data GivenSample is Json { text: Text, language: Text? }

pub fn sample(text: Str, language: Str? = none) -> GivenSample { GivenSample { text, language } }

// The body of a check or a recommendation. An option that isn't given is left out.
pub fn request(
  languages: [Text] = [],
  samples: [GivenSample] = [],
  styles: [Text] = ["regular"],
  lead: [Text] = [],
  exclude: [Text] = [],
  keep_whole: Bool? = none,
) -> Text {
  var body = json.object().put("styles", styles)
  if not languages.is_empty() { body = body.put("languages", languages) }
  if not samples.is_empty() { body = body.put("samples", samples) }
  if not lead.is_empty() { body = body.put("lead", lead) }
  if not exclude.is_empty() { body = body.put("exclude", exclude) }
  if keep_whole is some(wish) { body = body.put("keep_whole", wish) }
  body.finish()
}

pub fn check_family(family: Str, body: Str) -> Reply {
  admin().post("/families/{family}/check", body)
}

pub fn recommend(body: Str, max_families: Int? = none) -> Reply {
  query = max_families.map(most => "?max_families={most}") else ""
  admin().post("/recommendations{query}", body)
}

pub fn suggest(family: Str, styles: [Text] = ["regular"]) -> Reply {
  admin().get("/families/{family}/suggestions?style={styles.join("&style=")}")
}

// ## Parts of a reply, as JSON

// A `missing` that has these characters, and no attachments.
pub fn lacks_just(characters: [Text]) -> Text {
  json.object().put("characters", characters).raw("attachments", "[]").finish()
}

pub fn nearest_json(family: Str, lacking: [Text]) -> Text {
  json.object().put("family", family).raw("missing", lacks_just(lacking)).finish()
}

// A sample's `lines`. Each run is a text and its family.
pub fn lines_json(lines: [List<(Text, Text?)>]) -> Text {
  json.encode(lines.map(runs => runs.map(((text, family)) => {
    json.object().put("family", family).put("text", text).finish_raw()
  })))
}

pub fn one_line(runs: [(Text, Text?)]) -> Text { lines_json([copy runs]) }
