// These tests run the real server beside an empty database, on a simulated network and clock.
import keys { FakeKeys }
import sim
import sql
import tasks
import server/db { Schema }
import server/scenarios {
  Reply, TestClient, anonymous, as_user, becomes_true, day, kill, set_peer, start, wait,
}
import server/test_db
import ./examples { invisible_characters }
import ./scenes/helpers {
  accented_font, add_account, admin, admin_token, ascii_font, check_family, french, lacks_just,
  lines_json, nearest_json, numbered, one_line, put_characters, put_font, put_language, recommend,
  request, sample, stock_catalog, suggest,
}

with scenarios

// The database starts with the rows of `inserts`. It accepts any client, so its password is empty.
pub fn with_rows(inserts: [Sql], scene: fn()) {
  secrets = FakeKeys.with_keys([("DATABASE_URL", "".bytes), ("ADMIN_TOKEN", admin_token.bytes)])
  with Keys, KeyChecks = take secrets {
    test_db.run(main, database.Migrations.steps, inserts: inserts, scene)
  }
}

pub fn with_server(scene: fn()) { with_rows([], scene) }

test "a recommendation shows which family sets each run of a sample" {
  with_server(() => {
    stock_catalog()
    body = request(samples: [sample("thé α!ж", language: "fr")], styles: ["regular", "bold"])
    answer = recommend(body)
    expect answer.json_at("samples.0.lines.0")
      == [
        `[{"family":"alder","text":"thé "}`,
        `{"family":"birch","text":"α"}`,
        `{"family":"alder","text":"!"}`,
        `{"family":null,"text":"ж"}]`,
      ].join(",")
    expect answer.json_at("samples.0.respellings.0.drawn_as") == `["U+0065","U+0301"]`
    expect answer.json_at("missing.characters") == `["U+0436"]`
  })
}

// Alder has English and Greek, and Birch has English and Vietnamese.
fn stock_vietnamese() {
  put_language("en", ["a", "n"])
  put_language("el", ["α"])
  put_language("vi", ["a", "n", "ệ"])
  put_characters("alder", "anα ")
  put_characters("birch", "anệ ")
}

test "a language is set wholly in the first listed family that supports it" {
  with_server(() => {
    stock_vietnamese()
    answer = recommend(request(["en", "el", "vi"]))
    expect answer.json_at("fallback") == `["alder","birch"]`
    expect [0, 1, 2].map(at => answer.text_at("languages.{at}.family"))
      == ["alder", "alder", "birch"]
    expect answer.json_at("languages.2.drawn_by") == `["birch"]`
    expect [0, 1, 2].all(at => answer.json_at("languages.{at}.nearest") == "null")
  })
}

test "a word goes whole to the first family that draws it, or else letter by letter" {
  with_server(() => {
    stock_vietnamese()
    tags: List<Text> = ["en", "el", "vi"]
    expect recommend(request(tags, [sample("an nệ")])).json_at("samples.0.lines")
      == one_line([("an ", "alder"), ("nệ", "birch")])
    expect recommend(request(tags, [sample("αệ")])).json_at("samples.0.lines")
      == one_line([("α", "alder"), ("ệ", "birch")])
  })
}

test "a sign or a space isn't part of a word" {
  with_server(() => {
    put_characters("alder", "Acme ")
    put_characters("birch", "Acme ®é")
    led = recommend(request(samples: [sample("Acme® mé")], lead: ["alder"]))
    expect led.json_at("samples.0.lines")
      == one_line([("Acme", "alder"), ("®", "birch"), (" ", "alder"), ("mé", "birch")])

    unled = recommend(request(samples: [sample("Acme® mé")]))
    expect unled.json_at("fallback") == `["birch"]`
    expect unled.json_at("samples.0.lines") == one_line([("Acme® mé", "birch")])
  })
}

test "a sample first tries the family that supports its language, requested or not" {
  with_server(() => {
    stock_vietnamese()
    tags: List<Text> = ["en", "el", "vi"]
    for count in [3, 2] {
      answer = recommend(request(tags[..count], [sample("an nệ", language: "vi")]))
      expect answer.json_at("fallback") == `["alder","birch"]`
      expect answer.json_at("samples.0.lines") == one_line([("an nệ", "birch")])
    }

    expect recommend(request(tags, [sample("aα αệa", language: "vi")])).json_at("samples.0.lines")
      == one_line([("aα", "alder"), (" ", "birch"), ("α", "alder"), ("ệa", "birch")])

    // No family joins the list just to support it.
    expect recommend(request(["el"], [sample("an", language: "vi")])).json_at("fallback")
      == `["alder"]`
  })
}

test "no kind of line break needs a glyph" {
  with_server(() => {
    put_font("birch", "regular", ascii_font)
    pasted = request(samples: [sample("Net\u{2028}wt\u{2029}Salt\rOil\r\nEgg")])
    report = check_family("birch", pasted)
    expect report.json_at("is_covered") == "true"
    expect report.json_at("missing") == lacks_just([])

    answer = recommend(pasted)
    expect answer.json_at("is_covered") == "true"
    expect answer.json_at("samples.0.lines") == lines_json([
      [("Net", "birch")],
      [("wt", "birch")],
      [("Salt", "birch")],
      [("Oil", "birch")],
      [("Egg", "birch")],
    ])

    spaced = recommend(request(samples: [sample("a\r\r\nb\u{b}c\u{85}")]))
    expect spaced.json_at("samples.0.lines")
      == lines_json([[("a", "birch")], [], [("b", "birch")], [("c", "birch")]])
  })
}

test "a mark that begins a line isn't attached to the line before" {
  with_server(() => {
    put_font("birch", "regular", ascii_font)
    expect check_family("birch", request(samples: [sample("a\u{2028}\u{301}")])).json_at("missing")
      == lacks_just(["U+0301"])
  })
}

test "a soft hyphen between a letter and its mark doesn't part them" {
  with_server(() => {
    put_font("alder", "regular", ascii_font)
    put_font("birch", "regular", `{"characters":["U+00AD","U+0301"]}`)
    pasted = request(samples: [sample("e\u{ad}\u{301}")])
    expect recommend(pasted).json_at("is_covered") == "false"

    put_font("cedar", "regular", `{"characters":["U+0065","U+00AD","U+0301"]}`)
    expect check_family("cedar", pasted).json_at("missing")
      == `{"characters":[],"attachments":[{"base":"U+0065","mark":"U+0301"}]}`
  })
}

test "a check needs no invisible character of a sample, but it needs a joiner" {
  with_server(() => {
    put_characters("alder", "ab")
    for unseen in invisible_characters {
      report = check_family("alder", request(samples: [sample("a{unseen}b")]))
      expect report.json_at("is_covered") == "true" and report.json_at("missing") == lacks_just([])
    }

    joined = check_family("alder", request(samples: [sample("a\u{200d}b")]))
    expect joined.json_at("is_covered") == "false"
      and joined.json_at("missing") == lacks_just(["U+200D"])
    expect check_family("alder", request(samples: [sample("\u{200f}c\u{2069}")])).json_at("missing")
      == lacks_just(["U+0063"])
  })
}

test "no family is listed for its invisible characters" {
  with_server(() => {
    put_characters("alder", "\u{645}\u{6cc}\u{634}")
    put_characters("birch", "\u{200c}\u{200f}")
    text = "\u{200f}\u{645}\u{6cc}\u{200c}\u{634}"
    answer = recommend(request(samples: [sample(text)]))
    expect answer.json_at("fallback") == `["alder"]`
      and answer.json_at("covering_families") == `["alder"]`
    expect answer.json_at("is_covered") == "true" and answer.text_at("search") == "shortest"
    expect answer.json_at("samples.0.lines") == one_line([(text, "alder")])
  })
}

test "the typeface doesn't change at a soft hyphen, though it may at an apostrophe" {
  with_server(() => {
    put_characters("alder", "ab' ")
    put_characters("birch", "ab'é")
    hyphenated = recommend(request(samples: [sample("ab\u{ad}é ab")], lead: ["alder"]))
    expect hyphenated.json_at("samples.0.lines")
      == one_line([("ab\u{ad}é", "birch"), (" ab", "alder")])

    elided = recommend(request(samples: [sample("ab'é ab")], lead: ["alder"]))
    expect elided.json_at("samples.0.lines")
      == one_line([("ab'", "alder"), ("é", "birch"), (" ab", "alder")])
  })
}

fn stock_a_and_alpha() {
  put_characters("alder", "a ")
  put_characters("birch", "α")
}

test "an invisible character is in the run of the one before it, even a run with no family" {
  with_server(() => {
    stock_a_and_alpha()
    answer = recommend(request(samples: [sample("a \u{2066}α\u{2069} z\u{200c}")]))
    expect answer.json_at("fallback") == `["alder","birch"]`
      and answer.json_at("is_covered") == "false"
    expect answer.json_at("missing") == `{"letters":[["U+007A"]],"characters":["U+007A"]}`
    expect answer.json_at("samples.0.lines") == one_line([
      ("a \u{2066}", "alder"),
      ("α\u{2069}", "birch"),
      (" ", "alder"),
      ("z\u{200c}", none),
    ])
  })
}

test "a line's opening invisible characters go with its first letter, or the first family tried" {
  with_server(() => {
    stock_a_and_alpha()
    given = sample("α\n\u{200f}\n\u{200f}α")
    answer = recommend(request(samples: [given]))
    expect answer.json_at("fallback") == `["birch"]` and answer.json_at("is_covered") == "true"
    expect answer.json_at("samples.0.lines")
      == lines_json([[("α", "birch")], [("\u{200f}", "birch")], [("\u{200f}α", "birch")]])

    led = recommend(request(samples: [given], lead: ["alder"]))
    expect led.json_at("fallback") == `["alder","birch"]`
    expect led.json_at("samples.0.lines")
      == lines_json([[("α", "birch")], [("\u{200f}", "alder")], [("\u{200f}α", "birch")]])
  })
}

test "a letter before a non-joiner keeps its equivalents, and is respelled without it" {
  with_server(() => {
    put_language("fr", ["é"], [["é", "e\u{301}"]])
    put_font("alder", "regular", accented_font.replace(`"U+0020-007E"`, `"U+0065","U+0074"`))
    answer = recommend(request(samples: [sample("é\u{200c}t", language: "fr")]))
    expect answer.json_at("is_covered") == "true"
    expect answer.json_at("samples.0.lines") == one_line([("é\u{200c}t", "alder")])
    expect answer.json_at("samples.0.respellings")
      == `[{"family":"alder","style":"regular","written":["U+00E9"],"drawn_as":["U+0065","U+0301"]}]`
  })
}

test "a language's own letter needs its invisible character" {
  with_server(() => {
    put_language("xx", ["a", "b\u{200c}"])
    put_characters("alder", "ab")
    report = check_family("alder", request(["xx"]))
    expect report.json_at("is_covered") == "false"
      and report.json_at("missing") == lacks_just(["U+200C"])
    expect suggest("alder").json_at("suggestions")
      == `[{"characters":["U+200C"],"completes":["xx"]}]`

    body = request(samples: [sample("b\u{200c}", language: "xx")])
    expect check_family("alder", body).json_at("is_covered") == "true"
  })
}

test "a recorded equivalent needs its invisible character, even for a sample's letter" {
  with_server(() => {
    put_language("xx", ["x"], [["x", "b\u{200c}"]])
    put_characters("alder", "b")
    put_characters("birch", "b\u{200c}")
    answer = recommend(request(samples: [sample("x", language: "xx")]))
    expect answer.json_at("covering_families") == `["birch"]`
    expect answer.json_at("samples.0.respellings.0.drawn_as") == `["U+0062","U+200C"]`
  })
}

test "a font that has a character and its variation selector draws them, with no attachment" {
  with_server(() => {
    put_characters("alder", "\u{2764}\u{fe0f}")
    put_characters("birch", "\u{2764}")
    put_characters("cedar", "\u{fe0f}")
    heart = request(samples: [sample("\u{2764}\u{fe0f}")])
    expect check_family("alder", heart).json_at("is_covered") == "true"
    expect check_family("birch", heart).json_at("missing") == lacks_just(["U+FE0F"])

    answer = recommend(heart)
    expect answer.json_at("is_covered") == "true"
    expect answer.json_at("samples.0.lines") == one_line([("\u{2764}\u{fe0f}", "alder")])

    expect admin().delete("/families/alder/fonts/regular").status() == 204
    parted = recommend(heart)
    expect parted.json_at("is_covered") == "false" and parted.json_at("fallback") == "[]"

    // A font may still record the pair as an attachment.
    put_font("oak", "regular", accented_font.replace("U+0301", "U+FE0F"))
  })
}

test "a designer sees what to draw, and drawing it completes the language" {
  with_server(() => {
    stock_catalog()
    dee = add_account("dee", "designer")
    path = "/families/alder/suggestions?style=regular&style=bold"
    advice = dee.get("{path}&max_characters=3")
    expect advice.json_at("supported") == `["fr"]` and advice.text_at("unsupported.0.tag") == "el"
    expect advice.int_at("suggestions.size") == 2
    expect advice.json_at("suggestions.1")
      == `{"characters":["U+00FC","U+00DF","U+00E4"],"completes":["de"]}`
    expect dee.get("{path}&limit=1").json_at("suggestions.0.completes") == `["de","el"]`

    put_font("alder", "bold", accented_font.replace(`007E"`, `007E","U+00FC","U+00DF","U+00E4"`))
    expect dee.get(path).json_at("supported") == `["de","fr"]`

    expect dee.get("/families/alder/suggestions").status() == 400
    expect dee.get("/families/oak/suggestions?style=bold").status() == 404
  })
}

test "the first suggestion is the set that completes the most languages, and the reply says so" {
  with_server(() => {
    put_language("xa", ["ñ", "é"])
    put_language("xb", ["ä", "ö"])
    put_language("xc", ["ö", "ü"])
    put_font("birch", "regular", ascii_font)
    path = "/families/birch/suggestions?style=regular"
    three = admin().get("{path}&max_characters=3")
    expect three.json_at("suggestions.0")
      == `{"characters":["U+00E4","U+00F6","U+00FC"],"completes":["xb","xc"]}`
    expect three.text_at("search") == "best"

    one = admin().get("{path}&max_characters=1")
    expect one.json_at("suggestions") == "[]" and one.text_at("search") == "best"
  })
}

// Lingala needs U+0301 on U+025B. Alder's regular has both, and attaches the mark to `base` alone.
fn stock_lingala(base: Str, bold: Str) {
  put_language("ln", ["a", "\u{25b}", "\u{25b}\u{301}"])
  put_font("alder", "regular", accenting(base))
  put_font("alder", "bold", bold)
}

fn accenting(base: Str) -> Text {
  """
    \{"characters":["U+0061","U+025B","U+0301"],
      "attachments":[\{"bases":["{base}"],"marks":["U+0301"]}]}
    """
}

test "drawing a mark in bold doesn't attach it in regular" {
  with_server(() => {
    stock_lingala("U+0061", bold: `{"characters":["U+0061","U+025B"]}`)
    advice = suggest("alder", ["regular", "bold"])
    expect advice.json_at("suggestions") == "[]"
    expect advice.text_at("unsupported.0.tag") == "ln"
    expect advice.json_at("unsupported.0.missing")
      == `{"characters":["U+0301"],"attachments":[{"base":"U+025B","mark":"U+0301"}]}`
  })
}

test "a base that's drawn in bold, or in a whole new style, doesn't attach its mark in regular" {
  with_server(() => {
    stock_lingala("U+0061", bold: `{"characters":["U+0061","U+0301"]}`)
    for other in ["bold", "italic"] {
      expect suggest("alder", ["regular", other]).json_at("suggestions") == "[]"
    }
  })
}

test "a mark completes a language if the styles that have it already attach it" {
  with_server(() => {
    stock_lingala("U+025B", bold: `{"characters":["U+0061","U+025B"]}`)
    expect suggest("alder", ["regular", "bold"]).json_at("suggestions")
      == `[{"characters":["U+0301"],"completes":["ln"]}]`

    put_font("alder", "bold", accenting("U+025B"))
    body = request(["ln"], styles: ["regular", "bold"])
    expect check_family("alder", body).json_at("is_covered") == "true"
  })
}

test "a character isn't suggested for a language that it doesn't complete" {
  with_server(() => {
    put_language("ee", ["\u{256}", "\u{14b}", "\u{25b}\u{301}"])
    put_language("wo", ["a", "\u{14b}"])
    put_font("cedar", "regular", `{"characters":["U+0061","U+025B","U+0301"]}`)
    expect suggest("cedar").json_at("suggestions")
      == `[{"characters":["U+014B"],"completes":["wo"]}]`
  })
}

test "a suggestion's characters go by its languages in order of tag, as a check's would" {
  with_server(() => {
    put_language("sv", ["a", "å", "ä", "ö"])
    put_language("de", ["a", "ä", "ö", "ü", "ß"])
    put_language("fi", ["a", "ä", "ö"])
    put_font("birch", "regular", ascii_font)
    advice = suggest("birch")
    expect advice.json_at("suggestions")
      == [
        `[{"characters":["U+00E4","U+00F6","U+00FC","U+00DF","U+00E5"],"completes":["de","fi","sv"]}`,
        `{"characters":["U+00E4","U+00F6","U+00E5"],"completes":["fi","sv"]}`,
        `{"characters":["U+00E4","U+00F6","U+00FC","U+00DF"],"completes":["de","fi"]}`,
        `{"characters":["U+00E4","U+00F6"],"completes":["fi"]}]`,
      ].join(",")

    body = request(["de", "fi", "sv"])
    expect check_family("birch", body).json_at("missing.characters")
      == advice.json_at("suggestions.0.characters")
  })
}

test "a character first appears in the equivalents of a letter that's already drawn" {
  with_server(() => {
    put_language("xx", ["a", "ŋ", "ɖɛ"], [["ɛ", "a", "ɖ"]])
    put_font("birch", "regular", ascii_font)
    expect suggest("birch").json_at("suggestions")
      == `[{"characters":["U+025B","U+0256","U+014B"],"completes":["xx"]}]`
  })
}

const one_place_left: Sql = """
  insert into language (tag, definition)
  select 'x' || n, '\{"name":"X","letters":["a"]}' from generate_series(1, 1999) n
  """

test "when several specialists want the catalog's last place at once, one gets it" {
  with_rows([one_place_left], () => {
    specialists = ["sam", "sue", "sid"].map(name => add_account(name, "specialist"))
    statuses = tasks.map_index(3, at => specialists[at].put("/languages/new{at}", french).status())
    expect statuses.sorted() == [204, 409, 409]
    expect admin().put("/languages/x1", french).status() == 204
  })
}

test "a check sees a font as it was before a replacement or after it, and never a mixture" {
  with_server(() => {
    stock_catalog()
    body = request(["fr"], styles: ["bold"])
    replies = tasks.map_index(4, at => match at {
      0 => admin().put("/families/alder/fonts/bold", `{"characters":["U+0061","U+00E9"]}`)
      1 => admin().put("/families/alder/fonts/bold", accented_font)
      else => check_family("alder", body)
    })

    expect replies[..2].all(reply => reply.status() == 204)
    expect replies[2..].all(reply => reply.json_at("is_covered") == "true")
  })
}

test "an upload whose reply was lost can be sent again" {
  with_server(() => {
    _ = simulate(
      only: [:lost_reply],
      () => admin().put("/families/alder/fonts/bold", accented_font),
    )
    put_font("alder", "bold", accented_font)
    expect admin().get("/families").json_at("items") == `[{"family":"alder","styles":["bold"]}]`
  })
}

const damaged_rows: List<Sql> = [
  `insert into font (family, style, glyphs) values ('oak', 'bold', '{"characters":["?"]}')`,
  `insert into language (tag, definition) values ('xx', '{"name":"X","letters":[]}')`,
]

test "a stored font or language that can't be read fails a question, until it's recorded again" {
  sim.allow_panics(2)  // One for each row, which ends just that request.
  with_rows(damaged_rows, () => {
    body = request(["xx"], styles: ["bold"])
    expect recommend(body).status() == 500
    put_language("xx", ["a"])
    expect recommend(body).status() == 500
    put_font("oak", "bold", ascii_font)
    expect recommend(body).json_at("is_covered") == "true"
  })
}

test "while the database is down nobody gets an answer, or is told that their token is wrong" {
  with_server(() => {
    stock_catalog()
    (ann, body) = (add_account("ann", "customer"), request(["de"]))
    set_peer("sql", :down)
    for client in [ann, admin()] {
      expect client.post("/recommendations", body).status() == 503
      expect client.post("/families/alder/check", body).status() == 503
    }

    set_peer("sql", :ok)
    expect becomes_true(1m, () => ann.post("/recommendations", body).status() == 200)
  })
}
