// These tests run the real server beside an empty database, on a simulated network and clock.
import keys { FakeKeys }
import sim
import sql
import tasks
import server/db { Schema }
import server/scenarios {
  Reply, TestClient, anonymous, as_user, becomes_true, day, kill, set_peer, start, wait,
}
import server/test_db
import ./examples { invisible_characters }
import ./scenes/helpers {
  accented_font, add_account, admin, admin_token, ascii_font, check_family, french, lacks_just,
  lines_json, nearest_json, numbered, one_line, put_characters, put_font, put_language, recommend,
  request, sample, stock_catalog, suggest,
}

with scenarios

// The database starts with the rows of `inserts`. It accepts any client, so its password is empty.
pub fn with_rows(inserts: [Sql], scene: fn()) {
  secrets = FakeKeys.with_keys([("DATABASE_URL", "".bytes), ("ADMIN_TOKEN", admin_token.bytes)])
  with Keys, KeyChecks = take secrets {
    test_db.run(main, database.Migrations.steps, inserts: inserts, scene)
  }
}

pub fn with_server(scene: fn()) { with_rows([], scene) }

test "a recommendation lists the families that cover a request alone" {
  with_server(() => {
    stock_catalog()
    ann = add_account("ann", "customer")
    answer = ann.post("/recommendations", request(["de"]))
    expect answer.json_at("covering_families") == `["alder","cedar"]`
    expect answer.json_at("fallback") == `["alder"]` and answer.json_at("is_covered") == "true"
  })
}

test "families are combined when none is enough, up to the customer's limit" {
  with_server(() => {
    stock_catalog()
    body = request(["el", "fr"], styles: ["regular", "bold"])
    answer = recommend(body)
    expect answer.json_at("covering_families") == "[]"
    expect answer.json_at("fallback") == `["alder","birch"]`
    expect answer.json_at("is_covered") == "true" and answer.text_at("search") == "shortest"
    expect answer.json_at("languages.0")
      == `{"tag":"el","is_covered":true,"family":"birch","drawn_by":["birch"],"supported_by":["birch"],"nearest":null}`

    short = recommend(body, max_families: 1)
    expect short.json_at("is_covered") == "false" and short.text_at("search") == "over_limit"
    expect short.json_at("missing.characters") == `["U+03B1","U+03B2"]`
    expect recommend(body, max_families: 0).status() == 400
  })
}

test "letters that no family has in every style are reported, and the rest still covered" {
  with_server(() => {
    stock_catalog()
    answer = recommend(request(["de", "el"], styles: ["regular", "bold"]))
    expect answer.json_at("fallback") == `["birch","alder"]`
      and answer.json_at("is_covered") == "false"
    expect answer.json_at("missing.characters") == `["U+00FC","U+00DF","U+00E4"]`

    no_style = recommend(request(["el"], styles: ["italic"]))
    expect no_style.json_at("fallback") == "[]" and no_style.json_at("is_covered") == "false"
  })
}

test "a recommendation shows which family sets each run of a sample" {
  with_server(() => {
    stock_catalog()
    body = request(samples: [sample("thé α!ж", language: "fr")], styles: ["regular", "bold"])
    answer = recommend(body)
    expect answer.json_at("samples.0.lines.0")
      == [
        `[{"family":"alder","text":"thé "}`,
        `{"family":"birch","text":"α"}`,
        `{"family":"alder","text":"!"}`,
        `{"family":null,"text":"ж"}]`,
      ].join(",")
    expect answer.json_at("samples.0.respellings.0.drawn_as") == `["U+0065","U+0301"]`
    expect answer.json_at("missing.characters") == `["U+0436"]`
  })
}

test "a language's consonants in one family and its vowel signs in another don't cover it" {
  with_server(() => {
    put_language("hi", ["क", "म", "\u{93f}"])
    put_characters("alder", "कम")
    put_characters("birch", "\u{93f}")
    answer = recommend(request(["hi"]))
    expect answer.json_at("is_covered") == "false" and answer.text_at("search") == "shortest"
    expect answer.json_at("fallback") == `["alder"]`
    expect answer.json_at("missing") == `{"letters":[["U+093F"]],"characters":["U+093F"]}`
  })
}

test "a list takes one more family, to have all of a language with lone marks in one" {
  with_server(() => {
    put_language("hi", ["क", "म", "\u{93f}"])
    put_language("en", ["a", "b"])
    put_language("el", ["α"])
    put_characters("alder", "abकम")
    put_characters("birch", "α\u{93f}")
    put_characters("cedar", "कम\u{93f}")
    answer = recommend(request(["en", "el", "hi"]))
    expect answer.json_at("fallback") == `["alder","cedar","birch"]`
    expect answer.json_at("is_covered") == "true" and answer.text_at("search") == "shortest"
    expect answer.json_at("languages.2")
      == `{"tag":"hi","is_covered":true,"family":"cedar","drawn_by":["cedar"],"supported_by":["cedar"],"nearest":null}`

    report = check_family("cedar", request(["hi"]))
    expect report.json_at("is_covered") == "true"
  })
}

test "a style that lacks one lone mark leaves all of the language's lone marks undrawn" {
  with_server(() => {
    put_language("hi", ["क", "\u{93f}", "\u{902}"])
    put_characters("alder", "क\u{93f}\u{902}")
    put_characters("alder", "क\u{93f}", style: "bold")
    answer = recommend(request(["hi"], styles: ["regular", "bold"]))
    expect answer.json_at("fallback") == `["alder"]`
    expect answer.json_at("is_covered") == "false" and answer.text_at("search") == "shortest"
    expect answer.json_at("missing")
      == `{"letters":[["U+093F"],["U+0902"]],"characters":["U+0902"]}`
    expect recommend(request(["hi"])).json_at("is_covered") == "true"
  })
}

test "with too little room, the list goes for languages and not for letters" {
  with_server(() => {
    put_language("fr", ["a", "é"])
    put_language("de", ["a", "ä"])
    put_language("zh", ["\u{4e00}", "\u{4e01}", "\u{4e02}", "\u{4e03}", "\u{4e04}"])
    put_characters("alder", "aéä")
    put_font("birch", "regular", `{"characters":["U+4E00-4E04"]}`)
    answer = recommend(request(["fr", "de", "zh"]), max_families: 1)
    expect answer.json_at("fallback") == `["alder"]` and answer.text_at("search") == "over_limit"
    expect [0, 1, 2].map(at => answer.json_at("languages.{at}.is_covered"))
      == ["true", "true", "false"]
    expect answer.json_at("missing.characters") == `["U+4E00","U+4E01","U+4E02","U+4E03","U+4E04"]`
  })
}

// Alder has English and Greek, Birch has English, and Cedar has neither.
fn stock_brand_faces() {
  put_language("en", ["a", "b"])
  put_language("el", ["α"])
  put_characters("alder", "abα")
  put_characters("birch", "ab")
  put_characters("cedar", "z")
}

test "a reply is as if the excluded families weren't in the catalog" {
  with_server(() => {
    stock_brand_faces()
    answer = recommend(request(["en", "el"], exclude: ["Alder"]))
    expect answer.json_at("fallback") == `["birch"]` and answer.text_at("search") == "shortest"
    expect answer.json_at("covering_families") == "[]"
    expect answer.json_at("languages.1.family") == "null"
    expect answer.json_at("languages.1.nearest") == "null"

    expect admin().delete("/families/alder/fonts/regular").status() == 204
    expect recommend(request(["en", "el"])).body == answer.body
  })
}

test "up to 100 known families may be excluded, once each, whatever their styles" {
  with_server(() => {
    stock_brand_faces()
    for name in numbered("f", 101) { put_characters(name, "ab", style: "italic") }

    expect recommend(request(["en", "el"], exclude: numbered("f", 100))).status() == 200
    expect recommend(request(["en", "el"], exclude: numbered("f", 101))).status() == 400
    expect recommend(request(["en", "el"], exclude: ["birch", "BIRCH"])).status() == 400
    expect recommend(request(["en", "el"], exclude: ["birch", "oak"])).status() == 422

    misspelled = request(["en"], exclude: ["birch"]).replace("exclude", "excluded")
    expect recommend(misspelled).status() == 400
  })
}

test "leads begin the list in their order, even if they draw nothing, and count toward its limit" {
  with_server(() => {
    stock_brand_faces()
    answer = recommend(request(["en", "el"], lead: ["Birch"]))
    expect answer.json_at("fallback") == `["birch","alder"]`
      and answer.text_at("search") == "shortest"
    expect answer.json_at("covering_families") == `["alder"]`
    expect [0, 1].map(at => answer.text_at("languages.{at}.family")) == ["birch", "alder"]

    expect recommend(request(["en", "el"], lead: ["cedar", "birch"])).json_at("fallback")
      == `["cedar","birch","alder"]`

    full = recommend(request(["en", "el"], lead: ["birch"]), max_families: 1)
    expect full.json_at("fallback") == `["birch"]` and full.text_at("search") == "over_limit"
    expect full.json_at("languages.1.nearest") == nearest_json("alder", lacking: [])

    enough = recommend(request(["en", "el"], lead: ["alder", "birch"]), max_families: 2)
    expect enough.json_at("fallback") == `["alder","birch"]`
      and enough.text_at("search") == "shortest"
  })
}

test "a lead has to be known, not excluded, in every style, within the limit and named once" {
  with_server(() => {
    stock_brand_faces()
    put_characters("elm", "ab", style: "italic")
    tags: List<Text> = ["en", "el"]
    in_bold = request(tags, styles: ["regular", "bold"], lead: ["birch"])
    for (reply, code) in [
      (recommend(request(tags, lead: ["oak"])), "unknown_family"),
      (recommend(request(tags, lead: ["birch"], exclude: ["BIRCH"])), "lead_excluded"),
      (recommend(in_bold), "lead_lacks_style"),
      (recommend(request(tags, lead: ["elm"])), "lead_lacks_style"),
      (recommend(request(tags, lead: ["birch", "cedar"]), max_families: 1), "too_many_leads"),
      (recommend(request(tags, lead: numbered("f", 101)), max_families: 12), "too_many_leads"),
    ] {
      expect reply.status() == 422 and reply.text_at("code") == code
    }

    expect recommend(request(tags, lead: ["birch", "Birch"])).status() == 400
    expect check_family("birch", in_bold).status() == 400
  })
}

// Alder and Birch have the letters of xx between them, and Cedar has both.
fn stock_a_split_language() {
  put_language("en", ["a", "b"])
  put_language("el", ["α", "β"])
  put_language("xx", ["a", "α"])
  put_characters("alder", "ab")
  put_characters("birch", "αβ")
  put_characters("cedar", "aα")
}

test "a list takes one more family, to keep each language whole" {
  with_server(() => {
    stock_a_split_language()
    tags: List<Text> = ["en", "el", "xx"]
    split = recommend(request(tags))
    expect split.json_at("fallback") == `["alder","birch"]`
      and split.json_at("is_covered") == "true"
    expect split.json_at("languages.2.family") == "null"
    expect split.json_at("languages.2.drawn_by") == `["alder","birch"]`
    expect split.json_at("languages.2.nearest") == nearest_json("cedar", lacking: [])
    expect recommend(request(tags, keep_whole: false)).body == split.body

    whole = recommend(request(tags, keep_whole: true))
    expect whole.json_at("fallback") == `["alder","birch","cedar"]`
    expect whole.json_at("is_covered") == "true" and whole.text_at("search") == "shortest"
    expect whole.text_at("languages.2.family") == "cedar"
    expect whole.json_at("languages.2.drawn_by") == `["cedar"]`

    short = recommend(request(tags, keep_whole: true), max_families: 2)
    expect short.json_at("is_covered") == "false" and short.text_at("search") == "over_limit"
  })
}

test "a whole language that no family supports adds nothing, though a sample's letters do" {
  with_server(() => {
    stock_a_split_language()
    tags: List<Text> = ["en", "el", "xx"]
    answer = recommend(request(tags, exclude: ["cedar"], keep_whole: true))
    expect answer.json_at("fallback") == `["alder","birch"]`
    expect answer.json_at("is_covered") == "false" and answer.text_at("search") == "shortest"
    expect answer.json_at("missing") == `{"letters":[["U+0061"],["U+03B1"]],"characters":[]}`
    expect answer.json_at("languages.2.drawn_by") == "[]"
    expect answer.json_at("languages.2.nearest") == nearest_json("alder", lacking: ["U+03B1"])

    led = recommend(request(tags, lead: ["birch"], exclude: ["cedar"], keep_whole: true))
    expect led.json_at("fallback") == `["birch","alder"]`
    expect led.json_at("languages.2.nearest") == nearest_json("birch", lacking: ["U+0061"])

    alone = recommend(request(["xx"], exclude: ["cedar"], keep_whole: true))
    expect alone.json_at("fallback") == "[]"
      and alone.text_at("languages.0.nearest.family") == "alder"

    alpha = sample("α", language: "xx")
    sampled = recommend(request(["xx"], [alpha], exclude: ["cedar"], keep_whole: true))
    expect sampled.json_at("fallback") == `["birch"]`
    expect sampled.json_at("samples.0.is_covered") == "true"
    expect sampled.json_at("languages.0.is_covered") == "false"
  })
}

// Both list the same five letters, and only French has equivalents.
fn stock_french_and_italian() {
  put_language("it", ["a", "b", "c", "é", "è"])
  put_language("fr", ["a", "b", "c", "é", "è"], [["é", "e\u{301}"], ["è", "e\u{300}"]])
}

test "a letter counts once, though languages and samples give it different equivalents" {
  with_server(() => {
    stock_french_and_italian()
    put_characters("alder", "abc")
    put_characters("birch", "éè")
    for answer in [
      recommend(request(["fr", "it"]), max_families: 1),
      recommend(request(["fr"], [sample("éè")]), max_families: 1),
    ] {
      expect answer.json_at("fallback") == `["alder"]` and answer.text_at("search") == "over_limit"
      expect answer.json_at("missing.characters") == `["U+00E9","U+00E8"]`
    }

    expect recommend(request(["fr", "it"]), max_families: 2).json_at("fallback")
      == `["alder","birch"]`
  })
}

test "whether a letter is drawn for a language still goes by that language's equivalents" {
  with_server(() => {
    stock_french_and_italian()
    put_font(
      "cedar",
      "regular",
      """
        \{"characters":["U+0061-0063","U+0065","U+0300-0301"],
          "attachments":[\{"bases":["U+0065"],"marks":["U+0300-0301"]}]}
        """,
    )
    answer = recommend(request(["fr", "it"]))
    expect answer.json_at("fallback") == `["cedar"]`
    expect [0, 1].map(at => answer.json_at("languages.{at}.is_covered")) == ["true", "false"]
    expect answer.json_at("missing.letters") == `[["U+00E9"],["U+00E8"]]`

    // A family that only draws them for Italian adds no letter to the count, but is still of use.
    put_characters("alder", "a")
    put_characters("birch", "é")
    put_characters("damson", "è")
    led = recommend(request(["fr", "it"], lead: ["cedar"]), max_families: 2)
    expect led.json_at("fallback") == `["cedar","birch"]` and led.text_at("search") == "over_limit"
  })
}

test "a symbol in a sample doesn't cost a language" {
  with_server(() => {
    tags: List<Text> = ["pl", "cs", "hu", "ro", "tr", "lt"]
    for at, own in "łřőșğė".char_list() { put_language(tags[at], ["{own}"]) }
    put_characters("alder", "łřőș")
    put_characters("birch", "łřğ")
    put_characters("cedar", "őșė")
    put_characters("dings", "★")

    two = recommend(request(tags, [sample("★")]), max_families: 2)
    expect two.json_at("fallback") == `["birch","cedar"]` and two.text_at("search") == "over_limit"
    for at in 0..tags.size { expect two.json_at("languages.{at}.is_covered") == "true" }
    expect two.json_at("missing") == `{"letters":[["U+2605"]],"characters":["U+2605"]}`

    three = recommend(request(tags, [sample("★")]), max_families: 3)
    expect three.json_at("fallback") == `["birch","cedar","dings"]`
    expect three.text_at("search") == "shortest" and three.json_at("is_covered") == "true"
  })
}

// Alder has Greek and half of French, Birch has the other half, and Cedar has all of French.
fn stock_french_in_halves() {
  put_language("fr", ["a", "é"])
  put_language("el", ["α", "β"])
  put_characters("alder", "aαβ")
  put_characters("birch", "é")
  put_characters("cedar", "aé")
}

test "a language isn't split if a list that's as short gives each a family" {
  with_server(() => {
    stock_french_in_halves()
    put_language("xx", ["z"])
    for (answer, lacking) in [
      (recommend(request(["fr", "el"])), "[]"),
      (recommend(request(["fr", "el", "xx"])), `["U+007A"]`),
    ] {
      expect answer.json_at("fallback") == `["alder","cedar"]`
        and answer.text_at("search") == "shortest"
      expect [0, 1].map(at => answer.text_at("languages.{at}.family")) == ["cedar", "alder"]
      expect answer.json_at("missing.characters") == lacking
    }
  })
}

test "a list never gets longer, or takes an excluded family, just to give a language a family" {
  with_server(() => {
    stock_french_in_halves()
    for (body, list) in [
      (request(["fr", "el"], lead: ["birch"]), `["birch","alder"]`),
      (request(["fr", "el"], exclude: ["cedar"]), `["alder","birch"]`),
    ] {
      answer = recommend(body)
      expect answer.json_at("fallback") == list and answer.text_at("search") == "shortest"
      expect answer.json_at("is_covered") == "true"
        and answer.json_at("languages.0.family") == "null"
    }
  })
}

test "a word in a sample doesn't choose among lists that are as short" {
  with_server(() => {
    stock_french_in_halves()
    expect recommend(request(["el"], [sample("aé", language: "fr")])).json_at("fallback")
      == `["alder","birch"]`
  })
}

// Alder has English and Greek, and Birch has English and Vietnamese.
fn stock_vietnamese() {
  put_language("en", ["a", "n"])
  put_language("el", ["α"])
  put_language("vi", ["a", "n", "ệ"])
  put_characters("alder", "anα ")
  put_characters("birch", "anệ ")
}

test "a language is set wholly in the first listed family that supports it" {
  with_server(() => {
    stock_vietnamese()
    answer = recommend(request(["en", "el", "vi"]))
    expect answer.json_at("fallback") == `["alder","birch"]`
    expect [0, 1, 2].map(at => answer.text_at("languages.{at}.family"))
      == ["alder", "alder", "birch"]
    expect answer.json_at("languages.2.drawn_by") == `["birch"]`
    expect [0, 1, 2].all(at => answer.json_at("languages.{at}.nearest") == "null")
  })
}

test "a word goes whole to the first family that draws it, or else letter by letter" {
  with_server(() => {
    stock_vietnamese()
    tags: List<Text> = ["en", "el", "vi"]
    expect recommend(request(tags, [sample("an nệ")])).json_at("samples.0.lines")
      == one_line([("an ", "alder"), ("nệ", "birch")])
    expect recommend(request(tags, [sample("αệ")])).json_at("samples.0.lines")
      == one_line([("α", "alder"), ("ệ", "birch")])
  })
}

test "a sign or a space isn't part of a word" {
  with_server(() => {
    put_characters("alder", "Acme ")
    put_characters("birch", "Acme ®é")
    led = recommend(request(samples: [sample("Acme® mé")], lead: ["alder"]))
    expect led.json_at("samples.0.lines")
      == one_line([("Acme", "alder"), ("®", "birch"), (" ", "alder"), ("mé", "birch")])

    unled = recommend(request(samples: [sample("Acme® mé")]))
    expect unled.json_at("fallback") == `["birch"]`
    expect unled.json_at("samples.0.lines") == one_line([("Acme® mé", "birch")])
  })
}

test "a letter is respelled once for each family that sets it" {
  with_server(() => {
    put_language("fr", ["é", "ç", "œ"], [["é", "e\u{301}"]])
    attached = `"attachments":[{"bases":["U+0065"],"marks":["U+0301"]}]}`
    put_font("alder", "regular", `{"characters":["U+0065","U+0301","U+00E7","U+0020"],` + attached)
    put_font("birch", "regular", `{"characters":["U+0065","U+0301","U+0153"],` + attached)

    answer = recommend(request(samples: [sample("çé œé çé", language: "fr")]))
    expect answer.json_at("fallback") == `["alder","birch"]`
    expect answer.json_at("samples.0.lines")
      == one_line([("çé ", "alder"), ("œé", "birch"), (" çé", "alder")])

    rest = `"style":"regular","written":["U+00E9"],"drawn_as":["U+0065","U+0301"]}`
    expect answer.json_at("samples.0.respellings")
      == `[{"family":"alder",` + rest + `,{"family":"birch",` + rest + "]"
  })
}

test "a sample first tries the family that supports its language, requested or not" {
  with_server(() => {
    stock_vietnamese()
    tags: List<Text> = ["en", "el", "vi"]
    for count in [3, 2] {
      answer = recommend(request(tags[..count], [sample("an nệ", language: "vi")]))
      expect answer.json_at("fallback") == `["alder","birch"]`
      expect answer.json_at("samples.0.lines") == one_line([("an nệ", "birch")])
    }

    expect recommend(request(tags, [sample("aα αệa", language: "vi")])).json_at("samples.0.lines")
      == one_line([("aα", "alder"), (" ", "birch"), ("α", "alder"), ("ệa", "birch")])

    // No family joins the list just to support it.
    expect recommend(request(["el"], [sample("an", language: "vi")])).json_at("fallback")
      == `["alder"]`
  })
}

test "Hindi's consonants stay in the family that has its vowel signs" {
  with_server(() => {
    put_language("en", ["a", "b"])
    put_language("hi", ["क", "म", "\u{93f}"])
    put_characters("alder", "abकम")
    put_characters("cedar", "कम\u{93f}")
    answer = recommend(request(["en", "hi"], [sample("कम", language: "hi")]))
    expect answer.json_at("fallback") == `["alder","cedar"]`
    expect answer.text_at("languages.1.family") == "cedar"
    expect answer.json_at("languages.1.drawn_by") == `["cedar"]`
    expect answer.json_at("samples.0.lines") == one_line([("कम", "cedar")])
  })
}

test "no kind of line break needs a glyph" {
  with_server(() => {
    put_font("birch", "regular", ascii_font)
    pasted = request(samples: [sample("Net\u{2028}wt\u{2029}Salt\rOil\r\nEgg")])
    report = check_family("birch", pasted)
    expect report.json_at("is_covered") == "true"
    expect report.json_at("missing") == lacks_just([])

    answer = recommend(pasted)
    expect answer.json_at("is_covered") == "true"
    expect answer.json_at("samples.0.lines") == lines_json([
      [("Net", "birch")],
      [("wt", "birch")],
      [("Salt", "birch")],
      [("Oil", "birch")],
      [("Egg", "birch")],
    ])

    spaced = recommend(request(samples: [sample("a\r\r\nb\u{b}c\u{85}")]))
    expect spaced.json_at("samples.0.lines")
      == lines_json([[("a", "birch")], [], [("b", "birch")], [("c", "birch")]])
  })
}

test "a mark that begins a line isn't attached to the line before" {
  with_server(() => {
    put_font("birch", "regular", ascii_font)
    expect check_family("birch", request(samples: [sample("a\u{2028}\u{301}")])).json_at("missing")
      == lacks_just(["U+0301"])
  })
}

test "a soft hyphen between a letter and its mark doesn't part them" {
  with_server(() => {
    put_font("alder", "regular", ascii_font)
    put_font("birch", "regular", `{"characters":["U+00AD","U+0301"]}`)
    pasted = request(samples: [sample("e\u{ad}\u{301}")])
    expect recommend(pasted).json_at("is_covered") == "false"

    put_font("cedar", "regular", `{"characters":["U+0065","U+00AD","U+0301"]}`)
    expect check_family("cedar", pasted).json_at("missing")
      == `{"characters":[],"attachments":[{"base":"U+0065","mark":"U+0301"}]}`
  })
}

test "a check needs no invisible character of a sample, but it needs a joiner" {
  with_server(() => {
    put_characters("alder", "ab")
    for unseen in invisible_characters {
      report = check_family("alder", request(samples: [sample("a{unseen}b")]))
      expect report.json_at("is_covered") == "true" and report.json_at("missing") == lacks_just([])
    }

    joined = check_family("alder", request(samples: [sample("a\u{200d}b")]))
    expect joined.json_at("is_covered") == "false"
      and joined.json_at("missing") == lacks_just(["U+200D"])
    expect check_family("alder", request(samples: [sample("\u{200f}c\u{2069}")])).json_at("missing")
      == lacks_just(["U+0063"])
  })
}

test "no family is listed for its invisible characters" {
  with_server(() => {
    put_characters("alder", "\u{645}\u{6cc}\u{634}")
    put_characters("birch", "\u{200c}\u{200f}")
    text = "\u{200f}\u{645}\u{6cc}\u{200c}\u{634}"
    answer = recommend(request(samples: [sample(text)]))
    expect answer.json_at("fallback") == `["alder"]`
      and answer.json_at("covering_families") == `["alder"]`
    expect answer.json_at("is_covered") == "true" and answer.text_at("search") == "shortest"
    expect answer.json_at("samples.0.lines") == one_line([(text, "alder")])
  })
}

test "the typeface doesn't change at a soft hyphen, though it may at an apostrophe" {
  with_server(() => {
    put_characters("alder", "ab' ")
    put_characters("birch", "ab'é")
    hyphenated = recommend(request(samples: [sample("ab\u{ad}é ab")], lead: ["alder"]))
    expect hyphenated.json_at("samples.0.lines")
      == one_line([("ab\u{ad}é", "birch"), (" ab", "alder")])

    elided = recommend(request(samples: [sample("ab'é ab")], lead: ["alder"]))
    expect elided.json_at("samples.0.lines")
      == one_line([("ab'", "alder"), ("é", "birch"), (" ab", "alder")])
  })
}

fn stock_a_and_alpha() {
  put_characters("alder", "a ")
  put_characters("birch", "α")
}

test "an invisible character is in the run of the one before it, even a run with no family" {
  with_server(() => {
    stock_a_and_alpha()
    answer = recommend(request(samples: [sample("a \u{2066}α\u{2069} z\u{200c}")]))
    expect answer.json_at("fallback") == `["alder","birch"]`
      and answer.json_at("is_covered") == "false"
    expect answer.json_at("missing") == `{"letters":[["U+007A"]],"characters":["U+007A"]}`
    expect answer.json_at("samples.0.lines") == one_line([
      ("a \u{2066}", "alder"),
      ("α\u{2069}", "birch"),
      (" ", "alder"),
      ("z\u{200c}", none),
    ])
  })
}

test "a line's opening invisible characters go with its first letter, or the first family tried" {
  with_server(() => {
    stock_a_and_alpha()
    given = sample("α\n\u{200f}\n\u{200f}α")
    answer = recommend(request(samples: [given]))
    expect answer.json_at("fallback") == `["birch"]` and answer.json_at("is_covered") == "true"
    expect answer.json_at("samples.0.lines")
      == lines_json([[("α", "birch")], [("\u{200f}", "birch")], [("\u{200f}α", "birch")]])

    led = recommend(request(samples: [given], lead: ["alder"]))
    expect led.json_at("fallback") == `["alder","birch"]`
    expect led.json_at("samples.0.lines")
      == lines_json([[("α", "birch")], [("\u{200f}", "alder")], [("\u{200f}α", "birch")]])
  })
}

test "a letter before a non-joiner keeps its equivalents, and is respelled without it" {
  with_server(() => {
    put_language("fr", ["é"], [["é", "e\u{301}"]])
    put_font("alder", "regular", accented_font.replace(`"U+0020-007E"`, `"U+0065","U+0074"`))
    answer = recommend(request(samples: [sample("é\u{200c}t", language: "fr")]))
    expect answer.json_at("is_covered") == "true"
    expect answer.json_at("samples.0.lines") == one_line([("é\u{200c}t", "alder")])
    expect answer.json_at("samples.0.respellings")
      == `[{"family":"alder","style":"regular","written":["U+00E9"],"drawn_as":["U+0065","U+0301"]}]`
  })
}

test "a language's own letter needs its invisible character" {
  with_server(() => {
    put_language("xx", ["a", "b\u{200c}"])
    put_characters("alder", "ab")
    report = check_family("alder", request(["xx"]))
    expect report.json_at("is_covered") == "false"
      and report.json_at("missing") == lacks_just(["U+200C"])
    expect suggest("alder").json_at("suggestions")
      == `[{"characters":["U+200C"],"completes":["xx"]}]`

    body = request(samples: [sample("b\u{200c}", language: "xx")])
    expect check_family("alder", body).json_at("is_covered") == "true"
  })
}

test "a recorded equivalent needs its invisible character, even for a sample's letter" {
  with_server(() => {
    put_language("xx", ["x"], [["x", "b\u{200c}"]])
    put_characters("alder", "b")
    put_characters("birch", "b\u{200c}")
    answer = recommend(request(samples: [sample("x", language: "xx")]))
    expect answer.json_at("covering_families") == `["birch"]`
    expect answer.json_at("samples.0.respellings.0.drawn_as") == `["U+0062","U+200C"]`
  })
}

test "a font that has a character and its variation selector draws them, with no attachment" {
  with_server(() => {
    put_characters("alder", "\u{2764}\u{fe0f}")
    put_characters("birch", "\u{2764}")
    put_characters("cedar", "\u{fe0f}")
    heart = request(samples: [sample("\u{2764}\u{fe0f}")])
    expect check_family("alder", heart).json_at("is_covered") == "true"
    expect check_family("birch", heart).json_at("missing") == lacks_just(["U+FE0F"])

    answer = recommend(heart)
    expect answer.json_at("is_covered") == "true"
    expect answer.json_at("samples.0.lines") == one_line([("\u{2764}\u{fe0f}", "alder")])

    expect admin().delete("/families/alder/fonts/regular").status() == 204
    parted = recommend(heart)
    expect parted.json_at("is_covered") == "false" and parted.json_at("fallback") == "[]"

    // A font may still record the pair as an attachment.
    put_font("oak", "regular", accented_font.replace("U+0301", "U+FE0F"))
  })
}

test "a designer sees what to draw, and drawing it completes the language" {
  with_server(() => {
    stock_catalog()
    dee = add_account("dee", "designer")
    path = "/families/alder/suggestions?style=regular&style=bold"
    advice = dee.get("{path}&max_characters=3")
    expect advice.json_at("supported") == `["fr"]` and advice.text_at("unsupported.0.tag") == "el"
    expect advice.int_at("suggestions.size") == 2
    expect advice.json_at("suggestions.1")
      == `{"characters":["U+00FC","U+00DF","U+00E4"],"completes":["de"]}`
    expect dee.get("{path}&limit=1").json_at("suggestions.0.completes") == `["de","el"]`

    put_font("alder", "bold", accented_font.replace(`007E"`, `007E","U+00FC","U+00DF","U+00E4"`))
    expect dee.get(path).json_at("supported") == `["de","fr"]`

    expect dee.get("/families/alder/suggestions").status() == 400
    expect dee.get("/families/oak/suggestions?style=bold").status() == 404
  })
}

test "the first suggestion is the set that completes the most languages, and the reply says so" {
  with_server(() => {
    put_language("xa", ["ñ", "é"])
    put_language("xb", ["ä", "ö"])
    put_language("xc", ["ö", "ü"])
    put_font("birch", "regular", ascii_font)
    path = "/families/birch/suggestions?style=regular"
    three = admin().get("{path}&max_characters=3")
    expect three.json_at("suggestions.0")
      == `{"characters":["U+00E4","U+00F6","U+00FC"],"completes":["xb","xc"]}`
    expect three.text_at("search") == "best"

    one = admin().get("{path}&max_characters=1")
    expect one.json_at("suggestions") == "[]" and one.text_at("search") == "best"
  })
}

// Lingala needs U+0301 on U+025B. Alder's regular has both, and attaches the mark to `base` alone.
fn stock_lingala(base: Str, bold: Str) {
  put_language("ln", ["a", "\u{25b}", "\u{25b}\u{301}"])
  put_font("alder", "regular", accenting(base))
  put_font("alder", "bold", bold)
}

fn accenting(base: Str) -> Text {
  """
    \{"characters":["U+0061","U+025B","U+0301"],
      "attachments":[\{"bases":["{base}"],"marks":["U+0301"]}]}
    """
}

test "drawing a mark in bold doesn't attach it in regular" {
  with_server(() => {
    stock_lingala("U+0061", bold: `{"characters":["U+0061","U+025B"]}`)
    advice = suggest("alder", ["regular", "bold"])
    expect advice.json_at("suggestions") == "[]"
    expect advice.text_at("unsupported.0.tag") == "ln"
    expect advice.json_at("unsupported.0.missing")
      == `{"characters":["U+0301"],"attachments":[{"base":"U+025B","mark":"U+0301"}]}`
  })
}

test "a base that's drawn in bold, or in a whole new style, doesn't attach its mark in regular" {
  with_server(() => {
    stock_lingala("U+0061", bold: `{"characters":["U+0061","U+0301"]}`)
    for other in ["bold", "italic"] {
      expect suggest("alder", ["regular", other]).json_at("suggestions") == "[]"
    }
  })
}

test "a mark completes a language if the styles that have it already attach it" {
  with_server(() => {
    stock_lingala("U+025B", bold: `{"characters":["U+0061","U+025B"]}`)
    expect suggest("alder", ["regular", "bold"]).json_at("suggestions")
      == `[{"characters":["U+0301"],"completes":["ln"]}]`

    put_font("alder", "bold", accenting("U+025B"))
    body = request(["ln"], styles: ["regular", "bold"])
    expect check_family("alder", body).json_at("is_covered") == "true"
  })
}

test "a character isn't suggested for a language that it doesn't complete" {
  with_server(() => {
    put_language("ee", ["\u{256}", "\u{14b}", "\u{25b}\u{301}"])
    put_language("wo", ["a", "\u{14b}"])
    put_font("cedar", "regular", `{"characters":["U+0061","U+025B","U+0301"]}`)
    expect suggest("cedar").json_at("suggestions")
      == `[{"characters":["U+014B"],"completes":["wo"]}]`
  })
}

test "a suggestion's characters go by its languages in order of tag, as a check's would" {
  with_server(() => {
    put_language("sv", ["a", "å", "ä", "ö"])
    put_language("de", ["a", "ä", "ö", "ü", "ß"])
    put_language("fi", ["a", "ä", "ö"])
    put_font("birch", "regular", ascii_font)
    advice = suggest("birch")
    expect advice.json_at("suggestions")
      == [
        `[{"characters":["U+00E4","U+00F6","U+00FC","U+00DF","U+00E5"],"completes":["de","fi","sv"]}`,
        `{"characters":["U+00E4","U+00F6","U+00E5"],"completes":["fi","sv"]}`,
        `{"characters":["U+00E4","U+00F6","U+00FC","U+00DF"],"completes":["de","fi"]}`,
        `{"characters":["U+00E4","U+00F6"],"completes":["fi"]}]`,
      ].join(",")

    body = request(["de", "fi", "sv"])
    expect check_family("birch", body).json_at("missing.characters")
      == advice.json_at("suggestions.0.characters")
  })
}

test "a character first appears in the equivalents of a letter that's already drawn" {
  with_server(() => {
    put_language("xx", ["a", "ŋ", "ɖɛ"], [["ɛ", "a", "ɖ"]])
    put_font("birch", "regular", ascii_font)
    expect suggest("birch").json_at("suggestions")
      == `[{"characters":["U+025B","U+0256","U+014B"],"completes":["xx"]}]`
  })
}

const one_place_left: Sql = """
  insert into language (tag, definition)
  select 'x' || n, '\{"name":"X","letters":["a"]}' from generate_series(1, 1999) n
  """

test "when several specialists want the catalog's last place at once, one gets it" {
  with_rows([one_place_left], () => {
    specialists = ["sam", "sue", "sid"].map(name => add_account(name, "specialist"))
    statuses = tasks.map_index(3, at => specialists[at].put("/languages/new{at}", french).status())
    expect statuses.sorted() == [204, 409, 409]
    expect admin().put("/languages/x1", french).status() == 204
  })
}

test "a check sees a font as it was before a replacement or after it, and never a mixture" {
  with_server(() => {
    stock_catalog()
    body = request(["fr"], styles: ["bold"])
    replies = tasks.map_index(4, at => match at {
      0 => admin().put("/families/alder/fonts/bold", `{"characters":["U+0061","U+00E9"]}`)
      1 => admin().put("/families/alder/fonts/bold", accented_font)
      else => check_family("alder", body)
    })

    expect replies[..2].all(reply => reply.status() == 204)
    expect replies[2..].all(reply => reply.json_at("is_covered") == "true")
  })
}

test "an upload whose reply was lost can be sent again" {
  with_server(() => {
    _ = simulate(
      only: [:lost_reply],
      () => admin().put("/families/alder/fonts/bold", accented_font),
    )
    put_font("alder", "bold", accented_font)
    expect admin().get("/families").json_at("items") == `[{"family":"alder","styles":["bold"]}]`
  })
}

const damaged_rows: List<Sql> = [
  `insert into font (family, style, glyphs) values ('oak', 'bold', '{"characters":["?"]}')`,
  `insert into language (tag, definition) values ('xx', '{"name":"X","letters":[]}')`,
]

test "a stored font or language that can't be read fails a question, until it's recorded again" {
  sim.allow_panics(2)  // One for each row, which ends just that request.
  with_rows(damaged_rows, () => {
    body = request(["xx"], styles: ["bold"])
    expect recommend(body).status() == 500
    put_language("xx", ["a"])
    expect recommend(body).status() == 500
    put_font("oak", "bold", ascii_font)
    expect recommend(body).json_at("is_covered") == "true"
  })
}

test "while the database is down nobody gets an answer, or is told that their token is wrong" {
  with_server(() => {
    stock_catalog()
    (ann, body) = (add_account("ann", "customer"), request(["de"]))
    set_peer("sql", :down)
    for client in [ann, admin()] {
      expect client.post("/recommendations", body).status() == 503
      expect client.post("/families/alder/check", body).status() == 503
    }

    set_peer("sql", :ok)
    expect becomes_true(1m, () => ann.post("/recommendations", body).status() == 200)
  })
}
