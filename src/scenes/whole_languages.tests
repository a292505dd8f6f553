// Setting a language in one family, with `keep_whole` and without it.
import server/scenarios
import ../main { with_server }
import ./helpers { nearest_json, put_characters, put_language, recommend, request, sample }

with scenarios

// Alder and Birch have the letters of xx between them, and Cedar has both.
fn stock_a_split_language() {
  put_language("en", ["a", "b"])
  put_language("el", ["α", "β"])
  put_language("xx", ["a", "α"])
  put_characters("alder", "ab")
  put_characters("birch", "αβ")
  put_characters("cedar", "aα")
}

// Alder has Greek and half of French, Birch has the other half, and Cedar has all of French.
fn stock_french_in_halves() {
  put_language("fr", ["a", "é"])
  put_language("el", ["α", "β"])
  put_characters("alder", "aαβ")
  put_characters("birch", "é")
  put_characters("cedar", "aé")
}

test "a list takes one more family, to keep each language whole" {
  with_server(() => {
    stock_a_split_language()
    tags: List<Text> = ["en", "el", "xx"]
    split = recommend(request(tags))
    expect split.json_at("fallback") == `["alder","birch"]`
      and split.json_at("is_covered") == "true"
    expect split.json_at("languages.2.family") == "null"
    expect split.json_at("languages.2.drawn_by") == `["alder","birch"]`
    expect split.json_at("languages.2.nearest") == nearest_json("cedar", lacking: [])
    expect recommend(request(tags, keep_whole: false)).body == split.body

    whole = recommend(request(tags, keep_whole: true))
    expect whole.json_at("fallback") == `["alder","birch","cedar"]`
    expect whole.json_at("is_covered") == "true" and whole.text_at("search") == "shortest"
    expect whole.text_at("languages.2.family") == "cedar"
    expect whole.json_at("languages.2.drawn_by") == `["cedar"]`

    short = recommend(request(tags, keep_whole: true), max_families: 2)
    expect short.json_at("is_covered") == "false" and short.text_at("search") == "over_limit"
  })
}

test "a whole language that no family supports adds nothing, though a sample's letters do" {
  with_server(() => {
    stock_a_split_language()
    tags: List<Text> = ["en", "el", "xx"]
    answer = recommend(request(tags, exclude: ["cedar"], keep_whole: true))
    expect answer.json_at("fallback") == `["alder","birch"]`
    expect answer.json_at("is_covered") == "false" and answer.text_at("search") == "shortest"
    expect answer.json_at("missing") == `{"letters":[["U+0061"],["U+03B1"]],"characters":[]}`
    expect answer.json_at("languages.2.drawn_by") == "[]"
    expect answer.json_at("languages.2.nearest") == nearest_json("alder", lacking: ["U+03B1"])

    led = recommend(request(tags, lead: ["birch"], exclude: ["cedar"], keep_whole: true))
    expect led.json_at("fallback") == `["birch","alder"]`
    expect led.json_at("languages.2.nearest") == nearest_json("birch", lacking: ["U+0061"])

    alone = recommend(request(["xx"], exclude: ["cedar"], keep_whole: true))
    expect alone.json_at("fallback") == "[]"
      and alone.text_at("languages.0.nearest.family") == "alder"

    alpha = sample("α", language: "xx")
    sampled = recommend(request(["xx"], [alpha], exclude: ["cedar"], keep_whole: true))
    expect sampled.json_at("fallback") == `["birch"]`
    expect sampled.json_at("samples.0.is_covered") == "true"
    expect sampled.json_at("languages.0.is_covered") == "false"
  })
}

test "a language isn't split if a list that's as short gives each a family" {
  with_server(() => {
    stock_french_in_halves()
    put_language("xx", ["z"])
    for (answer, lacking) in [
      (recommend(request(["fr", "el"])), "[]"),
      (recommend(request(["fr", "el", "xx"])), `["U+007A"]`),
    ] {
      expect answer.json_at("fallback") == `["alder","cedar"]`
        and answer.text_at("search") == "shortest"
      expect [0, 1].map(at => answer.text_at("languages.{at}.family")) == ["cedar", "alder"]
      expect answer.json_at("missing.characters") == lacking
    }
  })
}

test "a list only changes to give languages a family if it can give one to each that's supported" {
  with_server(() => {
    stock_french_in_halves()
    put_language("xx", ["é", "α"])
    body = request(["fr", "el", "xx"])
    expect recommend(body).json_at("fallback") == `["alder","cedar"]`

    put_characters("damson", "éα")
    answer = recommend(body)
    expect answer.json_at("fallback") == `["alder","birch"]`
    expect answer.text_at("search") == "shortest" and answer.json_at("is_covered") == "true"
    expect [0, 1, 2].map(at => answer.json_at("languages.{at}.family"))
      == ["null", `"alder"`, "null"]
    expect [0, 2].map(at => answer.text_at("languages.{at}.nearest.family")) == ["cedar", "damson"]
  })
}

test "a list never gets longer, or takes an excluded family, just to give a language a family" {
  with_server(() => {
    stock_french_in_halves()
    for (body, list) in [
      (request(["fr", "el"], lead: ["birch"]), `["birch","alder"]`),
      (request(["fr", "el"], exclude: ["cedar"]), `["alder","birch"]`),
    ] {
      answer = recommend(body)
      expect answer.json_at("fallback") == list and answer.text_at("search") == "shortest"
      expect answer.json_at("is_covered") == "true"
        and answer.json_at("languages.0.family") == "null"
    }
  })
}

test "a word in a sample doesn't choose among lists that are as short" {
  with_server(() => {
    stock_french_in_halves()
    expect recommend(request(["el"], [sample("aé", language: "fr")])).json_at("fallback")
      == `["alder","birch"]`
  })
}
