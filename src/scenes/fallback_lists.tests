// Which families are recommended, and what a best effort goes for.
import server/scenarios
import ../main { with_server }
import ./helpers {
  add_account, put_characters, put_font, put_language, recommend, request, sample, stock_catalog,
}

with scenarios

test "a recommendation lists the families that cover a request alone" {
  with_server(() => {
    stock_catalog()
    ann = add_account("ann", "customer")
    answer = ann.post("/recommendations", request(["de"]))
    expect answer.json_at("covering_families") == `["alder","cedar"]`
    expect answer.json_at("fallback") == `["alder"]` and answer.json_at("is_covered") == "true"
  })
}

test "families are combined when none is enough, up to the customer's limit" {
  with_server(() => {
    stock_catalog()
    body = request(["el", "fr"], styles: ["regular", "bold"])
    answer = recommend(body)
    expect answer.json_at("covering_families") == "[]"
    expect answer.json_at("fallback") == `["alder","birch"]`
    expect answer.json_at("is_covered") == "true" and answer.text_at("search") == "shortest"
    expect answer.json_at("languages.0")
      == `{"tag":"el","is_covered":true,"family":"birch","drawn_by":["birch"],"supported_by":["birch"],"nearest":null}`

    short = recommend(body, max_families: 1)
    expect short.json_at("is_covered") == "false" and short.text_at("search") == "over_limit"
    expect short.json_at("missing.characters") == `["U+03B1","U+03B2"]`
    expect recommend(body, max_families: 0).status() == 400
  })
}

test "letters that no family has in every style are reported, and the rest still covered" {
  with_server(() => {
    stock_catalog()
    answer = recommend(request(["de", "el"], styles: ["regular", "bold"]))
    expect answer.json_at("fallback") == `["birch","alder"]`
      and answer.json_at("is_covered") == "false"
    expect answer.json_at("missing.characters") == `["U+00FC","U+00DF","U+00E4"]`

    no_style = recommend(request(["el"], styles: ["italic"]))
    expect no_style.json_at("fallback") == "[]" and no_style.json_at("is_covered") == "false"
  })
}

test "with too little room, the list goes for languages and not for letters" {
  with_server(() => {
    put_language("fr", ["a", "é"])
    put_language("de", ["a", "ä"])
    put_language("zh", ["\u{4e00}", "\u{4e01}", "\u{4e02}", "\u{4e03}", "\u{4e04}"])
    put_characters("alder", "aéä")
    put_font("birch", "regular", `{"characters":["U+4E00-4E04"]}`)
    answer = recommend(request(["fr", "de", "zh"]), max_families: 1)
    expect answer.json_at("fallback") == `["alder"]` and answer.text_at("search") == "over_limit"
    expect [0, 1, 2].map(at => answer.json_at("languages.{at}.is_covered"))
      == ["true", "true", "false"]
    expect answer.json_at("missing.characters") == `["U+4E00","U+4E01","U+4E02","U+4E03","U+4E04"]`
  })
}

test "a symbol in a sample doesn't cost a language" {
  with_server(() => {
    tags: List<Text> = ["pl", "cs", "hu", "ro", "tr", "lt"]
    for at, own in "łřőșğė".char_list() { put_language(tags[at], ["{own}"]) }
    put_characters("alder", "łřőș")
    put_characters("birch", "łřğ")
    put_characters("cedar", "őșė")
    put_characters("dings", "★")

    two = recommend(request(tags, [sample("★")]), max_families: 2)
    expect two.json_at("fallback") == `["birch","cedar"]` and two.text_at("search") == "over_limit"
    for at in 0..tags.size { expect two.json_at("languages.{at}.is_covered") == "true" }
    expect two.json_at("missing") == `{"letters":[["U+2605"]],"characters":["U+2605"]}`

    three = recommend(request(tags, [sample("★")]), max_families: 3)
    expect three.json_at("fallback") == `["birch","cedar","dings"]`
    expect three.text_at("search") == "shortest" and three.json_at("is_covered") == "true"
  })
}

test "a best effort covers the most languages that it can, with or without a lead" {
  with_server(() => {
    tags: List<Text> = ["pl", "cs", "hu", "ro", "tr", "lt", "is"]
    for at, own in "łřőșğėþ".char_list() { put_language(tags[at], ["{own}"]) }
    put_characters("alder", "łřőș")
    put_characters("birch", "łřğ")
    put_characters("cedar", "őșė")
    put_characters("damson", "þ")

    answer = recommend(request(tags), max_families: 2)
    expect answer.json_at("fallback") == `["birch","cedar"]`
    expect answer.text_at("search") == "over_limit"
    expect answer.json_at("missing.characters") == `["U+00FE"]`

    led = recommend(request(tags, lead: ["damson"]), max_families: 2)
    expect led.json_at("fallback") == `["damson","alder"]` and led.text_at("search") == "over_limit"
    expect led.json_at("missing.characters") == `["U+011F","U+0117"]`
  })
}
