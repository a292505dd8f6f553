// Marks that a language lists with no base.
import server/scenarios
import ../main { with_server }
import ./helpers {
  check_family, one_line, put_characters, put_language, recommend, request, sample,
}

with scenarios

test "a language's consonants in one family and its vowel signs in another don't cover it" {
  with_server(() => {
    put_language("hi", ["क", "म", "\u{93f}"])
    put_characters("alder", "कम")
    put_characters("birch", "\u{93f}")
    answer = recommend(request(["hi"]))
    expect answer.json_at("is_covered") == "false" and answer.text_at("search") == "shortest"
    expect answer.json_at("fallback") == `["alder"]`
    expect answer.json_at("missing") == `{"letters":[["U+093F"]],"characters":["U+093F"]}`
  })
}

test "a list takes one more family, to have all of a language with lone marks in one" {
  with_server(() => {
    put_language("hi", ["क", "म", "\u{93f}"])
    put_language("en", ["a", "b"])
    put_language("el", ["α"])
    put_characters("alder", "abकम")
    put_characters("birch", "α\u{93f}")
    put_characters("cedar", "कम\u{93f}")
    answer = recommend(request(["en", "el", "hi"]))
    expect answer.json_at("fallback") == `["alder","cedar","birch"]`
    expect answer.json_at("is_covered") == "true" and answer.text_at("search") == "shortest"
    expect answer.json_at("languages.2")
      == `{"tag":"hi","is_covered":true,"family":"cedar","drawn_by":["cedar"],"supported_by":["cedar"],"nearest":null}`

    report = check_family("cedar", request(["hi"]))
    expect report.json_at("is_covered") == "true"
  })
}

test "a style that lacks one lone mark leaves all of the language's lone marks undrawn" {
  with_server(() => {
    put_language("hi", ["क", "\u{93f}", "\u{902}"])
    put_characters("alder", "क\u{93f}\u{902}")
    put_characters("alder", "क\u{93f}", style: "bold")
    answer = recommend(request(["hi"], styles: ["regular", "bold"]))
    expect answer.json_at("fallback") == `["alder"]`
    expect answer.json_at("is_covered") == "false" and answer.text_at("search") == "shortest"
    expect answer.json_at("missing")
      == `{"letters":[["U+093F"],["U+0902"]],"characters":["U+0902"]}`
    expect recommend(request(["hi"])).json_at("is_covered") == "true"
  })
}

test "Hindi's consonants stay in the family that has its vowel signs" {
  with_server(() => {
    put_language("en", ["a", "b"])
    put_language("hi", ["क", "म", "\u{93f}"])
    put_characters("alder", "abकम")
    put_characters("cedar", "कम\u{93f}")
    answer = recommend(request(["en", "hi"], [sample("कम", language: "hi")]))
    expect answer.json_at("fallback") == `["alder","cedar"]`
    expect answer.text_at("languages.1.family") == "cedar"
    expect answer.json_at("languages.1.drawn_by") == `["cedar"]`
    expect answer.json_at("samples.0.lines") == one_line([("कम", "cedar")])
  })
}
