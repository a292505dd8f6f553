// Where a language's equivalent spellings apply, and how they're reported.
import server/scenarios
import ../main { with_server }
import ./helpers {
  check_family, lacks_just, one_line, put_characters, put_font, put_language, recommend, request,
  sample,
}

with scenarios

// Both list the same five letters, and only French has equivalents.
fn stock_french_and_italian() {
  put_language("it", ["a", "b", "c", "é", "è"])
  put_language("fr", ["a", "b", "c", "é", "è"], [["é", "e\u{301}"], ["è", "e\u{300}"]])
}

test "a letter counts once, though languages and samples give it different equivalents" {
  with_server(() => {
    stock_french_and_italian()
    put_characters("alder", "abc")
    put_characters("birch", "éè")
    for answer in [
      recommend(request(["fr", "it"]), max_families: 1),
      recommend(request(["fr"], [sample("éè")]), max_families: 1),
    ] {
      expect answer.json_at("fallback") == `["alder"]` and answer.text_at("search") == "over_limit"
      expect answer.json_at("missing.characters") == `["U+00E9","U+00E8"]`
    }

    expect recommend(request(["fr", "it"]), max_families: 2).json_at("fallback")
      == `["alder","birch"]`
  })
}

test "whether a letter is drawn for a language still goes by that language's equivalents" {
  with_server(() => {
    stock_french_and_italian()
    put_font(
      "cedar",
      "regular",
      """
        \{"characters":["U+0061-0063","U+0065","U+0300-0301"],
          "attachments":[\{"bases":["U+0065"],"marks":["U+0300-0301"]}]}
        """,
    )
    answer = recommend(request(["fr", "it"]))
    expect answer.json_at("fallback") == `["cedar"]`
    expect [0, 1].map(at => answer.json_at("languages.{at}.is_covered")) == ["true", "false"]
    expect answer.json_at("missing.letters") == `[["U+00E9"],["U+00E8"]]`

    // A family that only draws them for Italian adds no letter to the count, but is still of use.
    put_characters("alder", "a")
    put_characters("birch", "é")
    put_characters("damson", "è")
    led = recommend(request(["fr", "it"], lead: ["cedar"]), max_families: 2)
    expect led.json_at("fallback") == `["cedar","birch"]` and led.text_at("search") == "over_limit"
  })
}

test "a letter is respelled once for each family that sets it" {
  with_server(() => {
    put_language("fr", ["é", "ç", "œ"], [["é", "e\u{301}"]])
    attached = `"attachments":[{"bases":["U+0065"],"marks":["U+0301"]}]}`
    put_font("alder", "regular", `{"characters":["U+0065","U+0301","U+00E7","U+0020"],` + attached)
    put_font("birch", "regular", `{"characters":["U+0065","U+0301","U+0153"],` + attached)

    answer = recommend(request(samples: [sample("çé œé çé", language: "fr")]))
    expect answer.json_at("fallback") == `["alder","birch"]`
    expect answer.json_at("samples.0.lines")
      == one_line([("çé ", "alder"), ("œé", "birch"), (" çé", "alder")])

    rest = `"style":"regular","written":["U+00E9"],"drawn_as":["U+0065","U+0301"]}`
    expect answer.json_at("samples.0.respellings")
      == `[{"family":"alder",` + rest + `,{"family":"birch",` + rest + "]"
  })
}

test "one language's equivalent doesn't reach a sample in another" {
  with_server(() => {
    put_language("ro", ["\u{219}"], [["\u{219}", "\u{15f}"]])
    put_language("tr", ["\u{15f}"])
    put_characters("alder", "\u{219}")
    given = [sample("\u{15f}", language: "ro"), sample("\u{15f}", language: "tr")]
    answer = recommend(request(samples: given))
    expect answer.json_at("fallback") == `["alder"]`
    expect answer.json_at("missing.characters") == `["U+015F"]`

    expect answer.json_at("samples.0.is_covered") == "true"
    expect answer.int_at("samples.0.respellings.size") == 1
    expect answer.json_at("samples.0.respellings.0.drawn_as") == `["U+0219"]`

    expect answer.json_at("samples.1.is_covered") == "false"
    expect answer.json_at("samples.1.respellings") == "[]"
    expect answer.json_at("samples.1.lines") == one_line([("\u{15f}", none)])
  })
}

test "an equivalent respells only a whole letter, so a digraph needs its own" {
  with_server(() => {
    put_font(
      "alder",
      "regular",
      """
        \{"characters":["U+0064","U+007A","U+030C"],
          "attachments":[\{"bases":["U+007A"],"marks":["U+030C"]}]}
        """,
    )
    body = request(samples: [sample("dž", language: "hr")])
    put_language("hr", ["d", "ž"], [["ž", "z\u{30c}"]])
    expect check_family("alder", body).json_at("is_covered") == "true"

    put_language("hr", ["d", "ž", "dž"], [["ž", "z\u{30c}"]])
    report = check_family("alder", body)
    expect report.json_at("is_covered") == "false"
    expect report.json_at("missing") == lacks_just(["U+017E"])

    put_language("hr", ["d", "ž", "dž"], [["ž", "z\u{30c}"], ["dž", "dz\u{30c}"]])
    expect check_family("alder", body).json_at("is_covered") == "true"
  })
}
