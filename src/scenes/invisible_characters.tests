// A sample's invisible characters need no glyph, and its runs keep them.
import server/scenarios
import ../examples { invisible_characters }
import ../main { with_server }
import ./helpers {
  accented_font, check_family, lacks_just, lines_json, one_line, put_characters, put_font,
  put_language, recommend, request, sample, suggest,
}

with scenarios

fn stock_a_and_alpha() {
  put_characters("alder", "a ")
  put_characters("birch", "α")
}

test "a check needs no invisible character of a sample, but it needs a joiner" {
  with_server(() => {
    put_characters("alder", "ab")
    for unseen in invisible_characters {
      report = check_family("alder", request(samples: [sample("a{unseen}b")]))
      expect report.json_at("is_covered") == "true" and report.json_at("missing") == lacks_just([])
    }

    joined = check_family("alder", request(samples: [sample("a\u{200d}b")]))
    expect joined.json_at("is_covered") == "false"
      and joined.json_at("missing") == lacks_just(["U+200D"])
    expect check_family("alder", request(samples: [sample("\u{200f}c\u{2069}")])).json_at("missing")
      == lacks_just(["U+0063"])
  })
}

test "no family is listed for its invisible characters" {
  with_server(() => {
    put_characters("alder", "\u{645}\u{6cc}\u{634}")
    put_characters("birch", "\u{200c}\u{200f}")
    text = "\u{200f}\u{645}\u{6cc}\u{200c}\u{634}"
    answer = recommend(request(samples: [sample(text)]))
    expect answer.json_at("fallback") == `["alder"]`
      and answer.json_at("covering_families") == `["alder"]`
    expect answer.json_at("is_covered") == "true" and answer.text_at("search") == "shortest"
    expect answer.json_at("samples.0.lines") == one_line([(text, "alder")])
  })
}

test "the typeface doesn't change at a soft hyphen, though it may at an apostrophe" {
  with_server(() => {
    put_characters("alder", "ab' ")
    put_characters("birch", "ab'é")
    hyphenated = recommend(request(samples: [sample("ab\u{ad}é ab")], lead: ["alder"]))
    expect hyphenated.json_at("samples.0.lines")
      == one_line([("ab\u{ad}é", "birch"), (" ab", "alder")])

    elided = recommend(request(samples: [sample("ab'é ab")], lead: ["alder"]))
    expect elided.json_at("samples.0.lines")
      == one_line([("ab'", "alder"), ("é", "birch"), (" ab", "alder")])
  })
}

test "an invisible character is in the run of the one before it, even a run with no family" {
  with_server(() => {
    stock_a_and_alpha()
    answer = recommend(request(samples: [sample("a \u{2066}α\u{2069} z\u{200c}")]))
    expect answer.json_at("fallback") == `["alder","birch"]`
      and answer.json_at("is_covered") == "false"
    expect answer.json_at("missing") == `{"letters":[["U+007A"]],"characters":["U+007A"]}`
    expect answer.json_at("samples.0.lines") == one_line([
      ("a \u{2066}", "alder"),
      ("α\u{2069}", "birch"),
      (" ", "alder"),
      ("z\u{200c}", none),
    ])
  })
}

test "a line's opening invisible characters go with its first letter, or the first family tried" {
  with_server(() => {
    stock_a_and_alpha()
    given = sample("α\n\u{200f}\n\u{200f}α")
    answer = recommend(request(samples: [given]))
    expect answer.json_at("fallback") == `["birch"]` and answer.json_at("is_covered") == "true"
    expect answer.json_at("samples.0.lines")
      == lines_json([[("α", "birch")], [("\u{200f}", "birch")], [("\u{200f}α", "birch")]])

    led = recommend(request(samples: [given], lead: ["alder"]))
    expect led.json_at("fallback") == `["alder","birch"]`
    expect led.json_at("samples.0.lines")
      == lines_json([[("α", "birch")], [("\u{200f}", "alder")], [("\u{200f}α", "birch")]])
  })
}

test "a letter before a non-joiner keeps its equivalents, and is respelled without it" {
  with_server(() => {
    put_language("fr", ["é"], [["é", "e\u{301}"]])
    put_font("alder", "regular", accented_font.replace(`"U+0020-007E"`, `"U+0065","U+0074"`))
    answer = recommend(request(samples: [sample("é\u{200c}t", language: "fr")]))
    expect answer.json_at("is_covered") == "true"
    expect answer.json_at("samples.0.lines") == one_line([("é\u{200c}t", "alder")])
    expect answer.json_at("samples.0.respellings")
      == `[{"family":"alder","style":"regular","written":["U+00E9"],"drawn_as":["U+0065","U+0301"]}]`
  })
}

test "a language's own letter needs its invisible character" {
  with_server(() => {
    put_language("xx", ["a", "b\u{200c}"])
    put_characters("alder", "ab")
    report = check_family("alder", request(["xx"]))
    expect report.json_at("is_covered") == "false"
      and report.json_at("missing") == lacks_just(["U+200C"])
    expect suggest("alder").json_at("suggestions")
      == `[{"characters":["U+200C"],"completes":["xx"]}]`

    body = request(samples: [sample("b\u{200c}", language: "xx")])
    expect check_family("alder", body).json_at("is_covered") == "true"
  })
}

test "a recorded equivalent needs its invisible character, even for a sample's letter" {
  with_server(() => {
    put_language("xx", ["x"], [["x", "b\u{200c}"]])
    put_characters("alder", "b")
    put_characters("birch", "b\u{200c}")
    answer = recommend(request(samples: [sample("x", language: "xx")]))
    expect answer.json_at("covering_families") == `["birch"]`
    expect answer.json_at("samples.0.respellings.0.drawn_as") == `["U+0062","U+200C"]`
  })
}
