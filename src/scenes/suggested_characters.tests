// What a designer is told to draw next.
import server/scenarios
import ../main { with_server }
import ./helpers {
  accented_font, add_account, admin, ascii_font, check_family, put_characters, put_font,
  put_language, request, stock_catalog, suggest,
}

with scenarios

// Lingala needs U+0301 on U+025B. Alder's regular has both, and attaches the mark to `base` alone.
fn stock_lingala(base: Str, bold: Str) {
  put_language("ln", ["a", "\u{25b}", "\u{25b}\u{301}"])
  put_font("alder", "regular", accenting(base))
  put_font("alder", "bold", bold)
}

fn accenting(base: Str) -> Text {
  """
    \{"characters":["U+0061","U+025B","U+0301"],
      "attachments":[\{"bases":["{base}"],"marks":["U+0301"]}]}
    """
}

test "a designer sees what to draw, and drawing it completes the language" {
  with_server(() => {
    stock_catalog()
    dee = add_account("dee", "designer")
    path = "/families/alder/suggestions?style=regular&style=bold"
    advice = dee.get("{path}&max_characters=3")
    expect advice.json_at("supported") == `["fr"]` and advice.text_at("unsupported.0.tag") == "el"
    expect advice.int_at("suggestions.size") == 2
    expect advice.json_at("suggestions.1")
      == `{"characters":["U+00FC","U+00DF","U+00E4"],"completes":["de"]}`
    expect dee.get("{path}&limit=1").json_at("suggestions.0.completes") == `["de","el"]`

    put_font("alder", "bold", accented_font.replace(`007E"`, `007E","U+00FC","U+00DF","U+00E4"`))
    expect dee.get(path).json_at("supported") == `["de","fr"]`

    expect dee.get("/families/alder/suggestions").status() == 400
    expect dee.get("/families/oak/suggestions?style=bold").status() == 404
  })
}

test "the first suggestion is the set that completes the most languages, and the reply says so" {
  with_server(() => {
    put_language("xa", ["ñ", "é"])
    put_language("xb", ["ä", "ö"])
    put_language("xc", ["ö", "ü"])
    put_font("birch", "regular", ascii_font)
    path = "/families/birch/suggestions?style=regular"
    three = admin().get("{path}&max_characters=3")
    expect three.json_at("suggestions.0")
      == `{"characters":["U+00E4","U+00F6","U+00FC"],"completes":["xb","xc"]}`
    expect three.text_at("search") == "best"

    one = admin().get("{path}&max_characters=1")
    expect one.json_at("suggestions") == "[]" and one.text_at("search") == "best"
  })
}

test "drawing a mark in bold doesn't attach it in regular" {
  with_server(() => {
    stock_lingala("U+0061", bold: `{"characters":["U+0061","U+025B"]}`)
    advice = suggest("alder", ["regular", "bold"])
    expect advice.json_at("suggestions") == "[]"
    expect advice.text_at("unsupported.0.tag") == "ln"
    expect advice.json_at("unsupported.0.missing")
      == `{"characters":["U+0301"],"attachments":[{"base":"U+025B","mark":"U+0301"}]}`
  })
}

test "a base that's drawn in bold, or in a whole new style, doesn't attach its mark in regular" {
  with_server(() => {
    stock_lingala("U+0061", bold: `{"characters":["U+0061","U+0301"]}`)
    for other in ["bold", "italic"] {
      expect suggest("alder", ["regular", other]).json_at("suggestions") == "[]"
    }
  })
}

test "a mark completes a language if the styles that have it already attach it" {
  with_server(() => {
    stock_lingala("U+025B", bold: `{"characters":["U+0061","U+025B"]}`)
    expect suggest("alder", ["regular", "bold"]).json_at("suggestions")
      == `[{"characters":["U+0301"],"completes":["ln"]}]`

    put_font("alder", "bold", accenting("U+025B"))
    body = request(["ln"], styles: ["regular", "bold"])
    expect check_family("alder", body).json_at("is_covered") == "true"
  })
}

test "a character isn't suggested for a language that it doesn't complete" {
  with_server(() => {
    put_language("ee", ["\u{256}", "\u{14b}", "\u{25b}\u{301}"])
    put_language("wo", ["a", "\u{14b}"])
    put_font("cedar", "regular", `{"characters":["U+0061","U+025B","U+0301"]}`)
    expect suggest("cedar").json_at("suggestions")
      == `[{"characters":["U+014B"],"completes":["wo"]}]`
  })
}

test "a suggestion's characters go by its languages in order of tag, as a check's would" {
  with_server(() => {
    put_language("sv", ["a", "å", "ä", "ö"])
    put_language("de", ["a", "ä", "ö", "ü", "ß"])
    put_language("fi", ["a", "ä", "ö"])
    put_font("birch", "regular", ascii_font)
    advice = suggest("birch")
    expect advice.json_at("suggestions")
      == [
        `[{"characters":["U+00E4","U+00F6","U+00FC","U+00DF","U+00E5"],"completes":["de","fi","sv"]}`,
        `{"characters":["U+00E4","U+00F6","U+00E5"],"completes":["fi","sv"]}`,
        `{"characters":["U+00E4","U+00F6","U+00FC","U+00DF"],"completes":["de","fi"]}`,
        `{"characters":["U+00E4","U+00F6"],"completes":["fi"]}]`,
      ].join(",")

    body = request(["de", "fi", "sv"])
    expect check_family("birch", body).json_at("missing.characters")
      == advice.json_at("suggestions.0.characters")
  })
}

test "a character first appears in the equivalents of a letter that's already drawn" {
  with_server(() => {
    put_language("xx", ["a", "ŋ", "ɖɛ"], [["ɛ", "a", "ɖ"]])
    put_font("birch", "regular", ascii_font)
    expect suggest("birch").json_at("suggestions")
      == `[{"characters":["U+025B","U+0256","U+014B"],"completes":["xx"]}]`
  })
}

test "a style that the family lacks needs every character, even one that its other styles have" {
  with_server(() => {
    put_characters("alder", "a")
    put_language("de", ["a", "ä", "ö"])
    put_language("en", ["a"])
    advice = suggest("ALDER", ["Regular", "Bold"])
    expect advice.text_at("family") == "alder" and advice.json_at("missing_styles") == `["bold"]`
    expect advice.json_at("supported") == "[]" and advice.int_at("unsupported.size") == 2
    expect [0, 1].map(at => advice.text_at("unsupported.{at}.tag")) == ["en", "de"]
    expect advice.json_at("suggestions")
      == [
        `[{"characters":["U+0061","U+00E4","U+00F6"],"completes":["de","en"]}`,
        `{"characters":["U+0061"],"completes":["en"]}]`,
      ].join(",")
    expect advice.text_at("search") == "best"
  })
}
