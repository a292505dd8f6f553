// How a sample's line breaks and marks divide it into letters.
import server/scenarios
import ../main { with_server }
import ./helpers {
  accented_font, admin, ascii_font, check_family, lacks_just, lines_json, one_line, put_characters,
  put_font, recommend, request, sample,
}

with scenarios

test "no kind of line break needs a glyph" {
  with_server(() => {
    put_font("birch", "regular", ascii_font)
    pasted = request(samples: [sample("Net\u{2028}wt\u{2029}Salt\rOil\r\nEgg")])
    report = check_family("birch", pasted)
    expect report.json_at("is_covered") == "true"
    expect report.json_at("missing") == lacks_just([])

    answer = recommend(pasted)
    expect answer.json_at("is_covered") == "true"
    expect answer.json_at("samples.0.lines") == lines_json([
      [("Net", "birch")],
      [("wt", "birch")],
      [("Salt", "birch")],
      [("Oil", "birch")],
      [("Egg", "birch")],
    ])

    spaced = recommend(request(samples: [sample("a\r\r\nb\u{b}c\u{85}")]))
    expect spaced.json_at("samples.0.lines")
      == lines_json([[("a", "birch")], [], [("b", "birch")], [("c", "birch")]])
  })
}

test "a mark that begins a line isn't attached to the line before" {
  with_server(() => {
    put_font("birch", "regular", ascii_font)
    expect check_family("birch", request(samples: [sample("a\u{2028}\u{301}")])).json_at("missing")
      == lacks_just(["U+0301"])
  })
}

test "a soft hyphen between a letter and its mark doesn't part them" {
  with_server(() => {
    put_font("alder", "regular", ascii_font)
    put_font("birch", "regular", `{"characters":["U+00AD","U+0301"]}`)
    pasted = request(samples: [sample("e\u{ad}\u{301}")])
    expect recommend(pasted).json_at("is_covered") == "false"

    put_font("cedar", "regular", `{"characters":["U+0065","U+00AD","U+0301"]}`)
    expect check_family("cedar", pasted).json_at("missing")
      == `{"characters":[],"attachments":[{"base":"U+0065","mark":"U+0301"}]}`
  })
}

test "a font that has a character and its variation selector draws them, with no attachment" {
  with_server(() => {
    put_characters("alder", "\u{2764}\u{fe0f}")
    put_characters("birch", "\u{2764}")
    put_characters("cedar", "\u{fe0f}")
    heart = request(samples: [sample("\u{2764}\u{fe0f}")])
    expect check_family("alder", heart).json_at("is_covered") == "true"
    expect check_family("birch", heart).json_at("missing") == lacks_just(["U+FE0F"])

    answer = recommend(heart)
    expect answer.json_at("is_covered") == "true"
    expect answer.json_at("samples.0.lines") == one_line([("\u{2764}\u{fe0f}", "alder")])

    expect admin().delete("/families/alder/fonts/regular").status() == 204
    parted = recommend(heart)
    expect parted.json_at("is_covered") == "false" and parted.json_at("fallback") == "[]"

    // A font may still record the pair as an attachment.
    put_font("oak", "regular", accented_font.replace("U+0301", "U+FE0F"))
  })
}
