// Which of a list's families sets each language, and each word of a sample.
import server/scenarios
import ../main { with_server }
import ./helpers {
  one_line, put_characters, put_language, recommend, request, sample, stock_catalog,
}

with scenarios

// Alder has English and Greek, and Birch has English and Vietnamese.
fn stock_vietnamese() {
  put_language("en", ["a", "n"])
  put_language("el", ["α"])
  put_language("vi", ["a", "n", "ệ"])
  put_characters("alder", "anα ")
  put_characters("birch", "anệ ")
}

test "a language is set wholly in the first listed family that supports it" {
  with_server(() => {
    stock_vietnamese()
    answer = recommend(request(["en", "el", "vi"]))
    expect answer.json_at("fallback") == `["alder","birch"]`
    expect [0, 1, 2].map(at => answer.text_at("languages.{at}.family"))
      == ["alder", "alder", "birch"]
    expect answer.json_at("languages.2.drawn_by") == `["birch"]`
    expect [0, 1, 2].all(at => answer.json_at("languages.{at}.nearest") == "null")
  })
}

test "a recommendation shows which family sets each run of a sample" {
  with_server(() => {
    stock_catalog()
    body = request(samples: [sample("thé α!ж", language: "fr")], styles: ["regular", "bold"])
    answer = recommend(body)
    expect answer.json_at("samples.0.lines.0")
      == [
        `[{"family":"alder","text":"thé "}`,
        `{"family":"birch","text":"α"}`,
        `{"family":"alder","text":"!"}`,
        `{"family":null,"text":"ж"}]`,
      ].join(",")
    expect answer.json_at("samples.0.respellings.0.drawn_as") == `["U+0065","U+0301"]`
    expect answer.json_at("missing.characters") == `["U+0436"]`
  })
}

test "a word goes whole to the first family that draws it, or else letter by letter" {
  with_server(() => {
    stock_vietnamese()
    tags: List<Text> = ["en", "el", "vi"]
    expect recommend(request(tags, [sample("an nệ")])).json_at("samples.0.lines")
      == one_line([("an ", "alder"), ("nệ", "birch")])
    expect recommend(request(tags, [sample("αệ")])).json_at("samples.0.lines")
      == one_line([("α", "alder"), ("ệ", "birch")])
  })
}

test "a sign or a space isn't part of a word" {
  with_server(() => {
    put_characters("alder", "Acme ")
    put_characters("birch", "Acme ®é")
    led = recommend(request(samples: [sample("Acme® mé")], lead: ["alder"]))
    expect led.json_at("samples.0.lines")
      == one_line([("Acme", "alder"), ("®", "birch"), (" ", "alder"), ("mé", "birch")])

    unled = recommend(request(samples: [sample("Acme® mé")]))
    expect unled.json_at("fallback") == `["birch"]`
    expect unled.json_at("samples.0.lines") == one_line([("Acme® mé", "birch")])
  })
}

test "a sample first tries the family that supports its language, requested or not" {
  with_server(() => {
    stock_vietnamese()
    tags: List<Text> = ["en", "el", "vi"]
    for count in [3, 2] {
      answer = recommend(request(tags[..count], [sample("an nệ", language: "vi")]))
      expect answer.json_at("fallback") == `["alder","birch"]`
      expect answer.json_at("samples.0.lines") == one_line([("an nệ", "birch")])
    }

    expect recommend(request(tags, [sample("aα αệa", language: "vi")])).json_at("samples.0.lines")
      == one_line([("aα", "alder"), (" ", "birch"), ("α", "alder"), ("ệa", "birch")])

    // No family joins the list just to support it.
    expect recommend(request(["el"], [sample("an", language: "vi")])).json_at("fallback")
      == `["alder"]`
  })
}
