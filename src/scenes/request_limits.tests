// What the body of a check or a recommendation may hold.
import server/scenarios
import ../main { with_server }
import ./helpers {
  ascii_font, check_family, numbered, put_characters, put_font, put_language, recommend, request,
  sample,
}

with scenarios

test "an empty list of languages, or a sample's null language, is as if it were left out" {
  with_server(() => {
    put_characters("alder", "a")
    answer =
      recommend(`{"styles":["regular"],"languages":[],"samples":[{"text":"a","language":null}]}`)
    expect answer.status() == 200 and answer.body == recommend(request(samples: [sample("a")])).body
  })
}

test "a request may have 20 styles, 100 languages and 100 samples, and no more" {
  with_server(() => {
    put_font("alder", "s0", ascii_font)
    for tag in numbered("l", 101) { put_language(tag, ["a"]) }

    for (styles, languages, samples, status) in [
      (20, 100, 100, 200),
      (21, 1, 1, 400),
      (1, 101, 1, 400),
      (1, 1, 101, 400),
    ] {
      body = request(
        numbered("l", languages),
        numbered("text ", samples).map(text => sample(text)),
        numbered("s", styles),
      )
      expect check_family("alder", body).status() == status and recommend(body).status() == status
    }
  })
}

test "a recommendation's samples may have 8,000 marks, and a check's any number" {
  set_time_limit(120s)
  with_server(() => {
    put_characters("alder", "a\u{301}")
    most = request(samples: [sample("a" + "\u{301}".repeat(8_000))])
    over = request(samples: [sample("a" + "\u{301}".repeat(8_001))])
    expect recommend(most).status() == 200
    expect recommend(over).status() == 422
    expect check_family("alder", over).status() == 200
    expect recommend(request(samples: [sample("a\u{301}".repeat(9_000))])).status() == 200
  })
}

test "the limit on marks leaves out the requested languages, and the samples' equivalents" {
  set_time_limit(120s)
  with_server(() => {
    put_characters("alder", "a\u{301}")
    put_language("xx", numbered("a", 400).map(base => base + "\u{301}".repeat(25)))
    put_language("fr", ["a", "é"], [["é", "e\u{301}"]])
    stack = "a" + "\u{301}".repeat(8_000)
    body = request(["xx"], [sample(stack), sample("é{stack}", language: "fr")])
    expect recommend(body).status() == 200

    // A mark with no base counts, and so does a variation selector.
    for more in ["\u{301}", "a\u{fe0f}"] {
      expect recommend(body.replace("é", more)).text_at("code") == "too_many_marks"
    }
  })
}

test "a sample can't be just line breaks or invisible characters, or have another control character" {
  with_server(() => {
    put_font("birch", "regular", ascii_font)
    for text in ["\u{2028}\r", "\u{200b} ", "\u{200f}\u{ad}", "a\u{7}b"] {
      body = request(samples: [sample(text)])
      expect check_family("birch", body).status() == 400 and recommend(body).status() == 400
    }
  })
}
