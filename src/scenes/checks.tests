// Checking one family against a request.
import server/scenarios
import ../main { with_server }
import ./helpers { add_account, check_family, request, sample, stock_catalog }

with scenarios

test "a check says which languages a family supports in every style, and what's missing" {
  with_server(() => {
    stock_catalog()
    ann = add_account("ann", "customer")
    body = request(["fr", "el", "de"], styles: ["regular", "bold"])
    report = ann.post("/families/alder/check", body)
    expect report.json_at("is_covered") == "false"
    expect report.json_at("missing.characters") == `["U+03B1","U+03B2","U+00FC","U+00DF","U+00E4"]`
    expect report.json_at("languages.0.is_supported") == "true"
    expect report.json_at("languages.2.is_supported") == "false"
    expect report.json_at("languages.2.failing_styles") == `["bold"]`
    expect report.json_at("languages.2.missing.characters") == `["U+00FC","U+00DF","U+00E4"]`

    regular = ann.post("/families/alder/check", request(["fr", "de"]))
    expect regular.json_at("is_covered") == "true"
  })
}

test "a family doesn't cover a style that it lacks" {
  with_server(() => {
    stock_catalog()
    all_styles: List<Text> = ["regular", "bold"]
    for styles in [all_styles[..], all_styles[1..]] {
      report = check_family("cedar", request(["el"], styles: styles))
      expect report.json_at("is_covered") == "false"
        and report.json_at("missing_styles") == `["bold"]`
    }
  })
}

test "a check needs a family, a style and languages that are known" {
  with_server(() => {
    stock_catalog()
    for (family, body, status) in [
      ("oak", request(["fr"]), 404),
      ("alder", request(["fr", "xx"]), 422),
      ("alder", request(["fr"], styles: []), 400),
      ("alder", request(["fr"], styles: ["bold", "Bold"]), 400),
      ("alder", request(), 400),
    ] {
      expect check_family(family, body).status() == status
    }
  })
}

test "a sample is checked as it's written, unless its language has an equivalent" {
  with_server(() => {
    stock_catalog()
    given = [
      sample("caf\u{e9}\nau lait", language: "fr"),
      sample("\u{1f600} caf\u{e9} x\u{301} \u{1f600}"),
    ]
    report = check_family("alder", request(samples: given, styles: ["regular", "bold"]))
    expect report.json_at("is_covered") == "false"
    expect report.json_at("samples.0.is_supported") == "true"
    expect report.json_at("samples.1.missing") == """
      \{"characters":["U+1F600","U+00E9","U+0301"],"attachments":[\{"base":"U+0078","mark":"U+0301"}]}
      """

    unknown = request(samples: [sample("a", language: "xx")])
    expect check_family("alder", unknown).text_at("code") == "unknown_language"
  })
}
