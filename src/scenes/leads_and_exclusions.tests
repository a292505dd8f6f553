// The families that a customer puts first, or won't have.
import server/scenarios
import ../main { with_server }
import ./helpers {
  admin, check_family, nearest_json, numbered, put_characters, put_language, recommend, request,
}

with scenarios

// Alder has English and Greek, Birch has English, and Cedar has neither.
fn stock_brand_faces() {
  put_language("en", ["a", "b"])
  put_language("el", ["α"])
  put_characters("alder", "abα")
  put_characters("birch", "ab")
  put_characters("cedar", "z")
}

test "a reply is as if the excluded families weren't in the catalog" {
  with_server(() => {
    stock_brand_faces()
    answer = recommend(request(["en", "el"], exclude: ["Alder"]))
    expect answer.json_at("fallback") == `["birch"]` and answer.text_at("search") == "shortest"
    expect answer.json_at("covering_families") == "[]"
    expect answer.json_at("languages.1.family") == "null"
    expect answer.json_at("languages.1.nearest") == "null"

    expect admin().delete("/families/alder/fonts/regular").status() == 204
    expect recommend(request(["en", "el"])).body == answer.body
  })
}

test "up to 100 known families may be excluded, once each, whatever their styles" {
  with_server(() => {
    stock_brand_faces()
    for name in numbered("f", 101) { put_characters(name, "ab", style: "italic") }

    expect recommend(request(["en", "el"], exclude: numbered("f", 100))).status() == 200
    expect recommend(request(["en", "el"], exclude: numbered("f", 101))).status() == 400
    expect recommend(request(["en", "el"], exclude: ["birch", "BIRCH"])).status() == 400
    expect recommend(request(["en", "el"], exclude: ["birch", "oak"])).status() == 422

    misspelled = request(["en"], exclude: ["birch"]).replace("exclude", "excluded")
    expect recommend(misspelled).status() == 400
  })
}

test "leads begin the list in their order, even if they draw nothing, and count toward its limit" {
  with_server(() => {
    stock_brand_faces()
    answer = recommend(request(["en", "el"], lead: ["Birch"]))
    expect answer.json_at("fallback") == `["birch","alder"]`
      and answer.text_at("search") == "shortest"
    expect answer.json_at("covering_families") == `["alder"]`
    expect [0, 1].map(at => answer.text_at("languages.{at}.family")) == ["birch", "alder"]

    expect recommend(request(["en", "el"], lead: ["cedar", "birch"])).json_at("fallback")
      == `["cedar","birch","alder"]`

    full = recommend(request(["en", "el"], lead: ["birch"]), max_families: 1)
    expect full.json_at("fallback") == `["birch"]` and full.text_at("search") == "over_limit"
    expect full.json_at("languages.1.nearest") == nearest_json("alder", lacking: [])

    enough = recommend(request(["en", "el"], lead: ["alder", "birch"]), max_families: 2)
    expect enough.json_at("fallback") == `["alder","birch"]`
      and enough.text_at("search") == "shortest"
  })
}

test "a lead has to be known, not excluded, in every style, within the limit and named once" {
  with_server(() => {
    stock_brand_faces()
    put_characters("elm", "ab", style: "italic")
    tags: List<Text> = ["en", "el"]
    in_bold = request(tags, styles: ["regular", "bold"], lead: ["birch"])
    for (reply, code) in [
      (recommend(request(tags, lead: ["oak"])), "unknown_family"),
      (recommend(request(tags, lead: ["birch"], exclude: ["BIRCH"])), "lead_excluded"),
      (recommend(in_bold), "lead_lacks_style"),
      (recommend(request(tags, lead: ["elm"])), "lead_lacks_style"),
      (recommend(request(tags, lead: ["birch", "cedar"]), max_families: 1), "too_many_leads"),
      (recommend(request(tags, lead: numbered("f", 101)), max_families: 12), "too_many_leads"),
    ] {
      expect reply.status() == 422 and reply.text_at("code") == code
    }

    expect recommend(request(tags, lead: ["birch", "Birch"])).status() == 400
    expect check_family("birch", in_bold).status() == 400
  })
}
