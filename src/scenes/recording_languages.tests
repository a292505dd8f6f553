// Recording, listing and removing languages.
import json
import sql
import server/scenarios
import ../main { with_rows, with_server }
import ./helpers {
  add_account, admin, ascii_font, check_family, french, lacks_just, numbered, put_characters,
  put_language, recommend, request, suggest,
}

with scenarios

const recorded_with_separators: Sql = `insert into language (tag, definition) values ('xx', '{"name":"X\u2028","letters":["a","b\u2028"],"equivalents":[["a","c\u2029"]]}')`

test "a specialist records and removes languages, but not fonts" {
  with_server(() => {
    (ann, sam) = (add_account("ann", "customer"), add_account("sam", "specialist"))
    expect ann.put("/languages/fr", french).status() == 403
    expect sam.put("/families/alder/fonts/regular", ascii_font).status() == 403
    expect sam.put("/languages/fr-CA", french).status() == 204

    expect ann.get("/languages").json_at("items") == `[{"tag":"fr-ca","name":"French"}]`
    expect ann.get("/languages/fr-ca").text_at("equivalents.0.1") == "e\u{301}"

    expect ann.delete("/languages/fr-ca").status() == 403
    expect sam.delete("/languages/fr-ca").status() == 204
    expect ann.get("/languages/fr-ca").status() == 404
  })
}

test "a language needs letters, and each needs a character that can be drawn" {
  with_server(() => {
    for letters in [`[]`, `[""]`, `["\u0000"]`, `["\n"]`, `["a","a"]`] {
      body = "\{\"name\":\"X\",\"letters\":{letters}}"
      expect admin().put("/languages/xx", body).status() == 400
    }
  })
}

test "a spelling may have 32 characters, and a group of equivalents 8 spellings, and no more" {
  with_server(() => {
    for (characters, spellings, status) in [(32, 8, 204), (33, 2, 400), (1, 9, 400)] {
      groups: List<List<Text>> = [numbered("a", spellings)]
      letters: List<Text> = ["é".repeat(characters)]
      body =
        json.object().put("name", "X").put("letters", letters).put("equivalents", groups).finish()
      expect admin().put("/languages/xx", body).status() == status
    }
  })
}

test "a language with a line or paragraph separator isn't recorded" {
  with_server(() => {
    put_language("xx", ["a"])
    for body in [
      `{"name":"X","letters":["a","b\u2028"]}`,
      `{"name":"X","letters":["a"],"equivalents":[["a","b\u2029"]]}`,
    ] {
      expect admin().put("/languages/xx", body).status() == 400
    }

    expect admin().get("/languages/xx").body == `{"name":"xx","letters":["a"],"equivalents":[]}`
  })
}

test "no kind of line break is recorded in any part of a language" {
  with_server(() => {
    template = `{"name":"N@","letters":["a","b@c"],"equivalents":[["a","d"],["e","f","@g"]]}`
    parts = template.split('@').list()
    for kind in ["000a", "000b", "000c", "000d", "0085", "2028", "2029", "2027", "202a"] {
      for at in 1..parts.size {
        body = parts[..at].join("") + `\u` + kind + parts[at..].join("")
        expect admin().put("/languages/xx", body).status()
          == if kind is "2027" | "202a" { 204 } else { 400 }
      }
    }
  })
}

test "a language that's already stored with U+2028 or U+2029 still reads and answers" {
  with_rows([recorded_with_separators], () => {
    put_characters("alder", "bc\u{2029}")
    expect admin().get("/languages/xx").text_at("letters.1") == "b\u{2028}"
    expect admin().get("/languages").text_at("items.0.name") == "X\u{2028}"
    expect check_family("alder", request(["xx"])).json_at("missing") == lacks_just(["U+2028"])
    expect recommend(request(["xx"])).json_at("fallback") == `["alder"]`
    expect suggest("alder").json_at("suggestions")
      == `[{"characters":["U+2028"],"completes":["xx"]}]`
  })
}
