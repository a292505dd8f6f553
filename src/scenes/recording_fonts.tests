// Recording, listing and removing fonts.
import server/scenarios { anonymous, kill, start }
import ../main { with_server }
import ./helpers { accented_font, add_account, admin, ascii_font, put_font }

with scenarios

test "a font's characters have to be code points" {
  with_server(() => {
    for body in [`{"characters":["a"]}`, `{"characters":["U+110000"]}`, `{"characters":[]}`] {
      expect admin().put("/families/alder/fonts/regular", body).status() == 400
    }
  })
}

test "a font is kept through a restart, until it's replaced or removed" {
  with_server(() => {
    (ann, path) = (add_account("ann", "customer"), "/families/alder/fonts/regular")
    put_font("Alder", "Regular", accented_font)
    kill()
    start([])
    expect ann.get(path).body == accented_font

    put_font("alder", "regular", `{"characters":["U+62-63","U+61"]}`)
    expect ann.get(path).body == `{"characters":["U+0061-0063"],"attachments":[]}`

    expect ann.delete(path).status() == 403 and admin().delete(path).status() == 204
    expect ann.get(path).status() == 404 and admin().delete(path).status() == 404
  })
}

test "families are listed with their styles, a page at a time" {
  with_server(() => {
    put_font("birch", "regular", ascii_font)
    for style in ["regular", "bold"] { put_font("alder", style, ascii_font) }

    first = admin().get("/families?limit=1")
    expect first.json_at("items") == `[{"family":"alder","styles":["bold","regular"]}]`
    expect admin().get("/families?after={first.text_at("next")}").text_at("items.0.family")
      == "birch"
    expect anonymous().get("/families").status() == 401
  })
}

test "a font only attaches its own marks to its own letters" {
  with_server(() => {
    for (base, mark, code) in [
      ("U+00E6", "U+0301", "unlisted_attachment"),
      ("U+0065", "U+0300", "unlisted_attachment"),
      ("U+0065", "U+0060", "not_a_mark"),
      ("U+0301", "U+0301", "mark_as_base"),
    ] {
      body = accented_font.replace(`["U+0301"]`, "[\"{mark}\"]").replace("U+0065", base)
      reply = admin().put("/families/alder/fonts/regular", body)
      expect reply.status() == 400 and reply.text_at("code") == code
    }
  })
}
