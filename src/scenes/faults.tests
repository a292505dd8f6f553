// Callers who act at once, lost replies, damaged rows and a database that's down.
import sim
import sql
import tasks
import server/scenarios { becomes_true, set_peer }
import ../main { with_rows, with_server }
import ./helpers {
  accented_font, add_account, admin, ascii_font, check_family, french, put_font, put_language,
  recommend, request, stock_catalog,
}

with scenarios

const one_place_left: Sql = """
  insert into language (tag, definition)
  select 'x' || n, '\{"name":"X","letters":["a"]}' from generate_series(1, 1999) n
  """

const damaged_rows: List<Sql> = [
  `insert into font (family, style, glyphs) values ('oak', 'bold', '{"characters":["?"]}')`,
  `insert into language (tag, definition) values ('xx', '{"name":"X","letters":[]}')`,
]

test "when several specialists want the catalog's last place at once, one gets it" {
  with_rows([one_place_left], () => {
    specialists = ["sam", "sue", "sid"].map(name => add_account(name, "specialist"))
    statuses = tasks.map_index(3, at => specialists[at].put("/languages/new{at}", french).status())
    expect statuses.sorted() == [204, 409, 409]
    expect admin().put("/languages/x1", french).status() == 204
  })
}

test "a check sees a font as it was before a replacement or after it, and never a mixture" {
  with_server(() => {
    stock_catalog()
    body = request(["fr"], styles: ["bold"])
    replies = tasks.map_index(4, at => match at {
      0 => admin().put("/families/alder/fonts/bold", `{"characters":["U+0061","U+00E9"]}`)
      1 => admin().put("/families/alder/fonts/bold", accented_font)
      else => check_family("alder", body)
    })

    expect replies[..2].all(reply => reply.status() == 204)
    expect replies[2..].all(reply => reply.json_at("is_covered") == "true")
  })
}

test "an upload whose reply was lost can be sent again" {
  with_server(() => {
    _ = simulate(
      only: [:lost_reply],
      () => admin().put("/families/alder/fonts/bold", accented_font),
    )
    put_font("alder", "bold", accented_font)
    expect admin().get("/families").json_at("items") == `[{"family":"alder","styles":["bold"]}]`
  })
}

test "a stored font or language that can't be read fails a question, until it's recorded again" {
  sim.allow_panics(2)  // One for each row, which ends just that request.
  with_rows(damaged_rows, () => {
    body = request(["xx"], styles: ["bold"])
    expect recommend(body).status() == 500
    put_language("xx", ["a"])
    expect recommend(body).status() == 500
    put_font("oak", "bold", ascii_font)
    expect recommend(body).json_at("is_covered") == "true"
  })
}

test "while the database is down nobody gets an answer, or is told that their token is wrong" {
  with_server(() => {
    stock_catalog()
    (ann, body) = (add_account("ann", "customer"), request(["de"]))
    set_peer("sql", :down)
    for client in [ann, admin()] {
      expect client.post("/recommendations", body).status() == 503
      expect client.post("/families/alder/check", body).status() == 503
    }

    set_peer("sql", :ok)
    expect becomes_true(1m, () => ann.post("/recommendations", body).status() == 200)
  })
}
