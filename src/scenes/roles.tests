// Who may use each route.
import server/access_test { Customer }
import server/scenarios { anonymous }
import server/test_db
import ../main { with_server }
import ./helpers { add_account, admin, ascii_font, french, put_font, request, stock_catalog }

with scenarios

const two_accents: Str = """
  \{"characters":["U+0020-007E","U+0301","U+0323"],
    "attachments":[\{"bases":["U+0061","U+0065"],"marks":["U+0301","U+0323"]}]}
  """

fn set_up_roles(name: Str) -> Customer {
  specialist = add_account("{name} the specialist", "specialist")
  designer = add_account("{name} the designer", "designer")
  customer = add_account("{name} the customer", "customer")
  for named in [name, "{name}-2"] {
    put_font(named, "regular", two_accents)
    expect specialist.put("/languages/{named}", french).status() == 204
  }

  for list in ["/families", "/languages"] {
    next = customer.get("{list}?limit=1").text_at("next")
    expect customer.get("{list}?after={next}").status() == 200
  }

  body = request([name, "{name}-2"])
  expect customer.post("/families/{name}/check", body).status() == 200
  expect customer.post("/recommendations", body).status() == 200
  expect designer.get("/families/{name}/suggestions?style=regular").status() == 200
  Customer {
    people: [specialist, designer, customer],
    staff: [admin()],
    staff_only: ["/accounts/*", "PUT DELETE /families/*"],
    never_changes: [
      ([specialist, designer, customer], "select family, style, glyphs::text from font"),
      ([specialist, designer, customer], "select id, role, token_hash::text from account"),
      ([designer, customer], "select tag, definition::text from language"),
    ],
  }
}

test "only staff hand out tokens, and a new token ends the last one" {
  with_server(() => {
    ann = add_account("ann", "customer")
    expect ann.post("/accounts/2/token", "").status() == 403
    expect admin().post("/accounts/2/token", "").status() == 201
    expect ann.post("/accounts/2/token", "").status() == 401
  })
}

test "only staff record a font" {
  with_server(() => {
    path = "/families/alder/fonts/regular"
    expect anonymous().put(path, ascii_font).status() == 401
    expect add_account("ann", "customer").put(path, ascii_font).status() == 403
    expect admin().put(path, ascii_font).status() == 204
  })
}

test "each role reaches just its own routes" {
  with_server(() => {
    stock_catalog()
    body = request(["de"])
    expect anonymous().post("/recommendations", body).status() == 401
    expect anonymous().post("/families/alder/check", body).status() == 401

    for role in ["customer", "designer", "specialist", "staff"] {
      client = add_account(role, role)
      for (reply, allowed) in [
        (client.post("/recommendations", body), role),
        (client.post("/families/alder/check", body), role),
        (client.get("/families/alder/suggestions?style=bold"), "designer"),
        (client.put("/languages/xx", french), "specialist"),
        (client.delete("/languages/xx"), "specialist"),
        (client.put("/families/oak/fonts/bold", ascii_font), "staff"),
        (client.delete("/families/oak/fonts/bold"), "staff"),
        (client.post("/accounts", `{"name":"eve","role":"staff"}`), "staff"),
      ] {
        expect if role == allowed or role == "staff" {
          reply.status() < 300
        } else {
          reply.status() == 403
        }
      }
    }
  })
}

// This finds the routes by itself, so it also covers one that's added later.
test "no route lets another role change fonts, languages or accounts" {
  set_time_limit(5m)
  access_test.run(with_server, set_up_roles, [:shared("/*")], read_rows: test_db.rows)
}
