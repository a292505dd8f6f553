// These tests run the real server beside an empty database, on a simulated network and clock.
import json
import keys { FakeKeys }
import tasks
import server/db { Schema }
import server/scenarios {
  Reply, TestClient, anonymous, as_user, becomes_true, day, kill, start, wait,
}
import server/test_db

with scenarios

const admin_token: Str = "the admin's token for tests"

// The test database accepts any client, so its password is empty.
with Keys, KeyChecks =
  FakeKeys.with_keys([("DATABASE_URL", "".bytes), ("ADMIN_TOKEN", admin_token.bytes)])

fn with_server(scene: fn()) { test_db.run(main, database.Migrations.steps, scene) }

fn with_token(name: Str, token: Str) -> TestClient {
  as_user(name).with_header("authorization", "Bearer {token}")
}

fn admin() -> TestClient { with_token("admin", admin_token) }

fn add_account(name: Str, role: Str) -> TestClient {
  body = json.object().text("name", name).text("role", role).finish()
  id = admin().post("/accounts", body).int_at("id")
  with_token(name, admin().post("/accounts/{id}/token", "").text_at("token"))
}

const ascii_font: Str = `{"characters":["U+0020-007E"]}`

test "only staff hand out tokens, and a new token ends the last one" {
  with_server(() => {
    ann = add_account("ann", "customer")
    expect ann.post("/accounts/2/token", "").status() == 403
    expect admin().post("/accounts/2/token", "").status() == 201
    expect ann.post("/accounts/2/token", "").status() == 401
  })
}

test "only staff record a font" {
  with_server(() => {
    path = "/families/alder/fonts/regular"
    expect anonymous().put(path, ascii_font).status() == 401
    expect add_account("ann", "customer").put(path, ascii_font).status() == 403
    expect admin().put(path, ascii_font).status() == 204
  })
}

test "a font's characters have to be code points" {
  with_server(() => {
    for body in [`{"characters":["a"]}`, `{"characters":["U+110000"]}`, `{"characters":[]}`] {
      expect admin().put("/families/alder/fonts/regular", body).status() == 400
    }
  })
}
