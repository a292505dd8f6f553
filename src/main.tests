// Runs the real server beside a database, on a simulated network and clock. The tests that use it
// are in scenes/, with a file for each subject.
import keys { FakeKeys }
import sql
import server/test_db
import ./scenes/helpers { admin_token }

// The database starts with the rows of `inserts`. It accepts any client, so its password is empty.
pub fn with_rows(inserts: [Sql], scene: fn()) {
  secrets = FakeKeys.with_keys([("DATABASE_URL", "".bytes), ("ADMIN_TOKEN", admin_token.bytes)])
  with Keys, KeyChecks = take secrets {
    test_db.run(main, database.Migrations.steps, inserts: inserts, scene)
  }
}

pub fn with_server(scene: fn()) { with_rows([], scene) }
