// The tables. `stet test` checks every statement in the program against them.
import server/db
import server/idempotency_sql

pub type Migrations {}

// At startup the server runs any of these that it hasn't run before. To change a table, add a step
// at the end, and never edit one that has run.
pub Migrations is db.Schema {
  steps = [
    // Another app has another id, so neither starts on the other's database. Only change it if you
    // copy this project to begin a new app.
    db.app_id("1829ba6aa85d26e1"),
    idempotency_sql.create_table,
    db.step(
      "create_account",
      """
        create table account (
          id bigserial primary key,
          name text not null,
          role text not null,
          token_hash bytea unique);
        insert into account (name, role) values ('admin', 'staff')
        """,
    ),
    db.step(
      "create_font",
      """
        create table font (
          family text collate "C" not null,
          style text collate "C" not null,
          glyphs json not null,
          primary key (family, style))
        """,
    ),
    db.step(
      "create_language",
      """
        create table language (
          tag text collate "C" primary key,
          definition json not null)
        """,
    ),
    db.step(
      "add_sizes",
      """
        alter table font add column bytes integer not null
          generated always as (octet_length(glyphs::text)) stored;
        alter table language add column bytes integer not null
          generated always as (octet_length(definition::text)) stored
        """,
    ),
  ]
}
