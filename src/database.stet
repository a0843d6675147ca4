// The tables. `stet test` checks every statement in the program against them.
import server/db
import server/db_rules
import server/idempotency_sql

pub type Migrations {}

// At startup the server runs any of these that it hasn't run before. To change a table, add a step
// at the end, and never edit one that has run. For a rule that spans rows, such as a total, add a
// step from server/db_rules (`stet doc SQL-RULES.checked`).
pub Migrations is db.Schema {
  steps = [
    // Another app has another id, so neither starts on the other's database. Only change it if you
    // copy this project to begin a new app.
    db.app_id("8d5547af9c76dd40"),
    idempotency_sql.create_table,
    db.step(
      "create_account",
      """
        create table account (
          id bigserial primary key,
          name text not null,
          role text not null,
          token_hash bytea unique);
        insert into account (name, role) values ('admin', 'owner')
        """,
    ),
    db.step(
      "create_cow",
      """
        create table cow (
          id bigserial primary key,
          tag text not null,
          name text,
          born_on date not null,
          dam_id bigint references cow,
          sire text,
          left_on date check (left_on >= born_on));
        create unique index cow_by_tag on cow (lower(tag));
        create index cow_by_dam on cow (dam_id)
        """,
    ),
    db_rules.always(
      "born_after_dam",
      "cow",
      "not exists (select 1 from cow dam where dam.id = cow.dam_id and dam.born_on >= cow.born_on)",
      message: "a cow has to be born after her dam",
    ),
  ]
}
