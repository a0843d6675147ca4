// The tables. `stet test` checks every statement in the program against them.
import server/db
import server/db_rules
import server/idempotency_sql

pub type Migrations {}

// At startup the server runs any of these that it hasn't run before. To change a table, add a step
// at the end, and never edit one that has run. For a rule that spans rows, such as a total, add a
// step from server/db_rules (`stet doc SQL-RULES.checked`).
pub Migrations is db.Schema {
  steps = [
    // Another app has another id, so neither starts on the other's database. Only change it if you
    // copy this project to begin a new app.
    db.app_id("8d5547af9c76dd40"),
    idempotency_sql.create_table,
    db.step(
      "create_account",
      """
        create table account (
          id bigserial primary key,
          name text not null,
          role text not null,
          token_hash bytea unique);
        insert into account (name, role) values ('admin', 'owner')
        """,
    ),
    db.step(
      "create_cow",
      """
        create table cow (
          id bigserial primary key,
          tag text not null,
          name text,
          born_on date not null,
          dam_id bigint references cow,
          sire text,
          left_on date check (left_on >= born_on));
        create unique index cow_by_tag on cow (lower(tag));
        create index cow_by_dam on cow (dam_id)
        """,
    ),
    db_rules.always(
      "born_after_dam",
      "cow",
      "not exists (select 1 from cow dam where dam.id = cow.dam_id and dam.born_on >= cow.born_on)",
      message: "a cow has to be born after her dam",
    ),
    db.step(
      "create_lactation",
      """
        create table lactation (
          id bigserial primary key,
          cow_id bigint not null references cow,
          calved_on date not null,
          last_milked_on date check (last_milked_on >= calved_on));
        create index lactation_by_cow on lactation (cow_id, calved_on)
        """,
    ),
    db_rules.always(
      "lactations_are_apart",
      "lactation",
      """
        not exists (
          select 1 from lactation other
          where other.cow_id = lactation.cow_id and other.id <> lactation.id
            and other.calved_on <= lactation.calved_on
            and (other.last_milked_on is null or other.last_milked_on >= lactation.calved_on))
        """,
      message: "a cow's lactations can't overlap: milking has to stop before she calves again",
    ),
    db_rules.always(
      "calves_after_birth",
      "cow",
      "not exists (select 1 from lactation where cow_id = cow.id and calved_on <= cow.born_on)",
      message: "a cow has to be born before she calves",
    ),
    db_rules.always(
      "stops_before_leaving",
      "cow",
      """
        left_on is null or not exists (
          select 1 from lactation
          where cow_id = cow.id and (last_milked_on is null or last_milked_on > cow.left_on))
        """,
      message: "a cow's milking has to stop by the day that she leaves the herd",
    ),
    db.step(
      "create_test_results",
      """
        create table weighing (
          lactation_id bigint not null references lactation,
          day date not null,
          milking text not null check (milking in ('morning', 'evening')),
          kg numeric(5, 2) not null check (kg between 0 and 100),
          primary key (lactation_id, day, milking));
        create table fat_result (
          lactation_id bigint not null references lactation,
          day date not null,
          percent numeric(4, 2) not null check (percent between 0 and 20),
          primary key (lactation_id, day))
        """,
    ),
    db_rules.always(
      "weighed_while_in_milk",
      "weighing",
      """
        exists (
          select 1 from lactation
          where id = weighing.lactation_id and calved_on <= weighing.day
            and (last_milked_on is null or last_milked_on >= weighing.day))
        """,
      message: "that would leave a weight outside its lactation",
    ),
    db_rules.always(
      "sampled_while_in_milk",
      "fat_result",
      """
        exists (
          select 1 from lactation
          where id = fat_result.lactation_id and calved_on <= fat_result.day
            and (last_milked_on is null or last_milked_on >= fat_result.day))
        """,
      message: "that would leave a butterfat result outside its lactation",
    ),
    // The next rule would keep a token that was issued to the admin from ever being revoked.
    db.step(
      "move_admin_token",
      """
        with issued as (select token_hash from account where id = 1 and token_hash is not null),
          cleared as (update account set token_hash = null where id = 1 returning id)
        insert into account (name, role, token_hash)
        select 'admin (issued token)', 'owner', token_hash from issued, cleared
        """,
    ),
    db_rules.on_update(
      "admin_is_fixed",
      "account",
      "old.id <> 1",
      message: "the admin's token is a setting: change ADMIN_TOKEN, and restart the server",
    ),
    db.step(
      "add_do_not_breed_since",
      "alter table cow add column do_not_breed_since date check (do_not_breed_since >= born_on)",
    ),
  ]
}
