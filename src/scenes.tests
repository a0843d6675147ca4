// Helpers for the tests that run the real server beside an empty database, on a simulated network
// and clock. A scene begins on 2027-03-01, just after 09:00 UTC.
import json
import keys { FakeKeys }
import server/db { Schema }
import server/scenarios { Reply, TestClient, as_user }
import server/test_db
import ./access { Role }
import ./database
import ./main
import ./units { Kg }

const admin_token: Str = "the admin's token for tests"

// The test database accepts any client, so its password is empty.
pub fn test_keys() -> FakeKeys {
  FakeKeys.with_keys([("DATABASE_URL", "".bytes), ("ADMIN_TOKEN", admin_token.bytes)])
}

pub fn with_settings(settings: [Str], scene: fn()) {
  test_db.run(main.main, database.Migrations.steps, settings: settings, scene)
}

pub fn with_server(scene: fn()) { with_settings([], scene) }

pub fn with_token(name: Str, token: Str) -> TestClient {
  as_user(name).with_header("authorization", "Bearer {token}")
}

pub fn owner() -> TestClient { with_token("admin", admin_token) }

pub fn add_person(name: Str, role: Role) -> TestClient {
  body = json.object().put("name", name).put("role", role).finish()
  id = owner().post("/accounts", body).int_at("id")
  with_token(name, owner().post("/accounts/{id}/token", "").text_at("token"))
}

data NewCow is json.Json { tag: Text, born_on: Text, sire: Text?, dam_id: Int? }

// The reply has her `id`, unless she was refused.
pub fn try_to_enter_cow(
  family: TestClient,
  tag: Str,
  born_on: Str = "2024-01-01",
  sire: Str? = none,
  dam_id: Int? = none,
) -> Reply {
  family.post("/cows", json.encode(NewCow { tag, born_on, sire, dam_id }))
}

// Returns her id.
pub fn enter_cow(
  family: TestClient,
  tag: Str,
  born_on: Str = "2024-01-01",
  sire: Str? = none,
  dam_id: Int? = none,
) -> Int {
  reply = try_to_enter_cow(family, tag, born_on, sire, dam_id)
  expect reply.status() == 201
  reply.int_at("id")
}

data Calving is json.Json { calved_on: Text, last_milked_on: Text? }

pub fn calve(family: TestClient, cow: Int, calved_on: Str, last_milked_on: Str? = none) -> Reply {
  family.post("/cows/{cow}/lactations", json.encode(Calving { calved_on, last_milked_on }))
}

pub fn weigh(family: TestClient, cow: Int, day: Str, morning: Kg, evening: Kg) {
  for (milking, kg) in [("morning", morning), ("evening", evening)] {
    body = json.object().put("kg", kg).finish()
    expect family.put("/cows/{cow}/weights/{day}/{milking}", body).status() == 204
  }
}

// Pairs of spellings, and whether they're the same name.
pub const spellings: List<(Text, Text, Bool)> = [
  ("O'Man", "O’Man", true),
  ("IŞIK", "Işık", true),
  ("İnci", "inci", true),
  ("Big Ben", "Big  Ben", true),
  ("Big Ben", "Big\u{a0}Ben", true),
  ("Straße", "STRASSE", true),
  ("ΟΔΟΣ", "οδος", true),
  ("Éire", "E\u{301}ire", true),
  ("Éire", "Eire", false),
  ("Big Ben", "BigBen", false),
]
