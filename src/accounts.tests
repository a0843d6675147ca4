import keys
import tasks
import server/scenarios { Reply, TestClient, anonymous, wait }
import server/test_db
import ./database
import ./main
import ./scenes { add_person, calve, enter_cow, owner, test_keys, weigh, with_server, with_token }

with scenarios
with Keys, keys.KeyChecks = test_keys()

test "only an owner manages accounts" {
  with_server(() => {
    for role in [Role.family, Role.tester, Role.adviser] {
      person = add_person(role.name, role)
      expect person.get("/accounts").status() == 403
      expect person.post("/accounts", `{"name":"me","role":"owner"}`).status() == 403
      expect person.post("/accounts/1/token", "").status() == 403
      expect person.delete("/accounts/2/token").status() == 403
    }

    expect anonymous().get("/accounts").status() == 401
    expect owner().get("/accounts").json_at("items.2") == `{"id":3,"name":"tester","role":"tester"}`
  })
}

test "a token stops working once it's replaced or revoked" {
  with_server(() => {
    (ann, bo) = (add_person("ann", :owner), add_person("bo", :owner))
    expect ann.get("/accounts").status() == 200 and bo.get("/accounts").status() == 200
    expect owner().post("/accounts/2/token", "").status() == 201
    expect owner().delete("/accounts/3/token").status() == 204
    expect ann.get("/accounts").status() == 401 and bo.get("/accounts").status() == 401
  })
}

test "an owner whose token is revoked can't finish a slow request for a new one" {
  with_server(() => {
    ann = add_person("ann", :owner)
    path = "/accounts/2/token"
    expect overtake(ann, "POST", path, `{    }`, () => owner().delete(path)) == [401, 204]
  })
}

// Each write of the API, with a role that may send it. They all work on `enter_records`.
const writes: List<(Role, Text, Text, Text)> = [
  (:owner, "POST", "/accounts", `{"name":"me again","role":"owner"}`),
  (:owner, "POST", "/accounts/2/token", `{    }`),
  (:owner, "DELETE", "/accounts/2/token", `{    }`),
  (:family, "POST", "/cows", `{"tag":"C3","born_on":"2024-01-01"}`),
  (:family, "PATCH", "/cows/1", `{"name":"Bess"}`),
  (:family, "DELETE", "/cows/2", `{    }`),
  (:family, "POST", "/cows/2/lactations", `{"calved_on":"2027-01-01"}`),
  (:family, "PATCH", "/lactations/1", `{"last_milked_on":"2027-02-20"}`),
  (:family, "DELETE", "/lactations/2", `{    }`),
  (:family, "PUT", "/cows/1/weights/2027-02-01/morning", `{"kg":1}`),
  (:family, "DELETE", "/cows/1/weights/2027-02-01/morning", `{    }`),
  (:tester, "PUT", "/cows/1/butterfat/2027-02-01", `{"percent":1}`),
  (:tester, "DELETE", "/cows/1/butterfat/2027-02-01", `{    }`),
]

fn enter_records() {
  for tag in ["A1", "B2"] { _ = enter_cow(owner(), tag) }
  _ = calve(owner(), 1, "2027-01-01")
  _ = calve(owner(), 1, "2026-01-01", "2026-10-01")
  weigh(owner(), 1, "2027-02-01", 12, 10)
  _ = add_person("tess", :tester).put("/cows/1/butterfat/2027-02-01", `{"percent":4}`)
}

// The statuses of a slow request, and of the owner's request that overtakes it.
fn overtake(slow: TestClient, method: Str, path: Str, body: Str, by: fn() -> Reply) -> List<Int> {
  tasks.map_index(2, i => {
    if i == 0 {
      return slow.with_slow_body(1s).call(method, path, body).status()
    }

    wait(300ms)
    by().status()
  })
}

test "no write is saved once its token has been revoked or replaced" {
  set_time_limit(2m)
  (role, method, path, body) = writes[each(0..writes.size)]
  with_server(() => {
    enter_records()
    for (id, ending, status) in [(3, "DELETE", 204), (4, "POST", 201)] {
      leaver = add_person("leaver {id}", role)
      token = "/accounts/{id}/token"
      statuses = overtake(leaver, method, path, body, () => owner().call(ending, token, ""))
      expect statuses == [401, status]
    }

    // The same request works for someone whose token still stands.
    stayer = add_person("stayer", role)
    expect overtake(stayer, method, path, body, () => owner().delete("/accounts/4/token"))[0] < 300
  })
}

test "the admin's token is a setting, so a request to revoke it is refused" {
  with_server(() => {
    reply = add_person("ann", :owner).delete("/accounts/1/token")
    expect reply.status() == 409 and reply.contains("ADMIN_TOKEN")
  })
}

test "for every account, a token stops working exactly if the owner is told that it has" {
  method = each("DELETE", "POST")
  with_server(() => {
    holders = [owner()] + Role.all.map(role => add_person(role.name, role))
    manager = add_person("manager", :owner)
    for i, holder in holders {
      is_ended = manager.call(method, "/accounts/{i + 1}/token", "").status() < 300
      expect holder.get("/cows").status() == if is_ended { 401 } else { 200 }
      expect is_ended or i == 0
    }
  })
}

test "a token that an older build issued to the admin gets an account, and can be revoked there" {
  older_steps = database.Migrations.steps[..12]  // Those before move_admin_token.
  issue: Sql = "update account set token_hash = sha256('an older token') where id = 1"
  test_db.run(main.main, older_steps, inserts: [issue], () => {
    holder = with_token("holder", "an older token")
    expect holder.get("/accounts").text_at("items.1.name") == "admin (issued token)"
    expect owner().delete("/accounts/2/token").status() == 204
    expect holder.get("/accounts").status() == 401
  })
}
