import keys
import tasks
import server/scenarios { anonymous, wait }
import ./scenes { add_person, owner, test_keys, with_server }

with scenarios
with Keys, keys.KeyChecks = test_keys()

test "only an owner manages accounts" {
  with_server(() => {
    for role in [Role.family, Role.tester, Role.adviser] {
      person = add_person(role.name, role)
      expect person.get("/accounts").status() == 403
      expect person.post("/accounts", `{"name":"me","role":"owner"}`).status() == 403
      expect person.post("/accounts/1/token", "").status() == 403
      expect person.delete("/accounts/2/token").status() == 403
    }

    expect anonymous().get("/accounts").status() == 401
    expect owner().get("/accounts").json_at("items.2") == `{"id":3,"name":"tester","role":"tester"}`
  })
}

test "a token stops working once it's replaced or revoked" {
  with_server(() => {
    (ann, bo) = (add_person("ann", :owner), add_person("bo", :owner))
    expect ann.get("/accounts").status() == 200 and bo.get("/accounts").status() == 200
    expect owner().post("/accounts/2/token", "").status() == 201
    expect owner().delete("/accounts/3/token").status() == 204
    expect ann.get("/accounts").status() == 401 and bo.get("/accounts").status() == 401
  })
}

test "an owner whose token is revoked can't finish a slow request for a new one" {
  with_server(() => {
    ann = add_person("ann", :owner)
    statuses = tasks.map_index(2, i => {
      if i == 0 {
        return ann.with_slow_body(1s).post("/accounts/2/token", "\{      }").status()
      }

      wait(300ms)
      owner().delete("/accounts/2/token").status()
    })

    expect statuses == [401, 204]
  })
}
