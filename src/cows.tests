import keys
import server/scenarios { wait }
import ./scenes { add_person, enter_cow, test_keys, with_server, with_settings }

with scenarios
with Keys, keys.KeyChecks = test_keys()

test "the family adds a cow, finds her by her tag, and corrects her" {
  with_server(() => {
    ann = add_person("ann", :family)
    dam = enter_cow(ann, "A1", "2020-02-29")
    body = `{"tag":"B2","name":"Bess","born_on":"2023-04-01","dam_id":1,"sire":"Duke"}`
    id = ann.post("/cows", body).int_at("id")
    expect ann.patch("/cows/{id}", `{"name":null,"left_on":"2027-03-01"}`).status() == 204
    expect ann.get("/cows?tag=b2").json_at("items")
      == `[{"id":2,"tag":"B2","name":null,"born_on":"2023-04-01","dam_id":1,"sire":"Duke",`
        + `"left_on":"2027-03-01"}]`

    expect ann.delete("/cows/{dam}").status() == 409
    expect ann.delete("/cows/{id}").status() == 204
    expect ann.get("/cows/{id}").status() == 404
  })
}

test "a cow who couldn't exist is refused" {
  with_server(() => {
    ann = add_person("ann", :family)
    _ = enter_cow(ann, "A1", "2020-01-01")
    for (status, body) in [
      (409, `{"tag":"a1","born_on":"2023-01-01"}`),
      (400, `{"tag":"A1 ","born_on":"2023-01-01"}`),
      (400, `{"tag":"B","born_on":"0023-01-01"}`),
      (400, `{"tag":"B","born_on":"2027-03-02"}`),
      (400, `{"tag":"B","born_on":"2023-01-01","left_on":"2022-12-31"}`),
      (400, `{"tag":"B","born_on":"2023-01-01","left_on":"2027-03-02"}`),
      (409, `{"tag":"B","born_on":"2023-01-01","dam_id":99}`),
      (409, `{"tag":"B","born_on":"2020-01-01","dam_id":1}`),
      (201, `{"tag":"B","born_on":"2023-01-01","dam_id":1}`),
    ] {
      expect ann.post("/cows", body).status() == status
    }

    expect ann.patch("/cows/1", `{"dam_id":1}`).status() == 409
    expect ann.patch("/cows/1", `{"born_on":"2024-01-01"}`).status() == 409
  })
}

test "today is the day at the farm" {
  with_settings(["FARM_TZ=Pacific/Auckland"], () => {
    ann = add_person("ann", :family)
    calf = `{"tag":"C","born_on":"2027-03-02"}`
    expect ann.post("/cows", calf).text_at("code") == "future_date"
    wait(2h)
    expect ann.post("/cows", calf).status() == 201
  })
}

test "a tester or an adviser sees the cows, and can't add one" {
  with_server(() => {
    for role in [access.Role.tester, access.Role.adviser] {
      visitor = add_person(role.name, role)
      expect visitor.get("/cows").status() == 200
      expect visitor.post("/cows", `{"tag":"C","born_on":"2024-01-01"}`).status() == 403
    }
  })
}

test "a tester or an adviser can't delete a cow" {
  with_server(() => {
    ann = add_person("ann", :family)
    path = "/cows/{enter_cow(ann, "A1")}"
    expect add_person("tess", :tester).delete(path).status() == 403
    expect add_person("vic", :adviser).delete(path).status() == 403
    expect ann.delete(path).status() == 204
  })
}
