import json
import keys
import tasks
import server/db { Schema }
import server/scenarios { Reply, wait }
import server/test_db
import ./database
import ./main
import ./scenes {
  add_person, enter_cow, owner, spellings, test_keys, try_to_enter_cow, with_server, with_settings,
}

with scenarios
with Keys, keys.KeyChecks = test_keys()

fn retag(cow: Int, tag: Str) -> Reply {
  owner().patch("/cows/{cow}", json.object().put("tag", tag).finish())
}

// The tags of the cows that are found by this one.
fn look_up(tag: Str) -> List<Text> {
  found = owner().get("/cows?tag={tag.percent_encode()}")
  List.filled_by(found.int_at("items.size"), i => found.text_at("items.{i}.tag"))
}

test "the family adds a cow, finds her by her tag, and corrects her" {
  with_server(() => {
    ann = add_person("ann", :family)
    dam = enter_cow(ann, "A1", "2020-02-29")
    body = `{"tag":"B2","name":"Bess","born_on":"2023-04-01","dam_id":1,"sire":"Duke"}`
    id = ann.post("/cows", body).int_at("id")
    expect ann.patch("/cows/{id}", `{"name":null,"left_on":"2027-03-01"}`).status() == 204
    expect ann.get("/cows?tag=b2").json_at("items")
      == `[{"id":2,"tag":"B2","name":null,"born_on":"2023-04-01","dam_id":1,"sire":"Duke",`
        + `"left_on":"2027-03-01","do_not_breed_since":null}]`

    expect ann.delete("/cows/{dam}").status() == 409
    expect ann.delete("/cows/{id}").status() == 204
    expect ann.get("/cows/{id}").status() == 404
  })
}

test "a cow who couldn't exist is refused" {
  with_server(() => {
    ann = add_person("ann", :family)
    _ = enter_cow(ann, "A1", "2020-01-01")
    for (status, body) in [
      (409, `{"tag":"a1","born_on":"2023-01-01"}`),
      (400, `{"tag":"A1 ","born_on":"2023-01-01"}`),
      (400, `{"tag":"B","born_on":"0023-01-01"}`),
      (400, `{"tag":"B","born_on":"2027-03-02"}`),
      (400, `{"tag":"B","born_on":"2023-01-01","left_on":"2022-12-31"}`),
      (400, `{"tag":"B","born_on":"2023-01-01","left_on":"2027-03-02"}`),
      (409, `{"tag":"B","born_on":"2023-01-01","dam_id":99}`),
      (409, `{"tag":"B","born_on":"2020-01-01","dam_id":1}`),
      (201, `{"tag":"B","born_on":"2023-01-01","dam_id":1}`),
    ] {
      expect ann.post("/cows", body).status() == status
    }

    expect ann.patch("/cows/1", `{"dam_id":1}`).status() == 409
    expect ann.patch("/cows/1", `{"born_on":"2024-01-01"}`).status() == 409
  })
}

test "a cow can't be her own granddam" {
  with_server(() => {
    ann = add_person("ann", :family)
    (cow, daughter) = (enter_cow(ann, "A", "2020-01-01"), enter_cow(ann, "B", "2023-01-01"))
    expect ann.patch("/cows/{daughter}", json.object().put("dam_id", cow).finish()).status() == 204
    expect ann.patch("/cows/{cow}", json.object().put("dam_id", daughter).finish()).status() == 409
  })
}

test "only the family marks a cow as not for breeding, and clears the mark" {
  with_server(() => {
    ann = add_person("ann", :family)
    body = `{"tag":"A","born_on":"2019-01-01","do_not_breed_since":"2026-11-15"}`
    expect ann.post("/cows", body).status() == 201
    expect ann.patch("/cows/1", `{"name":"Bess"}`).status() == 204
    for visitor in [add_person("tess", :tester), add_person("vic", :adviser)] {
      expect visitor.patch("/cows/1", `{"do_not_breed_since":"2026-11-16"}`).status() == 403
      expect visitor.get("/cows/1").text_at("do_not_breed_since") == "2026-11-15"
    }

    expect ann.patch("/cows/1", `{"do_not_breed_since":null}`).status() == 204
    expect ann.get("/cows/1").json_at("do_not_breed_since") == "null"
  })
}

test "a cow's mark is dated from her birth to today" {
  with_server(() => {
    ann = add_person("ann", :family)
    path = "/cows/{enter_cow(ann, "A", "2019-01-01")}"
    for (day, added, corrected) in [
      ("2018-12-31", 400, 400),
      ("2027-03-02", 400, 400),
      ("2027-03-01", 201, 204),
      ("2019-01-01", 201, 204),
    ] {
      mark = json.object().put("do_not_breed_since", day)
      expect ann.patch(path, mark.finish()).status() == corrected
      new = mark.put("tag", day).put("born_on", "2019-01-01")
      expect ann.post("/cows", new.finish()).status() == added
    }

    expect ann.patch(path, `{"born_on":"2019-01-02"}`).status() == 400
  })
}

test "a cow who was saved before there were marks has none" {
  steps_before_marks = database.Migrations.steps[..14]
  old_cow: Sql = "insert into cow (tag, born_on) values ('A', '2019-01-01')"
  test_db.run(main.main, steps_before_marks, inserts: [old_cow], () => {
    expect owner().get("/cows/1").json_at("do_not_breed_since") == "null"
  })
}

test "today is the day at the farm" {
  with_settings(["FARM_TZ=Pacific/Auckland"], () => {
    ann = add_person("ann", :family)
    calf = `{"tag":"C","born_on":"2027-03-02"}`
    expect ann.post("/cows", calf).text_at("code") == "future_date"
    wait(2h)
    expect ann.post("/cows", calf).status() == 201
  })
}

test "a tester or an adviser sees the cows, and can't add one" {
  with_server(() => {
    for role in [access.Role.tester, access.Role.adviser] {
      visitor = add_person(role.name, role)
      expect visitor.get("/cows").status() == 200
      expect visitor.post("/cows", `{"tag":"C","born_on":"2024-01-01"}`).status() == 403
    }
  })
}

test "a tester or an adviser can't delete a cow" {
  with_server(() => {
    ann = add_person("ann", :family)
    path = "/cows/{enter_cow(ann, "A1")}"
    expect add_person("tess", :tester).delete(path).status() == 403
    expect add_person("vic", :adviser).delete(path).status() == 403
    expect ann.delete(path).status() == 204
  })
}

test "a tag is taken, and finds its cow, however it's typed" {
  (first, second, is_same) = each(spellings)
  with_server(() => {
    for tag in [first, "other"] { _ = enter_cow(owner(), tag) }
    expect look_up(second) == if is_same { [first] } else { [] }
    expect retag(2, second).status() == if is_same { 409 } else { 204 }
    expect owner().delete("/cows/2").status() == 204
    expect try_to_enter_cow(owner(), second).status() == if is_same { 409 } else { 201 }
  })
}

test "cows whose tags have come to match keep them, can be corrected, and are all found" {
  old_cows: Sql = """
    insert into cow (tag, born_on)
    values ('O''Man', '2019-01-01'), ('O’Man', '2019-01-01'), ('B', '2019-01-01')
    """
  test_db.run(main.main, database.Migrations.steps, inserts: [old_cows], () => {
    expect look_up("o‘man") == ["O'Man", "O’Man"]
    for correction in [`{"name":"Bess"}`, `{"tag":"O’Man"}`, `{"tag":"O’MAN"}`] {
      expect owner().patch("/cows/2", correction).status() == 204
    }

    expect try_to_enter_cow(owner(), "O‘Man").status() == 409
    expect retag(3, "O‘Man").status() == 409
    expect retag(2, "C").status() == 204
    expect retag(2, "O’Man").status() == 409
    expect look_up("O’Man") == ["O'Man"]
    expect owner().get("/cows?tag=O%00").status() == 400
  })
}

test "a tag that has come to match another can be retyped, unless only their capitals would differ" {
  old_cows: Sql =
    "insert into cow (tag, born_on) values ('O''Man', '2019-01-01'), ('O’Man', '2019-01-01')"
  test_db.run(main.main, database.Migrations.steps, inserts: [old_cows], () => {
    expect retag(2, "o'man").status() == 409
    expect retag(2, "O‘MAN").status() == 204
    expect look_up("o‘man") == ["O'Man", "O‘MAN"]
  })
}

test "of several who enter or correct to one tag at the same time, one gets it" {
  with_server(() => {
    cow = enter_cow(owner(), "A")
    statuses = simulate(only: [], () => {
      tasks.map(["O'Man", "O’Man", "O‘Man"], tag => {
        if tag == "O'Man" { return retag(cow, tag).status() }
        try_to_enter_cow(owner(), tag).status()
      })
    })

    expect statuses.count(status => status == 409) == 2 and look_up("O'Man").size == 1
  })
}
