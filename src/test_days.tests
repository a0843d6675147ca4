import keys
import tasks
import server/scenarios
import server/test_db
import ./scenes { add_person, calve, enter_cow, owner, test_keys, with_server }

with scenarios
with Keys, keys.KeyChecks = test_keys()

test "results are only taken for days on which she was milked" {
  with_server(() => {
    (ann, tess) = (add_person("ann", :family), add_person("tess", :tester))
    cow = enter_cow(ann, "A1")
    _ = calve(ann, cow, "2026-01-10", "2026-11-10")
    _ = calve(ann, cow, "2027-01-10")
    for (day, status) in [
      ("2026-01-09", 409),
      ("2026-01-10", 204),
      ("2026-11-10", 204),
      ("2026-11-11", 409),
      ("2027-03-01", 204),
      ("2027-03-02", 400),
      ("2027-02-29", 404),
      ("0000-01-01", 404),
    ] {
      expect ann.put("/cows/{cow}/weights/{day}/morning", `{"kg":12}`).status() == status
      expect tess.put("/cows/{cow}/butterfat/{day}", `{"percent":4.1}`).status() == status
    }
  })
}

test "a weight has a range, and can be corrected or removed" {
  with_server(() => {
    ann = add_person("ann", :family)
    _ = calve(ann, enter_cow(ann, "A1"), "2027-01-10")
    path = "/cows/1/weights/2027-02-01/evening"
    for (kg, status) in [("-0.01", 400), ("100.01", 400), ("0", 204), ("100", 204), ("9.25", 204)] {
      expect ann.put(path, "\{\"kg\":{kg}}").status() == status
    }

    expect test_db.rows("select milking, kg from weighing") == [["evening", "9.25"]]
    expect ann.delete("/cows/1/weights/2027-02-01/morning").status() == 404
    expect ann.delete(path).status() == 204
    expect test_db.rows("select kg from weighing").is_empty()
  })
}

test "only a tester records butterfat, and a tester records no weights" {
  with_server(() => {
    (ann, tess) = (add_person("ann", :family), add_person("tess", :tester))
    _ = calve(ann, enter_cow(ann, "A1"), "2027-01-10")
    path = "/cows/1/butterfat/2027-02-01"
    for other in [ann, owner(), add_person("vic", :adviser)] {
      expect other.put(path, `{"percent":4}`).status() == 403
    }

    expect tess.put("/cows/1/weights/2027-02-01/morning", `{"kg":12}`).status() == 403
    expect tess.put(path, `{"percent":410}`).status() == 400
    expect tess.put(path, `{"percent":4.10}`).status() == 204
    expect tess.delete(path).status() == 204
    expect tess.delete(path).status() == 404
  })
}

test "a lactation's dates can't be changed to leave a result outside it" {
  with_server(() => {
    (ann, tess) = (add_person("ann", :family), add_person("tess", :tester))
    _ = calve(ann, enter_cow(ann, "A1"), "2027-01-10")
    _ = ann.put("/cows/1/weights/2027-02-01/morning", `{"kg":12}`)
    _ = tess.put("/cows/1/butterfat/2027-02-10", `{"percent":4}`)
    expect ann.patch("/lactations/1", `{"calved_on":"2027-02-02"}`).status() == 409
    expect ann.patch("/lactations/1", `{"last_milked_on":"2027-02-09"}`).status() == 409
    expect ann.delete("/lactations/1").status() == 409

    narrowest = `{"calved_on":"2027-02-01","last_milked_on":"2027-02-10"}`
    expect ann.patch("/lactations/1", narrowest).status() == 204
  })
}

test "of a weight and an earlier stop that are sent at once, only one is kept" {
  with_server(() => {
    (ann, bo) = (add_person("ann", :family), add_person("bo", :family))
    _ = calve(ann, enter_cow(ann, "A1"), "2027-01-10")
    statuses = tasks.map_index(2, i => {
      if i == 0 {
        return ann.put("/cows/1/weights/2027-02-20/morning", `{"kg":12}`).status()
      }

      bo.patch("/lactations/1", `{"last_milked_on":"2027-02-10"}`).status()
    })

    expect statuses.has(204) and statuses.has(409)
  })
}
