// These tests find each route by themselves, including any that's added later.
import json
import keys
import server/access_test { Customer }
import server/request_search
import server/scenarios
import server/test_db
import ./scenes { add_person, calve, enter_cow, owner, test_keys, weigh, with_server }

with scenarios
with Keys, keys.KeyChecks = test_keys()

fn set_up_farm(name: Str) -> Customer {
  family = add_person("{name} family", :family)
  tester = add_person("{name} tester", :tester)
  adviser = add_person("{name} adviser", :adviser)

  dam = enter_cow(family, "{name} dam", "2020-01-01")
  cow = enter_cow(family, "{name} cow", sire: name, dam_id: dam)
  _ = family.patch("/cows/{cow}", json.object().put("dam_id", dam).finish())
  _ = family.delete("/cows/{enter_cow(family, "{name} mistake")}")
  _ = calve(family, dam, "2026-01-01", "2026-10-01")
  _ = family.patch("/cows/{dam}", `{"left_on":"2026-10-01"}`)
  _ = calve(family, cow, "2027-01-01")
  weigh(family, cow, "2027-02-01", 12, 10)
  weigh(family, cow, "2027-02-20", 8, 6)
  _ = family.delete("/cows/{cow}/weights/2027-02-20/evening")
  for day in ["2027-02-01", "2027-02-20"] {
    _ = tester.put("/cows/{cow}/butterfat/{day}", `{"percent":4}`)
  }

  _ = tester.delete("/cows/{cow}/butterfat/2027-02-20")
  next_page = adviser.get("/cows/{cow}/test-days?limit=1").text_at("next")
  _ = adviser.get("/cows/{cow}/test-days?after={next_page}")

  Customer {
    people: [family, tester, adviser],
    staff: [owner()],
    staff_only: ["/accounts/*"],
    never_changes: [
      ([tester, adviser], "select * from cow"),
      ([tester, adviser], "select * from lactation"),
      ([tester, adviser], "select * from weighing"),
      ([family, adviser], "select * from fat_result"),
    ],
    refused: [
      (adviser, "POST PUT PATCH DELETE /*"),
      (tester, "POST PUT PATCH DELETE /* except /cows/:cow_id/butterfat/*"),
    ],
  }
}

test "each role changes only its own records" {
  set_time_limit(5m)
  access_test.run(with_server, set_up_farm, [:shared("/*")], read_rows: test_db.rows)
}

test "no sequence of requests gets a 500" (seed: request_search.Seed) {
  set_time_limit(5m)
  request_search.run(with_server, seed, set_up_farm, requests: 200)
}
