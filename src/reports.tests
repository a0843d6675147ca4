import keys
import server/scenarios { TestClient }
import ./scenes { add_person, calve, enter_cow, test_keys, weigh, with_server }
import ./units { Kg }

with scenarios
with Keys, keys.KeyChecks = test_keys()

// Cows 1 to 4 calve together, and give 20, 24, 28 and 32 kg on their 32nd day.
fn enter_herd(family: TestClient) {
  for i in 0..4 {
    cow = enter_cow(family, "C{i + 1}")
    _ = calve(family, cow, "2027-01-01")
    weigh(family, cow, "2027-02-01", Kg(11 + 2 * i), Kg(9 + 2 * i))
  }
}

test "an adviser reads the rankings, and the herdmates behind them" {
  with_server(() => {
    enter_herd(add_person("ann", :family))
    vic = add_person("vic", :adviser)
    expect vic.get("/rankings").json_at("ranked.0")
      == `{"rank":1,"cow_id":4,"tag":"C4","percent_of_herdmates":133.3,"lactation_id":4,`
        + `"days_compared":32,"kg_per_day":32.00,"herdmates":3,"herdmate_kg_per_day":24.00}`

    group = vic.get("/cows/2/herdmates")
    expect group.int_at("herdmates.size") == 3
    expect group.json_at("herdmates.1")
      == `{"cow_id":3,"lactation_id":3,"days_compared":32,"kg_per_day":28.00}`

    expect vic.get("/rankings?by=fat").text_at("unranked.0.reason") == "not_tested"
    expect vic.get("/rankings?as_of=2027-01-31").int_at("unranked.size") == 4
    expect vic.get("/rankings?as_of=2026-12-31").int_at("unranked.size") == 0
    expect vic.get("/rankings?by=cream").status() == 400
    expect vic.get("/cows/5/herdmates").status() == 404
  })
}

test "yesterday's drop is on the morning's list, until its weight is corrected" {
  with_server(() => {
    ann = add_person("ann", :family)
    enter_herd(ann)
    weigh(ann, 1, "2027-02-28", 10, 9)
    weigh(ann, 2, "2027-02-28", 12, 9.6)
    weigh(ann, 3, "2027-02-28", 14, 14)
    weigh(ann, 4, "2027-02-28", 16, 1.6)
    _ = ann.put("/cows/4/weights/2027-03-01/morning", `{"kg":9}`)
    expect ann.get("/drops").json_at("flagged")
      == `[{"cow_id":4,"tag":"C4","tested_on":"2027-02-28","kg":17.60,`
        + `"previous_tested_on":"2027-02-01","previous_kg":32.00,`
        + `"drop_percent":45.0,"herd_drop_percent":5.0,"herdmates":3}]`
    expect ann.get("/drops?as_of=2027-02-27").int_at("unchecked.size") == 4

    weigh(ann, 4, "2027-02-28", 16, 16)
    expect ann.get("/drops").body
      == `{"as_of":"2027-03-01","flagged":[],`
        + `"unchecked":[{"cow_id":4,"tag":"C4","reason":"half_weighed"}]}`
  })
}

test "a cow whose latest weights lack a milking is listed as unchecked" {
  with_server(() => {
    ann = add_person("ann", :family)
    enter_herd(ann)
    for cow in 1..=4 { weigh(ann, cow, "2027-02-27", 15, 15) }
    _ = ann.put("/cows/2/weights/2027-02-28/evening", `{"kg":3}`)
    expect ann.get("/drops").json_at("unchecked")
      == `[{"cow_id":2,"tag":"C2","reason":"half_weighed"}]`
    expect ann.get("/drops?as_of=2027-02-27").json_at("unchecked") == "[]"
  })
}

test "an adviser compares daughters by sire and by dam" {
  with_server(() => {
    (ann, vic) = (add_person("ann", :family), add_person("vic", :adviser))
    enter_herd(ann)
    _ = enter_cow(ann, "Old", "2020-01-01")
    _ = ann.patch("/cows/4", `{"sire":"Duke","dam_id":5}`)
    expect vic.get("/daughters/sires").json_at("parents")
      == `[{"name":"Duke","percent_of_herdmates":133.3,"daughters_scored":1,"daughters":`
        + `[{"cow_id":4,"tag":"C4","percent_of_herdmates":133.3,"lactations_scored":1}],`
        + `"dam":null}]`
    expect vic.get("/daughters/dams").text_at("parents.0.name") == "Old"
    expect vic.get("/daughters/dams?by=fat").int_at("parents.0.daughters_scored") == 0
    expect vic.get("/daughters/aunts").status() == 404
  })
}
