// GET /drops, on the running server.
import keys
import server/scenarios
import ../scenes { add_person, owner, test_keys, weigh, with_server }
import ../units { Kg }
import ./helpers { drops_on, enter_four_cows, enter_milkers, on_day, reasons, rows, weigh_day }

with scenarios
with Keys, keys.KeyChecks = test_keys()

fn flags_on(day: Int) -> List<Text> {
  fields = ["tag", "tested_on", "previous_kg", "drop_percent", "herd_drop_percent", "herdmates"]
  rows(drops_on(day), "flagged", fields)
}

// ## Flags

test "yesterday's drop is on the morning's list, until its weight is corrected" {
  with_server(() => {
    ann = add_person("ann", :family)
    enter_four_cows(ann)
    weigh(ann, 1, "2027-02-28", 10, 9)
    weigh(ann, 2, "2027-02-28", 12, 9.6)
    weigh(ann, 3, "2027-02-28", 14, 14)
    weigh(ann, 4, "2027-02-28", 16, 1.6)
    _ = ann.put("/cows/4/weights/2027-03-01/morning", `{"kg":9}`)
    expect ann.get("/drops").json_at("flagged")
      == `[{"cow_id":4,"tag":"C4","tested_on":"2027-02-28","kg":17.60,`
        + `"previous_tested_on":"2027-02-01","previous_kg":32.00,`
        + `"drop_percent":45.0,"herd_drop_percent":5.0,"herdmates":3}]`
    expect ann.get("/drops?as_of=2027-02-27").int_at("unchecked.size") == 4

    weigh(ann, 4, "2027-02-28", 16, 16)
    expect ann.get("/drops").body
      == `{"as_of":"2027-03-01","flagged":[],`
        + `"unchecked":[{"cow_id":4,"tag":"C4","reason":"half_weighed"}]}`
  })
}

test "a flagged cow who's weighed again alone keeps her flag until she recovers" {
  with_server(() => {
    enter_milkers(["A"], [(30, 30), (60, 15)])
    enter_milkers(["B", "C"], [(30, 30), (60, 29)])
    flag = `[{"cow_id":1,"tag":"A","tested_on":"2026-03-01","kg":15.00,`
      + `"previous_tested_on":"2026-01-30","previous_kg":30.00,`
      + `"drop_percent":50.0,"herd_drop_percent":3.3,"herdmates":2}]`
    cases: List<(Kg, Text)> = [(14, flag), (25.5, flag), (26, "[]")]
    for (kg, expected) in cases {
      weigh_day(1, 61, kg)
      expect drops_on(61).json_at("flagged") == expected
      expect reasons(drops_on(61), "unchecked") == ["A too_few_herdmates"]
      expect drops_on(60).json_at("flagged") == flag
    }
  })
}

test "flagged cows who are weighed again together keep their flags for 14 days" {
  (day, still_flagged) = each((74, 3), (75, 0))
  with_server(() => {
    enter_milkers(["A", "B", "C"], [(30, 30), (60, 15), (day, 15)])
    enter_milkers(["D", "E", "F", "G", "H"], [(30, 30), (60, 29)])
    expect rows(drops_on(day), "flagged", ["tag", "tested_on", "herdmates"])
      == ["A", "B", "C"][..still_flagged].map(tag => "{tag} 2026-03-01 7")
    expect reasons(drops_on(day), "unchecked").is_empty()
  })
}

test "a sick cow who's weighed the day before the herd's test is still flagged" {
  cases: List<(Kg, Kg, List<Text>)> = [
    (15, 14, ["A 2026-03-01 30.00 53.3 3.3 2"]),
    (20, 14, ["A 2026-03-01 20.00 30.0 3.3 2"]),
    (15, 26, []),
  ]
  (day_before, with_the_herd, expected) = each(cases)
  with_server(() => {
    enter_milkers(["A"], [(30, 30), (59, day_before), (60, with_the_herd)])
    enter_milkers(["B", "C"], [(30, 30), (60, 29)])
    expect flags_on(60) == expected
    expect reasons(drops_on(60), "unchecked").is_empty()
  })
}

test "sick cows who are weighed together are flagged at the herd's next test" {
  with_server(() => {
    enter_milkers(["A", "B", "C"], [(30, 30), (60, 30), (70, 15), (90, 15)])
    enter_milkers(["D", "E", "F", "G", "H"], [(30, 30), (60, 30), (90, 30)])
    expect flags_on(90) == ["A", "B", "C"].map(tag => "{tag} 2026-03-31 30.00 50.0 0.0 7")
    expect drops_on(90).text_at("flagged.0.previous_tested_on") == on_day(60)
    expect flags_on(70).is_empty()
  })
}

// README.md gives this as a limit.
test "herdmates who gave more between herd test days can hide a cow's drop" {
  with_server(() => {
    enter_milkers(["A"], [(30, 30), (60, 22)])
    enter_milkers(["B", "C", "D"], [(30, 30), (60, 30)])
    expect flags_on(60) == ["A 2026-03-01 30.00 26.7 0.0 3"]

    for cow in [2, 3] { weigh_day(cow, 45, 36) }
    expect drops_on(60).body == `{"as_of":"2026-03-01","flagged":[],"unchecked":[]}`
  })
}

// ## Unchecked cows

test "a cow whose latest weights lack a milking is listed as unchecked" {
  with_server(() => {
    ann = add_person("ann", :family)
    enter_four_cows(ann)
    for cow in 1..=4 { weigh(ann, cow, "2027-02-27", 15, 15) }
    _ = ann.put("/cows/2/weights/2027-02-28/evening", `{"kg":3}`)
    expect ann.get("/drops").json_at("unchecked")
      == `[{"cow_id":2,"tag":"C2","reason":"half_weighed"}]`
    expect ann.get("/drops?as_of=2027-02-27").json_at("unchecked") == "[]"
  })
}

test "a cow who missed a test that most of the herd had is unchecked" {
  with_server(() => {
    enter_milkers(["A"], [(30, 30), (60, 29)])
    enter_milkers(["B", "C"], [(30, 30), (60, 29), (90, 28)])
    expect reasons(drops_on(90), "unchecked")
      == ["A missed_test", "B too_few_herdmates", "C too_few_herdmates"]
    expect drops_on(89).body == `{"as_of":"2026-03-30","flagged":[],"unchecked":[]}`

    // Now only half were tested.
    enter_milkers(["D"], [(30, 30), (60, 29)])
    expect reasons(drops_on(90), "unchecked") == ["B too_few_herdmates", "C too_few_herdmates"]
  })
}

test "a flagged cow can be unchecked for three reasons at once" {
  with_server(() => {
    enter_milkers(["A"], [(30, 30), (60, 15), (61, 14)])
    expect owner().put("/cows/1/weights/{on_day(62)}/morning", `{"kg":7}`).status() == 204
    enter_milkers(["B", "C"], [(30, 30), (60, 30), (90, 30)])
    expect flags_on(90) == ["A 2026-03-01 30.00 50.0 0.0 2"]
    expect reasons(drops_on(90), "unchecked") == [
      "A half_weighed",
      "A too_few_herdmates",
      "A missed_test",
      "B too_few_herdmates",
      "C too_few_herdmates",
    ]
  })
}
