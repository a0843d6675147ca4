// GET /rankings and a cow's /herdmates, on the running server.
import keys
import server/scenarios
import ../scenes { add_person, calve, owner, test_keys, weigh, with_server }
import ./helpers {
  breeding_list, enter_four_cows, enter_milkers, merits, on_day, rankings_on, reasons, rows, scores,
}

with scenarios
with Keys, keys.KeyChecks = test_keys()

test "an adviser reads the rankings, and the herdmates behind them" {
  with_server(() => {
    enter_four_cows(add_person("ann", :family))
    vic = add_person("vic", :adviser)
    expect vic.get("/rankings").json_at("ranked.0")
      == `{"rank":1,"cow_id":4,"tag":"C4","percent_of_herdmates":133.3,"lactation_id":4,`
        + `"days_compared":63,"kg_per_day":32.00,"herdmates":3,"herdmate_kg_per_day":24.00}`

    group = vic.get("/cows/2/herdmates")
    expect group.int_at("herdmates.size") == 3
    expect group.json_at("herdmates.1")
      == `{"cow_id":3,"lactation_id":3,"days_compared":63,"kg_per_day":28.00}`

    expect vic.get("/rankings?by=fat").text_at("unranked.0.reason") == "not_tested"
    expect vic.get("/rankings?as_of=2027-01-31").int_at("unranked.size") == 4
    expect vic.get("/rankings?as_of=2026-11-30").int_at("unranked.size") == 0
    expect vic.get("/rankings?by=cream").status() == 400
    expect vic.get("/cows/5/herdmates").status() == 404
  })
}

test "a cow is ranked from her test on day 60" {
  with_server(() => {
    enter_milkers(["A"], [(30, 33), (60, 33)])
    enter_milkers(["B", "C"], [(30, 30), (60, 30), (90, 30)])
    expect scores(rankings_on(90)) == ["A 110.0 60", "B 95.2 60", "C 95.2 60"]
    expect reasons(rankings_on(59), "unranked")[0] == "A too_few_days"
    expect reasons(rankings_on(29), "unranked")[0] == "A not_tested"
  })
}

test "one early test doesn't replace the rank that she earned in her last lactation" {
  with_server(() => {
    enter_milkers(["A"], [(5, 23)])
    enter_milkers(["B", "C"], [(30, 30), (60, 30), (90, 30)])
    earlier = calve(owner(), 1, "2025-01-01", "2025-10-01").int_at("id")
    for day in ["2025-01-30", "2025-03-31"] { weigh(owner(), 1, day, 16.5, 16.5) }

    expect scores(rankings_on(90)) == ["A 110.0 90", "B 95.2 90", "C 95.2 90"]
    expect rankings_on(90).int_at("ranked.0.lactation_id") == earlier
    group = owner().get("/cows/1/herdmates?as_of={on_day(90)}")
    expect rows(group, "herdmates", ["cow_id", "days_compared"]) == ["2 90", "3 90"]
  })
}

test "fat is compared only as far as a cow's latest butterfat result" {
  with_server(() => {
    tess = add_person("tess", :tester)
    enter_milkers(["A", "B", "C"], [(30, 20), (60, 20), (300, 20)])
    for cow in 1..=3 {
      for day in [30, 60] {
        _ = tess.put("/cows/{cow}/butterfat/{on_day(day)}", `{"percent":3.6}`)
      }

      if cow > 1 {
        _ = tess.put("/cows/{cow}/butterfat/{on_day(300)}", `{"percent":4.6}`)
      }
    }

    by_fat = rankings_on(300, "fat")
    expect scores(by_fat) == ["A 100.0 60", "B 100.0 60", "C 100.0 60"]
    expect reasons(by_fat, "unranked").is_empty()
    expect scores(rankings_on(299, "fat")) == ["A 100.0 60", "B 100.0 60", "C 100.0 60"]
    expect scores(rankings_on(300)) == ["A 100.0 300", "B 100.0 300", "C 100.0 300"]

    // Her total still has all 300 days.
    totals = tess.get("/cows/1/lactations?as_of={on_day(300)}")
    expect totals.json_at("lactations.0.fat_kg") == "216.00"
  })
}

test "a cow whose herdmates gave nothing has no rank, and no score to be bred by" {
  with_server(() => {
    enter_milkers(["A"], [(30, 30), (60, 30)])
    enter_milkers(["B", "C"], [(30, 0), (60, 0)])
    expect rows(rankings_on(335), "ranked", ["rank", "tag", "percent_of_herdmates"])
      == ["1 B 0.0", "1 C 0.0"]
    expect reasons(rankings_on(335), "unranked") == ["A herdmates_gave_nothing"]
    expect merits(breeding_list()) == ["1 B 90.9", "1 C 90.9"]
    expect reasons(breeding_list(), "excluded") == ["A no_scores"]
  })
}
