// How many of a cow's days are compared, in each report that scores her.
import keys
import server/scenarios
import ../scenes { calve, enter_cow, owner, test_keys, weigh, with_server }
import ../units { Kg }
import ./helpers {
  breeding_list, correct, enter_milkers, merits, on_day, rankings_on, reasons, rows, scores, sires,
}

with scenarios
with Keys, keys.KeyChecks = test_keys()

// She calves on the first of that month, and is tested on each 15th until October.
fn enter_season(tag: Str, month: Int, kg: Kg) {
  cow = enter_cow(owner(), tag, "2019-01-01")
  expect calve(owner(), cow, "2026-{month.zero_pad(2)}-01", "2026-10-31").status() == 201
  half = kg.div(2, :half_up)
  for tested in month..=10 {
    weigh(owner(), cow, "2026-{tested.zero_pad(2)}-15", half, half)
  }
}

// Cows 1 and 2 are A and S, who are both by Duke, and are further along than B and C.
fn enter_four_stages(c_last_test: Int) {
  enter_milkers(["A"], [(30, 15), (90, 15), (200, 35)])
  enter_milkers(["S"], [(30, 36), (200, 36)])
  enter_milkers(["B"], [(30, 30), (120, 30)])
  enter_milkers(["C"], [(30, 30), (c_last_test, 30)])
  for cow in [1, 2] { correct(cow, `{"sire":"Duke"}`) }
}

fn herdmates_of(cow: Int) -> List<Text> {
  group = owner().get("/cows/{cow}/herdmates?as_of=2026-12-01")
  rows(group, "herdmates", ["cow_id", "days_compared"])
}

test "a cow has no rank, herdmates or score as a daughter until she has 60 days to compare" {
  cases: List<List<(Int, Kg)>> = [[(5, 23)], [(30, 33), (59, 33)]]
  tests = each(cases)
  with_server(() => {
    enter_milkers(["A"], tests)
    enter_milkers(["B", "C"], [(30, 30), (60, 30), (90, 30)])
    expect reasons(rankings_on(90), "unranked")
      == ["A too_few_days", "B too_few_herdmates", "C too_few_herdmates"]
    expect owner().get("/cows/1/herdmates?as_of={on_day(90)}").json_at("herdmates") == "[]"

    _ = owner().patch("/cows/1", `{"sire":"Duke"}`)
    expect owner().get("/daughters/sires").json_at("parents.0.daughters")
      == `[{"cow_id":1,"tag":"A","percent_of_herdmates":null,"lactations_scored":0}]`
  })
}

test "a poor cow who calved a month before the others is last, and lowers her sire's score" {
  with_server(() => {
    enter_season("A", 1, 15)
    enter_season("S", 2, 36)
    for i in 0..10 { enter_season("C{i}", 2, 30) }
    for cow in [1, 2] { correct(cow, `{"sire":"Duke"}`) }

    expect scores(rankings_on(335)).last() == "A 49.1 257"
    expect rankings_on(335).int_at("ranked.11.herdmates") == 11
    list = breeding_list()
    expect merits(list)[0] == "1 S 104.6" and merits(list)[11] == "12 A 86.0"
    expect rows(list, "ranked.11.lactations", ["days_compared"]) == ["257"]
    expect sires() == ["Duke 85.0"]
  })
}

test "each score is over the most days that two of its own allowed herdmates have" {
  with_server(() => {
    enter_four_stages(c_last_test: 90)
    expect scores(rankings_on(335)) == ["S 157.5 120", "B 116.0 120", "C 111.1 90", "A 47.6 120"]
    expect herdmates_of(1) == ["2 120", "3 120"]
    expect herdmates_of(2) == ["1 120", "3 120"]
    expect sires() == ["Duke 85.0"]
    shown = rows(breeding_list(), "ranked", ["tag", "merit"])
    expect shown.has("A 92.8") and shown.has("S 105.8")
  })
}

test "days aren't cut to those of a cow who has under 60" {
  with_server(() => {
    enter_four_stages(c_last_test: 59)
    expect scores(rankings_on(335)) == ["S 157.5 120", "B 116.0 120", "A 47.6 120"]
    expect sires() == ["Duke null"]
    expect rows(breeding_list(), "ranked", ["tag", "merit"]).has("A 91.3")
  })
}

test "a dam's days are cut once her daughter is left out, for her granddaughter's row too" {
  with_server(() => {
    enter_milkers(["N"], [(30, 36), (120, 36), (300, 18)])
    enter_milkers(["M", "B"], [(30, 30), (300, 30)])
    enter_milkers(["C"], [(30, 30), (120, 30)])
    correct(1, `{"born_on":"2014-01-01"}`)
    correct(2, `{"dam_id":1}`)
    _ = enter_cow(owner(), "H", "2025-06-01", dam_id: 2)

    expect scores(rankings_on(335)).has("N 101.9 300")
    dams = owner().get("/daughters/dams?as_of=2026-12-01")
    expect rows(dams, "parents", ["name", "dam.percent_of_herdmates"]) == ["N 120.0"]
    list = breeding_list()
    expect merits(list) == ["1 M 103.0", "2 H 102.3", "3 N 100.6", "4 B 99.7", "5 C 99.0"]
    expect list.json_at("ranked.0.dam_percent") == "120.0"
    expect list.json_at("ranked.1.granddam_percent") == "120.0"
  })
}
