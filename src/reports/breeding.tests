// GET /breeding-list, on the running server.
import json
import keys
import server/scenarios { Reply, TestClient }
import ../scenes { add_person, calve, enter_cow, owner, spellings, test_keys, weigh, with_server }
import ../units { Kg }
import ./helpers {
  breeding_list, correct, enter_milkers, enter_steady, merits, on_day, rankings_on, reasons, rows,
  sires,
}

with scenarios
with Keys, keys.KeyChecks = test_keys()

// Cows 1 to 6 are M, B, C, S, T and the heifer H. S and H are out of M, and share a sire with T.
fn enter_family(s_kg: Kg = 33) {
  enter_steady(["M"], 36)
  enter_steady(["B", "C"], 27)
  enter_steady(["S"], s_kg)
  enter_steady(["T"], 36)
  correct(1, `{"born_on":"2016-01-01","sire":"Rex"}`)
  correct(4, `{"sire":"Duke","dam_id":1}`)
  correct(5, `{"sire":"Duke"}`)
  _ = enter_cow(owner(), "H", "2025-06-01", sire: "DUKE", dam_id: 1)
}

// Cows 1 to 6 are N, M, B, C and the heifers H and J. M is out of N, H out of M, and J out of B.
fn enter_three_generations(n_kg: Kg = 36, m_has_calved: Bool = true) {
  enter_steady(["N"], n_kg)
  if m_has_calved { enter_steady(["M"], 30) } else { _ = enter_cow(owner(), "M", "2019-01-01") }
  enter_steady(["B", "C"], 30)
  correct(1, `{"born_on":"2014-01-01"}`)
  correct(2, `{"dam_id":1}`)
  _ = enter_cow(owner(), "H", "2025-06-01", dam_id: 2)
  _ = enter_cow(owner(), "J", "2025-06-01", dam_id: 3)
}

fn sample_steady(tester: TestClient, cow: Int, sample: Str) {
  for day in [30, 300] {
    _ = tester.put("/cows/{cow}/butterfat/{on_day(day)}", sample)
  }
}

fn families(list: Reply) -> List<Text> {
  rows(list, "ranked", ["rank", "tag", "merit", "family_percent", "dam_percent", "sisters_scored"])
}

fn dam_lines(list: Reply) -> List<Text> {
  rows(list, "ranked", [
    "rank", "tag", "merit", "family_percent", "dam_percent", "granddam_percent",
  ])
}

// ## Her own lactations, her dam and her sisters

test "on the breeding list, two good months don't outweigh a poor year" {
  with_server(() => {
    enter_milkers(["A"], [(30, 39), (60, 39)])
    enter_steady(["B", "C"], 30)
    enter_steady(["D"], 36)
    expect calve(owner(), 1, "2025-01-01", "2025-10-27").status() == 201
    for day in ["2025-01-30", "2025-10-27"] { weigh(owner(), 1, day, 13.5, 13.5) }

    expect rows(rankings_on(335), "ranked", ["rank", "tag"]).has("2 A")
    list = breeding_list()
    expect merits(list) == ["1 D 108.0", "2 B 98.9", "2 C 98.9", "4 A 96.5"]
    expect list.json_at("ranked.3")
      == `{"rank":4,"cow_id":1,"tag":"A","merit":96.5,"family_percent":100.0,"dam_percent":null,`
        + `"granddam_percent":null,"sisters_scored":0,"lactations":[`
        + `{"lactation_id":5,"days_compared":300,"percent_of_herdmates":84.4},`
        + `{"lactation_id":1,"days_compared":60,"percent_of_herdmates":121.9}]}`
    expect rows(list, "ranked", ["family_percent"]).all(percent => percent == "100.0")
    expect list.json_at("sire_known") == "null"
    expect reasons(breeding_list("2026-02-28"), "excluded")
      == ["A no_scores", "B no_scores", "C no_scores", "D no_scores"]
  })
}

test "a cow's dam and sisters count toward her merit, even once they've left" {
  with_server(() => {
    enter_family()
    list = add_person("vic", :adviser).get("/breeding-list?as_of=2026-12-01")
    expect families(list) == [
      "1 H 107.5 107.5 120.0 2",
      "2 T 106.3 100.9 null 1",
      "3 S 106.1 106.8 120.0 1",
      "4 M 105.7 100.0 null 0",
      "5 B 93.9 100.0 null 0",
      "5 C 93.9 100.0 null 0",
    ]
    expect List.filled_by(
      6,
      i => rows(list, "ranked.{i}.lactations", ["percent_of_herdmates"]).join(" "),
    ) == ["", "117.1", "104.8", "117.1", "81.8", "81.8"]
    expect list.json_at("excluded") == "[]"

    for cow in [1, 5] {
      _ = owner().patch("/lactations/{cow}", `{"last_milked_on":"2026-11-01"}`)
      correct(cow, `{"left_on":"2026-12-01"}`)
    }

    expect merits(breeding_list()) == ["1 H 107.5", "2 S 106.1", "3 B 93.9", "3 C 93.9"]
    expect families(breeding_list("2026-11-30")) == families(list)
    by_rex = breeding_list(query: "sire=Rex")
    expect by_rex.json_at("sire_known") == "true"
    expect reasons(by_rex, "excluded") == ["S related_to_sire", "H related_to_sire"]
  })
}

test "a poor cow lowers her sisters' family percent, and not her own" {
  with_server(() => {
    enter_family(s_kg: 15)
    list = breeding_list()
    expect rows(list, "ranked", ["tag", "merit", "family_percent"]).has("S 87.1 106.8")
    expect rows(list, "ranked", ["tag", "merit"]).has("H 102.5")
    expect rows(list, "ranked", ["tag", "family_percent"]).has("T 95.5")
  })
}

// ## Her granddam

test "a good granddam raises a heifer's merit, from the day that she has a score" {
  with_server(() => {
    enter_three_generations()
    list = breeding_list()
    expect dam_lines(list) == [
      "1 N 106.7 100.0 null null",
      "2 M 101.3 105.0 120.0 null",
      "3 H 101.0 101.0 93.8 120.0",
      "4 J 98.5 98.5 93.8 null",
      "5 B 97.9 100.0 null null",
      "5 C 97.9 100.0 null null",
    ]
    expect list.json_at("excluded") == "[]"
    expect reasons(breeding_list(on_day(299)), "excluded").has("H no_scores")
    expect dam_lines(breeding_list(on_day(300))) == dam_lines(list)
  })
}

test "a poor granddam lowers a heifer's merit" {
  with_server(() => {
    enter_three_generations(n_kg: 24)
    expect dam_lines(breeding_list())[2..4]
      == ["3 J 101.8 101.8 107.1 null", "4 H 99.3 99.3 107.1 80.0"]
  })
}

test "a granddam counts even if she's excluded or has left" {
  with_server(() => {
    enter_three_generations()
    correct(1, `{"do_not_breed_since":"2026-11-01"}`)
    expect dam_lines(breeding_list())[1] == "2 H 101.0 101.0 93.8 120.0"

    _ = owner().patch("/lactations/1", `{"last_milked_on":"2026-10-27"}`)
    correct(1, `{"do_not_breed_since":null,"left_on":"2026-11-01"}`)
    expect dam_lines(breeding_list())[1] == "2 H 101.0 101.0 93.8 120.0"
  })
}

test "a granddam's score is enough to be ranked, and a great-granddam's isn't" {
  with_server(() => {
    enter_three_generations(m_has_calved: false)
    correct(5, `{"born_on":"2022-01-01"}`)
    _ = enter_cow(owner(), "K", "2025-01-01", dam_id: 5)
    list = breeding_list()
    expect dam_lines(list)[2] == "3 H 102.5 102.5 null 120.0"
    expect list.json_at("excluded") == `[{"cow_id":7,"tag":"K","reason":"no_scores"}]`
  })
}

test "a granddam who's also a sister counts as both" {
  with_server(() => {
    enter_three_generations()
    for cow in [1, 5] { correct(cow, `{"sire":"Duke"}`) }
    list = breeding_list()
    expect dam_lines(list)[1] == "2 H 102.8 102.8 93.8 120.0"
    expect list.int_at("ranked.1.sisters_scored") == 1
  })
}

test "by fat, a granddam counts once she's sampled" {
  with_server(() => {
    tess = add_person("tess", :tester)
    enter_three_generations()
    for cow in 2..=4 { sample_steady(tess, cow, `{"percent":4}`) }
    expect dam_lines(breeding_list(query: "by=fat")).has("1 H 100.0 100.0 100.0 null")

    sample_steady(tess, 1, `{"percent":3}`)
    expect dam_lines(breeding_list(query: "by=fat")).has("4 H 99.6 99.6 103.4 90.0")
  })
}

test "a cow who's milked beside her granddam isn't in the granddam's score that her own row uses" {
  cases: List<(Kg, Text)> = [(12, "Cousin 106.3 150.0"), (60, "Cousin 98.8 90.0")]
  (kg, cousins_row) = each(cases)
  with_server(() => {
    enter_three_generations(m_has_calved: false)
    enter_steady(["G"], kg)
    correct(7, `{"born_on":"2021-01-01","dam_id":2}`)
    _ = enter_cow(owner(), "Aunt", "2020-01-01", dam_id: 1)
    _ = enter_cow(owner(), "Cousin", "2025-01-01", dam_id: 8)
    fields = ["tag", "family_percent", "granddam_percent"]
    shown = rows(breeding_list(), "ranked", fields)
    expect shown.has("G 102.5 120.0") and shown.has(cousins_row)

    // With B as her daughter, N has only one herdmate besides G.
    correct(3, `{"dam_id":1}`)
    expect rows(breeding_list(), "ranked", fields).has("G 100.0 null")
  })
}

// ## Cows who are excluded

test "a marked cow is excluded from that day, and changes nobody's score" {
  with_server(() => {
    enter_family()
    others = ["/rankings", "/daughters/sires", "/daughters/dams"]
    (unmarked, before) = (families(breeding_list()), others.map(path => owner().get(path).body))

    correct(5, `{"do_not_breed_since":"2026-11-15"}`)
    expect reasons(breeding_list("2026-11-15"), "excluded") == ["T do_not_breed"]
    expect reasons(breeding_list(query: "sire=Duke"), "excluded")
      == ["S related_to_sire", "T do_not_breed", "H related_to_sire"]
    expect merits(breeding_list())[..2] == ["1 H 107.5", "2 S 106.1"]
    expect others.map(path => owner().get(path).body) == before
    expect families(breeding_list("2026-11-14")) == unmarked

    correct(5, `{"do_not_breed_since":null}`)
    expect families(breeding_list()) == unmarked
  })
}

test "the named bull excludes three generations of his daughters' line" {
  with_server(() => {
    enter_family()
    _ = enter_cow(owner(), "G", "2022-01-01", dam_id: 4)
    _ = enter_cow(owner(), "K", "2025-01-01", dam_id: 7)

    by_rex = breeding_list(query: "sire=rex")
    expect by_rex.json_at("sire_known") == "true"
    expect reasons(by_rex, "excluded") == ["M", "S", "H", "G"].map(tag => "{tag} related_to_sire")
    expect merits(by_rex) == ["1 T 106.3", "2 K 100.6", "3 B 93.9", "3 C 93.9"]

    expect reasons(breeding_list(query: "sire=Duke"), "excluded")
      == ["S", "T", "H", "G", "K"].map(tag => "{tag} related_to_sire")

    misspelled = breeding_list(query: "sire=Rax")
    expect misspelled.json_at("sire_known") == "false"
    expect misspelled.json_at("excluded") == "[]"
    expect families(misspelled)[4] == "5 G 103.7 103.7 104.8 0"
    expect dam_lines(misspelled)[4..6]
      == ["5 G 103.7 103.7 104.8 120.0", "6 K 100.6 100.6 null 104.8"]
  })
}

test "a bull's daughters are excluded, and counted together, however his name was typed" {
  (first, second, is_same) = each(spellings)
  with_server(() => {
    enter_steady(["A"], 36)
    enter_steady(["B", "C", "D"], 30)
    correct(1, json.object().put("sire", first).finish())
    correct(2, json.object().put("sire", second).finish())
    expect reasons(breeding_list(query: "sire={second.percent_encode()}"), "excluded")
      == if is_same { ["A related_to_sire", "B related_to_sire"] } else { ["B related_to_sire"] }
    expect sires() == if is_same { ["{first} 110.0"] } else { ["{first} 120.0", "{second} 93.8"] }
    expect owner().get("/cows/2").text_at("sire") == second
  })
}

test "a bull's name is refused if it couldn't be saved as a sire's" {
  with_server(() => {
    cow = enter_cow(owner(), "A")
    for name in ["", " Duke", "Duke ", "x".repeat(101), "Du\u{0}ke"] {
      expect owner().patch("/cows/{cow}", json.object().put("sire", name).finish()).status() == 400
      expect breeding_list(query: "sire={name.percent_encode()}").status() == 400
    }

    correct(cow, json.object().put("sire", "É".repeat(100)).finish())
    before_her_birth = breeding_list("2023-01-01", "sire={"é".repeat(100).percent_encode()}")
    expect before_her_birth.body
      == `{"as_of":"2023-01-01","by":"milk","sire_known":true,"ranked":[],"excluded":[]}`
  })
}

test "a heifer is listed from her birth, and is too young for 365 days" {
  with_server(() => {
    enter_family()
    expect not breeding_list("2025-05-31").contains(`"H"`)
    expect reasons(breeding_list("2025-06-01"), "excluded").has("H too_young")
    expect reasons(breeding_list("2026-05-31"), "excluded").has("H too_young")
    expect reasons(breeding_list("2026-05-31", "sire=Duke"), "excluded").has("H related_to_sire")
    expect reasons(breeding_list("2026-06-01"), "excluded").has("H no_scores")
  })
}

test "the breeding list by fat excludes a cow who was never sampled" {
  with_server(() => {
    tess = add_person("tess", :tester)
    enter_steady(["A"], 24)
    enter_steady(["B", "C", "D"], 30)
    for cow in 1..=3 {
      sample = if cow == 1 { `{"percent":5}` } else { `{"percent":3.5}` }
      sample_steady(tess, cow, sample)
    }

    list = tess.get("/breeding-list?as_of=2026-12-01&by=fat")
    expect merits(list) == ["1 A 104.8", "2 B 97.8", "2 C 97.8"]
    expect reasons(list, "excluded") == ["D no_scores"]
  })
}
