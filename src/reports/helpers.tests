// Helpers for the tests in this folder, which ask the running server for its reports on the herd.
import server/scenarios { Reply, TestClient }
import ../samples { day_at }
import ../scenes { calve, enter_cow, owner, weigh }
import ../units { Kg }

// ## Entering records

// The date of a day in milk, for a cow who calved on 2026-01-01.
pub fn on_day(day: Int) -> Text { "{day_at(day - 1)}" }

pub fn weigh_day(cow: Int, day: Int, kg: Kg) {
  half = kg.div(2, :half_up)
  weigh(owner(), cow, on_day(day), half, kg - half)
}

// Enters a cow for each tag. All were born on 2019-01-01, calved on day 1, and have these tests.
pub fn enter_milkers(tags: [Str], tests: [(Int, Kg)]) {
  for tag in tags {
    cow = enter_cow(owner(), tag, "2019-01-01")
    expect calve(owner(), cow, on_day(1)).status() == 201
    for (day, kg) in tests { weigh_day(cow, day, kg) }
  }
}

pub fn enter_steady(tags: [Str], kg: Kg) { enter_milkers(tags, [(30, kg), (300, kg)]) }

// Cows 1 to 4 calve together, and give 20, 24, 28 and 32 kg on their 63rd day.
pub fn enter_four_cows(family: TestClient) {
  for i in 0..4 {
    cow = enter_cow(family, "C{i + 1}")
    _ = calve(family, cow, "2026-12-01")
    weigh(family, cow, "2027-02-01", Kg(11 + 2 * i), Kg(9 + 2 * i))
  }
}

pub fn correct(cow: Int, details: Str) {
  expect owner().patch("/cows/{cow}", details).status() == 204
}

// Cows 1 to 7 are A to G, of whom A and B have too few days for a score. F and G have no sire.
pub fn enter_three_sires_daughters() {
  enter_milkers(["A", "B"], [(30, 30)])
  enter_milkers(["C"], [(30, 27), (60, 27)])
  enter_milkers(["D"], [(30, 33), (60, 33)])
  enter_milkers(["E", "F", "G"], [(30, 30), (60, 30)])
  correct(1, `{"sire":"Max"}`)
  for cow in 2..=4 { correct(cow, `{"sire":"Rex"}`) }
  correct(5, `{"sire":"Duke"}`)
}

// ## Reading reports

// Some fields of each row in one of a report's lists, with spaces between them.
pub fn rows(report: Reply, list: Str, fields: [Str]) -> List<Text> {
  List.filled_by(report.int_at("{list}.size"), i => {
    fields.map(field => report.text_at("{list}.{i}.{field}")).join(" ")
  })
}

pub fn reasons(report: Reply, list: Str) -> List<Text> { rows(report, list, ["tag", "reason"]) }

pub fn rankings_on(day: Int, by: Str = "milk") -> Reply {
  owner().get("/rankings?by={by}&as_of={on_day(day)}")
}

pub fn scores(rankings: Reply) -> List<Text> {
  rows(rankings, "ranked", ["tag", "percent_of_herdmates", "days_compared"])
}

pub fn drops_on(day: Int) -> Reply { owner().get("/drops?as_of={on_day(day)}") }

// Each sire's name and score.
pub fn sires() -> List<Text> {
  report = owner().get("/daughters/sires?as_of=2026-12-01")
  List.filled_by(report.int_at("parents.size"), i => {
    "{report.text_at("parents.{i}.name")} {report.json_at("parents.{i}.percent_of_herdmates")}"
  })
}

pub fn breeding_list(as_of: Str = "2026-12-01", query: Str = "") -> Reply {
  owner().get("/breeding-list?as_of={as_of}&{query}")
}

pub fn merits(list: Reply) -> List<Text> { rows(list, "ranked", ["rank", "tag", "merit"]) }
