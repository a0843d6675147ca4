import ./samples { date, readings }

// Twenty days, with 20 kg on day 5 and 30 kg on day 15.
fn short_lactation() -> Lactation {
  Lactation {
    id: 1,
    calved_on: date("2026-01-01"),
    last_milked_on: date("2026-01-20"),
    milk: readings([("2026-01-05", 20_000), ("2026-01-15", 30_000)]),
  }
}

test "days in milk count both ends, and a leap day" {
  leap = Lactation { id: 1, calved_on: date("2024-02-28"), last_milked_on: date("2025-02-28") }
  expect leap.days_in_milk(date("2023-01-01")) == 0
  expect leap.days_in_milk(date("2024-02-27")) == 0
  expect leap.days_in_milk(date("2024-02-28")) == 1
  expect leap.days_in_milk(date("2024-03-01")) == 3
  expect leap.days_in_milk(date("2025-02-28")) == 367
  expect leap.days_in_milk(date("9999-12-31")) == 367
}

test "a total fills in between tests, and stops when milking does" {
  milked = short_lactation()
  expect milked.total_grams(:milk, date("2025-12-31")) == 0
  expect milked.total_grams(:milk, date("2026-01-06")) == 5 * 20_000 + 21_000
  expect milked.total_grams(:milk, date(each("2026-01-20", "2026-01-21", "9999-12-31")))
    == 4 * 20_000 + 11 * 25_000 + 5 * 30_000
}

test "fat is each day's milk at that day's butterfat" {
  butterfat = readings([("2026-01-05", 400), ("2026-01-07", 500)])
  milked = Lactation { ..short_lactation(), butterfat }

  // Five days of 20 kg at 4%, then 21 kg at 4.5%, and 22 kg at 5%.
  expect milked.total_grams(:fat, date("2026-01-07")) == 5 * 800 + 945 + 1_100
}

test "a total is unknown until there's a test" {
  unweighed = Lactation {
    id: 1,
    calved_on: date("2026-01-01"),
    butterfat: readings([("2026-01-05", 400)]),
  }

  expect unweighed.total_grams(each(Measure.all), date("2026-02-01")) is none
  expect short_lactation().total_grams(:fat, date("2026-02-01")) is none
}
