import ./curve { Level }
import ./samples { Sample, day_at, history_of }

fn daughter(id: Int, grams: Level, sire: Str? = none, dam_id: Int? = none) -> History {
  var history = history_of(id, [Sample { age_days: 2000, tests: [(60, grams)], last_day: 300 }])
  history.cow.sire = sire
  history.cow.dam_id = dam_id
  history
}

fn parents_of(histories: [History], side: Side) -> List<Parent> {
  by_parent(histories, side, :milk, day_at(400)).parents
}

fn summary(parents: [Parent]) -> List<(Text, Percent?, Int)> {
  parents.map(parent => (parent.name, parent.percent_of_herdmates, parent.daughters_scored))
}

test "a sire's daughters are compared with other cows, even once they've been sold" {
  var sold = daughter(4, 24_000, "DUKE")
  sold.cow.left_on = day_at(300)
  histories = [daughter(1, 20_000, "Earl"), daughter(2, 20_000), daughter(3, 30_000, "Duke"), sold]
  parents = parents_of(histories, :sires)
  expect summary(parents) == [("Duke", 135.0, 2), ("Earl", 81.1, 1)]
  expect parents[0].daughters.map(cow => cow.percent_of_herdmates) == [150.0, 120.0]
}

test "a sire of the whole herd has no score" {
  histories = List.filled_by(4, i => daughter(i + 1, 20_000, "Duke"))
  expect summary(parents_of(histories, :sires)) == [("Duke", none, 0)]
  expect parents_of(histories, :dams).is_empty()
}

test "a daughter with two lactations counts once" {
  var twice = history_of(1, [
    Sample { calved: -350, age_days: 2000, tests: [(60, 30_000)], last_day: 300 },
    Sample { tests: [(60, 26_000)] },
  ])
  twice.cow.sire = "Duke"
  histories = [twice, daughter(2, 20_000, "Duke"), daughter(3, 20_000), daughter(4, 20_000)]
  expect summary(parents_of(histories, :sires)) == [("Duke", 120.0, 2)]
}

test "a daughter's lactation of under 60 days isn't in her score, even once it has ended" {
  var twice = history_of(1, [
    Sample { calved: -350, age_days: 2000, tests: [(59, 10_000)], last_day: 300 },
    Sample { tests: [(60, 26_000)] },
  ])
  twice.cow.sire = "Duke"
  histories = [twice, daughter(2, 20_000), daughter(3, 20_000)]
  expect summary(parents_of(histories, :sires)) == [("Duke", 130.0, 1)]
}

test "a dam is shown beside her daughters, and isn't their herdmate" {
  dam = history_of(1, [Sample { age_days: 3000, tests: [(60, 22_000)] }])
  histories = [dam, daughter(2, 25_000, dam_id: 1), daughter(3, 20_000), daughter(4, 20_000)]
  parents = parents_of(histories, :dams)
  expect summary(parents) == [("C1", 125.0, 1)]
  expect parents[0].dam
    == Lifetime { cow_id: 1, tag: "C1", percent_of_herdmates: 110.0, lactations_scored: 1 }
}
