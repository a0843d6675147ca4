import ./curve { Level }
import ./samples { Sample, day_at, herd_of, history_of }

fn milker(id: Int, grams: Level, age_days: Int = 730) -> History {
  history_of(id, [Sample { age_days, tests: [(60, grams)] }])
}

// Each ranked cow's rank and id.
fn places(histories: [History], by: Measure = :milk) -> List<(Int, Int)> {
  rankings(histories, by, day_at(400)).ranked.map(row => (row.rank, row.standing.value.cow_id))
}

test "a good heifer outranks a grown cow who gives more" {
  heifers = [milker(1, 18_000), milker(2, 20_000), milker(3, 25_000)]
  grown = [milker(4, 28_000, 2000), milker(5, 30_000, 2400), milker(6, 33_000, 3000)]
  expect places(heifers[..] + grown) == [(1, 3), (2, 6), (3, 5), (4, 2), (5, 4), (6, 1)]
}

test "equal scores share a rank" {
  expect places([milker(1, 10_000), milker(2, 20_000), milker(3, 20_000), milker(4, 30_000)])
    == [(1, 4), (2, 2), (2, 3), (4, 1)]
}

test "rich milk can win by fat and lose by weight" {
  histories = herd_of([
    Sample { tests: [(60, 18_000)], fat_tests: [(60, 550)] },
    Sample { tests: [(60, 20_000)], fat_tests: [(60, 400)] },
    Sample { tests: [(60, 25_000)], fat_tests: [(60, 350)] },
  ])
  expect places(histories, :milk) == [(1, 3), (2, 2), (3, 1)]
  expect places(histories, :fat) == [(1, 1), (2, 3), (3, 2)]
}

test "a cow who has left is a herdmate, but isn't ranked" {
  var sold = history_of(3, [Sample { last_day: 100 }])
  sold.cow.left_on = day_at(400)
  expect places([milker(1, 18_000), milker(2, 20_000), sold]) == [(1, 2), (2, 1)]
}

test "a cow who has just calved keeps her place until she's tested on day 60 or later" {
  again = history_of(3, [
    Sample { tests: [(60, 25_000)], last_day: 300 },
    Sample { calved: 340, tests: each([], [(59, 10_000)]) },
  ])
  expect places([milker(1, 18_000), milker(2, 20_000), again]) == [(1, 3), (2, 2), (3, 1)]
}

test "a cow who can't be ranked fairly is listed with the reason" {
  report = rankings([milker(1, 18_000), history_of(2, [Sample { tests: [] }])], :milk, day_at(400))
  expect report.ranked.is_empty()
  expect report.unranked.map(row => row.reason) == [:too_few_herdmates, :not_tested]
  expect places([]).is_empty()
}

test "on a herd's first test day, a fresh cow isn't scored against cows who are nearly dry" {
  // All three give 35 kg on day 60, and 20 kg by day 250. Each has been weighed just once.
  late = Sample { tests: [(250, 20_000)] }
  fresh = Sample { calved: 190, tests: [(60, 35_000)] }
  histories = herd_of([fresh, late, late])
  expect rankings(histories, :milk, day_at(250)).ranked.is_empty()
}

test "nor is her fat scored against cows whose butterfat was first tested when nearly dry" {
  tests: List<(Int, Level)> = [(60, 20_000), (250, 20_000)]
  late = Sample { tests, fat_tests: [(250, 460)] }
  fresh = Sample { calved: 190, tests: [(60, 20_000)], fat_tests: [(60, 360)] }
  histories = herd_of([fresh, late, late])
  expect rankings(histories, :fat, day_at(250)).ranked.is_empty()
  expect places(histories, :milk) == [(1, 1), (1, 2), (1, 3)]
}

type FirstDay = Int where 1 <= it <= 320
type Interval = Int where 1 <= it <= 60
type TestCount = Int where 1 <= it <= 5
data Schedule { first: FirstDay, interval: Interval, count: TestCount }

// Every cow has the same true yield, and they differ only in when they were tested. For milk it
// falls from 40 kg. For fat she's also weighed on day 1, and gives 20 kg at a butterfat that rises.
fn Schedule.sample(self, by: Measure) -> Sample {
  days = List.filled_by(@count, i => @first + i * @interval)
  match by {
    :milk => Sample { tests: days.map(day => (day, Level(40_000 - 50 * day))) }
    :fat => Sample {
      tests: ([1] + days.filter(day => day > 1)).map(day => (day, Level(20_000))),
      fat_tests: days.map(day => (day, Level(300 + day / 2))),
    }
  }
}

test "whenever they were tested, equal cows score within 15% of each other" (
  hers: Schedule,
  theirs: Schedule,
  by: Measure,
) {
  histories = herd_of([hers, theirs, theirs, theirs].map(schedule => schedule.sample(by)))
  ranked = rankings(histories, by, day_at(600)).ranked
  last_day = theirs.first + (theirs.count - 1) * theirs.interval
  expect if last_day >= 60 { ranked.size >= 3 } else { ranked.is_empty() }
  for row in ranked { expect 85 <= row.standing.value.percent_of_herdmates <= 115 }
}
