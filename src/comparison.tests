import ./samples { Sample, herd_of, history_of }
import ./curve

// The comparison for the latest lactation of the first cow.
fn compared(histories: [History], by: Measure = :milk) -> Comparison {
  careers = careers_of(histories, by)
  compare(careers[0].cow.id, careers[0].performances.last() else panic("she was tested"), careers)
}

fn group_of(histories: [History], by: Measure = :milk) -> List<Herdmate> {
  compared(histories, by).herdmates
}

fn is_herdmate(hers: Sample, theirs: Sample, by: Measure = :milk) -> Bool {
  not group_of(herd_of([hers, theirs]), by).is_empty()
}

fn tested_until(milk_day: Int, fat_day: Int) -> Sample {
  Sample { tests: [(1, 20_000), (milk_day, 20_000)], fat_tests: [(1, 400), (fat_day, 400)] }
}

// How many of her 200 days are compared, and how many of each herdmate's.
fn days_among(last_tests: List<Int>) -> (Int, List<Int>) {
  found = compared(herd_of(([200] + last_tests).map(day => tested_until(day, 60))))
  (found.days, found.herdmates.map(mate => mate.days))
}

fn score_among(her_grams: curve.Level, others: [curve.Level]) -> Score {
  histories = herd_of(([her_grams] + others).map(grams => Sample { tests: [(60, grams)] }))
  score(compared(histories).grams_per_day, group_of(histories))
}

// ## Her days to compare

test "by fat, her days end at the earliest of her latest test, her latest butterfat and day 305" {
  (milk_day, fat_day, days) = each((100, 60, 60), (60, 100, 60), (400, 350, 305))
  expect Career.of(history_of(1, [tested_until(milk_day, fat_day)]), :fat).performances[0].days()
    == days
}

// ## Her herdmates

test "a herdmate calved at a similar age" {
  for (a, b, expected) in [
    (720, 900, true),
    (720, 901, false),
    (1461, 4000, true),
    (1460, 4000, false),
    (1826, 5000, true),
  ] {
    expect is_herdmate(Sample { age_days: a }, Sample { age_days: b }) == expected
    expect is_herdmate(Sample { age_days: b }, Sample { age_days: a }) == expected
  }
}

test "a herdmate calved within a year of her" {
  expect is_herdmate(Sample {}, Sample { calved: each(-365, 365) })
  expect not is_herdmate(Sample {}, Sample { calved: each(-366, 366) })
}

test "a herdmate was tested nearly as far into her lactation, up to day 305" {
  for (hers, theirs, expected) in [
    (100, 90, true),
    (100, 89, false),
    (60, 300, true),
    (500, 275, true),
  ] {
    (a, b) = (Sample { tests: [(1, 1), (hers, 1)] }, Sample { tests: [(1, 1), (theirs, 1)] })
    expect is_herdmate(a, b) == expected
  }
}

test "a herdmate's first test was within 45 days of the same stage as hers" {
  (first, expected) = each((54, false), (55, true), (145, true), (146, false))
  hers = Sample { tests: [(100, 1), (200, 1)], fat_tests: [(100, 1), (200, 1)] }
  expect is_herdmate(hers, Sample { tests: [(first, 1), (200, 1)] }) == expected

  // Her first butterfat only matters when fat is compared.
  theirs = Sample { ..copy hers, fat_tests: [(first, 1), (200, 1)] }
  expect is_herdmate(hers, theirs, :fat) == expected
  expect is_herdmate(hers, theirs)
}

test "a fresh cow is compared with what a herdmate gave when she was fresh too" {
  fresh = Sample { tests: [(60, 30_000)] }
  stale = Sample { calved: -270, tests: [(60, 32_000), (300, 8_000)] }
  expect group_of(herd_of([fresh, stale]))
    == [Herdmate { cow_id: 2, lactation_id: 20, days: 60, grams_per_day: 32_000 }]
}

test "her own earlier lactation is never in her group, and a herdmate is in it once" {
  twice = [Sample { calved: -350, age_days: 2000 }, Sample { age_days: 2350 }]
  group = group_of([history_of(1, twice), history_of(2, twice)])
  expect group.map(mate => mate.lactation_id) == [21]
}

test "of two lactations that began equally close to hers, the earlier counts" {
  hers = history_of(1, [Sample { age_days: 2000 }])
  twice =
    history_of(2, [Sample { calved: -180, age_days: 2000, last_day: 300 }, Sample { calved: 180 }])
  expect group_of([hers, twice]).map(mate => mate.lactation_id) == [20]
}

test "a herdmate who's a little behind her is averaged only as far as her own latest test" {
  hers = Sample { tests: [(1, 20_000), (100, 20_000)] }
  behind = Sample { tests: [(1, 30_000), (91, 21_000)] }
  expect group_of(herd_of([hers, behind]))
    == [Herdmate { cow_id: 2, lactation_id: 20, days: 91, grams_per_day: 25_500 }]
}

test "a herdmate's lactation needs 60 days too, and otherwise her next closest counts" {
  short = Sample { age_days: 2000, tests: [(59, 20_000)], last_day: each(none, 59, 300) }
  expect not is_herdmate(Sample { age_days: 2000 }, short)

  hers = history_of(1, [Sample { age_days: 2000 }])
  twice = history_of(2, [Sample { calved: -350, age_days: 2000, last_day: 300 }, short])
  expect group_of([hers, twice]).map(mate => mate.lactation_id) == [20]
}

test "by fat, the nine tenths and the 60 days go by a herdmate's latest butterfat" {
  (hers, theirs, expected) =
    each((100, 90, true), (100, 89, false), (60, 60, true), (60, 59, false))
  expect is_herdmate(tested_until(300, hers), tested_until(300, theirs), :fat) == expected
  expect is_herdmate(tested_until(300, hers), tested_until(300, theirs), :milk)
}

// ## Cutting her days

test days_among {
  [180, 180, 179]    => (200, [180, 180])
  [180, 179]         => (179, [179, 179])
  [300, 100, 90, 89] => (100, [100, 100, 90])
  [60, 60]           => (60, [60, 60])
  [300, 59]          => (200, [200])
  [100]              => (200, [])
}

test "her days are cut to two cows', each by her longest lactation within the other limits" {
  grown = Sample { ..tested_until(200, 60), age_days: 2000 }
  histories = [
    history_of(1, [grown]),
    history_of(2, [
      Sample { ..tested_until(150, 60), calved: -350, age_days: 2000, last_day: 300 },
      tested_until(140, 60),
    ]),
    history_of(3, [
      Sample { ..tested_until(100, 60), calved: -350, age_days: 2000, last_day: 300 },
      tested_until(70, 60),
    ]),
    history_of(4, [tested_until(170, 60)]),  // She's too young.
  ]
  expect compared(histories).days == 100
  expect group_of(histories).map(mate => mate.lactation_id) == [21, 30]
}

// ## Her score

test "a score is her yield as a percentage of her average herdmate's" {
  expect score_among(30_000, [20_000, 25_000])
    == Score { percent: 133.3, herdmates: 2, herdmate_grams_per_day: 22_500 }
  expect score_among(30_000, [20_000]) fails :too_few_herdmates
  expect score_among(30_000, [0, 0]) fails :herdmates_gave_nothing
}
