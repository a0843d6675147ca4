import ./comparison
import ./herd { History }
import ./lactation { Measure }
import ./samples { Relative, Relatives, related_herd }

fn family_percent_of(dam: Percent?, sisters: List<Percent>) -> Percent {
  FamilyScores { dam, sisters }.percent()
}

test family_percent_of {
  none, []             => 100.0
  120.0, []            => 105.0
  none, [111.0]        => 101.0
  80.0, [112.0, 124.0] => 98.0
  100.1, [100.3]       => 100.1  // Neither share would round up alone.
  99.8, []             => 100.0  // It's 99.95 that's rounded, and not -0.05.
}

fn merit_of(lactations: List<(Size, Percent)>, family_percent: Percent) -> Percent {
  rows = lactations.map(((days_compared, percent_of_herdmates)) => {
    Scored { lactation_id: 1, days_compared, percent_of_herdmates }
  })

  weighted_average(rows, family_percent)
}

test merit_of {
  [], 107.5                         => 107.5
  [(300, 84.4), (60, 121.9)], 100.0 => 96.5
  [(200, 99.8)], 100.0              => 100.0
}

test "a family that gave nothing can be below zero, where a half rounds down" {
  expect family_percent_of(0.2, List.filled(40, Percent(0))) == -5.0
  expect merit_of([(200, 0.1)], -0.1) == -0.1
}

fn assessed(at: Int, histories: [History], by: Measure) -> Assessment? {
  cows = histories.map(history => history.cow)
  assess(cows[at], scorecard.scorecards(comparison.careers(histories, by), cows))
}

test "a dam who's also her sister counts as both" {
  // Cow 3, by Rex, gives 27 kg against 25 and 26.
  heifer = Relative { dam: 3, sire: 2, yields: [], first_ends: none }
  row = assessed(3, related_herd([heifer]), :milk) else panic("her dam has a score")
  expect row.dam_percent == 105.9 and row.sisters_scored == 1
  expect row.family_percent == 102.0 and row.merit == 102.0
}

test "her own results never change her family's percent" (
  older: Relatives,
  her: Relative,
  younger: Relatives,
  other: Relative,
  by: Measure,
) {
  percents = [her, Relative { ..other, dam: her.dam, sire: her.sire }].map(version => {
    histories = related_herd(older + [version] + younger)
    assessed(histories.size - younger.size - 1, histories, by)?.family_percent else 100
  })

  expect percents[0] == percents[1]
}
