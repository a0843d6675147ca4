import ./comparison
import ./herd { History }
import ./lactation { Measure }
import ./samples { Relative, Relatives, related_herd }

fn family_percent_of(dam: Percent?, granddam: Percent?, sisters: List<Percent>) -> Percent {
  FamilyScores { dam, granddam, sisters }.percent()
}

test family_percent_of {
  none, none, []              => 100.0
  120.0, none, []             => 105.0
  none, none, [111.0]         => 101.0
  80.0, none, [112.0, 124.0]  => 98.0
  100.1, none, [100.3]        => 100.1  // Neither share would round up alone.
  99.8, none, []              => 100.0  // It's 99.95 that's rounded, and not -0.05.
  none, 120.0, []             => 102.5
  none, 0.0, []               => 87.5
  80.0, 140.0, [112.0, 124.0] => 103.0
  100.1, 100.1, [100.2]       => 100.1  // It takes all three to round up.
}

fn merit_of(lactations: List<(Size, Percent)>, family_percent: Percent) -> Percent {
  rows = lactations.map(((days_compared, percent_of_herdmates)) => {
    Scored { lactation_id: 1, days_compared, percent_of_herdmates }
  })

  weighted_average(rows, family_percent)
}

test merit_of {
  [], 107.5                         => 107.5
  [(300, 84.4), (60, 121.9)], 100.0 => 96.5
  [(200, 99.8)], 100.0              => 100.0
}

test "a family that gave nothing can be below zero, where a half rounds down" {
  expect family_percent_of(0.2, none, List.filled(40, Percent(0))) == -5.0
  expect merit_of([(200, 0.1)], -0.1) == -0.1
}

fn assessed(at: Int, histories: [History], by: Measure) -> Assessment? {
  cows = histories.map(history => history.cow)
  assess(cows[at], cows, scorecard.scorecards(comparison.careers_of(histories, by), cows))
}

test "a dam who's also her sister counts as both" {
  // Cow 3, by Rex, gives 27 kg against 25 and 26.
  heifer = Relative { dam: 3, sire: 2, yields: [], first_ends: none }
  row = assessed(3, related_herd([heifer]), :milk) else panic("her dam has a score")
  expect row.dam_percent == 105.9 and row.sisters_scored == 1
  expect row.family_percent == 102.0 and row.merit == 102.0
}

test "her own results never change her family's percent" (
  older: Relatives,
  her: Relative,
  younger: Relatives,
  other: Relative,
  by: Measure,
) {
  percents = [her, Relative { ..other, dam: her.dam, sire: her.sire }].map(version => {
    histories = related_herd(older + [version] + younger)
    assessed(histories.size - younger.size - 1, histories, by)?.family_percent else 100
  })

  expect percents[0] == percents[1]
}

// Few generated herds have three generations, so these always do.
test "her own results never change her granddam's score" (
  dam: Relative,
  her: Relative,
  younger: Relatives,
  other: Relative,
  by: Measure,
) {
  rows = [her, other].map(version => {
    line = [Relative { ..dam, dam: 1 }, Relative { ..version, dam: 4, sire: her.sire }]
    assessed(4, related_herd(line + younger), by) else panic("her granddam has a score")
  })

  expect rows[0].granddam_percent is not none
  expect rows[0].granddam_percent == rows[1].granddam_percent
  expect rows[0].family_percent == rows[1].family_percent
}
