// Scores a cow as a percentage of her herdmates, for one lactation or on average.
part of comparison

pub type NoScore = not_tested | too_few_days | too_few_herdmates | herdmates_gave_nothing
pub NoScore is Json

// At 100 percent, she gave what her average herdmate did.
pub data Score { percent: Percent, herdmates: Int, herdmate_grams_per_day: Int }

pub fn score(grams: Size, group: [Herdmate]) -> Score {
  claim fails == (rule.share_of(grams, group) is none)
  claim if succeeds {
    rule.share_of(grams, group) == result.percent.units
      and result.herdmates == group.size
      and result.herdmate_grams_per_day
        == nearest(group.sum(mate => mate.grams_per_day), group.size)
  }

  // A cow whom no herdmate beat is never called below average, nor one who beat none above it.
  claim if succeeds and group.all(mate => mate.grams_per_day <= grams) { result.percent >= 100 }
  claim if succeeds and group.all(mate => mate.grams_per_day >= grams) { result.percent <= 100 }

  if group.size < min_herdmates { fail NoScore.too_few_herdmates }
  total = group.sum(mate => mate.grams_per_day)
  if total == 0 { fail NoScore.herdmates_gave_nothing }

  // If no herdmate beat her, they gave no more than as many cows like her would.
  prove if group.all(mate => mate.grams_per_day <= grams) { total <= grams * group.size }

  Score {
    percent: units.percent(grams * group.size, total),
    herdmates: group.size,
    herdmate_grams_per_day: (total + group.size / 2) / group.size,
  }
}

pub fn Comparison.percent(self) -> Percent? {
  claim result?.units == rule.share_of(@grams_per_day, @herdmates)

  scored = score(@grams_per_day, @herdmates) catch _ { return none }
  scored.percent
}

pub data AverageScore { percent: Percent?, lactations_scored: Int }

// The average of her lactations' scores, with none of `kin` as a herdmate. `groups` are her
// `herdmate_groups`.
pub fn average_without(
  kin: Kin,
  career: Career,
  groups: [List<Herdmate>],
  careers: [Career],
) -> AverageScore {
  proved require rule.are_groups_of(groups, career, careers)
  spec scores = rule.scores_without(kin.ids, career.cow.id, career.performances, careers)
  claim result.percent?.units == units.mean(scores) and result.lactations_scored == scores.size

  var percents = List<Percent>()
  for at, hers in career.performances {
    invariant percents.map(it => it.units)
      == rule.scores_without(kin.ids, career.cow.id, career.performances[..at], careers)

    compared = compare_from(groups[at], career.cow.id, hers, kin, careers)
    if compared.percent() is some(percent) { percents.push(percent) }
  }

  AverageScore { percent: units.average(percents), lactations_scored: percents.size }
}
