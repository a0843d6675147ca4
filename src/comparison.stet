// Compares a cow with her herdmates. Her first so many days in milk are set against the same days
// of theirs, so a fresh cow gains nothing over one who's nearly dry.
import json { Json }
import time { Date }
import ./herd { Cow, History }
import ./lactation { Lactation, Measure }
import ./units { Percent }

// The usual length of a standard lactation. Later days are credited to her, but aren't compared.
const standard_days = 305

// Five years, after which age makes little difference to yield.
const mature_age_days = 1826

// Cows that calved further apart than this didn't share the same feed and weather.
const max_days_between_calvings = 365

const min_herdmates = 2

// One lactation, as far as its latest test. `totals[i]` is the grams of its first i + 1 days.
pub data Performance {
  lactation_id: Int,
  calved_day: time.DayNumber,
  age_days: Size,
  totals: List<Int>,
} where totals.size >= 1

fn Performance.of(cow: Cow, milked: Lactation, measure: Measure) -> Performance? {
  if not milked.is_tested(measure) { return none }
  latest_test = Date.from_day_number((try milked.milk.readings.last()).day)

  var totals = List<Int>(), total = 0
  for credit in milked.credits(measure, latest_test).first_items(standard_days) {
    total += credit.grams
    totals.push(total)
  }

  Performance {
    lactation_id: milked.id,
    calved_day: milked.calved_on.day_number(),
    age_days: time.days_between(cow.born_on, milked.calved_on),
    totals,
  }
}

pub fn Performance.days(self) -> Int { @totals.size }

pub fn Performance.grams_per_day(self, days: Int) -> Int {
  require 1 <= days <= @days()

  (@totals[days - 1] + days / 2) / days
}

// A cow and her tested lactations, oldest first.
pub data Career { cow: Cow, performances: List<Performance> }

// Every cow who has calved.
pub fn careers(histories: [History], measure: Measure) -> List<Career> {
  histories.filter_map(history => {
    if history.lactations.is_empty() { return none }
    performances =
      history.lactations.filter_map(milked => Performance.of(history.cow, milked, measure))
    some(Career { cow: history.cow, performances })
  })
}

// A few months matter more to a heifer than to a grown cow, so the older may be a quarter older.
fn is_similar_age(a_days: Int, b_days: Int) -> Bool {
  (a, b) = (min(a_days, mature_age_days), min(b_days, mature_age_days))
  4 * max(a, b) <= 5 * min(a, b)
}

fn is_comparable(hers: Performance, theirs: Performance) -> Bool {
  (hers.calved_day - theirs.calved_day).abs() <= max_days_between_calvings
    and is_similar_age(hers.age_days, theirs.age_days)
    and 10 * theirs.days() >= 9 * hers.days()
}

pub data Herdmate { cow_id: Int, lactation_id: Int, days: Int, grams_per_day: Int }

// A herdmate counts once, by the comparable lactation that began closest to hers.
fn as_herdmate(other: Career, hers: Performance) -> Herdmate? {
  claim (result is not none) == other.performances.any(theirs => is_comparable(hers, theirs))
  claim if result is some(mate) { is_fair_match(mate, other, hers) }

  var closest: Herdmate? = none, closest_gap = 0
  for theirs in other.performances {
    gap = (hers.calved_day - theirs.calved_day).abs()
    if is_comparable(hers, theirs) and (closest is none or gap < closest_gap) {
      days = min(hers.days(), theirs.days())
      closest = Herdmate {
        cow_id: other.cow.id,
        lactation_id: theirs.lactation_id,
        days,
        grams_per_day: theirs.grams_per_day(days),
      }

      closest_gap = gap
    }
  }

  closest
}

// Written apart from the code above, in the words of README.md.
spec fn is_fair_match(mate: Herdmate, other: Career, hers: Performance) -> Bool {
  mate.cow_id == other.cow.id
    and 9 * hers.totals.size <= 10 * mate.days <= 10 * hers.totals.size
    and any theirs in other.performances {
      younger = min(hers.age_days, theirs.age_days)
      older = max(hers.age_days, theirs.age_days)
      theirs.lactation_id == mate.lactation_id
        and -365 <= hers.calved_day - theirs.calved_day <= 365
        and 4 * min(older, 1826) <= 5 * younger
        and 1 <= mate.days <= theirs.totals.size
        and mate.grams_per_day == (theirs.totals[mate.days - 1] + mate.days / 2) / mate.days
    }
}

// The comparison group for one of a cow's lactations.
pub fn herdmates(cow_id: Int, hers: Performance, all: [Career]) -> List<Herdmate> {
  // It never includes herself, not even by another of her lactations.
  claim every mate in result { mate.cow_id != cow_id }
  claim every mate in result {
    any other in all { is_fair_match(mate, other, hers) }
  }

  // Every other cow who's comparable is counted.
  claim result.size == all.count(other => {
    other.cow.id != cow_id and other.performances.any(theirs => is_comparable(hers, theirs))
  })

  all.filter_map(other => if other.cow.id == cow_id { none } else { as_herdmate(other, hers) })
}

pub type NoScore = not_tested | too_few_herdmates | herdmates_gave_nothing
pub NoScore is Json

// At 100 percent, she gave what her average herdmate did.
pub data Score { percent: Percent, herdmates: Int, herdmate_grams_per_day: Int }

pub fn score(hers: Performance, group: [Herdmate]) -> Score {
  if group.size < min_herdmates { fail NoScore.too_few_herdmates }
  total = group.sum(mate => mate.grams_per_day)
  if total == 0 { fail NoScore.herdmates_gave_nothing }

  Score {
    percent: units.percent(hers.grams_per_day(hers.days()) * group.size, total),
    herdmates: group.size,
    herdmate_grams_per_day: (total + group.size / 2) / group.size,
  }
}
