// Compares a cow with her herdmates. Her first so many days in milk are set against the same days
// of theirs, so a fresh cow gains nothing over one who's nearly dry.
import json { Json }
import time { Date }
import ./herd { Cow, History }
import ./lactation { Lactation, Measure }
import ./units { Percent }

// The usual length of a standard lactation. Later days are credited to her, but aren't compared.
const standard_days = 305

// Five years, after which age makes little difference to yield.
const mature_age_days = 1826

// Cows that calved further apart than this didn't share the same feed and weather.
const max_days_between_calvings = 365

const min_herdmates = 2

// One lactation, as far as its latest test. `totals[i]` is the grams of its first i + 1 days.
pub data Performance {
  lactation_id: Int,
  calved_day: time.DayNumber,
  age_days: Size,
  totals: List<Int>,
} where totals.size >= 1

// It has her age at calving, and each day from calving to her latest test or day 305. The database
// has no test after milking stopped, but no later day would be counted even if it did.
spec fn Performance.is_true_of(self, cow: Cow, milked: Lactation, measure: Measure) -> Bool {
  opaque
  calved = time.epoch_day(milked.calved_on)
  latest_test = milked.milk.readings.last() else return false
  stopped = if milked.last_milked_on is some(day) { time.epoch_day(day) } else { latest_test.day }
  @lactation_id == milked.id
    and @calved_day == calved
    and @age_days == calved - time.epoch_day(cow.born_on)
    and @totals.size == min(min(latest_test.day, stopped) - calved + 1, 305)
    and @totals[0] == milked.yield_on(measure, calved)
    and every i in 1..@totals.size {
      @totals[i] == @totals[i - 1] + milked.yield_on(measure, calved + i)
    }
}

fn Performance.of(cow: Cow, milked: Lactation, measure: Measure) -> Performance? {
  claim (result is not none) == milked.is_tested(measure)
  claim if result is some(hers) { hers.is_true_of(cow, milked, measure) }

  if not milked.is_tested(measure) { return none }
  latest_test = Date.from_day_number((try milked.milk.readings.last()).day)

  credits = milked.credits(measure, latest_test)
  var totals = List<Int>(), total = 0
  for at, credit in credits.first_items(standard_days) {
    invariant totals.size == at and total == (totals.last() else 0)
    invariant if at > 0 { totals[0] == credits[0].grams }
    invariant every i in 1..at { totals[i] == totals[i - 1] + credits[i].grams }

    total += credit.grams
    totals.push(total)
  }

  Performance {
    lactation_id: milked.id,
    calved_day: milked.calved_on.day_number(),
    age_days: time.days_between(cow.born_on, milked.calved_on),
    totals,
  }
}

pub fn Performance.days(self) -> Int { @totals.size }

pub fn Performance.grams_per_day(self, days: Int) -> Int {
  require 1 <= days <= @days()

  (@totals[days - 1] + days / 2) / days
}

// A cow and her tested lactations, oldest first.
pub data Career { cow: Cow, performances: List<Performance> }

spec fn Career.is_true_of(self, history: History, measure: Measure) -> Bool {
  opaque
  tested = history.lactations.filter(milked => milked.is_tested(measure))
  @cow == history.cow
    and @performances.size == tested.size
    and every i, hers in @performances { hers.is_true_of(history.cow, tested[i], measure) }
}

fn Career.of(history: History, measure: Measure) -> Career {
  claim result.is_true_of(history, measure)

  performances =
    history.lactations.filter_map(milked => Performance.of(history.cow, milked, measure))
  Career { cow: history.cow, performances }
}

// Every cow who has calved.
pub fn careers(histories: [History], measure: Measure) -> List<Career> {
  spec calved = histories.filter(history => history.lactations.size > 0)
  claim result.size == calved.size
  claim every i, career in result { career.is_true_of(calved[i], measure) }

  histories.filter_map(history => {
    if history.lactations.is_empty() { return none }
    some(Career.of(history, measure))
  })
}

// A few months matter more to a heifer than to a grown cow, so the older may be a quarter older.
fn is_similar_age(a_days: Int, b_days: Int) -> Bool {
  (a, b) = (min(a_days, mature_age_days), min(b_days, mature_age_days))
  4 * max(a, b) <= 5 * min(a, b)
}

fn is_comparable(hers: Performance, theirs: Performance) -> Bool {
  (hers.calved_day - theirs.calved_day).abs() <= max_days_between_calvings
    and is_similar_age(hers.age_days, theirs.age_days)
    and 10 * theirs.days() >= 9 * hers.days()
}

pub data Herdmate { cow_id: Int, lactation_id: Int, days: Int, grams_per_day: Int }

// A herdmate counts once, by the comparable lactation that began closest to hers.
fn as_herdmate(other: Career, hers: Performance) -> Herdmate? {
  claim (result is not none) == other.performances.any(theirs => is_comparable(hers, theirs))
  claim if result is some(mate) { is_fair_match(mate, other, hers) }

  var closest: Herdmate? = none, closest_gap = 0
  for theirs in other.performances {
    gap = (hers.calved_day - theirs.calved_day).abs()
    if is_comparable(hers, theirs) and (closest is none or gap < closest_gap) {
      days = min(hers.days(), theirs.days())
      closest = Herdmate {
        cow_id: other.cow.id,
        lactation_id: theirs.lactation_id,
        days,
        grams_per_day: theirs.grams_per_day(days),
      }

      closest_gap = gap
    }
  }

  closest
}

// Written apart from the code above, in the words of README.md.
spec fn is_fair_match(mate: Herdmate, other: Career, hers: Performance) -> Bool {
  mate.cow_id == other.cow.id
    and 9 * hers.totals.size <= 10 * mate.days <= 10 * hers.totals.size
    and any theirs in other.performances {
      younger = min(hers.age_days, theirs.age_days)
      older = max(hers.age_days, theirs.age_days)
      theirs.lactation_id == mate.lactation_id
        and -365 <= hers.calved_day - theirs.calved_day <= 365
        and 4 * min(older, 1826) <= 5 * younger
        and 1 <= mate.days <= theirs.totals.size
        and mate.grams_per_day == (theirs.totals[mate.days - 1] + mate.days / 2) / mate.days
    }
}

// The comparison group for one of a cow's lactations.
pub fn herdmates(cow_id: Int, hers: Performance, all: [Career]) -> List<Herdmate> {
  // It never includes herself, not even by another of her lactations.
  claim every mate in result { mate.cow_id != cow_id }
  claim every mate in result {
    any other in all { is_fair_match(mate, other, hers) }
  }

  // Every other cow who's comparable is counted.
  claim result.size == all.count(other => {
    other.cow.id != cow_id and other.performances.any(theirs => is_comparable(hers, theirs))
  })

  all.filter_map(other => if other.cow.id == cow_id { none } else { as_herdmate(other, hers) })
}

pub type NoScore = not_tested | too_few_herdmates | herdmates_gave_nothing
pub NoScore is Json

// At 100 percent, she gave what her average herdmate did.
pub data Score { percent: Percent, herdmates: Int, herdmate_grams_per_day: Int }

pub fn score(hers: Performance, group: [Herdmate]) -> Score {
  if group.size < min_herdmates { fail NoScore.too_few_herdmates }
  total = group.sum(mate => mate.grams_per_day)
  if total == 0 { fail NoScore.herdmates_gave_nothing }

  Score {
    percent: units.percent(hers.grams_per_day(hers.days()) * group.size, total),
    herdmates: group.size,
    herdmate_grams_per_day: (total + group.size / 2) / group.size,
  }
}
