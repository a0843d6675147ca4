// Compares a cow with her herdmates. Her first so many days in milk are set against the same days
// of theirs, so a fresh cow gains nothing over one who's nearly dry.
import json { Json }
import time { Date }
import ./herd { Cow, History }
import ./lactation { Lactation, Measure }
import ./units { Percent, nearest }

// The usual length of a standard lactation. Later days are credited to her, but aren't compared.
const standard_days = 305

// Yield is still climbing in the first weeks, so fewer days than this say little about a cow.
const min_days = 60

// Five years, after which age makes little difference to yield.
const mature_age_days = 1826

// Cows that calved further apart than this didn't share the same feed and weather.
const max_days_between_calvings = 365

// A first test stands for all the days before it, so two cows' have to be from a similar stage.
// This leaves room for a herd that's tested every six weeks.
const max_days_between_first_tests = 45

const min_herdmates = 2

// One lactation, as far as its latest result. `totals[i]` is the grams of its first i + 1 days.
// Every score is made from these, so none can rest on too few days.
pub data Performance {
  lactation_id: Int,
  calved_day: time.DayNumber,
  age_days: Size,
  days_to_milk_test: Int,  // From calving to her first.
  days_to_fat_test: Int,   // This is 0 unless fat is what's compared.
  totals: List<Size>,
} where totals.size >= min_days

// From calving to the earliest of her latest test, day 305 and, for fat, her latest butterfat. The
// database has no result after milking stopped, but no later day would be counted even if it did.
spec fn days_to_compare(milked: Lactation, measure: Measure) -> Int {
  if not milked.is_tested(measure) { return 0 }
  (milk, fat) = (milked.milk.readings, milked.butterfat.readings)
  latest = match measure {
    :milk => milk[milk.size - 1].day
    :fat => min(milk[milk.size - 1].day, fat[fat.size - 1].day)
  }

  stopped = if milked.last_milked_on is some(day) { time.epoch_day(day) } else { latest }
  min(min(latest, stopped) - time.epoch_day(milked.calved_on) + 1, 305)
}

// It has her age at calving, when her tests began, and each of her days to compare.
spec fn Performance.is_true_of(self, cow: Cow, milked: Lactation, measure: Measure) -> Bool {
  opaque
  calved = time.epoch_day(milked.calved_on)
  @lactation_id == milked.id
    and @calved_day == calved
    and @age_days == calved - time.epoch_day(cow.born_on)
    and milked.milk.readings.first()?.day == calved + @days_to_milk_test
    and match measure {
      :milk => @days_to_fat_test == 0
      :fat => milked.butterfat.readings.first()?.day == calved + @days_to_fat_test
    }
    and @totals.size == days_to_compare(milked, measure)
    and @totals[0] == milked.yield_on(measure, calved)
    and every i in 1..@totals.size {
      @totals[i] == @totals[i - 1] + milked.yield_on(measure, calved + i)
    }
}

fn Performance.of(cow: Cow, milked: Lactation, measure: Measure) -> Performance? {
  claim (result is not none) == (days_to_compare(milked, measure) >= 60)
  claim if result is some(hers) { hers.is_true_of(cow, milked, measure) }

  // No day is compared unless each thing that's measured has a result on that day or later.
  claim if result is some(hers) {
    last_day = hers.calved_day + hers.totals.size - 1
    milked.milk.readings.any(it => it.day >= last_day)
      and (measure is :milk or milked.butterfat.readings.any(it => it.day >= last_day))
  }

  if not milked.is_tested(measure) { return none }
  var latest_result = (try milked.milk.readings.last()).day
  if measure is :fat {
    latest_result = min(latest_result, (try milked.butterfat.readings.last()).day)
  }

  credits = milked.credits(measure, Date.from_day_number(latest_result))
  if credits.size < min_days { return none }

  var totals = List<Size>(), total = 0
  for at, credit in credits.first_items(standard_days) {
    invariant totals.size == at and total == (totals.last() else 0)
    invariant if at > 0 { totals[0] == credits[0].grams }

    // Each total is the one before it, plus that day's credit.
    invariant every i in 1..at { totals[i] == totals[i - 1] + credits[i].grams }

    total += credit.grams
    totals.push(total)
  }

  calved_day = milked.calved_on.day_number()
  Performance {
    lactation_id: milked.id,
    calved_day,
    age_days: time.days_between(cow.born_on, milked.calved_on),
    days_to_milk_test: milked.milk.readings[0].day - calved_day,
    days_to_fat_test: match measure {
      :milk => 0
      :fat => milked.butterfat.readings[0].day - calved_day
    },
    totals,
  }
}

pub fn Performance.days(self) -> Int { @totals.size }

// Her average over her first so many days.
pub spec fn Performance.average(self, days: Int) -> Int {
  opaque

  claim 0 <= result <= 1 << 56

  nearest(@totals.get(days - 1) else 0, days)
}

pub fn Performance.grams_per_day(self, days: Int) -> Size {
  require 1 <= days <= @days()
  claim result == @average(days)

  (@totals[days - 1] + days / 2) / days
}

pub data Career {
  cow: Cow,
  sire_key: Text?,
  is_tested: Bool,                  // Whether any lactation was tested, however briefly.
  performances: List<Performance>,  // Those that have enough days to compare, oldest first.
} where (sire_key is none) == (cow.sire is none)

pub spec fn Career.is_true_of(self, history: History, measure: Measure) -> Bool {
  opaque
  compared = history.lactations.filter(milked => days_to_compare(milked, measure) >= 60)
  @cow == history.cow
    and @sire_key == herd.sire_key(history.cow.sire)
    and @is_tested == history.lactations.any(milked => milked.is_tested(measure))
    and @performances.size == compared.size
    and every i, hers in @performances { hers.is_true_of(history.cow, compared[i], measure) }
}

// Only one career is true of a cow's records, so it depends on nothing else.
pub proof fn only_one_is_true(a: Career, b: Career, history: History, measure: Measure) {
  require a.is_true_of(history, measure) and b.is_true_of(history, measure)
  claim identical(a, b)

  compared = history.lactations.filter(milked => days_to_compare(milked, measure) >= 60)
  prove every i, hers in a.performances { identical(hers, b.performances[i]) } by {
    same_totals(hers, b.performances[i], hers.totals.size, history.cow, compared[i], measure)
  }
}

proof fn same_totals(
  a: Performance,
  b: Performance,
  days: Int,
  cow: Cow,
  milked: Lactation,
  measure: Measure,
) {
  require a.is_true_of(cow, milked, measure) and b.is_true_of(cow, milked, measure)
  require 0 <= days <= a.totals.size
  claim a.totals.size == b.totals.size and every i in 0..days { a.totals[i] == b.totals[i] }

  if days > 0 { same_totals(a, b, days - 1, cow, milked, measure) }
}

fn Career.of(history: History, measure: Measure) -> Career {
  claim result.is_true_of(history, measure)

  performances =
    history.lactations.filter_map(milked => Performance.of(history.cow, milked, measure))
  is_tested = history.lactations.any(milked => milked.is_tested(measure))
  Career { cow: history.cow, sire_key: herd.sire_key(history.cow.sire), is_tested, performances }
}

// Every cow who has calved.
pub fn careers(histories: [History], measure: Measure) -> List<Career> {
  spec calved = histories.filter(history => history.lactations.size > 0)
  claim result.size == calved.size
  claim every i, career in result { career.is_true_of(calved[i], measure) }

  histories.filter_map(history => {
    if history.lactations.is_empty() { return none }
    some(Career.of(history, measure))
  })
}

// A few months matter more to a heifer than to a grown cow, so the older may be a quarter older.
fn is_similar_age(a_days: Int, b_days: Int) -> Bool {
  (a, b) = (min(a_days, mature_age_days), min(b_days, mature_age_days))
  4 * max(a, b) <= 5 * min(a, b)
}

fn is_comparable(hers: Performance, theirs: Performance) -> Bool {
  claim result == is_within_limits(hers, theirs)

  (hers.calved_day - theirs.calved_day).abs() <= max_days_between_calvings
    and is_similar_age(hers.age_days, theirs.age_days)
    and (hers.days_to_milk_test - theirs.days_to_milk_test).abs() <= max_days_between_first_tests
    and (hers.days_to_fat_test - theirs.days_to_fat_test).abs() <= max_days_between_first_tests
    and 10 * theirs.days() >= 9 * hers.days()
}

// Written apart from the code above, in the words of README.md.
spec fn is_within_limits(hers: Performance, theirs: Performance) -> Bool {
  younger = min(hers.age_days, theirs.age_days)
  older = max(hers.age_days, theirs.age_days)
  -365 <= hers.calved_day - theirs.calved_day <= 365
    and 4 * min(older, 1826) <= 5 * younger
    and -45 <= hers.days_to_milk_test - theirs.days_to_milk_test <= 45
    and -45 <= hers.days_to_fat_test - theirs.days_to_fat_test <= 45
    and 10 * theirs.totals.size >= 9 * hers.totals.size
}

pub data Herdmate { cow_id: Int, lactation_id: Int, days: Int, grams_per_day: Size }

// Of the lactations that are within the limits, the first that began closest to hers.
spec fn closest_match(hers: Performance, others: [Performance]) -> Performance? {
  claim (result is not none) == others.any(theirs => is_within_limits(hers, theirs))
  claim if result is some(closest) {
    others.has(closest) and is_within_limits(hers, closest) and every theirs in others {
      if is_within_limits(hers, theirs) { days_apart(hers, closest) <= days_apart(hers, theirs) }
    }
  }

  last = try others.last()
  earlier = closest_match(hers, others[..others.size - 1])
  if not is_within_limits(hers, last) { return earlier }
  if earlier is some(rival) and days_apart(hers, rival) <= days_apart(hers, last) { return rival }
  last
}

spec fn days_apart(a: Performance, b: Performance) -> Int { (a.calved_day - b.calved_day).abs() }

// Another cow's average over the days that both were tested for.
spec fn fair_match(other: Career, hers: Performance) -> Herdmate? {
  opaque
  theirs = try closest_match(hers, other.performances)
  days = min(hers.totals.size, theirs.totals.size)
  Herdmate {
    cow_id: other.cow.id,
    lactation_id: theirs.lactation_id,
    days,
    grams_per_day: theirs.average(days),
  }
}

fn find_closest(hers: Performance, others: [Performance]) -> Int? {
  claim (result is none) == (closest_match(hers, others) is none)
  claim if result is some(found) { others.get(found) == closest_match(hers, others) }

  var closest: Int? = none, closest_gap = max_days_between_calvings + 1
  for at, theirs in others {
    spec best = closest_match(hers, others[..at])

    invariant (closest is none) == (best is none)
    invariant if closest is some(found) {
      0 <= found < at and others[found] == best and closest_gap == days_apart(hers, others[found])
    } else {
      closest_gap == max_days_between_calvings + 1
    }

    // The gap is tested first, since it rules out most of a cow's lactations.
    gap = (hers.calved_day - theirs.calved_day).abs()
    if gap < closest_gap and is_comparable(hers, theirs) {
      closest = at
      closest_gap = gap
    }
  }

  closest
}

data Match { cow_id: Int, theirs: read Performance }

fn Match.as_herdmate(self, hers: Performance) -> Herdmate {
  days = min(hers.days(), @theirs.days())
  Herdmate {
    cow_id: @cow_id,
    lactation_id: @theirs.lactation_id,
    days,
    grams_per_day: @theirs.grams_per_day(days),
  }
}

// A herdmate counts once, by the comparable lactation that began closest to hers.
fn Match.of(other: Career, hers: Performance) -> Match? {
  claim (result is none) == (fair_match(other, hers) is none)
  claim if result is some(found) { found.as_herdmate(hers) == fair_match(other, hers) }
  claim (result is not none) == other.performances.any(theirs => is_within_limits(hers, theirs))
  claim if result is some(found) { is_fair_match(found.as_herdmate(hers), other, hers) }

  at = try find_closest(hers, other.performances)
  Match { cow_id: other.cow.id, theirs: other.performances[at] }
}

spec fn is_fair_match(mate: Herdmate, other: Career, hers: Performance) -> Bool {
  mate.cow_id == other.cow.id
    and 9 * hers.totals.size <= 10 * mate.days <= 10 * hers.totals.size
    and any theirs in other.performances {
      theirs.lactation_id == mate.lactation_id
        and is_within_limits(hers, theirs)
        and 1 <= mate.days <= theirs.totals.size
        and mate.grams_per_day == theirs.average(mate.days)
    }
}

// Every other cow who has a lactation within the limits, once each.
pub spec fn fair_group(cow_id: Int, hers: Performance, all: [Career]) -> [Herdmate] {
  opaque
  all.filter_map(other => if other.cow.id == cow_id { none } else { fair_match(other, hers) })
}

// The comparison group for one of a cow's lactations.
pub fn herdmates(cow_id: Int, hers: Performance, all: [Career]) -> List<Herdmate> {
  claim result == fair_group(cow_id, hers, all)

  // It never includes herself, not even by another of her lactations.
  claim every mate in result { mate.cow_id != cow_id }
  claim every mate in result {
    any other in all { is_fair_match(mate, other, hers) }
  }

  // Every other cow who's comparable is counted.
  claim result.size == all.count(other => {
    other.cow.id != cow_id and other.performances.any(theirs => is_within_limits(hers, theirs))
  })

  var matches = List<Match>()
  for at, other in all {
    // The matches so far stand for her herdmates among the cows so far.
    invariant matches.map(it => it.as_herdmate(hers)) == fair_group(cow_id, hers, all[..at])

    if other.cow.id != cow_id and Match.of(other, hers) is some(found) { matches.push(found) }
  }

  // Reading a herdmate's total usually misses the cache. In a pass of their own, those reads
  // overlap.
  matches.map(it => it.as_herdmate(hers))
}

pub type NoScore = not_tested | too_few_days | too_few_herdmates | herdmates_gave_nothing
pub NoScore is Json

// At 100 percent, she gave what her average herdmate did.
pub data Score { percent: Percent, herdmates: Int, herdmate_grams_per_day: Int }

// Her average as a share of her average herdmate's, in tenths of a percent.
pub spec fn fair_score(hers: Performance, group: [Herdmate]) -> Int? {
  opaque
  total = group.sum(mate => mate.grams_per_day)
  if group.size < 2 or total == 0 { return none }
  nearest(1000 * hers.average(hers.totals.size) * group.size, total)
}

pub fn score(hers: Performance, group: [Herdmate]) -> Score {
  claim fails == (fair_score(hers, group) is none)
  claim if succeeds {
    fair_score(hers, group) == result.percent.units
      and result.herdmates == group.size
      and result.herdmate_grams_per_day
        == nearest(group.sum(mate => mate.grams_per_day), group.size)
  }

  // A cow whom no herdmate beat is never called below average, nor one who beat none above it.
  spec grams = hers.average(hers.totals.size)
  claim if succeeds and group.all(mate => mate.grams_per_day <= grams) { result.percent >= 100 }
  claim if succeeds and group.all(mate => mate.grams_per_day >= grams) { result.percent <= 100 }

  if group.size < min_herdmates { fail NoScore.too_few_herdmates }
  total = group.sum(mate => mate.grams_per_day)
  if total == 0 { fail NoScore.herdmates_gave_nothing }

  // If no herdmate beat her, they gave no more than as many cows like her would.
  prove if group.all(mate => mate.grams_per_day <= grams) { total <= grams * group.size }

  Score {
    percent: units.percent(hers.grams_per_day(hers.days()) * group.size, total),
    herdmates: group.size,
    herdmate_grams_per_day: (total + group.size / 2) / group.size,
  }
}
