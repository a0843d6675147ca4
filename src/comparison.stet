// Compares a cow with her herdmates. Her first so many days in milk are set against the same days
// of theirs, so a fresh cow gains nothing over one who's nearly dry.
part proofs/comparison

import json { Json }
import time { Date }
import ./comparison/rule
import ./herd { Cow, History }
import ./lactation { Lactation, Measure }
import ./units { Percent, nearest }

// The usual length of a standard lactation. Later days are credited to her, but aren't compared.
const standard_days = 305

// Yield is still climbing in the first weeks, so fewer days than this say little about a cow.
const min_days = 60

// Five years, after which age makes little difference to yield.
const mature_age_days = 1826

// Cows that calved further apart than this didn't share the same feed and weather.
const max_days_between_calvings = 365

// A first test stands for all the days before it, so two cows' have to be from a similar stage.
// This leaves room for a herd that's tested every six weeks.
const max_days_between_first_tests = 45

const min_herdmates = 2

// One lactation, as far as its latest result. `totals[i]` is the grams of its first i + 1 days.
// Every score is made from these, so none can rest on too few days.
pub data Performance {
  lactation_id: Int,
  calved_day: time.DayNumber,
  age_days: Size,
  days_to_milk_test: Int,  // From calving to her first.
  days_to_fat_test: Int,   // This is 0 unless fat is what's compared.
  totals: List<Size>,
} where totals.size >= min_days

fn Performance.of(cow: Cow, milked: Lactation, measure: Measure) -> Performance? {
  claim (result is not none) == (rule.days_to_compare(milked, measure) >= 60)
  claim if result is some(hers) { rule.is_performance_of(hers, cow, milked, measure) }

  // No day is compared unless each thing that's measured has a result on that day or later.
  claim if result is some(hers) {
    last_day = hers.calved_day + hers.totals.size - 1
    milked.milk.readings.any(it => it.day >= last_day)
      and (measure is :milk or milked.butterfat.readings.any(it => it.day >= last_day))
  }

  if not milked.is_tested(measure) { return none }
  var latest_result = (try milked.milk.readings.last()).day
  if measure is :fat {
    latest_result = min(latest_result, (try milked.butterfat.readings.last()).day)
  }

  credits = milked.credits(measure, Date.from_day_number(latest_result))
  if credits.size < min_days { return none }

  var totals = List<Size>(), total = 0
  for at, credit in credits.first_items(standard_days) {
    invariant totals.size == at and total == (totals.last() else 0)
    invariant if at > 0 { totals[0] == credits[0].grams }

    // Each total is the one before it, plus that day's credit.
    invariant every i in 1..at { totals[i] == totals[i - 1] + credits[i].grams }

    total += credit.grams
    totals.push(total)
  }

  calved_day = milked.calved_on.day_number()
  Performance {
    lactation_id: milked.id,
    calved_day,
    age_days: time.days_between(cow.born_on, milked.calved_on),
    days_to_milk_test: milked.milk.readings[0].day - calved_day,
    days_to_fat_test: match measure {
      :milk => 0
      :fat => milked.butterfat.readings[0].day - calved_day
    },
    totals,
  }
}

pub fn Performance.days(self) -> Int { @totals.size }

pub fn Performance.grams_per_day(self, days: Int) -> Size {
  require 1 <= days <= @days()
  claim result == rule.grams_per_day(self, days)

  (@totals[days - 1] + days / 2) / days
}

pub data Career {
  cow: Cow,
  sire_key: Text?,
  is_tested: Bool,                  // Whether any lactation was tested, however briefly.
  performances: List<Performance>,  // Those that have enough days to compare, oldest first.
} where (sire_key is none) == (cow.sire is none)

// Only one career is true of a cow's records, so it depends on nothing else.
pub proof fn only_one_is_true(a: Career, b: Career, history: History, measure: Measure) {
  require rule.is_career_of(a, history, measure) and rule.is_career_of(b, history, measure)
  claim identical(a, b)

  compared = history.lactations.filter(milked => rule.days_to_compare(milked, measure) >= 60)
  prove every i, hers in a.performances { identical(hers, b.performances[i]) } by {
    same_totals(hers, b.performances[i], hers.totals.size, history.cow, compared[i], measure)
  }
}

proof fn same_totals(
  a: Performance,
  b: Performance,
  days: Int,
  cow: Cow,
  milked: Lactation,
  measure: Measure,
) {
  require rule.is_performance_of(a, cow, milked, measure)
    and rule.is_performance_of(b, cow, milked, measure)
  require 0 <= days <= a.totals.size
  claim a.totals.size == b.totals.size and every i in 0..days { a.totals[i] == b.totals[i] }

  if days > 0 { same_totals(a, b, days - 1, cow, milked, measure) }
}

fn Career.of(history: History, measure: Measure) -> Career {
  claim rule.is_career_of(result, history, measure)

  performances =
    history.lactations.filter_map(milked => Performance.of(history.cow, milked, measure))
  is_tested = history.lactations.any(milked => milked.is_tested(measure))
  Career { cow: history.cow, sire_key: herd.sire_key(history.cow.sire), is_tested, performances }
}

// Every cow who has calved.
pub fn careers_of(histories: [History], measure: Measure) -> List<Career> {
  spec calved = histories.filter(history => history.lactations.size > 0)
  claim result.size == calved.size
  claim every i, career in result { rule.is_career_of(career, calved[i], measure) }

  histories.filter_map(history => {
    if history.lactations.is_empty() { return none }
    some(Career.of(history, measure))
  })
}

// A few months matter more to a heifer than to a grown cow, so the older may be a quarter older.
fn is_similar_age(a_days: Int, b_days: Int) -> Bool {
  (a, b) = (min(a_days, mature_age_days), min(b_days, mature_age_days))
  4 * max(a, b) <= 5 * min(a, b)
}

// Every limit for a herdmate but the one on her days.
fn began_alike(hers: Performance, theirs: Performance) -> Bool {
  claim result == rule.began_alike(hers, theirs)

  (hers.calved_day - theirs.calved_day).abs() <= max_days_between_calvings
    and is_similar_age(hers.age_days, theirs.age_days)
    and (hers.days_to_milk_test - theirs.days_to_milk_test).abs() <= max_days_between_first_tests
    and (hers.days_to_fat_test - theirs.days_to_fat_test).abs() <= max_days_between_first_tests
}

// `days` is how many of her days are compared.
fn can_be_herdmate(hers: Performance, days: Int, theirs: Performance) -> Bool {
  claim result == rule.can_be_herdmate(hers, days, theirs)

  began_alike(hers, theirs) and 10 * theirs.days() >= 9 * days
}

pub data Herdmate { cow_id: Int, lactation_id: Int, days: Int, grams_per_day: Size }

fn find_closest(hers: Performance, days: Int, others: [Performance]) -> Int? {
  claim (result is none) == (rule.closest_match(hers, days, others) is none)
  claim if result is some(found) { others.get(found) == rule.closest_match(hers, days, others) }

  var closest: Int? = none, closest_gap = max_days_between_calvings + 1
  for at, theirs in others {
    spec best = rule.closest_match(hers, days, others[..at])

    invariant (closest is none) == (best is none)
    invariant if closest is some(found) {
      0 <= found < at
        and others[found] == best
        and closest_gap == rule.days_apart(hers, others[found])
    } else {
      closest_gap == max_days_between_calvings + 1
    }

    // The gap is tested first, since it rules out most of a cow's lactations.
    gap = (hers.calved_day - theirs.calved_day).abs()
    if gap < closest_gap and can_be_herdmate(hers, days, theirs) {
      closest = at
      closest_gap = gap
    }
  }

  closest
}

data Match { cow_id: Int, theirs: read Performance }

fn Match.as_herdmate(self, her_days: Int) -> Herdmate {
  days = min(her_days, @theirs.days())
  Herdmate {
    cow_id: @cow_id,
    lactation_id: @theirs.lactation_id,
    days,
    grams_per_day: @theirs.grams_per_day(days),
  }
}

// A herdmate counts once, by the comparable lactation that began closest to hers.
fn Match.of(other: Career, hers: Performance, days: Int) -> Match? {
  require days >= min_days
  claim (result is none) == (rule.fair_match(other, hers, days) is none)
  claim if result is some(found) {
    found.as_herdmate(days) == rule.fair_match(other, hers, days)
  }

  claim (result is not none)
    == other.performances.any(theirs => rule.can_be_herdmate(hers, days, theirs))
  claim if result is some(found) {
    rule.is_fair_match(found.as_herdmate(days), other, hers, days)
  }

  at = try find_closest(hers, days, other.performances)
  Match { cow_id: other.cow.id, theirs: other.performances[at] }
}

// Her herdmates among all the other cows, for so many days of one of her lactations.
pub fn herdmates(cow_id: Int, hers: Performance, days: Int, careers: [Career]) -> List<Herdmate> {
  require days >= min_days
  claim result == rule.group_over(days, hers, rule.allowed(cow_id, Set(), careers))

  // It never includes herself, not even by another of her lactations.
  claim every mate in result { mate.cow_id != cow_id }
  claim every mate in result {
    any other in careers { rule.is_fair_match(mate, other, hers, days) }
  }

  // Every other cow who's comparable is counted.
  claim result.size == careers.count(other => {
    other.cow.id != cow_id
      and other.performances.any(theirs => rule.can_be_herdmate(hers, days, theirs))
  })

  var matches = List<Match>()
  for at, other in careers {
    // The matches so far stand for her herdmates among the cows so far.
    invariant matches.map(it => it.as_herdmate(days))
      == rule.group_over(days, hers, rule.allowed(cow_id, Set(), careers[..at]))

    if other.cow.id != cow_id and Match.of(other, hers, days) is some(found) { matches.push(found) }
  }

  // Reading a herdmate's total usually misses the cache. In a pass of their own, those reads
  // overlap.
  matches.map(it => it.as_herdmate(days))
}

// The days of her longest lactation that began like hers.
fn most_days_of(other: Career, hers: Performance) -> Int? {
  claim every days: Int {
    rule.has_days(other, days, hers) == (result is some(most) and days <= most)
  }

  claim if result is some(most) { most >= 60 }

  other.performances
    .filter_map(it => if began_alike(hers, it) { some(it.days()) } else { none })
    .max()
}

fn most_days_of_two(cow_id: Int, hers: Performance, kin: Set<Int>, careers: [Career]) -> Int? {
  claim every days: Int {
    (rule.cows_with(days, hers, rule.allowed(cow_id, kin, careers)) >= 2)
      == (result is some(most) and days <= most)
  }

  claim if result is some(most) { most >= 60 }

  var longest = List<Int>()
  for at, other in careers {
    invariant every most in longest { most >= 60 }
    invariant every days: Int {
      rule.cows_with(days, hers, rule.allowed(cow_id, kin, careers[..at]))
        == longest.count(most => days <= most)
    }

    if other.cow.id == cow_id or kin.has(other.cow.id) { continue }
    if most_days_of(other, hers) is some(most) { longest.push(most) }
  }

  second_largest(longest)
}

fn second_largest(numbers: [Int]) -> Int? {
  claim every bound: Int {
    (numbers.count(it => bound <= it) >= 2) == (result is some(second) and bound <= second)
  }

  claim if result is some(second) { numbers.has(second) }

  numbers.sorted().get(numbers.size - 2)
}

// What one score is made from: her average over her first so many days, and her herdmates'.
pub data Comparison { days: Size, grams_per_day: Size, herdmates: List<Herdmate> }

// Compares one of a cow's lactations with every cow but herself and `kin`.
pub fn compare(cow_id: Int, hers: Performance, kin: Set<Int>, careers: [Career]) -> Comparison {
  claim rule.is_comparison_of(result, hers, rule.allowed(cow_id, kin, careers))

  compare_from(herdmates(cow_id, hers, hers.days(), careers), cow_id, hers, kin, careers)
}

// The same, for a caller who has found her herdmates over all of her days, kin included.
pub fn compare_from(
  found: [Herdmate],
  cow_id: Int,
  hers: Performance,
  kin: Set<Int>,
  careers: [Career],
) -> Comparison {
  proved require found
    == rule.group_over(hers.totals.size, hers, rule.allowed(cow_id, Set(), careers))
  claim rule.is_comparison_of(result, hers, rule.allowed(cow_id, kin, careers))

  claim every mate in result.herdmates { mate.cow_id != cow_id and not kin.has(mate.cow_id) }

  // She never lacks herdmates just because she's further along than they are.
  claim if rule.cows_with(60, hers, rule.allowed(cow_id, kin, careers)) >= 2 {
    result.herdmates.size >= 2
  }

  var days = hers.days(), group = found.filter(mate => not kin.has(mate.cow_id))
  proof leaving_out_kin(days, cow_id, hers, kin, careers)
  prove group == rule.group_over(days, hers, rule.allowed(cow_id, kin, careers))
  proof enough_days_make_a_herdmate(days, hers, rule.allowed(cow_id, kin, careers))
  if group.size < min_herdmates and most_days_of_two(cow_id, hers, kin, careers) is some(fewer) {
    days = fewer
    group = herdmates(cow_id, hers, days, careers).filter(mate => not kin.has(mate.cow_id))
    proof leaving_out_kin(days, cow_id, hers, kin, careers)
    proof enough_days_make_a_herdmate(days, hers, rule.allowed(cow_id, kin, careers))
    proof cut_to_the_most(days, hers, rule.allowed(cow_id, kin, careers))
  }

  Comparison { days, grams_per_day: hers.grams_per_day(days), herdmates: group }
}

pub type NoScore = not_tested | too_few_days | too_few_herdmates | herdmates_gave_nothing
pub NoScore is Json

// At 100 percent, she gave what her average herdmate did.
pub data Score { percent: Percent, herdmates: Int, herdmate_grams_per_day: Int }

pub fn score(grams: Size, group: [Herdmate]) -> Score {
  claim fails == (rule.share_of(grams, group) is none)
  claim if succeeds {
    rule.share_of(grams, group) == result.percent.units
      and result.herdmates == group.size
      and result.herdmate_grams_per_day
        == nearest(group.sum(mate => mate.grams_per_day), group.size)
  }

  // A cow whom no herdmate beat is never called below average, nor one who beat none above it.
  claim if succeeds and group.all(mate => mate.grams_per_day <= grams) { result.percent >= 100 }
  claim if succeeds and group.all(mate => mate.grams_per_day >= grams) { result.percent <= 100 }

  if group.size < min_herdmates { fail NoScore.too_few_herdmates }
  total = group.sum(mate => mate.grams_per_day)
  if total == 0 { fail NoScore.herdmates_gave_nothing }

  // If no herdmate beat her, they gave no more than as many cows like her would.
  prove if group.all(mate => mate.grams_per_day <= grams) { total <= grams * group.size }

  Score {
    percent: units.percent(grams * group.size, total),
    herdmates: group.size,
    herdmate_grams_per_day: (total + group.size / 2) / group.size,
  }
}

pub fn Comparison.percent(self) -> Percent? {
  claim result?.units == rule.share_of(@grams_per_day, @herdmates)

  scored = score(@grams_per_day, @herdmates) catch _ { return none }
  scored.percent
}
