// Compares a cow with her herdmates. Her first so many days in milk are set against the same days
// of theirs, so a fresh cow gains nothing over one who's nearly dry.
part proofs/comparison

import json { Json }
import time { Date }
import ./herd { Cow, History }
import ./lactation { Lactation, Measure }
import ./units { Percent, nearest }

// The usual length of a standard lactation. Later days are credited to her, but aren't compared.
const standard_days = 305

// Yield is still climbing in the first weeks, so fewer days than this say little about a cow.
const min_days = 60

// Five years, after which age makes little difference to yield.
const mature_age_days = 1826

// Cows that calved further apart than this didn't share the same feed and weather.
const max_days_between_calvings = 365

// A first test stands for all the days before it, so two cows' have to be from a similar stage.
// This leaves room for a herd that's tested every six weeks.
const max_days_between_first_tests = 45

const min_herdmates = 2

// One lactation, as far as its latest result. `totals[i]` is the grams of its first i + 1 days.
// Every score is made from these, so none can rest on too few days.
pub data Performance {
  lactation_id: Int,
  calved_day: time.DayNumber,
  age_days: Size,
  days_to_milk_test: Int,  // From calving to her first.
  days_to_fat_test: Int,   // This is 0 unless fat is what's compared.
  totals: List<Size>,
} where totals.size >= min_days

// From calving to the earliest of her latest test, day 305 and, for fat, her latest butterfat. The
// database has no result after milking stopped, but no later day would be counted even if it did.
spec fn days_to_compare(milked: Lactation, measure: Measure) -> Int {
  if not milked.is_tested(measure) { return 0 }
  (milk, fat) = (milked.milk.readings, milked.butterfat.readings)
  latest = match measure {
    :milk => milk[milk.size - 1].day
    :fat => min(milk[milk.size - 1].day, fat[fat.size - 1].day)
  }

  stopped = if milked.last_milked_on is some(day) { time.epoch_day(day) } else { latest }
  min(min(latest, stopped) - time.epoch_day(milked.calved_on) + 1, 305)
}

// It has her age at calving, when her tests began, and each of her days to compare.
spec fn Performance.is_true_of(self, cow: Cow, milked: Lactation, measure: Measure) -> Bool {
  opaque
  calved = time.epoch_day(milked.calved_on)
  @lactation_id == milked.id
    and @calved_day == calved
    and @age_days == calved - time.epoch_day(cow.born_on)
    and milked.milk.readings.first()?.day == calved + @days_to_milk_test
    and match measure {
      :milk => @days_to_fat_test == 0
      :fat => milked.butterfat.readings.first()?.day == calved + @days_to_fat_test
    }
    and @totals.size == days_to_compare(milked, measure)
    and @totals[0] == milked.yield_on(measure, calved)
    and every i in 1..@totals.size {
      @totals[i] == @totals[i - 1] + milked.yield_on(measure, calved + i)
    }
}

fn Performance.of(cow: Cow, milked: Lactation, measure: Measure) -> Performance? {
  claim (result is not none) == (days_to_compare(milked, measure) >= 60)
  claim if result is some(hers) { hers.is_true_of(cow, milked, measure) }

  // No day is compared unless each thing that's measured has a result on that day or later.
  claim if result is some(hers) {
    last_day = hers.calved_day + hers.totals.size - 1
    milked.milk.readings.any(it => it.day >= last_day)
      and (measure is :milk or milked.butterfat.readings.any(it => it.day >= last_day))
  }

  if not milked.is_tested(measure) { return none }
  var latest_result = (try milked.milk.readings.last()).day
  if measure is :fat {
    latest_result = min(latest_result, (try milked.butterfat.readings.last()).day)
  }

  credits = milked.credits(measure, Date.from_day_number(latest_result))
  if credits.size < min_days { return none }

  var totals = List<Size>(), total = 0
  for at, credit in credits.first_items(standard_days) {
    invariant totals.size == at and total == (totals.last() else 0)
    invariant if at > 0 { totals[0] == credits[0].grams }

    // Each total is the one before it, plus that day's credit.
    invariant every i in 1..at { totals[i] == totals[i - 1] + credits[i].grams }

    total += credit.grams
    totals.push(total)
  }

  calved_day = milked.calved_on.day_number()
  Performance {
    lactation_id: milked.id,
    calved_day,
    age_days: time.days_between(cow.born_on, milked.calved_on),
    days_to_milk_test: milked.milk.readings[0].day - calved_day,
    days_to_fat_test: match measure {
      :milk => 0
      :fat => milked.butterfat.readings[0].day - calved_day
    },
    totals,
  }
}

pub fn Performance.days(self) -> Int { @totals.size }

// Her average over her first so many days.
pub spec fn Performance.average(self, days: Int) -> Int {
  opaque

  claim 0 <= result <= 1 << 56

  nearest(@totals.get(days - 1) else 0, days)
}

pub fn Performance.grams_per_day(self, days: Int) -> Size {
  require 1 <= days <= @days()
  claim result == @average(days)

  (@totals[days - 1] + days / 2) / days
}

pub data Career {
  cow: Cow,
  sire_key: Text?,
  is_tested: Bool,                  // Whether any lactation was tested, however briefly.
  performances: List<Performance>,  // Those that have enough days to compare, oldest first.
} where (sire_key is none) == (cow.sire is none)

pub spec fn Career.is_true_of(self, history: History, measure: Measure) -> Bool {
  opaque
  compared = history.lactations.filter(milked => days_to_compare(milked, measure) >= 60)
  @cow == history.cow
    and @sire_key == herd.sire_key(history.cow.sire)
    and @is_tested == history.lactations.any(milked => milked.is_tested(measure))
    and @performances.size == compared.size
    and every i, hers in @performances { hers.is_true_of(history.cow, compared[i], measure) }
}

// Only one career is true of a cow's records, so it depends on nothing else.
pub proof fn only_one_is_true(a: Career, b: Career, history: History, measure: Measure) {
  require a.is_true_of(history, measure) and b.is_true_of(history, measure)
  claim identical(a, b)

  compared = history.lactations.filter(milked => days_to_compare(milked, measure) >= 60)
  prove every i, hers in a.performances { identical(hers, b.performances[i]) } by {
    same_totals(hers, b.performances[i], hers.totals.size, history.cow, compared[i], measure)
  }
}

proof fn same_totals(
  a: Performance,
  b: Performance,
  days: Int,
  cow: Cow,
  milked: Lactation,
  measure: Measure,
) {
  require a.is_true_of(cow, milked, measure) and b.is_true_of(cow, milked, measure)
  require 0 <= days <= a.totals.size
  claim a.totals.size == b.totals.size and every i in 0..days { a.totals[i] == b.totals[i] }

  if days > 0 { same_totals(a, b, days - 1, cow, milked, measure) }
}

fn Career.of(history: History, measure: Measure) -> Career {
  claim result.is_true_of(history, measure)

  performances =
    history.lactations.filter_map(milked => Performance.of(history.cow, milked, measure))
  is_tested = history.lactations.any(milked => milked.is_tested(measure))
  Career { cow: history.cow, sire_key: herd.sire_key(history.cow.sire), is_tested, performances }
}

// Every cow who has calved.
pub fn careers_of(histories: [History], measure: Measure) -> List<Career> {
  spec calved = histories.filter(history => history.lactations.size > 0)
  claim result.size == calved.size
  claim every i, career in result { career.is_true_of(calved[i], measure) }

  histories.filter_map(history => {
    if history.lactations.is_empty() { return none }
    some(Career.of(history, measure))
  })
}

// A few months matter more to a heifer than to a grown cow, so the older may be a quarter older.
fn is_similar_age(a_days: Int, b_days: Int) -> Bool {
  (a, b) = (min(a_days, mature_age_days), min(b_days, mature_age_days))
  4 * max(a, b) <= 5 * min(a, b)
}

// Every limit for a herdmate but the one on her days.
fn is_alike(hers: Performance, theirs: Performance) -> Bool {
  claim result == meets_other_limits(hers, theirs)

  (hers.calved_day - theirs.calved_day).abs() <= max_days_between_calvings
    and is_similar_age(hers.age_days, theirs.age_days)
    and (hers.days_to_milk_test - theirs.days_to_milk_test).abs() <= max_days_between_first_tests
    and (hers.days_to_fat_test - theirs.days_to_fat_test).abs() <= max_days_between_first_tests
}

// Here and below, `days` is how many of her days are compared.
fn is_comparable(hers: Performance, days: Int, theirs: Performance) -> Bool {
  claim result == is_within_limits(hers, days, theirs)

  is_alike(hers, theirs) and 10 * theirs.days() >= 9 * days
}

// These two are written apart from the code above, in the words of README.md.
spec fn meets_other_limits(hers: Performance, theirs: Performance) -> Bool {
  younger = min(hers.age_days, theirs.age_days)
  older = max(hers.age_days, theirs.age_days)
  -365 <= hers.calved_day - theirs.calved_day <= 365
    and 4 * min(older, 1826) <= 5 * younger
    and -45 <= hers.days_to_milk_test - theirs.days_to_milk_test <= 45
    and -45 <= hers.days_to_fat_test - theirs.days_to_fat_test <= 45
}

spec fn is_within_limits(hers: Performance, days: Int, theirs: Performance) -> Bool {
  meets_other_limits(hers, theirs) and 10 * theirs.totals.size >= 9 * days
}

pub data Herdmate { cow_id: Int, lactation_id: Int, days: Int, grams_per_day: Size }

// Of the lactations that are within the limits, the first that began closest to hers.
spec fn closest_match(hers: Performance, days: Int, others: [Performance]) -> Performance? {
  claim (result is not none) == others.any(theirs => is_within_limits(hers, days, theirs))
  claim if result is some(closest) {
    others.has(closest) and is_within_limits(hers, days, closest) and every theirs in others {
      if is_within_limits(hers, days, theirs) {
        days_apart(hers, closest) <= days_apart(hers, theirs)
      }
    }
  }

  last = try others.last()
  earlier = closest_match(hers, days, others[..others.size - 1])
  if not is_within_limits(hers, days, last) { return earlier }
  if earlier is some(rival) and days_apart(hers, rival) <= days_apart(hers, last) { return rival }
  last
}

spec fn days_apart(a: Performance, b: Performance) -> Int { (a.calved_day - b.calved_day).abs() }

// Another cow's average over the days that both were tested for.
spec fn fair_match(other: Career, hers: Performance, days: Int) -> Herdmate? {
  opaque

  claim if result is some(mate) { mate.cow_id == other.cow.id }

  if days < 60 { return none }
  theirs = try closest_match(hers, days, other.performances)
  shared_days = min(days, theirs.totals.size)
  Herdmate {
    cow_id: other.cow.id,
    lactation_id: theirs.lactation_id,
    days: shared_days,
    grams_per_day: theirs.average(shared_days),
  }
}

fn find_closest(hers: Performance, days: Int, others: [Performance]) -> Int? {
  claim (result is none) == (closest_match(hers, days, others) is none)
  claim if result is some(found) { others.get(found) == closest_match(hers, days, others) }

  var closest: Int? = none, closest_gap = max_days_between_calvings + 1
  for at, theirs in others {
    spec best = closest_match(hers, days, others[..at])

    invariant (closest is none) == (best is none)
    invariant if closest is some(found) {
      0 <= found < at and others[found] == best and closest_gap == days_apart(hers, others[found])
    } else {
      closest_gap == max_days_between_calvings + 1
    }

    // The gap is tested first, since it rules out most of a cow's lactations.
    gap = (hers.calved_day - theirs.calved_day).abs()
    if gap < closest_gap and is_comparable(hers, days, theirs) {
      closest = at
      closest_gap = gap
    }
  }

  closest
}

data Match { cow_id: Int, theirs: read Performance }

fn Match.as_herdmate(self, her_days: Int) -> Herdmate {
  days = min(her_days, @theirs.days())
  Herdmate {
    cow_id: @cow_id,
    lactation_id: @theirs.lactation_id,
    days,
    grams_per_day: @theirs.grams_per_day(days),
  }
}

// A herdmate counts once, by the comparable lactation that began closest to hers.
fn Match.of(other: Career, hers: Performance, days: Int) -> Match? {
  require days >= min_days
  claim (result is none) == (fair_match(other, hers, days) is none)
  claim if result is some(found) { found.as_herdmate(days) == fair_match(other, hers, days) }
  claim (result is not none)
    == other.performances.any(theirs => is_within_limits(hers, days, theirs))
  claim if result is some(found) { is_fair_match(found.as_herdmate(days), other, hers, days) }

  at = try find_closest(hers, days, other.performances)
  Match { cow_id: other.cow.id, theirs: other.performances[at] }
}

spec fn is_fair_match(mate: Herdmate, other: Career, hers: Performance, days: Int) -> Bool {
  mate.cow_id == other.cow.id
    and 9 * days <= 10 * mate.days <= 10 * days
    and any theirs in other.performances {
      theirs.lactation_id == mate.lactation_id
        and is_within_limits(hers, days, theirs)
        and 1 <= mate.days <= theirs.totals.size
        and mate.grams_per_day == theirs.average(mate.days)
    }
}

// The cows who are allowed as her herdmates for one score: all but herself and some of her kin.
pub spec fn allowed(cow_id: Int, kin: Set<Int>, careers: [Career]) -> [Career] {
  careers.filter(other => other.cow.id != cow_id and not kin.has(other.cow.id))
}

// Each of those who has a lactation within the limits, once.
pub spec fn group_over(days: Int, hers: Performance, others: [Career]) -> [Herdmate] {
  opaque
  others.filter_map(other => fair_match(other, hers, days))
}

// Her herdmates among all the other cows, for so many days of one of her lactations.
pub fn herdmates(cow_id: Int, hers: Performance, days: Int, careers: [Career]) -> List<Herdmate> {
  require days >= min_days
  claim result == group_over(days, hers, allowed(cow_id, Set(), careers))

  // It never includes herself, not even by another of her lactations.
  claim every mate in result { mate.cow_id != cow_id }
  claim every mate in result {
    any other in careers { is_fair_match(mate, other, hers, days) }
  }

  // Every other cow who's comparable is counted.
  claim result.size == careers.count(other => {
    other.cow.id != cow_id
      and other.performances.any(theirs => is_within_limits(hers, days, theirs))
  })

  var matches = List<Match>()
  for at, other in careers {
    // The matches so far stand for her herdmates among the cows so far.
    invariant matches.map(it => it.as_herdmate(days))
      == group_over(days, hers, allowed(cow_id, Set(), careers[..at]))

    if other.cow.id != cow_id and Match.of(other, hers, days) is some(found) { matches.push(found) }
  }

  // Reading a herdmate's total usually misses the cache. In a pass of their own, those reads
  // overlap.
  matches.map(it => it.as_herdmate(days))
}

// Whether another cow has this many days, in a lactation that meets every other limit.
spec fn has_days(other: Career, days: Int, hers: Performance) -> Bool {
  other.performances.any(theirs => meets_other_limits(hers, theirs) and theirs.totals.size >= days)
}

pub spec fn cows_with(days: Int, hers: Performance, others: [Career]) -> Int {
  others.count(other => has_days(other, days, hers))
}

// With under two herdmates, her days are cut to the most that two cows have, if any two have 60.
pub spec fn fair_days(hers: Performance, others: [Career]) -> Int {
  opaque

  claim 60 <= result <= hers.totals.size

  all_days = hers.totals.size
  if group_over(all_days, hers, others).size >= 2 { return all_days }
  range_list(60, all_days).last_where(days => cows_with(days, hers, others) >= 2) else all_days
}

pub spec fn fair_group(hers: Performance, others: [Career]) -> [Herdmate] {
  group_over(fair_days(hers, others), hers, others)
}

// The days of her longest lactation that meets every other limit.
fn most_days_of(other: Career, hers: Performance) -> Int? {
  claim every days: Int {
    has_days(other, days, hers) == (result is some(most) and days <= most)
  }

  claim if result is some(most) { most >= 60 }

  other.performances.filter_map(it => if is_alike(hers, it) { some(it.days()) } else { none }).max()
}

fn most_days_of_two(cow_id: Int, hers: Performance, kin: Set<Int>, careers: [Career]) -> Int? {
  claim every days: Int {
    (cows_with(days, hers, allowed(cow_id, kin, careers)) >= 2)
      == (result is some(most) and days <= most)
  }

  claim if result is some(most) { most >= 60 }

  var longest = List<Int>()
  for at, other in careers {
    invariant every most in longest { most >= 60 }
    invariant every days: Int {
      cows_with(days, hers, allowed(cow_id, kin, careers[..at]))
        == longest.count(most => days <= most)
    }

    if other.cow.id == cow_id or kin.has(other.cow.id) { continue }
    if most_days_of(other, hers) is some(most) { longest.push(most) }
  }

  second_largest(longest)
}

fn second_largest(numbers: [Int]) -> Int? {
  claim every bound: Int {
    (numbers.count(it => bound <= it) >= 2) == (result is some(second) and bound <= second)
  }

  claim if result is some(second) { numbers.has(second) }

  numbers.sorted().get(numbers.size - 2)
}

// What one score is made from: her average over her first so many days, and her herdmates'.
pub data Comparison { days: Size, grams_per_day: Size, herdmates: List<Herdmate> }

pub spec fn Comparison.is_true_of(self, hers: Performance, others: [Career]) -> Bool {
  @days == fair_days(hers, others)
    and @grams_per_day == hers.average(@days)
    and @herdmates == fair_group(hers, others)
}

// Compares one of a cow's lactations with every cow but herself and `kin`.
pub fn compare(cow_id: Int, hers: Performance, kin: Set<Int>, careers: [Career]) -> Comparison {
  claim result.is_true_of(hers, allowed(cow_id, kin, careers))

  compare_from(herdmates(cow_id, hers, hers.days(), careers), cow_id, hers, kin, careers)
}

// The same, for a caller who has found her herdmates over all of her days, kin included.
pub fn compare_from(
  found: [Herdmate],
  cow_id: Int,
  hers: Performance,
  kin: Set<Int>,
  careers: [Career],
) -> Comparison {
  proved require found == group_over(hers.totals.size, hers, allowed(cow_id, Set(), careers))
  claim result.is_true_of(hers, allowed(cow_id, kin, careers))

  claim every mate in result.herdmates { mate.cow_id != cow_id and not kin.has(mate.cow_id) }

  // She never lacks herdmates just because she's further along than they are.
  claim if cows_with(60, hers, allowed(cow_id, kin, careers)) >= 2 { result.herdmates.size >= 2 }

  var days = hers.days(), group = found.filter(mate => not kin.has(mate.cow_id))
  proof leaving_out_kin(days, cow_id, hers, kin, careers)
  prove group == group_over(days, hers, allowed(cow_id, kin, careers))
  proof enough_days_make_a_herdmate(days, hers, allowed(cow_id, kin, careers))
  if group.size < min_herdmates and most_days_of_two(cow_id, hers, kin, careers) is some(fewer) {
    days = fewer
    group = herdmates(cow_id, hers, days, careers).filter(mate => not kin.has(mate.cow_id))
    proof leaving_out_kin(days, cow_id, hers, kin, careers)
    proof enough_days_make_a_herdmate(days, hers, allowed(cow_id, kin, careers))
    proof cut_to_the_most(days, hers, allowed(cow_id, kin, careers))
  }

  Comparison { days, grams_per_day: hers.grams_per_day(days), herdmates: group }
}

pub type NoScore = not_tested | too_few_days | too_few_herdmates | herdmates_gave_nothing
pub NoScore is Json

// At 100 percent, she gave what her average herdmate did.
pub data Score { percent: Percent, herdmates: Int, herdmate_grams_per_day: Int }

// Her average as a share of her average herdmate's, in tenths of a percent.
pub spec fn share_of(grams: Int, group: [Herdmate]) -> Int? {
  opaque
  total = group.sum(mate => mate.grams_per_day)
  if group.size < 2 or total == 0 { return none }
  nearest(1000 * grams * group.size, total)
}

pub spec fn fair_score(hers: Performance, others: [Career]) -> Int? {
  share_of(hers.average(fair_days(hers, others)), fair_group(hers, others))
}

pub fn score(grams: Size, group: [Herdmate]) -> Score {
  claim fails == (share_of(grams, group) is none)
  claim if succeeds {
    share_of(grams, group) == result.percent.units
      and result.herdmates == group.size
      and result.herdmate_grams_per_day
        == nearest(group.sum(mate => mate.grams_per_day), group.size)
  }

  // A cow whom no herdmate beat is never called below average, nor one who beat none above it.
  claim if succeeds and group.all(mate => mate.grams_per_day <= grams) { result.percent >= 100 }
  claim if succeeds and group.all(mate => mate.grams_per_day >= grams) { result.percent <= 100 }

  if group.size < min_herdmates { fail NoScore.too_few_herdmates }
  total = group.sum(mate => mate.grams_per_day)
  if total == 0 { fail NoScore.herdmates_gave_nothing }

  // If no herdmate beat her, they gave no more than as many cows like her would.
  prove if group.all(mate => mate.grams_per_day <= grams) { total <= grams * group.size }

  Score {
    percent: units.percent(grams * group.size, total),
    herdmates: group.size,
    herdmate_grams_per_day: (total + group.size / 2) / group.size,
  }
}

pub fn Comparison.percent(self) -> Percent? {
  claim result?.units == share_of(@grams_per_day, @herdmates)

  scored = score(@grams_per_day, @herdmates) catch _ { return none }
  scored.percent
}
