// The rule for scoring a cow, in the order that it's applied. The claims are stated in these terms.
// They're written from README.md and apart from the code, so that a slip there can't change them
// too.
import time
import ../comparison { Career, Comparison, Herdmate, Performance }
import ../herd { Cow, History }
import ../lactation { Lactation, Measure }
import ../units { nearest }

// ## Her days to compare

// From calving to the earliest of her latest test, day 305 and, for fat, her latest butterfat. The
// database has no result after milking stopped, but no later day would be counted even if it did.
pub spec fn days_to_compare(milked: Lactation, measure: Measure) -> Int {
  if not milked.is_tested(measure) { return 0 }
  (milk, fat) = (milked.milk.readings, milked.butterfat.readings)
  latest = match measure {
    :milk => milk[milk.size - 1].day
    :fat => min(milk[milk.size - 1].day, fat[fat.size - 1].day)
  }

  stopped = if milked.last_milked_on is some(day) { time.epoch_day(day) } else { latest }
  min(min(latest, stopped) - time.epoch_day(milked.calved_on) + 1, 305)
}

// It has her age at calving, when her tests began, and each of her days to compare.
pub spec fn is_performance_of(
  hers: Performance,
  cow: Cow,
  milked: Lactation,
  measure: Measure,
) -> Bool {
  opaque
  calved = time.epoch_day(milked.calved_on)
  hers.lactation_id == milked.id
    and hers.calved_day == calved
    and hers.age_days == calved - time.epoch_day(cow.born_on)
    and milked.milk.readings.first()?.day == calved + hers.days_to_milk_test
    and match measure {
      :milk => hers.days_to_fat_test == 0
      :fat => milked.butterfat.readings.first()?.day == calved + hers.days_to_fat_test
    }
    and hers.totals.size == days_to_compare(milked, measure)
    and hers.totals[0] == milked.yield_on(measure, calved)
    and every i in 1..hers.totals.size {
      hers.totals[i] == hers.totals[i - 1] + milked.yield_on(measure, calved + i)
    }
}

// It has a performance for each lactation with 60 days to compare, and no other.
pub spec fn is_career_of(career: Career, history: History, measure: Measure) -> Bool {
  opaque
  compared = history.lactations.filter(milked => days_to_compare(milked, measure) >= 60)
  career.cow == history.cow
    and career.sire_key == herd.sire_key(history.cow.sire)
    and career.is_tested == history.lactations.any(milked => milked.is_tested(measure))
    and career.performances.size == compared.size
    and every i, hers in career.performances {
      is_performance_of(hers, history.cow, compared[i], measure)
    }
}

// Her average over her first so many days.
pub spec fn grams_per_day(hers: Performance, days: Int) -> Int {
  opaque

  claim 0 <= result <= 1 << 56

  nearest(hers.totals.get(days - 1) else 0, days)
}

// ## Her herdmates
// Here and below, `days` is how many of her days are compared.

// The cows who are allowed as her herdmates for one score: all but herself and some of her kin.
pub spec fn allowed(cow_id: Int, kin: [Int], careers: [Career]) -> [Career] {
  careers.filter(other => other.cow.id != cow_id and not kin.has(other.cow.id))
}

// She calved at a similar time and age, and her tests began at a similar stage. That's every limit
// for a herdmate but the one on her days.
pub spec fn began_alike(hers: Performance, theirs: Performance) -> Bool {
  younger = min(hers.age_days, theirs.age_days)
  older = max(hers.age_days, theirs.age_days)
  -365 <= hers.calved_day - theirs.calved_day <= 365
    and 4 * min(older, 1826) <= 5 * younger
    and -45 <= hers.days_to_milk_test - theirs.days_to_milk_test <= 45
    and -45 <= hers.days_to_fat_test - theirs.days_to_fat_test <= 45
}

pub spec fn can_be_herdmate(hers: Performance, days: Int, theirs: Performance) -> Bool {
  began_alike(hers, theirs) and 10 * theirs.totals.size >= 9 * days
}

pub spec fn days_apart(a: Performance, b: Performance) -> Int {
  (a.calved_day - b.calved_day).abs()
}

// Of the lactations that can be her herdmate, the first that began closest to hers.
pub spec fn closest_match(hers: Performance, days: Int, others: [Performance]) -> Performance? {
  claim (result is not none) == others.any(theirs => can_be_herdmate(hers, days, theirs))
  claim if result is some(closest) {
    others.has(closest) and can_be_herdmate(hers, days, closest) and every theirs in others {
      if can_be_herdmate(hers, days, theirs) {
        days_apart(hers, closest) <= days_apart(hers, theirs)
      }
    }
  }

  last = try others.last()
  earlier = closest_match(hers, days, others[..others.size - 1])
  if not can_be_herdmate(hers, days, last) { return earlier }
  if earlier is some(rival) and days_apart(hers, rival) <= days_apart(hers, last) { return rival }
  last
}

// Another cow's average over the days that both were tested for.
pub spec fn fair_match(other: Career, hers: Performance, days: Int) -> Herdmate? {
  opaque

  claim if result is some(mate) { mate.cow_id == other.cow.id }

  if days < 60 { return none }
  theirs = try closest_match(hers, days, other.performances)
  shared_days = min(days, theirs.totals.size)
  Herdmate {
    cow_id: other.cow.id,
    lactation_id: theirs.lactation_id,
    days: shared_days,
    grams_per_day: grams_per_day(theirs, shared_days),
  }
}

// What a herdmate has to be, whichever of the other cow's lactations was chosen.
pub spec fn is_fair_match(mate: Herdmate, other: Career, hers: Performance, days: Int) -> Bool {
  mate.cow_id == other.cow.id
    and 9 * days <= 10 * mate.days <= 10 * days
    and any theirs in other.performances {
      theirs.lactation_id == mate.lactation_id
        and can_be_herdmate(hers, days, theirs)
        and 1 <= mate.days <= theirs.totals.size
        and mate.grams_per_day == grams_per_day(theirs, mate.days)
    }
}

// Each of those who has a lactation within the limits, once.
pub spec fn group_over(days: Int, hers: Performance, others: [Career]) -> [Herdmate] {
  opaque
  others.filter_map(other => fair_match(other, hers, days))
}

// Whether these are the herdmates of each of her lactations, over all of its days.
pub spec fn are_groups_of(groups: [List<Herdmate>], career: Career, careers: [Career]) -> Bool {
  groups.size == career.performances.size and every i, hers in career.performances {
    groups[i] == group_over(hers.totals.size, hers, allowed(career.cow.id, [], careers))
  }
}

// ## Cutting her days

// Whether another cow has this many days, in a lactation that began like hers.
pub spec fn has_days(other: Career, days: Int, hers: Performance) -> Bool {
  other.performances.any(theirs => began_alike(hers, theirs) and theirs.totals.size >= days)
}

pub spec fn cows_with(days: Int, hers: Performance, others: [Career]) -> Int {
  others.count(other => has_days(other, days, hers))
}

// With under two herdmates, her days are cut to the most that two cows have, if any two have 60.
pub spec fn fair_days(hers: Performance, others: [Career]) -> Int {
  opaque

  claim 60 <= result <= hers.totals.size

  all_days = hers.totals.size
  if group_over(all_days, hers, others).size >= 2 { return all_days }
  range_list(60, all_days).last_where(days => cows_with(days, hers, others) >= 2) else all_days
}

pub spec fn fair_group(hers: Performance, others: [Career]) -> [Herdmate] {
  group_over(fair_days(hers, others), hers, others)
}

pub spec fn is_comparison_of(compared: Comparison, hers: Performance, others: [Career]) -> Bool {
  compared.days == fair_days(hers, others)
    and compared.grams_per_day == grams_per_day(hers, compared.days)
    and compared.herdmates == fair_group(hers, others)
}

// ## Her score

// Her average as a share of her average herdmate's, in tenths of a percent.
pub spec fn share_of(grams: Int, group: [Herdmate]) -> Int? {
  opaque
  total = group.sum(mate => mate.grams_per_day)
  if group.size < 2 or total == 0 { return none }
  nearest(1000 * grams * group.size, total)
}

pub spec fn fair_score(hers: Performance, others: [Career]) -> Int? {
  share_of(grams_per_day(hers, fair_days(hers, others)), fair_group(hers, others))
}

// The score of each of these lactations that has one, when her kin aren't allowed as herdmates.
pub spec fn scores_without(
  kin: [Int],
  cow_id: Int,
  lactations: [Performance],
  careers: [Career],
) -> [Int] {
  lactations.filter_map(hers => fair_score(hers, allowed(cow_id, kin, careers)))
}
