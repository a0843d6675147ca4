// The rule for drops. The claims are stated in these terms. They share no constant or helper with
// the code, so that a slip there can't change them too.
import time { Date }
import ../curve { Reading }
import ../drops { Drop, NoCheck }
import ../herd { History }
import ../lactation { Lactation }
import ../units { nearest }

// ## Judging a test against the herd

// A drop, in tenths of a percent.
pub spec fn fall(before: Int, after: Int) -> Int { nearest(1000 * (before - after), before) }

// Another cow's drop on `day`. She has one if she was tested that day, and gave milk at an earlier
// test of that lactation: her last one, or the one that stood on the day `since`.
pub spec fn fall_on(other: History, since: Int, day: Int) -> Int? {
  opaque
  milked = try other.lactations.first_where(milked => milked.milk.readings.any(it => it.day == day))
  tests = milked.milk.readings
  same_day = try tests.first_where(it => it.day == day)
  own_last = try tests.last_where(it => it.day <= day - 1)
  same_start = tests.last_where(it => it.day <= since) else tests[0]
  before = max(own_last.level, same_start.level)
  if before == 0 { none } else { fall(before, same_day.level) }
}

// The drop of every other cow who has one on that day.
pub spec fn herd_falls(cow_id: Int, since: Int, day: Int, histories: [History]) -> [Int] {
  histories.filter_map(other => if other.cow.id == cow_id {
    none
  } else {
    fall_on(other, since, day)
  })
}

pub spec fn is_far_below(before: Int, after: Int) -> Bool {
  before - after >= 2_000 and fall(before, after) >= 150
}

// She lost 2 kg and 15%, and more than half of the others dropped at least 15 points less.
pub spec fn is_clearly_larger(before: Int, after: Int, others: [Int]) -> Bool {
  hers = fall(before, after)
  is_far_below(before, after) and 2 * others.count(other => other + 150 <= hers) > others.size
}

pub spec fn is_median(middle: Int, falls: [Int]) -> Bool {
  2 * falls.count(other => other <= middle) > falls.size
    and 2 * falls.count(other => other >= middle) >= falls.size
}

// What a test is judged by: an earlier test of hers, and the other cows' drops on its day.
spec data Evidence { before: Reading, after: Reading, others: List<Int> }

// For her tests at the indexes `earlier` and `at`. There's none without two other cows.
spec fn evidence(
  cow_id: Int,
  milked: Lactation,
  earlier: Int,
  at: Int,
  histories: [History],
) -> Evidence? {
  opaque
  tests = milked.milk.readings
  if not (0 <= earlier < at < tests.size) { return none }
  (before, after) = (tests[earlier], tests[at])
  others = herd_falls(cow_id, before.day, after.day, histories)
  if others.size < 2 { none } else { Evidence { before, after, others } }
}

pub spec fn is_judged(cow_id: Int, milked: Lactation, at: Int, histories: [History]) -> Bool {
  evidence(cow_id, milked, at - 1, at, histories) is not none
}

// Whether it's the index of her latest test that can be judged, or none if no test can.
pub spec fn is_latest_judged(
  found: Int?,
  cow_id: Int,
  milked: Lactation,
  histories: [History],
) -> Bool {
  count = milked.milk.readings.size
  (if found is some(at) { 1 <= at < count and is_judged(cow_id, milked, at, histories) })
    and every later in (found else 0) + 1..count { not is_judged(cow_id, milked, later, histories) }
}

pub spec fn is_drop(
  cow_id: Int,
  milked: Lactation,
  earlier: Int,
  at: Int,
  histories: [History],
) -> Bool {
  evidence(cow_id, milked, earlier, at, histories) is some(seen)
    and is_clearly_larger(seen.before.level, seen.after.level, seen.others)
}

// Whether a row has the dates and figures that this test was judged by.
pub spec fn shows_drop(
  row: Drop,
  milked: Lactation,
  earlier: Int,
  at: Int,
  histories: [History],
) -> Bool {
  opaque
  evidence(row.cow_id, milked, earlier, at, histories) is some(seen)
    and time.epoch_day(row.tested_on) == seen.after.day
    and time.epoch_day(row.previous_tested_on) == seen.before.day
    and row.kg.units == nearest(seen.after.level, 10)
    and row.previous_kg.units == nearest(seen.before.level, 10)
    and row.drop_percent.units == fall(seen.before.level, seen.after.level)
    and is_median(row.herd_drop_percent.units, seen.others)
    and row.herdmates == seen.others.size
}

// ## Herd test days

pub spec fn had_test(hers: History, day: Int) -> Bool {
  hers.lactations.any(
    milked => milked.covers(day) and milked.milk.readings.any(it => it.day == day)
  )
}

// More than half of the cows who were in milk that day had a test.
pub spec fn is_herd_test_day(day: Int, histories: [History]) -> Bool {
  opaque
  2 * histories.count(hers => had_test(hers, day))
    > histories.count(hers => hers.lactations.any(milked => milked.covers(day)))
}

// Whether this lactation had been weighed by the end of that day.
pub spec fn is_weighed_by(milked: Lactation, day: Int) -> Bool {
  milked.milk.readings.any(it => it.day <= day)
    or (milked.last_weighed_on is some(last) and time.epoch_day(last) <= day)
}

// Each is a herd test day, and none is left out from the day that this lactation was first weighed.
pub spec fn has_her_herd_days(
  days: Set<time.DayNumber>,
  milked: Lactation,
  histories: [History],
) -> Bool {
  opaque
  (every day in days { is_herd_test_day(day, histories) }) and every day: Int {
    if is_herd_test_day(day, histories) and is_weighed_by(milked, day) {
      time.DayNumber.of(day) is some(known) and days.has(known)
    }
  }
}

// ## Who is flagged

// Whether she has a test that can be judged, over 14 days after the one at the index `at`.
pub spec fn is_outdated(cow_id: Int, milked: Lactation, at: Int, histories: [History]) -> Bool {
  opaque
  tests = milked.milk.readings
  0 <= at and any later in at + 1..tests.size {
    tests[later].day > tests[at].day + 14 and is_judged(cow_id, milked, later, histories)
  }
}

// A drop stands until she recovers, or it's outdated.
pub spec fn stands(
  cow_id: Int,
  milked: Lactation,
  earlier: Int,
  at: Int,
  histories: [History],
) -> Bool {
  opaque
  tests = milked.milk.readings
  0 <= earlier < at < tests.size
    and is_drop(cow_id, milked, earlier, at, histories)
    and not is_outdated(cow_id, milked, at, histories)
    and every later in at + 1..tests.size { is_far_below(tests[earlier].level, tests[later].level) }
}

// The test from which her drop at the index `at` stands: the one just before, or else her latest
// on a herd test day.
pub spec fn stands_from(cow_id: Int, milked: Lactation, at: Int, histories: [History]) -> Int? {
  opaque
  tests = milked.milk.readings
  if not (1 <= at < tests.size) { return none }
  if stands(cow_id, milked, at - 1, at, histories) { return at - 1 }
  with_herd = try tests[..at].find_last_where(it => is_herd_test_day(it.day, histories))
  if stands(cow_id, milked, with_herd, at, histories) { with_herd } else { none }
}

pub spec fn has_dropped(cow_id: Int, milked: Lactation, histories: [History]) -> Bool {
  opaque
  any at in 1..milked.milk.readings.size { stands_from(cow_id, milked, at, histories) is not none }
}

// If her latest test is a drop from the herd's test before it, it doesn't matter what she gave
// between.
pub proof fn weights_between_hide_nothing(
  cow_id: Int,
  milked: Lactation,
  earlier: Int,
  histories: [History],
) {
  spec tests = milked.milk.readings

  require 0 <= earlier < tests.size - 1 and is_herd_test_day(tests[earlier].day, histories)
  require every between in earlier + 1..tests.size - 1 {
    not is_herd_test_day(tests[between].day, histories)
  }

  require is_drop(cow_id, milked, earlier, tests.size - 1, histories)

  claim has_dropped(cow_id, milked, histories)

  prove stands_from(cow_id, milked, tests.size - 1, histories) is not none
}

// Whether a row of the report shows her newest drop that stands.
pub spec fn shows_newest_drop(row: Drop, milked: Lactation, histories: [History]) -> Bool {
  opaque
  count = milked.milk.readings.size
  any at in 1..count {
    stands_from(row.cow_id, milked, at, histories) is some(earlier)
      and shows_drop(row, milked, earlier, at, histories)
      and every later in at + 1..count { stands_from(row.cow_id, milked, later, histories) is none }
  }
}

// The lactation that she's in. The database keeps her from being in two.
pub spec fn in_milk(history: History, day: Date) -> Lactation? {
  history.lactations.first_where(milked => milked.covers(time.epoch_day(day)))
}

// Whether a row is for a cow in milk, and shows that drop of hers.
pub spec fn is_true_flag(row: Drop, histories: [History], as_of: Date) -> Bool {
  opaque
  any hers in histories {
    hers.cow.id == row.cow_id
      and hers.cow.tag == row.tag
      and in_milk(hers, as_of) is some(milked)
      and shows_newest_drop(row, milked, histories)
  }
}

pub spec fn dropped_among(among: [History], histories: [History], as_of: Date) -> [Int] {
  among
    .filter(
      hers => in_milk(hers, as_of) is some(milked) and has_dropped(hers.cow.id, milked, histories)
    )
    .map(hers => hers.cow.id)
}

// ## Who is unchecked

pub spec fn is_unchecked_for(
  reason: NoCheck,
  cow_id: Int,
  milked: Lactation,
  histories: [History],
) -> Bool {
  opaque
  count = milked.milk.readings.size
  match reason {
    :too_few_tests => count < 2
    :too_few_herdmates => count >= 2 and not is_judged(cow_id, milked, count - 1, histories)
    :half_weighed => milked.last_weighed_on is some(weighed)
      and milked.milk.readings.last()?.day != time.epoch_day(weighed)
    :missed_test => milked.last_weighed_on is some(weighed) and any day: Int {
      day > time.epoch_day(weighed) and is_herd_test_day(day, histories)
    }
  }
}

pub spec fn unchecked_among(
  among: [History],
  histories: [History],
  as_of: Date,
  reason: NoCheck,
) -> [Int] {
  among
    .filter(hers => {
      in_milk(hers, as_of) is some(milked)
        and is_unchecked_for(reason, hers.cow.id, milked, histories)
    })
    .map(hers => hers.cow.id)
}
