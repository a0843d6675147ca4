// Finds the cows whose milk fell suddenly. Bad weather or a change of feed lowers everyone's, so a
// cow is only flagged if she fell clearly further than the herd did.
import json { Json }
import time { Date }
import ./curve { Level, Reading }
import ./drops/rule
import ./herd { Cow, History }
import ./lactation { Lactation }
import ./units { Kg, Percent, to_kg }

// Her drop has to be this large, and to pass the herd's by this many percentage points.
const margin: Percent = 15

// Less than this is within a day's usual variation, however little she gives.
const min_grams_lost = 2_000

const min_herdmates = 2

// For this long after a drop, a test only ends it by showing that she has recovered.
const follow_up_days = 14

// This is to the nearest tenth, and a rise is negative. There's no percentage of nothing.
fn drop_percent(before: Level, after: Level) -> Percent? {
  claim (result is none) == (before == 0)
  claim if result is some(percent) { percent.units == rule.fall(before, after) }
  claim if result is some(percent) {
    -before <= 2 * (percent.units * before - 1000 * (before - after)) <= before
  }

  if before == 0 { none } else { units.percent(before - after, before) }
}

// Whether she's far enough below an earlier test to have dropped, or not to have recovered.
fn is_far_below(before: Level, after: Level) -> Bool {
  claim result == rule.is_far_below(before, after)

  before - after >= min_grams_lost and drop_percent(before, after) is some(lost) and lost >= margin
}

// Another cow's drop on her test day. If that cow had tests that she missed, it's the larger of
// two: over the same months as hers, which allows for natural decline, and since that cow's own
// last test. If that cow's tests began later, the first stands for the days before it.
fn drop_alongside(other: History, before: Reading, after: Reading) -> Percent? {
  claim result?.units == rule.fall_on(other, before.day, after.day)

  for milked in other.lactations {
    if milked.milk.latest(after.day) is some(same_day) and same_day.day == after.day {
      own_last = try milked.milk.latest(after.day - 1)
      same_start = milked.milk.latest(before.day) else milked.milk.readings[0]
      return drop_percent(max(same_start.level, own_last.level), same_day.level)
    }
  }

  none
}

data HerdmateDrop { cow_id: Int, percent: Percent }

fn herdmate_drops(
  cow_id: Int,
  before: Reading,
  after: Reading,
  histories: [History],
) -> List<HerdmateDrop> {
  claim every mate in result { mate.cow_id != cow_id }
  claim result.map(mate => mate.percent.units)
    == rule.herd_falls(cow_id, before.day, after.day, histories)

  histories.filter_map(other => {
    if other.cow.id == cow_id { return none }
    some(HerdmateDrop { cow_id: other.cow.id, percent: try drop_alongside(other, before, after) })
  })
}

// The median, so that another sick cow can't hide her. Of two middle drops, it's the larger.
fn herd_drop(drops: [Percent]) -> Percent {
  require not drops.is_empty()
  claim 2 * drops.count(other => other <= result) > drops.size
  claim 2 * drops.count(other => other >= result) >= drops.size

  drops.sorted()[drops.size / 2]
}

data Excess { hers: Percent, herd: Percent }

// Her drop and the herd's, if hers is clearly larger.
fn clear_excess(before: Level, after: Level, others: [Percent]) -> Excess? {
  require not others.is_empty()
  spec falls = others.map(other => other.units)
  claim (result is not none) == rule.is_clearly_larger(before, after, falls)
  claim if result is some(excess) { rule.is_median(excess.herd.units, falls) }

  // She's never flagged for a drop that half of the herd came close to, or because the herd rose.
  claim if result is some(excess) {
    drop_percent(before, after) == excess.hers
      and 2 * others.count(other => other + 15 <= excess.hers) > others.size
      and excess.hers >= 15
      and before - after >= 2_000
  }

  // And such a drop is never missed.
  claim if drop_percent(before, after) is some(hers)
      and before - after >= 2_000
      and hers >= 15
      and hers >= herd_drop(others) + 15 {
    result is not none
  }

  hers = try drop_percent(before, after)
  usual = herd_drop(others)
  if not is_far_below(before, after) or hers < usual + margin { return none }
  Excess { hers, herd: usual }
}

pub data Drop {
  cow_id: Int,
  tag: Text,
  tested_on: Date,
  kg: Kg,
  previous_tested_on: Date,
  previous_kg: Kg,
  drop_percent: Percent,
  herd_drop_percent: Percent,
  herdmates: Int,
}

// The index of her latest test that has enough herdmates.
fn find_latest_judged(cow_id: Int, milked: Lactation, histories: [History]) -> Int? {
  claim rule.is_latest_judged(result, cow_id, milked, histories)

  tests = milked.milk.readings
  for at in reverse 1..tests.size {
    invariant every later in at..tests.size { not rule.is_judged(cow_id, milked, later, histories) }

    if herdmate_drops(cow_id, tests[at - 1], tests[at], histories).size >= min_herdmates {
      return at
    }
  }

  none
}

// Her drop from the test at the index `earlier` to the one at `at`, whatever she has given since.
fn drop_between(cow: Cow, milked: Lactation, earlier: Int, at: Int, histories: [History]) -> Drop? {
  require 0 <= earlier < at < milked.milk.readings.size
  claim (result is not none) == rule.is_drop(cow.id, milked, earlier, at, histories)
  claim if result is some(drop) {
    drop.cow_id == cow.id
      and drop.tag == cow.tag
      and rule.shows_drop(drop, milked, earlier, at, histories)
  }

  claim if result is some(drop) {
    drop.kg < drop.previous_kg and drop.drop_percent > drop.herd_drop_percent
  }

  (before, after) = (milked.milk.readings[earlier], milked.milk.readings[at])
  others = herdmate_drops(cow.id, before, after, histories).map(mate => mate.percent)
  if others.size < min_herdmates { return none }

  excess = try clear_excess(before.level, after.level, others)
  Drop {
    cow_id: cow.id,
    tag: cow.tag,
    tested_on: Date.from_day_number(after.day),
    kg: to_kg(after.level),
    previous_tested_on: Date.from_day_number(before.day),
    previous_kg: to_kg(before.level),
    drop_percent: excess.hers,
    herd_drop_percent: excess.herd,
    herdmates: others.size,
  }
}

// The same drop, unless a later test shows that she has recovered from it.
fn unrecovered_drop_between(
  cow: Cow,
  milked: Lactation,
  earlier: Int,
  at: Int,
  histories: [History],
) -> Drop? {
  require 0 <= earlier < at < milked.milk.readings.size
  proved require not rule.is_outdated(cow.id, milked, at, histories)
  claim (result is not none) == rule.stands(cow.id, milked, earlier, at, histories)
  claim if result is some(drop) { drop_between(cow, milked, earlier, at, histories) == drop }

  // This comes first, since it rules out most tests without a search of the herd.
  tests = milked.milk.readings
  if not tests[at..].all(since => is_far_below(tests[earlier].level, since.level)) { return none }
  drop_between(cow, milked, earlier, at, histories)
}

// The drop that stands at the index `at`: from her test just before, or else from her latest on a
// herd test day.
fn standing_drop_at(
  cow: Cow,
  milked: Lactation,
  at: Int,
  herd_days: Set<time.DayNumber>,
  histories: [History],
) -> Drop? {
  require 1 <= at < milked.milk.readings.size
  proved require not rule.is_outdated(cow.id, milked, at, histories)
    and rule.has_her_herd_days(herd_days, milked, histories)
  claim (result is none) == (rule.stands_from(cow.id, milked, at, histories) is none)
  claim if result is some(drop)
      and rule.stands_from(cow.id, milked, at, histories) is some(earlier) {
    drop.cow_id == cow.id
      and drop.tag == cow.tag
      and rule.shows_drop(drop, milked, earlier, at, histories)
      and drop.kg < drop.previous_kg
      and drop.drop_percent > drop.herd_drop_percent
  }

  if unrecovered_drop_between(cow, milked, at - 1, at, histories) is some(drop) { return drop }
  tests = milked.milk.readings[..at]
  prove every hers in tests {
    herd_days.has(hers.day) == rule.is_herd_test_day(hers.day, histories)
  }

  with_herd = try tests.find_last_where(it => herd_days.has(it.day))
  if with_herd == at - 1 {
    none
  } else {
    unrecovered_drop_between(cow, milked, with_herd, at, histories)
  }
}

// The drop that she's flagged by, out of all of this lactation's tests.
fn newest_standing_drop(
  cow: Cow,
  milked: Lactation,
  latest_judged_at: Int?,
  herd_days: Set<time.DayNumber>,
  histories: [History],
) -> Drop? {
  proved require rule.is_latest_judged(latest_judged_at, cow.id, milked, histories)
  proved require rule.has_her_herd_days(herd_days, milked, histories)
  claim (result is not none) == rule.has_dropped(cow.id, milked, histories)
  claim if result is some(drop) {
    drop.cow_id == cow.id
      and drop.tag == cow.tag
      and rule.shows_newest_drop(drop, milked, histories)
  }

  claim if result is some(drop) {
    drop.kg < drop.previous_kg and drop.drop_percent > drop.herd_drop_percent
  }

  tests = milked.milk.readings
  for at in reverse 1..tests.size {
    invariant every later in at..tests.size {
      rule.stands_from(cow.id, milked, later, histories) is none
    }

    if latest_judged_at is some(latest) and tests[latest].day - tests[at].day > follow_up_days {
      // A drop here has ended, and so has any earlier one.
      prove every older in 1..=at { rule.is_outdated(cow.id, milked, older, histories) }
      return none
    }

    if standing_drop_at(cow, milked, at, herd_days, histories) is some(drop) { return drop }
  }

  none
}

fn had_test(hers: History, date: Date) -> Bool {
  claim result == rule.had_test(hers, time.epoch_day(date))

  hers.lactations.any(milked => milked.is_in_milk(date) and milked.milk.has(date.day_number()))
}

// This counts the cows who were in milk that day, even if they've since dried off or left.
fn is_herd_test_day(day: time.DayNumber, histories: [History]) -> Bool {
  claim result == rule.is_herd_test_day(day, histories)

  date = Date.from_day_number(day)
  milking = histories.count(hers => hers.lactations.any(milked => milked.is_in_milk(date)))

  // Counting by the date finds the same cows as the rule does by the day's number.
  prove time.epoch_day(date) == day
  prove milking == histories.count(hers => hers.lactations.any(milked => milked.covers(day)))
  prove histories.count(hers => had_test(hers, date))
    == histories.count(hers => rule.had_test(hers, day))
  2 * histories.count(hers => had_test(hers, date)) > milking
}

fn days_with_a_test(histories: [History]) -> Set<time.DayNumber> {
  claim every hers in histories {
    every milked in hers.lactations {
      every reading in milked.milk.readings { result.has(reading.day) }
    }
  }

  var days = Set<time.DayNumber>()
  for hers in histories {
    for milked in hers.lactations {
      for reading in milked.milk.readings { days.add(reading.day) }
    }
  }

  days
}

fn is_weighed_by(milked: Lactation, day: Int) -> Bool {
  claim result == rule.is_weighed_by(milked, day)

  (milked.milk.readings.first() is some(first) and first.day <= day)
    or (milked.last_weighed_on is some(last) and last.day_number() <= day)
}

// Trying a day takes a search of the herd, so this skips the days before any of these lactations
// was weighed.
fn herd_days_for(lactations: [Lactation], histories: [History]) -> Set<time.DayNumber> {
  claim every milked in lactations { rule.has_her_herd_days(result, milked, histories) }

  tested = days_with_a_test(histories).keys()

  // Some cow was tested on each herd test day, so no other days need to be tried.
  prove every day: Int {
    if rule.is_herd_test_day(day, histories) { histories.any(hers => rule.had_test(hers, day)) }
  }

  prove every day: Int {
    if rule.is_herd_test_day(day, histories) { tested.any(it => it == day) }
  }

  Set.of(
    tested.filter(
      day => lactations.any(milked => is_weighed_by(milked, day))
        and is_herd_test_day(day, histories)
    )
  )
}

pub type NoCheck = too_few_tests | too_few_herdmates | half_weighed | missed_test

// A row for each reason why a drop of hers might have been missed.
fn unchecked_rows(
  cow: Cow,
  milked: Lactation,
  latest_judged_at: Int?,
  herd_days: Set<time.DayNumber>,
  histories: [History],
) -> List<Unchecked> {
  proved require rule.is_latest_judged(latest_judged_at, cow.id, milked, histories)
  proved require rule.has_her_herd_days(herd_days, milked, histories)
  claim every reason: NoCheck {
    result.filter(row => row.reason == reason).map(row => row.cow_id)
      == if rule.is_unchecked_for(reason, cow.id, milked, histories) { [cow.id] } else { [] }
  }

  var reasons = List<NoCheck>()
  if milked.is_half_weighed() { reasons.push(:half_weighed) }

  latest = milked.milk.readings.size - 1
  if latest < 1 {
    reasons.push(:too_few_tests)
  } else if latest_judged_at != latest {
    reasons.push(:too_few_herdmates)
  }

  if milked.last_weighed_on is some(weighed) and herd_days.any(day => weighed.day_number() < day) {
    reasons.push(:missed_test)
  }

  reasons.map(reason => Unchecked { cow_id: cow.id, tag: cow.tag, reason })
}

pub data Unchecked { cow_id: Int, tag: Text, reason: NoCheck }
pub data Drops is Json { as_of: Date, flagged: List<Drop> = [], unchecked: List<Unchecked> = [] }

// Checks every cow who's in milk.
pub fn find(histories: [History], as_of: Date) -> Drops {
  // A cow is flagged, once, exactly if she's in milk and has a drop that stands.
  claim is_permutation(
    result.flagged.map(drop => drop.cow_id),
    rule.dropped_among(histories, histories, as_of),
  )
  claim every drop in result.flagged { rule.is_true_flag(drop, histories, as_of) }
  claim every i in 1..result.flagged.size {
    result.flagged[i - 1].drop_percent >= result.flagged[i].drop_percent
  }

  // Nobody is sent to a cow whose milk held up, or who did no worse than the herd.
  claim every drop in result.flagged {
    drop.kg < drop.previous_kg and drop.drop_percent > drop.herd_drop_percent
  }

  // A cow in milk has one row for each reason that's true of her, and there are no other rows.
  claim every reason: NoCheck {
    result.unchecked.filter(row => row.reason == reason).map(row => row.cow_id)
      == rule.unchecked_among(histories, histories, as_of, reason)
  }

  current =
    histories.filter_map(hers => hers.lactations.first_where(milked => milked.is_in_milk(as_of)))
  herd_days = herd_days_for(current, histories)
  var report = Drops { as_of }
  for at, history in histories {
    invariant report.flagged.map(drop => drop.cow_id)
      == rule.dropped_among(histories[..at], histories, as_of)
    invariant every drop in report.flagged { rule.is_true_flag(drop, histories, as_of) }
    invariant every reason: NoCheck {
      report.unchecked.filter(row => row.reason == reason).map(row => row.cow_id)
        == rule.unchecked_among(histories[..at], histories, as_of, reason)
    }

    cow = history.cow
    milked = history.lactations.first_where(milked => milked.is_in_milk(as_of)) else continue

    latest_judged_at = find_latest_judged(cow.id, milked, histories)
    report.unchecked += unchecked_rows(cow, milked, latest_judged_at, herd_days, histories)

    // An unchecked cow keeps her flag, so this morning's weight can't hide yesterday's drop.
    if newest_standing_drop(cow, milked, latest_judged_at, herd_days, histories) is some(drop) {
      report.flagged.push(drop)
    }
  }

  report.flagged.sort_by(drop => -drop.drop_percent)
  report
}
