// Finds the cows whose milk fell suddenly. Bad weather or a change of feed lowers everyone's, so a
// cow is only flagged if she fell clearly further than the herd did.
import json { Json }
import time { Date }
import ./curve { Level, Reading }
import ./herd { Cow, History }
import ./lactation { Lactation }
import ./units { Kg, Percent, nearest, to_kg }

// Her drop has to be this large, and to pass the herd's by this many percentage points.
const margin: Percent = 15

// Less than this is within a day's usual variation, however little she gives.
const min_grams_lost = 2_000

const min_herdmates = 2

// For this long after a drop, a test only ends it by showing that she has recovered.
const follow_up_days = 14

// ## The rule
// The claims are stated in these terms. They share no constant or helper with the code below, so
// that a slip there can't change them too.

// A drop, in tenths of a percent.
spec fn fall(before: Int, after: Int) -> Int { nearest(1000 * (before - after), before) }

// Another cow's drop on `day`. She has one if she was tested that day, and gave milk at an earlier
// test of that lactation: her last one, or the one that stood on the day `since`.
spec fn fall_on(other: History, since: Int, day: Int) -> Int? {
  opaque
  milked = try other.lactations.first_where(milked => milked.milk.readings.any(it => it.day == day))
  tests = milked.milk.readings
  same_day = try tests.first_where(it => it.day == day)
  own_last = try tests.last_where(it => it.day <= day - 1)
  same_start = tests.last_where(it => it.day <= since) else tests[0]
  before = max(own_last.level, same_start.level)
  if before == 0 { none } else { fall(before, same_day.level) }
}

// The drop of every other cow who has one on that day.
spec fn herd_falls(cow_id: Int, since: Int, day: Int, histories: [History]) -> [Int] {
  histories.filter_map(other => if other.cow.id == cow_id {
    none
  } else {
    fall_on(other, since, day)
  })
}

spec fn is_far_below(before: Int, after: Int) -> Bool {
  before - after >= 2_000 and fall(before, after) >= 150
}

// She lost 2 kg and 15%, and more than half of the others dropped at least 15 points less.
spec fn is_clearly_larger(before: Int, after: Int, others: [Int]) -> Bool {
  hers = fall(before, after)
  is_far_below(before, after) and 2 * others.count(other => other + 150 <= hers) > others.size
}

spec fn is_median(middle: Int, falls: [Int]) -> Bool {
  2 * falls.count(other => other <= middle) > falls.size
    and 2 * falls.count(other => other >= middle) >= falls.size
}

// What a test is judged by: an earlier test of hers, and the other cows' drops on its day.
spec data Evidence { before: Reading, after: Reading, others: List<Int> }

// For her tests at the indexes `earlier` and `at`. There's none without two other cows.
spec fn evidence(
  cow_id: Int,
  milked: Lactation,
  earlier: Int,
  at: Int,
  histories: [History],
) -> Evidence? {
  opaque
  tests = milked.milk.readings
  if not (0 <= earlier < at < tests.size) { return none }
  (before, after) = (tests[earlier], tests[at])
  others = herd_falls(cow_id, before.day, after.day, histories)
  if others.size < 2 { none } else { Evidence { before, after, others } }
}

spec fn is_judged(cow_id: Int, milked: Lactation, at: Int, histories: [History]) -> Bool {
  evidence(cow_id, milked, at - 1, at, histories) is not none
}

spec fn is_drop(
  cow_id: Int,
  milked: Lactation,
  earlier: Int,
  at: Int,
  histories: [History],
) -> Bool {
  evidence(cow_id, milked, earlier, at, histories) is some(seen)
    and is_clearly_larger(seen.before.level, seen.after.level, seen.others)
}

// Whether she has a test that can be judged, over 14 days after the one at the index `at`.
spec fn is_outdated(cow_id: Int, milked: Lactation, at: Int, histories: [History]) -> Bool {
  opaque
  tests = milked.milk.readings
  0 <= at and any later in at + 1..tests.size {
    tests[later].day > tests[at].day + 14 and is_judged(cow_id, milked, later, histories)
  }
}

// A drop stands until she recovers, or it's outdated.
spec fn stands(
  cow_id: Int,
  milked: Lactation,
  earlier: Int,
  at: Int,
  histories: [History],
) -> Bool {
  opaque
  tests = milked.milk.readings
  0 <= earlier < at < tests.size
    and is_drop(cow_id, milked, earlier, at, histories)
    and not is_outdated(cow_id, milked, at, histories)
    and every later in at + 1..tests.size { is_far_below(tests[earlier].level, tests[later].level) }
}

// The test from which her drop at the index `at` stands: the one just before, or else her latest
// on a herd test day.
spec fn stands_from(cow_id: Int, milked: Lactation, at: Int, histories: [History]) -> Int? {
  opaque
  tests = milked.milk.readings
  if not (1 <= at < tests.size) { return none }
  if stands(cow_id, milked, at - 1, at, histories) { return at - 1 }
  with_herd = try tests[..at].find_last_where(it => is_herd_test_day(it.day, histories))
  if stands(cow_id, milked, with_herd, at, histories) { with_herd } else { none }
}

spec fn has_dropped(cow_id: Int, milked: Lactation, histories: [History]) -> Bool {
  opaque
  any at in 1..milked.milk.readings.size { stands_from(cow_id, milked, at, histories) is not none }
}

// If her latest test is a drop from the herd's test before it, it doesn't matter what she gave
// between.
pub proof fn weights_between_hide_nothing(
  cow_id: Int,
  milked: Lactation,
  earlier: Int,
  histories: [History],
) {
  spec tests = milked.milk.readings

  require 0 <= earlier < tests.size - 1 and is_herd_test_day(tests[earlier].day, histories)
  require every between in earlier + 1..tests.size - 1 {
    not is_herd_test_day(tests[between].day, histories)
  }

  require is_drop(cow_id, milked, earlier, tests.size - 1, histories)

  claim has_dropped(cow_id, milked, histories)

  prove stands_from(cow_id, milked, tests.size - 1, histories) is not none
}

// Whether a row of the report shows her newest drop that stands.
spec fn Drop.is_true_of(self, milked: Lactation, histories: [History]) -> Bool {
  opaque
  count = milked.milk.readings.size
  any at in 1..count {
    stands_from(@cow_id, milked, at, histories) is some(earlier)
      and @shows(milked, earlier, at, histories)
      and every later in at + 1..count { stands_from(@cow_id, milked, later, histories) is none }
  }
}

// Whether a row has the dates and figures that this test was judged by.
spec fn Drop.shows(self, milked: Lactation, earlier: Int, at: Int, histories: [History]) -> Bool {
  opaque
  evidence(@cow_id, milked, earlier, at, histories) is some(seen)
    and time.epoch_day(@tested_on) == seen.after.day
    and time.epoch_day(@previous_tested_on) == seen.before.day
    and @kg.units == nearest(seen.after.level, 10)
    and @previous_kg.units == nearest(seen.before.level, 10)
    and @drop_percent.units == fall(seen.before.level, seen.after.level)
    and is_median(@herd_drop_percent.units, seen.others)
    and @herdmates == seen.others.size
}

// The lactation that she's in. The database keeps her from being in two.
spec fn in_milk(history: History, day: Date) -> Lactation? {
  history.lactations.first_where(milked => milked.covers(time.epoch_day(day)))
}

spec fn Drop.is_true_in(self, histories: [History], as_of: Date) -> Bool {
  opaque
  any hers in histories {
    hers.cow.id == @cow_id
      and hers.cow.tag == @tag
      and in_milk(hers, as_of) is some(milked)
      and @is_true_of(milked, histories)
  }
}

spec fn dropped_among(among: [History], histories: [History], as_of: Date) -> [Int] {
  among
    .filter(
      hers => in_milk(hers, as_of) is some(milked) and has_dropped(hers.cow.id, milked, histories)
    )
    .map(hers => hers.cow.id)
}

spec fn had_test(hers: History, day: Int) -> Bool {
  hers.lactations.any(
    milked => milked.covers(day) and milked.milk.readings.any(it => it.day == day)
  )
}

// More than half of the cows who were in milk that day had a test.
spec fn is_herd_test_day(day: Int, histories: [History]) -> Bool {
  opaque
  2 * histories.count(hers => had_test(hers, day))
    > histories.count(hers => hers.lactations.any(milked => milked.covers(day)))
}

// Each is a herd test day, and none is left out from the day that this lactation was first weighed.
spec fn has_her_herd_days(
  days: Set<time.DayNumber>,
  milked: Lactation,
  histories: [History],
) -> Bool {
  opaque
  (every day in days { is_herd_test_day(day, histories) }) and every day: Int {
    if is_herd_test_day(day, histories) and is_weighed_by(milked, day) {
      time.DayNumber.of(day) is some(known) and days.has(known)
    }
  }
}

spec fn is_weighed_by(milked: Lactation, day: Int) -> Bool {
  milked.milk.readings.any(it => it.day <= day)
    or (milked.last_weighed_on is some(last) and time.epoch_day(last) <= day)
}

spec fn NoCheck.is_true_of(self, cow_id: Int, milked: Lactation, histories: [History]) -> Bool {
  opaque
  count = milked.milk.readings.size
  match self {
    :too_few_tests => count < 2
    :too_few_herdmates => count >= 2 and not is_judged(cow_id, milked, count - 1, histories)
    :half_weighed => milked.last_weighed_on is some(weighed)
      and milked.milk.readings.last()?.day != time.epoch_day(weighed)
    :missed_test => milked.last_weighed_on is some(weighed) and any day: Int {
      day > time.epoch_day(weighed) and is_herd_test_day(day, histories)
    }
  }
}

spec fn unchecked_among(
  among: [History],
  histories: [History],
  as_of: Date,
  reason: NoCheck,
) -> [Int] {
  among
    .filter(hers => {
      in_milk(hers, as_of) is some(milked) and reason.is_true_of(hers.cow.id, milked, histories)
    })
    .map(hers => hers.cow.id)
}

// ## The code

// This is to the nearest tenth, and a rise is negative. There's no percentage of nothing.
fn drop_percent(before: Level, after: Level) -> Percent? {
  claim (result is none) == (before == 0)
  claim if result is some(percent) { percent.units == fall(before, after) }
  claim if result is some(percent) {
    -before <= 2 * (percent.units * before - 1000 * (before - after)) <= before
  }

  if before == 0 { none } else { units.percent(before - after, before) }
}

// Whether she's far enough below an earlier test to have dropped, or not to have recovered.
fn is_down(before: Level, after: Level) -> Bool {
  claim result == is_far_below(before, after)

  before - after >= min_grams_lost and drop_percent(before, after) is some(lost) and lost >= margin
}

// Another cow's drop on her test day. If that cow had tests that she missed, it's the larger of
// two: over the same months as hers, which allows for natural decline, and since that cow's own
// last test. If that cow's tests began later, the first stands for the days before it.
fn drop_alongside(other: History, before: Reading, after: Reading) -> Percent? {
  claim result?.units == fall_on(other, before.day, after.day)

  for milked in other.lactations {
    if milked.milk.latest(after.day) is some(same_day) and same_day.day == after.day {
      own_last = try milked.milk.latest(after.day - 1)
      same_start = milked.milk.latest(before.day) else milked.milk.readings[0]
      return drop_percent(max(same_start.level, own_last.level), same_day.level)
    }
  }

  none
}

data HerdmateDrop { cow_id: Int, percent: Percent }

fn herdmate_drops(
  cow_id: Int,
  before: Reading,
  after: Reading,
  histories: [History],
) -> List<HerdmateDrop> {
  claim every mate in result { mate.cow_id != cow_id }
  claim result.map(mate => mate.percent.units)
    == herd_falls(cow_id, before.day, after.day, histories)

  histories.filter_map(other => {
    if other.cow.id == cow_id { return none }
    some(HerdmateDrop { cow_id: other.cow.id, percent: try drop_alongside(other, before, after) })
  })
}

// The median, so that another sick cow can't hide her. Of two middle drops, it's the larger.
fn herd_drop(drops: [Percent]) -> Percent {
  require not drops.is_empty()
  claim 2 * drops.count(other => other <= result) > drops.size
  claim 2 * drops.count(other => other >= result) >= drops.size

  drops.sorted()[drops.size / 2]
}

data Excess { hers: Percent, herd: Percent }

// Her drop and the herd's, if hers is clearly larger.
fn clear_excess(before: Level, after: Level, others: [Percent]) -> Excess? {
  require not others.is_empty()
  spec falls = others.map(other => other.units)
  claim (result is not none) == is_clearly_larger(before, after, falls)
  claim if result is some(excess) { is_median(excess.herd.units, falls) }

  // She's never flagged for a drop that half of the herd came close to, or because the herd rose.
  claim if result is some(excess) {
    drop_percent(before, after) == excess.hers
      and 2 * others.count(other => other + 15 <= excess.hers) > others.size
      and excess.hers >= 15
      and before - after >= 2_000
  }

  // And such a drop is never missed.
  claim if drop_percent(before, after) is some(hers)
      and before - after >= 2_000
      and hers >= 15
      and hers >= herd_drop(others) + 15 {
    result is not none
  }

  hers = try drop_percent(before, after)
  usual = herd_drop(others)
  if not is_down(before, after) or hers < usual + margin { return none }
  Excess { hers, herd: usual }
}

pub data Drop {
  cow_id: Int,
  tag: Text,
  tested_on: Date,
  kg: Kg,
  previous_tested_on: Date,
  previous_kg: Kg,
  drop_percent: Percent,
  herd_drop_percent: Percent,
  herdmates: Int,
}

spec fn is_latest_judged(
  found: Int?,
  cow_id: Int,
  milked: Lactation,
  histories: [History],
) -> Bool {
  count = milked.milk.readings.size
  (if found is some(at) { 1 <= at < count and is_judged(cow_id, milked, at, histories) })
    and every later in (found else 0) + 1..count { not is_judged(cow_id, milked, later, histories) }
}

// The index of her latest test that has enough herdmates.
fn latest_judged(cow_id: Int, milked: Lactation, histories: [History]) -> Int? {
  claim is_latest_judged(result, cow_id, milked, histories)

  tests = milked.milk.readings
  for at in reverse 1..tests.size {
    invariant every later in at..tests.size { not is_judged(cow_id, milked, later, histories) }

    if herdmate_drops(cow_id, tests[at - 1], tests[at], histories).size >= min_herdmates {
      return at
    }
  }

  none
}

// Judges her test at the index `at` against an earlier one.
fn drop_at(cow: Cow, milked: Lactation, earlier: Int, at: Int, histories: [History]) -> Drop? {
  require 0 <= earlier < at < milked.milk.readings.size
  claim (result is not none) == is_drop(cow.id, milked, earlier, at, histories)
  claim if result is some(drop) {
    drop.cow_id == cow.id and drop.tag == cow.tag and drop.shows(milked, earlier, at, histories)
  }

  claim if result is some(drop) {
    drop.kg < drop.previous_kg and drop.drop_percent > drop.herd_drop_percent
  }

  (before, after) = (milked.milk.readings[earlier], milked.milk.readings[at])
  others = herdmate_drops(cow.id, before, after, histories).map(mate => mate.percent)
  if others.size < min_herdmates { return none }

  excess = try clear_excess(before.level, after.level, others)
  Drop {
    cow_id: cow.id,
    tag: cow.tag,
    tested_on: Date.from_day_number(after.day),
    kg: to_kg(after.level),
    previous_tested_on: Date.from_day_number(before.day),
    previous_kg: to_kg(before.level),
    drop_percent: excess.hers,
    herd_drop_percent: excess.herd,
    herdmates: others.size,
  }
}

// That drop, unless she has recovered from it.
fn lasting_drop(cow: Cow, milked: Lactation, earlier: Int, at: Int, histories: [History]) -> Drop? {
  require 0 <= earlier < at < milked.milk.readings.size
  proved require not is_outdated(cow.id, milked, at, histories)
  claim (result is not none) == stands(cow.id, milked, earlier, at, histories)
  claim if result is some(drop) { drop_at(cow, milked, earlier, at, histories) == drop }

  // This comes first, since it rules out most tests without a search of the herd.
  tests = milked.milk.readings
  if not tests[at..].all(since => is_down(tests[earlier].level, since.level)) { return none }
  drop_at(cow, milked, earlier, at, histories)
}

// Her drop at the index `at`: from her test just before, or else from her latest on a herd test
// day.
fn either_drop(
  cow: Cow,
  milked: Lactation,
  at: Int,
  herd_days: Set<time.DayNumber>,
  histories: [History],
) -> Drop? {
  require 1 <= at < milked.milk.readings.size
  proved require not is_outdated(cow.id, milked, at, histories)
    and has_her_herd_days(herd_days, milked, histories)
  claim (result is none) == (stands_from(cow.id, milked, at, histories) is none)
  claim if result is some(drop) and stands_from(cow.id, milked, at, histories) is some(earlier) {
    drop.cow_id == cow.id
      and drop.tag == cow.tag
      and drop.shows(milked, earlier, at, histories)
      and drop.kg < drop.previous_kg
      and drop.drop_percent > drop.herd_drop_percent
  }

  if lasting_drop(cow, milked, at - 1, at, histories) is some(drop) { return drop }
  tests = milked.milk.readings[..at]
  prove every hers in tests {
    herd_days.has(hers.day) == is_herd_test_day(hers.day, histories)
  }

  with_herd = try tests.find_last_where(it => herd_days.has(it.day))
  if with_herd == at - 1 { none } else { lasting_drop(cow, milked, with_herd, at, histories) }
}

// Her newest drop that stands.
fn standing_drop(
  cow: Cow,
  milked: Lactation,
  judged: Int?,
  herd_days: Set<time.DayNumber>,
  histories: [History],
) -> Drop? {
  proved require is_latest_judged(judged, cow.id, milked, histories)
  proved require has_her_herd_days(herd_days, milked, histories)
  claim (result is not none) == has_dropped(cow.id, milked, histories)
  claim if result is some(drop) {
    drop.cow_id == cow.id and drop.tag == cow.tag and drop.is_true_of(milked, histories)
  }

  claim if result is some(drop) {
    drop.kg < drop.previous_kg and drop.drop_percent > drop.herd_drop_percent
  }

  tests = milked.milk.readings
  for at in reverse 1..tests.size {
    invariant every later in at..tests.size {
      stands_from(cow.id, milked, later, histories) is none
    }

    if judged is some(latest) and tests[latest].day - tests[at].day > follow_up_days {
      // A drop here has ended, and so has any earlier one.
      prove every older in 1..=at { is_outdated(cow.id, milked, older, histories) }
      return none
    }

    if either_drop(cow, milked, at, herd_days, histories) is some(drop) { return drop }
  }

  none
}

fn was_tested(hers: History, date: Date) -> Bool {
  claim result == had_test(hers, time.epoch_day(date))

  hers.lactations.any(milked => milked.is_in_milk(date) and milked.milk.has(date.day_number()))
}

// This counts the cows who were in milk that day, even if they've since dried off or left.
fn was_herd_tested(day: time.DayNumber, histories: [History]) -> Bool {
  claim result == is_herd_test_day(day, histories)

  date = Date.from_day_number(day)
  milking = histories.count(hers => hers.lactations.any(milked => milked.is_in_milk(date)))

  // Counting by the date finds the same cows as the rule does by the day's number.
  prove time.epoch_day(date) == day
  prove milking == histories.count(hers => hers.lactations.any(milked => milked.covers(day)))
  prove histories.count(hers => was_tested(hers, date))
    == histories.count(hers => had_test(hers, day))
  2 * histories.count(hers => was_tested(hers, date)) > milking
}

fn days_with_a_test(histories: [History]) -> Set<time.DayNumber> {
  claim every hers in histories {
    every milked in hers.lactations {
      every reading in milked.milk.readings { result.has(reading.day) }
    }
  }

  var days = Set<time.DayNumber>()
  for hers in histories {
    for milked in hers.lactations {
      for reading in milked.milk.readings { days.add(reading.day) }
    }
  }

  days
}

fn was_weighed_by(milked: Lactation, day: Int) -> Bool {
  claim result == is_weighed_by(milked, day)

  (milked.milk.readings.first() is some(first) and first.day <= day)
    or (milked.last_weighed_on is some(last) and last.day_number() <= day)
}

// Trying a day takes a search of the herd, so this skips the days before any of these lactations
// was weighed.
fn herd_days_for(lactations: [Lactation], histories: [History]) -> Set<time.DayNumber> {
  claim every milked in lactations { has_her_herd_days(result, milked, histories) }

  tested = days_with_a_test(histories).keys()

  // Some cow was tested on each herd test day, so no other days need to be tried.
  prove every day: Int {
    if is_herd_test_day(day, histories) { histories.any(hers => had_test(hers, day)) }
  }

  prove every day: Int {
    if is_herd_test_day(day, histories) { tested.any(it => it == day) }
  }

  Set.of(
    tested.filter(
      day => lactations.any(milked => was_weighed_by(milked, day))
        and was_herd_tested(day, histories)
    )
  )
}

pub type NoCheck = too_few_tests | too_few_herdmates | half_weighed | missed_test

// A row for each reason why a drop of hers might have been missed.
fn unchecked_rows(
  cow: Cow,
  milked: Lactation,
  judged: Int?,
  herd_days: Set<time.DayNumber>,
  histories: [History],
) -> List<Unchecked> {
  proved require is_latest_judged(judged, cow.id, milked, histories)
  proved require has_her_herd_days(herd_days, milked, histories)
  claim every reason: NoCheck {
    result.filter(row => row.reason == reason).map(row => row.cow_id)
      == if reason.is_true_of(cow.id, milked, histories) { [cow.id] } else { [] }
  }

  claim if not is_judged(cow.id, milked, milked.milk.readings.size - 1, histories)
      or milked.is_half_weighed() {
    result.size > 0 and result[0].cow_id == cow.id
  }

  var reasons = List<NoCheck>()
  if milked.is_half_weighed() { reasons.push(:half_weighed) }

  latest = milked.milk.readings.size - 1
  if latest < 1 {
    reasons.push(:too_few_tests)
  } else if judged != latest {
    reasons.push(:too_few_herdmates)
  }

  if milked.last_weighed_on is some(weighed) and herd_days.any(day => weighed.day_number() < day) {
    reasons.push(:missed_test)
  }

  reasons.map(reason => Unchecked { cow_id: cow.id, tag: cow.tag, reason })
}

pub data Unchecked { cow_id: Int, tag: Text, reason: NoCheck }
pub data Drops is Json { as_of: Date, flagged: List<Drop> = [], unchecked: List<Unchecked> = [] }

// Checks every cow who's in milk.
pub fn find(histories: [History], as_of: Date) -> Drops {
  // A cow is flagged, once, exactly if she's in milk and has a drop that stands.
  claim is_permutation(
    result.flagged.map(drop => drop.cow_id),
    dropped_among(histories, histories, as_of),
  )
  claim every drop in result.flagged { drop.is_true_in(histories, as_of) }
  claim every i in 1..result.flagged.size {
    result.flagged[i - 1].drop_percent >= result.flagged[i].drop_percent
  }

  // Nobody is sent to a cow whose milk held up, or who did no worse than the herd.
  claim every drop in result.flagged {
    drop.kg < drop.previous_kg and drop.drop_percent > drop.herd_drop_percent
  }

  // A cow in milk has one row for each reason that's true of her, and there are no other rows.
  claim every reason: NoCheck {
    result.unchecked.filter(row => row.reason == reason).map(row => row.cow_id)
      == unchecked_among(histories, histories, as_of, reason)
  }

  // A cow in milk who couldn't be judged is never passed over in silence.
  claim every history in histories {
    if in_milk(history, as_of) is some(milked)
        and (not is_judged(history.cow.id, milked, milked.milk.readings.size - 1, histories)
          or milked.is_half_weighed()) {
      any row in result.unchecked { row.cow_id == history.cow.id }
    }
  }

  current =
    histories.filter_map(hers => hers.lactations.first_where(milked => milked.is_in_milk(as_of)))
  herd_days = herd_days_for(current, histories)
  var report = Drops { as_of }
  for at, history in histories {
    invariant report.flagged.map(drop => drop.cow_id)
      == dropped_among(histories[..at], histories, as_of)
    invariant every drop in report.flagged { drop.is_true_in(histories, as_of) }
    invariant every reason: NoCheck {
      report.unchecked.filter(row => row.reason == reason).map(row => row.cow_id)
        == unchecked_among(histories[..at], histories, as_of, reason)
    }

    cow = history.cow
    milked = history.lactations.first_where(milked => milked.is_in_milk(as_of)) else continue

    judged = latest_judged(cow.id, milked, histories)
    report.unchecked += unchecked_rows(cow, milked, judged, herd_days, histories)

    // An unchecked cow keeps her flag, so this morning's weight can't hide yesterday's drop.
    if standing_drop(cow, milked, judged, herd_days, histories) is some(drop) {
      report.flagged.push(drop)
    }
  }

  report.flagged.sort_by(drop => -drop.drop_percent)
  report
}
