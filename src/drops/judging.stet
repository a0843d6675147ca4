// Judges one of a cow's tests against an earlier one, and against the herd's drop on the same day.
part of drops

// Her drop has to be this large, and to pass the herd's by this many percentage points.
const margin: Percent = 15

// Less than this is within a day's usual variation, however little she gives.
const min_grams_lost = 2_000

const min_herdmates = 2

// This is to the nearest tenth, and a rise is negative. There's no percentage of nothing.
fn drop_percent(before: Level, after: Level) -> Percent? {
  claim (result is none) == (before == 0)
  claim if result is some(percent) { percent.units == rule.fall(before, after) }
  claim if result is some(percent) {
    -before <= 2 * (percent.units * before - 1000 * (before - after)) <= before
  }

  if before == 0 { none } else { units.percent(before - after, before) }
}

// Whether she's far enough below an earlier test to have dropped, or not to have recovered.
fn is_far_below(before: Level, after: Level) -> Bool {
  claim result == rule.is_far_below(before, after)

  before - after >= min_grams_lost and drop_percent(before, after) is some(lost) and lost >= margin
}

// Another cow's drop on her test day. If that cow had tests that she missed, it's the larger of
// two: over the same months as hers, which allows for natural decline, and since that cow's own
// last test. If that cow's tests began later, the first stands for the days before it.
fn drop_alongside(other: History, before: Reading, after: Reading) -> Percent? {
  claim result?.units == rule.fall_on(other, before.day, after.day)

  for milked in other.lactations {
    if milked.milk.latest(after.day) is some(same_day) and same_day.day == after.day {
      own_last = try milked.milk.latest(after.day - 1)
      same_start = milked.milk.latest(before.day) else milked.milk.readings[0]
      return drop_percent(max(same_start.level, own_last.level), same_day.level)
    }
  }

  none
}

data HerdmateDrop { cow_id: Int, percent: Percent }

fn herdmate_drops(
  cow_id: Int,
  before: Reading,
  after: Reading,
  histories: [History],
) -> List<HerdmateDrop> {
  claim every mate in result { mate.cow_id != cow_id }
  claim result.map(mate => mate.percent.units)
    == rule.herd_falls(cow_id, before.day, after.day, histories)

  histories.filter_map(other => {
    if other.cow.id == cow_id { return none }
    some(HerdmateDrop { cow_id: other.cow.id, percent: try drop_alongside(other, before, after) })
  })
}

// The median, so that another sick cow can't hide her. Of two middle drops, it's the larger.
fn herd_drop(drops: [Percent]) -> Percent {
  require not drops.is_empty()
  claim 2 * drops.count(other => other <= result) > drops.size
  claim 2 * drops.count(other => other >= result) >= drops.size

  drops.sorted()[drops.size / 2]
}

data Excess { hers: Percent, herd: Percent }

// Her drop and the herd's, if hers is clearly larger.
fn clear_excess(before: Level, after: Level, others: [Percent]) -> Excess? {
  require not others.is_empty()
  spec falls = others.map(other => other.units)
  claim (result is not none) == rule.is_clearly_larger(before, after, falls)
  claim if result is some(excess) { rule.is_median(excess.herd.units, falls) }

  // She's never flagged for a drop that half of the herd came close to, or because the herd rose.
  claim if result is some(excess) {
    drop_percent(before, after) == excess.hers
      and 2 * others.count(other => other + 15 <= excess.hers) > others.size
      and excess.hers >= 15
      and before - after >= 2_000
  }

  // And such a drop is never missed.
  claim if drop_percent(before, after) is some(hers)
      and before - after >= 2_000
      and hers >= 15
      and hers >= herd_drop(others) + 15 {
    result is not none
  }

  hers = try drop_percent(before, after)
  usual = herd_drop(others)
  if not is_far_below(before, after) or hers < usual + margin { return none }
  Excess { hers, herd: usual }
}

pub data Drop {
  cow_id: Int,
  tag: Text,
  tested_on: Date,
  kg: Kg,
  previous_tested_on: Date,
  previous_kg: Kg,
  drop_percent: Percent,
  herd_drop_percent: Percent,
  herdmates: Int,
}

// Her drop from the test at the index `earlier` to the one at `at`, whatever she has given since.
fn drop_between(cow: Cow, milked: Lactation, earlier: Int, at: Int, histories: [History]) -> Drop? {
  require 0 <= earlier < at < milked.milk.readings.size
  claim (result is not none) == rule.is_drop(cow.id, milked, earlier, at, histories)
  claim if result is some(drop) {
    drop.cow_id == cow.id
      and drop.tag == cow.tag
      and rule.shows_drop(drop, milked, earlier, at, histories)
  }

  claim if result is some(drop) {
    drop.kg < drop.previous_kg and drop.drop_percent > drop.herd_drop_percent
  }

  (before, after) = (milked.milk.readings[earlier], milked.milk.readings[at])
  others = herdmate_drops(cow.id, before, after, histories).map(mate => mate.percent)
  if others.size < min_herdmates { return none }

  excess = try clear_excess(before.level, after.level, others)
  Drop {
    cow_id: cow.id,
    tag: cow.tag,
    tested_on: Date.from_day_number(after.day),
    kg: to_kg(after.level),
    previous_tested_on: Date.from_day_number(before.day),
    previous_kg: to_kg(before.level),
    drop_percent: excess.hers,
    herd_drop_percent: excess.herd,
    herdmates: others.size,
  }
}

// The index of her latest test that has enough herdmates.
fn find_latest_judged(cow_id: Int, milked: Lactation, histories: [History]) -> Int? {
  claim rule.is_latest_judged(result, cow_id, milked, histories)

  tests = milked.milk.readings
  for at in reverse 1..tests.size {
    invariant every later in at..tests.size { not rule.is_judged(cow_id, milked, later, histories) }

    if herdmate_drops(cow_id, tests[at - 1], tests[at], histories).size >= min_herdmates {
      return at
    }
  }

  none
}
