// Finds the cows whose milk fell suddenly. Bad weather or a change of feed lowers everyone's, so a
// cow is only flagged if she fell clearly further than the herd did.
import json { Json }
import time { Date }
import ./curve { Level, Reading }
import ./herd { Cow, History }
import ./lactation { Lactation }
import ./units { Kg, Percent, to_kg }

// Her drop has to pass the herd's by this many percentage points.
const margin: Percent = 15

// Less than this is within a day's usual variation, however little she gives.
const min_grams_lost = 2_000

const min_herdmates = 2

// This is to the nearest tenth, and a rise is negative. There's no percentage of nothing.
fn drop_percent(before: Level, after: Level) -> Percent? {
  claim (result is none) == (before == 0)
  claim if result is some(percent) {
    -before <= 2 * (percent.units * before - 1000 * (before - after)) <= before
  }

  if before == 0 { none } else { units.percent(before - after, before) }
}

// Another cow's drop on her test day. If that cow had tests that she missed, it's the larger of
// two: over the same months as hers, which allows for natural decline, and since that cow's own
// last test. If that cow's tests began later, the first stands for the days before it.
fn drop_alongside(other: History, before: Reading, after: Reading) -> Percent? {
  for milked in other.lactations {
    if milked.milk.latest(after.day) is some(same_day) and same_day.day == after.day {
      own_last = try milked.milk.latest(after.day - 1)
      same_start = milked.milk.latest(before.day) else milked.milk.readings[0]
      return drop_percent(max(same_start.level, own_last.level), same_day.level)
    }
  }

  none
}

data HerdmateDrop { cow_id: Int, percent: Percent }

fn herdmate_drops(
  cow_id: Int,
  before: Reading,
  after: Reading,
  all: [History],
) -> List<HerdmateDrop> {
  claim every mate in result { mate.cow_id != cow_id }

  all.filter_map(other => {
    if other.cow.id == cow_id { return none }
    some(HerdmateDrop { cow_id: other.cow.id, percent: try drop_alongside(other, before, after) })
  })
}

// The median, so that another sick cow can't hide her. Of two middle drops, it's the larger.
fn herd_drop(drops: [Percent]) -> Percent {
  require not drops.is_empty()
  claim 2 * drops.count(other => other <= result) > drops.size
  claim 2 * drops.count(other => other >= result) >= drops.size

  drops.sorted()[drops.size / 2]
}

data Excess { hers: Percent, herd: Percent }

// Her drop and the herd's, if hers is clearly larger.
fn clear_excess(before: Level, after: Level, others: [Percent]) -> Excess? {
  require not others.is_empty()

  // She's never flagged for a drop that half of the herd came close to, or because the herd rose.
  claim if result is some(excess) {
    drop_percent(before, after) == excess.hers
      and 2 * others.count(other => other + 15 <= excess.hers) > others.size
      and excess.hers >= 15
      and before - after >= 2_000
  }

  // And such a drop is never missed.
  claim if drop_percent(before, after) is some(hers)
      and before - after >= 2_000
      and hers >= 15
      and hers >= herd_drop(others) + 15 {
    result is not none
  }

  hers = try drop_percent(before, after)
  usual = herd_drop(others)
  if hers < max(usual, 0) + margin or before - after < min_grams_lost { return none }
  Excess { hers, herd: usual }
}

pub data Drop {
  cow_id: Int,
  tag: Text,
  tested_on: Date,
  kg: Kg,
  previous_tested_on: Date,
  previous_kg: Kg,
  drop_percent: Percent,
  herd_drop_percent: Percent,
  herdmates: Int,
}

pub type NoCheck = too_few_tests | too_few_herdmates | half_weighed

// Judges her latest test against the one before it.
fn latest_drop(cow: Cow, milked: Lactation, all: [History]) -> Drop? {
  [before, after] = milked.milk.readings.last_items(2) else fail NoCheck.too_few_tests
  others = herdmate_drops(cow.id, before, after, all).map(mate => mate.percent)
  if others.size < min_herdmates { fail NoCheck.too_few_herdmates }

  excess = try clear_excess(before.level, after.level, others)
  Drop {
    cow_id: cow.id,
    tag: cow.tag,
    tested_on: Date.from_day_number(after.day),
    kg: to_kg(after.level),
    previous_tested_on: Date.from_day_number(before.day),
    previous_kg: to_kg(before.level),
    drop_percent: excess.hers,
    herd_drop_percent: excess.herd,
    herdmates: others.size,
  }
}

pub data Unchecked { cow_id: Int, tag: Text, reason: NoCheck }
pub data Drops is Json { as_of: Date, flagged: List<Drop> = [], unchecked: List<Unchecked> = [] }

// Checks every cow who's in milk. One stays flagged until she's tested again, or milking stops.
pub fn find(all: [History], as_of: Date) -> Drops {
  var report = Drops { as_of }
  for history in all {
    cow = history.cow
    milked = history.lactations.first_where(milked => milked.is_in_milk(as_of)) else continue

    // Her last whole test is still judged, so this morning's weight can't hide yesterday's drop.
    if milked.is_half_weighed() {
      report.unchecked.push(Unchecked { cow_id: cow.id, tag: cow.tag, reason: :half_weighed })
    }

    found = latest_drop(cow, milked, all) catch reason {
      report.unchecked.push(Unchecked { cow_id: cow.id, tag: cow.tag, reason })
      continue
    }

    if found is some(drop) { report.flagged.push(drop) }
  }

  report.flagged.sort_by(drop => -drop.drop_percent)
  report
}
