// Chooses the drop that a cow is flagged by. Each function here builds on the one above it.
part of drops

// For this long after a drop, a test only ends it by showing that she has recovered.
const follow_up_days = 14

// The same drop, unless a later test shows that she has recovered from it.
fn unrecovered_drop_between(
  cow: Cow,
  milked: Lactation,
  earlier: Int,
  at: Int,
  histories: [History],
) -> Drop? {
  require 0 <= earlier < at < milked.milk.readings.size
  proved require not rule.is_outdated(cow.id, milked, at, histories)
  claim (result is not none) == rule.stands(cow.id, milked, earlier, at, histories)
  claim if result is some(drop) { drop_between(cow, milked, earlier, at, histories) == drop }

  // This comes first, since it rules out most tests without a search of the herd.
  tests = milked.milk.readings
  if not tests[at..].all(since => is_far_below(tests[earlier].level, since.level)) { return none }
  drop_between(cow, milked, earlier, at, histories)
}

// The drop that stands at the index `at`: from her test just before, or else from her latest on a
// herd test day.
fn standing_drop_at(
  cow: Cow,
  milked: Lactation,
  at: Int,
  herd_days: Set<time.DayNumber>,
  histories: [History],
) -> Drop? {
  require 1 <= at < milked.milk.readings.size
  proved require not rule.is_outdated(cow.id, milked, at, histories)
    and rule.has_her_herd_days(herd_days, milked, histories)
  claim (result is none) == (rule.stands_from(cow.id, milked, at, histories) is none)
  claim if result is some(drop)
      and rule.stands_from(cow.id, milked, at, histories) is some(earlier) {
    drop.cow_id == cow.id
      and drop.tag == cow.tag
      and rule.shows_drop(drop, milked, earlier, at, histories)
      and drop.kg < drop.previous_kg
      and drop.drop_percent > drop.herd_drop_percent
  }

  if unrecovered_drop_between(cow, milked, at - 1, at, histories) is some(drop) { return drop }
  tests = milked.milk.readings[..at]
  prove every hers in tests {
    herd_days.has(hers.day) == rule.is_herd_test_day(hers.day, histories)
  }

  with_herd = try tests.find_last_where(it => herd_days.has(it.day))
  if with_herd == at - 1 {
    none
  } else {
    unrecovered_drop_between(cow, milked, with_herd, at, histories)
  }
}

// The drop that she's flagged by, out of all of this lactation's tests.
fn newest_standing_drop(
  cow: Cow,
  milked: Lactation,
  latest_judged_at: Int?,
  herd_days: Set<time.DayNumber>,
  histories: [History],
) -> Drop? {
  proved require rule.is_latest_judged(latest_judged_at, cow.id, milked, histories)
  proved require rule.has_her_herd_days(herd_days, milked, histories)
  claim (result is not none) == rule.has_dropped(cow.id, milked, histories)
  claim if result is some(drop) {
    drop.cow_id == cow.id
      and drop.tag == cow.tag
      and rule.shows_newest_drop(drop, milked, histories)
  }

  claim if result is some(drop) {
    drop.kg < drop.previous_kg and drop.drop_percent > drop.herd_drop_percent
  }

  tests = milked.milk.readings
  for at in reverse 1..tests.size {
    invariant every later in at..tests.size {
      rule.stands_from(cow.id, milked, later, histories) is none
    }

    if latest_judged_at is some(latest) and tests[latest].day - tests[at].day > follow_up_days {
      // A drop here has ended, and so has any earlier one.
      prove every older in 1..=at { rule.is_outdated(cow.id, milked, older, histories) }
      return none
    }

    if standing_drop_at(cow, milked, at, herd_days, histories) is some(drop) { return drop }
  }

  none
}
