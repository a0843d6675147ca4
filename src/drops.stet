// Finds the cows whose milk fell suddenly. Bad weather or a change of feed lowers everyone's, so a
// cow is only flagged if she fell clearly further than the herd did. The rule is stated in
// drops/rule.stet, and each part below has the code for one step of it.
part drops/judging, drops/herd_days, drops/flags, drops/unchecked

import json { Json }
import time { Date }
import ./curve { Level, Reading }
import ./drops/rule
import ./herd { Cow, History }
import ./lactation { Lactation }
import ./units { Kg, Percent, to_kg }

pub data Drops is Json { as_of: Date, flagged: List<Drop> = [], unchecked: List<Unchecked> = [] }

// Checks every cow who's in milk.
pub fn find(histories: [History], as_of: Date) -> Drops {
  // A cow is flagged, once, exactly if she's in milk and has a drop that stands.
  claim is_permutation(
    result.flagged.map(drop => drop.cow_id),
    rule.dropped_among(histories, histories, as_of),
  )
  claim every drop in result.flagged { rule.is_true_flag(drop, histories, as_of) }
  claim every i in 1..result.flagged.size {
    result.flagged[i - 1].drop_percent >= result.flagged[i].drop_percent
  }

  // Nobody is sent to a cow whose milk held up, or who did no worse than the herd.
  claim every drop in result.flagged {
    drop.kg < drop.previous_kg and drop.drop_percent > drop.herd_drop_percent
  }

  // A cow in milk has one row for each reason that's true of her, and there are no other rows.
  claim every reason: NoCheck {
    result.unchecked.filter(row => row.reason == reason).map(row => row.cow_id)
      == rule.unchecked_among(histories, histories, as_of, reason)
  }

  current =
    histories.filter_map(hers => hers.lactations.first_where(milked => milked.is_in_milk(as_of)))
  herd_days = herd_days_for(current, histories)
  var report = Drops { as_of }
  for at, history in histories {
    invariant report.flagged.map(drop => drop.cow_id)
      == rule.dropped_among(histories[..at], histories, as_of)
    invariant every drop in report.flagged { rule.is_true_flag(drop, histories, as_of) }
    invariant every reason: NoCheck {
      report.unchecked.filter(row => row.reason == reason).map(row => row.cow_id)
        == rule.unchecked_among(histories[..at], histories, as_of, reason)
    }

    cow = history.cow
    milked = history.lactations.first_where(milked => milked.is_in_milk(as_of)) else continue

    latest_judged_at = find_latest_judged(cow.id, milked, histories)
    report.unchecked += unchecked_rows(cow, milked, latest_judged_at, herd_days, histories)

    // An unchecked cow keeps her flag, so this morning's weight can't hide yesterday's drop.
    if newest_standing_drop(cow, milked, latest_judged_at, herd_days, histories) is some(drop) {
      report.flagged.push(drop)
    }
  }

  report.flagged.sort_by(drop => -drop.drop_percent)
  report
}
