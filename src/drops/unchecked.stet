// Lists the cows in milk whose drop could have been missed.
part of drops

pub type NoCheck = too_few_tests | too_few_herdmates | half_weighed | missed_test

pub data Unchecked { cow_id: Int, tag: Text, reason: NoCheck }

// A row for each reason why a drop of hers might have been missed.
fn unchecked_rows(
  cow: Cow,
  milked: Lactation,
  latest_judged_at: Int?,
  herd_days: Set<time.DayNumber>,
  histories: [History],
) -> List<Unchecked> {
  proved require rule.is_latest_judged(latest_judged_at, cow.id, milked, histories)
  proved require rule.has_her_herd_days(herd_days, milked, histories)
  claim every reason: NoCheck {
    result.filter(row => row.reason == reason).map(row => row.cow_id)
      == if rule.is_unchecked_for(reason, cow.id, milked, histories) { [cow.id] } else { [] }
  }

  var reasons = List<NoCheck>()
  if milked.is_half_weighed() { reasons.push(:half_weighed) }

  latest = milked.milk.readings.size - 1
  if latest < 1 {
    reasons.push(:too_few_tests)
  } else if latest_judged_at != latest {
    reasons.push(:too_few_herdmates)
  }

  if milked.last_weighed_on is some(weighed) and herd_days.any(day => weighed.day_number() < day) {
    reasons.push(:missed_test)
  }

  reasons.map(reason => Unchecked { cow_id: cow.id, tag: cow.tag, reason })
}
