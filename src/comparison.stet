// Compares a cow with her herdmates. Her first so many days in milk are set against the same days
// of theirs, so a fresh cow gains nothing over one who's nearly dry. The rule is stated in
// comparison/rule.stet, and each part below has the code for one step of it.
part comparison/careers, comparison/herdmates, comparison/cut, comparison/score
part proofs/comparison

import json { Json }
import time { Date }
import ./comparison/rule
import ./herd { Cow, History }
import ./kin { Kin }
import ./lactation { Lactation, Measure }
import ./units { Percent, nearest }

const min_herdmates = 2

// What one score is made from: her average over her first so many days, and her herdmates'.
pub data Comparison { days: Size, grams_per_day: Size, herdmates: List<Herdmate> }

// Compares one of a cow's lactations with all of the other cows.
pub fn compare(cow_id: Int, hers: Performance, careers: [Career]) -> Comparison {
  claim rule.is_comparison_of(result, hers, rule.allowed(cow_id, [], careers))

  compare_from(herdmates(cow_id, hers, hers.days(), careers), cow_id, hers, Kin([]), careers)
}

// Compares it with every cow but herself and `kin`, given her herdmates over all of its days, kin
// included.
pub fn compare_from(
  found: [Herdmate],
  cow_id: Int,
  hers: Performance,
  kin: Kin,
  careers: [Career],
) -> Comparison {
  proved require found == rule.group_over(hers.totals.size, hers, rule.allowed(cow_id, [], careers))
  spec others = rule.allowed(cow_id, kin.ids, careers)
  claim rule.is_comparison_of(result, hers, others)

  claim every mate in result.herdmates { mate.cow_id != cow_id and not kin.ids.has(mate.cow_id) }

  // She never lacks herdmates just because she's further along than they are.
  claim if rule.cows_with(60, hers, others) >= 2 { result.herdmates.size >= 2 }

  var days = hers.days(), group = found.filter(mate => not kin.has(mate.cow_id))
  proof leaving_out_kin(days, cow_id, hers, kin.ids, careers)
  prove group == rule.group_over(days, hers, others)
  proof enough_days_make_a_herdmate(days, hers, others)
  if group.size < min_herdmates and most_days_of_two(cow_id, hers, kin, careers) is some(fewer) {
    days = fewer
    group = herdmates(cow_id, hers, days, careers).filter(mate => not kin.has(mate.cow_id))
    proof leaving_out_kin(days, cow_id, hers, kin.ids, careers)
    proof enough_days_make_a_herdmate(days, hers, others)
    prove group == rule.group_over(days, hers, others)
    proof cut_to_the_most(days, hers, others)
  }

  Comparison { days, grams_per_day: hers.grams_per_day(days), herdmates: group }
}
