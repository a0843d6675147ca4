// The lemmas behind comparison.stet's claims.
part of comparison

// It makes no difference whether kin are left out before her herdmates are found, or after.
proof fn leaving_out_kin(
  days: Int,
  cow_id: Int,
  hers: Performance,
  kin: Set<Int>,
  careers: [Career],
) {
  claim rule.group_over(days, hers, rule.allowed(cow_id, kin, careers))
    == rule.group_over(days, hers, rule.allowed(cow_id, Set(), careers))
      .filter(mate => not kin.has(mate.cow_id))

  if careers.size > 0 {
    leaving_out_kin(days, cow_id, hers, kin, careers[..careers.size - 1])
  }
}

proof fn enough_days_make_a_herdmate(days: Int, hers: Performance, others: [Career]) {
  require days >= 60
  claim rule.group_over(days, hers, others).size >= rule.cows_with(days, hers, others)

  if others.size > 0 {
    enough_days_make_a_herdmate(days, hers, others[..others.size - 1])
  }
}

proof fn cut_to_the_most(most: Int, hers: Performance, others: [Career]) {
  require 60 <= most < hers.totals.size and rule.group_over(hers.totals.size, hers, others).size < 2
  require every days: Int { (rule.cows_with(days, hers, others) >= 2) == (days <= most) }
  claim rule.fair_days(hers, others) == most

  prove range_list(60, hers.totals.size)[most - 60] == most
  prove rule.cows_with(most, hers, others) >= 2
}
