// The lemmas behind the claims of comparison.stet and its parts.
part of comparison

// ## Careers

// Only one career is true of a cow's records, so it depends on nothing else.
pub proof fn only_one_is_true(a: Career, b: Career, history: History, measure: Measure) {
  require rule.is_career_of(a, history, measure) and rule.is_career_of(b, history, measure)
  claim identical(a, b)

  compared = history.lactations.filter(milked => rule.days_to_compare(milked, measure) >= 60)
  prove every i, hers in a.performances { identical(hers, b.performances[i]) } by {
    same_totals(hers, b.performances[i], hers.totals.size, history.cow, compared[i], measure)
  }
}

proof fn same_totals(
  a: Performance,
  b: Performance,
  days: Int,
  cow: Cow,
  milked: Lactation,
  measure: Measure,
) {
  require rule.is_performance_of(a, cow, milked, measure)
    and rule.is_performance_of(b, cow, milked, measure)
  require 0 <= days <= a.totals.size
  claim a.totals.size == b.totals.size and every i in 0..days { a.totals[i] == b.totals[i] }

  if days > 0 { same_totals(a, b, days - 1, cow, milked, measure) }
}

// ## Herdmates and days

// It makes no difference whether kin are left out before her herdmates are found, or after.
proof fn leaving_out_kin(days: Int, cow_id: Int, hers: Performance, kin: [Int], careers: [Career]) {
  claim rule.group_over(days, hers, rule.allowed(cow_id, kin, careers))
    == rule.group_over(days, hers, rule.allowed(cow_id, [], careers))
      .filter(mate => not kin.has(mate.cow_id))

  if careers.size > 0 {
    leaving_out_kin(days, cow_id, hers, kin, careers[..careers.size - 1])
  }
}

proof fn enough_days_make_a_herdmate(days: Int, hers: Performance, others: [Career]) {
  require days >= 60
  claim rule.group_over(days, hers, others).size >= rule.cows_with(days, hers, others)

  if others.size > 0 {
    enough_days_make_a_herdmate(days, hers, others[..others.size - 1])
  }
}

proof fn cut_to_the_most(most: Int, hers: Performance, others: [Career]) {
  require 60 <= most < hers.totals.size and rule.group_over(hers.totals.size, hers, others).size < 2
  require every days: Int { (rule.cows_with(days, hers, others) >= 2) == (days <= most) }
  claim rule.fair_days(hers, others) == most

  prove range_list(60, hers.totals.size)[most - 60] == most
  prove rule.cows_with(most, hers, others) >= 2
}
