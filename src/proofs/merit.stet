// The lemmas behind merit.stet's claims.
part of merit

// ## A merit is among its scores

proof fn merit_keeps_bounds(lactations: [Scored], family_percent: Percent, bound: Int) {
  spec all_under = lactations.all(it => it.percent_of_herdmates.units <= bound)
  spec all_over = lactations.all(it => it.percent_of_herdmates.units >= bound)
  claim if all_under and family_percent.units <= bound {
    fair_merit(lactations, family_percent) <= bound
  }

  claim if all_over and family_percent.units >= bound {
    fair_merit(lactations, family_percent) >= bound
  }

  total = lactations.sum(it => it.days_compared * it.percent_of_herdmates.units)
  days = lactations.sum(it => it.days_compared)
  total_keeps_bounds(lactations, bound)
  units.nearest_keeps_bounds(600 * family_percent.units + total, 600 + days, bound)
}

proof fn total_keeps_bounds(lactations: [Scored], bound: Int) {
  spec total = lactations.sum(it => it.days_compared * it.percent_of_herdmates.units)
  spec days = lactations.sum(it => it.days_compared)
  claim if lactations.all(it => it.percent_of_herdmates.units <= bound) { total <= bound * days }
  claim if lactations.all(it => it.percent_of_herdmates.units >= bound) { total >= bound * days }

  if lactations.size > 0 { total_keeps_bounds(lactations[..lactations.size - 1], bound) }
}
