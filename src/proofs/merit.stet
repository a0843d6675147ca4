// The lemmas behind merit.stet's claims.
part of merit

// ## A merit is among its scores

proof fn merit_keeps_bounds(lactations: [Scored], family_percent: Percent, bound: Int) {
  spec all_under = lactations.all(it => it.percent_of_herdmates.units <= bound)
  spec all_over = lactations.all(it => it.percent_of_herdmates.units >= bound)
  claim if all_under and family_percent.units <= bound {
    fair_merit(lactations, family_percent) <= bound
  }

  claim if all_over and family_percent.units >= bound {
    fair_merit(lactations, family_percent) >= bound
  }

  total_keeps_bounds(lactations, bound)
  total = lactations.sum(it => it.days_compared * it.percent_of_herdmates.units)
  days = lactations.sum(it => it.days_compared)

  // The bound is a whole number of tenths, so rounding can't cross it.
  units.nearest_keeps_bounds(600 * family_percent.units + total, 600 + days, bound)
}

proof fn total_keeps_bounds(lactations: [Scored], bound: Int) {
  spec total = lactations.sum(it => it.days_compared * it.percent_of_herdmates.units)
  spec days = lactations.sum(it => it.days_compared)
  claim if lactations.all(it => it.percent_of_herdmates.units <= bound) { total <= bound * days }
  claim if lactations.all(it => it.percent_of_herdmates.units >= bound) { total >= bound * days }

  if lactations.size > 0 { total_keeps_bounds(lactations[..lactations.size - 1], bound) }
}

// ## Her family's scores don't depend on her results

// The careers are the same, but for this cow's performances.
spec fn are_alike(cow: Cow, a: [Career], b: [Career]) -> Bool {
  a.size == b.size and every i in 0..a.size {
    a[i].cow == b[i].cow
      and a[i].sire_key == b[i].sire_key
      and (identical(a[i], b[i]) or (a[i].cow == cow and a[i].sire_key == herd.sire_key(cow.sire)))
  }
}

spec fn calved(histories: [History]) -> [History] {
  histories.filter(history => history.lactations.size > 0)
}

proof fn same_calved(cow: Cow, a: [History], b: [History]) {
  require differ_only_in(cow, a, b)
  claim differ_only_in(cow, calved(a), calved(b))

  if a.size > 0 { same_calved(cow, a[..a.size - 1], b[..b.size - 1]) }
}

spec fn are_careers_of(careers: [Career], histories: [History], by: Measure) -> Bool {
  careers.size == histories.size
    and every i, career in careers { rule.is_career_of(career, histories[i], by) }
}

proof fn careers_are_alike(
  cow: Cow,
  a: [History],
  b: [History],
  of_a: [Career],
  of_b: [Career],
  by: Measure,
) {
  require differ_only_in(cow, a, b) and are_careers_of(of_a, a, by) and are_careers_of(of_b, b, by)
  claim are_alike(cow, of_a, of_b)

  prove every i in 0..a.size {
    if identical(a[i], b[i]) { identical(of_a[i], of_b[i]) }
  } by {
    comparison.only_one_is_true(of_a[i], of_b[i], a[i], by)
  }
}

spec fn differ_only_in_kin(kin: [Int], a: [Career], b: [Career]) -> Bool {
  a.size == b.size and every i in 0..a.size {
    identical(a[i], b[i]) or (kin.has(a[i].cow.id) and kin.has(b[i].cow.id))
  }
}

proof fn same_others(kin: [Int], cow_id: Int, a: [Career], b: [Career]) {
  require differ_only_in_kin(kin, a, b)
  claim identical(rule.allowed(cow_id, kin, a), rule.allowed(cow_id, kin, b))

  if a.size > 0 { same_others(kin, cow_id, a[..a.size - 1], b[..b.size - 1]) }
}

proof fn same_scores(kin: [Int], cow_id: Int, lactations: [Performance], a: [Career], b: [Career]) {
  require differ_only_in_kin(kin, a, b)
  claim rule.scores_without(kin, cow_id, lactations, a)
    == rule.scores_without(kin, cow_id, lactations, b)

  same_others(kin, cow_id, a, b)
}

proof fn same_kin(cow: Cow, dam_id: Int, sire_key: Text?, a: [Career], b: [Career]) {
  require are_alike(cow, a, b)
  claim scorecard.daughters_of_dam(dam_id, a) == scorecard.daughters_of_dam(dam_id, b)
  claim scorecard.daughters_of_sire(sire_key, a) == scorecard.daughters_of_sire(sire_key, b)

  if a.size > 0 {
    same_kin(cow, dam_id, sire_key, a[..a.size - 1], b[..b.size - 1])
  }
}

// She's one of her dam's daughters, so she's none of her dam's herdmates.
proof fn same_dam_score(cow: Cow, a: [Career], b: [Career]) {
  require cow.dam_id != cow.id and are_alike(cow, a, b)
  claim dam_score(cow, a) == dam_score(cow, b)

  if a.find_where(other => other.cow.id == cow.dam_id) is some(at) {
    dam = a[at]
    same_kin(cow, dam.cow.id, none, a, b)
    same_scores(scorecard.daughters_of_dam(dam.cow.id, a), dam.cow.id, dam.performances, a, b)
  }
}

// She's left out of her granddam's herdmates.
proof fn same_granddam_score(cow: Cow, cows: [Cow], a: [Career], b: [Career]) {
  require herd.dams_dam_id(cow, cows) != cow.id and are_alike(cow, a, b)
  claim granddam_score(cow, cows, a) == granddam_score(cow, cows, b)

  granddam_id = herd.dams_dam_id(cow, cows)
  if a.find_where(other => other.cow.id == granddam_id) is some(at) {
    granddam = a[at]
    kin = scorecard.daughters_of_dam(granddam.cow.id, a) + [cow.id]
    same_kin(cow, granddam.cow.id, none, a, b)
    same_scores(kin, granddam.cow.id, granddam.performances, a, b)
  }
}

// She's one of her sire's daughters, so she's none of her sisters' herdmates.
proof fn same_sister_scores(cow: Cow, count: Int, a: [Career], b: [Career]) {
  require 0 <= count <= a.size and are_alike(cow, a, b)
  claim sister_scores(cow, a[..count], a) == sister_scores(cow, b[..count], b)

  if count > 0 {
    same_sister_scores(cow, count - 1, a, b)
    other = a[count - 1]
    if other.cow.id != cow.id and other.sire_key == herd.sire_key(cow.sire) {
      same_kin(cow, 0, other.sire_key, a, b)
      same_scores(
        scorecard.daughters_of_sire(other.sire_key, a),
        other.cow.id,
        other.performances,
        a,
        b,
      )
    }
  }
}

proof fn same_family(cow: Cow, cows: [Cow], a: [Career], b: [Career]) {
  require cow.dam_id != cow.id and herd.dams_dam_id(cow, cows) != cow.id and are_alike(cow, a, b)
  claim family_tenths(cow, cows, a) == family_tenths(cow, cows, b)

  same_dam_score(cow, a, b)
  same_granddam_score(cow, cows, a, b)
  same_sister_scores(cow, a.size, a, b)
}
