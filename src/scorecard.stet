// Scores each of a cow's lactations in the four ways that the breeding list needs. Finding the
// herdmates is nearly all of the work, so that's done once for the four.
import ./comparison { Career, Herdmate, Performance, fair_group, fair_score }
import ./daughters { average, mean }
import ./herd { Cow, dams_dam_id }
import ./units { Percent }

// A lactation's score, as the rankings would give it.
pub data Scored { lactation_id: Int, days_compared: Size, percent_of_herdmates: Percent }

pub data Scorecard {
  cow_id: Int,
  sire_key: Text?,
  lactations: List<Scored>,  // Those that have a score, oldest first.
  as_dam: Percent?,          // Her own score in the dams' report, without her daughters.
  as_sister: Percent?,       // Her score in the sires' report, without her sire's daughters.

  // By each granddaughter's id, her score as a dam without that granddaughter either. Otherwise a
  // cow's own results could change her family percent.
  as_granddam: Map<Int, Percent?>,
}

// The id, the days and the score of each lactation that has one against all of her herdmates.
pub spec fn own_scores(cow_id: Int, lactations: [Performance], all: [Career]) -> [(Int, Int, Int)] {
  lactations.filter_map(hers => {
    tenths = try fair_score(hers, fair_group(cow_id, hers, all))
    some((hers.lactation_id, hers.totals.size, tenths))
  })
}

pub spec fn figures(lactations: [Scored]) -> [(Int, Int, Int)] {
  lactations.map(it => (it.lactation_id, it.days_compared, it.percent_of_herdmates.units))
}

pub spec fn group_without(kin: [Int], cow_id: Int, hers: Performance, all: [Career]) -> [Herdmate] {
  opaque
  fair_group(cow_id, hers, all).filter(mate => not kin.has(mate.cow_id))
}

pub spec fn scores_without(
  kin: [Int],
  cow_id: Int,
  lactations: [Performance],
  all: [Career],
) -> [Int] {
  lactations.filter_map(hers => fair_score(hers, group_without(kin, cow_id, hers, all)))
}

pub spec fn daughters_of_dam(dam_id: Int, all: [Career]) -> [Int] {
  all.filter(other => other.cow.dam_id == dam_id).map(other => other.cow.id)
}

pub spec fn daughters_of_sire(sire_key: Text?, all: [Career]) -> [Int] {
  all.filter(other => other.sire_key == sire_key).map(other => other.cow.id)
}

pub spec fn score_as_dam(career: Career, all: [Career]) -> Int? {
  opaque
  kin = daughters_of_dam(career.cow.id, all)
  mean(scores_without(kin, career.cow.id, career.performances, all))
}

pub spec fn score_as_granddam(career: Career, granddaughter_id: Int, all: [Career]) -> Int? {
  opaque
  kin = daughters_of_dam(career.cow.id, all) + [granddaughter_id]
  mean(scores_without(kin, career.cow.id, career.performances, all))
}

pub spec fn score_as_sister(career: Career, all: [Career]) -> Int? {
  opaque
  if career.sire_key is none { return none }
  kin = daughters_of_sire(career.sire_key, all)
  mean(scores_without(kin, career.cow.id, career.performances, all))
}

pub spec fn Scorecard.is_true_of(self, career: Career, all: [Career]) -> Bool {
  @cow_id == career.cow.id
    and @sire_key == career.sire_key
    and figures(@lactations) == own_scores(career.cow.id, career.performances, all)
    and @as_dam?.units == score_as_dam(career, all)
    and @as_sister?.units == score_as_sister(career, all)
}

pub spec fn Scorecard.is_true_for(self, granddaughter: Cow, career: Career, all: [Career]) -> Bool {
  @as_granddam.get(granddaughter.id) is some(score)
    and score?.units == score_as_granddam(career, granddaughter.id, all)
}

pub spec fn are_true_of(cards: [Scorecard], cows: [Cow], all: [Career]) -> Bool {
  cards.size == all.size and every i, card in cards {
    card.is_true_of(all[i], all) and every cow in cows {
      if dams_dam_id(cow, cows) == card.cow_id { card.is_true_for(cow, all[i], all) }
    }
  }
}

fn percent_of(hers: Performance, group: [Herdmate]) -> Percent? {
  claim result?.units == fair_score(hers, group)

  score = comparison.score(hers, group) catch _ { return none }
  score.percent
}

fn percent_without(kin: Set<Int>, hers: Performance, group: [Herdmate]) -> Percent? {
  percent_of(hers, group.filter(mate => not kin.has(mate.cow_id)))
}

spec fn are_groups_without(
  kin: [Int],
  groups: [List<Herdmate>],
  career: Career,
  all: [Career],
) -> Bool {
  groups.size <= career.performances.size and every i, group in groups {
    group == group_without(kin, career.cow.id, career.performances[i], all)
  }
}

proof fn without_one_more(
  kin: [Int],
  other_id: Int,
  cow_id: Int,
  hers: Performance,
  all: [Career],
) {
  claim group_without(kin + [other_id], cow_id, hers, all)
    == group_without(kin, cow_id, hers, all).filter(mate => mate.cow_id != other_id)

  prove every id: Int {
    (kin + [other_id]).has(id) == (kin.has(id) or id == other_id)
  }

  if all.size > 0 {
    without_one_more(kin, other_id, cow_id, hers, all[..all.size - 1])
  }
}

// Her average score without one more cow. `groups` has the herdmates of each of her lactations.
fn average_without(cow_id: Int, career: Career, groups: [List<Herdmate>]) -> Percent? {
  require groups.size == career.performances.size
  claim every kin: [Int], all: [Career] {
    if are_groups_without(kin, groups, career, all) {
      result?.units == mean(scores_without(kin + [cow_id], career.cow.id, career.performances, all))
    }
  }

  var percents = List<Percent>()
  for at, hers in career.performances {
    invariant every kin: [Int], all: [Career] {
      if are_groups_without(kin, groups, career, all) {
        percents.map(it => it.units)
          == scores_without(kin + [cow_id], career.cow.id, career.performances[..at], all)
      }
    }

    others = groups[at].filter(mate => mate.cow_id != cow_id)
    prove every kin: [Int], all: [Career] {
      if are_groups_without(kin, groups, career, all) {
        others == group_without(kin + [cow_id], career.cow.id, hers, all)
      }
    } by {
      without_one_more(kin, cow_id, career.cow.id, hers, all)
    }

    if percent_of(hers, others) is some(percent) { percents.push(percent) }
  }

  average(percents)
}

fn scored(hers: Performance, group: [Herdmate]) -> Scored? {
  Scored {
    lactation_id: hers.lactation_id,
    days_compared: hers.days(),
    percent_of_herdmates: try percent_of(hers, group),
  }
}

fn ids_where(all: [Career], is_kin: fn(Career) -> Bool) -> Set<Int> {
  Set.of(all.filter_map(other => if is_kin(other) { some(other.cow.id) } else { none }))
}

fn Scorecard.of(career: Career, granddaughters: [Cow], all: [Career]) -> Scorecard {
  claim result.is_true_of(career, all)
  claim every cow in granddaughters { result.is_true_for(cow, career, all) }

  her_daughters = ids_where(all, other => other.cow.dam_id == career.cow.id)
  her_sisters = ids_where(all, other => other.sire_key == career.sire_key)
  spec daughter_ids = daughters_of_dam(career.cow.id, all)
  spec sister_ids = daughters_of_sire(career.sire_key, all)
  prove every id: Int { her_daughters.has(id) == daughter_ids.has(id) }
  prove every id: Int { her_sisters.has(id) == sister_ids.has(id) }

  var lactations = List<Scored>(), as_dam = List<Percent>(), as_sister = List<Percent>()
  var groups_as_dam = List<List<Herdmate>>()
  for at, hers in career.performances {
    spec done = career.performances[..at]

    invariant figures(lactations) == own_scores(career.cow.id, done, all)
    invariant as_dam.map(it => it.units) == scores_without(daughter_ids, career.cow.id, done, all)
    invariant as_sister.map(it => it.units) == scores_without(sister_ids, career.cow.id, done, all)
    invariant groups_as_dam.size == at
    invariant are_groups_without(daughter_ids, groups_as_dam, career, all)

    group = comparison.herdmates(career.cow.id, hers, all)
    prove group.filter(mate => not her_daughters.has(mate.cow_id))
      == group_without(daughter_ids, career.cow.id, hers, all)
    prove group.filter(mate => not her_sisters.has(mate.cow_id))
      == group_without(sister_ids, career.cow.id, hers, all)
    if scored(hers, group) is some(row) { lactations.push(row) }
    if percent_without(her_sisters, hers, group) is some(percent) { as_sister.push(percent) }

    group_as_dam = group.filter(mate => not her_daughters.has(mate.cow_id))
    if percent_of(hers, group_as_dam) is some(percent) { as_dam.push(percent) }
    groups_as_dam.push(group_as_dam)
  }

  var as_granddam = Map<Int, Percent?>()
  for at, cow in granddaughters {
    invariant every done in granddaughters[..at] { as_granddam.has(done.id) }
    invariant every id, score in as_granddam { score?.units == score_as_granddam(career, id, all) }

    as_granddam[cow.id] = average_without(cow.id, career, groups_as_dam)
  }

  Scorecard {
    cow_id: career.cow.id,
    sire_key: career.sire_key,
    lactations,
    as_dam: average(as_dam),
    as_sister: if career.sire_key is none { none } else { average(as_sister) },
    as_granddam,
  }
}

// `cows` is every cow on record, whether or not she has calved.
pub fn scorecards(all: [Career], cows: [Cow]) -> List<Scorecard> {
  claim are_true_of(result, cows, all)

  by_granddam = cows.group_by(cow => cow.granddam_id(cows))
  all.map(career => Scorecard.of(career, by_granddam.get(career.cow.id) else [], all))
}
