// Scores each of a cow's lactations in the four ways that the breeding list needs. Finding the
// herdmates is nearly all of the work, so that's done once for the four.
import ./comparison { Career, Herdmate, Performance, average_without }
import ./comparison/rule { allowed, are_groups_of, fair_days, fair_score, scores_without }
import ./herd { Cow, dams_dam_id }
import ./kin { Kin }
import ./units { Percent, mean }

// A lactation's score, as the rankings would give it.
pub data Scored { lactation_id: Int, days_compared: Size, percent_of_herdmates: Percent }

pub data Scorecard {
  cow_id: Int,
  sire_key: Text?,
  lactations: List<Scored>,  // Those that have a score, oldest first.
  as_dam: Percent?,          // Her own score in the dams' report, without her daughters.
  as_sister: Percent?,       // Her score in the sires' report, without her sire's daughters.

  // By each granddaughter's id, her score as a dam without that granddaughter either. Otherwise a
  // cow's own results could change her family percent.
  as_granddam: Map<Int, Percent?>,
}

// The id, the days and the score of each lactation that has one against all of her herdmates.
pub spec fn own_scores(
  cow_id: Int,
  lactations: [Performance],
  careers: [Career],
) -> [(Int, Int, Int)] {
  others = allowed(cow_id, [], careers)
  lactations.filter_map(hers => {
    tenths = try fair_score(hers, others)
    some((hers.lactation_id, fair_days(hers, others), tenths))
  })
}

pub spec fn figures(lactations: [Scored]) -> [(Int, Int, Int)] {
  lactations.map(it => (it.lactation_id, it.days_compared, it.percent_of_herdmates.units))
}

pub spec fn daughters_of_dam(dam_id: Int, careers: [Career]) -> [Int] {
  careers.filter(other => other.cow.dam_id == dam_id).map(other => other.cow.id)
}

pub spec fn daughters_of_sire(sire_key: Text?, careers: [Career]) -> [Int] {
  careers.filter(other => other.sire_key == sire_key).map(other => other.cow.id)
}

pub spec fn score_as_dam(career: Career, careers: [Career]) -> Int? {
  opaque
  kin = daughters_of_dam(career.cow.id, careers)
  mean(scores_without(kin, career.cow.id, career.performances, careers))
}

pub spec fn score_as_granddam(career: Career, granddaughter_id: Int, careers: [Career]) -> Int? {
  opaque
  kin = daughters_of_dam(career.cow.id, careers) + [granddaughter_id]
  mean(scores_without(kin, career.cow.id, career.performances, careers))
}

pub spec fn score_as_sister(career: Career, careers: [Career]) -> Int? {
  opaque
  if career.sire_key is none { return none }
  kin = daughters_of_sire(career.sire_key, careers)
  mean(scores_without(kin, career.cow.id, career.performances, careers))
}

pub spec fn Scorecard.is_true_of(self, career: Career, careers: [Career]) -> Bool {
  @cow_id == career.cow.id
    and @sire_key == career.sire_key
    and figures(@lactations) == own_scores(career.cow.id, career.performances, careers)
    and @as_dam?.units == score_as_dam(career, careers)
    and @as_sister?.units == score_as_sister(career, careers)
}

pub spec fn Scorecard.is_true_for(
  self,
  granddaughter: Cow,
  career: Career,
  careers: [Career],
) -> Bool {
  @as_granddam.get(granddaughter.id) is some(score)
    and score?.units == score_as_granddam(career, granddaughter.id, careers)
}

pub spec fn are_true_of(cards: [Scorecard], cows: [Cow], careers: [Career]) -> Bool {
  cards.size == careers.size and every i, card in cards {
    card.is_true_of(careers[i], careers) and every cow in cows {
      if dams_dam_id(cow, cows) == card.cow_id { card.is_true_for(cow, careers[i], careers) }
    }
  }
}

fn scored(career: Career, groups: [List<Herdmate>], careers: [Career]) -> List<Scored> {
  proved require are_groups_of(groups, career, careers)
  claim figures(result) == own_scores(career.cow.id, career.performances, careers)

  var rows = List<Scored>()
  for at, hers in career.performances {
    compared = comparison.compare_from(groups[at], career.cow.id, hers, Kin([]), careers)
    rows.push(Scored {
      lactation_id: hers.lactation_id,
      days_compared: compared.days,
      percent_of_herdmates: compared.percent() else continue,
    })
  }

  rows
}

fn ids_where(careers: [Career], is_kin: fn(Career) -> Bool) -> List<Int> {
  careers.filter_map(other => if is_kin(other) { some(other.cow.id) } else { none })
}

fn Scorecard.of(career: Career, granddaughters: [Cow], careers: [Career]) -> Scorecard {
  claim result.is_true_of(career, careers)
  claim every cow in granddaughters { result.is_true_for(cow, career, careers) }

  her_daughters = ids_where(careers, other => other.cow.dam_id == career.cow.id)
  her_sisters = ids_where(careers, other => other.sire_key == career.sire_key)
  groups = comparison.herdmate_groups(career, careers)

  var as_granddam = Map<Int, Percent?>()
  for at, cow in granddaughters {
    invariant every done in granddaughters[..at] { as_granddam.has(done.id) }
    invariant every id, score in as_granddam {
      score?.units == score_as_granddam(career, id, careers)
    }

    kin = Kin(her_daughters[..] + [cow.id])
    as_granddam[cow.id] = average_without(kin, career, groups, careers).percent
  }

  Scorecard {
    cow_id: career.cow.id,
    sire_key: career.sire_key,
    lactations: scored(career, groups, careers),
    as_dam: average_without(Kin(her_daughters), career, groups, careers).percent,
    as_sister: if career.sire_key is none {
      none
    } else {
      average_without(Kin(her_sisters), career, groups, careers).percent
    },
    as_granddam,
  }
}

// `cows` is every cow on record, whether or not she has calved.
pub fn scorecards(careers: [Career], cows: [Cow]) -> List<Scorecard> {
  claim are_true_of(result, cows, careers)

  by_granddam = cows.group_by(cow => cow.granddam_id(cows))
  careers.map(career => Scorecard.of(career, by_granddam.get(career.cow.id) else [], careers))
}
