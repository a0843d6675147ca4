// Ranks the cows who are in the herd, each by her latest lactation that has enough days to compare.
import format
import json { Json }
import time { Date }
import ./comparison { Career, NoScore }
import ./comparison/rule { allowed, fair_days, fair_group, fair_score }
import ./herd { History }
import ./lactation { Measure }
import ./units { Kg, Percent, nearest, to_kg }

pub data Standing {
  cow_id: Int,
  tag: Text,
  percent_of_herdmates: Percent,
  lactation_id: Int,
  days_compared: Int,
  kg_per_day: Kg,
  herdmates: Int,
  herdmate_kg_per_day: Kg,
}

pub data Ranked { rank: Int, standing: format.Flat<Standing> }
pub data Unranked { cow_id: Int, tag: Text, reason: NoScore }

pub data Rankings is Json {
  as_of: Date,
  by: Measure,
  ranked: List<Ranked>,
  unranked: List<Unranked>,
}

// Whether her latest lactation with enough days has a score against the other cows.
spec fn has_score(career: Career, careers: [Career]) -> Bool {
  career.performances.last() is some(latest)
    and fair_score(latest, allowed(career.cow.id, [], careers)) is not none
}

spec fn Standing.is_true_of(self, career: Career, careers: [Career]) -> Bool {
  opaque
  latest = career.performances.last() else return false
  others = allowed(@cow_id, [], careers)
  group = fair_group(latest, others)
  @cow_id == career.cow.id
    and @tag == career.cow.tag
    and fair_score(latest, others) == @percent_of_herdmates.units
    and @lactation_id == latest.lactation_id
    and @days_compared == fair_days(latest, others)
    and @kg_per_day.units == nearest(rule.grams_per_day(latest, @days_compared), 10)
    and @herdmates == group.size
    and @herdmate_kg_per_day.units
      == nearest(nearest(group.sum(mate => mate.grams_per_day), group.size), 10)
}

fn standing_of(career: Career, careers: [Career]) -> Standing {
  claim succeeds == has_score(career, careers)
  claim if succeeds {
    result.cow_id == career.cow.id and result.is_true_of(career, careers)
  }

  latest = career.performances.last()
    else fail if career.is_tested { NoScore.too_few_days } else { NoScore.not_tested }
  compared = comparison.compare(career.cow.id, latest, careers)
  score = comparison.score(compared.grams_per_day, compared.herdmates)
  Standing {
    cow_id: career.cow.id,
    tag: career.cow.tag,
    percent_of_herdmates: score.percent,
    lactation_id: latest.lactation_id,
    days_compared: compared.days,
    kg_per_day: to_kg(compared.grams_per_day),
    herdmates: score.herdmates,
    herdmate_kg_per_day: to_kg(score.herdmate_grams_per_day),
  }
}

spec fn Ranked.score(self) -> Percent { @standing.value.percent_of_herdmates }

// The best comes first. A cow's rank is one more than the number of cows above her, so equal scores
// share a rank.
spec fn is_in_rank_order(rows: [Ranked]) -> Bool {
  (every i in 1..rows.size { rows[i - 1].score() >= rows[i].score() }) and every row in rows {
    row.rank == 1 + rows.count(other => other.score() > row.score())
  }
}

fn in_rank_order(standings: [Standing]) -> List<Ranked> {
  claim is_permutation(result.map(row => row.standing.value), standings)
  claim is_in_rank_order(result)

  standings.sorted_by(standing => -standing.percent_of_herdmates).map(standing => {
    above = standings.count(other => other.percent_of_herdmates > standing.percent_of_herdmates)
    Ranked { rank: above + 1, standing: format.Flat(standing) }
  })
}

// The ids of the cows who haven't left, and either have a score or don't.
spec fn present_among(among: [Career], careers: [Career], as_of: Date, is_scored: Bool) -> [Int] {
  among
    .filter(hers => not hers.cow.has_left(as_of) and has_score(hers, careers) == is_scored)
    .map(hers => hers.cow.id)
}

// A cow who has left can't be bred from, so she isn't ranked. She still counts as a herdmate, or
// selling the poorest cows would make the rest look worse.
pub fn rankings(histories: [History], by: Measure, as_of: Date) -> Rankings {
  spec everyone = comparison.careers_of(histories, by)

  // Each cow who's still here is listed once: ranked if she has a score, and otherwise unranked.
  claim is_permutation(
    result.ranked.map(row => row.standing.value.cow_id),
    present_among(everyone, everyone, as_of, true),
  )
  claim result.unranked.map(row => row.cow_id) == present_among(everyone, everyone, as_of, false)

  // Her score is against all of her herdmates, and never against herself.
  claim every row in result.ranked {
    any career in everyone { row.standing.value.is_true_of(career, everyone) }
  }

  claim is_in_rank_order(result.ranked)
  claim every row in result.ranked { row.standing.value.days_compared >= 60 }

  careers = comparison.careers_of(histories, by)
  var standings = List<Standing>(), unranked = List<Unranked>()
  for at, career in careers {
    invariant standings.map(row => row.cow_id) == present_among(careers[..at], careers, as_of, true)
    invariant unranked.map(row => row.cow_id) == present_among(careers[..at], careers, as_of, false)
    invariant every row in standings {
      any hers in careers { row.is_true_of(hers, careers) }
    }

    if career.cow.has_left(as_of) { continue }
    standings.push(standing_of(career, careers)) catch reason {
      unranked.push(Unranked { cow_id: career.cow.id, tag: career.cow.tag, reason })
    }
  }

  Rankings { as_of, by, ranked: in_rank_order(standings), unranked }
}

pub data Member { cow_id: Int, lactation_id: Int, days_compared: Int, kg_per_day: Kg }
pub data Group is Json { as_of: Date, by: Measure, herdmates: List<Member> }

// The herdmates behind one cow's place in the rankings. A cow with too few days has none.
pub fn group_of(cow_id: Int, histories: [History], by: Measure, as_of: Date) -> Group {
  claim every member in result.herdmates { member.cow_id != cow_id }
  claim every member in result.herdmates { member.days_compared >= 60 }

  // It's the group that her score came from.
  spec everyone = comparison.careers_of(histories, by)
  claim if everyone.first_where(career => career.cow.id == cow_id) is some(career)
      and career.performances.last() is some(scored) {
    result.herdmates.map(it => (it.cow_id, it.lactation_id, it.days_compared, it.kg_per_day.units))
      == fair_group(scored, allowed(cow_id, [], everyone))
        .map(it => (it.cow_id, it.lactation_id, it.days, nearest(it.grams_per_day, 10)))
  } else {
    result.herdmates.size == 0
  }

  careers = comparison.careers_of(histories, by)
  var group = Group { as_of, by, herdmates: [] }
  if careers.first_where(career => career.cow.id == cow_id) is some(hers)
      and hers.performances.last() is some(latest) {
    group.herdmates = comparison.compare(cow_id, latest, careers).herdmates.map(mate => Member {
      cow_id: mate.cow_id,
      lactation_id: mate.lactation_id,
      days_compared: mate.days,
      kg_per_day: to_kg(mate.grams_per_day),
    })
  }

  group
}
