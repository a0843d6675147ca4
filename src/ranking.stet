// Ranks the cows who are in the herd, each by her latest tested lactation.
import format
import json { Json }
import time { Date }
import ./comparison { Career, NoScore }
import ./herd { History }
import ./lactation { Measure }
import ./units { Kg, Percent, to_kg }

pub data Standing {
  cow_id: Int,
  tag: Text,
  percent_of_herdmates: Percent,
  lactation_id: Int,
  days_compared: Int,
  kg_per_day: Kg,
  herdmates: Int,
  herdmate_kg_per_day: Kg,
}

pub data Ranked { rank: Int, standing: format.Flat<Standing> }
pub data Unranked { cow_id: Int, tag: Text, reason: NoScore }

pub data Rankings is Json {
  as_of: Date,
  by: Measure,
  ranked: List<Ranked>,
  unranked: List<Unranked>,
}

fn standing_of(career: Career, all: [Career]) -> Standing {
  latest = career.performances.last() else fail NoScore.not_tested
  score = comparison.score(latest, comparison.herdmates(career.cow.id, latest, all))
  Standing {
    cow_id: career.cow.id,
    tag: career.cow.tag,
    percent_of_herdmates: score.percent,
    lactation_id: latest.lactation_id,
    days_compared: latest.days(),
    kg_per_day: to_kg(latest.grams_per_day(latest.days())),
    herdmates: score.herdmates,
    herdmate_kg_per_day: to_kg(score.herdmate_grams_per_day),
  }
}

// A cow's rank is one more than the number of cows above her, so equal scores share a rank.
fn in_rank_order(standings: [Standing]) -> List<Ranked> {
  claim result.size == standings.size
  claim every row in result {
    row.rank
      == 1 + standings.count(
        other => other.percent_of_herdmates > row.standing.value.percent_of_herdmates
      )
  }

  standings.sorted_by(standing => -standing.percent_of_herdmates).map(standing => {
    above = standings.count(other => other.percent_of_herdmates > standing.percent_of_herdmates)
    Ranked { rank: above + 1, standing: format.Flat(standing) }
  })
}

// A cow who has left can't be bred from, so she isn't ranked. She still counts as a herdmate, or
// selling the poorest cows would make the rest look worse.
pub fn rankings(histories: [History], by: Measure, as_of: Date) -> Rankings {
  all = comparison.careers(histories, by)
  var standings = List<Standing>(), unranked = List<Unranked>()
  for career in all {
    if career.cow.has_left(as_of) { continue }
    standings.push(standing_of(career, all)) catch reason {
      unranked.push(Unranked { cow_id: career.cow.id, tag: career.cow.tag, reason })
    }
  }

  Rankings { as_of, by, ranked: in_rank_order(standings), unranked }
}

pub data Member { cow_id: Int, lactation_id: Int, days_compared: Int, kg_per_day: Kg }
pub data Group is Json { as_of: Date, by: Measure, herdmates: List<Member> }

// The herdmates behind one cow's place in the rankings. An untested cow has none.
pub fn group_of(cow_id: Int, histories: [History], by: Measure, as_of: Date) -> Group {
  claim every member in result.herdmates { member.cow_id != cow_id }

  all = comparison.careers(histories, by)
  var group = Group { as_of, by, herdmates: [] }
  if all.first_where(career => career.cow.id == cow_id) is some(hers)
      and hers.performances.last() is some(latest) {
    group.herdmates = comparison.herdmates(cow_id, latest, all).map(mate => Member {
      cow_id: mate.cow_id,
      lactation_id: mate.lactation_id,
      days_compared: mate.days,
      kg_per_day: to_kg(mate.grams_per_day),
    })
  }

  group
}
