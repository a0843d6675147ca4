// Scores each of a cow's lactations in the three ways that the breeding list needs. Finding the
// herdmates is nearly all of the work, so that's done once for the three.
import ./comparison { Career, Herdmate, Performance }
import ./daughters { average }
import ./units { Percent }

// A lactation's score, as the rankings would give it.
pub data Scored { lactation_id: Int, days_compared: Size, percent_of_herdmates: Percent }

pub data Scorecard {
  cow_id: Int,
  sire_key: Text?,
  lactations: List<Scored>,  // Those that have a score, oldest first.
  as_dam: Percent?,          // Her own score in the dams' report, without her daughters.
  as_sister: Percent?,       // Her score in the sires' report, without her sire's daughters.
}

fn percent_of(hers: Performance, group: [Herdmate]) -> Percent? {
  score = comparison.score(hers, group) catch _ { return none }
  score.percent
}

fn percent_without(kin: Set<Int>, hers: Performance, group: [Herdmate]) -> Percent? {
  percent_of(hers, group.filter(mate => not kin.has(mate.cow_id)))
}

fn scored(hers: Performance, group: [Herdmate]) -> Scored? {
  Scored {
    lactation_id: hers.lactation_id,
    days_compared: hers.days(),
    percent_of_herdmates: try percent_of(hers, group),
  }
}

fn ids_where(all: [Career], is_kin: fn(Career) -> Bool) -> Set<Int> {
  Set.of(all.filter_map(other => if is_kin(other) { some(other.cow.id) } else { none }))
}

fn Scorecard.of(career: Career, all: [Career]) -> Scorecard {
  her_daughters = ids_where(all, other => other.cow.dam_id == career.cow.id)
  her_sisters = ids_where(all, other => other.sire_key == career.sire_key)

  var lactations = List<Scored>(), as_dam = List<Percent>(), as_sister = List<Percent>()
  for hers in career.performances {
    group = comparison.herdmates(career.cow.id, hers, all)
    if scored(hers, group) is some(row) { lactations.push(row) }
    if percent_without(her_daughters, hers, group) is some(percent) { as_dam.push(percent) }
    if percent_without(her_sisters, hers, group) is some(percent) { as_sister.push(percent) }
  }

  Scorecard {
    cow_id: career.cow.id,
    sire_key: career.sire_key,
    lactations,
    as_dam: average(as_dam),
    as_sister: if career.sire_key is none { none } else { average(as_sister) },
  }
}

pub fn scorecards(all: [Career]) -> List<Scorecard> { all.map(career => Scorecard.of(career, all)) }
