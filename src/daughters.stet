// Compares the daughters of each sire or dam with the rest of the herd. Daughters who have left
// count too, since the poorest are the likeliest to have been sold.
import json { Json }
import time { Date }
import unicode
import ./comparison { Career, Herdmate, Performance }
import ./herd { History }
import ./lactation { Measure }
import ./units { Percent }

// Her herdmates, apart from her kin. Sisters who were compared with each other would cancel out.
fn outsiders(cow_id: Int, hers: Performance, kin: Set<Int>, all: [Career]) -> List<Herdmate> {
  claim every mate in result { mate.cow_id != cow_id and not kin.has(mate.cow_id) }

  comparison.herdmates(cow_id, hers, all).filter(mate => not kin.has(mate.cow_id))
}

fn average(percents: [Percent]) -> Percent? {
  if percents.is_empty() { none } else { percents.sum().div(percents.size, :half_up) }
}

// Sorts the best first, and those with no score last.
fn best_first(percent: Percent?) -> (Bool, Percent) { (percent is none, -(percent else 0)) }

// A cow's average score, over those of her lactations that have one.
pub data Lifetime { cow_id: Int, tag: Text, percent_of_herdmates: Percent?, lactations_scored: Int }
pub Lifetime is Json { writes_null = true }

fn lifetime_of(career: Career, kin: Set<Int>, all: [Career]) -> Lifetime {
  var percents = List<Percent>()
  for hers in career.performances {
    score = comparison.score(hers, outsiders(career.cow.id, hers, kin, all)) catch _ { continue }
    percents.push(score.percent)
  }

  Lifetime {
    cow_id: career.cow.id,
    tag: career.cow.tag,
    percent_of_herdmates: average(percents),
    lactations_scored: percents.size,
  }
}

pub data Parent {
  name: Text,  // A sire's name, or a dam's tag.
  percent_of_herdmates: Percent?,
  daughters_scored: Int,
  daughters: List<Lifetime>,
  dam: Lifetime?,  // A dam's own score, if she has calved in these records.
}

pub Parent is Json { writes_null = true }

// Each daughter counts once, however many lactations she's had.
fn compare(name: Str, dam_id: Int?, sisters: [Career], all: [Career]) -> Parent {
  var kin = Set.of(sisters.map(sister => sister.cow.id))
  if dam_id is some(id) { kin.add(id) }

  lifetimes = sisters.map(sister => lifetime_of(sister, kin, all))
  percents = lifetimes.filter_map(lifetime => lifetime.percent_of_herdmates)
  Parent {
    name,
    percent_of_herdmates: average(percents),
    daughters_scored: percents.size,
    daughters: lifetimes.sorted_by(lifetime => best_first(lifetime.percent_of_herdmates)),
    dam: all
      .find_where(career => career.cow.id == dam_id)
      .map(at => lifetime_of(all[at], kin, all)),
  }
}

// A sire is known only by a name that people type, so its capitals don't matter.
fn by_sire(all: [Career]) -> List<Parent> {
  all
    .group_by(career => career.cow.sire.map(name => unicode.name_key(name)))
    .filter_map((_, sisters) => { some(compare(try sisters[0].cow.sire, none, sisters, all)) })
}

fn by_dam(all: [Career], histories: [History]) -> List<Parent> {
  all.group_by(career => career.cow.dam_id).filter_map((dam_id, sisters) => {
    id = try dam_id
    dam = histories.first_where(history => history.cow.id == id)
      else panic("a foreign key keeps her")
    some(compare(dam.cow.tag, id, sisters, all))
  })
}

pub type Side = sires | dams
pub Side is Json

pub data Comparisons is Json { as_of: Date, by: Measure, parents: List<Parent> }

// Lists each parent who has a daughter that has calved.
pub fn comparisons(histories: [History], side: Side, by: Measure, as_of: Date) -> Comparisons {
  all = comparison.careers(histories, by)
  var parents = match side {
    :sires => by_sire(all)
    :dams => by_dam(all, histories)
  }

  parents.sort_by(parent => best_first(parent.percent_of_herdmates))
  Comparisons { as_of, by, parents }
}
