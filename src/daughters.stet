// Compares the daughters of each sire or dam with the rest of the herd. Daughters who have left
// count too, since the poorest are the likeliest to have been sold.
import json { Json }
import time { Date }
import ./comparison { Career }
import ./comparison/rule { scores_without }
import ./herd { History }
import ./kin { Kin }
import ./lactation { Measure }
import ./units { Percent, average, mean }

// Sorts the best first, and those with no score last.
fn best_first(percent: Percent?) -> (Bool, Percent) { (percent is none, -(percent else 0)) }

// A cow's average score, over those of her lactations that have one.
pub data Lifetime { cow_id: Int, tag: Text, percent_of_herdmates: Percent?, lactations_scored: Int }
pub Lifetime is Json { writes_null = true }

spec fn Lifetime.is_true_of(self, career: Career, kin: [Int], careers: [Career]) -> Bool {
  opaque
  scores = scores_without(kin, career.cow.id, career.performances, careers)
  @cow_id == career.cow.id
    and @tag == career.cow.tag
    and @percent_of_herdmates?.units == mean(scores)
    and @lactations_scored == scores.size
}

// Her kin aren't her herdmates here. Sisters who were compared with each other would cancel out.
fn lifetime_of(career: Career, kin: Kin, careers: [Career]) -> Lifetime {
  claim result.cow_id == career.cow.id and result.is_true_of(career, kin.ids, careers)

  groups = comparison.herdmate_groups(career, careers)
  score = comparison.average_without(kin, career, groups, careers)
  Lifetime {
    cow_id: career.cow.id,
    tag: career.cow.tag,
    percent_of_herdmates: score.percent,
    lactations_scored: score.lactations_scored,
  }
}

pub data Parent {
  name: Text,  // A sire's name, or a dam's tag.
  percent_of_herdmates: Percent?,
  daughters_scored: Int,
  daughters: List<Lifetime>,
  dam: Lifetime?,  // A dam's own score, if she has calved in these records.
}

pub Parent is Json { writes_null = true }

// The ids of a parent's daughters and, for a dam, her own.
spec fn family_ids(dam_id: Int?, sisters: [Career]) -> [Int] {
  sisters.map(sister => sister.cow.id) + if dam_id is some(id) { [id] } else { [] }
}

spec fn Parent.is_scored_without(
  self,
  kin: [Int],
  dam_id: Int?,
  sisters: [Career],
  careers: [Career],
) -> Bool {
  (every row in @daughters {
    any sister in sisters { row.is_true_of(sister, kin, careers) }
  })
    and match careers.first_where(career => career.cow.id == dam_id) {
      some(mother) => @dam is some(row) and row.is_true_of(mother, kin, careers)
      none => @dam is none
    }
}

// Each sister is listed once, none is compared with her family, and the parent gets their average.
spec fn Parent.is_true_of(self, dam_id: Int?, sisters: [Career], careers: [Career]) -> Bool {
  opaque
  percents = @daughters.filter_map(row => row.percent_of_herdmates)
  is_permutation(@daughters.map(row => row.cow_id), sisters.map(sister => sister.cow.id))
    and @is_scored_without(family_ids(dam_id, sisters), dam_id, sisters, careers)
    and @daughters_scored == percents.size
    and @percent_of_herdmates?.units == mean(percents.map(percent => percent.units))
}

fn lifetimes_of(sisters: [Career], kin: Kin, careers: [Career]) -> List<Lifetime> {
  claim is_permutation(result.map(row => row.cow_id), sisters.map(sister => sister.cow.id))
  claim every row in result {
    any sister in sisters { row.is_true_of(sister, kin.ids, careers) }
  }

  lifetimes = sisters.map(sister => lifetime_of(sister, kin, careers))
  prove lifetimes.map(row => row.cow_id) == sisters.map(sister => sister.cow.id)
  lifetimes.sorted_by(lifetime => best_first(lifetime.percent_of_herdmates))
}

// Each daughter counts once, however many lactations she's had.
fn parent_of(name: Str, dam_id: Int?, sisters: [Career], careers: [Career]) -> Parent {
  claim result.name == name and result.is_true_of(dam_id, sisters, careers)

  var ids = sisters.map(sister => sister.cow.id)
  if dam_id is some(id) { ids.push(id) }
  kin = Kin(ids)

  daughters = lifetimes_of(sisters, kin, careers)
  percents = daughters.filter_map(row => row.percent_of_herdmates)
  Parent {
    name,
    percent_of_herdmates: average(percents),
    daughters_scored: percents.size,
    daughters,
    dam: careers
      .find_where(career => career.cow.id == dam_id)
      .map(at => lifetime_of(careers[at], kin, careers)),
  }
}

// Whether this is the row for her sire, and is made from every cow who has the same one.
spec fn Parent.is_sire_of(self, daughter: Career, careers: [Career]) -> Bool {
  sisters = careers.filter(other => other.sire_key == daughter.sire_key)
  sisters.size > 0 and sisters[0].cow.sire == @name and @is_true_of(none, sisters, careers)
}

// No sire is made up, and none is left out.
spec fn are_the_sires(rows: [Parent], careers: [Career]) -> Bool {
  (every row in rows {
    any daughter in careers { row.is_sire_of(daughter, careers) }
  })
    and every daughter in careers {
      daughter.cow.sire is none or any row in rows { row.is_sire_of(daughter, careers) }
    }
}

fn by_sire(careers: [Career]) -> List<Parent> {
  claim are_the_sires(result, careers)

  groups = careers.group_by(career => career.sire_key)

  // Each group is all of its first cow's sisters, and each cow with a sire is in one.
  prove every key, sisters in groups {
    identical(sisters, careers.filter(other => other.sire_key == key))
  }

  prove every key, sisters in groups {
    sisters.size > 0 and careers.has(sisters[0]) and sisters[0].sire_key == key
  }

  prove every daughter in careers {
    daughter.cow.sire is none or any _, sisters in groups {
      sisters[0].cow.sire is not none
        and identical(sisters, careers.filter(other => other.sire_key == daughter.sire_key))
    }
  }

  sires = groups.filter_map((_, sisters) => {
    some(parent_of(try sisters[0].cow.sire, none, sisters, careers))
  })

  prove every _, sisters in groups {
    sisters[0].cow.sire is none or any row in sires {
      sisters[0].cow.sire == row.name and row.is_true_of(none, sisters, careers)
    }
  }

  sires
}

spec fn Parent.is_dam_of(self, daughter: Career, careers: [Career], histories: [History]) -> Bool {
  dam_id = daughter.cow.dam_id
  (any dam in histories { dam.cow.id == dam_id and dam.cow.tag == @name })
    and @is_true_of(dam_id, careers.filter(other => other.cow.dam_id == dam_id), careers)
}

spec fn are_the_dams(rows: [Parent], careers: [Career], histories: [History]) -> Bool {
  (every row in rows {
    any daughter in careers { row.is_dam_of(daughter, careers, histories) }
  })
    and every daughter in careers {
      daughter.cow.dam_id is none or any row in rows { row.is_dam_of(daughter, careers, histories) }
    }
}

fn by_dam(careers: [Career], histories: [History]) -> List<Parent> {
  claim are_the_dams(result, careers, histories)

  groups = careers.group_by(career => career.cow.dam_id)
  prove every key, sisters in groups {
    identical(sisters, careers.filter(other => other.cow.dam_id == key))
  }

  prove every key, sisters in groups {
    sisters.size > 0 and careers.has(sisters[0]) and sisters[0].cow.dam_id == key
  }

  dams = groups.filter_map((dam_id, sisters) => {
    id = try dam_id
    dam = histories.first_where(history => history.cow.id == id)
      else panic("a foreign key keeps her")
    some(parent_of(dam.cow.tag, id, sisters, careers))
  })

  prove every row in dams {
    any _, sisters in groups { row.is_dam_of(sisters[0], careers, histories) }
  }

  prove every dam_id, sisters in groups {
    dam_id is none or any row in dams { row.is_dam_of(sisters[0], careers, histories) }
  }

  dams
}

pub type Side = sires | dams
pub Side is Json

pub data Parents is Json { as_of: Date, by: Measure, parents: List<Parent> }

// Lists each parent who has a daughter that has calved.
pub fn by_parent(histories: [History], side: Side, by: Measure, as_of: Date) -> Parents {
  spec everyone = comparison.careers_of(histories, by)
  claim if side is :sires { are_the_sires(result.parents, everyone) }
  claim if side is :dams { are_the_dams(result.parents, everyone, histories) }

  // The best comes first, and those with no score last.
  claim every i in 1..result.parents.size {
    if result.parents[i].percent_of_herdmates is some(lower) {
      result.parents[i - 1].percent_of_herdmates is some(higher) and higher >= lower
    }
  }

  careers = comparison.careers_of(histories, by)
  var parents = match side {
    :sires => by_sire(careers)
    :dams => by_dam(careers, histories)
  }

  parents.sort_by(parent => best_first(parent.percent_of_herdmates))
  Parents { as_of, by, parents }
}
