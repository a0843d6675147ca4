// The breeding list. Each cow in the herd is either ranked by her merit, or excluded for a reason.
import format
import json { Json }
import time { Date }
import ./comparison { Career }
import ./herd { Cow, History }
import ./lactation { Measure }
import ./merit { Assessment }
import ./scorecard { Scorecard, are_true_of }

const min_age_days = 365

// Whether he's the sire of one of the first so many cows in the line of her, her dam and so on.
spec fn descends_from(bull: Text, cow: Cow, generations: Int, cows: [Cow]) -> Bool {
  if generations <= 0 { return false }
  if cow.sire is not none and herd.sire_key(cow.sire) == herd.sire_key(bull) { return true }
  cows.first_where(other => other.id == cow.dam_id) is some(dam)
    and descends_from(bull, dam, generations - 1, cows)
}

fn is_sired_by(cow: Cow, bull: Text) -> Bool { herd.sire_key(cow.sire) == herd.sire_key(bull) }

// Whether he's her sire, her dam's sire, or her dam's dam's sire.
fn is_related(cow: Cow, bull: Text, cows: [Cow]) -> Bool {
  claim result == descends_from(bull, cow, 3, cows)

  if is_sired_by(cow, bull) { return true }
  dam = cow.dam(cows) else return false
  if is_sired_by(dam, bull) { return true }
  granddam = dam.dam(cows) else return false
  is_sired_by(granddam, bull)
}

pub type Reason = do_not_breed | related_to_sire | too_young | no_scores

spec fn is_marked(cow: Cow, as_of: Date) -> Bool {
  cow.do_not_breed_since is some(day) and time.epoch_day(day) <= time.epoch_day(as_of)
}

spec fn first_reason(
  cow: Cow,
  bull: Text?,
  as_of: Date,
  cows: [Cow],
  careers: [Career],
) -> Reason? {
  opaque
  if is_marked(cow, as_of) { return :do_not_breed }
  if bull is some(name) and descends_from(name, cow, 3, cows) { return :related_to_sire }
  if time.epoch_day(as_of) < time.epoch_day(cow.born_on) + 365 { return :too_young }
  if not merit.has_scores(cow, cows, careers) { return :no_scores }
  none
}

// Fails with the first reason to exclude her that's true.
fn judge(cow: Cow, bull: Text?, as_of: Date, cows: [Cow], cards: [Scorecard]) -> Assessment {
  proved require cows.has(cow)
  claim every careers: [Career] {
    if are_true_of(cards, cows, careers) {
      match first_reason(cow, bull, as_of, cows, careers) {
        some(expected) => fails Reason(reason) and reason == expected
        none => succeeds and result.is_true_of(cow, cows, careers)
      }
    }
  }

  claim if succeeds {
    not is_marked(cow, as_of) and not (bull is some(name) and descends_from(name, cow, 3, cows))
  }

  claim if succeeds {
    result.cow_id == cow.id
      and merit.is_among(result.merit, result.lactations, result.family_percent)
  }

  if cow.do_not_breed_since is some(marked_on) and marked_on <= as_of { fail Reason.do_not_breed }
  if bull is some(name) and is_related(cow, name, cows) { fail Reason.related_to_sire }
  if time.days_between(cow.born_on, as_of) < min_age_days { fail Reason.too_young }
  merit.assess(cow, cows, cards) else fail Reason.no_scores
}

pub data Ranked { rank: Int, assessment: format.Flat<Assessment> }
pub data Excluded { cow_id: Int, tag: Text, reason: Reason }

// The best comes first, and ties are in order of id. A rank is one more than the number above her.
spec fn is_in_rank_order(rows: [Ranked]) -> Bool {
  (every i in 1..rows.size {
    (above, below) = (rows[i - 1].assessment.value, rows[i].assessment.value)
    above.merit > below.merit or (above.merit == below.merit and above.cow_id <= below.cow_id)
  })
    and every row in rows {
      row.rank == 1 + rows.count(other => other.assessment.value.merit > row.assessment.value.merit)
    }
}

fn in_rank_order(rows: [Assessment]) -> List<Ranked> {
  claim is_permutation(result.map(row => row.assessment.value), rows)
  claim is_permutation(result.map(row => row.assessment.value.cow_id), rows.map(row => row.cow_id))
  claim every row in result { rows.has(row.assessment.value) }
  claim is_in_rank_order(result)

  sorted = rows.sorted_by(row => (-row.merit, row.cow_id))
  ranked = sorted.map(row => {
    Ranked { rank: 1 + rows.count(other => other.merit > row.merit), assessment: format.Flat(row) }
  })

  prove ranked.map(row => row.assessment.value.cow_id) == sorted.map(row => row.cow_id)
  proof permutation_map(sorted, rows, row => row.cow_id)
  ranked
}

pub data BreedingList {
  as_of: Date,
  by: Measure,
  sire_known: Bool?,  // This is none if no bull was named.
  ranked: List<Ranked>,
  excluded: List<Excluded>,
}

pub BreedingList is Json { writes_null = true }

spec fn is_in_herd(cow: Cow, as_of: Date) -> Bool {
  time.epoch_day(cow.born_on) <= time.epoch_day(as_of) and not cow.has_left(as_of)
}

spec fn ids_to_rank(
  among: [Cow],
  bull: Text?,
  as_of: Date,
  cows: [Cow],
  careers: [Career],
) -> [Int] {
  among
    .filter(cow => is_in_herd(cow, as_of) and first_reason(cow, bull, as_of, cows, careers) is none)
    .map(cow => cow.id)
}

spec fn exclusions(
  among: [Cow],
  bull: Text?,
  as_of: Date,
  cows: [Cow],
  careers: [Career],
) -> [Excluded] {
  among.filter_map(cow => {
    if not is_in_herd(cow, as_of) { return none }
    reason = try first_reason(cow, bull, as_of, cows, careers)
    some(Excluded { cow_id: cow.id, tag: cow.tag, reason })
  })
}

// The histories are those of every cow on record, in order of id.
pub fn list(histories: [History], by: Measure, as_of: Date, bull: Text?) -> BreedingList {
  spec on_record = histories.map(history => history.cow)
  spec careers = comparison.careers_of(histories, by)

  // Each cow in the herd is listed once, and no other cow is.
  claim every id: Int {
    result.ranked.map(row => row.assessment.value.cow_id).count_of(id)
        + result.excluded.count(row => row.cow_id == id)
      == on_record.count(cow => cow.id == id and is_in_herd(cow, as_of))
  }

  // She's excluded for her first reason, or ranked if she has none.
  claim result.excluded == exclusions(on_record, bull, as_of, on_record, careers)
  claim is_permutation(
    result.ranked.map(row => row.assessment.value.cow_id),
    ids_to_rank(on_record, bull, as_of, on_record, careers),
  )

  // Each ranked row has the figures of a cow who isn't marked, or close to the bull.
  claim every row in result.ranked {
    any cow in on_record {
      row.assessment.value.is_true_of(cow, on_record, careers)
        and not is_marked(cow, as_of)
        and not (bull is some(name) and descends_from(name, cow, 3, on_record))
    }
  }

  claim every row in result.ranked {
    hers = row.assessment.value
    merit.is_among(hers.merit, hers.lactations, hers.family_percent)
  }

  claim is_in_rank_order(result.ranked)
  claim result.sire_known
    == bull.map(name => on_record.any(cow => descends_from(name, cow, 1, on_record)))

  cows = histories.map(history => history.cow)
  cards = scorecard.scorecards(comparison.careers_of(histories, by), cows)
  var assessed = List<Assessment>(), excluded = List<Excluded>()
  for at, cow in cows {
    invariant every id: Int {
      assessed.map(row => row.cow_id).count_of(id) + excluded.count(row => row.cow_id == id)
        == cows[..at].count(hers => hers.id == id and is_in_herd(hers, as_of))
    }

    invariant excluded == exclusions(cows[..at], bull, as_of, cows, careers)
    invariant assessed.map(row => row.cow_id) == ids_to_rank(cows[..at], bull, as_of, cows, careers)
    invariant every row in assessed {
      merit.is_among(row.merit, row.lactations, row.family_percent)
    }

    invariant every row in assessed {
      any hers in cows {
        row.is_true_of(hers, cows, careers)
          and not is_marked(hers, as_of)
          and not (bull is some(name) and descends_from(name, hers, 3, cows))
      }
    }

    if cow.born_on > as_of or cow.has_left(as_of) { continue }
    assessed.push(judge(cow, bull, as_of, cows, cards)) catch reason {
      excluded.push(Excluded { cow_id: cow.id, tag: cow.tag, reason })
    }
  }

  sire_known = bull.map(name => cows.any(cow => is_sired_by(cow, name)))
  BreedingList { as_of, by, sire_known, ranked: in_rank_order(assessed), excluded }
}
