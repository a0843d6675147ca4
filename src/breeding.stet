// The breeding list. Each cow in the herd is either ranked by her merit, or excluded for a reason.
import format
import json { Json }
import time { Date }
import ./comparison
import ./herd { Cow, History }
import ./lactation { Measure }
import ./merit { Assessment }
import ./scorecard { Scorecard }

const min_age_days = 365

fn is_sired_by(cow: Cow, bull: Text) -> Bool { herd.sire_key(cow.sire) == herd.sire_key(bull) }

fn dam_of(cow: Cow, cows: [Cow]) -> Cow? { cows.first_where(other => other.id == cow.dam_id) }

// Whether he's her sire, her dam's sire, or her dam's dam's sire.
fn is_related(cow: Cow, bull: Text, cows: [Cow]) -> Bool {
  if is_sired_by(cow, bull) { return true }
  dam = dam_of(cow, cows) else return false
  if is_sired_by(dam, bull) { return true }
  granddam = dam_of(dam, cows) else return false
  is_sired_by(granddam, bull)
}

pub type Reason = do_not_breed | related_to_sire | too_young | no_scores

// Fails with the first reason to exclude her that's true.
fn judge(cow: Cow, bull: Text?, as_of: Date, cows: [Cow], cards: [Scorecard]) -> Assessment {
  if cow.do_not_breed_since is some(marked_on) and marked_on <= as_of { fail Reason.do_not_breed }
  if bull is some(name) and is_related(cow, name, cows) { fail Reason.related_to_sire }
  if time.days_between(cow.born_on, as_of) < min_age_days { fail Reason.too_young }
  merit.assess(cow, cards) else fail Reason.no_scores
}

pub data Ranked { rank: Int, assessment: format.Flat<Assessment> }
pub data Excluded { cow_id: Int, tag: Text, reason: Reason }

fn in_rank_order(rows: [Assessment]) -> List<Ranked> {
  rows.sorted_by(row => (-row.merit, row.cow_id)).map(row => {
    Ranked { rank: 1 + rows.count(other => other.merit > row.merit), assessment: format.Flat(row) }
  })
}

pub data BreedingList {
  as_of: Date,
  by: Measure,
  sire_known: Bool?,  // This is none if no bull was named.
  ranked: List<Ranked>,
  excluded: List<Excluded>,
}

pub BreedingList is Json { writes_null = true }

// The histories are those of every cow on record, in order of id.
pub fn list(histories: [History], by: Measure, as_of: Date, bull: Text?) -> BreedingList {
  cows = histories.map(history => history.cow)
  cards = scorecard.scorecards(comparison.careers(histories, by))
  var assessed = List<Assessment>(), excluded = List<Excluded>()
  for cow in cows {
    if cow.born_on > as_of or cow.has_left(as_of) { continue }
    assessed.push(judge(cow, bull, as_of, cows, cards)) catch reason {
      excluded.push(Excluded { cow_id: cow.id, tag: cow.tag, reason })
    }
  }

  sire_known = bull.map(name => cows.any(cow => is_sired_by(cow, name)))
  BreedingList { as_of, by, sire_known, ranked: in_rank_order(assessed), excluded }
}
