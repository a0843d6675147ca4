// A cow's merit for breeding, from her own lactations and her family's.
part proofs/merit

import json { Json }
import ./comparison { Career, Performance }
import ./comparison/rule
import ./herd { Cow, History }
import ./lactation { Measure }
import ./scorecard {
  Scorecard, Scored, are_true_of, figures, own_scores, score_as_dam, score_as_granddam,
  score_as_sister,
}
import ./units { Percent, nearest }

// A daughter gets a quarter of her dam's lead over 100, and an eighth of her granddam's.
const dam_divisor = 4
const granddam_divisor = 8

// Her sisters are averaged with this many imagined ones who score 100, so a few count for little.
const imagined_sisters = 10

// Her family weighs as much as this many of her own days.
const family_days = 600

spec fn dam_score(cow: Cow, careers: [Career]) -> Int? {
  score_as_dam(try careers.first_where(other => other.cow.id == cow.dam_id), careers)
}

spec fn granddam_score(cow: Cow, cows: [Cow], careers: [Career]) -> Int? {
  granddam_id = herd.dams_dam_id(cow, cows)
  score_as_granddam(try careers.first_where(other => other.cow.id == granddam_id), cow.id, careers)
}

spec fn sister_scores(cow: Cow, among: [Career], careers: [Career]) -> [Int] {
  sire_key = herd.sire_key(cow.sire)
  among.filter_map(other => {
    if other.cow.id != cow.id and other.sire_key == sire_key {
      score_as_sister(other, careers)
    } else {
      none
    }
  })
}

// In tenths, 1000 + (dam - 1000) / 4 + (granddam - 1000) / 8, plus the sum of
// (sister - 1000) / (sisters + 10).
spec fn fair_family_percent(dam: Int?, granddam: Int?, sisters: [Int]) -> Int {
  opaque
  n = sisters.size + 10
  from_dam = if dam is some(score) { score - 1000 } else { 0 }
  from_granddam = if granddam is some(score) { score - 1000 } else { 0 }
  from_sisters = sisters.sum(score => score - 1000)
  nearest(8000 * n + 2 * from_dam * n + from_granddam * n + 8 * from_sisters, 8 * n)
}

// A granddam who's unknown or has no score is like one at exactly 100, who has no lead to pass on.
// So she neither adds nor takes away, and the dam and the sisters weigh what they always do.
pub proof fn unscored_granddam_makes_no_difference(dam: Int?, sisters: [Int]) {
  claim fair_family_percent(dam, none, sisters) == fair_family_percent(dam, 1000, sisters)
}

fn granddam_percent(cow: Cow, cows: [Cow], cards: [Scorecard]) -> Percent? {
  proved require cows.has(cow)
  claim every careers: [Career] {
    if are_true_of(cards, cows, careers) { result?.units == granddam_score(cow, cows, careers) }
  }

  granddam_id = cow.granddam_id(cows)
  granddam = try cards.first_where(card => card.cow_id == granddam_id)
  granddam.as_granddam.get(cow.id) else panic("a scorecard has each granddaughter on record")
}

data FamilyScores { dam: Percent?, granddam: Percent?, sisters: List<Percent> }

// None of these scores has her as a herdmate, so her own results can't change them.
fn FamilyScores.of(cow: Cow, cows: [Cow], cards: [Scorecard]) -> FamilyScores {
  proved require cows.has(cow)
  claim every careers: [Career] {
    if are_true_of(cards, cows, careers) {
      result.dam?.units == dam_score(cow, careers)
        and result.granddam?.units == granddam_score(cow, cows, careers)
        and result.sisters.map(it => it.units) == sister_scores(cow, careers, careers)
    }
  }

  sire_key = herd.sire_key(cow.sire)
  var sisters = List<Percent>()
  for at, card in cards {
    invariant every careers: [Career] {
      if are_true_of(cards, cows, careers) {
        sisters.map(it => it.units) == sister_scores(cow, careers[..at], careers)
      }
    }

    if card.cow_id != cow.id and card.sire_key == sire_key and card.as_sister is some(score) {
      sisters.push(score)
    }
  }

  FamilyScores {
    dam: cards.first_where(card => card.cow_id == cow.dam_id)?.as_dam,
    granddam: granddam_percent(cow, cows, cards),
    sisters,
  }
}

fn FamilyScores.is_empty(self) -> Bool {
  @dam is none and @granddam is none and @sisters.is_empty()
}

// The shares are added over a common denominator, so that the result is rounded only once.
fn FamilyScores.percent(self) -> Percent {
  spec sisters = @sisters.map(it => it.units)
  claim result.units == fair_family_percent(@dam?.units, @granddam?.units, sisters)

  dam_lead = (@dam else 100) - 100
  granddam_lead = (@granddam else 100) - 100
  sisters_lead = @sisters.sum(score => score - 100)
  sisters_divisor = @sisters.size + imagined_sisters
  whole = dam_divisor * granddam_divisor * sisters_divisor
  total = Percent(100) * whole
    + dam_lead * granddam_divisor * sisters_divisor
    + granddam_lead * dam_divisor * sisters_divisor
    + sisters_lead * dam_divisor * granddam_divisor

  // The rule has this same fraction in lower terms.
  proof units.nearest_cancels(total.units / 4, 8 * sisters_divisor, 4)
  units.divide(total, whole)
}

spec fn fair_merit(lactations: [Scored], family_percent: Percent) -> Int {
  opaque
  nearest(
    600 * family_percent.units
      + lactations.sum(it => it.days_compared * it.percent_of_herdmates.units),
    600 + lactations.sum(it => it.days_compared),
  )
}

// Whether it's neither above the highest of those scores, nor below the lowest.
pub spec fn is_among(merit: Percent, lactations: [Scored], family_percent: Percent) -> Bool {
  (merit <= family_percent or lactations.any(it => merit <= it.percent_of_herdmates))
    and (merit >= family_percent or lactations.any(it => merit >= it.percent_of_herdmates))
}

fn weighted_average(lactations: [Scored], family_percent: Percent) -> Percent {
  claim result.units == fair_merit(lactations, family_percent)
  claim is_among(result, lactations, family_percent)

  own = lactations.sum(it => it.percent_of_herdmates * it.days_compared)
  own_days = lactations.sum(it => it.days_compared)
  merit = units.divide(own + family_percent * family_days, own_days + family_days)

  // If every score were at least a tenth to one side of it, their average would be too.
  proof merit_keeps_bounds(lactations, family_percent, merit.units - 1)
  proof merit_keeps_bounds(lactations, family_percent, merit.units + 1)
  merit
}

pub data Assessment {
  cow_id: Int,
  tag: Text,
  merit: Percent,
  family_percent: Percent,
  dam_percent: Percent?,
  granddam_percent: Percent?,
  sisters_scored: Int,
  lactations: List<Scored>,
}

pub Assessment is Json { writes_null = true }

pub spec fn her_scores(cow: Cow, careers: [Career]) -> [(Int, Int, Int)] {
  hers = careers.first_where(career => career.cow.id == cow.id) else return []
  own_scores(cow.id, hers.performances, careers)
}

pub spec fn family_tenths(cow: Cow, cows: [Cow], careers: [Career]) -> Int {
  fair_family_percent(
    dam_score(cow, careers),
    granddam_score(cow, cows, careers),
    sister_scores(cow, careers, careers),
  )
}

pub spec fn has_scores(cow: Cow, cows: [Cow], careers: [Career]) -> Bool {
  opaque
  her_scores(cow, careers).size > 0
    or dam_score(cow, careers) is not none
    or granddam_score(cow, cows, careers) is not none
    or sister_scores(cow, careers, careers).size > 0
}

pub spec fn Assessment.is_true_of(self, cow: Cow, cows: [Cow], careers: [Career]) -> Bool {
  opaque
  @cow_id == cow.id
    and @tag == cow.tag
    and figures(@lactations) == her_scores(cow, careers)
    and @dam_percent?.units == dam_score(cow, careers)
    and @granddam_percent?.units == granddam_score(cow, cows, careers)
    and @sisters_scored == sister_scores(cow, careers, careers).size
    and @family_percent.units == family_tenths(cow, cows, careers)
    and @merit.units == fair_merit(@lactations, @family_percent)
}

// This is none if neither she, her dam, her granddam nor a sister has a score.
pub fn assess(cow: Cow, cows: [Cow], cards: [Scorecard]) -> Assessment? {
  proved require cows.has(cow)
  claim every careers: [Career] {
    if are_true_of(cards, cows, careers) {
      if result is some(row) {
        has_scores(cow, cows, careers) and row.is_true_of(cow, cows, careers)
      } else {
        not has_scores(cow, cows, careers)
      }
    }
  }

  claim if result is some(row) {
    row.cow_id == cow.id and is_among(row.merit, row.lactations, row.family_percent)
  }

  family = FamilyScores.of(cow, cows, cards)
  lactations = cards.first_where(card => card.cow_id == cow.id)?.lactations else []
  if lactations.is_empty() and family.is_empty() { return none }

  family_percent = family.percent()
  Assessment {
    cow_id: cow.id,
    tag: cow.tag,
    merit: weighted_average(lactations, family_percent),
    family_percent,
    dam_percent: family.dam,
    granddam_percent: family.granddam,
    sisters_scored: family.sisters.size,
    lactations,
  }
}

// Two sets of records that differ only in one cow's lactations give her the same family percent.
pub proof fn family_ignores_her_results(cow: Cow, a: [History], b: [History], by: Measure) {
  // The database sees to that, since a cow has to be born after her dam.
  require cow.dam_id != cow.id and herd.dams_dam_id(cow, cows_in(a)) != cow.id
  require differ_only_in(cow, a, b)
  claim if comparison.careers_of(a, by) returns of_a and comparison.careers_of(b, by) returns of_b {
    family_tenths(cow, cows_in(a), of_a) == family_tenths(cow, cows_in(b), of_b)
  }

  if comparison.careers_of(a, by) returns of_a and comparison.careers_of(b, by) returns of_b {
    same_calved(cow, a, b)
    careers_are_alike(cow, calved(a), calved(b), of_a, of_b, by)
    same_family(cow, cows_in(a), of_a, of_b)
  }
}

spec fn cows_in(histories: [History]) -> [Cow] { histories.map(history => history.cow) }

spec fn differ_only_in(cow: Cow, a: [History], b: [History]) -> Bool {
  a.size == b.size and every i in 0..a.size {
    identical(a[i], b[i])
      or (a[i].cow == cow and b[i].cow == cow and a[i].lactations.size == b[i].lactations.size)
  }
}
