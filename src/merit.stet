// A cow's merit for breeding, from her own lactations and her family's.
import json { Json }
import ./herd { Cow }
import ./scorecard { Scorecard, Scored }
import ./units { Percent }

// A daughter gets a quarter of her dam's lead over 100.
const dam_divisor = 4

// Her sisters are averaged with this many imagined ones who score 100, so a few count for little.
const imagined_sisters = 10

// Her family weighs as much as this many of her own days.
const family_days = 600

data FamilyScores { dam: Percent?, sisters: List<Percent> }

// Neither kind of score has her as a herdmate, so her own results can't change these.
fn FamilyScores.of(cow: Cow, cards: [Scorecard]) -> FamilyScores {
  sire_key = herd.sire_key(cow.sire)
  FamilyScores {
    dam: cards.first_where(card => card.cow_id == cow.dam_id)?.as_dam,
    sisters: cards.filter_map(card => {
      if card.cow_id != cow.id and card.sire_key == sire_key { card.as_sister } else { none }
    }),
  }
}

// The shares are added over a common denominator, so that the result is rounded only once.
fn FamilyScores.percent(self) -> Percent {
  dam_lead = (@dam else 100) - 100
  sisters_lead = @sisters.sum(score => score - 100)
  sisters_divisor = @sisters.size + imagined_sisters
  whole = dam_divisor * sisters_divisor
  total = Percent(100) * whole + dam_lead * sisters_divisor + sisters_lead * dam_divisor
  total.div(whole, :half_up)
}

fn weighted_average(lactations: [Scored], family_percent: Percent) -> Percent {
  own = lactations.sum(it => it.percent_of_herdmates * it.days_compared)
  own_days = lactations.sum(it => it.days_compared)
  (own + family_percent * family_days).div(own_days + family_days, :half_up)
}

pub data Assessment {
  cow_id: Int,
  tag: Text,
  merit: Percent,
  family_percent: Percent,
  dam_percent: Percent?,
  sisters_scored: Int,
  lactations: List<Scored>,
}

pub Assessment is Json { writes_null = true }

// This is none if neither she, her dam nor a sister has a score.
pub fn assess(cow: Cow, cards: [Scorecard]) -> Assessment? {
  family = FamilyScores.of(cow, cards)
  lactations = cards.first_where(card => card.cow_id == cow.id)?.lactations else []
  if lactations.is_empty() and family.dam is none and family.sisters.is_empty() { return none }

  family_percent = family.percent()
  Assessment {
    cow_id: cow.id,
    tag: cow.tag,
    merit: weighted_average(lactations, family_percent),
    family_percent,
    dam_percent: family.dam,
    sisters_scored: family.sisters.size,
    lactations,
  }
}
