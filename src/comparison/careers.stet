// Turns each cow's records into her career: what she gave in each lactation that can be compared.
part of comparison

// The usual length of a standard lactation. Later days are credited to her, but aren't compared.
const standard_days = 305

// Yield is still climbing in the first weeks, so fewer days than this say little about a cow.
const min_days = 60

// One lactation, as far as its latest result. `totals[i]` is the grams of its first i + 1 days.
// Every score is made from these, so none can rest on too few days.
pub data Performance {
  lactation_id: Int,
  calved_day: time.DayNumber,
  age_days: Size,
  days_to_milk_test: Int,  // From calving to her first.
  days_to_fat_test: Int,   // This is 0 unless fat is what's compared.
  totals: List<Size>,
} where totals.size >= min_days

fn Performance.of(cow: Cow, milked: Lactation, measure: Measure) -> Performance? {
  claim (result is not none) == (rule.days_to_compare(milked, measure) >= 60)
  claim if result is some(hers) { rule.is_performance_of(hers, cow, milked, measure) }

  // No day is compared unless each thing that's measured has a result on that day or later.
  claim if result is some(hers) {
    last_day = hers.calved_day + hers.totals.size - 1
    milked.milk.readings.any(it => it.day >= last_day)
      and (measure is :milk or milked.butterfat.readings.any(it => it.day >= last_day))
  }

  if not milked.is_tested(measure) { return none }
  var latest_result = (try milked.milk.readings.last()).day
  if measure is :fat {
    latest_result = min(latest_result, (try milked.butterfat.readings.last()).day)
  }

  credits = milked.credits(measure, Date.from_day_number(latest_result))
  if credits.size < min_days { return none }

  var totals = List<Size>(), total = 0
  for at, credit in credits.first_items(standard_days) {
    invariant totals.size == at and total == (totals.last() else 0)
    invariant if at > 0 { totals[0] == credits[0].grams }

    // Each total is the one before it, plus that day's credit.
    invariant every i in 1..at { totals[i] == totals[i - 1] + credits[i].grams }

    total += credit.grams
    totals.push(total)
  }

  calved_day = milked.calved_on.day_number()
  Performance {
    lactation_id: milked.id,
    calved_day,
    age_days: time.days_between(cow.born_on, milked.calved_on),
    days_to_milk_test: milked.milk.readings[0].day - calved_day,
    days_to_fat_test: match measure {
      :milk => 0
      :fat => milked.butterfat.readings[0].day - calved_day
    },
    totals,
  }
}

pub fn Performance.days(self) -> Int { @totals.size }

pub fn Performance.grams_per_day(self, days: Int) -> Size {
  require 1 <= days <= @days()
  claim result == rule.grams_per_day(self, days)

  (@totals[days - 1] + days / 2) / days
}

pub data Career {
  cow: Cow,
  sire_key: Text?,
  is_tested: Bool,                  // Whether any lactation was tested, however briefly.
  performances: List<Performance>,  // Those that have enough days to compare, oldest first.
} where (sire_key is none) == (cow.sire is none)

fn Career.of(history: History, measure: Measure) -> Career {
  claim rule.is_career_of(result, history, measure)

  performances =
    history.lactations.filter_map(milked => Performance.of(history.cow, milked, measure))
  is_tested = history.lactations.any(milked => milked.is_tested(measure))
  Career { cow: history.cow, sire_key: herd.sire_key(history.cow.sire), is_tested, performances }
}

// Every cow who has calved.
pub fn careers_of(histories: [History], measure: Measure) -> List<Career> {
  spec calved = histories.filter(history => history.lactations.size > 0)
  claim result.size == calved.size
  claim every i, career in result { rule.is_career_of(career, calved[i], measure) }

  histories.filter_map(history => {
    if history.lactations.is_empty() { return none }
    some(Career.of(history, measure))
  })
}
