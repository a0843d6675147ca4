// The units that people send and see. The calculations work in whole grams.

pub type Kg = Decimal(2)
pub type FatPercent = Decimal(2)
pub type Percent = Decimal(1)

// The whole number nearest to part / whole, with a half rounded away from zero.
pub spec fn nearest(part: Int, whole: Int) -> Int {
  opaque
  if whole <= 0 { return 0 }
  size = (2 * part.abs() + whole) / (2 * whole)
  if part < 0 { -size } else { size }
}

pub proof fn nearest_is_within_a_half(part: Int, whole: Int) {
  require whole > 0
  claim -whole <= 2 * (nearest(part, whole) * whole - part) <= whole
}

pub proof fn nearest_keeps_bounds(part: Int, whole: Int, bound: Int) {
  require whole > 0
  claim if part <= bound * whole { nearest(part, whole) <= bound }
  claim if part >= bound * whole { nearest(part, whole) >= bound }
}

pub proof fn nearest_cancels(part: Int, whole: Int, factor: Int) {
  require whole > 0 and factor > 0
  claim nearest(factor * part, factor * whole) == nearest(part, whole)
}

pub fn to_kg(grams: Int) -> Kg {
  claim result.units == nearest(grams, 10)

  Kg.from_ratio(grams, 1000, :half_up) else panic("an Int of grams fits in a Kg")
}

pub fn percent(part: Int, whole: Int) -> Percent {
  require whole > 0
  claim result.units == nearest(1000 * part, whole)

  Percent.from_ratio(100 * part, whole, :half_up) else panic("a ratio of yields fits in a Percent")
}

pub fn divide(total: Percent, divisor: Int) -> Percent {
  require divisor > 0
  claim result.units == nearest(total.units, divisor)

  total.div(divisor, :half_up)
}

pub spec fn mean(tenths: [Int]) -> Int? {
  if tenths.size == 0 { none } else { nearest(tenths.sum(), tenths.size) }
}

pub fn average(percents: [Percent]) -> Percent? {
  claim result?.units == mean(percents.map(percent => percent.units))

  if percents.is_empty() { return none }
  total = percents.sum()
  prove total.units == percents.sum(percent => percent.units)
  prove total.div(percents.size, :half_up).units == nearest(total.units, percents.size)
  total.div(percents.size, :half_up)
}
