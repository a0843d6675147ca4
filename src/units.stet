// The units that people send and see. The calculations work in whole grams.

pub type Kg = Decimal(2)
pub type FatPercent = Decimal(2)
pub type Percent = Decimal(1)

pub fn to_kg(grams: Int) -> Kg {
  Kg.from_ratio(grams, 1000, :half_up) else panic("an Int of grams fits in a Kg")
}

pub fn percent(part: Int, whole: Int) -> Percent {
  require whole > 0

  Percent.from_ratio(100 * part, whole, :half_up) else panic("a ratio of yields fits in a Percent")
}
