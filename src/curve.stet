// Fills in the days between occasional readings, along straight lines. Summed over a lactation,
// this is what milk recording calls the test interval method.
import time { DayNumber }

// A day's milk in grams, from two milkings of up to 100 kg, or its butterfat in parts of 10,000.
pub type Level = Int where 0 <= it <= 200_000

pub data Reading { day: DayNumber, level: Level }

pub data Curve { readings: List<Reading> = [] }
  where every i in 1..readings.size { readings[i - 1].day < readings[i].day }

pub fn Curve.is_empty(self) -> Bool { @readings.is_empty() }

// The point on the line between two readings, to the nearest whole number.
fn between(earlier: Reading, later: Reading, day: Int) -> Level {
  require earlier.day <= day < later.day
  claim min(earlier.level, later.level) <= result <= max(earlier.level, later.level)
  claim if day == earlier.day { result == earlier.level }
  claim is_on_line(earlier, later, day, result)

  gap = later.day - earlier.day
  (earlier.level * (later.day - day) + later.level * (day - earlier.day) + gap / 2) / gap
}

spec fn is_on_line(earlier: Reading, later: Reading, day: Int, level: Int) -> Bool {
  gap = later.day - earlier.day
  miss = (level - earlier.level) * gap - (later.level - earlier.level) * (day - earlier.day)
  -gap <= 2 * miss <= gap
}

// How many readings were taken on or before this day.
fn Curve.count_through(self, day: Int) -> Int {
  claim 0 <= result <= @readings.size
  claim every i in 0..@readings.size { (i < result) == (@readings[i].day <= day) }

  @readings.partition_point(reading => reading.day <= day)
}

// The last reading that was taken on or before this day.
pub fn Curve.latest(self, day: Int) -> Reading? {
  claim result == @readings.last_where(reading => reading.day <= day)

  // The drops ask this of every lactation on record, and most of those ended long ago.
  if @readings.last() is some(last) and last.day <= day { return last }
  @readings[..@count_through(day)].last()
}

pub fn Curve.has(self, day: Int) -> Bool {
  claim result == @readings.any(reading => reading.day == day)

  @latest(day)?.day == day
}

// The first reading stands for the days before it, and the last for the days after it.
pub fn Curve.level_on(self, day: Int) -> Level {
  require not @is_empty()
  claim every reading in @readings {
    if reading.day == day { result == reading.level }
  }

  claim every i in 1..@readings.size {
    if @readings[i - 1].day <= day < @readings[i].day {
      is_on_line(@readings[i - 1], @readings[i], day, result)
    }
  }

  claim if day < @readings[0].day { result == @readings[0].level }
  claim if @readings.last() is some(last) and day > last.day { result == last.level }

  // Filling in never invents a better or a worse day than was measured.
  claim any reading in @readings { result <= reading.level }
  claim any reading in @readings { result >= reading.level }

  taken = @count_through(day)
  if taken == 0 { return @readings[0].level }
  if taken == @readings.size { return @readings[taken - 1].level }
  between(@readings[taken - 1], @readings[taken], day)
}
