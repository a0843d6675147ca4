// Helpers that build records for the tests of the calculations.
import time { Date }
import ./curve { Curve, Level, Reading }

pub fn date(text: Str) -> Date { Date.parse(text) else panic("a test's date is valid") }

pub fn readings(points: [(Str, Level)]) -> Curve {
  Curve { readings: points.map(((day, level)) => Reading { day: date(day).day_number(), level }) }
}
