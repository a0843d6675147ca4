// Helpers that build records for the tests of the calculations.
import time { Date }
import ./curve { Curve, Level, Reading }
import ./herd { Cow, History }
import ./lactation { Lactation }

pub fn date(text: Str) -> Date { Date.parse(text) else panic("a test's date is valid") }

pub fn readings(points: [(Str, Level)]) -> Curve {
  Curve { readings: points.map(((day, level)) => Reading { day: date(day).day_number(), level }) }
}

// The day that's this many days into 2026.
pub fn day_at(offset: Int) -> Date {
  Date.from_day_number(date("2026-01-01").day_number() + offset)
}

// A lactation. `calved` is an offset for `day_at`, and the other days are her days in milk.
pub data Sample {
  calved: Int = 0,
  age_days: Int = 730,
  tests: List<(Int, Level)> = [(60, 20_000)],
  fat_tests: List<(Int, Level)> = [],
  last_day: Int? = none,
}

fn Sample.day(self, day_in_milk: Int) -> Date { day_at(@calved + day_in_milk - 1) }

fn Sample.curve(self, tests: [(Int, Level)]) -> Curve {
  Curve { readings: tests.map(((day, level)) => Reading { day: @day(day).day_number(), level }) }
}

// Cow 2's lactations have the ids 20, 21 and so on. The first one's age gives her date of birth.
pub fn history_of(id: Int, samples: [Sample]) -> History {
  born_on = day_at(samples[0].calved - samples[0].age_days)
  History {
    cow: Cow {
      id,
      tag: "C{id}",
      name: none,
      born_on,
      dam_id: none,
      sire: none,
      left_on: none,
      do_not_breed_since: none,
    },
    lactations: List.filled_by(samples.size, i => {
      sample = samples[i]
      Lactation {
        id: 10 * id + i,
        calved_on: sample.day(1),
        last_milked_on: sample.last_day.map(day => sample.day(day)),
        milk: sample.curve(sample.tests),
        butterfat: sample.curve(sample.fat_tests),
        last_weighed_on: sample.tests.last().map(((day, _)) => sample.day(day)),
      }
    }),
  }
}
