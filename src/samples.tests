// Helpers that build records for the tests of the calculations.
import time { Date }
import ./curve { Curve, Level, Reading }
import ./herd { Cow, History }
import ./lactation { Lactation }

pub fn date(text: Str) -> Date { Date.parse(text) else panic("a test's date is valid") }

pub fn readings(points: [(Str, Level)]) -> Curve {
  Curve { readings: points.map(((day, level)) => Reading { day: date(day).day_number(), level }) }
}

// The day that's this many days into 2026.
pub fn day_at(offset: Int) -> Date {
  Date.from_day_number(date("2026-01-01").day_number() + offset)
}

// A lactation. `calved` is an offset for `day_at`, and the other days are her days in milk.
pub data Sample {
  calved: Int = 0,
  age_days: Int = 730,
  tests: List<(Int, Level)> = [(60, 20_000)],
  fat_tests: List<(Int, Level)> = [],
  last_day: Int? = none,
}

fn Sample.day(self, day_in_milk: Int) -> Date { day_at(@calved + day_in_milk - 1) }

fn Sample.curve(self, tests: [(Int, Level)]) -> Curve {
  Curve { readings: tests.map(((day, level)) => Reading { day: @day(day).day_number(), level }) }
}

// Cow 2's lactations have the ids 20, 21 and so on. The first one's age gives her date of birth.
pub fn history_of(id: Int, samples: [Sample]) -> History {
  born_on = day_at(samples[0].calved - samples[0].age_days)
  History {
    cow: Cow {
      id,
      tag: "C{id}",
      name: none,
      born_on,
      dam_id: none,
      sire: none,
      left_on: none,
      do_not_breed_since: none,
    },
    lactations: List.filled_by(samples.size, i => {
      sample = samples[i]
      Lactation {
        id: 10 * id + i,
        calved_on: sample.day(1),
        last_milked_on: sample.last_day.map(day => sample.day(day)),
        milk: sample.curve(sample.tests),
        butterfat: sample.curve(sample.fat_tests),
        last_weighed_on: sample.tests.last().map(((day, _)) => sample.day(day)),
      }
    }),
  }
}

// Cows 1, 2 and so on, with one lactation each.
pub fn herd_of(samples: [Sample]) -> List<History> {
  List.filled_by(samples.size, i => history_of(i + 1, [samples[i]]))
}

type PossibleKg = Int where 0 <= it <= 200
pub type LastTest = Int where 55 <= it <= 310
pub type Choice = Int where 0 <= it <= 7
type Yields = List<PossibleKg> where it.size <= 3

// A generated cow, with a day's yield for each year. Most are tested to day 300.
pub data Relative { dam: Choice, sire: Choice, yields: Yields, first_ends: LastTest? }
pub type Relatives = List<Relative> where it.size <= 8

// Cows 1 to 3 are always there, so that the others often have herdmates. Sires and dams are few, so
// many cows are related twice over.
pub fn related_herd(relatives: [Relative]) -> List<History> {
  founders =
    List.filled_by(3, i => Relative { dam: 0, sire: i, yields: [25 + i], first_ends: none })
  sires: List<Text?> = [none, "Duke", "Rex", "DUKE"]
  var histories = List<History>()
  for at, relative in founders + relatives {
    years = List.filled_by(relative.yields.size, year => {
      last_day = if year == 0 { relative.first_ends else 300 } else { 300 }
      kg = relative.yields[year]
      Sample {
        calved: 350 * year,
        age_days: 3000 - at,
        tests: [(30, 1000 * kg), (last_day, 900 * kg)],
        fat_tests: [(30, 300 + kg), (last_day, 400)],
        last_day,
      }
    })

    var history = history_of(at + 1, years + [Sample { age_days: 3000 - at }])
    history.lactations.truncate(years.size)  // The extra one gave a heifer her date of birth.
    history.cow.dam_id = if 1 <= relative.dam <= at { relative.dam } else { none }
    history.cow.sire = sires[relative.sire % sires.size]
    histories.push(history)
  }

  histories
}
