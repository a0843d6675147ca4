// A lactation: which days it covers, and what the cow is credited with on them.
import json { Json }
import time { Date }
import ./curve { Curve }
import ./units { nearest }

pub type Measure = milk | fat
pub Measure is Json

// Butterfat is read in hundredths of a percent.
const fat_scale = 10_000

pub data Lactation {
  id: Int,
  calved_on: Date,
  last_milked_on: Date? = none,  // This is none while she's still being milked.
  milk: Curve = Curve {},        // The test days on which both milkings were weighed.
  butterfat: Curve = Curve {},
  last_weighed_on: Date? = none,  // The last day on which either milking was weighed.
}

// Whether she was milked on this day. The claims here are stated in these terms.
pub spec fn Lactation.covers(self, day: Int) -> Bool {
  time.epoch_day(@calved_on) <= day
    and not (@last_milked_on is some(last) and time.epoch_day(last) < day)
}

pub fn Lactation.is_in_milk(self, day: Date) -> Bool {
  claim result == @covers(time.epoch_day(day))

  @calved_on <= day <= (@last_milked_on else day)
}

// The day that she calved is day 1, and the count stops with the last day that she was milked.
pub fn Lactation.days_in_milk(self, as_of: Date) -> Size {
  claim every day: Int {
    (@covers(day) and day <= time.epoch_day(as_of))
      == (0 <= day - time.epoch_day(@calved_on) < result)
  }

  since_calving = time.days_between(@calved_on, as_of)
  until_stop = time.days_between(@calved_on, @last_milked_on else as_of)
  max(min(since_calving, until_stop) + 1, 0)
}

// Without a test, her yield is unknown, which isn't the same as nothing.
pub fn Lactation.is_tested(self, measure: Measure) -> Bool {
  claim result == (@milk.readings.size > 0 and (measure is :milk or @butterfat.readings.size > 0))

  match measure {
    :milk => not @milk.is_empty()
    :fat => not @milk.is_empty() and not @butterfat.is_empty()
  }
}

// Whether her latest weights are waiting for the day's other milking.
pub fn Lactation.is_half_weighed(self) -> Bool {
  claim if @last_weighed_on is some(day)
      and @milk.readings.all(whole => whole.day < time.epoch_day(day)) {
    result
  }

  @last_weighed_on is some(day) and @milk.readings.last()?.day != day.day_number()
}

// A day's milk comes from the line between her tests, and its fat is that at the day's butterfat.
pub spec fn Lactation.yield_on(self, measure: Measure, day: Int) -> Int {
  if not @is_tested(measure) { return 0 }
  match measure {
    :milk => @milk.level_on(day)
    :fat => nearest(@milk.level_on(day) * @butterfat.level_on(day), 10_000)
  }
}

fn Lactation.estimate(self, measure: Measure, day: Int) -> Size {
  require @is_tested(measure)

  grams = @milk.level_on(day)
  match measure {
    :milk => grams
    :fat => (grams * @butterfat.level_on(day) + fat_scale / 2) / fat_scale
  }
}

pub data Credit { day: Int, grams: Size }

// What she's credited with for each day in milk. Every total and comparison is a sum of these.
pub fn Lactation.credits(self, measure: Measure, as_of: Date) -> List<Credit> {
  require @is_tested(measure)

  // Nothing is credited before she calved, after milking stopped, or for a day still to come.
  claim every credit in result { @covers(credit.day) and credit.day <= time.epoch_day(as_of) }

  // No day in milk is left out or credited twice.
  claim result.size == @days_in_milk(as_of)
  claim every i, credit in result { credit.day == time.epoch_day(@calved_on) + i }

  claim every credit in result { credit.grams == @yield_on(measure, credit.day) }

  // A test day is credited with what was weighed, and no day with more or less than any test.
  claim if measure is :milk {
    every credit in result {
      (every weighed in @milk.readings {
        if weighed.day == credit.day { credit.grams == weighed.level }
      })
        and (any weighed in @milk.readings { credit.grams <= weighed.level })
        and (any weighed in @milk.readings { credit.grams >= weighed.level })
    }
  }

  first_day = @calved_on.day_number()
  List.filled_by(@days_in_milk(as_of), i => {
    Credit { day: first_day + i, grams: @estimate(measure, first_day + i) }
  })
}

pub fn Lactation.total_grams(self, measure: Measure, as_of: Date) -> Int? {
  claim (result is not none) == @is_tested(measure)
  claim if result is some(total) {
    total == @credits(measure, as_of).sum(credit => credit.grams)
  }

  if not @is_tested(measure) { return none }
  @credits(measure, as_of).sum(credit => credit.grams)
}
