// Finds the herd test days, on which more than half of the cows in milk had a test.
part of drops

fn had_test(hers: History, date: Date) -> Bool {
  claim result == rule.had_test(hers, time.epoch_day(date))

  hers.lactations.any(milked => milked.is_in_milk(date) and milked.milk.has(date.day_number()))
}

// This counts the cows who were in milk that day, even if they've since dried off or left.
fn is_herd_test_day(day: time.DayNumber, histories: [History]) -> Bool {
  claim result == rule.is_herd_test_day(day, histories)

  date = Date.from_day_number(day)
  milking = histories.count(hers => hers.lactations.any(milked => milked.is_in_milk(date)))

  // Counting by the date finds the same cows as the rule does by the day's number.
  prove time.epoch_day(date) == day
  prove milking == histories.count(hers => hers.lactations.any(milked => milked.covers(day)))
  prove histories.count(hers => had_test(hers, date))
    == histories.count(hers => rule.had_test(hers, day))
  2 * histories.count(hers => had_test(hers, date)) > milking
}

fn days_with_a_test(histories: [History]) -> Set<time.DayNumber> {
  claim every hers in histories {
    every milked in hers.lactations {
      every reading in milked.milk.readings { result.has(reading.day) }
    }
  }

  var days = Set<time.DayNumber>()
  for hers in histories {
    for milked in hers.lactations {
      for reading in milked.milk.readings { days.add(reading.day) }
    }
  }

  days
}

fn is_weighed_by(milked: Lactation, day: Int) -> Bool {
  claim result == rule.is_weighed_by(milked, day)

  (milked.milk.readings.first() is some(first) and first.day <= day)
    or (milked.last_weighed_on is some(last) and last.day_number() <= day)
}

// Trying a day takes a search of the herd, so this skips the days before any of these lactations
// was weighed.
fn herd_days_for(lactations: [Lactation], histories: [History]) -> Set<time.DayNumber> {
  claim every milked in lactations { rule.has_her_herd_days(result, milked, histories) }

  tested = days_with_a_test(histories).keys()

  // Some cow was tested on each herd test day, so no other days need to be tried.
  prove every day: Int {
    if rule.is_herd_test_day(day, histories) { histories.any(hers => rule.had_test(hers, day)) }
  }

  prove every day: Int {
    if rule.is_herd_test_day(day, histories) { tested.any(it => it == day) }
  }

  Set.of(
    tested.filter(
      day => lactations.any(milked => is_weighed_by(milked, day))
        and is_herd_test_day(day, histories)
    )
  )
}
