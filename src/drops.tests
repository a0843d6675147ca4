import ./samples { Sample, day_at, herd_of, history_of }

// Cows 1, 2 and so on, with what each gave on days 30 and 60.
fn tested_twice(grams: [(Level, Level)]) -> List<History> {
  herd_of(grams.map(((first, second)) => Sample { tests: [(30, first), (60, second)] }))
}

fn tested_on(days: [Int]) -> Sample { Sample { tests: days.map(day => (day, Level(30_000))) } }

fn flagged(histories: [History]) -> List<Int> {
  find(histories, day_at(100)).flagged.map(drop => drop.cow_id)
}

// ## Her drop against the herd's

// Cow 1 missed the tests on days 60 and 75, and cows 2 to 4 calved after her test on day 30.
fn among_fresh_cows(her_grams: Level, fresh_tests: [(Int, Level)]) -> List<History> {
  fresh = Sample { calved: 50, tests: fresh_tests }
  herd_of([Sample { tests: [(30, 30_000), (90, her_grams)] }, fresh, fresh, fresh])
}

test "a drop has to pass the herd's by 15 points" {
  other: (Level, Level) = (30_000, 27_000)
  expect flagged(tested_twice([(20_000, 15_000), other, other])) == [1]
  expect flagged(tested_twice([(20_000, 15_020), other, other])).is_empty()
}

test "nobody is flagged when the whole herd drops" {
  expect flagged(tested_twice([(20_000, 10_000), (30_000, 16_000), (25_000, 14_000)])).is_empty()
}

test "a steady cow isn't flagged when the herd rises" {
  expect flagged(tested_twice([(30_000, 28_000), (20_000, 26_000), (20_000, 27_000)])).is_empty()
}

test "a drop of under 2 kg isn't flagged, and nor is a cow who gave nothing before" {
  steady: (Level, Level) = (20_000, 20_000)
  expect flagged(tested_twice([(4_000, 2_010), (4_000, 2_000), (0, 0), steady, steady])) == [2]
}

test "two sick cows don't hide each other, and the worse comes first" {
  steady: (Level, Level) = (20_000, 20_000)
  expect flagged(tested_twice([(20_000, 15_000), (20_000, 0), steady, steady])) == [2, 1]
}

test "a cow who missed a test is compared with the herd over the same months" {
  regular = Sample { tests: [(30, 30_000), (60, 24_000), (90, 21_000)] }
  missed = Sample { tests: [(30, 30_000), (90, 21_000)] }
  expect flagged(herd_of([missed, regular, regular])).is_empty()
}

test "a cow who missed the herd's peak isn't flagged on the day that the herd falls from it" {
  regular = Sample { tests: [(30, 20_000), (60, 30_000), (90, 20_000)] }
  missed = Sample { tests: [(30, 20_000), (90, 15_000)] }
  expect flagged(herd_of([missed, regular, regular])).is_empty()
}

test "cows who calved since her last test count in the herd's drop" {
  var histories = among_fresh_cows(21_000, [(10, 30_000), (40, 21_000)])
  for id in [5, 6] {
    histories.push(history_of(id, [Sample { tests: [(30, 20_000), (90, 20_000)] }]))
  }

  // Three of the five others fell as far as she did.
  expect flagged(histories).is_empty()
}

test "a cow can be flagged against fresh cows alone, whose first test stands for the days before" {
  histories = among_fresh_cows(15_000, [(10, 30_000), (25, 28_000), (40, 27_000)])
  expect find(histories, day_at(100)).flagged.map(drop => (drop.cow_id, drop.herd_drop_percent))
    == [(1, 10.0)]
}

// ## How long a flag lasts

// The day in milk of each flag, where two other cows give a steady 30 kg on the herd's days.
fn flag_days(tests: List<(Int, Level)>, herd_days: [Int]) -> List<Int> {
  steady = Sample { tests: herd_days.map(day => (day, Level(30_000))) }
  histories = herd_of([Sample { tests }, steady, steady])
  find(histories, day_at(200)).flagged.map(drop => time.days_between(day_at(-1), drop.tested_on))
}

type Wait = Int where 1 <= it <= 9
type StillLow = Int where 0 <= it <= 25_000

// Cow 1 is weighed again after some days, and perhaps the others are too.
data Reweighing { wait: Wait, hers: StillLow, theirs: Level? }

test "she's flagged by her newest drop, or by an older one if she only recovered from the newest" {
  twice: List<(Int, Level)> = [(30, 30_000), (60, 20_000), (62, 10_000)]
  expect flag_days(twice, [30, 60, 62]) == [62]
  expect flag_days(twice + [(63, 19_000)], [30, 60, 62]) == [60]
}

test "a drop doesn't come back once she has recovered, by either limit" {
  expect flag_days([(30, 30_000), (60, 15_000), (61, 26_000), (62, 15_000)], [30, 60]).is_empty()
  expect flag_days([(30, 6_000), (60, 3_000), (61, 4_000)], [30, 60]) == [60]
  expect flag_days([(30, 6_000), (60, 3_000), (61, 4_010)], [30, 60]).is_empty()
}

test "after 14 days a drop is ended by any test that can be judged, and by no other" {
  low: List<(Int, Level)> = [(30, 30_000), (60, 15_000), (90, 15_000), (120, 15_000)]
  expect flag_days(low, [30, 60]) == [60]
  expect flag_days(low, [30, 60, each(90, 120)]).is_empty()
}

test "weighing a sick cow again never clears her flag, until a herd test over 14 days later" (
  again: List<Reweighing>,
) {
  var hers = Sample { tests: [(30, 30_000), (60, 15_000)] }
  var theirs = Sample { tests: [(30, 30_000), (60, 29_000)] }
  var day = 60
  for next in again {
    day += next.wait
    hers.tests.push((day, next.hers))
    if next.theirs is some(grams) and day <= 74 { theirs.tests.push((day, grams)) }
    expect flagged(herd_of([hers, theirs, theirs])).has(1)
  }
}

test "a dry cow isn't listed, and a new lactation isn't compared with the last" {
  var histories = tested_twice([(20_000, 20_000); 3])
  histories.push(history_of(4, [Sample { tests: [(30, 20_000), (60, 5_000)], last_day: 100 }]))
  histories.push(history_of(5, [
    Sample { tests: [(30, 20_000)], last_day: 31 },
    Sample { calved: 55, tests: [(5, 5_000)] },
  ]))
  expect flagged(histories).is_empty()
  expect find(histories, day_at(100)).unchecked.map(cow => cow.reason) == [:too_few_tests]
  expect find(histories, day_at(99)).flagged.map(drop => drop.cow_id) == [4]
}

// ## Weights between herd test days

// The days in milk of the first cow's flag and its previous test. Four others give a steady 30 kg
// on days 30, 60 and 90, and two of them on `also` too, with a fifth cow who's never weighed.
fn flag_between(tests: List<(Int, Level)>, also: List<Int>) -> (Int, Int)? {
  (regular, often) = (tested_on([30, 60, 90]), tested_on(([30, 60, 90] + also).sorted()))
  histories = herd_of([Sample { tests }, regular, regular, often, often, tested_on([])])
  drop = try find(histories, day_at(200)).flagged.first()
  (
    time.days_between(day_at(-1), drop.previous_tested_on),
    time.days_between(day_at(-1), drop.tested_on),
  )
}

type DayBetween = Int where 31 <= it <= 59
type UsualKg = Int where 0 <= it <= 40

// What a cow gave at the herd's tests on days 30 and 60, and on any days between.
data Milker { first: UsualKg, second: UsualKg, between: Map<DayBetween, UsualKg> }

fn Milker.sample(self, is_weighed_between: Bool) -> Sample {
  between = if is_weighed_between { @between.map((day, kg) => (Int(day), kg)) } else { [] }
  tests = [(30, @first)] + between.sorted() + [(60, @second)]
  Sample { tests: tests.map(((day, kg)) => (day, Level(1000 * kg))) }
}

test flag_between {
  [(30, 30_000), (59, 15_000), (90, 15_000)], []                 => (30, 90)  // She missed day 60.
  [(60, 30_000), (69, 15_000), (70, 15_000)], [70]               => (60, 70)  // It's not the herd's day.
  [(30, 30_000), (59, 15_000), (60, 15_000), (90, 15_000)], []   => none
  [(31, 30_000), (59, 15_000), (60, 15_000)], []                 => none

  // Each drop ends by its own earlier test.
  [(30, 30_000), (59, 20_000), (60, 14_000), (61, 15_000)], []   => (59, 60)
  [(30, 30_000), (59, 20_000), (60, 14_000), (61, 19_000)], []   => (30, 60)
  [(30, 30_000), (59, 20_000), (60, 14_000), (61, 26_000)], []   => none
  [(30, 30_000), (59, 15_000), (60, 15_000), (74, 15_000)], [74] => (30, 60)
  [(30, 30_000), (59, 15_000), (60, 15_000), (75, 15_000)], [75] => none
}

test "weighing a cow between herd test days never hides her drop from one to the next" (
  hers: Milker,
  others: [Milker; 5],
) {
  is_flagged = [false, true].map(is_weighed_between => {
    // Two of the others are weighed between too, which is never more than half of the herd.
    samples = List.filled_by(5, i => others[i].sample(is_weighed_between: i < 2))
    flagged(herd_of([hers.sample(is_weighed_between)] + samples)).has(1)
  })

  if is_flagged[0] { expect is_flagged[1] }
}

// ## Unchecked cows

fn first_cows_reasons(histories: [History]) -> List<NoCheck> {
  find(histories, day_at(100)).unchecked.filter(row => row.cow_id == 1).map(row => row.reason)
}

test "a cow whose first test is on that day has no drop to count" {
  report = find(among_fresh_cows(15_000, [(40, 27_000)]), day_at(100))
  expect report.unchecked[0] == Unchecked { cow_id: 1, tag: "C1", reason: :too_few_herdmates }
}

test "a cow who was weighed on a day of her own isn't judged" {
  var histories = tested_twice([(20_000, 20_000); 3])
  histories.push(history_of(4, [Sample { tests: [(30, 20_000), (61, 5_000)] }]))
  report = find(histories, day_at(100))
  expect report.flagged.is_empty()
  expect report.unchecked == [Unchecked { cow_id: 4, tag: "C4", reason: :too_few_herdmates }]
}

test "a cow who missed the herd's test is listed until either of her milkings is weighed" {
  regular = tested_on([30, 60, 90])
  var histories = herd_of([tested_on([30, 60]), regular, tested_on([30, 60, 90, 95])])
  expect first_cows_reasons(histories) == [:missed_test]

  histories[0].lactations[0].last_weighed_on = day_at(88)  // This is day 89.
  expect first_cows_reasons(histories) == [:half_weighed, :missed_test]
  histories[0].lactations[0].last_weighed_on = day_at(each(89, 90))
  expect first_cows_reasons(histories) == [:half_weighed]
}

test "a cow who missed the herd's test keeps her flag and her other reasons" {
  regular = tested_on([30, 60, 90])
  sick = herd_of([Sample { tests: [(30, 30_000), (60, 15_000), (61, 14_000)] }, regular, regular])
  expect flagged(sick) == [1]
  expect first_cows_reasons(sick) == [:too_few_herdmates, :missed_test]
  expect first_cows_reasons(herd_of([tested_on([30]), regular, regular]))
    == [:too_few_tests, :missed_test]
  expect first_cows_reasons(herd_of([tested_on([]), regular, regular])) == [:too_few_tests]
}

test "a herd test day goes by the cows who were in milk on that day, and not today" {
  (absent, regular) = (tested_on([30, 60]), Sample { ..tested_on([30, 60, 90]), last_day: 90 })
  (fourth, is_missed) = each(
    (Sample { last_day: 89 }, true),
    (Sample { last_day: 90 }, false),
    (Sample { calved: 89, tests: [] }, false),
    (Sample { calved: 90, tests: [] }, true),
  )
  expect first_cows_reasons(herd_of([absent, regular, regular, fourth])).has(:missed_test)
    == is_missed
}
