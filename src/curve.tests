fn curve_of(points: [(DayNumber, Level)]) -> Curve {
  Curve { readings: points.map(((day, level)) => Reading { day, level }) }
}

fn levels(line: Curve, days: Size) -> List<Int> { List.filled_by(days, day => line.level_on(day)) }

test "a curve is straight between its readings, and level outside them" {
  expect levels(curve_of([(2, 100), (4, 200), (7, 50)]), 10)
    == [100, 100, 100, 150, 200, 150, 100, 50, 50, 50]
}

test "one reading stands for every day" { expect levels(curve_of([(1, 70)]), 3) == [70, 70, 70] }

test "a day is rounded to the nearest, whether the line rises or falls" {
  expect levels(curve_of([(0, 0), (3, 10), (6, 0)]), 7) == [0, 3, 7, 10, 7, 3, 0]
}
