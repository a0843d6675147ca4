// Finds how far to cut the days of a cow who's too far along to have two herdmates.
part of comparison

// The days of her longest lactation that began like hers.
fn most_days_of(other: Career, hers: Performance) -> Int? {
  claim every days: Int {
    rule.has_days(other, days, hers) == (result is some(most) and days <= most)
  }

  claim if result is some(most) { most >= 60 }

  other.performances
    .filter_map(it => if began_alike(hers, it) { some(it.days()) } else { none })
    .max()
}

fn most_days_of_two(cow_id: Int, hers: Performance, kin: Kin, careers: [Career]) -> Int? {
  claim every days: Int {
    (rule.cows_with(days, hers, rule.allowed(cow_id, kin.ids, careers)) >= 2)
      == (result is some(most) and days <= most)
  }

  claim if result is some(most) { most >= 60 }

  var longest = List<Int>()
  for at, other in careers {
    invariant every most in longest { most >= 60 }
    invariant every days: Int {
      rule.cows_with(days, hers, rule.allowed(cow_id, kin.ids, careers[..at]))
        == longest.count(most => days <= most)
    }

    if other.cow.id == cow_id or kin.has(other.cow.id) { continue }
    if most_days_of(other, hers) is some(most) { longest.push(most) }
  }

  second_largest(longest)
}

fn second_largest(numbers: [Int]) -> Int? {
  claim every bound: Int {
    (numbers.count(it => bound <= it) >= 2) == (result is some(second) and bound <= second)
  }

  claim if result is some(second) { numbers.has(second) }

  numbers.sorted().get(numbers.size - 2)
}
