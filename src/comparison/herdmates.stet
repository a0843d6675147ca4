// Finds a lactation's herdmates: the other cows of a similar age and stage of milking.
part of comparison

// Five years, after which age makes little difference to yield.
const mature_age_days = 1826

// Cows that calved further apart than this didn't share the same feed and weather.
const max_days_between_calvings = 365

// A first test stands for all the days before it, so two cows' have to be from a similar stage.
// This leaves room for a herd that's tested every six weeks.
const max_days_between_first_tests = 45

// A few months matter more to a heifer than to a grown cow, so the older may be a quarter older.
fn is_similar_age(a_days: Int, b_days: Int) -> Bool {
  (a, b) = (min(a_days, mature_age_days), min(b_days, mature_age_days))
  4 * max(a, b) <= 5 * min(a, b)
}

// Every limit for a herdmate but the one on her days.
fn began_alike(hers: Performance, theirs: Performance) -> Bool {
  claim result == rule.began_alike(hers, theirs)

  (hers.calved_day - theirs.calved_day).abs() <= max_days_between_calvings
    and is_similar_age(hers.age_days, theirs.age_days)
    and (hers.days_to_milk_test - theirs.days_to_milk_test).abs() <= max_days_between_first_tests
    and (hers.days_to_fat_test - theirs.days_to_fat_test).abs() <= max_days_between_first_tests
}

// `days` is how many of her days are compared.
fn can_be_herdmate(hers: Performance, days: Int, theirs: Performance) -> Bool {
  claim result == rule.can_be_herdmate(hers, days, theirs)

  began_alike(hers, theirs) and 10 * theirs.days() >= 9 * days
}

fn find_closest(hers: Performance, days: Int, others: [Performance]) -> Int? {
  claim (result is none) == (rule.closest_match(hers, days, others) is none)
  claim if result is some(found) { others.get(found) == rule.closest_match(hers, days, others) }

  var closest: Int? = none, closest_gap = max_days_between_calvings + 1
  for at, theirs in others {
    spec best = rule.closest_match(hers, days, others[..at])

    invariant (closest is none) == (best is none)
    invariant if closest is some(found) {
      0 <= found < at
        and others[found] == best
        and closest_gap == rule.days_apart(hers, others[found])
    } else {
      closest_gap == max_days_between_calvings + 1
    }

    // The gap is tested first, since it rules out most of a cow's lactations.
    gap = (hers.calved_day - theirs.calved_day).abs()
    if gap < closest_gap and can_be_herdmate(hers, days, theirs) {
      closest = at
      closest_gap = gap
    }
  }

  closest
}

pub data Herdmate { cow_id: Int, lactation_id: Int, days: Int, grams_per_day: Size }

data Match { cow_id: Int, theirs: read Performance }

fn Match.as_herdmate(self, her_days: Int) -> Herdmate {
  days = min(her_days, @theirs.days())
  Herdmate {
    cow_id: @cow_id,
    lactation_id: @theirs.lactation_id,
    days,
    grams_per_day: @theirs.grams_per_day(days),
  }
}

// A herdmate counts once, by the comparable lactation that began closest to hers.
fn Match.of(other: Career, hers: Performance, days: Int) -> Match? {
  require days >= min_days
  claim (result is none) == (rule.fair_match(other, hers, days) is none)
  claim if result is some(found) {
    found.as_herdmate(days) == rule.fair_match(other, hers, days)
  }

  claim (result is not none)
    == other.performances.any(theirs => rule.can_be_herdmate(hers, days, theirs))
  claim if result is some(found) {
    rule.is_fair_match(found.as_herdmate(days), other, hers, days)
  }

  at = try find_closest(hers, days, other.performances)
  Match { cow_id: other.cow.id, theirs: other.performances[at] }
}

// Her herdmates among all the other cows, for so many days of one of her lactations.
pub fn herdmates(cow_id: Int, hers: Performance, days: Int, careers: [Career]) -> List<Herdmate> {
  require days >= min_days
  claim result == rule.group_over(days, hers, rule.allowed(cow_id, [], careers))

  // It never includes herself, not even by another of her lactations.
  claim every mate in result { mate.cow_id != cow_id }
  claim every mate in result {
    any other in careers { rule.is_fair_match(mate, other, hers, days) }
  }

  // Every other cow who's comparable is counted.
  claim result.size == careers.count(other => {
    other.cow.id != cow_id
      and other.performances.any(theirs => rule.can_be_herdmate(hers, days, theirs))
  })

  var matches = List<Match>()
  for at, other in careers {
    // The matches so far stand for her herdmates among the cows so far.
    invariant matches.map(it => it.as_herdmate(days))
      == rule.group_over(days, hers, rule.allowed(cow_id, [], careers[..at]))

    if other.cow.id != cow_id and Match.of(other, hers, days) is some(found) { matches.push(found) }
  }

  // Reading a herdmate's total usually misses the cache. In a pass of their own, those reads
  // overlap.
  matches.map(it => it.as_herdmate(days))
}

// Her herdmates for each of her lactations. Finding them is nearly all of the work of a score, so
// they can be kept for several scores that leave out different kin.
pub fn herdmate_groups(career: Career, careers: [Career]) -> List<List<Herdmate>> {
  claim rule.are_groups_of(result, career, careers)

  career.performances.map(hers => herdmates(career.cow.id, hers, hers.days(), careers))
}
