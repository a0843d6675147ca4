import ./daughters
import ./herd { History }
import ./lactation { Measure }
import ./ranking
import ./samples { Choice, LastTest, Relative, Relatives, Sample, day_at, herd_of, related_herd }

fn cards_of(histories: [History], by: Measure) -> List<Scorecard> {
  scorecards(comparison.careers_of(histories, by), histories.map(history => history.cow))
}

test "a cow is scored against all of her herdmates, without her daughters, and without her sisters" {
  var histories = herd_of([30, 50, 10, 20, 20].map(kg => Sample { tests: [(60, 1000 * kg)] }))
  histories[0].cow.sire = "Duke"
  histories[1].cow.dam_id = 1
  histories[2].cow.sire = "DUKE"
  cards = cards_of(histories, :milk)
  expect cards[0].lactations
    == [Scored { lactation_id: 10, days_compared: 60, percent_of_herdmates: 120.0 }]
  expect cards[0].as_dam == 180.0
  expect cards[0].as_sister == 100.0
  expect cards[3].as_sister is none
}

test "a granddam is scored for each granddaughter, without her daughters or that granddaughter" {
  var histories = herd_of([30, 50, 10, 40, 20, 0].map(kg => Sample { tests: [(60, 1000 * kg)] }))

  // Cow 2 is out of cow 1. Cows 3 and 4 and the heifer 6 are out of cow 2.
  histories[1].cow.dam_id = 1
  for at in [2, 3, 5] { histories[at].cow.dam_id = 2 }
  histories[5].lactations.clear()
  cards = cards_of(histories, :milk)
  expected: List<(Int, Percent?)> = [(3, 100.0), (4, 200.0), (6, 128.6)]
  expect cards[0].as_granddam == Map.of_pairs(expected)
  expect cards[0].as_dam == 128.6
  expect cards[1].as_granddam.is_empty()
}

test "a scorecard has the scores of the other reports" (relatives: Relatives, by: Measure) {
  (histories, as_of) = (related_herd(relatives), day_at(1100))
  cards = Map.of(cards_of(histories, by), card => (card.cow_id, card))
  for row in ranking.rankings(histories, by, as_of).ranked {
    shown = row.standing.value
    expect cards[shown.cow_id].lactations.last() == Scored {
      lactation_id: shown.lactation_id,
      days_compared: shown.days_compared,
      percent_of_herdmates: shown.percent_of_herdmates,
    }
  }

  for parent in daughters.by_parent(histories, :dams, by, as_of).parents {
    if parent.dam is some(dam) { expect cards[dam.cow_id].as_dam == dam.percent_of_herdmates }
  }

  for parent in daughters.by_parent(histories, :sires, by, as_of).parents {
    for row in parent.daughters {
      expect cards[row.cow_id].as_sister == row.percent_of_herdmates
    }
  }
}

test "for a heifer, a granddam's score is her score as a dam" (
  dam: Relative,
  younger: Relatives,
  by: Measure,
) {
  heifer = Relative { dam: 4, sire: 0, yields: [], first_ends: none }
  cards = cards_of(related_herd([Relative { ..dam, dam: 1 }, heifer] + younger), by)
  expect cards[0].as_dam is not none and cards[0].as_granddam[5] == cards[0].as_dam
}

// A generated cow. They all calve together, and differ only in their kin and their latest test.
data Stage { last_test: LastTest, dam: Choice, is_by_duke: Bool }
type Stages = List<Stage> where it.size <= 7

fn Stage.sample(self) -> Sample {
  Sample { tests: [(30, 20_000), (@last_test, 20_000)], fat_tests: [(30, 400), (@last_test, 400)] }
}

fn herd_at(stages: [Stage]) -> List<History> {
  var histories = herd_of(stages.map(stage => stage.sample()))
  for at, stage in stages {
    edit cow = histories[at].cow
    cow.dam_id = if at > 0 and stage.dam > 0 { at - (stage.dam - 1) % at } else { none }
    cow.sire = if stage.is_by_duke { "Duke" } else { none }
  }

  histories
}

test "however far along she is, a cow has every score for which two other cows are allowed" (
  stages: Stages,
  by: Measure,
) {
  (histories, as_of) = (herd_at(stages), day_at(400))
  cows = histories.map(history => history.cow)
  compared = cows.filter(cow => stages[cow.id - 1].last_test >= 60)
  ranked = ranking.rankings(histories, by, as_of).ranked.map(row => row.standing.value.cow_id)
  for card in cards_of(histories, by) {
    others = compared.filter(cow => cow.id != card.cow_id)
    allowed = if others.size < compared.size { others } else { [] }
    expect ranked.has(card.cow_id) == (allowed.size >= 2)
    expect card.lactations.is_empty() == (allowed.size < 2)
    expect (card.as_sister is not none)
      == (card.sire_key is not none and allowed.count(cow => cow.sire is none) >= 2)

    for_dam = allowed.filter(cow => cow.dam_id != card.cow_id)
    expect (card.as_dam is not none) == (for_dam.size >= 2)
    for granddaughter, percent in card.as_granddam {
      expect (percent is not none) == (for_dam.count(cow => cow.id != granddaughter) >= 2)
    }
  }

  for side in daughters.Side.all {
    for parent in daughters.by_parent(histories, side, by, as_of).parents {
      family = parent.daughters + if parent.dam is some(dam) { [dam] } else { [] }
      outsiders = compared.count(cow => not family.any(row => row.cow_id == cow.id))
      for row in family {
        expect (row.percent_of_herdmates is not none)
          == (outsiders >= 2 and compared.any(cow => cow.id == row.cow_id))
      }
    }
  }
}
