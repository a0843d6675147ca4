import ./lactation { Measure }
import ./ranking
import ./samples { Relatives, Sample, day_at, history_of, related_herd }

test "a cow is scored against all of her herdmates, without her daughters, and without her sisters" {
  var histories = List.filled_by(5, i => {
    history_of(i + 1, [Sample { tests: [(60, [30_000, 50_000, 10_000, 20_000, 20_000][i])] }])
  })

  histories[0].cow.sire = "Duke"
  histories[1].cow.dam_id = 1
  histories[2].cow.sire = "DUKE"
  cards = scorecards(comparison.careers(histories, :milk))
  expect cards[0].lactations
    == [Scored { lactation_id: 10, days_compared: 60, percent_of_herdmates: 120.0 }]
  expect cards[0].as_dam == 180.0
  expect cards[0].as_sister == 100.0
  expect cards[3].as_sister is none
}

test "a scorecard has the scores of the other reports" (relatives: Relatives, by: Measure) {
  (histories, as_of) = (related_herd(relatives), day_at(1100))
  cards = Map.of(scorecards(comparison.careers(histories, by)), card => (card.cow_id, card))
  for row in ranking.rankings(histories, by, as_of).ranked {
    shown = row.standing.value
    expect cards[shown.cow_id].lactations.last() == Scored {
      lactation_id: shown.lactation_id,
      days_compared: shown.days_compared,
      percent_of_herdmates: shown.percent_of_herdmates,
    }
  }

  for parent in daughters.comparisons(histories, :dams, by, as_of).parents {
    if parent.dam is some(dam) { expect cards[dam.cow_id].as_dam == dam.percent_of_herdmates }
  }

  for parent in daughters.comparisons(histories, :sires, by, as_of).parents {
    for row in parent.daughters {
      expect cards[row.cow_id].as_sister == row.percent_of_herdmates
    }
  }
}
