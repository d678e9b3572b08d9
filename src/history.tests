import ./deck { Obstacle }
import ./samples { at }

test "each turn is recorded with the game before it, and a refusal isn't" {
  var history = History(Setup { seed: 12, level: :normal, first: :you })
  history.pass()
  passed = history.game
  expect history.park(:van, at("C7")) fails Obstacle.not_lashed
  history.park(:van, at("C1"))

  expect history.turns == [
    Turn { before: deal(12, :you), move: :pass },
    Turn { before: passed, move: :park(Placement { kind: :van, space: at("C1") }) },
  ]
  expect history.game.fares(:computer) == 40
}
