import ./samples { at, random_histories }

test "each turn is recorded with the game before it, and a refusal isn't" {
  var history = History(Setup { seed: 12, level: :normal, first: :you })
  history.pass()
  passed = history.game
  expect history.park(:van, at("C7")) fails game.Refusal.obstacle(:not_lashed)
  history.park(:van, at("C1"))

  expect history.turns == [
    Turn { before: deal(12, :you), move: :pass },
    Turn { before: passed, move: :park(Placement { kind: :van, space: at("C1") }) },
  ]
  expect history.game.fares(:computer) == 40
}

test "undoing goes back through each time that you were asked for a move, and no further" {
  stages = random_histories(each(0..20))
  var history = copy stages[stages.size - 1]
  for stage in reverse stages {
    if stage.game.mover is :computer or stage.game.moves() == [:pass] { continue }
    move = history.turns[stage.turns.size].move
    expect history.undo() == move
    expect history == stage
  }

  expect history.undo() is none
  expect history == stages[Int(history.setup.first is :computer)]
}

test "a swap at any turn trades the opening lines and the start, and another trades them back" {
  stages = random_histories(each(0..6), is_swapped: each(false, true))
  began = stages[0].game
  for stage in stages {
    var history = copy stage
    history.swap()
    expect history.game == Game(began.line(:computer), began.line(:you), began.mover.rival())
    expect history.setup.level == stage.setup.level
    expect history.undo() is none

    Placement { kind, space } = history.game.placements()[0]
    history.park(kind, space)
    history.swap()
    expect history == stages[0]
  }
}
