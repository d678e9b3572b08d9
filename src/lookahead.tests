import random
import ./game { deal }

// Plain minimax on the real game, with no pruning, bitboards or undoing, played to the sailing.
fn solved(game: Game) -> Int {
  if game.has_sailed() {
    lead = game.fares(game.mover) - game.fares(game.mover.rival())
    return lead * dollar + if game.winner() == game.mover { sure_win } else { -sure_win }
  }

  placements = game.placements()
  var scores = placements.map(placement => solved_after(game, placement))
  if placements.is_empty() or game.mover is :you {
    var next = copy game
    next.pass()
    scores.push(-solved(next))
  }

  scores.max() else panic("a pass is always possible")
}

fn solved_after(game: Game, placement: Placement) -> Int {
  var next = copy game
  next.park(placement.kind, placement.space)
  -solved(next)
}

test "near the end, the search agrees with plain minimax on the real game" {
  seed = each(0..24)
  var rng = random.new(seed), game = deal(u64(seed), Deckhand.all[seed % 2])
  while game.line(:you).size + game.line(:computer).size > 4 {
    if rng.choice(game.placements()) is some(placement) {
      game.park(placement.kind, placement.space)
    } else {
      game.pass()
    }
  }

  for placement in game.placements() {
    exact = solved_after(game, placement)
    expect score(game, placement, 4, below_any_score) == exact
    expect score(game, placement, 4, exact - 1) == exact
    expect score(game, placement, 4, exact) <= exact
  }
}
