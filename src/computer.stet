// The computer's choice of move. The lookahead only ranks the placements that the game allows.
import ./game { Game, Move }
import ./lookahead

// `turns` is how far ahead it looks, counting both deckhands' turns.
pub table Level | turns: Int {
  easy          | 1
  normal        | 3
  hard          | 6
}

pub fn choose(game: Game, level: Level) -> Move {
  claim terminates
  claim (result is :pass) == game.is_stuck()
  claim if result is :park(placement) { game.allows(placement.kind, placement.space) }
  claim before lookahead.score(seen, _, turns, _) { identical(seen, game) and turns == level.turns }

  // Of two that score the same it takes the first, which is the longer or the nearer the bow.
  placements =
    game.placements().sorted_by(placement => (-placement.kind.length, placement.space.row))
  var best = placements.first() else return :pass
  var best_score = lookahead.below_any_score
  for placement in placements {
    score = lookahead.score(game, placement, level.turns, best_score)
    if score > best_score { (best, best_score) = (placement, score) }
  }

  :park(best)
}
