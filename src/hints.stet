// The move that a hint advises.
import ./computer
import ./game { Game, Move, Placement }

pub fn choose(game: Game) -> Move {
  proved require game.mover is :you and not game.is_stuck()

  claim terminates
  claim game.permits(result)

  // It's a pass exactly when that's your only sure win, and otherwise the normal level's placement.
  claim (result is :pass)
    == (is_sure_win(game, :pass) and every placement: Placement {
      if game.permits(:park(placement)) { not is_sure_win(game, :park(placement)) }
    })

  claim before computer.choose(seen, level) { identical(seen, game) and level is :normal }
  claim result is :pass or computer.choose returned result

  // The normal level looks three turns ahead, so it finds a placement that's a sure win by itself.
  if is_pass_the_only_sure_win(game) { :pass } else { computer.choose(game, :normal) }
}

// The pass goes first, since it seldom wins and trying every placement is slow.
fn is_pass_the_only_sure_win(game: Game) -> Bool {
  proved require game.mover is :you

  is_sure_win(game, :pass)
    and not game.placements().any(placement => is_sure_win(game, :park(placement)))
}

// Whether, after this move of yours, you can have the ferry sail with you as the winner by the end
// of your next turn, whatever the computer does.
fn is_sure_win(game: Game, move: Move) -> Bool {
  proved require game.permits(move)

  claim never panics
  claim terminates
  spec left = game.after(move)
  claim result
    == if left.is_over() {
      left.winner() == :you
    } else {
      every reply: Move {
        if left.permits(reply) { can_win_at_once(left.after(reply)) }
      }
    }

  next = game.after(move)
  if next.has_sailed() { return next.winner() == :you }
  next.moves().all(reply => can_win_at_once(next.after(reply)))
}

fn can_win_at_once(game: Game) -> Bool {
  claim never panics
  claim terminates
  claim result
    == if game.is_over() {
      game.winner() == :you
    } else {
      any move: Move { game.permits(move) and have_won(game.after(move)) }
    }

  if game.has_sailed() { return game.winner() == :you }
  game.moves().any(move => have_won(game.after(move)))
}

fn have_won(game: Game) -> Bool {
  claim never panics
  claim terminates
  claim result == (game.is_over() and game.winner() == :you)

  game.winner() == :you and game.has_sailed()
}
