// The move that a hint advises.
import ./game { Game, Move }

// Whether, after this move of yours, you can have the ferry sail with you as the winner by the end
// of your next turn, whatever the computer does.
fn is_sure_win(game: Game, move: Move) -> Bool {
  proved require game.permits(move)

  claim never panics
  claim terminates
  spec left = game.after(move)
  claim result
    == if left.is_over() {
      left.winner() == :you
    } else {
      every reply: Move {
        if left.permits(reply) { can_win_at_once(left.after(reply)) }
      }
    }

  next = game.after(move)
  if next.has_sailed() { return next.winner() == :you }
  next.moves().all(reply => can_win_at_once(next.after(reply)))
}

fn can_win_at_once(game: Game) -> Bool {
  claim never panics
  claim terminates
  claim result
    == if game.is_over() {
      game.winner() == :you
    } else {
      any move: Move { game.permits(move) and have_won(game.after(move)) }
    }

  if game.has_sailed() { return game.winner() == :you }
  game.moves().any(move => have_won(game.after(move)))
}

fn have_won(game: Game) -> Bool {
  claim never panics
  claim terminates
  claim result == (game.is_over() and game.winner() == :you)

  game.winner() == :you and game.has_sailed()
}
