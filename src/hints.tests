import ./ferry { Kind }
import ./game { Placement }
import ./samples { at }

// Whether parking your first vehicle at C1, on an empty deck, is a sure win.
fn opening_wins(yours: [Kind], computers: [Kind]) -> Bool {
  is_sure_win(Game(yours, computers, :you), :park(Placement { kind: yours[0], space: at("C1") }))
}

test "a sure win can sail on this turn, the computer's or your next, and no later" {
  expect opening_wins([:van], [])
  expect opening_wins([:van], [:car])
  expect opening_wins([:van, :car], [:car])
  expect not opening_wins([:trailer], [:car, :car])
}

test "a forced pass counts as a turn" {
  expect opening_wins([:car, :car], [])
  expect not opening_wins([:car, :car, :car], [])
}

test "level fares are a sure win only if you park last, and a draw is none" {
  expect opening_wins([:car, :car], [:van])
  expect not opening_wins([:car], [:car])
  expect not is_sure_win(Game([:car], [], :you), :pass)
}

test "a win isn't sure if one reply spoils it" {
  // You need your van aboard, and it has a space after some of the computer's replies.
  loaded: List<Kind> = [:trailer, :van]
  var game = Game(loaded + [:van, :van], loaded + [:van], :you)
  game.park(:trailer, at("C1"))
  game.park(:trailer, at("D5"))
  for space in ["D10", "C10"] { game.park(:van, at(space)) }

  move = Move.park(Placement { kind: :van, space: at("B10") })
  next = game.after(move)
  expect next.moves().any(reply => can_win_at_once(next.after(reply)))
  expect not is_sure_win(game, move)
}
