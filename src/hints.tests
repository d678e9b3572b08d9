import ./ferry { Kind }
import ./samples { after_parking, at, random_game, two_ramp_lanes_open }

// Whether parking your first vehicle at C1, on an empty deck, is a sure win.
fn opening_wins(yours: [Kind], computers: [Kind]) -> Bool {
  is_sure_win(Game(yours, computers, :you), :park(Placement { kind: yours[0], space: at("C1") }))
}

test "a sure win can sail on this turn, the computer's or your next, and no later" {
  expect opening_wins([:van], [])
  expect opening_wins([:van], [:car])
  expect opening_wins([:van, :car], [:car])
  expect not opening_wins([:trailer], [:car, :car])
}

test "a forced pass counts as a turn" {
  expect opening_wins([:car, :car], [])
  expect not opening_wins([:car, :car, :car], [])
}

test "level fares are a sure win only if you park last, and a draw is none" {
  expect opening_wins([:car, :car], [:van])
  expect not opening_wins([:car], [:car])
  expect not is_sure_win(Game([:car], [], :you), :pass)
}

test "a win isn't sure if one reply spoils it" {
  // You need your van aboard, and it has a space after some of the computer's replies.
  game = after_parking(two_ramp_lanes_open, yours: [:van, :van], computers: [:van])
  move = Move.park(Placement { kind: :van, space: at("B10") })
  next = game.after(move)
  expect next.moves().any(reply => can_win_at_once(next.after(reply)))
  expect not is_sure_win(game, move)
}

test "if you have a sure win, the hint is a sure win" {
  set_time_limit(120s)

  var by_passing = 0, by_parking = 0, by_either = 0
  for seed in 0..200 {
    for game in random_game(seed).last_items(4) {
      if game.mover is :computer or game.placements().is_empty() { continue }

      wins = game.moves().filter(move => is_sure_win(game, move))
      if wins.is_empty() { continue }

      expect wins.has(choose(game))
      match (wins.has(:pass), wins.size) {
        (true, 1) => by_passing += 1
        (true, _) => by_either += 1
        (false, _) => by_parking += 1
      }
    }
  }

  expect by_passing > 0 and by_parking > 0 and by_either > 0
}
