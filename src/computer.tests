import ./ferry { Deckhand, Kind }
import ./game { Placement, deal }
import ./samples { after_parking, closed_ramp, one_ramp_lane_open }

// Your side is played by the computer too.
fn play_out(seed: u64, first: Deckhand, yours: Level, computers: Level) -> Game {
  var game = deal(seed, first)
  while not game.has_sailed() {
    game = game.after(choose(game, if game.mover is :you { yours } else { computers }))
  }

  game
}

fn strands_trailer(game: Game, placement: Placement) -> Bool {
  game.after(:park(placement)).deck.spaces(:trailer).is_empty()
}

test "it finds one of the few spaces that strand your trailer" {
  game = after_parking(one_ramp_lane_open, yours: [:trailer], computers: [:van, :car])
  placements = game.placements()
  expect 0 < placements.count(placement => strands_trailer(game, placement)) < placements.size / 2

  :park(chosen) = choose(game, each(Level.all)) else panic("it passed")
  expect strands_trailer(game, chosen)
}

// Whether any way of playing gets your trailer aboard against this level. It tries them all.
fn can_board_trailer(game: Game, level: Level) -> Bool {
  if game.has_sailed() or not game.line(:you).has(:trailer) { return false }
  if game.mover is :computer {
    return can_board_trailer(game.after(choose(game, level)), level)
  }

  placements = game.placements()
  placements.any(placement => placement.kind is :trailer)
    or placements.any(placement => can_board_trailer(game.after(:park(placement)), level))
    or can_board_trailer(game.after(:pass), level)
}

test "normal and hard strand a trailer in two moves, whatever you do, and easy doesn't" {
  game = after_parking(
    "van E1, trailer D1, trailer A1, van C5, car F1, bus D7, van D11",
    yours: [:car, :van, :car, :trailer],
    computers: [:van, :bus],
  )
  expect not game.placements().any(placement => strands_trailer(game, placement))

  expect can_board_trailer(game, :easy)
  expect not can_board_trailer(game, :normal)
  expect not can_board_trailer(game, :hard)
}

test "only hard sees far enough to strand a trailer that's fifth in your line" {
  game = after_parking(
    "car D1, trailer D3, bus C3, car B6, car E6, van A6, van C7",
    yours: [:car, :car, :car, :car, :trailer],
    computers: [:bus, :car, :bus],
  )
  expect not game.placements().any(placement => strands_trailer(game, placement))

  expect can_board_trailer(game, :easy)
  expect can_board_trailer(game, :normal)
  expect not can_board_trailer(game, :hard)
}

fn rank(game: Game, placement: Placement, turns: Int) -> (Int, Int, Int) {
  score = lookahead.score(game, placement, turns, lookahead.below_any_score)
  (score, placement.kind.length, -placement.space.row)
}

test "the levels look 1, 3 and 6 turns ahead" {
  expect Level.all.map(level => level.turns) == [1, 3, 6]
}

test "it takes the best score, and of equals the longer vehicle, and then the nearer the bow" {
  level = each(Level.easy, Level.normal)
  var game = deal(u64(each(0..4)), :you)
  while choose(game, level) is :park(chosen) {
    ranks = game.placements().map(placement => rank(game, placement, level.turns))
    expect ranks.max() == rank(game, chosen, level.turns)
    game = game.after(:park(chosen))
  }
}

test "it passes only when none of its front three has a space" {
  has_car_in_front = each(true, false)
  waiting: List<Kind> = if has_car_in_front { [:bus, :van, :car] } else { [:bus, :van, :bus, :car] }
  game = after_parking(closed_ramp, yours: [], computers: waiting, first: :computer)
  expect (choose(game, each(Level.all)) is :park(_)) == has_car_in_front
}

test "looking further ahead wins most games" {
  var wins = 0
  for seed in 0..10 {
    game = play_out(u64(seed), Deckhand.all[seed % 2], yours: :easy, computers: :normal)
    if game.winner() == :computer { wins += 1 }
  }

  expect wins >= 7
}
