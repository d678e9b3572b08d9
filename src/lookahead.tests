import ./samples { closed_ramp, obstacles, random_game_with_waiting }

// No game has more turns than this.
const to_the_sailing = 20

// Plain minimax on the real game, with no pruning, bitboards or undoing.
fn solved(game: Game, turns: Int) -> Int {
  lead = game.fares(game.mover) - game.fares(game.mover.rival())
  if game.has_sailed() {
    return lead * dollar + if game.winner() == game.mover { sure_win } else { -sure_win }
  }

  if turns == 0 {
    return lead * dollar + guess(game, game.mover) - guess(game, game.mover.rival())
  }

  placements = game.placements()
  var scores = placements.map(placement => solved_after(game, placement, turns))
  if placements.is_empty() or game.mover is :you {
    var next = copy game
    next.pass()
    scores.push(-solved(next, turns - 1))
  }

  scores.max() else panic("a pass is always possible")
}

fn solved_after(game: Game, placement: Placement, turns: Int) -> Int {
  var next = copy game
  next.park(placement.kind, placement.space)
  -solved(next, turns - 1)
}

// This is the search's own guess, since its weights are a matter of tuning. It has its own test.
fn guess(game: Game, hand: Deckhand) -> Int {
  queue = Queue { lines: [copy game.line(:you), copy game.line(:computer)] }
  queue.prospects(hand, queue.spaces_by_kind(Outlook(game.deck.parked)))
}

fn expect_score(game: Game, placement: Placement, turns: Int, exact: Int) {
  expect score(game, placement, turns, below_any_score) == exact
  expect score(game, placement, turns, exact - 1) == exact
  expect score(game, placement, turns, exact) <= exact
}

test "near the end, the search agrees with plain minimax on the real game" {
  game = random_game_with_waiting(4, each(0..24))
  for placement in game.placements() {
    expect_score(game, placement, 4, solved_after(game, placement, to_the_sailing))
  }
}

test "with longer lines, the search agrees with plain minimax that stops as soon" {
  (waiting, turns) = each((18, 1), (14, 2), (11, 3))
  game = random_game_with_waiting(waiting, each(0..12))
  placements = game.placements()
  for placement in placements.first_items(1) + placements.last_items(1) {
    expect_score(game, placement, turns, solved_after(game, placement, turns))
  }
}

// A pass changes the score only when a few turns are left, and parking would spoil a space.
test "the search expects that you may pass at will, and that the computer may not" {
  game = random_game_with_waiting(6, each(0..24))
  for placement in game.placements().first_items(3) {
    expect_score(game, placement, 4, solved_after(game, placement, 4))
  }
}

// The guess for this line of yours, on a deck with these vehicles.
fn guess_with(list: Str, line: [Kind]) -> Int {
  queue = Queue { lines: [copy line, []] }
  queue.prospects(:you, queue.spaces_by_kind(Outlook(obstacles(list))))
}

test "the guess likes a big fare, the front of the line and open lanes, and not a stranded vehicle" {
  expect guess_with("", [:trailer]) > guess_with("", [:bus])
  expect guess_with("", [:trailer, :car]) > guess_with("", [:car, :trailer])
  expect guess_with("", [:trailer]) > guess_with("car D1", [:trailer]) > 0

  expect guess_with(closed_ramp, [:car, :trailer]) == guess_with(closed_ramp, [:car]) > 0
}
