import ./samples { after_parking, at, closed_ramp }

test "a seed deals the same queue each time, and both lines get the whole fleet" (seed: u64) {
  game = deal(seed, :you)
  for hand in Deckhand.all {
    expect game.line(hand) == deal(seed, :computer).line(hand)
    expect game.line(hand).sorted_by(kind => kind.length) == fleet
  }
}

fn names(line: [Kind]) -> Text { line.map(kind => kind.name).join(" ") }

// Players note a seed to play it again, so a later version has to deal it the same way.
test "these seeds keep their queues" {
  expect names(deal(7, :you).line(:you)) == "car trailer car car van van trailer bus car bus"
  expect names(deal(7, :you).line(:computer)) == "trailer car car trailer car bus bus van van car"
  expect names(deal(u64.max_value(), :you).line(:you))
    == "car bus car car trailer car trailer van bus van"
}

test "seeds differ, and so do the two lines" {
  expect deal(1, :you).line(:you) != deal(2, :you).line(:you)
  expect deal(1, :you).line(:you) != deal(1, :you).line(:computer)
}

test "only the front three can be picked, and the rest move up" {
  var game = Game([:car, :van, :car, :bus], [:car], :you)
  expect game.park(:bus, at("C1")) fails Refusal.not_at_front(:bus)
  expect game.park(:car, at("C7")) fails Refusal.obstacle(:not_lashed)
  expect game.mover == :you

  game.park(:car, at("C1"))
  expect game.line(:you) == [:van, :car, :bus] and game.mover == :computer
}

test "a vehicle that's turned away earns nothing" {
  var game = Game([:trailer, :car], [:van, :bus], :you)
  game.pass()
  expect game.line(:you) == [:car] and game.fares(:you) == 0

  game.park(:van, at("C1"))
  game.park(:car, at("D1"))
  expect game.fares(:you) == 20 and game.fares(:computer) == 40
  expect not game.has_sailed()

  game.park(:bus, at("E1"))
  expect game.has_sailed() and game.winner() == :computer
}

test "a pass turns away only the mover's first vehicle, if there is one" {
  var game = Game([:van, :car, :bus, :car], [], :you)
  game.pass()
  expect game.line(:you) == [:car, :bus, :car] and game.mover == :computer

  game.pass()
  expect game.line(:you) == [:car, :bus, :car] and game.mover == :you
}

test "you may always pass, and the computer only when it can't park" {
  expect Game([:trailer], [], :you).moves().has(:pass)
  expect not Game([], [:trailer], :computer).moves().has(:pass)
  expect Game([:trailer], [], :computer).moves() == [:pass]
}

test "more fares win, whoever parked last" {
  first = each(Deckhand.all)
  var game = Game([:van, :car], [:van, :car], first)
  game.park(:van, at("C1"))
  game.park(:car, at("D1"))
  expect game.winner() == first
}

test "level fares go to the last vehicle aboard" {
  first = each(Deckhand.all)
  var game = Game([:car], [:car], first)
  expect game.winner() is none

  game.park(:car, at("C1"))
  expect game.winner() == first

  game.park(:car, at("D1"))
  expect game.winner() == first.rival()
}

test "the ferry sails on stranded vehicles, but waits for a car behind them" {
  expect after_parking(closed_ramp, yours: [:bus, :van, :trailer], computers: []).has_sailed()

  var game = after_parking(closed_ramp, yours: [:bus, :van, :trailer, :car], computers: [])
  expect not game.has_sailed() and game.placements().is_empty()

  game.pass()
  game.pass()
  expect game.placements().map(placement => placement.space.name()) == ["B13", "C13", "D13", "E13"]
}
