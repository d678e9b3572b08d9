import ./ferry { Deckhand, Kind }
import ./game { Placement, deal }
import ./samples { at }

// Your side is played by the computer too.
fn play_out(seed: u64, first: Deckhand, yours: Level, computers: Level) -> Game {
  var game = deal(seed, first)
  while not game.has_sailed() {
    match choose(game, if game.mover is :you { yours } else { computers }) {
      :park(placement) => game.park(placement.kind, placement.space)
      :pass => game.pass()
    }
  }

  game
}

fn strands_trailer(game: Game, placement: Placement) -> Bool {
  var next = copy game
  next.park(placement.kind, placement.space)
  next.deck.spaces(:trailer).is_empty()
}

test "it finds one of the few spaces that strand your trailer" {
  var game = Game([:trailer, :van, :van, :trailer], [:trailer, :van, :van, :car], :you)
  game.park(:trailer, at("C1"))
  game.park(:trailer, at("D5"))
  for space in ["D10", "C10", "B10"] { game.park(:van, at(space)) }

  placements = game.placements()
  expect 0 < placements.count(placement => strands_trailer(game, placement)) < placements.size / 2

  :park(chosen) = choose(game, each(Level.all)) else panic("it passed")
  expect strands_trailer(game, chosen)
}

test "it passes only when none of its front three has a space" {
  loaded: List<Kind> = [:trailer, :van, :van]
  has_car_in_front = each(true, false)
  waiting: List<Kind> = if has_car_in_front { [:bus, :van, :car] } else { [:bus, :van, :bus, :car] }
  var game = Game(loaded, loaded + waiting, :computer)
  game.park(:trailer, at("C1"))
  game.park(:trailer, at("D5"))
  for space in ["D10", "C10", "B10", "E10"] { game.park(:van, at(space)) }

  expect (choose(game, each(Level.all)) is :park(_)) == has_car_in_front
}

test "looking further ahead wins most games" {
  var wins = 0
  for seed in 0..10 {
    game = play_out(u64(seed), Deckhand.all[seed % 2], yours: :easy, computers: :normal)
    if game.winner() == :computer { wins += 1 }
  }

  expect wins >= 7
}
