// Short ways for tests to write squares, decks and games.
import random
import ./computer { Level }
import ./ferry { Deckhand, Kind, Parked, Space, parse_space }
import ./game { Game }
import ./history { History, Setup }

pub fn at(name: Str) -> Space { parse_space(name) else panic("{name} isn't a square") }

// Reads a list such as "car A1, bus C2". It checks no rule, so it can set up any obstacle.
pub fn obstacles(list: Str) -> List<Parked> {
  list.split(',').filter(item => not item.is_blank()).map(item => {
    (word, some(square)) = item.trim().cut(' ') else panic("expected a vehicle and a square")
    kind = Kind.from_name(word) else panic("{word} isn't a vehicle")
    Parked { kind, owner: :you, space: at(square), drive: [] }
  })
}

// Vans close the ramp's four lanes one by one, in row 10. The trailers at the bow give the first
// van something to touch. Once all four are closed, only a car has a space, behind the vans.
pub const two_ramp_lanes_open = "trailer C1, trailer D5, van D10, van C10"
pub const one_ramp_lane_open = "{two_ramp_lanes_open}, van B10"
pub const closed_ramp = "{one_ramp_lane_open}, van E10"

// The deckhands have taken turns to park the listed vehicles, and these are still waiting.
pub fn after_parking(list: Str, yours: [Kind], computers: [Kind], first: Deckhand = :you) -> Game {
  loaded = obstacles(list)
  var lines: [List<Kind>; 2] = [[], []]
  for turn, vehicle in loaded { lines[(Int(first) + turn) % 2].push(vehicle.kind) }

  var game = Game(lines[0] + yours, lines[1] + computers, first)
  for vehicle in loaded { game.park(vehicle.kind, vehicle.space) }
  game
}

// Each position of a random game, from the deal to the last turn. Only forced passes are made.
pub fn random_game(seed: Size) -> List<Game> {
  stages = play_at_random(seed, is_swapped: false, passes_by_choice: false)
  stages[..stages.size - 1].map(stage => copy stage.game)
}

// That same game once only this many vehicles are waiting, or as it sails if that's sooner.
pub fn random_game_with_waiting(count: Int, seed: Size) -> Game {
  stages = play_at_random(seed, is_swapped: false, passes_by_choice: false)
  found = stages.find_where(
    stage => stage.game.line(:you).size + stage.game.line(:computer).size <= count
  )
  stages[found else (stages.size - 1)].game
}

// A random game's history at the deal and after each turn. You often pass by choice.
pub fn random_histories(seed: Size, is_swapped: Bool = false) -> List<History> {
  play_at_random(seed, is_swapped, passes_by_choice: true)
}

fn play_at_random(seed: Size, is_swapped: Bool, passes_by_choice: Bool) -> List<History> {
  var rng = random.new(seed)
  (level, first) = (Level.all[seed % 3], Deckhand.all[seed % 2])
  var history = History(Setup { seed: u64(seed), level, first, is_swapped })
  var stages: List<History> = [history]
  while not history.game.has_sailed() {
    wants_to_pass = passes_by_choice and history.game.mover is :you and rng.below(5) == 0
    if not wants_to_pass and rng.choice(history.game.placements()) is some(placement) {
      history.park(placement.kind, placement.space)
    } else {
      history.pass()
    }

    stages.push(history)
  }

  stages
}
