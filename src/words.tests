import ./routes
import ./samples { after_parking, at, closed_ramp, one_ramp_lane_open, random_game }
import ./steering

fn last_parked(game: Game) -> Text {
  parked(game.deck.parked.last() else panic("the deck is empty"))
}

test "the welcome and the help give each vehicle's numbers, and the commands" {
  text = each(welcome(), help())
  expect text.starts_with(goal) and text.ends_with(commands)
  expect text.contains("""
             squares  tonnes  fare
    car            2       1   $20
    van            3       2   $40
    bus            4       4   $70
    trailer        5       5  $100  can't reverse
    """)
}

test "a vehicle's spaces are counted" {
  expect choices(:bus, []) == "A bus has no space now."
  expect choices(:bus, [at("C1")]) == "A bus has 1 space. Its nose can go on a *."
}

test "the computer's turns are told with its own vehicles" {
  var game = Game([], [:bus, :van], :computer)
  game.park(:bus, at("C1"))
  expect last_parked(game) == "The computer parks a bus at C1 for $70: up lane C."
  expect passing(game) == "Your front 3 have no space, so you pass."

  game.pass()
  expect passing(game).ends_with(" A van is turned away.")
}

test "a stranded vehicle is named wherever it waits in the rival's line, and not in the mover's" {
  var game = after_parking(
    one_ramp_lane_open,
    yours: [:van, :bus],
    computers: [:car, :car, :car, :trailer],
    first: :computer,
  )
  before = game
  game.park(:van, at("E10"))
  expect stranded(before, game) == "That leaves no space for the computer's trailer."
}

test "a forced pass doesn't deny a space to a vehicle that's further back" {
  waiting: List<Kind> = [:bus, :bus, :trailer, :car]
  var game = after_parking(closed_ramp, yours: waiting, computers: waiting)
  expect not game.deck.spaces(:car).is_empty()

  expect passing(game) == "Your front 3 have no space, so you pass. A bus is turned away."
  game.pass()
  expect passing(game)
    == "The computer's front 3 have no space, so it passes. A bus is turned away."
}

test "directions name each lane change, and where each reverse ends" {
  expect directions([at("C14"), at("C13")]) == "up lane C"
  expect directions(["B12", "A11", "A12", "A13"].map(name => at(name)))
    == "up lane B, over to A11, back to A13"
  expect directions(["C5", "D4", "D5", "E4", "E3"].map(name => at(name)))
    == "up lane C, over to D4, back to D5, over to E4"
}

test "each refusal says what's wrong" {
  (obstacle, reason) = each(
    (Obstacle.overhangs, "it's 4 squares long, and the deck ends at row 14"),
    (Obstacle.taken(:van, at("C11")), "the van at C11 is in the way"),
    (Obstacle.tips(12), "the tilt would be +12, and the limit is 10"),
    (Obstacle.not_lashed, "it has to touch the bow or another vehicle"),
    (Obstacle.tips_on_the_way, "it would tip the deck on the way"),
    (Obstacle.sealed_off, "it can't steer there from the ramp"),
  )
  expect cannot_park(:bus, at("C12"), obstacle) == "The bus can't park at C12: {reason}."
}

// What you're told if this placement is refused.
fn told_of(game: Game, kind: Kind, space: Space) -> Text? {
  var deck = copy game.deck
  deck.park(kind, :you, space) catch obstacle { return cannot_park(kind, space, obstacle) }
  none
}

test "steering alone isn't blamed when the way is open but would tip the deck" {
  // The way to E1 is up lane F, where a car would take the tilt from +8 to +11.
  var game = Game([:bus, :van], [:van], :you)
  game.park(:bus, at("D1"))
  game.park(:van, at("E4"))
  expect told_of(game, :car, at("E1"))
    == "The car can't park at E1: it would tip the deck on the way."

  game.park(:van, at("C1"))  // This is a counterweight, and it opens no lane.
  expect told_of(game, :car, at("E1")) is none
}

// You park first, and the computer last.
fn after_one_each(yours: Kind, computers: Kind) -> Game {
  var game = Game([yours], [computers], :you)
  game.park(yours, at("C1"))
  game.park(computers, at("D1"))
  game
}

test "the sailing names the winner" {
  expect sailing(after_one_each(:bus, :van)) == """
    The ferry sails!
      You        $70  1 bus
      Computer   $40  1 van
    You win!
    """
  expect sailing(after_one_each(:van, :bus)).ends_with("\nThe computer wins.")
  expect sailing(Game([], [], :you)).ends_with("\nNobody loaded anything, so it's a draw.")

  var level = Game([:bus, :bus], [:bus, :bus], :computer)
  for space in ["C1", "D1", "B1", "E1"] { level.park(:bus, at(space)) }
  expect sailing(level).ends_with("$140  2 buses\nYou win with the last vehicle aboard!")
}

test "a game is told from the blocking van to the sailing" {
  var game = Game([:trailer, :van, :van, :bus, :trailer], [:trailer, :van, :van, :car], :you)
  expect passing(game) == "You pass. A trailer is turned away."

  game.park(:trailer, at("C1"))
  expect last_parked(game) == "You park a trailer at C1 for $100: up lane C."

  game = after_parking(one_ramp_lane_open, yours: [:bus, :trailer], computers: [:van, :car])
  before = game
  game.park(:van, at("E10"))
  expect stranded(before, game) == "That leaves no space for your bus or trailer."
  expect stranded(game, game) is none
  expect passing(game) == "Your front 3 have no space, so you pass. A bus is turned away."
  expect sailing(game).ends_with("The computer wins with the last vehicle aboard.")

  game.pass()
  game.park(:car, at("B13"))
  expect sailing(game) == """
    The ferry sails!
      You       $180  2 vans, 1 trailer
      Computer  $200  1 car, 2 vans, 1 trailer
    The computer wins.
    """
}

// The vehicles that a forced pass says have no space, as a player would read it.
fn said_to_be_stuck(sentence: Str, line: [Kind]) -> [Kind] {
  if sentence.contains("front 3") { line.first_items(3) } else { line }
}

test "a forced pass is never blamed on a vehicle that has a space" {
  var passes_with_a_space_behind = 0
  for seed in 0..60 {
    for game in random_game(seed).filter(position => position.placements().is_empty()) {
      line = game.line(game.mover)
      for kind in said_to_be_stuck(passing(game), line) { expect game.deck.spaces(kind).is_empty() }
      if line.any(kind => not game.deck.spaces(kind).is_empty()) { passes_with_a_space_behind += 1 }
    }
  }

  expect passes_with_a_space_behind > 0
}

// Each place that the vehicle could be steered to if it weighed nothing.
fn places_but_for_tilt(parked: [Parked], kind: Kind) -> List<Space> {
  var places = List
    .filled_by(4, at => Space { lane: at + 1, row: row_count })
    .filter(start => has_room(parked, kind, start.lane, start.row))
  var done = 0
  while done < places.size {
    Space { lane, row } = places[done]
    done += 1
    for side in [lane - 1, lane, lane + 1] {
      if has_room(parked, kind, lane, row - 1)
          and has_room(parked, kind, side, row)
          and has_room(parked, kind, side, row - 1) {
        places.push_unique(Space { lane: side, row: row - 1 })
      }
    }

    if kind.can_reverse and has_room(parked, kind, lane, row + 1) {
      places.push_unique(Space { lane, row: row + 1 })
    }
  }

  places
}

fn has_room(parked: [Parked], kind: Kind, lane: Int, row: Int) -> Bool {
  if not (0 <= lane < 6 and 0 <= row <= row_count) { return false }
  (row + kind.length <= row_count or 1 <= lane <= 4)
    and not parked.any(other => steering.overlaps(other, kind, lane, row))
}

// What's said of a space that has no drive, by a model that tries each reason in its turn.
fn reason_for_no_drive(parked: [Parked], kind: Kind, space: Space, open: [Space]) -> Str {
  if not has_room(parked, kind, space.lane, space.row) { return " is in the way." }
  if not steering.can_stand(parked, kind, space.lane, space.row) { return ", and the limit is 10." }
  if open.has(space) { return ": it would tip the deck on the way." }
  ": it can't steer there from the ramp."
}

test "a space with no drive is blamed on the tilt or the steering, whichever keeps you from it" {
  set_time_limit(120s)

  var reasons = Set<Text>()
  for seed in 0..12 {
    for game in random_game(seed) {
      parked = game.deck.parked
      for kind in Kind.all {
        drives = routes.find_drives(parked, kind)
        open = places_but_for_tilt(parked, kind)
        for lane in 0..6 {
          for row in 0..=row_count - kind.length {
            space = Space { lane, row }
            if drives.has(space) { continue }

            said = told_of(game, kind, space) else panic("it parked with no drive")
            reason = reason_for_no_drive(parked, kind, space, open)
            expect said.ends_with(reason)
            reasons.add(reason)
          }
        }
      }
    }
  }

  expect reasons.size == 4
}

test "the list of commands ends with undo, swap, save and moves" {
  expect commands.ends_with("""
    pass     turn away the first vehicle in your line
    undo     take back your last move
    swap     start again from the computer's side
    save x   save the game, to go on later with --load x
    moves, hint, help, quit
    """)
}
