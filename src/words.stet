// The prompts and messages of a game. The picture is in picture.stet. What's said of a bad option,
// name or file is beside the code that checks it.
import unicode
import ./deck { Obstacle }
import ./ferry { Deckhand, Kind, Parked, Space, lane_name, max_tilt, row_count }
import ./game { Game, Move, Refusal, front_size }
import ./history { Setup }
import ./picture { signed }

pub const your_move_prompt = "Your move?"
pub const sailed_prompt = "Undo, swap, save or quit?"
pub const has_sailed = "The ferry has sailed."
pub const leaving = "You leave the dock before the ferry sails."
pub const nothing_to_undo = "There's nothing to take back."
pub const swapped = "You swap sides and start again."

const commands = """
  bus C1   park your bus with its nose at C1
  bus      show where your bus can park
  pass     turn away the first vehicle in your line
  undo     take back your last move
  swap     start again from the computer's side
  save x   save the game, to go on later with --load x
  moves, hint, help, quit
  """

fn vehicle_table() -> Text {
  var rows: List<List<Text>> = [["", "squares", "tonnes", "fare"]]
  for kind in Kind.all {
    note = if kind.can_reverse { "" } else { "can't reverse" }
    rows.push([kind.name, "{kind.length}", "{kind.tonnes}", "${kind.fare}", note])
  }

  unicode.format_table(rows, [:left, :right, :right, :right]).trim_end()
}

const goal = """
  Take turns parking one of the front {front_size} vehicles in your line. It has to drive
  there from the ramp, end up touching the bow or another vehicle, and keep the
  tilt within {max_tilt} either way. Whoever has more fares aboard at sailing wins.
  """

const details = """
  Vehicles point at the bow, and come aboard in lanes B to E. They move a row at
  a time: forward, back, or forward into the next lane. A lane change needs both
  lanes clear for the vehicle's length and one row more.

  Each vehicle tilts the deck by its tonnes times the number under its lane. The
  limit holds during the drive too. Touching by a corner doesn't count.

  If none of your front {front_size} has a space, you pass. The ferry sails when nothing in
  either line has a space. Level fares go to whoever parked the last vehicle.

  On the deck, ### is yours, ::: is the computer's, and ^ marks the last drive.
  """

pub fn title(setup: Setup) -> Text { "LAST CAR ABOARD (seed {setup.seed}, {setup.level.name})" }

pub fn welcome() -> Text { [goal, vehicle_table(), commands].join("\n\n") }

pub fn help() -> Text { [goal, vehicle_table(), details, commands].join("\n\n") }

pub const not_a_command = "Type one of these, with a square from A1 to F14:\n{commands}"

pub fn refusal(hand: Deckhand, kind: Kind, space: Space, why: Refusal) -> Text {
  match why {
    :not_at_front(_) => not_at_front(kind, hand)
    :obstacle(obstacle) => cannot_park(kind, space, obstacle)
  }
}

fn not_at_front(kind: Kind, hand: Deckhand) -> Text {
  whose = if hand is :you { "your" } else { "the computer's" }
  "There's no {kind.name} in the front {front_size} of {whose} line."
}

fn cannot_park(kind: Kind, space: Space, obstacle: Obstacle) -> Text {
  reason = match obstacle {
    :overhangs => "it's {kind.length} squares long, and the deck ends at row {row_count}"
    :taken(other, nose) => "the {other.name} at {nose.name()} is in the way"
    :tips(tilt) => "the tilt would be {signed(tilt)}, and the limit is {max_tilt}"
    :not_lashed => "it has to touch the bow or another vehicle"
    :tips_on_the_way => "it would tip the deck on the way"
    :sealed_off => "it can't steer there from the ramp"
  }

  "The {kind.name} can't park at {space.name()}: {reason}."
}

pub fn choices(kind: Kind, spaces: [Space]) -> Text {
  if spaces.is_empty() { return "A {kind.name} has no space now." }
  "A {kind.name} has {spaces.size.with_noun("space", "spaces")}. Its nose can go on a *."
}

// A move as you'd type it.
pub fn command(move: Move) -> Text {
  match move {
    :park(placement) => "{placement.kind.name} {placement.space.name()}"
    :pass => "pass"
  }
}

pub fn hint(move: Move) -> Text { "Try: {command(move)}" }

pub fn taken_back(move: Move) -> Text {
  if move is :pass { "You take back your pass." } else { "You take back {command(move)}." }
}

pub fn saved(name: Str) -> Text { "Saved {name}.ferry. Go on later with --load {name}." }

pub fn save_would_lose(name: Str) -> Text {
  "Not saved, as that would lose what's in {name}.ferry. To replace it, type: save {name} anyway"
}

pub fn save_failed(name: Str) -> Text { "Couldn't save {name}.ferry." }

pub fn parked(vehicle: Parked) -> Text {
  who = if vehicle.owner is :you { "You park" } else { "The computer parks" }
  "{who} a {vehicle.kind.name} at {vehicle.space.name()} for ${vehicle.kind.fare}: "
    + "{directions(vehicle.drive)}."
}

// As in "up lane B, over to A11, back to A12".
fn directions(drive: [Space]) -> Text {
  var legs: List<Text> = ["up lane {lane_name(drive[0].lane)}"]
  for at in 1..drive.size {
    (from, to) = (drive[at - 1], drive[at])
    stops_reversing = at == drive.size - 1 or drive[at + 1].row < to.row
    if to.lane != from.lane { legs.push("over to {to.name()}") }
    if to.row > from.row and stops_reversing { legs.push("back to {to.name()}") }
  }

  legs.join(", ")
}

// Names the rival's vehicles that had a space before this turn, and have none after it.
pub fn stranded(before: Game, after: Game) -> Text? {
  kinds = Kind.all.filter(
    kind => after.line(after.mover).has(kind)
      and not before.deck.spaces(kind).is_empty()
      and after.deck.spaces(kind).is_empty()
  )
  if kinds.is_empty() { return none }

  whose = if after.mover is :you { "your" } else { "the computer's" }
  "That leaves no space for {whose} {kinds.map(kind => kind.name).join(" or ")}."
}

// This takes the game as it is before the pass.
pub fn passing(game: Game) -> Text {
  who = match (game.mover, game.placements().is_empty()) {
    (:you, false) => "You pass"
    (:you, true) => "Your front {front_size} have no space, so you pass"
    (:computer, _) => "The computer's front {front_size} have no space, so it passes"
  }

  first = game.line(game.mover).first() else return "{who}."
  "{who}. A {first.name} is turned away."
}

pub fn sailing(game: Game) -> Text {
  // The last line names the deckhand with more fares, or else the one who parked last.
  spec lead = game.fares(:you) - game.fares(:computer)
  claim if lead > 0 { result.ends_with("\nYou win!") }
  claim if lead < 0 { result.ends_with("\nThe computer wins.") }
  claim if lead == 0 and game.deck.parked.last() is some(last) {
    match last.owner {
      :you => result.ends_with("\nYou win with the last vehicle aboard!")
      :computer => result.ends_with("\nThe computer wins with the last vehicle aboard.")
    }
  }

  is_level = game.fares(:you) == game.fares(:computer)
  how = if is_level { " with the last vehicle aboard" } else { "" }
  verdict = match game.winner() {
    some(:you) => "You win{how}!"
    some(:computer) => "The computer wins{how}."
    none => "Nobody loaded anything, so it's a draw."
  }

  "The ferry sails!\n  You       {takings(game, :you)}\n  Computer  {takings(game, :computer)}\n{verdict}"
}

// As in "$110  2 cars, 1 bus".
fn takings(game: Game, hand: Deckhand) -> Text {
  aboard = Kind.all.filter_map(kind => {
    count = game.deck.parked.count(vehicle => vehicle.owner == hand and vehicle.kind == kind)
    plural = if kind is :bus { "buses" } else { "{kind.name}s" }
    if count == 0 { none } else { count.with_noun(kind.name, plural) }
  })

  listed = if aboard.is_empty() { "nothing aboard" } else { aboard.join(", ") }
  "{"${game.fares(hand)}".pad_start(4)}  {listed}"
}
