// Draws the deck in plain ASCII, with the queue and the fares beside it, in under 80 columns.
import ./ferry {
  Deckhand, Kind, Lane, Row, Space, is_ramp_lane, lane_count, lane_name, leverage, max_tilt,
  row_count,
}
import ./game { Game, front_size }
import ./steering

const deck_width = 45
const line_width = 17

table Mark | symbol: Str {
  vacant   | "  .  "
  track    | "  ^  "
  choice   | "  *  "
}

// Shows where the last vehicle drove.
pub fn after_turn(game: Game) -> Text {
  last = game.deck.parked.last() else return draw(game, [], :track)
  draw(game, last.drive, :track)
}

// Shows the squares where a vehicle's nose could go.
pub fn with_choices(game: Game, spaces: [Space]) -> Text { draw(game, spaces, :choice) }

fn draw(game: Game, marked: [Space], mark: Mark) -> Text {
  panel = side_panel(game)
  var lines = List<Text>()
  for at, line in deck_lines(game, marked, mark) {
    lines.push(if panel.get(at) is some(beside) { line.pad_end(deck_width) + beside } else { line })
  }

  lines.map(line => line.trim_end()).join("\n")
}

fn deck_lines(game: Game, marked: [Space], mark: Mark) -> List<Text> {
  var lines: List<Text> = [
    "     " + across(lane => "  {lane_name(lane)}  "),
    "    " + "_".repeat(16) + " bow " + "_".repeat(16),
  ]
  for row in 0..row_count {
    number = "{row + 1}".pad_start(2)
    lines.push("{number} | {across(lane => square(game, lane, row, marked, mark))} |")
  }

  lines.push("   '-" + across(lane => if is_ramp_lane(lane) { " ramp" } else { "-----" }) + "-'")
  lines.push("tilt " + across(lane => " {signed(leverage(lane))}  "))
  lines
}

fn across(cell: fn(Lane) -> Text) -> Text {
  var cells = List<Text>()
  for lane in 0..lane_count { cells.push(cell(lane)) }
  cells.join(" ")
}

fn square(game: Game, lane: Lane, row: Row, marked: [Space], mark: Mark) -> Text {
  for vehicle in game.deck.parked {
    if vehicle.space.lane != lane { continue }

    from_nose = row - vehicle.space.row
    if from_nose == 0 { return "/{badge(vehicle.kind)}\\" }
    if 0 < from_nose < vehicle.kind.length { return "|{paint(vehicle.owner)}|" }
  }

  if marked.has(Space { lane, row }) { mark.symbol } else { Mark.vacant.symbol }
}

fn badge(kind: Kind) -> Str {
  if kind is :trailer { "trl" } else { kind.name }
}

fn paint(owner: Deckhand) -> Str {
  if owner is :you { "###" } else { ":::" }
}

pub fn signed(number: Int) -> Text {
  if number > 0 { "+{number}" } else { "{number}" }
}

fn side_panel(game: Game) -> List<Text> {
  yours = line_column(game, :you)
  computers = line_column(game, :computer)

  var lines = List<Text>()
  for at in 0..max(yours.size, computers.size) {
    lines.push((yours.get(at) else "").pad_end(line_width) + (computers.get(at) else ""))
  }

  // The gauge stays in the same place as the lines get shorter.
  lines.grow_to(row_count, "")
  tilt = steering.tilt(game.deck.parked)
  lines.push("Tilt {signed(tilt)}")
  lines.push("-{max_tilt} [{gauge(tilt)}] +{max_tilt}")
  lines.push("> can be picked")
  lines.push("! has no space now")
  lines
}

fn line_column(game: Game, hand: Deckhand) -> List<Text> {
  var column: List<Text> = [
    "{hand.name.upper_ascii()} {paint(hand)}",
    "${game.fares(hand)} aboard",
    "",
  ]
  for at, kind in game.line(hand) {
    pointer = if at < front_size { ">" } else { " " }
    warning = if game.deck.spaces(kind).is_empty() { " !" } else { "" }
    column.push("{pointer} {kind.name.pad_end(7)} {kind.tonnes}t{warning}")
  }

  column
}

fn gauge(tilt: Int) -> Text {
  port = "=".repeat(max(-tilt, 0)).pad_start(max_tilt)
  starboard = "=".repeat(max(tilt, 0)).pad_end(max_tilt)
  "{port}|{starboard}"
}
