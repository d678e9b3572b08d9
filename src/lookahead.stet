// Scores a placement by playing out the next few turns, with alpha-beta search.
import ./ferry { Deckhand, Kind, Space, lane_count }
import ./game { Game, Placement, front_size }
import ./outlook { Outlook, Squares }

// A score is from one deckhand's side, in hundredths of a dollar.
const dollar = 100
const sure_win = 10_000 * dollar
pub const below_any_score = -2 * sure_win

// The big fares are tried first, since a good first try lets the search skip more of the rest.
const longest_first: [Kind; 4] = [:trailer, :bus, :van, :car]

// `lead` is how far the mover's fares are ahead of the rival's.
type Position { outlook: Outlook, mover: Deckhand, lead: Int, last_aboard: Deckhand }

// Both lines, by deckhand. The search takes a vehicle out, and puts it back when it returns.
type Queue { lines: [List<Kind>; 2] }

// Looks `turns` ahead, counting this one. A score of `to_beat` or less only means "no better".
pub fn score(game: Game, placement: Placement, turns: Int, to_beat: Int) -> Int {
  var queue = Queue { lines: [copy game.line(:you), copy game.line(:computer)] }
  position = Position {
    outlook: Outlook(game.deck.parked),
    mover: game.mover,
    lead: game.fares(game.mover) - game.fares(game.mover.rival()),
    last_aboard: game.mover,  // This is about to be true.
  }

  at = game.front(game.mover).find(placement.kind) else panic("a placement is from the front")
  _ = queue.lines[Int(game.mover)].remove(at)
  -queue.search(
    position.after(placement.kind, placement.space),
    turns - 1,
    below_any_score,
    -to_beat,
  )
}

fn Position.after(self, kind: Kind, space: Space) -> Position {
  var outlook = @outlook
  outlook.park(kind, space)
  Position { outlook, mover: @mover.rival(), lead: -(@lead + kind.fare), last_aboard: @mover }
}

// The mover's best score, which is exact only if it's between `floor` and `ceiling`.
fn Queue.search(edit self, position: Position, turns: Int, floor: Int, ceiling: Int) -> Int {
  decreases (max(turns, 0), 1)

  spaces = @spaces_by_kind(position.outlook)
  if spaces.all(squares => open_lanes(squares) == 0) { return final_score(position) }
  if turns <= 0 {
    return position.lead * dollar
      + @prospects(position.mover, spaces)
      - @prospects(position.mover.rival(), spaces)
  }

  hand = Int(position.mover)
  var best = floor, is_stuck = true
  for kind in longest_first {
    at = @lines[hand].first_items(front_size).find(kind) else continue
    if open_lanes(spaces[Int(kind)]) == 0 { continue }

    is_stuck = false
    _ = @lines[hand].remove(at)
    best = @best_space(position, kind, spaces[Int(kind)], turns, best, ceiling)
    @lines[hand].insert(at, kind)
    if best >= ceiling { return best }
  }

  // You may pass whenever you like, but the computer only when it has to.
  if is_stuck or position.mover is :you {
    best = max(best, @score_of_passing(position, turns, best, ceiling))
  }

  best
}

fn Queue.best_space(
  edit self,
  position: Position,
  kind: Kind,
  spaces: Squares,
  turns: Int,
  floor: Int,
  ceiling: Int,
) -> Int {
  proved require turns > 0
  decreases (turns, 0)

  var best = floor
  for lane in 0..lane_count {
    var rows = spaces[lane]
    while rows != 0 {
      row = rows.bit_width() - 1  // Spaces near the stern block the most, so they go first.
      rows ^= 1 << row
      next = position.after(kind, Space { lane, row })
      best = max(best, -@search(next, turns - 1, -ceiling, -best))
      if best >= ceiling { return best }
    }
  }

  best
}

fn Queue.score_of_passing(
  edit self,
  position: Position,
  turns: Int,
  floor: Int,
  ceiling: Int,
) -> Int {
  proved require turns > 0
  decreases (turns, 0)

  hand = Int(position.mover)
  turned_away: Kind? = if @lines[hand].is_empty() { none } else { @lines[hand].remove(0) }
  next = Position { ..position, mover: position.mover.rival(), lead: -position.lead }
  outcome = -@search(next, turns - 1, -ceiling, -floor)
  if turned_away is some(kind) { @lines[hand].insert(0, kind) }
  outcome
}

// A kind that nobody has waiting gets no spaces, so the ferry has sailed if there are none at all.
fn Queue.spaces_by_kind(self, outlook: Outlook) -> [Squares; 4] {
  var spaces: [Squares; 4] = [[0; lane_count]; 4]
  for kind in Kind.all {
    if @lines.any(line => line.has(kind)) { spaces[Int(kind)] = outlook.spaces(kind) }
  }

  spaces
}

fn final_score(position: Position) -> Int {
  has_won = position.lead > 0 or (position.lead == 0 and position.last_aboard == position.mover)
  position.lead * dollar + if has_won { sure_win } else { -sure_win }
}

// A guess at the fares still to come. A vehicle counts for more if several lanes have room for it
// and it's near the front, and for nothing if it's stranded. That's what makes the computer block.
fn Queue.prospects(self, hand: Deckhand, spaces: [Squares; 4]) -> Int {
  var total = 0
  for at, kind in @lines[Int(hand)] {
    lanes = open_lanes(spaces[Int(kind)])
    if lanes == 0 { continue }

    percent = 40 + 8 * lanes
    total += kind.fare * percent * 6 / (8 + at)
  }

  total
}

fn open_lanes(squares: Squares) -> Int { squares.count(rows => rows != 0) }
