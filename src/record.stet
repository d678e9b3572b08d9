// A game as text: three lines of heading, a fourth if it's swapped, and then a line for each turn.
import ./commands
import ./computer { Level }
import ./ferry { Deckhand }
import ./game { Game, Move, Placement }
import ./history { History, Setup }
import ./words

// Why a record is refused. It has no bad line if it ends within its heading.
pub data Fault { line_number: Size?, reason: Text }

pub fn Fault.text(self) -> Text {
  if @line_number is some(number) {
    "line {number}: {@reason}"
  } else {
    "It ends too soon. {@reason}"
  }
}

pub fn text(history: History) -> Text {
  Setup { seed, level, first, is_swapped } = history.setup
  var lines = "seed {seed}\nlevel {level.name}\nfirst {first.name}\n"
  if is_swapped { lines.add("sides swapped\n") }
  for turn in history.turns {
    lines.add("{turn.before.mover.name} {words.command(turn.move)}\n")
  }

  lines
}

// Plays the turns as they're written, and fails at the first line that's wrong.
pub fn parse(written: Str) -> History {
  claim never uses computer.choose

  lower = written.lower_ascii()
  var lines = Lines { rest: lower.trim_prefix("\u{feff}") }
  var history = History(parse_heading(edit lines))
  while lines.next() is some(line) {
    is_fourth_line = history.turns.is_empty() and not history.setup.is_swapped
    if is_fourth_line and says_sides_swapped(line) {
      history = History(Setup { ..history.setup, is_swapped: true })
      continue
    }

    (mover, move) = parse_turn(line)
      else fail lines.fault("Expected a turn, such as `you van C1` or `computer pass`.")
    may_be_cut_short =
      lines.rest.is_empty() and lower.ends_with("1") and could_have_lost_a_digit(history.game, move)

    // A turn that's illegal as it stands is refused for that.
    replay(edit history, mover, move) catch refused { fail lines.fault(refused.reason) }
    if may_be_cut_short {
      fail lines.fault("This line may be cut short. If it's whole, add a line break after it.")
    }
  }

  history
}

fn parse_heading(edit lines: Lines) -> Setup {
  seed = lines.value_of("seed", word => word.to_u64())
    else fail lines.fault("Expected `seed` and a number from 0 to {u64.max_value()}.")
  level = lines.value_of("level", word => Level.from_name(word))
    else fail lines.fault("Expected `level easy`, `level normal` or `level hard`.")
  first = lines.value_of("first", word => Deckhand.from_name(word))
    else fail lines.fault("Expected `first you` or `first computer`.")
  Setup { seed, level, first }
}

// It doesn't list the words, since a line can be of any length.
fn says_sides_swapped(line: Str) -> Bool {
  line.words().get(0) == "sides" and line.words().get(1) == "swapped" and line.words().count() == 2
}

fn parse_turn(line: Str) -> (Deckhand, Move)? {
  who = try line.words().first()
  mover = try Deckhand.from_name(who)
  match try commands.parse(line.trim_start().trim_prefix(who)) {
    :park(kind, space) => (mover, Move.park(Placement { kind, space }))
    :pass => (mover, Move.pass)
    else => none
  }
}

// Whether this move is in row 1, and would be legal with one more digit, as F1 might be as F11.
fn could_have_lost_a_digit(game: Game, move: Move) -> Bool {
  :park(Placement { kind, space }) = move else return false
  space.row == 0
    and game.placements().any(
      other => other.kind == kind and other.space.lane == space.lane and other.space.row + 1 >= 10
    )
}

type IllegalTurn { reason: Text }

fn replay(edit history: History, mover: Deckhand, move: Move) {
  // A turn is accepted exactly when it could have been played, and then it's that turn.
  spec before = old history.game
  claim succeeds == (not before.is_over() and mover == before.mover and before.permits(move))
  claim if succeeds { history.follows(old history, move) }

  if history.game.has_sailed() { fail IllegalTurn { reason: words.has_sailed } }
  if mover != history.game.mover {
    fail IllegalTurn {
      reason: if mover is :you { "It's the computer's turn." } else { "It's your turn." },
    }
  }

  match move {
    :park(Placement { kind, space }) => history.park(kind, space) catch refusal {
      fail IllegalTurn { reason: words.refusal(mover, kind, space, refusal) }
    }
    :pass => {
      if mover is :computer and not history.game.placements().is_empty() {
        fail IllegalTurn { reason: "The computer can't pass while it has a placement." }
      }

      history.pass()
    }
  }
}

// The lines that aren't blank. `count` is how many have been read, blank or not.
type Lines { rest: Str, count: Size = 0, has_ended: Bool = false }

fn Lines.next(edit self) -> Str? {
  while not @rest.is_empty() {
    (line, rest) = @rest.cut('\n')
    @rest = rest else ""
    @count += 1
    if not line.is_blank() { return line }
  }

  @has_ended = true
  none
}

// Reads the next line as this key and one word.
fn Lines.value_of<T: Plain>(edit self, key: Str, parse_word: fn(Str) -> T?) -> T? {
  line = try @next()
  [first, word] = line.words().list() else return none
  if first == key { parse_word(word) } else { none }
}

fn Lines.fault(self, reason: Str) -> Fault {
  Fault { line_number: if @has_ended { none } else { @count }, reason }
}
