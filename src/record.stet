// A game as text: three lines of heading, a fourth if it's swapped, and then a line for each turn.
import ./commands
import ./computer { Level }
import ./ferry { Deckhand, parse_space }
import ./game { Move, Placement }
import ./history { History, Setup }
import ./words

// Why a record is refused. It has no bad line if it ends within its heading.
pub data Fault { line_number: Size?, reason: Text }

pub fn Fault.text(self) -> Text {
  if @line_number is some(number) {
    "line {number}: {@reason}"
  } else {
    "It ends too soon. {@reason}"
  }
}

pub fn text(history: History) -> Text {
  Setup { seed, level, first, is_swapped } = history.setup
  var lines = "seed {seed}\nlevel {level.name}\nfirst {first.name}\n"
  if is_swapped { lines.add("sides swapped\n") }
  for turn in history.turns {
    lines.add("{turn.before.mover.name} {words.command(turn.move)}\n")
  }

  lines
}

// Plays the turns as they're written, and fails at the first line that's wrong.
pub fn parse(written: Str) -> History {
  claim never uses computer.choose

  lower = written.lower_ascii()
  var lines = Lines(lower.trim_prefix("\u{feff}"))
  var history = History(parse_heading(edit lines))
  while lines.current is some(line) {
    (mover, move) = parse_turn(line)
      else fail lines.fault("Expected a turn, such as `you van C1` or `computer pass`.")
    replay(edit history, mover, move) catch refused { fail lines.fault(refused.reason) }
    lines.advance()
  }

  if may_be_cut_short(written, history) {
    fail Fault {
      line_number: lines.number,
      reason: "This line may be cut short. If it's whole, add a line break after it.",
    }
  }

  history
}

fn parse_heading(edit lines: Lines) -> Setup {
  seed = lines.accept("seed", word => word.to_u64())
    else fail lines.fault("Expected `seed` and a number from 0 to {u64.max_value()}.")
  level = lines.accept("level", word => Level.from_name(word))
    else fail lines.fault("Expected `level easy`, `level normal` or `level hard`.")
  first = lines.accept("first", word => Deckhand.from_name(word))
    else fail lines.fault("Expected `first you` or `first computer`.")
  swapped = lines.accept("sides", word => if word == "swapped" { true } else { none })
  Setup { seed, level, first, is_swapped: swapped else false }
}

fn parse_turn(line: Str) -> (Deckhand, Move)? {
  who = try line.words().first()
  mover = try Deckhand.from_name(who)
  match try commands.parse(line.trim_start().trim_prefix(who)) {
    :park(kind, space) => (mover, Move.park(Placement { kind, space }))
    :pass => (mover, Move.pass)
    else => none
  }
}

// Whether the record stops right at its last turn's square, and one more digit would name another
// square where the vehicle could have parked. So F1 may be what's left of F11.
fn may_be_cut_short(written: Str, history: History) -> Bool {
  last = history.turns.last() else return false
  :park(Placement { kind, space }) = last.move else return false
  stops_at_square = written.bytes.last()?.is_digit() == true
  if not stops_at_square { return false }

  longer =
    List.filled_by(10, digit => "{space.name()}{digit}").filter_map(name => parse_space(name))
  not longer.is_empty() and last.before.deck.spaces(kind).any(other => longer.has(other))
}

type IllegalTurn { reason: Text }

fn replay(edit history: History, mover: Deckhand, move: Move) {
  // A turn is accepted exactly when it could have been played, and then it's that turn.
  spec before = old history.game
  claim succeeds == (not before.is_over() and mover == before.mover and before.permits(move))
  claim if succeeds { history.follows(old history, move) }

  if history.game.has_sailed() { fail IllegalTurn { reason: words.has_sailed } }
  if mover != history.game.mover {
    fail IllegalTurn {
      reason: if mover is :you { "It's the computer's turn." } else { "It's your turn." },
    }
  }

  match move {
    :park(Placement { kind, space }) => history.park(kind, space) catch refusal {
      fail IllegalTurn { reason: words.refusal(mover, kind, space, refusal) }
    }
    :pass => {
      if mover is :computer and not history.game.placements().is_empty() {
        fail IllegalTurn { reason: "The computer can't pass while it has a placement." }
      }

      history.pass()
    }
  }
}

// A place among the lines that aren't blank. `current` is none at the end, and `number` counts the
// blank ones too. It never goes back, so even a long run of blank lines is read only once.
type Lines { current: Str? = none, number: Size = 0, rest: Str }

fn Lines.new(written: Str) -> Lines {
  var lines = Lines { rest: written }
  lines.advance()
  lines
}

fn Lines.advance(edit self) {
  while not @rest.is_empty() {
    (line, rest) = @rest.cut('\n')
    @rest = rest else ""
    @number += 1
    if not line.is_blank() {
      @current = line
      return
    }
  }

  @current = none
}

// If the current line is this key and one good word, returns that word's value and moves on.
fn Lines.accept<T: Plain>(edit self, key: Str, parse_word: fn(Str) -> T?) -> T? {
  // The words aren't listed, since a line can be of any length.
  var words_left = (try @current).words()
  if words_left.next() != key { return none }
  value = try parse_word(try words_left.next())
  if words_left.next() is not none { return none }

  @advance()
  value
}

fn Lines.fault(self, reason: Str) -> Fault {
  Fault { line_number: if @current is none { none } else { @number }, reason }
}
