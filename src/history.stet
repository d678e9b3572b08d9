// A game together with every turn that led to it.
import ./computer { Level }
import ./ferry { Deckhand, Kind, Space }
import ./game { Game, Move, Placement, deal }

// All that's settled before the first turn.
pub data Setup {
  seed: u64,
  level: Level,
  first: Deckhand,           // who starts this game, swapped or not
  is_swapped: Bool = false,  // whether each has the line that the seed deals to the other
}

fn Setup.opening(self) -> Game {
  claim if not @is_swapped { identical(result, deal(@seed, @first)) }

  // From either side, the deck is empty and nobody gains or loses a vehicle.
  claim result.mover == @first and result.deck.parked.is_empty()
  claim every hand: Deckhand {
    is_permutation(result.line(hand), deal(@seed, @first).line(hand))
  }

  dealt = deal(@seed, @first)
  if @is_swapped { Game(dealt.line(:computer), dealt.line(:you), @first) } else { dealt }
}

pub data Turn { before: Game, move: Move }

pub type History {
  pub readonly setup: Setup,
  pub readonly turns: List<Turn> = [],
  pub readonly game: Game,
}
  // The game was reached from its opening, by permitted moves that were made before sailing.
  claim identical(position(@turns, @game, 0), @setup.opening())
  claim every at, turn in @turns { turn.leads_to(position(@turns, @game, at + 1)) }

// The game as it was after this many turns.
spec fn position(turns: [Turn], latest: Game, count: Int) -> Game {
  if 0 <= count < turns.size { turns[count].before } else { latest }
}

spec fn Turn.leads_to(self, next: Game) -> Bool {
  not @before.is_over() and @before.permits(@move) and identical(next, @before.after(@move))
}

pub fn History.new(setup: Setup) -> History {
  claim result.setup == setup and result.turns.is_empty()

  History { setup, game: setup.opening() }
}

// Whether this is `before` with this move made and recorded, and nothing else has happened.
pub spec fn History.follows(self, before: History, move: Move) -> Bool {
  @setup == before.setup
    and @turns == before.turns + [Turn { before: before.game, move }]
    and @game.follows(before.game, move)
}

pub fn History.park(edit self, kind: Kind, space: Space) {
  claim succeeds == (old @game).allows(kind, space)
  claim if succeeds {
    @follows(old self, :park(Placement { kind, space }))
  } else {
    identical(self, old self)
  }

  before = @game
  @game.park(kind, space)
  @turns.push(Turn { before, move: :park(Placement { kind, space }) })
}

pub fn History.pass(edit self) {
  proved require not @game.is_over() and @game.permits(:pass)

  claim @follows(old self, :pass)

  @turns.push(Turn { before: @game, move: :pass })
  @game.pass()
}

// Whether this is `later` as it was just before your latest chosen move.
pub spec fn History.undoes(self, later: History) -> Bool {
  kept = @turns.size
  @setup == later.setup
    and kept < later.turns.size
    and @turns == later.turns[..kept]
    and identical(@game, later.turns[kept].before)
    and have_a_choice(@game)
    and every at in kept + 1..later.turns.size { not have_a_choice(later.turns[at].before) }
}

pub spec fn History.can_undo(self) -> Bool {
  any turn in @turns { have_a_choice(turn.before) }
}

pub spec fn have_a_choice(game: Game) -> Bool { game.mover is :you and not game.is_stuck() }

// Takes back your latest chosen move, which it returns, and every turn after it.
pub fn History.undo(edit self) -> Move? {
  claim (result is not none) == (old self).can_undo()
  claim if result is some(move) {
    @undoes(old self) and move == (old @turns)[@turns.size].move
  } else {
    identical(self, old self)
  }

  at = try @turns.find_last_where(turn => turn.is_chosen())
  Turn { before, move } = copy @turns[at]
  @turns.truncate(at)
  @game = before
  move
}

fn Turn.is_chosen(self) -> Bool {
  claim result == have_a_choice(@before)

  @before.mover is :you and not @before.placements().is_empty()
}

// Whether this is the start of a game in which each has the line that the other began `last` with,
// and the other one starts.
pub spec fn History.swaps(self, last: History) -> Bool {
  began = position(last.turns, last.game, 0)
  @game.line(:you) == began.line(:computer)
    and @game.line(:computer) == began.line(:you)
    and @game.mover != began.mover
    and @game.deck.parked.is_empty()
    and @turns.is_empty()
    and @setup.seed == last.setup.seed
    and @setup.level == last.setup.level
    and @setup.is_swapped != last.setup.is_swapped
}

// Ends this game, and starts its deal again from the other side.
pub fn History.swap(edit self) {
  claim @swaps(old self)

  self = History(Setup { ..@setup, first: @setup.first.rival(), is_swapped: not @setup.is_swapped })
}

// Whether this game has all of `other`: its setup, each of its moves and each of its positions.
pub spec fn History.includes(self, other: History) -> Bool {
  @setup == other.setup
    and other.turns.size <= @turns.size
    and (every at, turn in other.turns { turn.move == @turns[at].move })
    and every count in 0..=other.turns.size {
      identical(position(other.turns, other.game, count), position(@turns, @game, count))
    }
}

// Whether `other` is an earlier or equal point of this game.
pub fn History.continues(self, other: History) -> Bool {
  claim result == @includes(other)

  if @setup != other.setup or @turns.size < other.turns.size { return false }
  other.turns == @turns[..other.turns.size]
}

// `left` is the swapped game after any moves and undos, since those keep its setup.
pub proof fn two_swaps_restore_the_opening(
  original: History,
  once: History,
  left: History,
  twice: History,
) {
  require once.swaps(original), left.setup == once.setup, twice.swaps(left)

  claim twice.setup == original.setup
  claim identical(twice.game, position(original.turns, original.game, 0))
}

// A record leaves nothing out: the setup and the moves settle the game, and all that undo can
// reach.
pub proof fn moves_settle_the_history(a: History, b: History) {
  require have_same_record(a, b)

  claim identical(a, b)

  prove every count in 0..=a.turns.size {
    identical(position(a.turns, a.game, count), position(b.turns, b.game, count))
  } by {
    // By induction: the setup settles the opening, and each move settles the next position.
    moves_settle_a_position(a, b, count)
  }
}

spec fn have_same_record(a: History, b: History) -> Bool {
  a.setup == b.setup
    and a.turns.size == b.turns.size
    and every at, turn in a.turns { turn.move == b.turns[at].move }
}

proof fn moves_settle_a_position(a: History, b: History, count: Int) {
  require have_same_record(a, b), 0 <= count <= a.turns.size

  claim identical(position(a.turns, a.game, count), position(b.turns, b.game, count))

  if count > 0 { moves_settle_a_position(a, b, count - 1) }
}
