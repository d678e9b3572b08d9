// The duel: the queue, whose turn it is, the fares and the sailing.
import random
import ./deck { Deck, Obstacle }
import ./ferry { Deckhand, Kind, Parked, Space }
import ./rules { is_legal }

// Each deckhand's line has these, so the seed decides only their order. The two lines cover 64 of
// the 84 squares, so all twenty vehicles can get aboard. The second trailer is there to make level
// fares rarer: with one each, half of the computer's games against itself ended that way.
const fleet: List<Kind> = [:car, :car, :car, :car, :van, :van, :bus, :bus, :trailer, :trailer]

// How many vehicles at the front of a line can be picked.
pub const front_size = 3

pub data Placement { kind: Kind, space: Space }
pub type Move = park(Placement) | pass
pub type Refusal = not_at_front(Kind) | obstacle(Obstacle)

pub type Game {
  pub readonly deck: Deck = Deck(),
  pub readonly mover: Deckhand,
  your_line: List<Kind>,
  computer_line: List<Kind>,
}

pub fn Game.new(yours: [Kind], computers: [Kind], first: Deckhand) -> Game {
  claim result.line(:you) == yours and result.line(:computer) == computers
  claim result.mover == first and result.deck.parked.is_empty()

  Game { mover: first, your_line: yours, computer_line: computers }
}

pub fn deal(seed: u64, first: Deckhand) -> Game uses nothing {
  claim result.mover == first and result.deck.parked.is_empty()
  claim every hand: Deckhand { is_permutation(result.line(hand), fleet) }

  var rng = random.new(seed), yours = copy fleet, computers = copy fleet
  rng.shuffle(edit yours)
  rng.shuffle(edit computers)
  Game(yours, computers, first)
}

pub fn Game.line(self, hand: Deckhand) -> [Kind] {
  if hand is :you { @your_line } else { @computer_line }
}

pub fn Game.front(self, hand: Deckhand) -> [Kind] { @line(hand).first_items(front_size) }

spec fn Game.is_at_front(self, kind: Kind) -> Bool {
  any at, waiting in @line(@mover) { at < 3 and waiting == kind }
}

// Whether the deckhand whose turn it is may park this kind of vehicle here.
pub spec fn Game.allows(self, kind: Kind, space: Space) -> Bool {
  @is_at_front(kind) and is_legal(@deck.parked, kind, space)
}

pub spec fn Game.is_stuck(self) -> Bool {
  every kind: Kind, space: Space { not @allows(kind, space) }
}

// You may pass whenever you like, but the computer only when it has to.
pub spec fn Game.permits(self, move: Move) -> Bool {
  match move {
    :park(placement) => @allows(placement.kind, placement.space)
    :pass => @mover is :you or @is_stuck()
  }
}

// Whether this is the game after `before`'s mover has made this move, and nothing else has
// happened.
pub spec fn Game.follows(self, before: Game, move: Move) -> Bool {
  waited = before.line(before.mover)
  @mover != before.mover and @line(@mover) == before.line(@mover) and match move {
    :park(Placement { kind, space }) => waited.find(kind) is some(at)
      and @line(before.mover) == waited.without(at)
      and any drive: List<Space> {
        @deck.parked == before.deck.parked + [Parked { kind, owner: before.mover, space, drive }]
      }
    :pass => @deck.parked == before.deck.parked
      and @line(before.mover) == if waited.is_empty() { [] } else { waited[1..] }
  }
}

pub fn Game.placements(self) -> List<Placement> {
  claim never panics
  claim terminates
  claim every placement: Placement {
    result.has(placement) == @allows(placement.kind, placement.space)
  }

  claim result.is_empty() == @is_stuck()

  var found = List<Placement>()
  for at, kind in Kind.all {
    invariant every placement: Placement {
      found.has(placement)
        == (Kind.all[..at].has(placement.kind) and @allows(placement.kind, placement.space))
    }

    if @front(@mover).has(kind) { add_placements(edit found, kind, @deck.spaces(kind)) }
  }

  prove if found.size > 0 { @allows(found[0].kind, found[0].space) }

  found
}

fn add_placements(edit found: List<Placement>, kind: Kind, spaces: [Space]) {
  claim every placement: Placement {
    found.has(placement)
      == ((old found).has(placement) or (placement.kind == kind and spaces.has(placement.space)))
  }

  for space in spaces { found.push(Placement { kind, space }) }
}

pub fn Game.moves(self) -> List<Move> {
  claim never panics
  claim terminates
  claim every move: Move { result.has(move) == @permits(move) }

  var found = @placements().map(placement => Move.park(placement))
  if @mover is :you or found.is_empty() { found.push(:pass) }
  found
}

// The game as it would be after this move.
pub fn Game.after(self, move: Move) -> Game {
  proved require @permits(move)

  claim never panics
  claim terminates
  claim result.follows(self, move)

  var next = copy self
  match move {
    :park(placement) => next.park(placement.kind, placement.space) catch _ {
      panic("the move is permitted")
    }
    :pass => next.pass()
  }

  next
}

// Parks the first such vehicle in the mover's line, and ends the turn.
pub fn Game.park(edit self, kind: Kind, space: Space) {
  claim never panics
  claim terminates
  claim succeeds == (old self).allows(kind, space)
  claim if fails { identical(self, old self) }
  claim if succeeds {
    any drive: List<Space> {
      @deck.parked == old @deck.parked + [Parked { kind, owner: old @mover, space, drive }]
    }
  }

  // The reason for a refusal is true.
  claim if fails Refusal.not_at_front(refused) { refused == kind and not @is_at_front(kind) }
  claim if fails Refusal.obstacle(reason) { reason.is_true(@deck.parked, kind, space) }

  // The mover earns that vehicle's fare.
  claim if succeeds {
    @fares(old @mover) == (old self).fares(old @mover) + kind.fare
  }

  // It leaves the line, so it can't earn another. Of two of a kind, the one nearer the front
  // leaves. The rest stay, in their order.
  claim if succeeds {
    (old self).line(old @mover).find(kind) is some(at)
      and @line(old @mover) == (old self).line(old @mover).without(at)
  }

  claim if succeeds {
    @mover != old @mover
      and @fares(@mover) == (old self).fares(@mover)
      and @line(@mover) == (old self).line(@mover)
  }

  position = @front(@mover).find(kind) else fail Refusal.not_at_front(kind)
  @deck.park(kind, @mover, space) catch obstacle { fail Refusal.obstacle(obstacle) }
  @leave_line(position)
  @mover = @mover.rival()
}

// Turns away the first vehicle in the mover's line, and ends the turn.
pub fn Game.pass(edit self) {
  // The computer never passes while it has a legal placement.
  proved require @mover is :you or @is_stuck()

  claim never panics
  claim terminates
  claim identical(@deck, old @deck) and @mover != old @mover

  // Only that vehicle leaves. The rest of the line stays in its order, and so does the rival's.
  spec waited = old @line(@mover)
  claim @line(old @mover) == if waited.is_empty() { [] } else { waited[1..] }
  claim @line(@mover) == (old self).line(@mover)

  if not @line(@mover).is_empty() { @leave_line(0) }
  @mover = @mover.rival()
}

fn Game.leave_line(edit self, position: Size) {
  edit line = if @mover is :you { @your_line } else { @computer_line }
  _ = line.remove(position)
}

pub fn Game.fares(self, hand: Deckhand) -> Int {
  claim result
    == @deck.parked.filter(vehicle => vehicle.owner == hand).sum(vehicle => vehicle.kind.fare)

  @deck.parked.sum(vehicle => if vehicle.owner == hand { Int(vehicle.kind.fare) } else { 0 })
}

// The ferry sails when nothing in either line has a space, however far back it's waiting.
pub spec fn Game.is_over(self) -> Bool {
  every kind: Kind, space: Space {
    if @your_line.has(kind) or @computer_line.has(kind) { not is_legal(@deck.parked, kind, space) }
  }
}

pub fn Game.has_sailed(self) -> Bool {
  claim never panics
  claim terminates
  claim result == @is_over()

  Kind.all.all(
    kind => not (@your_line.has(kind) or @computer_line.has(kind)) or @deck.spaces(kind).is_empty()
  )
}

// Level fares go to whoever parked the last vehicle. It's a draw only if the deck is empty.
pub fn Game.winner(self) -> Deckhand? {
  claim every hand: Deckhand {
    (result == hand)
      == (@fares(hand) > @fares(hand.rival())
        or (@fares(hand) == @fares(hand.rival()) and @deck.parked.last()?.owner == hand))
  }

  // Nobody wins with less than the other, or with nothing aboard.
  claim if result is some(champion) {
    every hand: Deckhand { @fares(hand) <= @fares(champion) } and @fares(champion) > 0
  }

  claim (result is none) == @deck.parked.is_empty()

  margin = @fares(:you) - @fares(:computer)
  if margin > 0 { return :you }
  if margin < 0 { return :computer }
  @deck.parked.last()?.owner
}
