// What both deckhands do in a turn, with what's printed for it.
import ./ferry { Kind, Space }
import ./game { Placement }
import ./history { History }
import ./words

pub fn park(edit history: History, kind: Kind, space: Space) {
  claim succeeds == (old history.game).allows(kind, space)
  claim if succeeds {
    history.follows(old history, :park(Placement { kind, space }))
  } else {
    identical(history, old history)
  }

  before = history.game
  history.park(kind, space)

  vehicle = history.game.deck.parked.last() else panic("a vehicle was just parked")
  Console.print("\n{words.parked(vehicle)}")
  if words.stranded(before, history.game) is some(news) { Console.print(news) }
}

pub fn pass(edit history: History) {
  proved require not history.game.is_over() and history.game.permits(:pass)

  claim history.follows(old history, :pass)

  Console.print("\n{words.passing(history.game)}")
  history.pass()
}

// A search can take seconds, and a pipe or a file gets nothing that's printed until a flush.
pub fn flush_before_search() {
  _ = Stdout.flush()  // Lost output is reported when the program exits.
}
