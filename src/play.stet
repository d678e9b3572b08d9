// The loop of turns, for one deal from either side. Your commands are answered in prompt.stet.
import io
import ./actions
import ./computer
import ./game { Game, Move }
import ./hints
import ./history { History }
import ./picture
import ./prompt { Reply, ask }
import ./saves
import ./words

// It has no clock and no random numbers, so the same deal, level and input give the same game.
pub fn run(take history: History) uses Console, Stdout, Stdin, files {
  // `files.read` is for input that's redirected from a file.
  claim never uses files except [files.read, saves.save]
  claim never uses saves.save except [prompt.obey]

  // The computer plays the deal and the level that were asked for, and only a swap changes sides.
  claim before computer_turn(now) {
    now.setup.seed == old history.setup.seed and now.setup.level == old history.setup.level
  }

  claim before computer_turn(now) {
    take_turn returned :swapped or now.setup == old history.setup
  }

  // Turns go on until the ferry sails, there's a result only if it sails, and only you end the
  // game.
  claim before computer_turn(now) { not now.game.is_over() }
  claim before your_turn(now, _) { not now.game.is_over() }
  claim before words.sailing(final) { final.is_over() }
  claim if succeeds { (after_sailing returned :quit) != (your_turn returned :quit) }

  // Only input that can't be read ends a game in an error.
  claim fails == (io.Reader.read_line failed _)

  // Each turn starts from the game that the one before left, and the result is for the last.
  claim before take_turn(now, _) { is_as_left(now, old history) }
  claim never uses words.sailing except [take_turn]

  // Passing can't go on forever, unless you take moves back or swap.
  claim has_gone_back() or computer_turn.calls.size <= turns_left(old history.game)
  claim has_gone_back() or your_turn.calls.size <= turns_left(old history.game)

  // Nothing that has been printed is held back while the computer thinks.
  claim before computer.choose(_, _) {
    after Console.print(_) returned _ { Stdout.flush called }
  }

  claim before hints.choose(_) {
    after Console.print(_) returned _ { Stdout.flush called }
  }

  var input = io.stdin()
  Console.print("{words.welcome()}\n")

  loop {
    invariant take_turn returned :swapped or history.setup == old history.setup
    invariant has_gone_back()
      or computer_turn.calls.size + your_turn.calls.size + turns_left(history.game)
        <= turns_left(old history.game)

    Console.print(picture.after_turn(history.game))
    if take_turn(edit history, edit input) is :quit { return }
  }
}

// Whether this is the game as the latest turn left it, or as play began if there's been none.
spec fn is_as_left(history: History, start: History) -> Bool {
  if take_turn called {
    last take_turn(left, _) returned _ and identical(history, left)
  } else {
    identical(history, start)
  }
}

spec fn has_gone_back() -> Bool { take_turn returned :took_back or take_turn returned :swapped }

// At most this many turns are left, since a turn shortens the mover's line, or else the next does.
spec fn turns_left(game: Game) -> Int {
  2 * (game.line(:you).size + game.line(:computer).size) + Int(game.line(game.mover).is_empty())
}

fn take_turn(edit history: History, edit input: io.Reader) -> Reply {
  claim before words.sailing(final) { identical(final, old history.game) }
  claim if succeeds { (words.sailing called) == (old history.game).is_over() }

  // Nothing happens but the mover's own turn, or what you ask for after sailing.
  claim before after_sailing(now, _) { identical(now, old history) }
  claim before your_turn(now, _) { identical(now, old history) }
  claim before computer_turn(now) { identical(now, old history) }
  claim if succeeds {
    (any your_turn(left, _) returned reply { reply == result and identical(history, left) })
      or (any after_sailing(left, _) returned reply {
        reply == result and identical(history, left)
      })
      or (any computer_turn(left) returned move {
        result == :moved(move) and identical(history, left)
      })
  }

  claim if succeeds {
    result.explains(old history, history)
  } else {
    identical(history, old history)
  }

  // Each move brings the end nearer, whatever has been taken back.
  claim if succeeds and result is :moved(_) {
    turns_left(history.game) < turns_left(old history.game)
  }

  claim fails == (io.Reader.read_line failed _)
  claim computer_turn.calls.size + your_turn.calls.size <= 1

  if history.game.has_sailed() { return after_sailing(edit history, edit input) }
  if history.game.mover is :you { return your_turn(edit history, edit input) }
  :moved(computer_turn(edit history))
}

fn computer_turn(edit history: History) -> Move {
  proved require history.game.mover is :computer and not history.game.is_over()

  claim before computer.choose(seen, asked) {
    identical(seen, old history.game) and asked == old history.setup.level
  }

  claim computer.choose returned result and history.follows(old history, result)

  actions.flush_before_search()
  move = computer.choose(history.game, history.setup.level)
  match move {
    :park(placement) => actions.park(edit history, placement.kind, placement.space) catch _ {
      panic("the computer chooses only placements that the game allows")
    }
    :pass => actions.pass(edit history)
  }

  move
}

fn your_turn(edit history: History, edit input: io.Reader) -> Reply {
  proved require history.game.mover is :you and not history.game.is_over()

  // A pass is made for you only if you have nothing that can park. Any other move is a command's.
  claim before prompt.obey(now, _, _) { identical(now, old history) }
  claim if succeeds {
    if (old history.game).is_stuck() {
      result == :moved(:pass)
    } else {
      any ask(left, _, _) returned reply { reply == result and identical(history, left) }
    }
  }

  claim if succeeds { (result is :quit) == (ask returned :quit) }

  if history.game.placements().is_empty() {
    actions.pass(edit history)
    return :moved(:pass)
  }

  reply = ask(edit history, :before_sailing, edit input)
  if reply is :quit { Console.print(words.leaving) }
  reply
}

fn after_sailing(edit history: History, edit input: io.Reader) -> Reply {
  proved require history.game.is_over()

  // Only an undo or a swap can change a game that has sailed.
  claim if succeeds { result is not :moved(_) }
  claim if succeeds { ask returned result }

  Console.print("\n{words.sailing(history.game)}")
  ask(edit history, :sailed, edit input)
}
