// Plays one deal, from either side, over standard input and output, in whole lines.
import io
import ./commands
import ./computer
import ./ferry { Kind, Space }
import ./game { Game, Move, Placement }
import ./hints
import ./history { History }
import ./picture
import ./record
import ./saves
import ./words

// What ends a turn, or the wait after sailing.
type Reply = moved(Move) | took_back | swapped | quit

// Whether this reply is all that happened between the two histories. Each function that passes a
// reply on claims this, since its caller's proof rests on it.
spec fn Reply.explains(self, before: History, after: History) -> Bool {
  match self {
    :moved(move) => after.follows(before, move)
    :took_back => after.undoes(before)
    :swapped => after.swaps(before)
    :quit => identical(after, before)
  }
}

table Stage      | prompt: Str {
  before_sailing | words.your_move_prompt
  sailed         | words.sailed_prompt
}

// It has no clock and no random numbers, so the same deal, level and input give the same game.
pub fn run(take history: History) uses Console, Stdout, Stdin, files {
  // `files.read` is for input that's redirected from a file.
  claim never uses files except [files.read, saves.save]
  claim never uses saves.save except [obey]

  // The computer plays the deal and the level that were asked for, and only a swap changes sides.
  claim before computer_turn(now) {
    now.setup.seed == old history.setup.seed and now.setup.level == old history.setup.level
  }

  claim before computer_turn(now) {
    take_turn returned :swapped or now.setup == old history.setup
  }

  // Turns go on until the ferry sails, there's a result only if it sails, and only you end the
  // game.
  claim before computer_turn(now) { not now.game.is_over() }
  claim before your_turn(now, _) { not now.game.is_over() }
  claim before words.sailing(final) { final.is_over() }
  claim if succeeds { (after_sailing returned :quit) != (your_turn returned :quit) }

  // Only input that can't be read ends a game in an error.
  claim fails == (io.Reader.read_line failed _)

  // Each turn starts from the game that the one before left, and the result is for the last.
  claim before take_turn(now, _) { is_as_left(now, old history) }
  claim never uses words.sailing except [take_turn]

  // Passing can't go on forever, unless you take moves back or swap.
  claim has_gone_back() or computer_turn.calls.size <= turns_left(old history.game)
  claim has_gone_back() or your_turn.calls.size <= turns_left(old history.game)

  // Nothing that has been printed is held back while the computer thinks.
  claim before computer.choose(_, _) {
    after Console.print(_) returned _ { Stdout.flush called }
  }

  claim before hints.choose(_) {
    after Console.print(_) returned _ { Stdout.flush called }
  }

  var input = io.stdin()
  Console.print("{words.welcome()}\n")

  loop {
    invariant take_turn returned :swapped or history.setup == old history.setup
    invariant has_gone_back()
      or computer_turn.calls.size + your_turn.calls.size + turns_left(history.game)
        <= turns_left(old history.game)

    Console.print(picture.after_turn(history.game))
    if take_turn(edit history, edit input) is :quit { return }
  }
}

// Whether this is the game as the latest turn left it, or as play began if there's been none.
spec fn is_as_left(history: History, start: History) -> Bool {
  if take_turn called {
    last take_turn(left, _) returned _ and identical(history, left)
  } else {
    identical(history, start)
  }
}

spec fn has_gone_back() -> Bool { take_turn returned :took_back or take_turn returned :swapped }

// At most this many turns are left, since a turn shortens the mover's line, or else the next does.
spec fn turns_left(game: Game) -> Int {
  2 * (game.line(:you).size + game.line(:computer).size) + Int(game.line(game.mover).is_empty())
}

fn take_turn(edit history: History, edit input: io.Reader) -> Reply {
  claim before words.sailing(final) { identical(final, old history.game) }
  claim if succeeds { (words.sailing called) == (old history.game).is_over() }

  // Nothing happens but the mover's own turn, or what you ask for after sailing.
  claim before after_sailing(now, _) { identical(now, old history) }
  claim before your_turn(now, _) { identical(now, old history) }
  claim before computer_turn(now) { identical(now, old history) }
  claim if succeeds {
    (any your_turn(left, _) returned reply { reply == result and identical(history, left) })
      or (any after_sailing(left, _) returned reply {
        reply == result and identical(history, left)
      })
      or (any computer_turn(left) returned move {
        result == :moved(move) and identical(history, left)
      })
  }

  claim if succeeds {
    result.explains(old history, history)
  } else {
    identical(history, old history)
  }

  // Each move brings the end nearer, whatever has been taken back.
  claim if succeeds and result is :moved(_) {
    turns_left(history.game) < turns_left(old history.game)
  }

  claim fails == (io.Reader.read_line failed _)
  claim computer_turn.calls.size + your_turn.calls.size <= 1

  if history.game.has_sailed() { return after_sailing(edit history, edit input) }
  if history.game.mover is :you { return your_turn(edit history, edit input) }
  :moved(computer_turn(edit history))
}

fn computer_turn(edit history: History) -> Move {
  proved require history.game.mover is :computer and not history.game.is_over()

  claim before computer.choose(seen, asked) {
    identical(seen, old history.game) and asked == old history.setup.level
  }

  claim computer.choose returned result and history.follows(old history, result)

  flush_before_search()
  move = computer.choose(history.game, history.setup.level)
  match move {
    :park(placement) => park(edit history, placement.kind, placement.space) catch _ {
      panic("the computer chooses only placements that the game allows")
    }
    :pass => pass(edit history)
  }

  move
}

// A search can take seconds, and a pipe or a file gets nothing that's printed until a flush.
fn flush_before_search() {
  _ = Stdout.flush()  // Lost output is reported when the program exits.
}

fn your_turn(edit history: History, edit input: io.Reader) -> Reply {
  proved require history.game.mover is :you and not history.game.is_over()

  claim if succeeds { result.explains(old history, history) }

  // A pass is made for you only if you have nothing that can park. Any other move is a command's.
  claim before obey(now, _, _) { identical(now, old history) }
  claim if succeeds {
    if (old history.game).is_stuck() {
      result == :moved(:pass)
    } else {
      any ask(left, _, _) returned reply { reply == result and identical(history, left) }
    }
  }

  claim if succeeds { (result is :quit) == (ask returned :quit) }

  if history.game.placements().is_empty() {
    pass(edit history)
    return :moved(:pass)
  }

  reply = ask(edit history, :before_sailing, edit input)
  if reply is :quit { Console.print(words.leaving) }
  reply
}

fn after_sailing(edit history: History, edit input: io.Reader) -> Reply {
  proved require history.game.is_over()

  // Only an undo or a swap can change a game that has sailed.
  claim if succeeds {
    result is not :moved(_) and result.explains(old history, history)
  }

  claim if succeeds { ask returned result }

  Console.print("\n{words.sailing(history.game)}")
  ask(edit history, :sailed, edit input)
}

spec fn Stage.suits(self, game: Game) -> Bool {
  if self is :sailed { game.is_over() } else { game.mover is :you and not game.is_stuck() }
}

// Asks until you've moved, taken a move back, swapped or quit. The end of the input counts as
// quitting.
fn ask(edit history: History, stage: Stage, edit input: io.Reader) -> Reply {
  proved require stage.suits(history.game)

  // Nothing changes but by the one command that moves, undoes or swaps.
  claim before obey(now, _, _) { identical(now, old history) }
  claim if succeeds {
    result.explains(old history, history)
  } else {
    identical(history, old history)
  }

  claim if succeeds and result is :moved(_) {
    stage is :before_sailing
      and any obey(left, _, _) returned some(reply) { reply == result and identical(history, left) }
  }

  // What's obeyed is the line that you typed. Another is read only if that one changed nothing and
  // didn't quit, and you leave only by the command or at the end of the input.
  claim before obey(_, _, line) {
    last io.Reader.read_line returned some(typed) and line == typed.utf8_lossy()
  }

  claim before io.Reader.read_line(_, _) {
    after io.Reader.read_line(_, _) returned _ { last obey returned none }
  }

  claim if succeeds {
    (result is :quit) == (obey returned some(:quit) or io.Reader.read_line returned none)
  }

  claim fails == (io.Reader.read_line failed _)

  loop {
    Console.print(stage.prompt)
    line = input.read_line() else return :quit
    if obey(edit history, stage, line.utf8_lossy()) is some(reply) { return reply }
  }
}

// Answers one line. There's no reply if you have to be asked again.
fn obey(edit history: History, stage: Stage, line: Str) -> Reply? {
  proved require stage.suits(history.game)

  // You move exactly when you ask for an allowed placement or a pass before sailing, and it's that
  // move.
  claim if succeeds {
    match commands.parse(line) {
      some(:park(kind, space)) if (old history.game).allows(kind, space) =>
        result == :moved(:park(Placement { kind, space }))
      some(:pass) if stage is :before_sailing => result == :moved(:pass)
      some(:undo) if (old history).can_undo() => result == :took_back
      some(:swap) => result == :swapped
      some(:quit) => result == :quit
      else => result is none
    }
  }

  // A mistake or a question costs you nothing.
  claim if succeeds {
    if result is some(reply) {
      reply.explains(old history, history)
    } else {
      identical(history, old history)
    }
  }

  // Nothing is saved but this game, when you ask, under the name that you gave, and with `anyway`
  // only if you said so.
  claim before saves.save(name, saved, mode) {
    commands.parse(line) == :save(name, mode) and identical(saved, old history)
  }

  parsed = commands.parse(line)
  if stage is :sailed and parsed?.works_after_sailing() != true {
    Console.print(words.has_sailed)
    return none
  }

  command = parsed else {
    Console.print(words.not_a_command)
    return none
  }

  match command {
    :park(kind, space) => return try_parking(edit history, kind, space)
    :pass => {
      pass(edit history)
      return :moved(:pass)
    }
    :undo => return undo(edit history)
    :swap => {
      history.swap()
      Console.print("\n{words.swapped}")
      return :swapped
    }
    :quit => return :quit
    :show_spaces(kind) => show_spaces(history.game, kind)
    :hint => show_hint(history.game)
    :save(some(name), mode) => save(name, history, mode)
    :save(none, _) => Console.print(saves.name_rule)
    :moves => Console.print(record.text(history).trim_end())
    :help => Console.print(words.help())
  }

  none
}

fn try_parking(edit history: History, kind: Kind, space: Space) -> Reply? {
  park(edit history, kind, space) catch refusal {
    Console.print(words.refusal(:you, kind, space, refusal))
    return none
  }

  :moved(:park(Placement { kind, space }))
}

fn park(edit history: History, kind: Kind, space: Space) {
  claim succeeds == (old history.game).allows(kind, space)
  claim if succeeds {
    history.follows(old history, :park(Placement { kind, space }))
  } else {
    identical(history, old history)
  }

  before = history.game
  history.park(kind, space)

  vehicle = history.game.deck.parked.last() else panic("a vehicle was just parked")
  Console.print("\n{words.parked(vehicle)}")
  if words.stranded(before, history.game) is some(news) { Console.print(news) }
}

fn pass(edit history: History) {
  proved require not history.game.is_over() and history.game.permits(:pass)

  claim history.follows(old history, :pass)

  Console.print("\n{words.passing(history.game)}")
  history.pass()
}

fn undo(edit history: History) -> Reply? {
  move = history.undo() else {
    Console.print(words.nothing_to_undo)
    return none
  }

  Console.print("\n{words.taken_back(move)}")
  :took_back
}

fn save(name: saves.Name, history: History, mode: saves.Mode) {
  saves.save(name, history, mode) catch e {
    Console.print(match e {
      saves.WouldLose(_) => words.save_would_lose(name)
      io.Error(_) => words.save_failed(name)
    })

    return
  }

  Console.print(words.saved(name))
}

// This works for any vehicle, so that you can see where the computer's could go too.
fn show_spaces(game: Game, kind: Kind) {
  spaces = game.deck.spaces(kind)
  if not spaces.is_empty() { Console.print(picture.with_choices(game, spaces)) }
  Console.print(words.choices(kind, spaces))
}

fn show_hint(game: Game) {
  proved require game.mover is :you and not game.is_stuck()

  // What's printed is the hint for this game.
  claim before hints.choose(seen) { identical(seen, game) }
  claim before words.hint(move) { hints.choose returned move }
  claim any words.hint returned line { Console.print(line) called }

  flush_before_search()
  Console.print(words.hint(hints.choose(game)))
}
