// Asks for your commands, and answers each of them.
import io
import ./actions
import ./commands
import ./ferry { Kind, Space }
import ./game { Game, Move, Placement }
import ./hints
import ./history { History }
import ./picture
import ./record
import ./saves
import ./words

// What ends a turn, or the wait after sailing.
pub type Reply = moved(Move) | took_back | swapped | quit

// Whether this reply is all that happened between the two histories. It's claimed of one line, of
// a prompt with all of its mistakes, and in play.stet of any turn.
pub spec fn Reply.explains(self, before: History, after: History) -> Bool {
  match self {
    :moved(move) => after.follows(before, move)
    :took_back => after.undoes(before)
    :swapped => after.swaps(before)
    :quit => identical(after, before)
  }
}

pub table Stage  | prompt: Str {
  before_sailing | words.your_move_prompt
  sailed         | words.sailed_prompt
}

pub spec fn Stage.suits(self, game: Game) -> Bool {
  if self is :sailed { game.is_over() } else { game.mover is :you and not game.is_stuck() }
}

// Asks until you've moved, taken a move back, swapped or quit. The end of the input counts as
// quitting.
pub fn ask(edit history: History, stage: Stage, edit input: io.Reader) -> Reply {
  proved require stage.suits(history.game)

  // Nothing changes but by the one command that moves, undoes or swaps.
  claim before obey(now, _, _) { identical(now, old history) }
  claim if succeeds {
    result.explains(old history, history)
  } else {
    identical(history, old history)
  }

  claim if succeeds and result is :moved(_) {
    stage is :before_sailing
      and any obey(left, _, _) returned some(reply) { reply == result and identical(history, left) }
  }

  // What's obeyed is the line that you typed. Another is read only if that one changed nothing and
  // didn't quit, and you leave only by the command or at the end of the input.
  claim before obey(_, _, line) {
    last io.Reader.read_line returned some(typed) and line == typed.utf8_lossy()
  }

  claim before io.Reader.read_line(_, _) {
    after io.Reader.read_line(_, _) returned _ { last obey returned none }
  }

  claim if succeeds {
    (result is :quit) == (obey returned some(:quit) or io.Reader.read_line returned none)
  }

  claim fails == (io.Reader.read_line failed _)

  loop {
    Console.print(stage.prompt)
    line = input.read_line() else return :quit
    if obey(edit history, stage, line.utf8_lossy()) is some(reply) { return reply }
  }
}

// Answers one line. There's no reply if you have to be asked again.
fn obey(edit history: History, stage: Stage, line: Str) -> Reply? {
  proved require stage.suits(history.game)

  // You move exactly when you ask for an allowed placement or a pass before sailing, and it's that
  // move.
  claim if succeeds {
    match commands.parse(line) {
      some(:park(kind, space)) if (old history.game).allows(kind, space) =>
        result == :moved(:park(Placement { kind, space }))
      some(:pass) if stage is :before_sailing => result == :moved(:pass)
      some(:undo) if (old history).can_undo() => result == :took_back
      some(:swap) => result == :swapped
      some(:quit) => result == :quit
      else => result is none
    }
  }

  // A mistake or a question costs you nothing.
  claim if succeeds {
    if result is some(reply) {
      reply.explains(old history, history)
    } else {
      identical(history, old history)
    }
  }

  // Nothing is saved but this game, when you ask, under the name that you gave, and with `anyway`
  // only if you said so.
  claim before saves.save(name, saved, mode) {
    commands.parse(line) == :save(name, mode) and identical(saved, old history)
  }

  parsed = commands.parse(line)
  if stage is :sailed and parsed?.works_after_sailing() != true {
    Console.print(words.has_sailed)
    return none
  }

  command = parsed else {
    Console.print(words.not_a_command)
    return none
  }

  match command {
    :park(kind, space) => return try_parking(edit history, kind, space)
    :pass => {
      actions.pass(edit history)
      return :moved(:pass)
    }
    :undo => return undo(edit history)
    :swap => {
      history.swap()
      Console.print("\n{words.swapped}")
      return :swapped
    }
    :quit => return :quit
    :show_spaces(kind) => show_spaces(history.game, kind)
    :hint => show_hint(history.game)
    :save(some(name), mode) => save(name, history, mode)
    :save(none, _) => Console.print(saves.name_rule)
    :moves => Console.print(record.text(history).trim_end())
    :help => Console.print(words.help())
  }

  none
}

fn try_parking(edit history: History, kind: Kind, space: Space) -> Reply? {
  actions.park(edit history, kind, space) catch refusal {
    Console.print(words.refusal(:you, kind, space, refusal))
    return none
  }

  :moved(:park(Placement { kind, space }))
}

fn undo(edit history: History) -> Reply? {
  move = history.undo() else {
    Console.print(words.nothing_to_undo)
    return none
  }

  Console.print("\n{words.taken_back(move)}")
  :took_back
}

fn save(name: saves.Name, history: History, mode: saves.Mode) {
  saves.save(name, history, mode) catch e {
    Console.print(match e {
      saves.WouldLose(_) => words.save_would_lose(name)
      io.Error(_) => words.save_failed(name)
    })

    return
  }

  Console.print(words.saved(name))
}

// This works for any vehicle, so that you can see where the computer's could go too.
fn show_spaces(game: Game, kind: Kind) {
  spaces = game.deck.spaces(kind)
  if not spaces.is_empty() { Console.print(picture.with_choices(game, spaces)) }
  Console.print(words.choices(kind, spaces))
}

fn show_hint(game: Game) {
  proved require game.mover is :you and not game.is_stuck()

  // What's printed is the hint for this game.
  claim before hints.choose(seen) { identical(seen, game) }
  claim before words.hint(move) { hints.choose returned move }
  claim any words.hint returned line { Console.print(line) called }

  actions.flush_before_search()
  Console.print(words.hint(hints.choose(game)))
}
