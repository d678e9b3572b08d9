// A game as text: three lines of heading, and then a line for each turn.
import ./history { History, Setup }
import ./words

pub fn text(history: History) -> Text {
  Setup { seed, level, first } = history.setup
  var lines = "seed {seed}\nlevel {level.name}\nfirst {first.name}\n"
  for turn in history.turns {
    lines.add("{turn.before.mover.name} {words.command(turn.move)}\n")
  }

  lines
}
