// Last Car Aboard: a packing duel on a ferry deck.
import cli
import io
import system
import ./computer { Level }
import ./history { History, Setup }
import ./play
import ./saves
import ./words

// A packing duel on a ferry deck, against the computer. Type help in the game for the rules.
data Options {
  seed: u64?,          // the same seed deals the same queue
  level: Level?,       // how far ahead the computer looks (normal by default)
  second: Bool,        // let the computer start
  load: cli.AnyText?,  // go on with the game that's saved in NAME.ferry
}
  where load is none or (seed is none and level is none and not second),
    "--load can't be given with --seed, --level or --second"

Options is cli.Cli { level as "--level", load as "--load NAME" }

fn main() -> u8 {
  // The game is played as the options ask, or else it's the one that was loaded by their name.
  claim before play.run(history) {
    any cli.read<Options>(_, _, _, _, _) returned options {
      if options.load is some(word) {
        any saves.load(typed) returned loaded {
          typed == word.text() and identical(history, loaded)
        }
      } else {
        history.turns.is_empty()
          and not history.setup.is_swapped
          and (history.setup.first is :computer) == options.second
          and (options.seed is none or options.seed == history.setup.seed)
          and history.setup.level == (options.level else :normal)
      }
    }
  }

  // Nothing is printed if the file is refused.
  claim before Console.print(_) { not saves.load failed _ }
  claim before saves.load(_) { Console.print never called }
  claim if saves.load failed _ { succeeds and result == 1 }

  options = cli.read<Options>("last-car-aboard") catch e { return cli.report(e) }
  history = if options.load is some(word) {
    typed = saves.Spelling.of(word.text()) else return cli.report(
      cli.invalid("last-car-aboard", system.unquoted_line("--load: {saves.name_rule}"))
    )

    saves.load(typed) catch e {
      io.print_error("last-car-aboard: {e.name}.ferry: {e.reason}")
      return 1
    }
  } else {
    new_game(options)
  }

  Console.print("{words.title(history.setup)}\n")
  play.run(history)
  0
}

fn new_game(options: Options) -> History {
  History(Setup {
    seed: options.seed else u64(Random.below(1_000_000)),  // That's short enough to type again.
    level: options.level else :normal,
    first: if options.second { :computer } else { :you },
  })
}
