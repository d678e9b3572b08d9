// Last Car Aboard: a packing duel on a ferry deck.
import cli
import ./computer { Level }
import ./history { History, Setup }
import ./play

// A packing duel on a ferry deck, against the computer. Type help in the game for the rules.
data Options {
  seed: u64?,              // the same seed deals the same queue
  level: Level = :normal,  // how far ahead the computer looks
  second: Bool,            // let the computer start
}

Options is cli.Cli { level as "--level" }

fn main() -> u8 {
  // The game is played as the options ask.
  claim before play.run(history) {
    history.turns.is_empty() and any cli.read<Options>(_, _, _, _, _) returned options {
      (history.setup.first is :computer) == options.second
        and (options.seed is none or options.seed == history.setup.seed)
        and history.setup.level == options.level
    }
  }

  options = cli.read<Options>("last-car-aboard") catch e { return cli.report(e) }
  seed = options.seed else u64(Random.below(1_000_000))  // That's short enough to type again.
  setup = Setup { seed, level: options.level, first: if options.second { :computer } else { :you } }

  Console.print("LAST CAR ABOARD (seed {seed}, {options.level.name})\n")
  play.run(History(setup))
  0
}
