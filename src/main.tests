// The options of a new game. The other tests of the whole program are in sessions/, by subject.
import server/scenarios { CommandResult, run_command }
import ./game
import ./sessions/helpers { told, transcript, turns_told, with_machine }

test "you start, unless you give --second" with scenarios {
  with_machine(() => {
    expect turns_told(transcript("--seed 7", "car A1\n"))[0] == "You park a car at A1"
    expect turns_told(transcript("--seed 7 --second", "car A1\n"))[0]
      .starts_with("The computer parks")
  })
}

test "the computer plays at the level that's asked for, which is normal by default" with scenarios {
  // Each level opens this deal in its own way.
  openings =
    Level.all.map(level => told(:computer, computer.choose(game.deal(2, :computer), level)))
  expect Set.of(openings).size == 3

  with_machine(() => {
    for level in Level.all {
      output = transcript("--seed 2 --second --level {level.name}", "")
      expect output.starts_with("LAST CAR ABOARD (seed 2, {level.name})\n")
      expect turns_told(output) == [openings[Int(level)]]
    }

    expect transcript("--seed 2 --second", "") == transcript("--seed 2 --second --level normal", "")
  })
}

test "without --seed, games get different queues" with scenarios {
  with_machine(() => {
    openings = List.filled_by(3, _ => Text(transcript("", "").cut('\n').1 else ""))
    expect Set.of(openings).size > 1
  })
}

test "the seed that a game prints plays that game again" with scenarios {
  with_machine(() => {
    output = transcript("--second", "pass\npass\n")
    seed = output.cut_text("(seed ").1?.cut(',').0 else panic("no seed was printed")
    expect transcript("--second --seed {seed}", "pass\npass\n") == output
  })
}

test "a bad option is refused before the game starts" with scenarios {
  arguments = each(
    "--seed -1",
    "--seed 18446744073709551616",
    "--level expert",
    "extra",
    "--load",
    "--load ''",
    "--load ../x",
    "--load x.ferry",
    "--load x --seed 1",
    "--level normal --load x",
    "--load x --second",
  )
  with_machine(() => {
    CommandResult { exit_code, stdout, .. } = run_command(arguments)
    expect exit_code == 2 and stdout == ""
  })
}
