// These tests run the real main on a simulated machine.
import server/scenarios { CommandResult, run_command }
import ./ferry { Kind, Space, lane_count, row_count }
import ./game
import ./picture
import ./sessions/games { hints_against_easy, losing_moves_12, moves_12 }
import ./sessions/helpers {
  command, pictures, sailed_prompt, told, transcript, turns_told, with_machine,
}
import ./words

// The output of a game that had moves left over, each of which has to be turned down.
fn up_to_result(output: Str) -> Text {
  (played, some(rest)) = output.cut_text(sailed_prompt) else panic("the ferry didn't sail")
  expect rest.replace("The ferry has sailed.\n{sailed_prompt}", "") == ""
  played
}

// A player who tries every vehicle in every square, turn after turn, and so is mostly refused.
fn stubborn_player() -> Text {
  var tries = ""
  for kind in Kind.all.reversed() {
    for row in 0..row_count {
      for lane in 0..lane_count { tries.add("{kind.name} {Space { lane, row }.name()}\n") }
    }
  }

  tries.repeat(10)
}

// Adds up the fares of the vehicles that are drawn on the last deck with this paint.
fn fares_in_picture(output: Str, paint: Str) -> Int {
  rows = output.lines().filter(line => line.slice(2, 4) == " |").last_items(row_count)
  var total = 0
  for row in 0..row_count - 1 {
    for left in 6..42 by 6 {
      if rows[row + 1][left..left + 3] != paint { continue }
      total += match rows[row][left..left + 3] {
        "car" => 20
        "van" => 40
        "bus" => 70
        "trl" => 100
        else => 0
      }
    }
  }

  total
}

test "a whole game prints the deck each turn, and totals the fares of what's drawn" with scenarios {
  arguments = "--seed {each(1, 2, 3)} {each("--level easy", "--second")}"
  with_machine(() => {
    output = up_to_result(transcript(arguments, stubborn_player()))
    turns = output.lines().count(line => line.contains(" for $") or line.ends_with("turned away."))
    expect turns >= 8 and pictures(output) == turns + 1

    [sails, yours, computers, _] = output.lines().last_items(4) else panic("there's no ending")
    expect sails == "The ferry sails!"
    expect yours.words().get(1) == "${fares_in_picture(output, "###")}"
    expect computers.words().get(1) == "${fares_in_picture(output, ":::")}"
  })
}

test "you start, unless you give --second" with scenarios {
  with_machine(() => {
    expect turns_told(transcript("--seed 7", "car A1\n"))[0] == "You park a car at A1"
    expect turns_told(transcript("--seed 7 --second", "car A1\n"))[0]
      .starts_with("The computer parks")
  })
}

test "the computer plays at the level that's asked for, which is normal by default" with scenarios {
  // Each level opens this deal in its own way.
  openings =
    Level.all.map(level => told(:computer, computer.choose(game.deal(2, :computer), level)))
  expect Set.of(openings).size == 3

  with_machine(() => {
    for level in Level.all {
      output = transcript("--seed 2 --second --level {level.name}", "")
      expect output.starts_with("LAST CAR ABOARD (seed 2, {level.name})\n")
      expect turns_told(output) == [openings[Int(level)]]
    }

    expect transcript("--seed 2 --second", "") == transcript("--seed 2 --second --level normal", "")
  })
}

test "a game played by the hints tells every turn, and asks only when you can park" with scenarios {
  with_machine(() => {
    var outputs = ""
    for seed in [1, 2, 17, 22, 124] {
      turns = hints_against_easy(u64(seed))
      moves = turns
        .filter(((mover, move)) => mover is :you and move is not :pass)
        .map(turn => command(turn.1))
      output =
        transcript("--seed {seed} --level easy", moves.map(move => "hint\n{move}\n").join(""))

      expect turns_told(output) == turns.map(((mover, move)) => told(mover, move))
      expect pictures(output) == turns.size + 1
      expect hints_given(output) == moves
      outputs.add(output)
    }

    // These games have to include a forced pass by each side, and a win for you.
    for said in ["so you pass.", "so it passes.", "\nYou win!\n"] { expect outputs.contains(said) }
  })
}

fn hints_given(output: Str) -> List<Text> {
  output.lines().filter_map(line => Text(try line.strip_prefix("Try: ")))
}

test "the hint is a pass when only a pass is sure to win, at every level" with scenarios {
  with_machine(() => {
    won = transcript("--seed 12", "{moves_12}hint\npass\nhint\ncar B13\n")
    expect hints_given(won) == ["pass", "car B13"]
    expect won.ends_with("\nYou win with the last vehicle aboard!\n{sailed_prompt}")

    // Asking twice makes no move, so you can still park and lose.
    lost = transcript(
      "--seed 172 --level easy",
      "van A1\nbus E1\nbus D1\nvan C10\ntrailer E8\ncar B12\nhint\nhint\ncar C13\n",
    )
    expect lost.contains(
      "Your move?\nTry: pass\nYour move?\nTry: pass\nYour move?\n\nYou park a car"
    )
    expect lost.ends_with("\nThe computer wins with the last vehicle aboard.\n{sailed_prompt}")

    left = transcript(
      "--seed 92",
      "trailer B1\nvan E4\ncar D9\ntrailer C6\ncar E1\ncar F1\ncar A7\nhint\npass\nquit\n",
    )
    expect left.contains("Try: pass\nYour move?\n\nYou pass. A bus is turned away.\n")

    hard =
      transcript("--seed 77 --level hard", "van B1\ncar C8\nbus F1\ntrailer C10\ncar B12\nhint\n")
    expect hints_given(hard) == ["pass"]
  })
}

test "the hint is a placement when a pass isn't the only sure win" with scenarios {
  (arguments, moves, hint) = each(
    ("--seed 9 --level easy --second", "trailer D1\ntrailer D6\nbus E10\nbus C8", "car B13"),
    ("--seed 13 --second", "van E1\nbus C6\ntrailer B8\nvan D9", "car D12"),
  )
  with_machine(() => {
    expect hints_given(transcript(arguments, "{moves}\nhint\nquit\n")) == [hint]
  })
}

test "each turn is followed by what it strands, and by the deck as it then is" with scenarios {
  turns = hints_against_easy(22)
  var replay = game.deal(22, :you), input = ""
  var expected =
    "LAST CAR ABOARD (seed 22, easy)\n\n{words.welcome()}\n\n{picture.after_turn(replay)}\n"
  for (mover, move) in turns {
    before = replay
    match move {
      :park(placement) => {
        if mover is :you {
          input.add("{command(move)}\n")
          expected.add("Your move?\n")
        }

        replay.park(placement.kind, placement.space)
        expected.add("\n{words.parked(replay.deck.parked[before.deck.parked.size])}\n")
        if words.stranded(before, replay) is some(news) { expected.add("{news}\n") }
      }
      :pass => {
        replay.pass()
        expected.add("\n{words.passing(before)}\n")
      }
    }

    expected.add("{picture.after_turn(replay)}\n")
  }

  expected.add("\n{words.sailing(replay)}\n{sailed_prompt}")
  expect expected.contains("That leaves no space for")
  with_machine(() => {
    expect transcript("--seed 22 --level easy", input) == expected
  })
}

test "a vehicle's name shows its spaces, even if you can't pick it" with scenarios {
  with_machine(() => {
    output = transcript("--seed 7", "bus C1\nbus\n")
    expect output.contains("There's no bus in the front 3 of your line.")
    expect output.contains("\n 1 |   .     *     *     *     *     .   |\n")
    expect output.contains("\nA bus has 4 spaces.")
  })
}

test "without --seed, games get different queues" with scenarios {
  with_machine(() => {
    openings = List.filled_by(3, _ => Text(transcript("", "").cut('\n').1 else ""))
    expect Set.of(openings).size > 1
  })
}

test "a player who only passes earns nothing" with scenarios {
  with_machine(() => {
    output = up_to_result(transcript("--seed 7", "pass\n".repeat(10)))
    expect output.contains("\nYou pass. A car is turned away.\n")
    expect output.contains("  You         $0  nothing aboard\n")
    expect output.ends_with("\nThe computer wins.\n")
  })
}

test "mistakes and questions don't use up a turn" with scenarios {
  with_machine(() => {
    output = transcript("--seed 7", "bus C1\ntrailer A1\nboat\n\nhelp\ntrailer\nhint\ncar A1\n")
    for said in [
      "There's no bus in the front 3 of your line.",
      "The trailer can't park at A1: the tilt would be -15, and the limit is 10.",
      "Type one of these, with a square from A1 to F14:",
      "A lane change needs both",
      "A trailer has 4 spaces.",
      "Try: trailer B1",
    ] {
      expect output.contains(said)
    }

    plain = transcript("--seed 7", "car A1\n")
    expect output.cut_text("You park a").1 == plain.cut_text("You park a").1
    expect plain.contains("You park a car at A1 for $20: up lane B, over to A1.\n")
  })
}

test "a refusal is told with the deck's own reason" with scenarios {
  with_machine(() => {
    // The computer's trailers go to D1 and D6.
    output = transcript("--seed 7", "trailer B1\ncar A5\ncar C14\ncar D2\ncar F9\ncar A1\n")
    for said in [
      "C14: it's 2 squares long, and the deck ends at row 14.",
      "D2: the trailer at D1 is in the way.",
      "F9: it has to touch the bow or another vehicle.",
      "A1: it can't steer there from the ramp.",
    ] {
      expect output.contains("\nThe car can't park at {said}\n")
    }
  })
}

fn refusals_told(output: Str) -> List<Text> {
  output.lines().filter(line => line.contains(" can't park at ")).map(line => Text(line))
}

test "a refusal tells a space that the tilt forbids from one that's sealed off" with scenarios {
  with_machine(() => {
    tipping = transcript("--seed 150", "trailer C1\nbus D5\ncar D1\ncar D3\ncar D5\nquit\n")
    expect refusals_told(tipping) == [
      "The car can't park at D1: it would tip the deck on the way.",
      "The car can't park at D3: it would tip the deck on the way.",
      "The car can't park at D5: the bus at D5 is in the way.",
    ]

    sealed = transcript("--seed 13 --second", "van E1\ncar D1\nbus D1\ncar C10\nquit\n")
    expect refusals_told(sealed) == [
      "The car can't park at D1: it can't steer there from the ramp.",
      "The bus can't park at D1: it can't steer there from the ramp.",
      "The car can't park at C10: it has to touch the bow or another vehicle.",
    ]

    mixed = transcript(
      "--seed 147 --level easy --second",
      "trailer D1\ntrailer E6\nvan E1\nvan A1\nvan F1\nvan E13\nquit\n",
    )
    expect refusals_told(mixed) == [
      "The van can't park at E1: it would tip the deck on the way.",
      "The van can't park at A1: the van at A1 is in the way.",
      "The van can't park at F1: the tilt would be +12, and the limit is 10.",
      "The van can't park at E13: it's 3 squares long, and the deck ends at row 14.",
    ]
  })
}

test "the seed that a game prints plays that game again" with scenarios {
  with_machine(() => {
    output = transcript("--second", "pass\npass\n")
    seed = output.cut_text("(seed ").1?.cut(',').0 else panic("no seed was printed")
    expect transcript("--second --seed {seed}", "pass\npass\n") == output
  })
}

test "quitting, or the end of the input, leaves without a result" with scenarios {
  input = each("", "quit\npass\n")
  with_machine(() => {
    output = transcript("--seed 1", input)
    expect output.ends_with("Your move?\nYou leave the dock before the ferry sails.\n")
    expect pictures(output) == 1
  })
}

test "a line that's nearly a command neither moves nor quits" with scenarios {
  line =
    each("q", "-", "quit now", "pass car", "swap now", "swapp", "trailer B1 and then some more")
  with_machine(() => {
    output = transcript("--seed 7", "{line}\ncar A1\n")
    expect output.count("Type one of these") == 1
    expect turns_told(output)[0] == "You park a car at A1"
  })
}

test "a bad option is refused before the game starts" with scenarios {
  arguments = each(
    "--seed -1",
    "--seed 18446744073709551616",
    "--level expert",
    "extra",
    "--load",
    "--load ''",
    "--load ../x",
    "--load x.ferry",
    "--load x --seed 1",
    "--level normal --load x",
    "--load x --second",
  )
  with_machine(() => {
    CommandResult { exit_code, stdout, .. } = run_command(arguments)
    expect exit_code == 2 and stdout == ""
  })
}

test "moves prints the game so far, and costs no turn" with scenarios {
  with_machine(() => {
    output = transcript("--seed 13 --second", "van E1\ncar D1\nmoves\npass\nmoves\n")
    expect output.ends_with("""
      Your move?
      seed 13
      level normal
      first computer
      computer trailer C1
      you van E1
      computer bus D5
      you pass
      computer bus C8
      Your move?
      You leave the dock before the ferry sails.\n
      """)
  })
}

test "after sailing, quitting prints nothing, and other lines are turned down" with scenarios {
  with_machine(() => {
    ending = transcript("--seed 12", losing_moves_12)
    expect transcript("--seed 12", "{losing_moves_12}QUIT\nundo\n") == ending
    expect transcript("--seed 12", "{losing_moves_12}\ncar\ncar A4\nboat\nundo 2\nswap sides\n")
      == ending + "The ferry has sailed.\n{sailed_prompt}".repeat(6)
  })
}
