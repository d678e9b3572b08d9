// What you can ask for without using a turn: a hint, a vehicle's spaces and the record.
import server/scenarios
import ./games { hints_against_easy, moves_12 }
import ./helpers {
  answers, command, opening, pictures, sailed_prompt, told, transcript, turns_told, with_machine,
}

fn hints_given(output: Str) -> List<Text> {
  output.lines().filter_map(line => Text(try line.strip_prefix("Try: ")))
}

test "a game played by the hints tells every turn, and asks only when you can park" with scenarios {
  with_machine(() => {
    var outputs = ""
    for seed in [1, 2, 17, 22, 124] {
      turns = hints_against_easy(u64(seed))
      moves = turns
        .filter(((mover, move)) => mover is :you and move is not :pass)
        .map(turn => command(turn.1))
      output =
        transcript("--seed {seed} --level easy", moves.map(move => "hint\n{move}\n").join(""))

      expect turns_told(output) == turns.map(((mover, move)) => told(mover, move))
      expect pictures(output) == turns.size + 1
      expect hints_given(output) == moves
      outputs.add(output)
    }

    // These games have to include a forced pass by each side, and a win for you.
    for said in ["so you pass.", "so it passes.", "\nYou win!\n"] { expect outputs.contains(said) }
  })
}

test "the hint is a pass when only a pass is sure to win, at every level" with scenarios {
  with_machine(() => {
    won = transcript("--seed 12", "{moves_12}hint\npass\nhint\ncar B13\n")
    expect hints_given(won) == ["pass", "car B13"]
    expect won.ends_with("\nYou win with the last vehicle aboard!\n{sailed_prompt}")

    // Asking twice makes no move, so you can still park and lose.
    lost = transcript(
      "--seed 172 --level easy",
      "van A1\nbus E1\nbus D1\nvan C10\ntrailer E8\ncar B12\nhint\nhint\ncar C13\n",
    )
    expect lost.contains(
      "Your move?\nTry: pass\nYour move?\nTry: pass\nYour move?\n\nYou park a car"
    )
    expect lost.ends_with("\nThe computer wins with the last vehicle aboard.\n{sailed_prompt}")

    left = transcript(
      "--seed 92",
      "trailer B1\nvan E4\ncar D9\ntrailer C6\ncar E1\ncar F1\ncar A7\nhint\npass\nquit\n",
    )
    expect left.contains("Try: pass\nYour move?\n\nYou pass. A bus is turned away.\n")

    hard =
      transcript("--seed 77 --level hard", "van B1\ncar C8\nbus F1\ntrailer C10\ncar B12\nhint\n")
    expect hints_given(hard) == ["pass"]
  })
}

test "the hint is a placement when a pass isn't the only sure win" with scenarios {
  (arguments, moves, hint) = each(
    ("--seed 9 --level easy --second", "trailer D1\ntrailer D6\nbus E10\nbus C8", "car B13"),
    ("--seed 13 --second", "van E1\nbus C6\ntrailer B8\nvan D9", "car D12"),
  )
  with_machine(() => {
    expect hints_given(transcript(arguments, "{moves}\nhint\nquit\n")) == [hint]
  })
}

test "a vehicle's name shows its spaces, even if you can't pick it" with scenarios {
  with_machine(() => {
    output = transcript("--seed 7", "bus C1\nbus\n")
    expect output.contains("There's no bus in the front 3 of your line.")
    expect output.contains("\n 1 |   .     *     *     *     *     .   |\n")
    expect output.contains("\nA bus has 4 spaces.")
  })
}

test "moves prints the game so far, and costs no turn" with scenarios {
  with_machine(() => {
    output = transcript("--seed 13 --second", "van E1\ncar D1\nmoves\npass\nmoves\n")
    expect output.ends_with("""
      Your move?
      seed 13
      level normal
      first computer
      computer trailer C1
      you van E1
      computer bus D5
      you pass
      computer bus C8
      Your move?
      You leave the dock before the ferry sails.\n
      """)
  })
}

test "a vehicle's spaces follow the deck, and asking for them uses no turn" with scenarios {
  with_machine(() => {
    said = answers("--seed 7", "bus C1\nbus\ntrailer B1\nTRL\ncar A5\ncar\nquit\n")
    expect said[1] == "There's no bus in the front 3 of your line.\n"
    for (at, kind, spaces) in [(2, "bus", 4), (4, "trailer", 12), (6, "car", 24)] {
      expect said[at].ends_with("\nA {kind} has {spaces} spaces. Its nose can go on a *.\n")
      expect said[at].count("  *  ") == spaces and pictures(said[at]) == 1
    }

    expect said[4].contains("\n 1 |   .   /trl\\   *   /trl\\   *     *   |\n")
    expect said[5].starts_with("\nYou park a car at A5 for $20: up lane B, over to A6.\n")

    // The car has sealed off A1 to A4.
    expect said[6].contains("\n 1 |   .   /trl\\   *   /trl\\   *     *   |\n")
    expect said[6].contains("\n 7 |   *     .     *   |:::|   *     .   |")
  })
}

test "the largest seed has a hint and a record, after hard has started" with scenarios {
  set_time_limit(120s)

  with_machine(() => {
    said = answers("--seed 18446744073709551615 --level hard --second", "hint\nmoves\nquit\n")
    expect said[0].starts_with(opening("seed 18446744073709551615, hard"))
    expect said[1..] == [
      "Try: bus C1\n",
      "seed 18446744073709551615\nlevel hard\nfirst computer\ncomputer van B1\n",
      "You leave the dock before the ferry sails.\n",
    ]
  })
}
