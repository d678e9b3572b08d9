// Whole games: what each turn prints, the result, and leaving.
import server/scenarios
import /src/ferry { Kind, Space, lane_count, row_count }
import /src/game
import /src/picture
import /src/words
import ./games { hints_against_easy, losing_moves_12 }
import ./helpers { answers, command, opening, pictures, sailed_prompt, transcript, with_machine }

// The output of a game that had moves left over, each of which has to be turned down.
fn up_to_result(output: Str) -> Text {
  (played, some(rest)) = output.cut_text(sailed_prompt) else panic("the ferry didn't sail")
  expect rest.replace("The ferry has sailed.\n{sailed_prompt}", "") == ""
  played
}

// A player who tries every vehicle in every square, turn after turn, and so is mostly refused.
fn stubborn_player() -> Text {
  var tries = ""
  for kind in Kind.all.reversed() {
    for row in 0..row_count {
      for lane in 0..lane_count { tries.add("{kind.name} {Space { lane, row }.name()}\n") }
    }
  }

  tries.repeat(10)
}

// Adds up the fares of the vehicles that are drawn on the last deck with this paint.
fn fares_in_picture(output: Str, paint: Str) -> Int {
  rows = output.lines().filter(line => line.slice(2, 4) == " |").last_items(row_count)
  var total = 0
  for row in 0..row_count - 1 {
    for left in 6..42 by 6 {
      if rows[row + 1][left..left + 3] != paint { continue }
      total += match rows[row][left..left + 3] {
        "car" => 20
        "van" => 40
        "bus" => 70
        "trl" => 100
        else => 0
      }
    }
  }

  total
}

test "README.md's first game goes as it's shown there" with scenarios {
  with_machine(() => {
    said =
      answers("--seed 32 --level easy", "trailer C1\ntrailer B5\nvan C9\nbus F6\nvan F10\nquit\n")
    expect said[1].contains(
      "\nThe computer parks a trailer at F1 for $100: up lane E, over to F1.\n"
    )
    expect said[5].starts_with("""

      You park a van at F10 for $40: up lane E, over to F10.
      That leaves no space for the computer's car or van or trailer.\n
      """)
    expect said[5].ends_with("""
      The ferry sails!
        You       $350  2 vans, 1 bus, 2 trailers
        Computer  $280  1 van, 2 buses, 1 trailer
      You win!
      {sailed_prompt}
      """)
  })
}

test "a whole game prints the deck each turn, and totals the fares of what's drawn" with scenarios {
  arguments = "--seed {each(1, 2, 3)} {each("--level easy", "--second")}"
  with_machine(() => {
    output = up_to_result(transcript(arguments, stubborn_player()))
    turns = output.lines().count(line => line.contains(" for $") or line.ends_with("turned away."))
    expect turns >= 8 and pictures(output) == turns + 1

    [sails, yours, computers, _] = output.lines().last_items(4) else panic("there's no ending")
    expect sails == "The ferry sails!"
    expect yours.words().get(1) == "${fares_in_picture(output, "###")}"
    expect computers.words().get(1) == "${fares_in_picture(output, ":::")}"
  })
}

test "each turn is followed by what it strands, and by the deck as it then is" with scenarios {
  turns = hints_against_easy(22)
  var replay = game.deal(22, :you), input = ""
  var expected = "{opening("seed 22, easy")}{picture.after_turn(replay)}\n"
  for (mover, move) in turns {
    before = replay
    match move {
      :park(placement) => {
        if mover is :you {
          input.add("{command(move)}\n")
          expected.add("Your move?\n")
        }

        replay.park(placement.kind, placement.space)
        expected.add("\n{words.parked(replay.deck.parked[before.deck.parked.size])}\n")
        if words.stranded(before, replay) is some(news) { expected.add("{news}\n") }
      }
      :pass => {
        replay.pass()
        expected.add("\n{words.passing(before)}\n")
      }
    }

    expected.add("{picture.after_turn(replay)}\n")
  }

  expected.add("\n{words.sailing(replay)}\n{sailed_prompt}")
  expect expected.contains("That leaves no space for")
  with_machine(() => {
    expect transcript("--seed 22 --level easy", input) == expected
  })
}

test "a player who only passes earns nothing" with scenarios {
  with_machine(() => {
    output = up_to_result(transcript("--seed 7", "pass\n".repeat(10)))
    expect output.contains("\nYou pass. A car is turned away.\n")
    expect output.contains("  You         $0  nothing aboard\n")
    expect output.ends_with("\nThe computer wins.\n")
  })
}

test "quitting, or the end of the input, leaves without a result" with scenarios {
  input = each("", "quit\npass\n")
  with_machine(() => {
    output = transcript("--seed 1", input)
    expect output.ends_with("Your move?\nYou leave the dock before the ferry sails.\n")
    expect pictures(output) == 1
  })
}

test "after sailing, quitting prints nothing, and other lines are turned down" with scenarios {
  with_machine(() => {
    ending = transcript("--seed 12", losing_moves_12)
    expect transcript("--seed 12", "{losing_moves_12}QUIT\nundo\n") == ending
    expect transcript("--seed 12", "{losing_moves_12}\ncar\ncar A4\nboat\nundo 2\nswap sides\n")
      == ending + "The ferry has sailed.\n{sailed_prompt}".repeat(6)
  })
}

test "if you only pass, easy gets its whole line aboard, and your spare pass is turned down"
    with scenarios {
  with_machine(() => {
    said = answers("--seed 7 --level easy", "pass\n".repeat(10) + "\ncar\nquit\n")
    expect said[9].contains("\nThat leaves no space for your bus.\n")
    expect said[9].contains("\nYour front 3 have no space, so you pass. A bus is turned away.\n")
    expect said[9].ends_with("""
      The ferry sails!
        You         $0  nothing aboard
        Computer  $500  4 cars, 2 vans, 2 buses, 2 trailers
      The computer wins.
      {sailed_prompt}
      """)
    expect said[10..].join("") == "The ferry has sailed.\n{sailed_prompt}".repeat(3)
  })
}
