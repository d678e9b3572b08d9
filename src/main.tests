// These tests run the real main on a simulated machine.
import server/scenarios { CommandResult, run_command }
import ./ferry { Kind, Space, lane_count, row_count }

fn with_machine(scene: fn()) { scenarios.run(main, autostart: false, scene) }

fn transcript(arguments: Str, input: Str) -> Text {
  result = run_command(arguments, input: input)
  expect result.exit_code == 0 and result.stderr == ""
  result.stdout
}

fn pictures(output: Str) -> Int { output.count("_ bow _") }

// A player who tries every vehicle in every square, turn after turn, and so is mostly refused.
fn stubborn_player() -> Text {
  var tries = ""
  for kind in Kind.all.reversed() {
    for row in 0..row_count {
      for lane in 0..lane_count { tries.add("{kind.name} {Space { lane, row }.name()}\n") }
    }
  }

  tries.repeat(10)
}

// Adds up the fares of the vehicles that are drawn on the last deck with this paint.
fn fares_in_picture(output: Str, paint: Str) -> Int {
  rows = output.lines().filter(line => line.slice(2, 4) == " |").last_items(row_count)
  var total = 0
  for row in 0..row_count - 1 {
    for left in 6..42 by 6 {
      if rows[row + 1][left..left + 3] != paint { continue }
      total += match rows[row][left..left + 3] {
        "car" => 20
        "van" => 40
        "bus" => 70
        "trl" => 100
        else => 0
      }
    }
  }

  total
}

test "a whole game prints the deck each turn, and totals the fares of what's drawn" with scenarios {
  arguments = "--seed {each(1, 2, 3)} {each("--level easy", "--second")}"
  with_machine(() => {
    output = transcript(arguments, stubborn_player())
    turns = output.lines().count(line => line.contains(" for $") or line.ends_with("turned away."))
    expect turns >= 8 and pictures(output) == turns + 1

    [sails, yours, computers, _] = output.lines().last_items(4) else panic("there's no ending")
    expect sails == "The ferry sails!"
    expect yours.words().get(1) == "${fares_in_picture(output, "###")}"
    expect computers.words().get(1) == "${fares_in_picture(output, ":::")}"
  })
}

test "a player who only passes earns nothing" with scenarios {
  with_machine(() => {
    output = transcript("--seed 7", "pass\n".repeat(10))
    expect output.contains("\nYou pass. A car is turned away.\n")
    expect output.contains("  You         $0  nothing aboard\n")
    expect output.ends_with("\nThe computer wins.\n")
  })
}

test "mistakes and questions don't use up a turn" with scenarios {
  with_machine(() => {
    output = transcript("--seed 7", "bus C1\ntrailer A1\nboat\n\nhelp\ntrailer\nhint\ncar A1\n")
    for said in [
      "There's no bus in the front 3 of your line.",
      "The trailer can't park at A1: the tilt would be -15, and the limit is 10.",
      "Type one of these, with a square from A1 to F14:",
      "A lane change needs both",
      "A trailer has 4 spaces.",
      "Try: trailer B1",
    ] {
      expect output.contains(said)
    }

    plain = transcript("--seed 7", "car A1\n")
    expect output.cut_text("You park a").1 == plain.cut_text("You park a").1
    expect plain.contains("You park a car at A1 for $20: up lane B, over to A1.\n")
  })
}

test "the seed that a game prints plays that game again" with scenarios {
  with_machine(() => {
    output = transcript("--second", "pass\npass\n")
    seed = output.cut_text("(seed ").1?.cut(',').0 else panic("no seed was printed")
    expect transcript("--second --seed {seed}", "pass\npass\n") == output
  })
}

test "quitting, or the end of the input, leaves without a result" with scenarios {
  input = each("", "quit\npass\n")
  with_machine(() => {
    output = transcript("--seed 1", input)
    expect output.ends_with("Your move?\nYou leave the dock before the ferry sails.\n")
    expect pictures(output) == 1
  })
}

test "a bad option is refused before the game starts" with scenarios {
  arguments = each("--seed -1", "--seed 18446744073709551616", "--level expert", "extra")
  with_machine(() => {
    CommandResult { exit_code, stdout, .. } = run_command(arguments)
    expect exit_code == 2 and stdout == ""
  })
}
