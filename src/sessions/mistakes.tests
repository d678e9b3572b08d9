// Placements that are refused, and lines that aren't commands.
import server/scenarios
import ./helpers { transcript, turns_told, with_machine }

fn refusals_told(output: Str) -> List<Text> {
  output.lines().filter(line => line.contains(" can't park at ")).map(line => Text(line))
}

test "mistakes and questions don't use up a turn" with scenarios {
  with_machine(() => {
    output = transcript("--seed 7", "bus C1\ntrailer A1\nboat\n\nhelp\ntrailer\nhint\ncar A1\n")
    for said in [
      "There's no bus in the front 3 of your line.",
      "The trailer can't park at A1: the tilt would be -15, and the limit is 10.",
      "Type one of these, with a square from A1 to F14:",
      "A lane change needs both",
      "A trailer has 4 spaces.",
      "Try: trailer B1",
    ] {
      expect output.contains(said)
    }

    plain = transcript("--seed 7", "car A1\n")
    expect output.cut_text("You park a").1 == plain.cut_text("You park a").1
    expect plain.contains("You park a car at A1 for $20: up lane B, over to A1.\n")
  })
}

test "a line that's nearly a command neither moves nor quits" with scenarios {
  line =
    each("q", "-", "quit now", "pass car", "swap now", "swapp", "trailer B1 and then some more")
  with_machine(() => {
    output = transcript("--seed 7", "{line}\ncar A1\n")
    expect output.count("Type one of these") == 1
    expect turns_told(output)[0] == "You park a car at A1"
  })
}

test "a refusal is told with the deck's own reason" with scenarios {
  with_machine(() => {
    // The computer's trailers go to D1 and D6.
    output = transcript("--seed 7", "trailer B1\ncar A5\ncar C14\ncar D2\ncar F9\ncar A1\n")
    for said in [
      "C14: it's 2 squares long, and the deck ends at row 14.",
      "D2: the trailer at D1 is in the way.",
      "F9: it has to touch the bow or another vehicle.",
      "A1: it can't steer there from the ramp.",
    ] {
      expect output.contains("\nThe car can't park at {said}\n")
    }
  })
}

test "a refusal tells a space that the tilt forbids from one that's sealed off" with scenarios {
  with_machine(() => {
    tipping = transcript("--seed 150", "trailer C1\nbus D5\ncar D1\ncar D3\ncar D5\nquit\n")
    expect refusals_told(tipping) == [
      "The car can't park at D1: it would tip the deck on the way.",
      "The car can't park at D3: it would tip the deck on the way.",
      "The car can't park at D5: the bus at D5 is in the way.",
    ]

    sealed = transcript("--seed 13 --second", "van E1\ncar D1\nbus D1\ncar C10\nquit\n")
    expect refusals_told(sealed) == [
      "The car can't park at D1: it can't steer there from the ramp.",
      "The bus can't park at D1: it can't steer there from the ramp.",
      "The car can't park at C10: it has to touch the bow or another vehicle.",
    ]

    mixed = transcript(
      "--seed 147 --level easy --second",
      "trailer D1\ntrailer E6\nvan E1\nvan A1\nvan F1\nvan E13\nquit\n",
    )
    expect refusals_told(mixed) == [
      "The van can't park at E1: it would tip the deck on the way.",
      "The van can't park at A1: the van at A1 is in the way.",
      "The van can't park at F1: the tilt would be +12, and the limit is 10.",
      "The van can't park at E13: it's 3 squares long, and the deck ends at row 14.",
    ]
  })
}
