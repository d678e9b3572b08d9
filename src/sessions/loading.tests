// `--load`: how a game goes on, which file is taken, and which files are refused.
import server/scenarios { CommandResult, main_host, read_file, run_command, write_file }
import /src/game
import /src/picture
import /src/words
import ./games { first_round_12, heading_12, moves_12, moves_170, puzzle, record_12, record_170 }
import ./helpers { answers, last_picture, opening, sailed_prompt, saved, transcript, with_machine }

const may_be_cut_short = "This line may be cut short. If it's whole, add a line break after it."

// Saves after `stop` of these lines, and compares the rest of the game with the loaded one's.
fn check_saved_midway(arguments: Str, lines: [Str], stop: Int) {
  (earlier, later) = (lines[..stop].join("\n"), lines[stop..].join("\nmoves\n"))
  with_machine(() => {
    unbroken = transcript(arguments, "{earlier}\nsave x\nhelp\n{later}")
    (_, some(rest)) = unbroken.cut_text(words.help()) else panic("there's no help")
    expect transcript("--load x", "help\n{later}").cut_text(words.help()).1 == rest
  })
}

type FileState = missing | good | bad | folder | unreadable

// A good file has this seed.
fn set_up_file(name: Str, state: FileState, seed: Int) {
  match state {
    :missing => {}
    :good | :unreadable => write_file("{name}.ferry", "seed {seed}\nlevel easy\nfirst you\n")
    :bad => write_file("{name}.ferry", "seed {seed}\nnonsense\n")
    :folder => write_file("{name}.ferry/x", "")
  }

  if state is :unreadable {
    main_host().edit_disk(disk => disk.denied.push("{name}.ferry"))
  }
}

test "a game that has sailed loads at its result, and undo goes past forced passes" with scenarios {
  with_machine(() => {
    played = answers("--seed 170 --level easy", "{moves_170}save late-1\n")
    (turns, some(ending)) = played[7].cut_text("\nThe ferry sails!") else panic("it didn't sail")

    said = answers("--load late-1", "moves\nundo\nundo\nmoves\ntrailer B3\nquit\n")
    expect said[0] == "{opening("seed 170, easy")}{last_picture(turns)}\nThe ferry sails!{ending}"
    expect said[0].ends_with(sailed_prompt) and said[1] == "{record_170}{sailed_prompt}"
    expect said[2] == "\nYou take back car C12.\n{last_picture(played[6])}"
    expect said[3] == "\nYou take back trailer B3.\n{last_picture(played[5])}"
    expect said[4] == record_170.cut_text("you trailer B3").0
    expect said[5] == played[6]
  })
}

test "a puzzle's turns are played as written, and after an undo the computer thinks"
    with scenarios {
  with_machine(() => {
    write_file(
      "puzzle.ferry",
      "Seed 12\r\n  level   NORMAL\r\nfirst you\r\n\r\n"
        + "you van c1\r\nComputer car D1\r\nyou trl E1\r\ncomputer van B1",
    )
    said = answers("--load puzzle", "moves\nundo\nundo\nvan C1\nmoves\nquit\n")
    expect said[1] == "{heading_12}you van C1\ncomputer car D1\nyou trailer E1\ncomputer van B1\n"
    expect said[2].starts_with("\nYou take back trailer E1.\n")
    expect said[3] == "\nYou take back van C1.\n{picture.after_turn(game.deal(12, :you))}\n"
    expect said[5] == first_round_12
  })
}

test "a file may end before the computer's turn, your forced pass or any turn" with scenarios {
  with_machine(() => {
    write_file("reply.ferry", "{heading_12}you van C1\n")
    rest = transcript("--seed 12", "van C1\nmoves\nquit\n").cut_text("up lane C.\n").1
    expect transcript("--load reply", "moves\nquit\n").strip_prefix(opening("seed 12, normal"))
      == rest
    expect rest is not none

    write_file("stuck.ferry", record_170.cut_text("you pass").0)
    expect transcript("--load stuck", "moves\n").ends_with("{record_170}{sailed_prompt}")

    write_file("new.ferry", heading_12)
    expect transcript("--load new", "") == transcript("--seed 12", "")
  })
}

test "a game that's saved at any prompt plays on and undoes as if you'd never stopped"
    with scenarios {
  set_time_limit(120s)

  // This has a sailing, forced passes and a chosen one, and is then undone to its start.
  lines = ("{moves_170}undo\npass\n" + "undo\n".repeat(8)).lines()
  check_saved_midway("--seed 170 --level easy", lines, each(0..lines.size))
}

test "a game that's saved between swaps plays on, undoes and swaps as if you'd never stopped"
    with scenarios {
  lines = "trailer C1\nswap\npass\nundo\nundo\nswap\ntrailer C1\nswap".lines()
  check_saved_midway("--seed 20365 --level easy", lines, each(0..lines.size))
}

test "any name that saves also loads, even one that looks like an option" with scenarios {
  name = each("Late-1", "-x", "-", "--", "--second", "--help")
  with_machine(() => {
    _ = transcript("--seed 12", "save {name}\n")
    expect answers("--load {name}", "moves\n")[1] == heading_12
  })
}

test "Puzzle.ferry loads as Puzzle, until a save in lower case comes before it" with scenarios {
  with_machine(() => {
    write_file("Puzzle.ferry", puzzle)
    said = answers("--load Puzzle", "moves\ncar B3\nsave Puzzle\nquit\n")
    expect said[1] == puzzle and said[3] == saved("puzzle")

    expect answers("--load Puzzle", "moves\nquit\n")[1]
      == "{puzzle}you car B3\ncomputer trailer F1\n"
    expect read_file("Puzzle.ferry") == puzzle
  })
}

test "a bad lower-case file is refused for its own fault, beside a good one as typed"
    with scenarios {
  with_machine(() => {
    write_file("puzzle.ferry", "{heading_12}computer van C1\n")
    write_file("Puzzle.ferry", heading_12)
    expect run_command("--load Puzzle", input: "quit\n") == CommandResult {
      exit_code: 1,
      stderr: "last-car-aboard: puzzle.ferry: line 4: It's your turn.\n",
    }
  })
}

test "--load takes the lower-case file if there is one, or else the one as typed" with scenarios {
  typed = each("Puzzle", "-AZ-09", "aZ".repeat(16))
  (lower_state, typed_state) = (each(FileState.all), each(FileState.all))
  (found, state, seed) = if lower_state is :missing and typed_state is not :missing {
    (Text(typed), typed_state, 2)
  } else {
    (typed.lower_ascii(), lower_state, 1)
  }

  with_machine(() => {
    set_up_file(typed.lower_ascii(), lower_state, 1)
    set_up_file(typed, typed_state, 2)
    set_up_file("PUZZLE", :good, 3)  // No other spelling is tried.

    result = run_command("--load {typed}")
    if state is :good {
      expect result.exit_code == 0 and result.stdout.starts_with(opening("seed {seed}, easy"))
    } else {
      expect result.exit_code == 1 and result.stdout == ""
      expect result.stderr.starts_with("last-car-aboard: {found}.ferry: ")
      expect result.stderr.ends_with("no such file or folder\n") == (state is :missing)
    }
  })
}

test "a refused file is named on standard error, with its first bad line and why" with scenarios {
  with_machine(() => {
    write_file("idle.ferry", "{heading_12}\nyou van C1\ncomputer pass\nyou trailer B1\n")
    write_file(
      "tipped.ferry",
      "seed 150\nlevel normal\nfirst you\n"
        + "you trailer C1\ncomputer car B1\nyou bus D5\ncomputer bus F1\nyou car D1\nnonsense\n",
    )
    write_file("short.ferry", "seed 1\nlevel easy\n")
    write_file("blank.ferry", "seed 12\nlevel normal\n\n")
    write_file("twice.ferry", "{heading_12}sides swapped\n\nsides swapped\n")
    write_file("early.ferry", "{heading_12}you van C1\ncomputer bus D1")
    write_file("binary.ferry", concat(["seed 1\nlevel easy\nfirst you", [0xff]]))
    write_file("folder.ferry/x", "")

    for (name, why) in [
      ("idle", "line 6: The computer can't pass while it has a placement."),
      ("tipped", "line 8: The car can't park at D1: it would tip the deck on the way."),
      ("short", "It ends too soon. Expected `first you` or `first computer`."),
      ("blank", "It ends too soon. Expected `first you` or `first computer`."),
      ("twice", "line 6: Expected a turn, such as `you van C1` or `computer pass`."),
      ("early", "line 5: There's no bus in the front 3 of the computer's line."),
      ("binary", "line 3: Expected `first you` or `first computer`."),
      ("folder", "it's a folder"),
      ("missing", "no such file or folder"),
    ] {
      expect run_command("--load {name}", input: "quit\n")
        == CommandResult { exit_code: 1, stderr: "last-car-aboard: {name}.ferry: {why}\n" }
    }
  })
}

test "a save that's cut from F11 to F1 is refused, unless a line break follows" with scenarios {
  cut = record_12.trim_suffix("1\n")
  with_machine(() => {
    _ = transcript("--seed 12", "{moves_12}save x\n")
    expect read_file("x.ferry") == record_12

    write_file("cut.ferry", cut)
    expect run_command("--load cut", input: "moves\n") == CommandResult {
      exit_code: 1,
      stderr: "last-car-aboard: cut.ferry: line 15: {may_be_cut_short}\n",
    }

    write_file("whole.ferry", "{cut}\n")
    expect answers("--load whole", "moves\nquit\n")[1] == "{cut}\n"
  })
}

test "only a legal turn whose 1 ends the file is taken to be cut short" with scenarios {
  before = record_12.trim_suffix("computer car F11\n")
  with_machine(() => {
    for ending in ["F1 ", "F1\r", "F1\n ", "F11"] {
      write_file("x.ferry", "{before}computer car {ending}")
      expect answers("--load x", "moves\n")[1] == "{before}computer car {ending.trim()}\n"
    }

    for (ending, why) in [
      ("\n Computer  CAR f01", "line 16: {may_be_cut_short}"),
      ("you car F1", "line 15: It's the computer's turn."),
      ("computer car A1", "line 15: The car can't park at A1: the van at A1 is in the way."),
      ("computer car F1\n1", "line 16: Expected a turn, such as `you van C1` or `computer pass`."),
    ] {
      write_file("x.ferry", "{before}{ending}")
      expect run_command("--load x").stderr == "last-car-aboard: x.ferry: {why}\n"
    }
  })
}
