// `swap`: the same deal, from the other side.
import server/scenarios { read_file, write_file }
import /src/game
import /src/picture
import ./helpers {
  answers, last_picture, not_saved, nothing_to_undo, sailed_prompt, transcript, with_machine,
}

const swap_notice = "\nYou swap sides and start again.\n"

// What a swap prints when it gives you the line that this seed deals to the computer.
fn other_side(seed: u64) -> Text {
  dealt = game.deal(seed, :you)
  "{swap_notice}{picture.after_turn(game.Game(dealt.line(:computer), dealt.line(:you), :you))}\n"
}

test "the welcome, the help and the answer to a mistake all list swap" with scenarios {
  with_machine(() => {
    listed = "undo     take back your last move\nswap     start again from the computer's side\n"
    for answer in answers("--seed 31228", "help\nswap now\n")[..3] {
      expect answer.contains(listed)
    }
  })
}

test "a swap before your first move lets the computer start with your line" with scenarios {
  with_machine(() => {
    said = answers("--seed 1750", "swap\nundo\ncar D1\nmoves\nquit\n")
    expect said[1].starts_with("{other_side(1750)}\nThe computer parks a trailer at B1")
    expect said[2] == nothing_to_undo
    expect said[4]
      == "seed 1750\nlevel normal\nfirst computer\nsides swapped\n"
        + "computer trailer B1\nyou car D1\ncomputer van F1\n"
  })
}

test "if you went second you start after a swap, and undo stops there" with scenarios {
  with_machine(() => {
    said = answers(
      "--seed 1891 --level easy --second",
      "trailer D1\ncar E1\n SWAP \nundo\nhint\nbus B1\nundo\nundo\n",
    )
    expect said[3] == other_side(1891)
    expect said[4] == nothing_to_undo and said[8] == said[4]
    expect said[5] == "Try: bus B1\n"
    expect said[7] == "\nYou take back bus B1.\n{last_picture(said[3])}"
  })
}

test "after sailing and a swap, the computer wins with the moves that you won with" with scenarios {
  winning = "trailer B1\nbus C5\nbus D7\nvan C10\nvan D11\ntrailer B9\n"
  losing = "bus D1\ncar F1\nbus E1\nvan B6\ncar C13\ntrailer E9\n"
  with_machine(() => {
    output = transcript("--seed 18814", "{winning}swap\n{losing}quit\n")
    [outward, back, ""] =
      output.split_text(sailed_prompt).list() else panic("the ferry didn't sail twice")
    expect outward.ends_with("\nYou win!\n")
    expect back.starts_with(other_side(18814)) and back.ends_with("\nThe computer wins.\n")
    for move in winning.lines() {
      expect back.contains("The computer parks a {move.replace(" ", " at ")} for")
    }
  })
}

test "a second swap brings back the first game's opening, and its record" with scenarios {
  with_machine(() => {
    said = answers(
      "--seed 20365 --level easy",
      "trailer C1\nswap\npass\nswap\nundo\nmoves\ntrailer C1\nquit\n",
    )
    expect said[4] == "{swap_notice}{last_picture(said[0])}"
    expect said[5] == nothing_to_undo
    expect said[6] == "seed 20365\nlevel easy\nfirst you\n"
    expect said[7] == said[1]
  })
}

test "a swap in a loaded game goes back to its deal, at its level" with scenarios {
  with_machine(() => {
    write_file(
      "monday.ferry",
      "seed 27869\nlevel easy\nfirst you\n"
        + "you trailer B1\ncomputer trailer D1\nyou bus C1\ncomputer trailer D6\n",
    )
    said = answers("--load monday", "swap\nundo\ntrailer D1\nmoves\nquit\n")
    expect said[1].starts_with(other_side(27869))
    expect said[2] == nothing_to_undo
    expect said[4]
      == "seed 27869\nlevel easy\nfirst computer\nsides swapped\n"
        + "computer trailer B1\nyou trailer D1\ncomputer bus F1\n"
  })
}

test "a swapped game that's loaded undoes, keeps its file and swaps back" with scenarios {
  turns = "computer trailer B1\nyou car D1\ncomputer van F1\n"
  file = "seed 1750\nlevel normal\nfirst computer\n\n Sides  SWAPPED\n{turns}".replace("\n", "\r\n")
  with_machine(() => {
    write_file("back.ferry", file)
    said = answers("--load back", "moves\nundo\nundo\nsave back\nswap\nmoves\nquit\n")
    expect said[1] == "seed 1750\nlevel normal\nfirst computer\nsides swapped\n{turns}"
    expect said[2].starts_with("\nYou take back car D1.\n") and said[3] == nothing_to_undo
    expect said[4] == not_saved("back") and read_file("back.ferry") == file
    expect said[5] == "{swap_notice}{picture.after_turn(game.deal(1750, :you))}\n"
    expect said[6] == "seed 1750\nlevel normal\nfirst you\n"
  })
}
