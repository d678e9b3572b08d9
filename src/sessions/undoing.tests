// `undo`, before and after sailing.
import server/scenarios
import /src/words
import ./games { losing_moves_12, record_12 }
import ./helpers { answers, last_picture, nothing_to_undo, sailed_prompt, with_machine }

test "undo takes back each chosen move with its reply, and shows the deck as it was"
    with scenarios {
  with_machine(() => {
    said = answers(
      "--seed 13 --second",
      "undo\nvan E1\ncar D1\nhint\npass\nmoves\nUNDO\nundo\nundo\nmoves\nvan E1\nquit\n",
    )
    expect said[1] == nothing_to_undo
    expect said[7] == "\nYou take back your pass.\n{last_picture(said[2])}"
    expect said[8] == "\nYou take back van E1.\n{last_picture(said[0])}"
    expect said[9] == said[1]
    expect said[10] == "seed 13\nlevel normal\nfirst computer\ncomputer trailer C1\n"
    expect said[11] == said[2]
  })
}

test "a lost game can be taken back after sailing, and won" with scenarios {
  with_machine(() => {
    said =
      answers("--seed 12", "{losing_moves_12}hint\npass\nhelp\nundo\nhint\npass\ncar B13\nmoves\n")
    expect said[7].ends_with("\nThe computer wins with the last vehicle aboard.\n{sailed_prompt}")
    expect said[8] == "The ferry has sailed.\n{sailed_prompt}" and said[9] == said[8]
    expect said[10] == "{words.help()}\n{sailed_prompt}"
    expect said[11] == "\nYou take back car E12.\n{last_picture(said[6])}"
    expect said[12] == "Try: pass\n"
    expect said[14].ends_with("\nYou win with the last vehicle aboard!\n{sailed_prompt}")
    expect said[15..] == ["{record_12}you pass\ncomputer car E12\nyou car B13\n{sailed_prompt}", ""]
  })
}
