// `save`: what it writes, which files it may replace, and what it leaves if it fails.
import server/scenarios { check_concurrent, main_host, read_file, run_command, write_file }
import /src/ferry { Deckhand }
import ./games { first_round_12, heading_12, moves_170, puzzle, record_170 }
import ./helpers { answers, not_saved, sailed_prompt, saved, transcript, with_machine }

const bad_name = "A name is 1 to 32 letters, digits or hyphens.\n"

// Records that differ in each line of the heading, in each part of a turn, and in how far they go.
fn similar_records() -> List<Text> {
  var records: List<Text> = [record_170, record_170.cut_text("you pass").0]
  for start in ["seed 1\nlevel easy", "seed 12\nlevel easy", "seed 12\nlevel normal"] {
    for first in Deckhand.all {
      for sides in ["", "sides swapped\n"] { records.push("{start}\nfirst {first.name}\n{sides}") }
    }
  }

  for turns in [
    "you van C1\n",
    "you van C1\ncomputer trailer D2\n",
    "you van C1\ncomputer trailer D2\nyou pass\ncomputer van B1\n",
    "you van C1\ncomputer trailer D1\n",
    "you van C1\ncomputer car D2\n",
    "you van E1\ncomputer trailer D2\n",
  ] {
    records.push("{heading_12}{turns}")
  }

  records
}

// Whether two records have the same heading, and the turns of one are the first turns of the other.
fn is_earlier_record(earlier: Str, later: Str) -> Bool {
  later.starts_with(earlier) and earlier.contains("sides") == later.contains("sides")
}

test "save writes the record, forced passes and all, over an earlier save" with scenarios {
  (first, some(rest)) = moves_170.cut('\n') else panic("there's no first move")
  with_machine(() => {
    said = answers(
      "--seed 170 --level easy",
      "{first}\nsave late-1\nsave\nsave ../x\nsave two words\n{rest}Save Late-1\nquit\n",
    )
    expect said[2] == saved("late-1")
    for answer in said[3..6] { expect answer == bad_name }

    expect said[11].ends_with("\nThe computer wins.\n{sailed_prompt}")
    expect said[12..] == [saved("late-1") + sailed_prompt, ""]
    expect read_file("late-1.ferry") == record_170
  })
}

test "a save after swapping doesn't wipe out the puzzle, or another game" with scenarios {
  with_machine(() => {
    unswapped = "seed 1750\nlevel normal\nfirst computer\n"
    write_file("p.ferry", puzzle)
    write_file("q.ferry", unswapped)

    said = answers("--load p", "swap\nsave q\nswap\nsave p\nsave p\nquit\n")
    expect read_file("p.ferry") == puzzle and read_file("q.ferry") == unswapped
    expect said[2] == not_saved("q")
    expect said[4] == not_saved("p") and said[5] == said[4]
  })
}

test "a save replaces only an earlier or equal point of its own game" with scenarios {
  set_time_limit(120s)

  bad_files: List<Text> = ["", "seed 12\n", "{heading_12}you van C1\nan idea for later\n"]
  files = similar_records() + bad_files
  played = each(similar_records())
  with_machine(() => {
    write_file("played.ferry", played)
    for at, file in files { write_file("{at}.ferry", file) }

    input = List.filled_by(files.size, at => "save {at}\n").join("")
    said = answers("--load played", "moves\n{input}")
    moves = said[1].trim_suffix(sailed_prompt)
    for at, file in files {
      (answer, kept) = (said[at + 2].trim_suffix(sailed_prompt), read_file("{at}.ferry"))
      if not bad_files.has(file) and is_earlier_record(file, moves) {
        expect kept == moves and answer == saved("{at}")
      } else {
        expect kept == file and answer == not_saved("{at}")
      }
    }
  })
}

test "a save that would drop a turn that you took back needs anyway" with scenarios {
  with_machine(() => {
    write_file("p.ferry", puzzle)
    said = answers(
      "--load p",
      "moves\nsave p\ncar B3\nsave p\nundo\nsave p\npass\nsave p\n SAVE  P  Anyway\nsave p\nquit\n",
    )
    expect said[1] == puzzle
    for at in [2, 4, 9, 10] { expect said[at] == saved("p") }
    for at in [6, 8] { expect said[at] == not_saved("p") }
    expect answers("--load p", "moves\nquit\n")[1] == "{puzzle}you pass\ncomputer trailer D1\n"
  })
}

test "a file's case and spacing don't stop a save, and nothing in it stops anyway" with scenarios {
  others = [
    ("monday", "seed 7\nlevel normal\nfirst you\n"),
    ("easy", "seed 12\nlevel easy\nfirst you\n"),
    ("other", "seed 12\nlevel normal\nfirst you\nsides swapped\n"),
  ]
  with_machine(() => {
    for (name, file) in others { write_file("{name}.ferry", file) }
    write_file("draft.ferry", "{heading_12}you van C1\nan idea for later\n")
    write_file("start.ferry", "Seed 12\r\n\r\n level  NORMAL\r\nfirst you\r\nyou VAN c1\r\n")

    said = answers(
      "--seed 12",
      "van C1\nsave monday\nsave easy\nsave other\nsave draft\nsave start\nsave monday now\n"
        + "save ../x anyway\nsave anyway\nsave new anyway\nsave draft anyway\nquit\n",
    )
    expect said[2..6] == ["monday", "easy", "other", "draft"].map(name => not_saved(name))
    expect said[6] == saved("start")
    expect said[7] == bad_name and said[8] == said[7]
    expect said[9..12] == ["anyway", "new", "draft"].map(name => saved(name))

    for (name, file) in others { expect read_file("{name}.ferry") == file }
    for name in ["start", "anyway", "new", "draft"] {
      expect read_file("{name}.ferry") == first_round_12
    }
  })
}

test "anyway works after sailing too, and only for that one save" with scenarios {
  with_machine(() => {
    write_file("late.ferry", record_170)
    for name in ["p", "q"] { write_file("{name}.ferry", puzzle) }

    expect transcript("--load late", "save p anyway\nsave q\n")
      .ends_with([saved("p"), not_saved("q"), ""].join(sailed_prompt))
    expect read_file("p.ferry") == record_170 and read_file("q.ferry") == puzzle
  })
}

test "on a disk that ignores case, a save finds Puzzle.ferry and doesn't lose it" with scenarios {
  with_machine(() => {
    main_host().edit_disk(disk => { disk.ignores_case = true })
    write_file("Puzzle.ferry", puzzle)
    expect answers("--load Puzzle", "undo\nsave Puzzle\n")[2] == not_saved("puzzle")
    expect read_file("Puzzle.ferry") == puzzle
  })
}

test "a plain save over what can't be read fails, and leaves it" with scenarios {
  with_machine(() => {
    write_file("folder.ferry/x", "")
    write_file("p.ferry", puzzle)
    main_host().edit_disk(disk => { disk.denied = ["p.ferry"] })
    expect answers("--seed 12", "save folder\nsave p\n")[1..3]
      == ["Couldn't save folder.ferry.\n", "Couldn't save p.ferry.\n"]
    expect read_file("p.ferry") == puzzle
  })
}

test "if a save fails, the older file stays whole and play goes on" with scenarios {
  (older, line) = each((record_170, "save x anyway"), (heading_12, "save x"))
  with_machine(() => {
    write_file("x.ferry", older)
    main_host().edit_disk(disk => { disk.free_bytes = 5 })
    said = answers("--seed 12", "{line}\nvan C1\n")
    expect said[1] == "Couldn't save x.ferry.\n" and said[2].starts_with("\nYou park a van at C1")
    expect read_file("x.ferry") == older
  })
}

test "a kill, a power loss or a failing disk leaves the old save or the new one" with scenarios {
  with_machine(() => {
    _ = transcript("--seed 12", "save x\n")
    var output = ""
    simulate(() => {
      output = run_command("--seed 1", input: "save x anyway\n").stdout
    })

    kept = read_file("x.ferry")
    expect kept == "seed 1\nlevel normal\nfirst you\n"
      or (kept == heading_12 and not output.contains("Saved"))
  })
}

test "whatever fails, a plain save leaves the older game, or a later point of it" with scenarios {
  older = each(heading_12, record_170)
  with_machine(() => {
    write_file("x.ferry", older)
    var output = ""
    simulate(() => {
      output = run_command("--seed 12", input: "van C1\nsave x\n").stdout
    })

    kept = read_file("x.ferry")
    expect (kept == older and not output.contains("Saved"))
      or (older == heading_12 and kept == first_round_12)
  })
}

test "two games that are saved under one name at once leave one of them whole" with scenarios {
  input = each("save x\n", "save x anyway\n")
  with_machine(() => {
    check_concurrent("--seed 1", "--seed 222", first_input: input, second_input: input)
  })
}
