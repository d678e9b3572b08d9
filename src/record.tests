import ./ferry { Kind, Space, lane_count, row_count }
import ./samples { random_histories }

const heading = "seed 12\nlevel normal\nfirst you\n"

test "a game reads back exactly as it was, at every turn" {
  set_time_limit(120s)

  for history in random_histories(each(0..12), is_swapped: each(false, true)) {
    expect parse(text(history)) == history
  }
}

test "every heading reads back" (seed: u64, level: Level, first: Deckhand, is_swapped: Bool) {
  history = History(Setup { seed: each(seed, u64.max_value()), level, first, is_swapped })
  expect parse(text(history)) == history
}

test "every turn reads back" {
  mover = each(Deckhand.all)
  var moves: List<Move> = [:pass]
  for kind in Kind.all {
    for lane in 0..lane_count {
      for row in 0..row_count {
        moves.push(:park(Placement { kind, space: Space { lane, row } }))
      }
    }
  }

  for move in moves {
    expect parse_turn("{mover.name} {words.command(move)}") == (mover, move)
  }
}

test "case, spacing, line ends, blank lines and a byte-order mark don't matter" {
  loose = "\u{feff}\n Seed\t12 \r\n  level   NORMAL\r\nfirst you\r\n \t\r\n\tyou\ttrl c1\r\nComputer car D1"
  expect text(parse(loose)) == "{heading}you trailer C1\ncomputer car D1\n"
  expect text(parse("{heading}\r\n Sides\tSWAPPED \r\n")) == "{heading}sides swapped\n"
}

fn fault_in(written: Str) -> Fault {
  _ = parse(written) catch fault { return fault }
  panic("the record was accepted")
}

test "the heading has to be whole, first and in order" {
  (written, line_number, expected) = each(
    ("", 0, "seed"),
    ("seed 12\n\n", 0, "level"),
    ("seed 12\nlevel hard", 0, "first"),
    ("\nlevel easy\nseed 12\nfirst you", 2, "seed"),
    ("seed -1", 1, "seed"),
    ("seed 18446744073709551616", 1, "seed"),
    ("seed 12 level easy", 1, "seed"),
    ("seed 12\nlevel expert", 2, "level"),
    ("seed 12\nlevel easy\nfirst", 3, "first"),
    ("seed 12\nlevel easy\nyou pass\nfirst you", 3, "first"),
  )
  fault = fault_in(written)
  expect fault.line_number == if line_number == 0 { none } else { Size.of(line_number) }
  expect fault.reason.starts_with("Expected `{expected}")
}

test "a swap is noted only once, in full, and at the end of the heading" {
  (rest, line_number) = each(
    ("sides", 4),
    ("sides same", 4),
    ("sides swapped twice", 4),
    ("you swap", 4),
    ("\nsides swapped\n\nsides swapped", 7),
    ("you van C1\nsides swapped", 5),
  )
  expect fault_in("{heading}{rest}\n").text()
    == "line {line_number}: Expected a turn, such as `you van C1` or `computer pass`."
}

test "a swapped game's turns are checked against the swapped lines" {
  // This seed deals the computer three cars first, and you a van.
  dealt = "seed 1750\nlevel normal\nfirst you\n"
  expect parse("{dealt}you van C1").game.fares(:you) == 40
  expect fault_in("{dealt}sides swapped\nyou van C1")
    == Fault { line_number: 5, reason: "There's no van in the front 3 of your line." }
}

test "a line that's nearly a turn is refused" {
  line =
    each("you", "van C1", "youvan C1", "you van", "you van G1", "you pass 2", "you undo", "seed 1")
  expect fault_in("{heading}{line}\n")
    == Fault { line_number: 4, reason: "Expected a turn, such as `you van C1` or `computer pass`." }
}

test "the first turn that breaks a rule is refused, with the reason" {
  (turn, reason) = each(
    ("you pass", "It's the computer's turn."),
    ("computer pass", "The computer can't pass while it has a placement."),
    ("computer bus D1", "There's no bus in the front 3 of the computer's line."),
    ("computer car C2", "The car can't park at C2: the van at C1 is in the way."),
  )
  expect fault_in("{heading}\nyou van C1\n{turn}\nnonsense\n") == Fault { line_number: 6, reason }
  expect fault_in("{heading}computer van C1") == Fault { line_number: 4, reason: "It's your turn." }
}

test "a pass is accepted only when it could be played, and so never after sailing" {
  set_time_limit(120s)

  for history in random_histories(each(0..6)) {
    game = history.game
    written = "{text(history)}{game.mover.name} pass\n"
    if game.has_sailed() {
      expect fault_in(written)
        == Fault { line_number: history.turns.size + 4, reason: "The ferry has sailed." }
    } else if game.moves().has(:pass) {
      expect parse(written).game == game.after(:pass)
    } else {
      expect fault_in(written).reason == "The computer can't pass while it has a placement."
    }
  }
}

test "a save that's cut at any byte never loads with a move that wasn't in it" {
  set_time_limit(120s)

  whole = random_histories(each(0..8), is_swapped: each(false, true)).last() else panic("no game")
  written = text(whole)
  for size in 0..written.size {
    loaded = parse(written[..size]) catch _ { continue }
    expect loaded.turns == whole.turns.first_items(loaded.turns.size)
  }
}

test "a last turn with no line break is refused just when it's the start of another legal one" {
  set_time_limit(120s)

  for history in random_histories(each(0..4)) {
    game = history.game
    if game.has_sailed() { continue }

    lines = game.moves().map(move => "{game.mover.name} {words.command(move)}")
    for line in lines {
      written = "{text(history)}{line}"
      if lines.any(other => other != line and other.starts_with(line)) {
        expect fault_in(written) == Fault {
          line_number: history.turns.size + 4,
          reason: "This line may be cut short. If it's whole, add a line break after it.",
        }
      } else {
        expect text(parse(written)) == "{written}\n"
      }
    }
  }
}
