// The games that several tests play or load. A number in a name is the game's seed.
import /src/computer
import /src/ferry { Deckhand }
import /src/game { Move }

pub const heading_12 = "seed 12\nlevel normal\nfirst you\n"

pub const first_round_12 = "{heading_12}you van C1\ncomputer trailer D2\n"

// It's your turn, and only a pass is sure to win. The car at F11 could have gone to F1.
pub const record_12 = """
  seed 12
  level normal
  first you
  you van C1
  computer trailer D2
  you trailer B1
  computer bus D7
  you car E8
  computer van C9
  you van C12
  computer car E10
  you bus D11
  computer van A1
  you car B11
  computer car F11\n
  """

pub const moves_12 = your_placements(record_12)

// This parks in place of that pass, and the ferry sails with the computer as the winner.
pub const losing_moves_12 = "{moves_12}car E12\n"

// The ferry has sailed. All of your passes were forced.
pub const record_170 = """
  seed 170
  level easy
  first you
  you van C1
  computer trailer D1
  you car A1
  computer bus C4
  you van D6
  computer trailer D9
  you car F1
  computer bus C8
  you car B1
  computer van E1
  you trailer B3
  computer car E10
  you car C12
  computer van B8
  you pass
  computer car F3
  you pass
  computer car E4
  you pass
  computer car A3\n
  """

pub const moves_170 = your_placements(record_170)

// What you type to play a record's game, if you never passed by choice.
fn your_placements(record: Str) -> Text {
  moves = record.lines().filter_map(line => line.strip_prefix("you "))
  moves.filter(move => move != "pass").map(move => "{move}\n").join("")
}

// One round of another deal, which a save mustn't lose.
pub const puzzle = "seed 1750\nlevel normal\nfirst you\nyou car C1\ncomputer car B1\n"

// Every turn of a game between the hints and the easy level, played without the terminal.
pub fn hints_against_easy(seed: u64) -> List<(Deckhand, Move)> {
  var replay = game.deal(seed, :you), turns = List<(Deckhand, Move)>()
  while not replay.has_sailed() {
    move = computer.choose(replay, if replay.mover is :you { :normal } else { :easy })
    turns.push((replay.mover, move))
    match move {
      :park(placement) => replay.park(placement.kind, placement.space)
      :pass => replay.pass()
    }
  }

  turns
}
