import ./samples { after_parking, closed_ramp }

fn sample() -> Game {
  after_parking("trailer B1, bus E1, van A5", yours: [:car, :bus, :car, :trailer], computers: [
    :car,
    :van,
  ])
}

test "a turn shows the vehicles, the last drive, both lines, the fares and the tilt" {
  expect after_turn(sample()) == """
           A     B     C     D     E     F       YOU ###          COMPUTER :::
        ________________ bow ________________    $140 aboard      $70 aboard
     1 |   .   /trl\\   .     .   /bus\\   .   |
     2 |   .   |###|   .     .   |:::|   .   |   > car     1t     > car     1t
     3 |   .   |###|   .     .   |:::|   .   |   > bus     4t     > van     2t
     4 |   .   |###|   .     .   |:::|   .   |   > car     1t
     5 | /van\\ |###|   .     .     .     .   |     trailer 5t
     6 | |###|   .     .     .     .     .   |
     7 | |###|   ^     .     .     .     .   |
     8 |   .     ^     .     .     .     .   |
     9 |   .     ^     .     .     .     .   |
    10 |   .     ^     .     .     .     .   |
    11 |   .     ^     .     .     .     .   |
    12 |   .     ^     .     .     .     .   |
    13 |   .     ^     .     .     .     .   |   Tilt -8
    14 |   .     ^     .     .     .     .   |   -10 [  ========|          ] +10
       '------  ramp  ramp  ramp  ramp ------'   > can be picked
    tilt  -3    -2    -1    +1    +2    +3       ! has no space now
    """
}

test "the gauge leans the way that the deck does" {
  expect gauge(-10) == "==========|          "
  expect gauge(0) == "          |          "
  expect gauge(3) == "          |===       "
  expect after_turn(Game([], [], :you)).contains("Tilt 0\n")
}

test "the computer's line is shown in full when it's the longer" {
  expect after_turn(Game([:car], [:van, :bus], :computer)).contains("> bus     4t\n")
}

test "each choice gets a star" {
  game = sample()
  spaces = game.deck.spaces(each(Kind.all))
  expect with_choices(game, spaces).count("*") == spaces.size
}

test "a vehicle with no space is flagged, and the widest picture fits in 80 columns" {
  game = after_parking(closed_ramp, yours: [:car], computers: [:trailer, :car, :car, :bus])
  expect after_turn(game).contains("> car     1t     > trailer 5t !\n")
  expect after_turn(game).contains("  bus     4t !\n")
  expect after_turn(game).lines().all(line => line.size < 80)
}
