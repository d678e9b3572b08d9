# Last Car Aboard

A packing duel on a ferry deck, played in a terminal against the computer. Every vehicle has to
drive to its space, so a well-parked van can seal off a whole lane.

    stet build
    tmp/main                                    # a new queue each time
    tmp/main --seed 7 --level hard --second     # a set queue, and the computer starts
    printf 'trailer\ntrailer B1\nquit\n' | tmp/main --seed 7

The levels are easy, normal and hard, which look 1, 3 and 6 turns ahead. Hard can think for a few
seconds.

| Type | To |
|-|-|
| `bus C1` | park a bus with its nose at C1 |
| `bus` | see where a bus can park |
| `pass` | turn away the first vehicle in your line |
| `hint`, `help`, `quit` | get a suggestion, read the rules, or leave |

Here your van has sealed off A1 to A4. `###` is yours, and `:::` is the computer's.

           A     B     C     D     E     F
        ________________ bow ________________
     1 |   .   /trl\   .     .   /bus\   .   |
     2 |   .   |###|   .     .   |:::|   .   |
     3 |   .   |###|   .     .   |:::|   .   |
     4 |   .   |###|   .     .   |:::|   .   |
     5 | /van\ |###|   .     .     .     .   |
     6 | |###|   .     .     .     .     .   |
     7 | |###|   .     .     .     .     .   |

## Rules

The deck is 6 lanes by 14 rows, with the ramp behind lanes B to E. You and the computer each have a
line of the same ten vehicles, shuffled by the seed, and take turns parking one of your front three.

| | In a line | Squares | Tonnes | Fare |
|-|-:|-:|-:|-:|
| car | 4 | 2 | 1 | $20 |
| van | 2 | 3 | 2 | $40 |
| bus | 2 | 4 | 4 | $70 |
| trailer | 2 | 5 | 5 | $100 |

- **Steering.** Vehicles point at the bow, and move a row at a time: forward, back, or forward into
  the next lane. A lane change needs both lanes clear for the vehicle's length and one row more. A
  trailer can't reverse. You name the space, and the program finds the drive.
- **Tilt.** Each tonne in lanes A to F adds -3, -2, -1, +1, +2 or +3. The total has to stay from -10
  to +10, all through the drive.
- **Parking.** A vehicle ends wholly on the deck, touching the bow or another vehicle by a side or
  an end.
- **Passing** turns away the first vehicle in your line. You may pass on any turn, and it's done for
  you if none of your front three has a space.
- **Sailing.** The ferry sails when nothing in either line has a space. More fares aboard wins, and
  level fares go to whoever parked the last vehicle.

## What's proved

These hold for every game, against the rules as src/rules.stet states them and the numbers in
src/ferry.stet.

- No two vehicles share a square.
- Each vehicle had a clear drive from the ramp to its space when it was parked.
- The deck is never tipped past its limit, during a drive or after it.
- A placement is accepted exactly when the rules allow it, so no way through is ever missed. It
  parks just that vehicle in that space, and a refused one changes nothing.
- The computer chooses only legal placements, and never passes while it has one.
- A deckhand's fares are the sum for their vehicles aboard. Parking takes the vehicle out of the
  line and adds its fare, and a pass adds nothing.
- The check for sailing says yes exactly when nothing in either line has a space.

## What's only tested

- Reading commands, and all that's printed: the picture, the reasons for a refusal and the totals.
- Dealing the queue, keeping track of whose line is whose, naming the winner, and that a seed
  repeats its game.
- How well the computer plays. Its quick copy of the deck is compared with the proved one, and its
  search with plain minimax in endgames.

That the program never panics, and that its searches end, isn't proved. Indexes and arithmetic are
checked as it runs.
