# Last Car Aboard

Last Car Aboard is a packing duel that you play against the computer in a terminal. You take turns
loading cars, vans, buses and trailers onto one ferry, and whoever has more fares aboard when it
sails wins. Every vehicle has to drive to its space, so a well-parked van can seal off a whole lane.

## A first game

Build the program, and start a game that you can win in five moves:

    stet build
    tmp/main --seed 32 --level easy

It prints the rules in brief and the empty deck, and asks `Your move?`. Type `trailer C1` to park a
trailer with its nose in lane C, row 1. The deck is drawn after your turn, and again after the
computer's:

    The computer parks a trailer at F1 for $100: up lane E, over to F1.
           A     B     C     D     E     F       YOU ###          COMPUTER :::
        ________________ bow ________________    $100 aboard      $100 aboard
     1 |   .     .   /trl\   .     .   /trl\ |
     2 |   .     .   |###|   .     ^   |:::| |   > van     2t     > bus     4t
     3 |   .     .   |###|   .     ^   |:::| |   > bus     4t     > van     2t
     4 |   .     .   |###|   .     ^   |:::| |   > trailer 5t     > van     2t
     5 |   .     .   |###|   .     ^   |:::| |     van     2t       bus     4t
     6 |   .     .     .     .     ^     .   |     car     1t       trailer 5t
     7 |   .     .     .     .     ^     .   |     car     1t       car     1t
     8 |   .     .     .     .     ^     .   |     car     1t       car     1t
     9 |   .     .     .     .     ^     .   |     car     1t       car     1t
    10 |   .     .     .     .     ^     .   |     bus     4t       car     1t
    11 |   .     .     .     .     ^     .   |
    12 |   .     .     .     .     ^     .   |
    13 |   .     .     .     .     ^     .   |   Tilt +10
    14 |   .     .     .     .     ^     .   |   -10 [          |==========] +10
       '------  ramp  ramp  ramp  ramp ------'   > can be picked
    tilt  -3    -2    -1    +1    +2    +3       ! has no space now
    Your move?

Your vehicles are `###`, the computer's are `:::`, and `^` marks the last drive. The two lines of
waiting vehicles are on the right, and you may pick any of yours that has a `>`.

Now type `trailer B5`, `van C9`, `bus F6` and `van F10`, one at each prompt. By then lanes B and C
are blocked at the ramp, and your last van tips the deck so far that nothing can drive up D or E:

    You park a van at F10 for $40: up lane E, over to F10.
    That leaves no space for the computer's car or van or trailer.
           A     B     C     D     E     F       YOU ###          COMPUTER :::
        ________________ bow ________________    $350 aboard      $280 aboard
     1 |   .     .   /trl\ /bus\   .   /trl\ |
     2 |   .     .   |###| |:::|   .   |:::| |   > car     1t !   > van     2t !
     3 |   .     .   |###| |:::|   .   |:::| |   > car     1t !   > trailer 5t !
     4 |   .     .   |###| |:::|   .   |:::| |   > car     1t !   > car     1t !
     5 |   .   /trl\ |###|   .     .   |:::| |     car     1t !     car     1t !
     6 |   .   |###|   .     .     .   /bus\ |     bus     4t !     car     1t !
     7 |   .   |###|   .     .     .   |###| |                      car     1t !
     8 |   .   |###|   .     .     .   |###| |
     9 |   .   |###| /van\   .     .   |###| |
    10 |   .   /bus\ |###|   .     .   /van\ |
    11 |   .   |:::| |###|   .     ^   |###| |
    12 |   .   |:::| /van\   .     ^   |###| |
    13 |   .   |:::| |:::|   .     ^     .   |   Tilt +10
    14 |   .     .   |:::|   .     ^     .   |   -10 [          |==========] +10
       '------  ramp  ramp  ramp  ramp ------'   > can be picked
    tilt  -3    -2    -1    +1    +2    +3       ! has no space now

    The ferry sails!
      You       $350  2 vans, 1 bus, 2 trailers
      Computer  $280  1 van, 2 buses, 1 trailer
    You win!
    Undo, swap, save or quit?

Type `quit` to leave, or `swap` to try the same deal from the computer's side.

## Options and commands

    tmp/main                                    # a new deal each time
    tmp/main --seed 7 --level hard --second     # a set deal, and the computer starts
    tmp/main --load monday                      # go on with monday.ferry

You start unless you give `--second`. Without `--seed`, a seed is drawn and printed on the first
line, so that you can play that deal again. The levels are easy, normal and hard, which look 1, 3
and 6 turns ahead, and the default is normal. Hard can think for a few seconds, and has no time
limit.

| Type | To |
|-|-|
| `bus C1` | park a bus with its nose at C1 |
| `bus` | see where a bus can park |
| `pass` | turn away the first vehicle in your line |
| `undo` | take back your latest chosen move, and every turn after it |
| `swap` | end this game, and start its deal again from the computer's side |
| `moves` | print the record of the game |
| `save monday` | write that record to monday.ferry in the working folder |
| `save monday anyway` | write it even if that loses what's in the file |
| `hint`, `help`, `quit` | get a suggestion, read the rules, or leave |

After the ferry sails, only `undo`, `swap`, `moves`, `save`, `help` and `quit` are obeyed.

After a swap, you and the computer each have the line that the other began with, and whoever went
second starts. The level stays, and `undo` doesn't reach back into the game that you left. In a
loaded game, a swap goes back to the file's deal, and not to the position that you loaded.

A hint is free, and is the same at every level. It's a pass if that's your only sure win, and
otherwise it's the placement that the normal level would play. A move is a *sure win* if, whatever
the computer does, you can have the ferry sail with you as the winner within three turns: this one,
the computer's and your next. A pass counts as a turn, forced or not.

## Rules

The deck is 6 lanes by 14 rows, with the ramp behind lanes B to E. You and the computer each have a
line of the same ten vehicles, shuffled by the seed, and take turns parking one of your front three.
If two of those are of the same kind, the one nearer the front goes.

| | In a line | Squares | Tonnes | Fare |
|-|-:|-:|-:|-:|
| car | 4 | 2 | 1 | $20 |
| van | 2 | 3 | 2 | $40 |
| bus | 2 | 4 | 4 | $70 |
| trailer | 2 | 5 | 5 | $100 |

- **Steering.** Vehicles point at the bow, and move a row at a time: forward, back, or forward into
  the next lane. A lane change needs both lanes clear for the vehicle's length and one row more. A
  trailer can't reverse. You name the space, and the program finds the drive.
- **Tilt.** The deck tips only from side to side. Each tonne in lanes A to F adds -3, -2, -1, +1, +2
  or +3, and the total has to stay from -10 to +10, all through the drive.
- **Parking.** A vehicle ends wholly on the deck, touching the bow or another vehicle by a side or
  an end.
- **Passing.** A pass turns away the first vehicle in your line. You may pass on any turn, and it's
  done for you if none of your front three has a space. The computer passes only when it has to.
- **Sailing.** The ferry sails when nothing in either line has a space. Whoever has more fares
  aboard wins, and level fares go to whoever parked the last vehicle.

## Saved games and puzzles

A name is 1 to 32 ASCII letters, digits or hyphens. Saves put it in lower case. `--load` tries it in
lower case first, and only if there's no such file, exactly as you typed it. So `--load Puzzle`
loads Puzzle.ferry, but after `save Puzzle` it loads the save, puzzle.ferry, and Puzzle.ferry is
untouched. On a disk that ignores case, those are one file.

`save NAME` writes only if there's no such file, or if the file is an earlier or equal point of this
game: it would load, it has the same seed, level, starter and sides, and its turns are this game's
first turns. Any other file is left as it is, unless you type `save NAME anyway`. NAME.ferry is
never left half written, even if a save fails. If two programs save under one name at the same
moment, one may still replace the other's game.

A file has three lines of heading, and then every turn, even a forced pass:

    seed 12
    level normal
    first you
    you van C1
    computer trailer D2
    you pass

If you have the line that the seed deals to the computer, as you do after one swap, the heading has
a fourth line, `sides swapped`. Either way, `first` names whoever starts the game in that file.

To set a puzzle, write one by hand. The computer's turns may be any legal ones, and case, spacing
and blank lines don't matter. A file that's malformed or breaks a rule is refused with its first bad
line, and the program exits with 1.

End the last line with a line break. A file that's cut short within a line could otherwise turn F11
into F1, so it's refused if its very last character is the 1 of a square in row 1, and that turn is
legal both as it stands and with one more digit. A file that has lost whole lines can't be told from
a puzzle, so it still loads.

## What's proved

`stet prove` proves these for every game, against the rules in src/rules.stet and the numbers in
src/ferry.stet. They start from a command or a file as the program has read it, and stop short of
the words that it prints, except where they say so.

**The deck**
- No two vehicles share a square, and the deck never tips past its limit, even during a drive.
- Each vehicle had a clear drive from the ramp, and parked touching the bow or another vehicle.
- That drive had the fewest lane changes, and then the fewest steps.
- A placement is accepted exactly when the rules allow it, and the reason for a refusal is true.
- A space that's refused for steering never opens to that kind of vehicle as more are parked.

**The turns**
- Both lines are dealt the same vehicles, and lose only those that are parked or turned away.
- Your allowed move is made as you asked, and a pass is made for you only if you can't park.
- A refusal, a mistake, a question or a save leaves the game as it was.
- The computer makes only legal placements, and never passes while it has one.
- A hint is a move that you may make, and is a pass exactly when that's your only sure win.
- Output is flushed before the computer thinks, and its search always ends.
- A game has a limited number of turns, unless you keep undoing or swapping.

**The result**
- The ferry sails exactly when nothing in either line has a space, and only then is there a result.
- A deckhand's fares are the sum for their vehicles aboard.
- The result's last line names whoever has more fares, or if they're level, whoever parked last.

**Undoing and swapping**
- An undo puts the game back as it was before your latest chosen move.
- A swap trades the opening lines and the first turn, and two swaps bring back the opening.
- After sailing, nothing else can change the game.

**Saving and loading**
- Every game, even one from a handwritten file, was reached from its deal by legal turns.
- Only `save` writes a file, and what it writes is the record of the game as it stands.
- Without `anyway`, a save writes only to a file that it found missing, or read as an earlier or
  equal point of this game.
- The same heading and moves always make the same game, with the same turns to undo.
- `--load` reads no file but the lower-case one and, if that's missing, the one as typed.
- A refused file gives exit code 1, and none of the game is printed.

The compiler also checks that play uses no clock and no random numbers but the seed's. The runtime
allows the program only the .ferry files in the working folder.

## What's only tested

`stet test --scripts` tries these on examples and on random games, but they aren't proved.

- The numbers in src/ferry.stet, and the ten vehicles of a line, are the ones given above.
- Options and typed lines are read correctly, and each question gets its answer.
- The picture, the directions, the totals and the other messages are right, and every turn is shown.
- If a placement is a sure win, so is the hint.
- A seed repeats its game, and different seeds deal different lines.
- A record is written and read back with no turn changed or skipped, so a save loads as you left it.
- `save` and `--load` use the file that you named, and "Saved" is said only if it was written.
- A bad file is refused at its first bad line.
- A save that's cut short at any byte never loads with a move that wasn't in it.
- A save leaves the old file or the new one, whole, through a failing disk, a kill or a power loss.
- The computer's search agrees with a plain one, and a higher level sees blocks that a lower misses.

The search, the history of turns, reading and printing aren't proved free of panics. Their indexes
and arithmetic are checked as they run.

## Finding your way in the code

src/main.stet reads the options, src/play.stet is the loop of turns, and src/prompt.stet answers
your commands. The game itself is in src/deck.stet, src/game.stet and src/history.stet. Each
module's tests are beside it, and src/samples.tests has the positions that they share. The tests in
src/sessions/ run the whole program, with a file for each subject. NOTES.md lists the rules that
must always hold, and the small ones that aren't given here.
