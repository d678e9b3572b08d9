# Last Car Aboard

A packing duel on a ferry deck, played in a terminal against the computer. Every vehicle has to
drive to its space, so a well-parked van can seal off a whole lane.

    stet build
    tmp/main                                    # a new queue each time
    tmp/main --seed 7 --level hard --second     # a set queue, and the computer starts
    tmp/main --load monday                      # go on with monday.ferry
    printf 'trailer\ntrailer B1\nquit\n' | tmp/main --seed 7

The levels are easy, normal and hard, which look 1, 3 and 6 turns ahead. Hard can think for a few
seconds.

| Type | To |
|-|-|
| `bus C1` | park a bus with its nose at C1 |
| `bus` | see where a bus can park |
| `pass` | turn away the first vehicle in your line |
| `undo` | take back your latest chosen move, and every turn after it |
| `swap` | end this game, and start its deal again from the computer's side |
| `moves` | print the record of the game |
| `save monday` | write that record to monday.ferry in the working folder |
| `save monday anyway` | write it even if that loses what's in the file |
| `hint`, `help`, `quit` | get a suggestion, read the rules, or leave |

After the ferry sails, `undo`, `swap`, `moves`, `save`, `help` and `quit` still work.

After a swap, you and the computer each have the line that the other began with, and whoever went
second starts. The level stays, and `undo` doesn't reach back into the game that you left.

Here your van has sealed off A1 to A4. `###` is yours, and `:::` is the computer's.

           A     B     C     D     E     F
        ________________ bow ________________
     1 |   .   /trl\   .     .   /bus\   .   |
     2 |   .   |###|   .     .   |:::|   .   |
     3 |   .   |###|   .     .   |:::|   .   |
     4 |   .   |###|   .     .   |:::|   .   |
     5 | /van\ |###|   .     .     .     .   |
     6 | |###|   .     .     .     .     .   |
     7 | |###|   .     .     .     .     .   |

## Rules

The deck is 6 lanes by 14 rows, with the ramp behind lanes B to E. You and the computer each have a
line of the same ten vehicles, shuffled by the seed, and take turns parking one of your front three.

| | In a line | Squares | Tonnes | Fare |
|-|-:|-:|-:|-:|
| car | 4 | 2 | 1 | $20 |
| van | 2 | 3 | 2 | $40 |
| bus | 2 | 4 | 4 | $70 |
| trailer | 2 | 5 | 5 | $100 |

- **Steering.** Vehicles point at the bow, and move a row at a time: forward, back, or forward into
  the next lane. A lane change needs both lanes clear for the vehicle's length and one row more. A
  trailer can't reverse. You name the space, and the program finds the drive.
- **Tilt.** Each tonne in lanes A to F adds -3, -2, -1, +1, +2 or +3. The total has to stay from -10
  to +10, all through the drive.
- **Parking.** A vehicle ends wholly on the deck, touching the bow or another vehicle by a side or
  an end.
- **Passing** turns away the first vehicle in your line. You may pass on any turn, and it's done for
  you if none of your front three has a space.
- **Sailing.** The ferry sails when nothing in either line has a space. More fares aboard wins, and
  level fares go to whoever parked the last vehicle.

A move is a *sure win* if, whatever the computer does, you can have the ferry sail with you as the
winner within three turns: this one, the computer's and your next. A pass counts as a turn, forced
or not. If you have a sure win, the hint is one, even if that means a pass.

## Saved games and puzzles

A name is 1 to 32 ASCII letters, digits or hyphens. Saves put it in lower case. `--load` tries it in
lower case first, and only if there's no such file, exactly as you typed it. So `--load Puzzle` loads
Puzzle.ferry, but after `save Puzzle` it loads the save, puzzle.ferry, and Puzzle.ferry is untouched.
On a disk that ignores case, those are one file.

`save NAME` writes only if there's no such file, or if the file is an earlier or equal point of this
game: it would load, it has the same seed, level, starter and sides, and its turns are this game's
first turns. Any other file is left as it is, unless you type `save NAME anyway`. If two programs
save under one name at the same moment, one may still replace the other's game.

A file has three lines of heading, and then every turn, even a forced pass:

    seed 12
    level normal
    first you
    you van C1
    computer trailer D2
    you pass

If you have the line that the seed deals to the computer, as you do after one swap, the heading has a
fourth line, `sides swapped`. Either way, `first` names whoever starts the game in that file.

To set a puzzle, write one by hand. The computer's turns may be any legal ones, and case, spacing and
blank lines don't matter. A file that's malformed or breaks a rule is refused, with its first bad
line.

End the last line with a line break. A file that's cut short within a line could otherwise turn F11
into F1, so it's refused if its very last character is the 1 of a square in row 1, and that turn is
legal both as it stands and with one more digit. A file that has lost whole lines can't be told from
a puzzle, so it still loads.

## What's proved

These hold for every game, against the rules as src/rules.stet states them and the numbers in
src/ferry.stet. They're about the game itself. Reading what you type or load, and nearly all that's
printed, are [only tested](#whats-only-tested).

**The deck**
- No two vehicles share a square.
- When each vehicle was parked, it had a clear drive from the ramp to its space, and touched the bow
  or another vehicle.
- The deck is never tipped past its limit, during a drive or after it.
- Each vehicle took a clear drive with the fewest lane changes, and then the fewest steps.
- A placement is accepted exactly when the rules allow it, so no way through is ever missed. It
  parks just that vehicle in that space, and a refused one changes nothing. The reason that's found
  for a refusal is true.
- Tipping on the way is blamed only if there would be a drive with no tilt limit, and steering only
  if there would be none even then. If steering is blamed, nothing that's parked later can open that
  space to that kind of vehicle.

**The lines and the fares**
- A deal gives both lines the same vehicles, and an empty deck.
- Parking takes the first vehicle of that kind out of the mover's line, and a pass takes the first
  of all. The rest stay in their order, and the other line doesn't change.
- A deckhand's fares are the sum for their vehicles aboard. Parking adds that vehicle's fare, and a
  pass adds nothing.
- The winner has more fares, or level fares and the last vehicle aboard, and the last line of the
  result names that winner.

**The turns**
- A new game begins unswapped, with the seed, the starter and the level that were read from the
  options. With `--load`, play begins with the game that was read from the file.
- Each turn starts from the game that the last one left, and nothing changes it in between.
- If what you type before sailing is read as an allowed placement or a pass, that move is made. The
  only move that's made for you is a pass, when you can't park.
- A refusal, a mistake, a question or a save leaves the game as it was.
- The computer chooses only legal placements, makes the move that it chose, and never passes while
  it has a placement.
- A hint is a move that you may make. It's a pass exactly when a pass is a sure win and no placement
  is, and otherwise it's the normal level's choice.
- Turns go on until the ferry sails, you quit, or the input ends or can't be read. They can't go on
  forever, unless you keep taking moves back or swapping.
- The ferry sails exactly when nothing in either line has a space, and only then is there a result.
  After that, only an undo or a swap can change the game.
- Nothing that's been printed is held back while the computer thinks.
- Listing the placements, parking, passing and the check for sailing always end, and never panic.
  The computer's search and a hint's always end.

**Swapping**
- A command that's read as `swap` always swaps, before or after sailing. You and the computer then
  each have exactly the line, in its order, that the other began the last game with, and whoever
  went second starts. The deck is empty, there's no turn to undo, and the seed and the level stay.
- Two swaps bring back the opening from before them, whatever was played or undone in between. In a
  loaded game, that's the file's deal on an empty deck, and not the position that you loaded.

**Undoing, saving and loading**
- Every game, whether it's played, undone or loaded from any file at all, was reached from its
  seed's deal, swapped or not, by legal turns, in order and before sailing.
- `undo` goes back to just before your latest turn on which you could have parked, with the deck,
  the lines, the fares and the earlier turns as they were. If this game has had no such turn, it
  changes nothing.
- A saved game loads as you left it. The proved part is that `save` writes only the record of the
  game as it stands, and that the same heading and moves always make the same game, with the same
  turns to undo. Writing the file and reading it back are only tested.
- Only a command that's read as `save` writes a file. Without `anyway`, it writes only to a file that
  it found missing, or that it read as a game whose heading, moves and positions are all in this
  one, and it never holds back from such a file. Reading the file's text is only tested.
- A file's turns are played as written. The proved part is that the check of one turn accepts it
  exactly when it could have been played, and then makes that move. That no turn is skipped, and
  that a bad one refuses the whole file, are only tested.
- `--load` reads no file but the lower-case one and, if that's missing, the one as typed.
- A refused file gives exit code 1, and none of the game is printed.

The compiler also checks that dealing and playing use no clock and no random numbers but the seed's,
and that the computer doesn't think while a file is read. The runtime allows the program only the
.ferry files in the working folder.

## What's only tested

- That the numbers in src/ferry.stet and the ten vehicles of a line are the ones given above.
- Reading the options, and reading a line as a command.
- That `hint`, `moves`, `help` and a vehicle's name get their answers.
- That `save` does write a file, and says "Saved" only if it did, and that `save` and `--load` use
  the file that you named. Twenty similar games are each saved over all the others. Which file
  `--load` takes, or names in a refusal, is tried with a missing, good, bad or unreadable file under
  each spelling.
- All that's printed, apart from the winner's line: the picture, the directions for a drive, the
  wording of a refusal, a pass, a swap or a hint, and the totals. In random games, a forced pass is
  checked to blame only vehicles with no space, and the words for every space with no drive are
  compared with a separate model's.
- That when a placement is a sure win, the normal level's choice, and so the hint, is one too. Near
  the end of random games, the hint is compared with a trial of every move.
- That the game is started, and has each turn and its result printed. Whole games are checked for
  that.
- Writing and reading a record. Random games, swapped and not, are read back after every turn, and
  so is every line that a turn can have. A whole game and a run of swaps are saved at each prompt,
  loaded, and played on. Examples test the names, bad files, and which line is blamed.
- That a save that's cut short never loads with a move that wasn't in it. Random saves are cut at
  every byte, and every legal turn of random games is tried as a last line with no line break.
- That a save leaves the old file or the new one, whole, through a full or failing disk, a kill, a
  power loss or another save.
- That seeds give different queues, and that a seed repeats its game.
- How well the computer plays, and so what a level is worth. Its quick copy of the deck is compared
  with the proved one, and its search with plain minimax, up to four turns deep. In set positions,
  normal strands a trailer that easy lets aboard, and hard one that normal lets aboard, whatever you
  reply.

## What's checked as it runs

The computer's search, undoing, swapping, reading and printing aren't proved free of panics, and nor
is keeping the record. Their indexes and arithmetic are checked as they run. Nothing limits how long
the search takes.
