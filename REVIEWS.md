# Reviews

## 2027-01-06, at b776dfc

**No bug found.**

### What was tried
- 1,290 random sessions at easy and normal, new or from a handwritten file, against a separate model
  of README.md's rules. They had about 90,000 turns, 16,000 refusals, 11,000 undos, 3,900 swaps and
  3,800 restarts from a save. The pictures, directions, reasons, records and results all agreed.
- 7,073 hints, against a trial of every move. There was a sure win 200 times, 14 of them only by a
  pass, and the hint was one each time.
- Hard, in 1,514 early positions, most of them chosen to keep the deck open. It usually took half a
  second, and at worst 5.7 s.
- Saves under odd names and in odd folders, links of each kind, a working folder that's been removed,
  and four games saving under one name while a fifth loads it.
- Files cut at every byte, doubled, or in UTF-16; bad options; and the program piped into itself.
- Files and lines of 100 MB. Each took under 2 s. One-byte words that aren't UTF-8 took 14 times
  their size in memory, where NOTES.md says about eleven.

### For the owner to decide
Each of these follows the rules as they're written, but could cost a player something.

1. **`save` replaces a different game without a word.** Load a puzzle with `--load p`, and type
   `swap`, `swap` and `save p`. The two swaps give an empty deck, not the puzzle's position, and
   `undo` can't bring it back. p.ferry is then just its heading, and the puzzle is lost. Should a
   save say that it's replacing a file? Should two swaps return to a puzzle's position?
2. **A file that's cut short can load as another game.** With `--seed 12`, play van C1, trailer B1,
   car E8, van C12, bus D11 and car B11, and save. Without its last two bytes, the file ends in
   `computer car F1` and not `F11`, and it loads with the car there. The program's own saves are
   whole, so this takes a bad copy or paste. Should a saved file mark its end?
3. **A file with a capital in its name can't be loaded,** on a disk that tells the cases apart. With
   a handwritten Puzzle.ferry, `--load Puzzle` says `puzzle.ferry: no such file or folder`. Should
   `--load` also try the name as it's typed?

## 2027-01-07, at 9668755

**No bug found.**

### What was tried
- 1,940 random sessions at easy and normal, new or from a handwritten file, against a fresh model of
  README.md's rules. They had about 150,000 turns, 26,000 refusals, 20,000 undos, 6,600 swaps and
  9,500 restarts from a save. The decks, lines, fares, reasons, records and results all agreed, and
  every printed drive could be followed.
- 18,271 hints, against a trial of every move. There was a sure win 472 times, 11 of them only by a
  pass, and the hint was one each time.
- The owner's 36 cases, with swap's two new wordings in the older ones. All matched.
- Hard, in 1,576 positions from a search for slow ones. It usually took half a second. The slowest
  took 7 s alone: seed 629241, after `you trailer C1`, `computer bus D5` and `you trailer D9`.
- 300 kills in a run of saves and swaps, a save with no room to write, a folder renamed during play,
  and a save over the program's own input or output. The file was always whole.
- Names that look like options, odd folders, closed streams, 5,000 swaps in a row, and files with
  odd spaces, stray commands or a misplaced `sides swapped`.
- Links of eleven kinds. No save went through one. A link to another .ferry file in the working
  folder can be read but not saved to, and the program says that it couldn't save.

### For the owner to decide
Nothing new. The three questions of 2027-01-06 are still open, and each happens as it's told there.
The first can lose a puzzle for good.

## 2027-01-07, at d7387c7

**No bug found.** This review looked where the last one didn't.

### What was tried
- The computer's choice in 21,930 late positions at each level, against a separate solver that looks
  as many turns ahead. It never missed a forced win or chose a forced loss that it could avoid. At
  hard, the choice mattered 7,891 times.
- The rest of the screen, in 6,161 games: the `*`, `^`, `>` and `!` marks, the gauge, the counts of
  spaces, "That leaves no space", the passes and the totals. In 1,516 of them all twenty vehicles
  got aboard, and in 546 none of yours did. Everything agreed with a model of the rules.
- 600 games with no swap, against the build from before swap. Only its two wordings differed. Two
  older builds, one of them the first, gave the same deals, moves and winners.
- 10,000 records with turns dropped, doubled, exchanged or altered. The 715 legal ones loaded, and
  each of the others was refused at its first bad line.
- A real terminal: Ctrl-D within a line, Ctrl-C during a search, a hangup, a stop and a resume, held
  output and typing ahead. Also input that arrives a byte at a time, and streams that don't block.
- Repeated and oddly written options, and files and folders that can't be read or written. A save
  keeps a file's permissions, and leaves a read-only file alone.
- 324 runs of a load and a save, with system calls made to fail. The file was always whole, and
  "Saved" was always true. In a working folder whose path is 5,000 bytes long, both are refused.

### For the owner to decide
The three questions of 2027-01-06 are still open. NOTES.md names one more gap, which is small:

4. **"Couldn't save" can follow a save that replaced the older game.** Load p.ferry, and type `undo`
   and `save p`, with the second `fsync` made to fail. The program says `Couldn't save p.ferry.`, but
   the file holds the new game, and the older one is gone. It takes a failing disk, and you did ask
   to replace that game. Should the message say so in this case?
