# Notes

## Open questions about the spec
None.

## Rules that must always hold
1. No two vehicles ever share a square.
2. Each vehicle had a clear drive from the ramp to its space when it was parked, and the deck never
   tips too far, during a drive or after it.
3. I'm never refused a placement that the rules allow. A refusal costs me nothing, and the reason
   that I'm given for it is true.
4. The computer never passes while it has a legal placement.
5. Fares count only the vehicles aboard, and each of those once.
6. The same seed, options and moves give the same game, and a seed deals the same queue in every
   version.
7. If I have a sure win, the hint is a sure win. README.md says what a sure win is.
8. After an undo, the deck, the lines and the fares are exactly as they were before that move.
9. After a swap, each of us has exactly the line, in the same order, that the other began the last
   game with, and the other one starts. Two swaps bring back the opening that I had before them,
   whatever was played in between.
10. Any game that I save loads again exactly as I left it, and plays on and undoes as if I'd never
    stopped.
11. Unless I say `anyway`, a save never loses anything of the game that was in the file.
12. No file can give me a game that the rules couldn't have reached, and a save that's cut short, at
    any byte, never loads with a move that wasn't in it.
13. The program touches no files outside the working folder.

## Other rules that a player would notice

### Playing
- Commands can be in either case, and `trl` means `trailer`.
- A vehicle's name alone shows the spaces for any kind, even one that you can't pick now.
- If a space is vacant and within the tilt limit but has no drive, the refusal is "it would tip the
  deck on the way" if there would be a drive with no tilt limit, and otherwise "it can't steer there
  from the ramp".
- For `undo`, a pass counts as chosen only if you had a placement, in a loaded game too. The
  computer chooses its later replies afresh.
- After sailing, a line that isn't obeyed, even a blank one, gets "The ferry has sailed."
- `quit` or the end of the input exits with 0. Before sailing that gives no result, and after it
  nothing more is printed. A bad option exits with 2, input that can't be read with 1, and lost
  output with 101.

### Saving and loading
- A name may start with a hyphen, so whatever follows `--load` is taken as the name. `--load` with a
  bad name, `--seed`, `--second` or `--level`, even `--level normal`, is a bad option.
- `save anyway` uses the name "anyway". Any word but `anyway` after a name gets the rule for names.
- An empty file wouldn't load, so it takes `anyway` to replace it.
- A save that fails, such as a plain one over a file that can't be read, gets "Couldn't save", and
  play goes on. If the disk fails only at the last sync, the new file may already have replaced the
  old, whole.
- A NAME.ferry that's a folder, a pipe or a link out of the working folder can't be saved or loaded.
  For `--load`, a link to a missing file counts as no file.
- When `--load` refuses a file, standard error has the file that was found, or the lower-case one if
  there's neither, with the reason and the first bad line, counting blank ones. A file that ends
  within its heading has no bad line.
- A file may have CR LF line ends and a byte-order mark.
- A line of input or a file has no longest length, and a plain save reads all of the file that's
  there. Either takes up to about fourteen times its size in memory.
