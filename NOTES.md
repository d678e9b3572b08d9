# Notes

## Open questions about the spec
None.

## Rules that must always hold
1. No two vehicles ever share a square.
2. Each vehicle had a clear drive from the ramp to its space when it was parked.
3. The deck never tips too far, during a drive or after it.
4. I'm never refused a placement that the rules allow, and a refusal costs me nothing.
5. The computer never passes while it has a legal placement.
6. Fares count only the vehicles aboard, and each of those once.
7. The same seed, options and moves give the same game.
8. If I have a sure win, the hint is a sure win. README.md says what a sure win is.
9. The reason that I'm given for a refusal is true.
10. After an undo, the deck, the lines and the fares are exactly as they were before that move.
11. Any game that I save loads again exactly as I left it, and plays on and undoes as if I'd never
    stopped.
12. No file can give me a game that the rules couldn't have reached.
13. The program touches no files outside the working folder.
14. After a swap, each of us has exactly the line, in the same order, that the other began the last
    game with, and the other one starts.
15. Two swaps bring back the opening that I had before them, whatever was played in between.
16. Unless I say `anyway`, a save never loses anything of the game that was in the file.
17. A save that's cut short, at any byte, never loads with a move that wasn't in it.

## Other rules that a player would notice
- A parked vehicle has to touch the bow or another vehicle. Without that, searching players plug the
  ramp at once.
- The tilt limit holds during the drive as well as in the space. It is side to side only.
- The queue is two lines, one for each deckhand, with the same vehicles in different orders.
- A pass turns away the first vehicle of the line, so the queue always moves.
- Level fares go to whoever parked the last vehicle aboard.
- You start unless you give `--second`. Between equal searchers, the starter wins about 60% of games.
- Without `--seed`, a seed is drawn and printed on the first line.
- A seed deals the same queue from one version to the next.
- Commands can be in either case, and `trl` means `trailer`.
- If your front three hold two of a kind, the one nearer the front is parked.
- A vehicle's name alone shows the spaces for any kind, even one that you can't pick now.
- The drive shown has the fewest lane changes, and then the fewest steps.
- If a space is vacant and within the tilt limit but has no drive, the refusal is "it would tip the
  deck on the way" if there would be a drive with no tilt limit, and otherwise "it can't steer there
  from the ramp".
- A hint is `Try: pass` if a pass is a sure win and no placement is. Otherwise it's the placement
  that the computer would play at the normal level. It's the same at every level, and it's free.
- `quit` or the end of the input exits with 0. Before sailing that gives no result, and after it
  nothing more is printed. A bad option exits with 2, input that can't be read with 1, and lost
  output with 101.
- `undo` takes back your latest chosen move and every turn after it. A pass is chosen only if you
  had a placement, in a loaded game too. The computer chooses its later replies afresh.
- `swap` in a loaded game goes back to the file's deal, and not to the position that was loaded.
- After sailing, only `undo`, `swap`, `moves`, `save`, `help` and `quit` are obeyed. Any other line,
  even a blank one, gets "The ferry has sailed."
- A name may start with a hyphen, so whatever follows `--load` is taken as the name.
- If the lower-case file is there but is bad or can't be read, `--load` refuses it, and doesn't try
  the name as typed. A link to a missing file counts as no file. A refusal names the file that was
  found, or the lower-case one if there's neither.
- `--load` with a bad name, `--seed`, `--second` or `--level`, even `--level normal`, is a bad option.
- `save anyway` uses the name "anyway". Any word but `anyway` after a name gets the rule for names.
- An empty file wouldn't load, so it takes `anyway` to replace it. A plain save over a file that
  can't be read gets "Couldn't save".
- A save that fails leaves any older file whole, and play goes on. If the disk fails only at the last
  sync, you're told "Couldn't save", though the new file may already have replaced the old, whole.
- A NAME.ferry that's a folder, a pipe or a link out of the working folder can't be saved or loaded.
- A refused file exits with 1 and prints nothing on standard output. Standard error has the file,
  the reason and the first bad line, counting blank ones. A file that ends within its heading has no
  bad line.
- In a file, case, spacing, CR LF, blank lines and a byte-order mark don't matter.
- Every turn so far is shown before the computer thinks, even if the output is a pipe or a file.
- A line of input or a file has no longest length. It takes up to about eleven times its size in
  memory, and a plain save reads all of the file that's there.
- Hard has no limit on its thinking.
