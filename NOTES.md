# Notes

## Open questions about the spec
SPEC.md is a brief, so these were decided here. README.md gives the rules in full.

- **May a vehicle park anywhere that it can reach?** No: it also has to touch the bow or another
  vehicle. Without that, and with a narrow ramp, searching players plugged the ramp at once, and
  trial games ended after about four vehicles. With it and a ramp of four lanes, about fourteen of
  the twenty get aboard.
- **Is the tipping limit for the space, or for the drive too?** For both. It is side to side only.
- **Whose are "your long vehicles"?** The queue is two lines, one for each deckhand, with the same
  vehicles in different orders. Vans are in it too, since the brief's first sentence has one.
- **What does a pass do?** It turns away the first vehicle of the line, so the queue always moves.
- **Who wins on level fares?** Whoever parked the last vehicle aboard.
- **Should a hint ever advise a pass?** It doesn't: it's what the computer would play, and the
  computer may not pass by choice. But in about one game in forty that follows the hints, a pass is
  at some point the only move that's sure to win. With `--seed 12`, that's so after van C1,
  trailer B1, car E8, van C12, bus D11 and car B11. The other way is to score a pass too, for hints.
- **Should a line of input have a longest length?** It has none, so a line takes up to about eleven
  times its size in memory, and one that never ends takes all that there is. The other way is to
  count any line over, say, 1,000 bytes as a mistake.
- **Should hard have a limit on its thinking?** It has none. The longest seen is under three seconds.
  A limit by the clock would break rule 7, so it would have to count positions.

## Rules that must always hold
1. No two vehicles ever share a square.
2. Each vehicle had a clear drive from the ramp to its space when it was parked.
3. The deck never tips too far, during a drive or after it.
4. I'm never refused a placement that the rules allow, and a refusal costs me nothing.
5. The computer never passes while it has a legal placement.
6. Fares count only the vehicles aboard, and each of those once.
7. The same seed, options and moves give the same game.

## Other rules that a player would notice
- You start unless you give `--second`. Between equal searchers, the starter wins about 60% of games.
- Without `--seed`, a seed is drawn and printed on the first line.
- A seed deals the same queue from one version to the next.
- Commands can be in either case, and `trl` means `trailer`.
- If your front three hold two of a kind, the one nearer the front is parked.
- A vehicle's name alone shows the spaces for any kind, even one that you can't pick now.
- The drive shown has the fewest lane changes, and then the fewest steps.
- A hint is what the computer would play at the normal level. It's free, and never advises a pass.
- `quit` or the end of the input leaves with no result, and exit code 0. A bad option exits with 2,
  input that can't be read with 1, and lost output with 101.
- Every turn so far is shown before the computer thinks, even if the output is a pipe or a file.
