# Notes

## Rules that always hold
1. My report begins with a complete checkpoint, and no input or draw is missing after it.
2. If my game is deterministic, seeking to any move in the report gives exactly the state it had.
3. The newest checkpoint is never thinned away.
4. The recorder takes its budget once, and never takes more, however long I play, apart from a few
   fixed fields.
5. Recent moments stay quick to reach: thinning only slows a seek in proportion to its age.
6. If a rerun differs, I'm told the first move at which it does.
7. A damaged report is refused, and never crashes the program that reads it.
8. If I record the same play again with the budget that a refusal named, and any options, nothing is
   refused up to and including that call.
9. Once my recorder has started, it refuses nothing, so long as no state is larger than the starting
   one and no encoded move is over 64 bytes.
10. Wherever my journal is cut or damaged after its start, I recover exactly what was played up to
    that entry, from a complete checkpoint, with nothing missing or invented. If its start is cut
    or damaged, it's refused.
11. No bytes can make recovery crash or hang.
12. Journaling never changes what the recorder keeps, refuses or exports, and never makes it outgrow
    its budget.
13. An unfinished move is only run when I ask for that, and later seeks are still exact.
14. A report is never longer than the limit that I gave.
15. Exporting with a limit changes nothing in the recorder or its journal.
16. An unfinished move never puts more draws in my journal than my budget has bytes.
17. With no limit, a report since a move can rerun that move, if the recorder still has its input.
18. Stepping from a report's first move to its last, one move at a time, meets the same first
    divergence as a full rerun.

## Other rules
- A checkpoint is taken early once the newest one and the moves since fill over half of the budget.
- A checkpoint that doesn't fit beside those waits for a smaller state. The move is still recorded.
- A checkpoint that's due and fits is taken, however much older play has to be dropped for it.
- After a refused move, each move is refused until one has a state that fits the budget. Only that
  move's state is kept, as the new first checkpoint. Refused moves still count in the numbering.
- A seek only checks the checkpoint that it loads and the moves that it replays, so it can reach
  moves beyond a divergence.
- A report whose `since` is before the history has all of it, and one whose `since` is after it
  starts at the newest checkpoint.
- A report with a limit starts at the oldest checkpoint from which it fits, but no earlier than it
  would without the limit. It keeps every later checkpoint, even if more moves would fit without.
- The memory that an export takes goes with the report's size, and not with the budget or the limit.
- A journal's start is smaller than the budget. An entry allocates nothing if my buffer has room.
- An announced move is unfinished until I record it, cancel it or announce another. Only recording
  takes a move number, and its entry has what I recorded, even if the recorder refused it.
- A fresh journal can't be started while a move is unfinished or the latest move stands refused.
  Otherwise one is due once the entries since the last start total the budget, or that journal has
  been ended. If I never started one, none is due.
- A move that I record without taking its entry ends the journal, which would have a hole. I'm told
  so when I next announce a move or ask for a move's entry. That move is still recorded.
- The seek that `run_unfinished` makes is like any other, so it's a step if the replayer stands just
  before the last move.
- As with any move, an unfinished one only counts as wanting more draws, or meeting one out of
  range, if my game's `replay` fails with that.
- README.md's example can't show a run that died before it started its journal. It shows the latest
  run before that which didn't end normally.
