# Notes

## Open questions
- SPEC.md doesn't say what happens to a move that could only be kept by giving up the newest
  checkpoint. Here it's refused, and the history stays as it was, so it can still be exported. The
  next move starts a new history from its own state, since the old one would have a hole.
- SPEC.md doesn't say how to choose between thinning and dropping. Here a checkpoint is thinned if
  the stretch that this leaves is short for its age, and otherwise the oldest stretch is dropped.

## Rules that always hold
1. My report begins with a complete checkpoint, and no input or draw is missing after it.
2. If my game is deterministic, seeking to any move in the report gives exactly the state it had.
3. The newest checkpoint is never thinned away.
4. The recorder takes its budget once, and never takes more, however long I play.
5. Recent moments stay quick to reach: thinning only slows a seek in proportion to its age.
6. If a rerun differs, I'm told the first move at which it does.
7. A damaged report is refused, and never crashes the program that reads it.

## Other rules
- A checkpoint is taken early once the newest one and the moves since fill over half of the budget.
- A checkpoint that doesn't fit beside those waits for a smaller state. The move is still recorded.
- After a refused move, each move is refused until one has a state that fits the budget. Only that
  move's state is kept, as the new first checkpoint. Refused moves still count in the numbering.
- A move is recorded once it's finished, so a report doesn't have one during which the game crashed.
- A seek only checks the checkpoint that it loads and the moves that it replays, so it can reach
  moves beyond a divergence.
- A report whose `since` is before the history has all of it, and one whose `since` is after it
  starts at the newest checkpoint.
