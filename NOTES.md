# Notes

## Open questions
- SPEC.md doesn't say what happens to a move that could only be kept by giving up the newest
  checkpoint. Here it's refused, and the history stays as it was, so it can still be exported. The
  next move starts a new history from its own state, since the old one would have a hole. So a game
  that only logs the refusal loses all of its earlier play. Should the recorder instead stop, and
  keep the old history until the game asks for a new one?
- SPEC.md doesn't say how to choose between thinning and dropping. Here a checkpoint is thinned if
  the stretch that this leaves is short for its age, and otherwise the oldest stretch is dropped.
- Should a checkpoint be taken whatever it costs in play? Here it is, if it fits. In a budget of
  4 KiB, one state of 3,300 bytes that fell due cut the history from 383 moves to 32. Waiting for a
  smaller state would keep that play, and make recent seeks slower.
- Should a report have the move during which the game crashed? Here a move is recorded once it's
  finished, so it doesn't. That would take a second call, which records the input before the move.

## Rules that always hold
1. My report begins with a complete checkpoint, and no input or draw is missing after it.
2. If my game is deterministic, seeking to any move in the report gives exactly the state it had.
3. The newest checkpoint is never thinned away.
4. The recorder takes its budget once, and never takes more, however long I play, apart from a few
   fixed fields.
5. Recent moments stay quick to reach: thinning only slows a seek in proportion to its age.
6. If a rerun differs, I'm told the first move at which it does.
7. A damaged report is refused, and never crashes the program that reads it.
8. If I record the same play again with the budget that a refusal named, and any options, nothing is
   refused up to and including that call.
9. Once my recorder has started, it refuses nothing, so long as no state is larger than the starting
   one and no encoded move is over 64 bytes.

## Other rules
- A checkpoint is taken early once the newest one and the moves since fill over half of the budget.
- A checkpoint that doesn't fit beside those waits for a smaller state. The move is still recorded.
- After a refused move, each move is refused until one has a state that fits the budget. Only that
  move's state is kept, as the new first checkpoint. Refused moves still count in the numbering.
- A seek only checks the checkpoint that it loads and the moves that it replays, so it can reach
  moves beyond a divergence.
- A report whose `since` is before the history has all of it, and one whose `since` is after it
  starts at the newest checkpoint.
