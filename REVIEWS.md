# Reviews

## 2027-01-08, at f90488e
**No bug was found.**

### What was tried
All of it went through callers that import the package, and none is committed.
- 600 random sessions, checked by a separate reader of both formats, and 60 more as JavaScript. They
  had budgets from 512 bytes, the extremes of both options, draws up to 2^64 - 1, states and inputs
  that are empty, too large or look like reports, and about 2,900 refused moves.
- 84,000 limits in those, most within a byte of a report's size, with `since` on each side of a
  checkpoint and at the ends of Int. Each gave the right bytes, or the right `needed`.
- 9,000 of their journals, cut, with a bit flipped, padded with zeros or written twice.
- README.md's journal example, killed at 150 random moments. Each file gave the right dial.
- Up to 130 million moves and a budget of 1 GiB, with journals, recovery, limits and a seek to every
  retained move. Nothing took minutes, and peak memory at 64 MiB was as README.md says.
- A release of an importer whose game logs, reads the clock and draws in a loop.

### For the owner to decide
These follow the tickets, but could hurt a user. The game is the dial, with the default options.
1. **A report with a limit can have no move to replay, and nothing says so.** With states of 33,000
   bytes, a budget of 16 MiB and 992 plain moves, a limit of 65,536 gives 33,015 bytes: the state
   after move 992, and no input. One move earlier, it gives moves 960 to 991. So once a state is
   over half of the limit, a report has 0 to 31 moves, though all 992 would fit in 41 KB without the
   later checkpoints. Should a limit be allowed to leave those out?
2. **`since` can leave out the move that it names.** After 100 moves, with a build whose bug is in
   move 64, `report(since: 64)` has the state after that move but not its input, and
   `first_divergence` finds nothing. `since: 63` finds it. This happens whenever the move has a
   checkpoint. README.md now says so. Should `since` keep that move's input?
3. **A journal grows without bound once the state outgrows the budget.** With a budget of 4,096, a
   starting state of 1 byte and then 100,000 moves with states of 5,000 bytes, every move from 472
   on is refused, so no fresh journal is due or can be started. The file reaches 1.4 MB, and has one
   checkpoint. README.md said "about twice the budget", and now gives this exception.
4. **A report doesn't say that later moves were refused.** In that same play, `report()` ends at
   move 471 of 100,000. The game was told of each refusal, but a developer who only has the report
   would take move 471 for the player's last.
5. **Journals with the same start can't be told apart,** such as those of two runs from the same
   first board. A new start followed by an earlier run's 50 entries recovers as 50 moves, with
   nothing ignored. That takes a file that's overwritten in place, which README.md forbids.
6. **Stepping through a report never reruns a move that has a checkpoint.** With the bug in move 64
   of 100, seeks to 0, 1, 2 and so on to 100 all succeed, since the seek to 64 loads its checkpoint.
   With the bug in move 63, that seek fails. `first_divergence` finds both. README.md now says so.

The open question in NOTES.md stands. A limit that's too small was refused just as it says.

### What's called proved
README.md is corrected where it said more than the claims do. The main case is that
`first_divergence` is proved for three games, and `run_unfinished` for one, where it said "for any
game". `stet prove -v` lists them. Seeking is proved for any game.
