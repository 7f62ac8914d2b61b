# Reviews

## 2027-01-08, at f90488e
**No bug was found.**

### What was tried
All of it went through callers that import the package, and none is committed.
- 600 random sessions, checked by a separate reader of both formats, and 60 more as JavaScript. They
  had budgets from 512 bytes, the extremes of both options, draws up to 2^64 - 1, states and inputs
  that are empty, too large or look like reports, and about 2,900 refused moves.
- 84,000 limits in those, most within a byte of a report's size, with `since` on each side of a
  checkpoint and at the ends of Int. Each gave the right bytes, or the right `needed`.
- 9,000 of their journals, cut, with a bit flipped, padded with zeros or written twice.
- README.md's journal example, killed at 150 random moments. Each file gave the right dial.
- Up to 130 million moves and a budget of 1 GiB, with journals, recovery, limits and a seek to every
  retained move. Nothing took minutes, and peak memory at 64 MiB was as README.md says.
- A release of an importer whose game logs, reads the clock and draws in a loop.

### For the owner to decide
These follow the tickets, but could hurt a user. The game is the dial, with the default options.
1. **A report with a limit can have no move to replay, and nothing says so.** With states of 33,000
   bytes, a budget of 16 MiB and 992 plain moves, a limit of 65,536 gives 33,015 bytes: the state
   after move 992, and no input. One move earlier, it gives moves 960 to 991. So once a state is
   over half of the limit, a report has 0 to 31 moves, though all 992 would fit in 41 KB without the
   later checkpoints. Should a limit be allowed to leave those out?
2. **`since` can leave out the move that it names.** After 100 moves, with a build whose bug is in
   move 64, `report(since: 64)` has the state after that move but not its input, and
   `first_divergence` finds nothing. `since: 63` finds it. This happens whenever the move has a
   checkpoint. README.md now says so. Should `since` keep that move's input?
3. **A journal grows without bound once the state outgrows the budget.** With a budget of 4,096, a
   starting state of 1 byte and then 100,000 moves with states of 5,000 bytes, every move from 472
   on is refused, so no fresh journal is due or can be started. The file reaches 1.4 MB, and has one
   checkpoint. README.md said "about twice the budget", and now gives this exception.
4. **A report doesn't say that later moves were refused.** In that same play, `report()` ends at
   move 471 of 100,000. The game was told of each refusal, but a developer who only has the report
   would take move 471 for the player's last.
5. **Journals with the same start can't be told apart,** such as those of two runs from the same
   first board. A new start followed by an earlier run's 50 entries recovers as 50 moves, with
   nothing ignored. That takes a file that's overwritten in place, which README.md forbids.
6. **Stepping through a report never reruns a move that has a checkpoint.** With the bug in move 64
   of 100, seeks to 0, 1, 2 and so on to 100 all succeed, since the seek to 64 loads its checkpoint.
   With the bug in move 63, that seek fails. `first_divergence` finds both. README.md now says so.

The open question in NOTES.md stands. A limit that's too small was refused just as it says.

### What's called proved
README.md is corrected where it said more than the claims do. The main case is that
`first_divergence` is proved for three games, and `run_unfinished` for one, where it said "for any
game". `stet prove -v` lists them. Seeking is proved for any game.

## 2027-01-08, a second review, at 5fb7bf8
**No bug was found in the package.** README.md says too much about a journal's size (7 below).

### What was tried
This looked where the first review didn't. It all went through importers, and none is committed.
- 100 random sessions, each run natively, as Wasm and as JavaScript. Their reports and journals had
  the same checksums on all three, and every seek was exact. The game was a generic one around
  another, its states ended with their own CRC, its inputs were pieces of the journal, and it undid
  moves by going back to a copy of the recorder.
- 10,000 journals with another start's entries, where both states end with their own CRC-32 or
  CRC-32C. Those entries were always ignored.
- Two runs of README.md's journal example in one folder at once, 150 times. The file was read while
  they played and after they were killed, and always gave one run's dial, with no divergence.
- That example with a hang, with a write that fails, and with two relaunches after a crash.
- A game whose `load` loses a bit. A seek names the checkpoint. `first_divergence` only loads the
  first, so it found nothing.
- The slowest single `record`, with a full budget of 64 MiB and a 13 MB input: 6 ms with the default
  options, and 214 ms with both at 1. Also the peak memory of exporting and reading a 46 MB report.
- `stet release` of the package, and the proof of a replaying program that has `must not panic`.

### For the owner to decide
The numbers go on from the first review's. The game is the dial, with a budget of 4,096.

7. **A hang that keeps drawing can fill the player's disk.** In README.md's journal example, let
   move 1,001 roll again, and announce each draw, for as long as the roll is 4, which it always is.
   The file reached 27 MB in 5 seconds, since no fresh journal is due while a move is unfinished.
   That follows the ticket, but README.md says "about twice the budget, unless move after move is
   refused", and none was. Finished moves can pass that too: with 500 announced draws each, the file
   reached 11,123 bytes. Replaying the hang returns `:extra_draw`, which the example prints as "The
   game survived". Should a move's announced draws have a limit, or README.md give this exception?
8. **README.md's example loses a crash's journal at the second relaunch.** Crash, and then start and
   stop the game twice. The first run keeps the journal as previous.journal, and the second replaces
   it with one that has no crash. `investigate` only reads dial.journal, so it misses the crash
   after just one. Games will copy this. Should it only replace previous.journal after a crash?
9. **A journal that a plain `record` ended looks like a crash in that move.** Announce move 1, draw,
   finish it with `record`, and record 1,000 more. Recovery gives move 0, unfinished move 1, and no
   bytes ignored, so a developer would blame a move that went well. No fresh journal ever falls due.
   The game is only told if it later announces a move or asks for an entry. Even then, a move that's
   refused fails with just `NoRoom`, and has no entry, though README.md says that such a move "has
   its entry too". Ending the journal is settled. Should a fresh one then be due?
10. **With both options at 1, a large budget is slower than README.md suggests.** It gives 600 to
    2,600 ns a move. With 64 MiB, a move took 15,000 ns once old play was being dropped, after about
    8 million moves. With the default options and a state of 100 bytes, it stayed near 150 ns.
