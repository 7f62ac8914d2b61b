# Notes

## Rules that always hold
1. My report begins with a complete checkpoint, and no input or draw is missing after it.
2. The newest checkpoint is never thinned away.
3. Recent moments stay quick to reach: thinning only slows a seek in proportion to its age.
4. The recorder takes its budget once, and never takes more, apart from a few fixed fields, however
   long I play and whether or not I keep a journal.
5. Once my recorder has started, it refuses nothing, so long as no state is larger than the starting
   one and no encoded move is over 64 bytes.
6. If I record the same play again with the budget that a refusal named, and any options, nothing is
   refused up to and including that call.
7. A report is never longer than the limit that I gave. With no limit, a report since a move can
   rerun that move, if the recorder still has its input.
8. Neither journaling nor exporting changes what the recorder keeps, refuses or exports, and
   exporting never changes its journal.
9. If my game is deterministic, seeking to any move in the report gives exactly the state it had,
   even after I've run an unfinished move.
10. If a rerun differs, I'm told the first move at which it does, whether I rerun the whole report
    or step from its first move to its last.
11. An unfinished move is only run when I ask for that.
12. An unfinished move never puts more draws in my journal than my budget has bytes.
13. Wherever my journal is cut or damaged after its start, I recover exactly what was played up to
    that entry, from a complete checkpoint, with nothing missing or invented.
14. A damaged report is refused, and so is a journal whose start is cut or damaged. No bytes can
    make reading either of them crash or hang.

## Other rules
- A checkpoint that's due and fits is taken, however much older play has to be dropped for it.
- A move that's only announced takes no move number.
- A seek only checks the checkpoint that it loads and the moves that it replays, so it can reach
  moves beyond a divergence.
- README.md's example can't show a run that died before it started its journal. It shows the latest
  run before that which didn't end normally.
