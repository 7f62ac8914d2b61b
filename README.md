# retrace
This package keeps a puzzle game's recent play reproducible, in a fixed amount of memory. The game
hands each move to a `Recorder`. When a player says that the board went wrong, the game exports a
small report. On your machine, a `Replayer` seeks to any move in that report, and finds the first at
which a rerun differs. To replay a crash or a hang, the game also keeps a
[journal](#surviving-a-crash).

## Recording and replaying
Make a project with `stet new . tool empty`, and add the package with `stet add DIR games/retrace`,
where DIR is this folder. Then put this in src/main.stet, and run it with `stet run`.

```stet
import games/retrace { Draws, Game, LimitTooSmall, NoRoom, Recorder, Replayer, Report }

// A move turns a dial by the player's input times a roll of a die.
data Dial { angle: u8 = 0 }

fn Dial.turn(edit self, steps: u8, roll: Int) { @angle = @angle +% steps *% u8.wrap(roll) }

Dial is Game {
  fn save(self, edit out: List<u8>) { out.push(@angle) }

  fn load(edit self, state: [u8]) -> Bool {
    [angle] = state else return false
    @angle = angle
    true
  }

  fn replay(edit self, input: [u8], edit draws: Draws) {
    if input is [steps] { @turn(steps, draws.below(6)) }
  }
}

fn main() {
  // In the player's game:
  var dial = Dial {}
  var recorder = Recorder.new(4096, [dial.angle])
  for _ in 0..10_000 {
    roll = Random.below(6)
    dial.turn(7, roll)
    recorder.record([7], [u64(roll)], [dial.angle]) catch NoRoom(e) { Log.line("{e}") }
  }

  // This bug form takes 2,048 bytes at most. `recorder.report()` would give the whole history.
  bytes = recorder.report_within(2048) catch LimitTooSmall(e) { return Log.line("{e}") }

  // On the developer's machine:
  var replayer = Replayer.new(Report.read(bytes), Dial {})
  if replayer.first_divergence() is some(divergence) { Console.print("{divergence}") }
  replayer.seek(9_990)
  Console.print("Ten moves ago, the dial was at {replayer.game.angle}.")
}
```

For a larger example, demo/ has a gem puzzle with a rare bug, which it tracks down from a report.
Build it with `stet build demo/main.stet -o tmp/demo`, and run tmp/demo.

### In the player's game
Moves count from 1, and move 0 is the starting state. Inputs and states are bytes in any format.
The same state has to give the same bytes, and whatever changes it has to be recorded as a move,
even a timer or a new level. Leave the random generator out of the state, since a replay takes its
numbers from the report.

| Call | What it does |
|-|-|
| `Recorder.new(budget, state, options)` | It allocates up to `budget` bytes, once, or fails with [`NoRoom`](#choosing-a-budget). The [`options`](#whats-kept) may be left out. |
| `recorder.record(input, draws, state)` | It records a finished move, given the state after it, or fails with [`NoRoom`](#when-a-move-is-refused). |
| `recorder.report()` | It exports the whole history, in fewer bytes than the budget. |
| `recorder.report(since: move)` | It starts the report at the latest checkpoint before that move, so that the move can be rerun, or at the first checkpoint if there's none. |
| `recorder.report_within(limit, since: move)` | It exports that report in [at most `limit` bytes](#fitting-a-size-limit), or fails with `LimitTooSmall`. You can leave out `since`. |
| `recorder.first_move()`, `last_move()` | These are the first and last moves whose states can still be reached. |

A program that has `must not panic` can't call `Recorder.new` or `record`, export a report or keep a
journal, since that line also rejects the guards and `panic` calls inside this package. Use
`must only panic explicitly` instead, which still proves your own guards. A program that imports the
package proves the recorder's inner claims again, and the first time, that has taken up to a minute.

### On your machine
Make your game a `Game`, as the dial is. The checksums of reports and journals catch accidents and
not forgery, so its `load` and `replay` should expect any bytes.

| Call | What it does |
|-|-|
| `Report.read(bytes)` | It checks a report, or fails with `BadReport`. The format is in src/reports.stet. |
| `report.first_move()`, `last_move()` | These are the first and last moves that you can seek to. |
| `report.move(n)` | It gives the input, draws and fingerprint of any of those moves but the first, of which only the state is left. |
| `replayer.first_divergence()` | It reruns every move from the first checkpoint, and returns the first that differs, and how. It loads no other checkpoint. |
| `replayer.seek(n)` | It puts `replayer.game` in its state after move n. It fails with `Divergence` at the first move that differs. If n is outside the report, it fails with `NotRetained` and changes nothing. |

A seek starts from the latest checkpoint that isn't after its move, or from where the replayer
stands if that's nearer. A *step* is a seek to the move just after the one where it stands, and
reruns that move even if it has a checkpoint, which no other seek does. So stepping a new replayer
from the first move to the last is a full rerun.

A move differs if the game's draws or its state aren't as recorded. An extra draw, or one that's out
of range, only counts if the game's `replay` fails with it. The state is checked against a 32-bit
fingerprint, which misses a wrong one about once in four billion times, and a later move may then
get the blame, or none.

## What's kept
A *checkpoint* is a copy of the state, which the recorder takes after each `checkpoint_every` moves
(an option, which is 32 by default and has to be at least 1). It takes one early if the newest
checkpoint and the moves since fill over half of the budget. One that doesn't fit beside those is
late, and waits for a smaller state, though the move is still recorded.

Moves and checkpoints share one pool of linked 64-byte chunks. When the pool is full, the recorder
makes room in one of two ways:

1. It **thins** the oldest intermediate checkpoint that would leave a gap of at most
   `replay_percent` of the gap's age. With the default of 50, a move from 1,000 moves ago is at most
   500 past a checkpoint. Lower that option, down to 1, for quicker seeks, or raise it, up to 100,
   to leave more room for moves.
2. If no checkpoint may be thinned, it **drops** the oldest one and the moves up to the next.

The demo ends with checkpoints from 584, 392, 296, 264, 232 … 40 and 8 moves ago. Thinning needs
room to work, so allow for twenty states or more.

## Choosing a budget
A budget is from 0 to 256 GiB. A budget or an option that's out of range panics in the code that
passes it. `Recorder.new` fails with `NoRoom` if the budget is less than 512 bytes plus two and a
quarter times the starting state's size.

An *encoded move* is its input, its draws at seven bits to a byte, and six bytes or so more
(src/moves.stet). Once a recorder has started, no move is refused and no checkpoint is late in
either of these kinds of play:

- In a *steady* play, no state is larger than the starting one, and no encoded move is over 64
  bytes.
- In a *small* play, the budget is at least the *sure budget*. That's five times the largest state
  or encoded move, or 2,048 bytes if that's more.

In other plays, a smaller budget may still do. Each `NoRoom` has the sure budget for the play so far
in `needed`. That counts the starting state and every call, even one that was refused or has left
the history.

### When a move is refused
`record` fails with `NoRoom` if a move doesn't fit beside the newest checkpoint and the moves since.
That leaves the history as it was, but with no way to carry on. So the next move starts a new
history, which has just that move's state, or is refused too if the state doesn't fit. **A game that
wants the old history has to export it before it calls `record` again.**

A report has no sign of later moves that were refused, so its last move may not be the player's
last. If you need to tell, send `recorder.moves_played` along with it, which counts those too.

## Fitting a size limit
A report has to begin with a checkpoint. So if the one that `report` gives is over the limit,
`report_within` starts at the oldest later checkpoint from which the rest fits, and keeps every move
and checkpoint after that. Older checkpoints are further apart, so the report may be well under the
limit. The limit comes before `since`, so a report that's shortened may lack that move.

If even the newest checkpoint and the moves since don't fit, it fails with `LimitTooSmall`, whose
`needed` is the least limit that would do just then.

**Allow for two states and the `checkpoint_every` moves between them,** and some tens of bytes more.
A checkpoint that's late can leave more moves than that. With room for only one state, a report
that's exported just after a checkpoint has that state alone, and no move to rerun.

## Surviving a crash
A move is recorded once it's finished, so a report never has the move during which a game crashed.
For that, the game keeps a *journal*, which is bytes that it appends to a file as it plays. The
package touches no file itself.

The example below writes two files, so the limits in your package.stet have to allow that:

```
limits src/main.stet
  may run nothing
  may edit dial.journal, previous.journal
```

This dial has a bug. Run the program with `stet run -- play`, and it panics in move 1,001. Run it
again with no argument, and it shows the dial before that move, and then panics in the same way. It
keeps the journal of the latest run that didn't end normally, however many normal runs follow.

```stet
import io
import games/retrace { Draws, Game, NoRoom, Recorder, Recovery, Replayer, TooManyDraws }

data Dial { angle: u8 = 0 }

fn Dial.turn(edit self, steps: u8, roll: Int) {
  if steps == 13 and roll == 4 { panic("the dial jammed") }
  @angle = @angle +% steps *% u8.wrap(roll)
}

Dial is Game {
  fn save(self, edit out: List<u8>) { out.push(@angle) }

  fn load(edit self, state: [u8]) -> Bool {
    [angle] = state else return false
    @angle = angle
    true
  }

  fn replay(edit self, input: [u8], edit draws: Draws) {
    if input is [steps] { @turn(steps, draws.below(6)) }
  }
}

// `io.save` writes another file, syncs it and renames it, so a crash leaves one whole journal or
// the other. A file that was open before is still the old one, so this opens the new one.
fn start_file(edit recorder: Recorder) -> io.File {
  io.save("dial.journal", recorder.start_journal())
  io.open_to_write("dial.journal")
}

// `add` has no buffer, so the entry outlasts a crash of the game.
fn append(file: io.File, edit entry: List<u8>) {
  file.add(entry)
  entry.clear()
}

fn play() {
  // Only a run that didn't end normally leaves its journal behind, so that one is kept.
  if io.exists("dial.journal") { io.rename("dial.journal", "previous.journal") }

  var dial = Dial {}, entry = List<u8>()
  var recorder = Recorder.new(4096, [dial.angle])
  var file = start_file(edit recorder)
  for move in 1..=1001 {
    steps: u8 = if move <= 1000 { 7 } else { 13 }
    recorder.announce([steps], edit entry)
    append(file, edit entry)

    roll = if move <= 1000 { 3 } else { 4 }  // A real game would roll a die.
    recorder.announce_draw(u64(roll), edit entry) catch TooManyDraws(_) {}  // Play goes on.
    append(file, edit entry)

    dial.turn(steps, roll)
    recorder.record_with_entry([steps], [u64(roll)], [dial.angle], edit entry) catch NoRoom(e) {
      Log.line("{e}")
    }

    append(file, edit entry)  // Even a refused move has an entry.

    if recorder.is_fresh_journal_due() {
      file.close()
      file = start_file(edit recorder)
    }
  }

  // This run ended normally, so its journal mustn't take the place of a crash's.
  file.close()
  io.remove("dial.journal")
}

fn investigate() {
  path: Path = if io.exists("dial.journal") { "dial.journal" } else { "previous.journal" }
  if not io.exists(path) { return Console.print("There's nothing to investigate.") }

  bytes = io.read(path)
  recovery = Recovery.read(bytes)
  Console.print("{recovery.ignored_bytes} bytes were ignored.")

  var replayer = Replayer.new(recovery.report, Dial {})
  if replayer.first_divergence() is some(divergence) { Console.print("{divergence}") }
  replayer.seek(replayer.report.last_move())
  Console.print("After move {replayer.report.last_move()}, the dial was at {replayer.game.angle}.")

  move = replayer.report.unfinished else return
  input = move.input.map(byte => Int(byte))
  Console.print("Move {move.number} had the input {input} and the draws {move.draws}.")
  outcome = replayer.run_unfinished()
  if outcome == :extra_draw {
    Console.print("The draws ran out before the move finished, so the game may have hung.")
  } else {
    Console.print("The game survived: {outcome?.description else "the move finished"}.")
  }
}

fn main() {
  if Env.args() is ["play"] { play() } else { investigate() }
}
```

### Writing a journal
Each call that takes `out` appends one entry to it, and allocates nothing if it has room.

| Call | What it does |
|-|-|
| `recorder.start_journal()` | It returns a journal's *start*, which holds the whole history in fewer bytes than the budget, and replaces any journal before it. It fails with `CannotStart` while a move is unfinished or the latest move stands refused. |
| `recorder.announce(input, edit out)` | It announces a move, which is optional. That move is *unfinished* until it's recorded or canceled, or another is announced. |
| `recorder.announce_draw(draw, edit out)` | It adds a draw to the unfinished move, or fails with `NoUnfinishedMove`. A move may announce as many draws as the budget has bytes. Each further one fails with `TooManyDraws` and changes nothing, and the move can still be canceled, or recorded with all its draws. |
| `recorder.cancel(edit out)` | It takes back the unfinished move, or fails with `NoUnfinishedMove`. |
| `recorder.record_with_entry(input, draws, state, edit out)` | It does what `record` does. Its entry has this move, whatever was announced, and any checkpoint taken with it. Even a move that's refused has its entry, so long as there's a journal. |
| `recorder.is_fresh_journal_due()` | It's true if a journal could be started, and the last one has either been ended or has entries that total the budget or more. If none was ever started, none is due. |

Use `record_with_entry` for every move, since a plain `record` *ends* the journal, and the file then
stays behind until you start a fresh one. If a journal has been ended, or none was started, no call
gives an entry. `announce` then fails with `NoJournal`, and so does `record_with_entry`, once it has
recorded the move. If that move is refused, it fails with `NoRoom` alone.

- **Write each entry before the game acts on it.** One that's still in a buffer dies with the game.
- **Never replace the file in place,** since a crash just then would lose both journals. Write the
  start to another file, sync it and rename it over the old one, as `io.save` does. Then open the
  new file, and drop any entries of the old journal that haven't been written.
- **Remove the journal when a run ends normally,** wherever your game can quit. The example treats
  any that it finds as a crash's, even one that's still being written, so games that run at the same
  time need a folder each.
- **If a write fails, start a fresh journal.** Nothing after a missing entry can be recovered.
- **What survives a power cut depends on your writes.** The example's entries survive a crash or a
  kill, but a power cut can lose any that weren't synced. Call `file.sync()` as often as you can
  afford to.

### Recovering a journal
| Call | What it does |
|-|-|
| `Recovery.read(bytes)` | It returns a `report` and `ignored_bytes`. It stops at the first entry that's cut short, damaged, out of its place or from a journal with a different start. It fails with `BadJournal` if the start is cut short or damaged. The format is in src/journals.stet. |
| `report.unfinished` | This has the unfinished move's `number`, `input` and `draws` so far, if there is one. `seek` and `first_divergence` never run it. |
| `replayer.run_unfinished()` | It seeks to the last move, which may be a step, runs the unfinished one, and leaves `replayer.game` as that left it. It returns none if the move finished with every draw used, or else `:extra_draw`, `:unused_draw` or `:draw_out_of_range`. It fails with `NoUnfinishedMove`, or with the seek's `Divergence`, without running the move. |

A journal's checksums have 32 bits, so they miss about one bad entry in four billion. They can't
tell apart two journals with the same start, such as those of two runs from the same board.

### How large a journal gets
Say that you ask after each `record_with_entry` and `cancel`, and start a fresh journal if one is
due. Each time that one could be started, you're then left with a file of under twice the budget. On
top of that comes all that's written until the next such time:

- **The move in progress** adds its input, and 7 to 16 bytes for each announced draw. So a move that
  draws for ever leaves under 18 times the budget, or 9 times if its draws are below 128, plus the
  entry that announced it. Recording a move adds its whole input, all its draws and any checkpoint,
  even if the move is far larger than the budget.
- **The file can still grow without limit** if that time never comes. That happens while the latest
  move always stands refused, as when the state has outgrown the budget, or if the game keeps
  announcing moves and never records or cancels one.

## Time and memory
Times depend on the machine, and test/long_play.stet and test/long_journal.stet print some for
yours.

- With a state of 100 bytes, recording a move has taken from 50 to 115 ns, whether the budget is 64
  KiB or 64 MiB. Those hold about 5,000 and 5.6 million small moves.
- Making room is slower at a low `replay_percent`. With both options at 1, a move has taken from 600
  to 2,600 ns with 64 KiB. With 64 MiB, it has taken from 15,000 to 18,600 ns once old play was
  being dropped.
- Announcing a move and three draws, and recording it with its entry, has taken about 230 ns, before
  any writes.
- The time of `report_within` goes with the report's size, and with the number of checkpoints.
  Exporting 64 KiB from a full budget of 64 MiB has taken 7 ms, or 55 ms with a checkpoint after
  every move.

The budget covers all of the recorder but a few fixed fields. It doesn't cover reports or journals.
Exporting a report or starting a journal takes memory by its own size, and not by the budget or the
limit. Reading one of tiny moves takes about seven times its size again.

## What's proved
The proofs hold for any play, unless a line names one kind, and short of running out of memory. They
take the claims of Stet's own libraries as given.

**Recording** (src/recorder.stet, src/history.stet, src/checkpoints.stet and src/chunks.stet)
- The history always begins with a complete checkpoint, and has every input and draw after it.
- No chunk is lost or used for two things at once, and a kept checkpoint or move never changes.
- The newest checkpoint is never freed to make room. It outlasts the next move, unless that move
  starts a new history.
- Short of a new history, nothing is thinned or dropped while there's room for what's being added,
  and thinning comes before dropping.
- The rules in "Choosing a budget" for the least budget, for small and steady plays, and for
  `needed` hold exactly. If the same play is recorded with `needed`, and any options, nothing is
  refused up to and including that call. This leaves out a state or a move of over a fifth of the
  largest budget.
- A move is only refused, and a checkpoint is only early or late, for the reasons given above. For
  overhead, add a sixteenth and 350 bytes to what has to fit. A refusal does to the history just
  what "When a move is refused" says.
- `Recorder.new` and `record` always end. They never panic, except that `record` does once it has
  been given over 2^56 bytes of moves in all.
- `record` never allocates or frees memory, in a native build.

**Reports** (src/recorder.stet, src/exporting.stet and src/reports.stet)
- `Report.read` accepts every report that's exported, and each state, input and draw in it is the
  one that was played, up to the last move that the recorder accepted.
- A report keeps within the budget and any limit, and starts where the rules for `since` and for a
  limit say. `LimitTooSmall` comes exactly when it should, with the right `needed`.
- In a small play, a seek replays fewer than `checkpoint_every` moves, or else at most
  `replay_percent` of the move's age. A step replays one.
- Exporting always ends, never panics, and allocates nothing to choose where to start. It can only
  read the recorder, so the compiler rules out any change to that or its journal.
- No bytes can make `Report.read` panic or hang. A report that it accepts has the right header and
  CRC-32, a first checkpoint, and a move for every number from there to its last.

**Journals** (src/recorder.stet, src/journals.stet and proved.stet)
- Each call in "Writing a journal" gives the start, the entry or the answer that's described there,
  and fails exactly when it says. A refused start, announcement, draw or cancel changes nothing.
- Journaling changes nothing that the recorder keeps or refuses. Its calls always end, and have no
  panic but `record`'s.
- An unfinished move never has more draws in the journal than it may announce.
- A journal that's cut inside its start is refused. Cut anywhere later, it gives the history at its
  start and just what its whole entries say, and the rest is counted as ignored. Each state, input
  and draw is the one that was played, with none missing after a complete checkpoint.
- Damage has the same effect as a cut there, so long as the checksum catches it.
- No bytes can make `Recovery.read` panic or hang.

**Replaying** (src/replay.stet and proved.stet)

A game is *deterministic* if it loads a recorded state unchanged, and if from the state before a
move, with that move's input, it uses up the move's draws and comes to the recorded state. These are
proved for any game:
- If the game is deterministic, a seek to any move in a recorder's report succeeds, whatever seeks
  came before, and the game then saves exactly the bytes that were recorded.
- Seeking and stepping start, stop and fail just as "On your machine" says, and give the game each
  move once and in order.

These are only proved with sample games in this package, though your game runs the same code:
- `first_divergence` returns the first move that differs, and never blames a deterministic game.
- `run_unfinished` ends by giving the game the unfinished move's input and draws, and returns how
  that went. A deterministic game makes it from exactly the last recorded state, and later seeks are
  still exact. The move isn't run if the seek diverges, and with no such move, nothing changes.
- No report or journal, even a forged one, can make the replayer itself panic or hang.
- In a seek or `first_divergence`, the game's `load` gets a checkpoint unchanged, and its `replay`
  gets a move's input and draws unchanged.

The proofs of replaying assume that the game's `save`, `load` and `replay` return, and that `save`
depends on nothing but the game. Most of them also trust `Replayer.call_load` and
`Replayer.call_replay` to note each call of the game truly, so read those two as part of the claims.

## What's only tested
- Just which checkpoints are kept, such as which one is thinned when several may be, is compared
  with a plain recorder in long random sessions. Those also check how quick a seek is in a play that
  isn't small.
- Tests check that both formats are the ones that are documented, and that their headers and
  checksums catch damage, an entry that's out of its place, and one from another start.
- The sizes in "How large a journal gets" are checked for a million moves by test/long_journal.stet,
  and for a move that keeps drawing by tests/hangs.tests and test/hang.sh.
- tests/memory.tests counts the bytes that are allocated by `Recorder.new`, by an entry, and by
  small reports from a budget of 64 MiB. The recorder's chunks are also proved to fit the budget. On
  Linux, test/peak_memory.stet checks that over 10 million moves, a program peaks at most 68 MiB
  higher with 64 MiB than with 4 KiB.
- test/importer.sh runs the first example above, and test/crash.sh replays a real crash from the
  second one's file. To check which run that example keeps and shows, test/relaunch.sh tries every
  order of four runs that crash, are killed or end normally.

The sessions also check what's proved against a full transcript, with seeks in any order, reports
since any move or with a limit, and builds that have bugs in known moves.
