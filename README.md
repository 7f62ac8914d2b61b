# retrace
Keeps a puzzle game's recent play reproducible, in a fixed amount of memory. The game hands each
move to a `Recorder`. When a player says that the board went wrong, it exports a small report. A
`Replayer` seeks to any move in that report, and finds the first at which a rerun differs. To replay
a crash or a hang, the game also keeps a [journal](#surviving-a-crash).

Add it with `stet add DIR games/retrace`, where DIR is this folder.

```stet
import games/retrace { Draws, Game, LimitTooSmall, NoRoom, Recorder, Replayer, Report }

// A move turns a dial by the player's input times a roll of a die.
data Dial { angle: u8 = 0 }

fn Dial.turn(edit self, steps: u8, roll: Int) { @angle = @angle +% steps *% u8.wrap(roll) }

Dial is Game {
  fn save(self, edit out: List<u8>) { out.push(@angle) }

  fn load(edit self, state: [u8]) -> Bool {
    [angle] = state else return false
    @angle = angle
    true
  }

  fn replay(edit self, input: [u8], edit draws: Draws) {
    if input is [steps] { @turn(steps, draws.below(6)) }
  }
}

fn main() {
  // In the player's game:
  var dial = Dial {}
  var recorder = Recorder.new(4096, [dial.angle])
  for _ in 0..10_000 {
    roll = Random.below(6)
    dial.turn(7, roll)
    recorder.record([7], [u64(roll)], [dial.angle]) catch NoRoom(e) { Log.line("{e}") }
  }

  // This bug form takes 2,048 bytes at most. `recorder.report()` would give the whole history.
  bytes = recorder.report_within(2048) catch LimitTooSmall(e) { return Log.line("{e}") }

  // On the developer's machine:
  var replayer = Replayer.new(Report.read(bytes), Dial {})
  if replayer.first_divergence() is some(divergence) { Console.print("{divergence}") }
  replayer.seek(9_990)
  Console.print("Ten moves ago, the dial was at {replayer.game.angle}.")
}
```

demo/ has a gem puzzle with a rare bug, which it tracks down from a report. Build it with
`stet build demo/main.stet -o tmp/demo`, and run tmp/demo.

## The calls
Moves count from 1, and move 0 is the starting state. Inputs and states are bytes in any format.
The same state has to give the same bytes, and whatever changes it has to be recorded as a move,
even a timer or a new level. Leave the random generator out of the state, since a replay takes its
numbers from the report. A move is recorded once it's finished, so only a journal has the move
during which a game crashed.

| Call | What it does |
|-|-|
| `Recorder.new(budget, state, options)` | Allocates up to `budget` bytes, once, or fails with `NoRoom`. `options` may be left out. |
| `recorder.record(input, draws, state)` | Records a move, given the state after it. It takes checkpoints as they fall due. |
| `recorder.report(since: move)` | Exports the history in fewer bytes than the budget. `since` is optional, and starts it at the latest checkpoint before that move, or at the first if there's none. |
| `recorder.report_within(limit, since: move)` | Exports that report in at most `limit` bytes, leaving out the oldest play if it has to, or fails with `LimitTooSmall`. `since` is optional. See [below](#fitting-a-size-limit). |
| `Report.read(bytes)` | Checks a report, or fails with `BadReport`. The format is in src/reports.stet. |
| `first_move()`, `last_move()` | The moves that can be reached, in a recorder or a report. |
| `report.move(n)` | The input, draws and fingerprint of any of them but the first. |
| `replayer.seek(n)` | Puts `replayer.game` in its state after move n, or fails with `NotRetained` or `Divergence`. A *step*, which is a seek to the move just after the one where it stands, reruns and checks that move even if it has a checkpoint. |
| `replayer.first_divergence()` | Reruns everything, and returns the first move whose state or draws differ, and how. |

A program that has `must not panic` can't call `Recorder.new` or `record`, export a report or keep a
journal, since that line also rejects the guards and `panic` calls inside this package. Use
`must only panic explicitly` instead. Your own guards are still proved, and "What's proved" gives
the recorder's one panic.

## Fitting a size limit
A report has to begin with a checkpoint, so `report_within` starts at the oldest one from which the
rest fits, and keeps everything after it. Older checkpoints are further apart, so the report may be
well under the limit. One that already fits is just what `report` gives. The limit comes before
`since`, so a report that's shortened may lack that move.

If even the newest checkpoint and the moves since don't fit, it fails with `LimitTooSmall`, whose
`needed` is the least limit that would do just then. Allow for a state and `checkpoint_every` moves,
and some tens of bytes more. A checkpoint that's late for lack of room can leave more moves.

The memory that it takes goes with the report's size. Its time also goes with the number of
checkpoints: 64 KiB from a full budget of 64 MiB has taken 7 ms, or 55 ms with one after every move.

## Surviving a crash
A journal is bytes that the game appends to a file as it plays. The package touches no file itself.
This dial has a bug. Run the program with `play`, and it panics in move 1,001. Run it again with no
argument, and it shows the dial before that move, and then panics in the same way. It keeps the
journal of the latest run that didn't end normally, however many normal runs follow.

The example writes two files, so the limits in your package.stet have to allow that:

```
limits src/main.stet
  may run nothing
  may edit dial.journal, previous.journal
```

```stet
import io
import games/retrace { Draws, Game, NoRoom, Recorder, Recovery, Replayer, TooManyDraws }

data Dial { angle: u8 = 0 }

fn Dial.turn(edit self, steps: u8, roll: Int) {
  if steps == 13 and roll == 4 { panic("the dial jammed") }
  @angle = @angle +% steps *% u8.wrap(roll)
}

Dial is Game {
  fn save(self, edit out: List<u8>) { out.push(@angle) }

  fn load(edit self, state: [u8]) -> Bool {
    [angle] = state else return false
    @angle = angle
    true
  }

  fn replay(edit self, input: [u8], edit draws: Draws) {
    if input is [steps] { @turn(steps, draws.below(6)) }
  }
}

// `io.save` writes another file, syncs it and renames it, so a crash leaves one whole journal or
// the other. A file that was open before is still the old one, so this opens the new one.
fn start_file(edit recorder: Recorder) -> io.File {
  io.save("dial.journal", recorder.start_journal())
  io.open_to_write("dial.journal")
}

// `add` has no buffer, so the entry outlasts a crash of the game.
fn append(file: io.File, edit entry: List<u8>) {
  file.add(entry)
  entry.clear()
}

fn play() {
  // Only a run that didn't end normally leaves its journal behind, so that one is kept.
  if io.exists("dial.journal") { io.rename("dial.journal", "previous.journal") }

  var dial = Dial {}, entry = List<u8>()
  var recorder = Recorder.new(4096, [dial.angle])
  var file = start_file(edit recorder)
  for move in 1..=1001 {
    steps: u8 = if move <= 1000 { 7 } else { 13 }
    recorder.announce([steps], edit entry)
    append(file, edit entry)

    roll = if move <= 1000 { 3 } else { 4 }  // A real game would roll a die.
    recorder.announce_draw(u64(roll), edit entry) catch TooManyDraws(_) {}  // Play goes on.
    append(file, edit entry)

    dial.turn(steps, roll)
    recorder.record_with_entry([steps], [u64(roll)], [dial.angle], edit entry) catch NoRoom(e) {
      Log.line("{e}")
    }

    append(file, edit entry)  // Even a refused move has an entry.

    if recorder.is_fresh_journal_due() {
      file.close()
      file = start_file(edit recorder)
    }
  }

  // This run ended normally, so its journal mustn't take the place of a crash's.
  file.close()
  io.remove("dial.journal")
}

fn investigate() {
  path: Path = if io.exists("dial.journal") { "dial.journal" } else { "previous.journal" }
  if not io.exists(path) { return Console.print("There's nothing to investigate.") }

  bytes = io.read(path)
  recovery = Recovery.read(bytes)
  Console.print("{recovery.ignored_bytes} bytes were ignored.")

  var replayer = Replayer.new(recovery.report, Dial {})
  if replayer.first_divergence() is some(divergence) { Console.print("{divergence}") }
  replayer.seek(replayer.report.last_move())
  Console.print("After move {replayer.report.last_move()}, the dial was at {replayer.game.angle}.")

  move = replayer.report.unfinished else return
  input = move.input.map(byte => Int(byte))
  Console.print("Move {move.number} had the input {input} and the draws {move.draws}.")
  outcome = replayer.run_unfinished()
  if outcome == :extra_draw {
    Console.print("The draws ran out before the move finished, so the game may have hung.")
  } else {
    Console.print("The game survived: {outcome?.description else "the move finished"}.")
  }
}

fn main() {
  if Env.args() is ["play"] { play() } else { investigate() }
}
```

| Call | What it does |
|-|-|
| `recorder.start_journal()` | Returns a journal's *start*, which holds the whole history in fewer bytes than the budget, and replaces any journal before it. It fails with `CannotStart` while a move is unfinished or the latest move stands refused. |
| `recorder.announce(input, edit out)` | Announces a move, which is optional. It's *unfinished* until it's recorded or canceled, or another is announced. |
| `recorder.announce_draw(draw, edit out)`, `recorder.cancel(edit out)` | Add a draw to the unfinished move, or take that move back. With none, they fail with `NoUnfinishedMove`. A move may announce as many draws as the budget has bytes. Each further one fails with `TooManyDraws` and changes nothing, and the move can still be canceled, or recorded with all its draws. |
| `recorder.record_with_entry(input, draws, state, edit out)` | Does what `record` does. Its entry has this move, whatever was announced, and any checkpoint taken with it. A move that fails with `NoRoom` has its entry too. |
| `recorder.is_fresh_journal_due()` | Whether one could be started, and either the entries since the last start total the budget or more, or a plain `record` has ended that journal. If none was ever started, none is due. |
| `Recovery.read(bytes)` | Returns a `report` and `ignored_bytes`. It stops at the first entry that's cut short, damaged, out of its place or from a journal with a different start. It fails with `BadJournal` if the start is cut short or damaged. The format is in src/journals.stet. |
| `report.unfinished` | The unfinished move's `number`, `input` and `draws` so far, if there is one. `seek` and `first_divergence` never run it. |
| `replayer.run_unfinished()` | Seeks to the last move, runs the unfinished one, and leaves `replayer.game` as that left it. It returns none if the move finished with every draw used, or else `:extra_draw`, `:unused_draw` or `:draw_out_of_range`. It fails with `NoUnfinishedMove`, or with the seek's `Divergence`, without running the move. |

Each call that takes `out` appends one entry to it, and allocates nothing if it has room. Use
`record_with_entry` for every move, since a plain `record` ends the journal, and the file stays
behind until you start a fresh one. Without a journal, `announce` fails with `NoJournal`, and so
does `record_with_entry`, once it has recorded the move.

- **Write each entry before the game acts on it.** One that's still in a buffer dies with the game.
- **Never replace the file in place,** since a crash just then would lose both journals. Write the
  start to another file, sync it and rename it over the old one, as `io.save` does. Then open the
  new file, and drop any entries of the old journal that haven't been written.
- **Remove the journal when a run ends normally,** wherever your game can quit. The example treats
  any that it finds as a crash's, even one that's still being written, so games that run at the same
  time need a folder each.
- **If a write fails, start a fresh journal.** Nothing after a missing entry can be recovered.
- **What survives a power cut depends on your writes.** The example's entries survive a crash or a
  kill, but a power cut can lose any that weren't synced. Call `file.sync()` as often as you can
  afford to. Recovery gives whatever came before the first entry that was lost.

### How large a journal gets
Say that you ask after each `record_with_entry` and `cancel`, and start a fresh journal if one is
due. Each time that one could be started, you're then left with a file of under twice the budget. On
top of that comes all that's written until the next such time:

- **The move in progress** adds its input, and 7 to 16 bytes for each announced draw. So a move that
  draws for ever leaves under 18 times the budget, or 9 times if its draws are below 128, plus the
  entry that announced it. Recording a move adds its whole input, all its draws and any checkpoint,
  even if the move is far larger than the budget.
- **The file can still grow without limit** if that time never comes. That happens while the latest
  move always stands refused, as when the state has outgrown the budget, or if the game keeps
  announcing moves and never records or cancels one.

## What's kept
Moves and checkpoints share one pool of linked 64-byte chunks. A checkpoint is taken after each
`checkpoint_every` moves (an option, 32 by default). When the pool is full, the recorder:

1. **Thins** the oldest intermediate checkpoint that would leave a gap of at most `replay_percent`
   of the gap's age. With the default of 50, a move from 1,000 moves ago is at most 500 past a
   checkpoint. Lower it, down to 1, for quicker seeks, or raise it, up to 100, to leave more room
   for moves.
2. Or, if there's none, **drops** the oldest checkpoint and the moves up to the next.

The demo ends with checkpoints from 584, 392, 296, 264, 232 … 40 and 8 moves ago. Thinning needs
room to work, so allow for twenty states or more.

## Choosing a budget
The *sure budget* is five times the largest state or encoded move, or 2,048 bytes if that's more.
With that or more, nothing is refused. An encoded move is its input, its draws at seven bits to a
byte, and six bytes or so more (src/moves.stet). A smaller budget may do, or may fail with `NoRoom`:

- `Recorder.new` fails if the budget is less than 512 bytes plus two and a quarter times the
  starting state's size. Once a recorder has started, it refuses nothing so long as no state is
  larger than the starting one, and no encoded move is over 64 bytes.
- `record` fails if a move doesn't fit beside the newest checkpoint and the moves since.

A refusal's `needed` is the sure budget for the play so far. It counts the starting state and every
call, even one that was refused or has left the history.

After a refusal, the next move starts a new history, since recent play matters most. **A game that
wants the old history has to export it, with `report`, before it calls `record` again.**

Times depend on the machine. With a state of 100 bytes, recording a move has taken from 50 to 115
ns, whether the budget is 64 KiB or 64 MiB. Those hold about 5,000 and 5.6 million small moves.
test/long_play.stet prints these figures for your machine. Making room is slower at a low
`replay_percent`: with both options at 1, a move has taken from 600 to 2,600 ns. Announcing a move
and three draws, and recording it with its entry, has taken about 230 ns, before any writes.

The budget covers all of the recorder but a few fixed fields. It doesn't cover reports or journals.
Exporting a report or starting a journal allocates its bytes, and reading one of tiny moves takes
about seven times its size again.

## What's proved
These hold for any play, short of running out of memory, and take the claims of Stet's own libraries
as given. The budget has to be from 0 to 256 GiB, `checkpoint_every` at least 1, and
`replay_percent` from 1 to 100. Any other value panics in the code that passes it.

Some rules only hold for one or both of these kinds of play:
- In a *small* play, the budget is 2 KiB or more, and no state or encoded move is over a fifth of
  it.
- In a *steady* play, no state is larger than the starting one, and no encoded move is over 64
  bytes.

**Recording** (src/recorder.stet, src/history.stet and src/chunks.stet)
- No chunk is lost or used for two things at once, and a kept checkpoint or move never changes.
- The history always begins with a complete checkpoint, and has every input and draw after it.
- Making room never frees the newest checkpoint. It outlasts the next move, unless that move starts
  a new history.
- A refused move leaves the history as it was, but the next move that's accepted replaces all of it
  with a new one, which has just that move's state.
- Otherwise nothing is thinned or dropped while there's room for what's being added, and old play is
  only dropped if no checkpoint may be thinned.
- In a small or steady play, no move is refused and no checkpoint is late.
- `Recorder.new` fails exactly when the budget is less than 512 bytes plus two and a quarter times
  the starting state's size.
- A move is only refused if it doesn't fit beside the newest checkpoint and the moves since, or if
  it would start a new history and its state doesn't fit. A checkpoint is only late if it doesn't
  fit beside those, and only early once they fill over half of the budget. For overhead, add a
  sixteenth and 350 bytes to what has to fit.
- A refusal names exactly the sure budget, which is more than the one that it had. If the same play
  is recorded with that, and any options, nothing is refused up to and including that call. This
  leaves out a state or a move of over a fifth of 256 GiB, the largest budget.
- `Recorder.new`, `record` and `report` always end. They never panic, except that `record` does once
  it has been given over 2^56 bytes of moves in all.
- `record` never allocates or frees memory, in a native build.

**Reports** (src/recorder.stet and src/reports.stet)
- A report is smaller than the budget, and `Report.read` accepts it. Each state, input and draw in
  it is the one that was played.
- With no limit, it reaches every retained move from `since` on, up to the last that the recorder
  accepted, and has what it takes to rerun each. The exception is the recorder's own first move, of
  which only the state is left.
- In a small play, a seek replays fewer than `checkpoint_every` moves, or else at most
  `replay_percent` of the move's age. A step replays one.
- A report with a limit is never longer than that, and is the one with no limit if that fits.
  Otherwise it starts at the oldest checkpoint from which it fits, and keeps all that follows. With
  a tight limit, that may be just the last move's state, and no move to rerun.
- A limit is refused exactly when the report from the newest checkpoint is over it, and the refusal
  names that report's size.
- `report_within` always ends, never panics, and allocates nothing to choose where to start. It can
  only read the recorder, so the compiler rules out any change to that or its journal.
- No bytes can make `Report.read` panic or hang. A report that it accepts has the right header and
  CRC-32, a first checkpoint, and a move for every number from there to its last.

**Journals** (src/recorder.stet, src/journals.stet and proved.stet)
- Starting a journal, announcing, drawing and canceling change nothing of the recorder but its
  journal. `record_with_entry` leaves the rest just as `record` would with no journal, and gives the
  same refusal. These calls always end, and have no panic but `record`'s.
- A start is smaller than the budget, and holds the whole history. Each entry says just what its
  call was given, and a move's has a checkpoint exactly when the recorder took one.
- An unfinished move never has more draws in the journal than the budget has bytes.
- A start is refused exactly while a move is unfinished or the latest stands refused, and a cancel
  exactly when no move is unfinished. A draw is refused exactly when none is, or when that move has
  as many draws as the budget has bytes. Those refusals change nothing.
- A fresh journal is due exactly when one could be started, and the last one has been ended or has
  entries that total the budget or more. None is due before the first has been started.
- A journal that's cut inside its start is refused. Cut anywhere later, it gives the history at its
  start and just what its whole entries say, and the rest is counted as ignored. Each state, input
  and draw is the one that was played, with none missing after a complete checkpoint.
- Damage has the same effect as a cut there, so long as the checksum catches it.
- No bytes can make `Recovery.read` panic or hang.

**Replaying** (src/replay.stet and proved.stet)

A game is *deterministic* if it loads a recorded state unchanged, and if from the state before a
move, with that move's input, it uses up the move's draws and comes to the recorded state. These are
proved for any game:
- If the game is deterministic, a seek to any move in a recorder's report succeeds, whatever seeks
  came before, and the game then saves exactly the bytes that were recorded.
- A seek starts from the latest checkpoint that isn't after its move, or from where it is if that's
  nearer or the seek is a step. It gives the game each move in order, and stops at the first whose
  draws or fingerprint differ. It names that move, and how it differs. An extra draw, or one that's
  out of range, only counts if the game's `replay` fails with it. Only a step reruns a move that has
  a checkpoint.
- Stepping a new replayer from the first move to the last is a full rerun. It loads the first
  checkpoint and no other, gives the game every move, and stops at the first that differs.
- A seek fails with `NotRetained` exactly when its move is outside the report, and then changes
  nothing.

These are only proved with sample games in this package, though your game runs the same code:
- `first_divergence` reruns every move in that way, from the first checkpoint, and returns the first
  that differs. It never blames a deterministic game.
- `run_unfinished` ends by giving the game the unfinished move's input and draws, and returns how
  that went. A deterministic game makes it from exactly the last recorded state, and later seeks are
  still exact. The move isn't run if the seek diverges, and with no such move, nothing changes.
- No report or journal, even a forged one, can make the replayer itself panic or hang. Your game's
  `load` and `replay` have to be as safe.
- In a seek or `first_divergence`, the game's `load` gets a checkpoint unchanged, and its `replay`
  gets a move's input and draws unchanged.

The proofs of replaying assume that the game's `save`, `load` and `replay` return, and that `save`
depends on nothing but the game. Most of them also trust `Replayer.call_load` and
`Replayer.call_replay` to note each call of the game truly, so read those two as part of the claims.

A program that imports the package proves the recorder's inner claims again. The first time, that
has taken up to a minute.

## What's only tested, or checked as it runs
- Just which checkpoints are kept, such as which one is thinned when several may be. Long random
  sessions compare them with those of a plain recorder.
- How quick a seek is in a play that isn't small. The same sessions check that.
- That a report's header and CRC-32 catch damage, and that its format is the one that's documented.
- That a journal's checksums catch a damaged start, and an entry that's damaged, out of its place or
  from a journal with a different start. They have 32 bits, so they miss about one in four billion.
  They can't tell apart two journals with the same start, such as two runs from the same board.
- That an entry allocates nothing if the buffer has room (tests/memory.tests).
- The sizes in "How large a journal gets". test/long_journal.stet checks a million moves, and
  tests/hangs.tests a move that keeps drawing. test/hang.sh gives the example such a move.
- That the memory for a report with a limit goes with its size. tests/memory.tests counts it for
  small reports from a budget of 64 MiB.
- That a real crash can be replayed from a file. test/crash.sh runs the example above.
- That the example keeps and shows the latest run that didn't end normally. test/relaunch.sh tries
  every order of four runs that crash, are killed or end normally.
- That `Recorder.new` allocates no more than its budget. Its chunks are proved to fit, and
  tests/memory.tests counts every byte that it asks for. On Linux, test/peak_memory.stet checks that
  over 10 million moves, a program peaks at most 68 MiB higher with 64 MiB than with 4 KiB.

The sessions also check what's proved against a full transcript, with seeks in any order, reports
since any move or with a limit, and builds that have bugs in known moves.

Each replayed move is checked against a 32-bit fingerprint, which misses a wrong state about once in
four billion times, so `first_divergence` may then blame a later move, or none. The checksums of
reports and journals catch accidents and not forgery, so a game's `load` and `replay` should expect
any bytes.
