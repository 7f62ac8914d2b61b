# retrace
Keeps a puzzle game's recent play reproducible, in a fixed amount of memory. The game hands each
move to a `Recorder`. When a player says that the board went wrong, it exports a small report. A
`Replayer` seeks to any move in that report, and finds the first at which a rerun differs.

Add it with `stet add DIR games/retrace`, where DIR is this folder.

```stet
import games/retrace { Draws, Game, NoRoom, Recorder, Replayer, Report }

// A move turns a dial by the player's input times a roll of a die.
data Dial { angle: u8 = 0 }

fn Dial.turn(edit self, steps: u8, roll: Int) { @angle = u8.wrap(@angle + steps * roll) }

Dial is Game {
  fn save(self, edit out: List<u8>) { out.push(@angle) }

  fn load(edit self, state: [u8]) -> Bool {
    [angle] = state else return false
    @angle = angle
    true
  }

  fn replay(edit self, input: [u8], edit draws: Draws) {
    if input is [steps] { @turn(steps, draws.below(6)) }
  }
}

fn main() {
  // In the player's game:
  var dial = Dial {}
  var recorder = Recorder.new(4096, [dial.angle])
  for _ in 0..10_000 {
    roll = Random.below(6)
    dial.turn(7, roll)
    recorder.record([7], [u64(roll)], [dial.angle]) catch NoRoom(e) { Log.line("{e}") }
  }

  bytes = recorder.report()

  // On the developer's machine:
  var replayer = Replayer.new(Report.read(bytes), Dial {})
  if replayer.first_divergence() is some(divergence) { Console.print("{divergence}") }
  replayer.seek(9_990)
  Console.print("Ten moves ago, the dial was at {replayer.game.angle}.")
}
```

demo/ has a gem puzzle with a rare bug, which it tracks down from a report. Build it with
`stet build demo/main.stet -o tmp/demo`, and run tmp/demo.

## The calls
Moves count from 1, and move 0 is the starting state. Inputs and states are bytes in any format.
The same state has to give the same bytes, and whatever changes it has to be recorded as a move,
even a timer or a new level. Leave the random generator out of the state, since a replay takes its
numbers from the report.

| Call | What it does |
|-|-|
| `Recorder.new(budget, state, options)` | Allocates up to `budget` bytes, once. `options` may be left out. |
| `recorder.record(input, draws, state)` | Records a move, given the state after it. It takes checkpoints as they fall due. |
| `recorder.report(since: move)` | Exports the history in fewer bytes than the budget. `since` is optional, and leaves out what isn't needed from that move on. |
| `Report.read(bytes)` | Checks a report, or fails with `BadReport`. The format is in src/reports.stet. |
| `first_move()`, `last_move()` | The moves that can be reached, in a recorder or a report. |
| `report.move(n)` | The input, draws and fingerprint of any of them but the first. |
| `replayer.seek(n)` | Puts `replayer.game` in its state after move n, or fails with `NotRetained` or `Divergence`. |
| `replayer.first_divergence()` | Reruns everything, and returns the first move whose state or draws differ, and how. |

## What's kept
Moves and checkpoints share one pool of linked 64-byte chunks. A checkpoint is taken after each
`checkpoint_every` moves (an option, 32 by default). When the pool is full, the recorder:

1. **Thins** the oldest intermediate checkpoint that would leave a gap of at most `replay_percent`
   of the gap's age. With the default of 50, a move from 1,000 moves ago is at most 500 past a
   checkpoint. Lower it, down to 1, for quicker seeks, or raise it, up to 100, to leave more room
   for moves.
2. Or, if there's none, **drops** the oldest checkpoint and the moves up to the next.

The demo ends with checkpoints from 584, 392, 296, 264, 232 … 40 and 8 moves ago. Thinning needs
room to work, so allow for twenty states or more.

`record` fails with `NoRoom` if a move doesn't fit beside the newest checkpoint and the moves since.
The history can still be exported then, and the next move starts a new one. With a budget of 2 KiB
or more, that doesn't happen unless a state or a move takes over a fifth of it.

With a state of 100 bytes, recording a move takes about 50 ns, whether the budget is 64 KiB or
64 MiB. Those hold about 5,000 and 5.6 million small moves. test/long_play.stet prints these figures.

## What's proved
- Recording a move never allocates or frees memory, in a native build.
- Making room never picks the newest checkpoint to free. That its bytes stay intact is only tested.
- A refused move leaves the history as it was, and the next history starts after that move. Which
  moves are refused is only tested.
- The thinning rule only allows a gap in which every move is within `replay_percent` of its age from
  the gap's start, and which is at most half of the history. That the recorder applies the rule to
  the right checkpoints is only tested.
- No bytes can make `Report.read` panic or hang, short of running out of memory. A report that it
  accepts has a first checkpoint, and a move for every number from there to its last. Looking up a
  move's checkpoint finds the nearest at or before it.
- For the demo's game, a seek fails with `NotRetained` exactly when its move is outside the report.

## What's only tested, or checked as it runs
That a report holds just the states, inputs and draws that were played, and that a seek gives the
exact state, are tested on long random sessions against a full transcript. The same sessions compare
the checkpoints that are kept with those of a plain recorder. Finding the first divergence, refusing
a damaged report, and the size of a report are tested too.

Each replayed move is checked against a 32-bit fingerprint, which misses a wrong state about once in
four billion times. A report's checksum catches accidents and not forgery, so a game's `load` and
`replay` should expect any bytes.
