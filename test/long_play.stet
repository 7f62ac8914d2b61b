// Plays millions of moves into small and large budgets, checks what's kept, and prints the times.

import random
import retrace { Draws, Game, Options, Recorder, Replayer, Report }

// A move adds a draw to the cell that its input names.
data Counters { cells: List<u8> }

fn Counters.new(size: Size) -> Counters { Counters { cells: List.filled(size, u8(0)) } }

fn Counters.play(edit self, input: [u8], draw: u64) {
  cell = input.load_le16(0)
  @cells[cell] = @cells[cell] +% u8(draw)
}

Counters is Game {
  fn save(self, edit out: List<u8>) { out.extend(@cells) }

  fn load(edit self, state: [u8]) -> Bool {
    @cells = state
    true
  }

  fn replay(edit self, input: [u8], edit draws: Draws) { @play(input, draws.next()) }
}

data Trial { budget: Size, state_size: Size, moves: Size, options: Options = Options {} }

// Plays the same moves on each call, and returns the game as they leave it.
fn play<E>(state_size: Size, moves: Size, after_move: fn([u8], u64, [u8]) fails E) -> Counters
    fails E {
  var game = Counters.new(state_size), rng = random.new(1)
  for _ in 0..moves {
    input = u16(rng.below(state_size)).le_bytes()
    draw = u64(rng.below(256))
    game.play(input, draw)
    after_move(input, draw, game.cells)
  }

  game
}

fn record(trial: Trial) -> List<u8> {
  var recorder = Recorder.new(trial.budget, Counters.new(trial.state_size).cells, trial.options)
  start = Clock.monotonic()
  _ = play(
    trial.state_size,
    trial.moves,
    (input, draw, state) => recorder.record(input, [draw], state),
  )
  played = Clock.monotonic()
  bytes = recorder.report()
  Console.print("  {(played - start).micros() * 1000 / trial.moves} ns to play and record a move")
  Console.print("  {Clock.monotonic() - played} to export {bytes.size} bytes")
  export_within(recorder, attachment_limit)
  export_within(recorder, bytes.size - 1)
  bytes
}

const attachment_limit = 64 << 10

fn export_within(recorder: Recorder, limit: Int) {
  start = Clock.monotonic()
  bytes = recorder.report_within(limit)
  Console.print(
    "  {Clock.monotonic() - start} to export {bytes.size} bytes with a limit of {limit}"
  )

  report = Report.read(bytes)
  if bytes.size > limit { panic("the report is over its limit") }
  if report.last_move() != recorder.last_move() { panic("the report lacks the last move") }
  if report.first_move() > recorder.first_move()
      and recorder.report(since: report.first_move()).size <= limit {
    panic("a longer report would have fitted")
  }
}

fn replay(trial: Trial, bytes: [u8]) {
  start = Clock.monotonic()
  var replayer = Replayer.new(Report.read(bytes), Counters.new(0))
  if replayer.first_divergence() is some(divergence) { fail divergence }
  kept = trial.moves - replayer.report.first_move()
  Console.print("  {Clock.monotonic() - start} to read it and rerun its {kept} moves")

  for move in [trial.moves - kept / 2, trial.moves] {
    replayer.seek(move)
    if replayer.game != play(trial.state_size, move, (_, _, _) => {}) {
      panic("move {move} has the wrong state")
    }
  }
}

const trials = [
  Trial { budget: 64 << 10, state_size: 100, moves: 5_000_000 },
  Trial { budget: 1 << 20, state_size: 16 << 10, moves: 200_000 },
  Trial { budget: 64 << 20, state_size: 100, moves: 10_000_000 },

  // This holds over 300,000 checkpoints at once, so it would crawl if making room visited them all.
  Trial {
    budget: 64 << 20,
    state_size: 100,
    moves: 2_000_000,
    options: Options { checkpoint_every: 1 },
  },
]

fn main() {
  for trial in trials {
    Console.print("{trial}")
    bytes = record(trial)

    // If chunks leaked, the report would dwindle.
    if not trial.budget / 2 < bytes.size < trial.budget { panic("the report has the wrong size") }
    replay(trial, bytes)
  }
}
