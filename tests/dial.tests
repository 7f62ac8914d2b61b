// README.md's dial, for the tests that are worked by hand. A *plain* move has the input 7 and the
// draw 3, and turns it by 21.

import retrace { Draws, Game, Recorder, Recovery, Replayer }

pub data Dial { angle: u8 = 0 }

pub fn Dial.turn(edit self, steps: u8, roll: Int) { @angle = @angle +% steps *% u8.wrap(roll) }

pub Dial is Game {
  fn save(self, edit out: List<u8>) { out.push(@angle) }

  fn load(edit self, state: [u8]) -> Bool {
    [angle] = state else return false
    @angle = angle
    true
  }

  fn replay(edit self, input: [u8], edit draws: Draws) {
    if input is [steps] { @turn(steps, draws.below(6)) }
  }
}

// This build turns one too far whenever it stands at 43. In 100 plain moves, that's only move 64,
// which has a checkpoint.
pub data BuggyDial { dial: Dial = Dial {} }

pub BuggyDial is Game {
  fn save(self, edit out: List<u8>) { @dial.save(edit out) }

  fn load(edit self, state: [u8]) -> Bool { @dial.load(state) }

  fn replay(edit self, input: [u8], edit draws: Draws) {
    if @dial.angle == 43 { @dial.angle += 1 }
    @dial.replay(input, edit draws)
  }
}

pub fn after_plain_moves(count: Size, budget: Size = 4096) -> Recorder {
  var recorder = Recorder.new(budget, [0])
  for move in 1..=count { recorder.record([7], [3], [u8.wrap(21 * move)]) }
  recorder
}

pub fn angle_after(edit replayer: Replayer<Dial>, move: Int) -> u8 {
  replayer.seek(move)
  replayer.game.angle
}

// A game, the file that it appends its journal to, and where the start and each entry end in that.
pub data Session { dial: Dial, recorder: Recorder, file: List<u8>, ends: List<Size> }

pub fn Session.new(angle: u8 = 0, budget: Size = 4096) -> Session {
  var recorder = Recorder.new(budget, [angle])
  file = recorder.start_journal()
  Session { dial: Dial { angle }, recorder, ends: [file.size], file }
}

// Records input 7 with the draw 3.
pub fn Session.record(edit self) {
  @dial.turn(7, 3)
  @recorder.record_with_entry([7], [3], [@dial.angle], edit @file)
  @ends.push(@file.size)
}

pub fn Session.announce(edit self, input: [u8], draws: [u64]) {
  @recorder.announce(input, edit @file)
  @ends.push(@file.size)
  for draw in draws {
    @recorder.announce_draw(draw, edit @file)
    @ends.push(@file.size)
  }
}

// Each plain move has three entries, so the one that records move n ends at `ends[3 * n]`.
pub fn Session.play_plain(edit self, count: Size) {
  for _ in 0..count {
    @announce([7], [3])
    @record()
  }
}

// The last move, and the unfinished one's number, input and draws.
pub data Ending { last_move: Int, unfinished: (Int, List<u8>, List<u64>)? = none, ignored: Int = 0 }

pub fn ending_of(file: [u8]) -> Ending {
  recovery = Recovery.read(file)
  expect recovery.report.first_move() == 0

  var ending = Ending { last_move: recovery.report.last_move(), ignored: recovery.ignored_bytes }
  if recovery.report.unfinished is some(move) {
    ending.unfinished = (move.number, move.input, move.draws)
  }

  ending
}
