// Tracking down a bug in a move that has a checkpoint, through the package as a user sees it.

import retrace { Divergence, Draws, Game, LimitTooSmall, NoRoom, Replayer, Report }
import ./dial { Dial, after_plain_moves }
import ./helpers { extent_of, moves_in, zeros }

// It turns one too far whenever it stands at 43, which in 100 plain moves is only move 64.
data BuggyDial { dial: Dial = Dial {} }

BuggyDial is Game {
  fn save(self, edit out: List<u8>) { @dial.save(edit out) }

  fn load(edit self, state: [u8]) -> Bool { @dial.load(state) }

  fn replay(edit self, input: [u8], edit draws: Draws) {
    if @dial.angle == 43 { @dial.angle += 1 }
    @dial.replay(input, edit draws)
  }
}

test "a report since the move with the bug shows the bug" {
  bytes = after_plain_moves(100).report(since: 64)
  var replayer = Replayer.new(Report.read(bytes), BuggyDial {})
  expect replayer.first_divergence() == Divergence { move: 64, difference: :different_state }
}

test "a report since a move starts at the latest checkpoint before it" {
  recorder = after_plain_moves(100)
  for since in [0, 1, 32] { expect extent_of(recorder.report(since)) == (825, 0, 100) }
  for since in [33, 64] { expect extent_of(recorder.report(since)) == (565, 32, 100) }
  for since in [65, 96] { expect extent_of(recorder.report(since)) == (305, 64, 100) }
  for since in [97, 100, 101] { expect extent_of(recorder.report(since)) == (45, 96, 100) }

  expect extent_of(after_plain_moves(96).report(since: 96)) == (273, 64, 96)
  expect extent_of(after_plain_moves(96).report(since: 97)) == (13, 96, 96)
}

test "a limit applies to that report, and may leave the move out" {
  recorder = after_plain_moves(100)
  expect extent_of(recorder.report_within(each(825, 565), since: 64)) == (565, 32, 100)
  expect extent_of(recorder.report_within(564, since: 64)) == (305, 64, 100)
  expect recorder.report_within(44, since: 64) fails LimitTooSmall { needed: 45 }

  expect extent_of(after_plain_moves(96).report_within(272, since: 96)) == (13, 96, 96)
  expect after_plain_moves(96).report_within(12, since: 96) fails LimitTooSmall { needed: 13 }
}

test "a report since the move that began a new history has just that move's state" {
  var recorder = after_plain_moves(10)
  expect recorder.record(zeros(5000), [], [210]) fails NoRoom { .. }
  recorder.record([7], [3], [231])
  bytes = recorder.report(since: 12)
  expect moves_in(Report.read(bytes)) == (12, 12)
}

test "stepping reruns a move that has a checkpoint, and any other seek loads it" {
  bytes = after_plain_moves(100).report()
  var replayer = Replayer.new(Report.read(bytes), BuggyDial {})
  for move in 0..=63 { replayer.seek(move) }
  expect replayer.seek(64) fails Divergence { move: 64, difference: :different_state }
  expect replayer.game.dial.angle == 65

  replayer.seek(64)
  expect replayer.game.dial.angle == 64
  replayer.seek(62)
  replayer.seek(64)
  expect replayer.game.dial.angle == 64
}

data CountingDial { dial: Dial = Dial {}, loads: Int = 0, replays: Int = 0 }

CountingDial is Game {
  fn save(self, edit out: List<u8>) { @dial.save(edit out) }

  fn load(edit self, state: [u8]) -> Bool {
    @loads += 1
    @dial.load(state)
  }

  fn replay(edit self, input: [u8], edit draws: Draws) {
    @replays += 1
    @dial.replay(input, edit draws)
  }
}

test "stepping through a report loads one checkpoint, and reruns every move" {
  bytes = after_plain_moves(100).report()
  var replayer = Replayer.new(Report.read(bytes), CountingDial {})
  for move in 0..=100 { replayer.seek(move) }
  expect replayer.game == CountingDial { dial: Dial { angle: 52 }, loads: 1, replays: 100 }
}
