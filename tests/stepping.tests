// How a step differs from any other seek, through the package as a user sees it.

import retrace { Divergence, Draws, Game, Recovery, Replayer, Report }
import ./dial { BuggyDial, Dial, Session, after_plain_moves }

test "stepping reruns a move that has a checkpoint, and any other seek loads it" {
  bytes = after_plain_moves(100).report()
  var replayer = Replayer.new(Report.read(bytes), BuggyDial {})
  for move in 0..=63 { replayer.seek(move) }
  expect replayer.seek(64) fails Divergence { move: 64, difference: :different_state }
  expect replayer.game.dial.angle == 65

  replayer.seek(64)
  expect replayer.game.dial.angle == 64
  replayer.seek(62)
  replayer.seek(64)
  expect replayer.game.dial.angle == 64
}

test "the seek before an unfinished move is a step if the replayer stands just before the last" {
  var session = Session.new()
  session.play_plain(64)
  session.announce([9], [5])
  var replayer = Replayer.new(Recovery.read(session.file).report, BuggyDial {})
  expect replayer.run_unfinished() is none and replayer.game.dial.angle == 109

  replayer.seek(62)
  expect replayer.run_unfinished() is none and replayer.game.dial.angle == 109

  replayer.seek(63)
  expect replayer.run_unfinished() fails Divergence { move: 64, difference: :different_state }
  expect replayer.game.dial.angle == 65
  expect replayer.run_unfinished() is none and replayer.game.dial.angle == 109
}

data CountingDial { dial: Dial = Dial {}, loads: Int = 0, replays: Int = 0 }

CountingDial is Game {
  fn save(self, edit out: List<u8>) { @dial.save(edit out) }

  fn load(edit self, state: [u8]) -> Bool {
    @loads += 1
    @dial.load(state)
  }

  fn replay(edit self, input: [u8], edit draws: Draws) {
    @replays += 1
    @dial.replay(input, edit draws)
  }
}

test "stepping through a report loads one checkpoint, and reruns every move" {
  bytes = after_plain_moves(100).report()
  var replayer = Replayer.new(Report.read(bytes), CountingDial {})
  for move in 0..=100 { replayer.seek(move) }
  expect replayer.game == CountingDial { dial: Dial { angle: 52 }, loads: 1, replays: 100 }
}

// This build loses the top bit of any state that it loads.
data LossyDial { dial: Dial = Dial {} }

LossyDial is Game {
  fn save(self, edit out: List<u8>) { @dial.save(edit out) }

  fn load(edit self, state: [u8]) -> Bool { @dial.load(state.map(byte => byte & 0x7f)) }

  fn replay(edit self, input: [u8], edit draws: Draws) { @dial.replay(input, edit draws) }
}

test "a bug in loading only shows in a seek that loads a checkpoint which it alters" {
  bytes = after_plain_moves(100).report()
  unused = Replayer.new(Report.read(bytes), LossyDial {})

  var rerun = copy unused, stepped = copy unused
  expect rerun.first_divergence() is none
  for move in 0..=100 { stepped.seek(move) }
  expect stepped.game.dial.angle == 52

  var early = copy unused, late = copy unused
  expect early.seek(40) fails Divergence { move: 32, difference: :altered_checkpoint }
  late.seek(70)
  expect late.game.dial.angle == 190
}
