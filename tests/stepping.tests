// How a step differs from any other seek, through the package as a user sees it.

import retrace { Divergence, Draws, Game, Replayer, Report }
import ./dial { BuggyDial, Dial, after_plain_moves }

test "stepping reruns a move that has a checkpoint, and any other seek loads it" {
  bytes = after_plain_moves(100).report()
  var replayer = Replayer.new(Report.read(bytes), BuggyDial {})
  for move in 0..=63 { replayer.seek(move) }
  expect replayer.seek(64) fails Divergence { move: 64, difference: :different_state }
  expect replayer.game.dial.angle == 65

  replayer.seek(64)
  expect replayer.game.dial.angle == 64
  replayer.seek(62)
  replayer.seek(64)
  expect replayer.game.dial.angle == 64
}

data CountingDial { dial: Dial = Dial {}, loads: Int = 0, replays: Int = 0 }

CountingDial is Game {
  fn save(self, edit out: List<u8>) { @dial.save(edit out) }

  fn load(edit self, state: [u8]) -> Bool {
    @loads += 1
    @dial.load(state)
  }

  fn replay(edit self, input: [u8], edit draws: Draws) {
    @replays += 1
    @dial.replay(input, edit draws)
  }
}

test "stepping through a report loads one checkpoint, and reruns every move" {
  bytes = after_plain_moves(100).report()
  var replayer = Replayer.new(Report.read(bytes), CountingDial {})
  for move in 0..=100 { replayer.seek(move) }
  expect replayer.game == CountingDial { dial: Dial { angle: 52 }, loads: 1, replays: 100 }
}
