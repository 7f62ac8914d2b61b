// Reports since a move, through the package as a user sees it.

import retrace { Divergence, NoRoom, Replayer, Report }
import ./dial { BuggyDial, after_plain_moves }
import ./helpers { extent_of, moves_in, zeros }

test "a report since the move with the bug shows the bug" {
  bytes = after_plain_moves(100).report(since: 64)
  var replayer = Replayer.new(Report.read(bytes), BuggyDial {})
  expect replayer.first_divergence() == Divergence { move: 64, difference: :different_state }
}

test "a report since a move starts at the latest checkpoint before it" {
  recorder = after_plain_moves(100)
  for since in [0, 1, 32] { expect extent_of(recorder.report(since)) == (825, 0, 100) }
  for since in [33, 64] { expect extent_of(recorder.report(since)) == (565, 32, 100) }
  for since in [65, 96] { expect extent_of(recorder.report(since)) == (305, 64, 100) }
  for since in [97, 100, 101] { expect extent_of(recorder.report(since)) == (45, 96, 100) }

  expect extent_of(after_plain_moves(96).report(since: 96)) == (273, 64, 96)
  expect extent_of(after_plain_moves(96).report(since: 97)) == (13, 96, 96)
}

test "a report since the move that began a new history has just that move's state" {
  var recorder = after_plain_moves(10)
  expect recorder.record(zeros(5000), [], [210]) fails NoRoom { .. }
  recorder.record([7], [3], [231])
  bytes = recorder.report(since: 12)
  expect moves_in(Report.read(bytes)) == (12, 12)
}
