// Reports since a move, through the package as a user sees it.

import retrace { Divergence, NoRoom, Replayer, Report }
import ./dial { BuggyDial, after_plain_moves }
import ./helpers { checkpoints_of, extent_of, moves_in, zeros }

test "a report since the move with the bug shows the bug" {
  bytes = after_plain_moves(100).report(since: 64)
  var replayer = Replayer.new(Report.read(bytes), BuggyDial {})
  expect replayer.first_divergence() == Divergence { move: 64, difference: :different_state }
}

test "a report since a move starts at the latest checkpoint before it" {
  recorder = after_plain_moves(100)
  for since in [0, 1, 32] { expect extent_of(recorder.report(since)) == (825, 0, 100) }
  for since in [33, 64] { expect extent_of(recorder.report(since)) == (565, 32, 100) }
  for since in [65, 96] { expect extent_of(recorder.report(since)) == (305, 64, 100) }
  for since in [97, 100, 101] { expect extent_of(recorder.report(since)) == (45, 96, 100) }

  expect extent_of(after_plain_moves(96).report(since: 96)) == (273, 64, 96)
  expect extent_of(after_plain_moves(96).report(since: 97)) == (13, 96, 96)
}

test "after long play, a report has these very bytes, and can start at a later checkpoint" {
  recorder = after_plain_moves(10_000)
  whole = recorder.report()
  expect whole.size == 3247 and whole.ends_with([0x15, 0x09, 0xd2, 0x51])
  expect checkpoints_of(whole) == [9600, 9728, 9792, 9824, 9856, 9888, 9920, 9952, 9984]
  expect recorder.report(since: 9601) == whole and recorder.report(since: 9728) == whole
  expect extent_of(recorder.report(since: 9729)) == (2219, 9728, 10_000)
}

test "a report since the move that began a new history has just that move's state" {
  var recorder = after_plain_moves(10)
  expect recorder.record(zeros(5000), [], [210]) fails NoRoom { .. }
  recorder.record([7], [3], [231])
  bytes = recorder.report(since: 12)
  expect moves_in(Report.read(bytes)) == (12, 12)
}
