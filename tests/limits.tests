// Reports with a size limit, through the package as a user sees it.

import retrace { LimitTooSmall, NoRoom, NotRetained, Recorder, Replayer, Report }
import ./dial { Dial, Session, after_plain_moves, angle_after }
import ./helpers { extent_of, moves_in, zeros }

test "a report that fits is just the one with no limit" {
  recorder = after_plain_moves(100)
  bytes = recorder.report_within(each(825, 4096, 1_000_000, Int.max_value()))
  expect bytes == recorder.report() and extent_of(bytes) == (825, 0, 100)
  expect extent_of(after_plain_moves(0).report_within(13)) == (13, 0, 0)
}

test "a report that doesn't fit loses its oldest stretches, and the rest can be replayed" {
  recorder = after_plain_moves(100)
  whole = recorder.report()
  bytes = recorder.report_within(each(565, 570, 824))
  expect extent_of(bytes) == (565, 32, 100)

  var replayer = Replayer.new(Report.read(bytes), Dial {})
  expect replayer.first_divergence() is none
  expect angle_after(edit replayer, 32) == 160 and angle_after(edit replayer, 100) == 52
  expect replayer.seek(31) fails NotRetained { move: 31 }

  expect extent_of(recorder.report_within(each(305, 564))) == (305, 64, 100)
  expect recorder.report() == whole and whole.size == 825
}

test "a limit may shorten a report since a move, and never lengthens it" {
  recorder = after_plain_moves(100)
  bytes = recorder.report_within(825, since: 65)
  expect extent_of(bytes) == (305, 64, 100)
  expect recorder.report_within(305, since: 32) == bytes
}

test "a limit applies to a report since a move, and may leave that move out" {
  recorder = after_plain_moves(100)
  expect extent_of(recorder.report_within(each(825, 565), since: 64)) == (565, 32, 100)
  expect extent_of(recorder.report_within(564, since: 64)) == (305, 64, 100)
  expect recorder.report_within(44, since: 64) fails LimitTooSmall { needed: 45 }

  expect extent_of(after_plain_moves(96).report_within(272, since: 96)) == (13, 96, 96)
  expect after_plain_moves(96).report_within(12, since: 96) fails LimitTooSmall { needed: 13 }
}

test "a limit applies to a history that has been thinned and cut" {
  recorder = after_plain_moves(10_000)
  expect moves_in(Report.read(recorder.report_within(3247))) == (9600, 10_000)
  expect recorder.report_within(1183) == recorder.report(since: 9857)

  bytes = recorder.report_within(2219)
  expect extent_of(bytes) == (2219, 9728, 10_000)
  var replayer = Replayer.new(Report.read(bytes), Dial {})
  expect angle_after(edit replayer, 10_000) == 80
}

test "a limit applies after a refused move" {
  var recorder = after_plain_moves(100)
  expect recorder.record(zeros(5000), [], [52]) fails NoRoom { .. }
  expect extent_of(recorder.report_within(305)) == (305, 64, 100)
}

test "exporting with a limit leaves out an unfinished move, and changes nothing in the journal" {
  var session = Session.new()
  session.play_plain(100)
  session.announce([9], [])
  var exported_nothing = copy session

  bytes = session.recorder.report_within(305)
  expect extent_of(bytes) == (305, 64, 100) and Report.read(bytes).unfinished is none
  expect session.recorder.report_within(0) fails LimitTooSmall { .. }

  finish_move_101(edit session)
  finish_move_101(edit exported_nothing)
  expect session.file == exported_nothing.file
}

fn finish_move_101(edit session: Session) {
  session.recorder.announce_draw(5, edit session.file)
  session.recorder.record_with_entry([9], [5], [97], edit session.file)
}

test "a limit that no report fits is refused, and names the least that would do" {
  recorder = after_plain_moves(100)
  limit = each(Int.min_value(), -1, 0, 13, 44)
  expect recorder.report_within(limit, since: each(0, 100)) fails LimitTooSmall { needed: 45 }
  expect extent_of(recorder.report_within(45)) == (45, 96, 100)
  expect after_plain_moves(0).report_within(12) fails LimitTooSmall { needed: 13 }
}

test "the size counts the number of the move that the shortened report starts at" {
  // Move 128 is the first whose number takes two bytes.
  recorder = after_plain_moves(160)
  expect extent_of(recorder.report_within(274)) == (274, 128, 160)
  expect extent_of(recorder.report_within(273)) == (14, 160, 160)
}

test "a limit with room for only one state may leave no move to rerun" {
  var recorder = Recorder.new(16 << 20, zeros(33_000))
  for _ in 0..991 { recorder.record([7], [3], zeros(33_000)) }
  expect extent_of(recorder.report_within(65_536)) == (33_264, 960, 991)

  recorder.record([7], [3], zeros(33_000))
  expect extent_of(recorder.report_within(65_536)) == (33_015, 992, 992)
  expect extent_of(recorder.report_within(66_500)) == (66_276, 960, 992)
}
