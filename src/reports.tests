// Checkpoint "A" after move 7, moves "x" and "y", and checkpoint "BC" with no moves after it.
const stretches: [u8] = [
  1, 'A', 15, 1, 'x', 1, 9, 1, 0, 0, 0, 1, 'y', 0, 2, 0, 0, 0, 2, 'B', 'C', 0,
]

fn report_with(contents: [u8], first_move: Size = 7) -> List<u8> {
  write(first_move, (edit out) => out.extend(contents))
}

test "a report, worked by hand" {
  bytes = report_with(stretches)
  expect bytes[..6] == ['R', 'T', 'R', 'C', 1, 7]
  expect bytes.le32(6 + stretches.size) == 0xbf652ba  // From Python's zlib.crc32.

  report = Report.read(bytes)
  expect report.first_move() == 7 and report.last_move() == 9
  expect report.move(7) is none and report.move(10) is none
  expect report.move(8) is some(x) and x.input == "x" and x.draws() == [9] and x.fingerprint == 1
  expect report.move(9) is some(y) and y.input == "y" and y.draws() == [] and y.fingerprint == 2
  expect report.checkpoint_for(8) == Checkpoint { move: 7, state: "A" }
  expect report.checkpoint_for(9) == Checkpoint { move: 9, state: "BC" }
}

test "a move outside the report finds nothing" {
  bytes = report_with(stretches)
  report = Report.read(bytes)
  number = each(Int.min_value(), -1, 6, 10, Int.max_value())
  expect report.move(number) is none and report.checkpoint_for(number) is none
}

test "a report that's cut short, or has any bit flipped, is refused" {
  bytes = report_with(stretches)
  for at in 0..bytes.size {
    expect Report.read(bytes[..at]) fails _
    for bit in 0..8 {
      var flipped = copy bytes
      flipped[at] ^= u8(1) << bit
      expect Report.read(flipped) fails _
    }
  }
}

test "another kind of file, or a later version, is told from damage" {
  expect Report.read("GIF89a and so on") fails :not_a_report

  var later = report_with(stretches)
  later[4] = 2
  expect Report.read(later) fails :unknown_version(2)
}

test "a good checksum doesn't excuse bad contents" {
  expect Report.read(report_with([])) fails :damaged  // There's no checkpoint.
  expect Report.read(report_with([5, 'A', 0])) fails :damaged  // The checkpoint is incomplete.
  expect Report.read(report_with([1, 'A', 3, 1, 'x', 0])) fails :damaged  // So is this move.

  // One move has two states.
  expect Report.read(report_with([1, 'A', 0, 1, 'B', 0])) fails :damaged

  // The moves' numbers would overflow.
  expect Report.read(report_with(stretches, Size.largest() - 1)) fails :damaged
}
