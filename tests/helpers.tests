// What tests of any kind share, here and in src/. The games that they play are in dial.tests and
// scrambler.tests.

import retrace { Report }

pub fn zeros(size: Size) -> List<u8> { List.filled(size, u8(0)) }

// A report's first and last moves.
pub fn moves_in(report: Report) -> (Int, Int) { (report.first_move(), report.last_move()) }

// A report's size, and its first and last moves.
pub fn extent_of(bytes: [u8]) -> (Int, Int, Int) {
  (first, last) = moves_in(Report.read(bytes))
  (bytes.size, first, last)
}

// The moves at which a report has checkpoints.
pub fn checkpoints_in(report: Report) -> List<Int> {
  report.checkpoints.map(checkpoint => Int(checkpoint.move))
}

pub fn checkpoints_of(bytes: [u8]) -> List<Int> { checkpoints_in(Report.read(bytes)) }
