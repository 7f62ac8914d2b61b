// Checkpoint "A" after this move, and no moves.
fn report_at(move: Size) -> List<u8> { reports.framed(move, (edit out) => out.extend([1, 'A', 0])) }

// A journal whose frames all have good checksums, whatever is in them.
fn forged(frames: [List<u8>]) -> List<u8> {
  var out = concat([magic, [version]]), checksum: u32 = 0
  for contents in frames {
    cursor.put_length_prefixed(edit out, contents)
    checksum = crc.crc32c(checksum, contents)
    out.put_le32(checksum)
  }

  out
}

const move_x: List<u8> = [1, 1, 'x', 0, 9, 0, 0, 0]

test "a good checksum doesn't excuse a bad start" {
  expect Recovery.read(forged([copy "RTRC".bytes])) fails :damaged_start
}

test "a good checksum doesn't excuse a bad entry" {
  bad: List<u8> = each(
    [],
    [0],
    [99],
    [1, 1, 'x', 0, 9, 0, 0],  // The move is incomplete.
    [2, 1, 'x', 0, 9, 0, 0],
    [1, 1, 'x', 0, 9, 0, 0, 0, 'B'],  // There's a state, but no checkpoint.
  )

  bytes = forged([report_at(7), move_x, bad, move_x])
  recovery = Recovery.read(bytes)
  expect recovery.report.last_move() == 8
  expect recovery.ignored_bytes == bytes.size - forged([report_at(7), move_x]).size
}

test "recovery stops where the moves' numbers would overflow" {
  bytes = forged([report_at(Size.largest() - 1), move_x, move_x])
  recovery = Recovery.read(bytes)
  expect recovery.report.last_move() == Size.largest() and recovery.ignored_bytes == 13
}
