// Checkpoint "A" after this move, and no moves.
fn report_at(move: Size) -> List<u8> { reports.write(move, (edit out) => out.extend([1, 'A', 0])) }

// A journal whose frames all have good checksums, whatever is in them.
fn forged(frames: [List<u8>]) -> List<u8> {
  var out = concat([magic, [version]]), checksum: u32 = 0
  for contents in frames {
    cursor.put_length_prefixed(edit out, contents)
    checksum = crc.crc32c(checksum, contents)
    out.put_le32(checksum)
  }

  out
}

const move_x: List<u8> = [1, 1, 'x', 0, 9, 0, 0, 0]

test "a journal, worked by hand" {
  unused: ProofOnly<Excerpt> = proof_only(Excerpt { played: [], starts: [], last_move: 0 })
  var (writer, bytes) = Writer.start(report_at(7), 4096, unused)
  writer.announce("x", edit bytes)
  writer.draw(300, edit bytes)
  writer.cancel(edit bytes)
  writer.record("x", [], "abc", is_checkpoint: false, out: edit bytes)
  writer.record("x", [], "abc", is_checkpoint: true, out: edit bytes)

  expect bytes[..6] == ['R', 'T', 'R', 'J', 1, 13]
  expect bytes == forged([
    report_at(7),
    [3, 'x'],
    [4, 0xac, 2],
    [5],
    [1, 1, 'x', 0, 0x99, 0x09, 0x77, 0xad],
    [2, 1, 'x', 0, 0x99, 0x09, 0x77, 0xad, 'a', 'b', 'c'],
  ])
  expect bytes.le32(bytes.size - 4) == 0xf82fd5d2  // From a bitwise CRC-32C in Python.
}

test "a good checksum doesn't excuse a bad start" {
  expect Recovery.read(forged([copy "RTRC".bytes])) fails :damaged_start
}

test "a good checksum doesn't excuse a bad entry" {
  bad: List<u8> = each(
    [],
    [0],
    [99],
    [1, 1, 'x', 0, 9, 0, 0],  // The move is incomplete.
    [2, 1, 'x', 0, 9, 0, 0],
    [1, 1, 'x', 0, 9, 0, 0, 0, 'B'],  // There's a state, but no checkpoint.
    [4, 5],                           // No move is unfinished.
    [5],
  )

  bytes = forged([report_at(7), move_x, bad, move_x])
  recovery = Recovery.read(bytes)
  expect recovery.report.last_move() == 8
  expect recovery.ignored_bytes == bytes.size - forged([report_at(7), move_x]).size
}

test "a draw or a cancel has to have just its own fields" {
  bad: List<u8> = each([4], [4, 0x80], [4, 5, 6], [5, 0])
  bytes = forged([report_at(7), [3, 'x'], bad])
  recovery = Recovery.read(bytes)
  expect recovery.report.unfinished == reports.UnfinishedMove { number: 8, input: "x", draws: [] }
  expect recovery.ignored_bytes == bad.size + 5
}

test "recovery takes any number of draws, as an earlier version may have written" {
  bytes = forged([report_at(7), [3, 'x']] + List.filled(5000, [draw_kind, 4].list()))
  recovery = Recovery.read(bytes)
  expect recovery.report.unfinished?.draws.size == 5000 and recovery.ignored_bytes == 0
}

test "recovery stops where the moves' numbers would overflow" {
  bytes = forged([report_at(Size.largest() - 1), move_x, [3, 'x'], move_x])
  recovery = Recovery.read(bytes)
  expect recovery.report.last_move() == Size.largest() and recovery.ignored_bytes == 13
  expect recovery.report.unfinished?.number == Size.largest() + 1
}
