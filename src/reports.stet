// The report that a player's game sends to its developers:
//
//   5 bytes    "RTRC", and the format's version, which is 1
//   varint     the number of the move that the first checkpoint follows
//   stretches  one or more, each of which is:
//     varint, bytes  the size of a checkpoint's state, and the state
//     varint, bytes  the size of the moves up to the next checkpoint, and the moves (moves.stet)
//   4 bytes    the CRC-32 of everything above, lowest byte first
//
// Only the last stretch may have no moves. Moves are numbered by counting them, so the format has
// no way to leave one out.

import crc
import cursor
import leb128
import ./moves { Move }

const magic = "RTRC"
const version: u8 = 1
const header_size = magic.size + 1
const checksum_size = 4

// A copy of the state after a move. Move 0 stands for the start of play.
pub data Checkpoint { move: Size, state: [u8] }

// A report that has been read and checked. It borrows the bytes that it was read from.
pub type Report { pub readonly checkpoints: List<Checkpoint>, moves: List<Move> }
  claim @checkpoints.size > 0 and are_in_order(@checkpoints)
  claim @checkpoints[@checkpoints.size - 1].move <= @checkpoints[0].move + @moves.size
  claim @checkpoints[0].move + @moves.size <= Size.largest()

pub type BadReport = not_a_report | unknown_version(u8) | damaged

BadReport is Shown {
  fn text(self) -> Text {
    match self {
      :not_a_report => "this isn't a report"
      :unknown_version(found) => "the report has version {found}, and only {version} can be read"
      :damaged => "the report is damaged or incomplete"
    }
  }
}

// Returns a report whose stretches are whatever `put_stretches` appends.
pub fn framed(first_move: Size, put_stretches: fn(edit List<u8>)) -> List<u8> {
  var out = copy magic.bytes
  out.push(version)
  leb128.put(edit out, u64(first_move))
  put_stretches(edit out)
  out.put_le32(crc.crc32(0, out))
  out
}

pub fn Report.read(bytes: [u8]) -> Report fails BadReport {
  claim never panics
  claim terminates

  read_body(checked_body(bytes)) catch cursor.Error(_) { fail BadReport.damaged }
}

// The earliest move whose state can be reached. The report has the inputs of the moves after it.
pub fn Report.first_move(self) -> Size { @checkpoints[0].move }

pub fn Report.last_move(self) -> Size { @first_move() + @moves.size }

// Returns what the player did to get from the state after `number - 1` to the state after `number`.
pub fn Report.move(self, number: Int) -> Move? {
  claim (result is not none) == (@first_move() < number <= @last_move())

  if number <= @first_move() { return none }
  @moves.get(number - @first_move() - 1)
}

// Returns the latest checkpoint that isn't after this move, or none if the move isn't in the
// report.
pub fn Report.checkpoint_for(self, move: Int) -> Checkpoint? {
  claim (result is not none) == (@first_move() <= move <= @last_move())
  claim if result is some(found) {
    @checkpoints.has(found)
      and found.move <= move
      and not @checkpoints.any(other => found.move < other.move <= move)
  }

  if not @first_move() <= move <= @last_move() { return none }
  @checkpoints[@checkpoints.partition_point(checkpoint => checkpoint.move <= move) - 1]
}

// Returns what's between the header and the checksum.
fn checked_body(bytes: [u8]) -> [u8] fails BadReport {
  if not bytes.starts_with(magic) { fail :not_a_report }
  if bytes.size < header_size + checksum_size { fail :damaged }
  if bytes[magic.size] != version { fail :unknown_version(bytes[magic.size]) }

  end = bytes.size - checksum_size
  if bytes.load_le32(end) != crc.crc32(0, bytes[..end]) { fail :damaged }
  bytes[header_size..end]
}

fn read_body(body: [u8]) -> Report {
  var reader = cursor.new(body), checkpoints = List<Checkpoint>(), played = List<Move>()
  first_move = reader.varint_size()
  var move = first_move
  loop {
    // Each stretch so far had a move, so the next checkpoint comes after all of theirs.
    invariant are_in_order(checkpoints) and checkpoints.all(earlier => earlier.move < move)
    invariant move == first_move + played.size
    invariant if checkpoints.is_empty() {
      move == first_move
    } else {
      checkpoints[0].move == first_move
    }

    checkpoints.push(Checkpoint { move, state: reader.length_prefixed() })
    var stretch = cursor.new(reader.length_prefixed())
    while not stretch.is_at_end() { played.push(moves.read(edit stretch)) }

    reached = Size.of(first_move + played.size) else fail BadReport.damaged
    if reader.is_at_end() { return Report { checkpoints, moves: played } }
    if reached == move { fail BadReport.damaged }
    move = reached
  }
}

spec fn are_in_order(checkpoints: [Checkpoint]) -> Bool {
  every later in 0..checkpoints.size {
    every earlier in 0..later { checkpoints[earlier].move < checkpoints[later].move }
  }
}
