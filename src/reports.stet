// The report that a player's game sends to its developers:
//
//   5 bytes    "RTRC", and the format's version, which is 1
//   varint     the number of the move that the first checkpoint follows
//   stretches  one or more, each of which is:
//     varint, bytes  the size of a checkpoint's state, and the state
//     varint, bytes  the size of the moves up to the next checkpoint, and the moves (moves.stet)
//   4 bytes    the CRC-32 of everything above, lowest byte first
//
// Only the last stretch may have no moves. Moves are numbered by counting them, so the format has
// no way to leave one out.

import crc
import cursor { Cursor }
import leb128
import ./moves { Move, Turn }

const magic = "RTRC"
const version: u8 = 1
const header_size = magic.size + 1
const checksum_size = 4

// A copy of the state after a move. Move 0 stands for the start of play.
pub data Checkpoint { move: Size, state: [u8] }

// A move that was announced, and then neither recorded nor canceled. `draws` are those so far.
pub data UnfinishedMove { number: Int, input: [u8], draws: List<u64> }

pub data NoUnfinishedMove {}

NoUnfinishedMove is Shown {
  fn text(self) -> Text { "no move is unfinished" }
}

// A report that has been read and checked. It borrows the bytes that it was read from.
pub type Report {
  pub readonly checkpoints: List<Checkpoint>,
  moves: List<Move>,

  // The move after the last, which only a report that was recovered from a journal can have.
  pub readonly unfinished: UnfinishedMove? = none,
}
  claim @checkpoints.size > 0 and are_in_order(@checkpoints)
  claim @checkpoints[@checkpoints.size - 1].move <= @checkpoints[0].move + @moves.size
  claim @checkpoints[0].move + @moves.size <= Size.largest()
  claim if @unfinished is some(next) { next.number == @checkpoints[0].move + @moves.size + 1 }

pub type BadReport = not_a_report | unknown_version(u8) | damaged

BadReport is Shown {
  fn text(self) -> Text {
    match self {
      :not_a_report => "this isn't a report"
      :unknown_version(found) => "the report has version {found}, and only {version} can be read"
      :damaged => "the report is damaged or incomplete"
    }
  }
}

// Even the shortest report, from the newest checkpoint on, takes `needed` bytes.
pub data LimitTooSmall { needed: Int }

LimitTooSmall is Shown {
  fn text(self) -> Text { "no report fits the limit: the shortest has {@needed} bytes" }
}

// ## Writing

// Returns a report whose stretches are whatever `put_stretches` appends.
pub fn write(first_move: Size, put_stretches: fn(edit List<u8>)) -> List<u8> {
  var out = copy magic.bytes
  out.push(version)
  leb128.put(edit out, u64(first_move))
  put_stretches(edit out)
  out.put_le32(crc.crc32(0, out))
  out
}

// Appends a stretch. `put_state` and `put_moves` have to append just these numbers of bytes.
pub fn put_stretch(
  state_size: Size,
  moves_size: Size,
  edit out: List<u8>,
  put_state: fn(edit List<u8>),
  put_moves: fn(edit List<u8>),
) {
  leb128.put(edit out, u64(state_size))
  put_state(edit out)
  leb128.put(edit out, u64(moves_size))
  put_moves(edit out)
}

// The size of what `write` returns, if its stretches take this many bytes.
pub fn size_of(first_move: Size, stretches_size: Int) -> Int {
  header_size + moves.varint_size(u64(first_move)) + stretches_size + checksum_size
}

// The number of bytes that `put_stretch` appends.
pub fn stretch_size(state_size: Size, moves_size: Size) -> Int {
  moves.varint_size(u64(state_size)) + state_size + moves.varint_size(u64(moves_size)) + moves_size
}

// ## Reading

pub fn Report.read(bytes: [u8]) -> Report fails BadReport {
  claim never panics
  claim terminates

  // What the recorder exports is accepted, and nothing in it is lost or changed.
  claim every excerpt: Excerpt {
    if excerpt.is_valid() and bytes == excerpt.bytes() { succeeds and result.holds(excerpt) }
  }

  claim if succeeds { result.unfinished is none }

  // Nothing is accepted unless it has this format's header, and its checksum is right.
  claim if succeeds { is_intact(bytes) }

  read_body(checked_body(bytes)) catch cursor.Error(_) { fail BadReport.damaged }
}

// The earliest move whose state can be reached. The report has the inputs of the moves after it.
pub fn Report.first_move(self) -> Size { @checkpoints[0].move }

pub fn Report.last_move(self) -> Size { @first_move() + @moves.size }

// Returns what the player did to get from the state after `number - 1` to the state after `number`.
pub fn Report.move(self, number: Int) -> Move? {
  claim (result is not none) == (@first_move() < number <= @last_move())

  if number <= @first_move() { return none }
  @moves.get(number - @first_move() - 1)
}

// Returns the latest checkpoint that isn't after this move, or none if the move isn't in the
// report.
pub fn Report.checkpoint_for(self, move: Int) -> Checkpoint? {
  claim (result is not none) == (@first_move() <= move <= @last_move())
  claim if result is some(found) {
    @checkpoints.has(found)
      and found.move <= move
      and not @checkpoints.any(other => found.move < other.move <= move)
  }

  if not @first_move() <= move <= @last_move() { return none }
  @checkpoints[@checkpoints.partition_point(checkpoint => checkpoint.move <= move) - 1]
}

// These four add a journal's entries. One that returns false can't come next, and changes nothing.
internal fn Report.add_move(edit self, take move: Move, take checkpoint: [u8]?) -> Bool {
  claim result == ((old self).last_move() < Size.largest())
  claim if result { @unfinished is none } else { identical(self, old self) }
  claim every excerpt: Excerpt {
    every turn: Turn {
      if result
          and (old self).holds(excerpt)
          and excerpt.played.size == excerpt.last_move + 1
          and move.matches(turn)
          and (checkpoint is none or checkpoint == turn.state) {
        @holds(excerpt.followed_by(turn, checkpoint is not none))
      }
    }
  }

  number = Size.of(@last_move() + 1) else return false
  @moves.push(move)
  if checkpoint is some(state) { @checkpoints.push(Checkpoint { move: number, state }) }
  @unfinished = none
  true
}

internal fn Report.announce(edit self, take input: [u8]) {
  @unfinished = UnfinishedMove { number: @last_move() + 1, input, draws: [] }
}

internal fn Report.add_draw(edit self, draw: u64) -> Bool {
  edit unfinished = @unfinished else return false
  unfinished.draws.push(draw)
  true
}

internal fn Report.cancel(edit self) -> Bool { @unfinished.take() is not none }

// Returns what's between the header and the checksum.
fn checked_body(bytes: [u8]) -> [u8] fails BadReport {
  claim if succeeds { is_intact(bytes) }
  claim every excerpt: Excerpt {
    if excerpt.is_valid() and bytes == excerpt.bytes() { succeeds and result == excerpt.body() }
  }

  if not bytes.starts_with(magic) { fail :not_a_report }
  if bytes.size < header_size + checksum_size { fail :damaged }
  if bytes[magic.size] != version { fail :unknown_version(bytes[magic.size]) }

  end = bytes.size - checksum_size
  if bytes.load_le32(end) != crc.crc32(0, bytes[..end]) { fail :damaged }
  bytes[header_size..end]
}

fn read_body(body: [u8]) -> Report {
  claim if succeeds { result.unfinished is none }
  claim every excerpt: Excerpt {
    if excerpt.is_valid() and body == excerpt.body() { succeeds and result.holds(excerpt) }
  }

  var reader = cursor.new(body), checkpoints = List<Checkpoint>(), played = List<Move>()
  first_move = reader.varint_size()
  var move = first_move
  loop {
    // Each stretch so far had a move, so the next checkpoint comes after all of theirs.
    invariant are_in_order(checkpoints) and checkpoints.all(earlier => earlier.move < move)
    invariant move == first_move + played.size
    invariant if checkpoints.is_empty() {
      move == first_move
    } else {
      checkpoints[0].move == first_move
    }

    invariant every excerpt: Excerpt {
      if excerpt.is_valid() and body == excerpt.body() {
        checkpoints.size < excerpt.starts.size
          and first_move == excerpt.starts[0]
          and move == excerpt.starts[checkpoints.size]
          and reader.rest == excerpt.stretches_from(checkpoints.size)
          and excerpt.begins_with(checkpoints, played)
      }
    }

    checkpoints.push(Checkpoint { move, state: read_stretch(edit reader, edit played) })

    reached = Size.of(first_move + played.size) else fail BadReport.damaged
    if reader.is_at_end() { return Report { checkpoints, moves: played } }
    if reached == move { fail BadReport.damaged }
    move = reached
  }
}

// Returns a stretch's state, and adds its moves to `played`.
fn read_stretch(edit reader: Cursor, edit played: List<Move>) -> [u8] fails cursor.Error {
  claim played.size >= old played.size
  claim if succeeds { reader.remaining() < old reader.remaining() }
  claim every stretch: Stretch {
    if (old reader.rest).starts_with(stretch.bytes()) {
      succeeds
        and result == stretch.state
        and have_added(old played, played, stretch.turns)
        and old reader.rest == stretch.bytes() + reader.rest
    }
  }

  state = reader.length_prefixed()
  var encoded = cursor.new(reader.length_prefixed())
  while not encoded.is_at_end() {
    spec done = played.size - old played.size

    invariant every stretch: Stretch {
      if (old reader.rest).starts_with(stretch.bytes()) {
        done <= stretch.turns.size
          and have_added(old played, played, stretch.turns[..done])
          and encoded.rest == moves.turns_bytes(stretch.turns[done..])
      }
    }

    prove every stretch: Stretch {
      if (old reader.rest).starts_with(stretch.bytes()) {
        done < stretch.turns.size
          and encoded.rest
            == stretch.turns[done].bytes() + moves.turns_bytes(stretch.turns[done + 1..])
          and encoded.rest.starts_with(stretch.turns[done].bytes())
      }
    }

    played.push(moves.read(edit encoded))
  }

  state
}

// ## What the claims say

// Whether each of the report's states and moves is the one that was played. `played[0]` only has
// the starting state.
pub spec fn Report.is_true_to(self, played: [Turn]) -> Bool {
  @last_move() < played.size
    and (every checkpoint in @checkpoints {
      played.get(checkpoint.move) is some(turn) and checkpoint.state == turn.state
    })
    and every number in @first_move() + 1..=@last_move() {
      @move(number) is some(move) and move.matches(played[number])
    }
}

spec fn is_intact(bytes: [u8]) -> Bool {
  end = bytes.size - 4
  bytes.starts_with(['R', 'T', 'R', 'C', 1])
    and bytes[end..] == crc.crc32_of(0, bytes[..end]).le_bytes()
}

// A part of the play: a checkpoint at each of `starts`, and each move from the first of those on.
internal spec data Excerpt { played: List<Turn>, starts: List<Int>, last_move: Int }

// A checkpoint's state, and the moves up to the next one.
internal spec data Stretch { state: List<u8>, turns: List<Turn> }

internal spec fn Excerpt.is_valid(self) -> Bool {
  @starts.size > 0
    and @last_move < @played.size
    and @last_move <= Size.largest()
    and (every start in @starts { 0 <= start <= @last_move })
    and every later in 0..@starts.size {
      every earlier in 0..later { @starts[earlier] < @starts[later] }
    }
}

// The excerpt with one more move, if it ends where the play did.
internal spec fn Excerpt.followed_by(self, turn: Turn, is_checkpoint: Bool) -> Excerpt {
  Excerpt {
    played: @played + [turn],
    starts: if is_checkpoint { @starts + [@last_move + 1] } else { @starts },
    last_move: @last_move + 1,
  }
}

// The format that's described at the top of this file.
internal spec fn Excerpt.bytes(self) -> List<u8> {
  require @is_valid()

  checked = magic.bytes + [version] + @body()
  checked + crc.crc32_of(0, checked).le_bytes()
}

spec fn Excerpt.body(self) -> List<u8> {
  require @is_valid()

  leb128.encoding(@starts[0]) + @stretches_from(0)
}

internal spec fn Excerpt.stretches_from(self, index: Int) -> List<u8> {
  require @is_valid(), index >= 0
  decreases max(0, @starts.size - index)
  claim result.is_empty() == (index >= @starts.size)

  if index >= @starts.size { [] } else { @stretch(index).bytes() + @stretches_from(index + 1) }
}

internal spec fn Excerpt.stretch(self, index: Int) -> Stretch {
  require @is_valid(), 0 <= index < @starts.size

  start = @starts[index]
  Stretch { state: @played[start].state, turns: @played[start + 1..@end_of(index) + 1] }
}

spec fn Excerpt.end_of(self, index: Int) -> Int { @starts.get(index + 1) else @last_move }

internal spec fn Stretch.bytes(self) -> List<u8> {
  encoded = moves.turns_bytes(@turns)
  leb128.encoding(@state.size) + @state + leb128.encoding(encoded.size) + encoded
}

internal spec fn Report.holds(self, excerpt: Excerpt) -> Bool {
  excerpt.is_valid()
    and excerpt.begins_with(@checkpoints, @moves)
    and @checkpoints.size == excerpt.starts.size
    and @last_move() == excerpt.last_move
}

spec fn Excerpt.begins_with(self, checkpoints: [Checkpoint], found: [Move]) -> Bool {
  require @is_valid()

  checkpoints.size <= @starts.size
    and @starts[0] + found.size <= @last_move
    and (every index, checkpoint in checkpoints {
      checkpoint.move == @starts[index] and checkpoint.state == @played[@starts[index]].state
    })
    and every index, move in found { move.matches(@played[@starts[0] + 1 + index]) }
}

spec fn have_added(before: [Move], after: [Move], turns: [Turn]) -> Bool {
  after.size == before.size + turns.size
    and before.is_prefix_of(after)
    and every index in before.size..after.size { after[index].matches(turns[index - before.size]) }
}

spec fn are_in_order(checkpoints: [Checkpoint]) -> Bool {
  every later in 0..checkpoints.size {
    every earlier in 0..later { checkpoints[earlier].move < checkpoints[later].move }
  }
}

// An excerpt that starts one checkpoint later has the same stretches, but for the first.
internal proof fn later_stretches(whole: Excerpt, later: Excerpt, index: Int) {
  require whole.is_valid(), later.is_valid(), 0 <= index <= later.starts.size
  require later == Excerpt { ..whole, starts: whole.starts[1..] }
  decreases later.starts.size - index
  claim later.stretches_from(index) == whole.stretches_from(index + 1)

  if index < later.starts.size { later_stretches(whole, later, index + 1) }
}
