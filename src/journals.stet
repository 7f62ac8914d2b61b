// The journal that a game appends to a file as it plays:
//
//   5 bytes  "RTRJ", and the format's version, which is 1
//   frame    a report of the whole retained history (reports.stet), which ends the journal's start
//   frames   one for each entry
//
// A frame is:
//
//   varint, bytes  the size of its contents, and the contents
//   4 bytes        the CRC-32C of the contents of every frame up to this one, lowest byte first
//
// So an entry only checks out in its own place, after its own start. The checksum isn't a report's
// CRC-32, since that's the same for all bytes that end with their own, as every report does.
//
// An entry's contents are a byte for its kind, and then:
//
//   1  a recorded move        the move (moves.stet)
//   2  one with a checkpoint  the move, and the state after it
//   3  an announced move      its input
//   4  a draw                 the number, as a varint
//   5  a canceled move        nothing

import crc
import cursor
import leb128
import ./moves { NewMove, Turn }
import ./reports { NoUnfinishedMove, Report }

const magic = "RTRJ"
const version: u8 = 1

const move_kind: u8 = 1
const checkpoint_kind: u8 = 2
const announce_kind: u8 = 3
const draw_kind: u8 = 4
const cancel_kind: u8 = 5

// ## Writing

// What a recorder has to remember of its journal, to add to it.
pub type Writer {
  checksum: u32,
  pub readonly is_move_unfinished: Bool = false,

  // How far the entries are from totaling the budget. It's 0 once they do.
  pub readonly budget_left: Size,
}

// Returns a journal's start too. That's built around the report, which may be too large to copy.
pub fn Writer.start(take report: List<u8>, budget: Size) -> (Writer, List<u8>) {
  claim result.1 == start_bytes(old report) and result.1.size <= old report.size + 18
  claim result.0 == Writer {
    checksum: crc.crc32c_of(0, old report),
    is_move_unfinished: false,
    budget_left: budget,
  }

  var header = copy magic.bytes
  header.push(version)
  proof moves.varint_is_short(report.size)
  leb128.put(edit header, u64(report.size))

  checksum = crc.crc32c(0, report)
  report.replace_range(0, 0, header)
  report.put_le32(checksum)
  (Writer { checksum, budget_left: budget }, report)
}

pub fn Writer.record(
  edit self,
  input: [u8],
  draws: [u64],
  state: [u8],
  is_checkpoint: Bool,
  edit out: List<u8>,
) {
  claim @has_added(old self, old out, out, :recorded(Turn { input, draws, state }, is_checkpoint))

  move = NewMove { input, draws, fingerprint: moves.fingerprint_of(state) }
  (kind, checkpoint) = if is_checkpoint {
    (checkpoint_kind, state)
  } else {
    (move_kind, state[..0])
  }

  @put_entry(kind, move.encoded_size() + checkpoint.size, edit out, (edit fields) => {
    move.put(edit fields)
    fields.extend(checkpoint)
  })

  @is_move_unfinished = false
}

pub fn Writer.announce(edit self, input: [u8], edit out: List<u8>) {
  claim @has_added(old self, old out, out, :announced(input))

  @put_entry(announce_kind, input.size, edit out, (edit fields) => fields.extend(input))
  @is_move_unfinished = true
}

pub fn Writer.draw(edit self, draw: u64, edit out: List<u8>) fails NoUnfinishedMove {
  claim succeeds == old @is_move_unfinished
  claim if succeeds { @has_added(old self, old out, out, :drew(draw)) }
  claim if fails { self == old self and out == old out }

  if not @is_move_unfinished { fail NoUnfinishedMove {} }

  size = moves.varint_size(draw)
  @put_entry(draw_kind, size, edit out, (edit fields) => leb128.put(edit fields, draw))
}

pub fn Writer.cancel(edit self, edit out: List<u8>) fails NoUnfinishedMove {
  claim succeeds == old @is_move_unfinished
  claim if succeeds { @has_added(old self, old out, out, :canceled) }
  claim if fails { self == old self and out == old out }

  if not @is_move_unfinished { fail NoUnfinishedMove {} }

  @put_entry(cancel_kind, 0, edit out, (edit _) => {})
  @is_move_unfinished = false
}

// Appends an entry whose fields are the `size` bytes that `put_fields` appends.
fn Writer.put_entry(
  edit self,
  kind: u8,
  size: Size,
  edit out: List<u8>,
  put_fields: fn(edit List<u8>),
) {
  entry_at = out.size
  leb128.put(edit out, u64(1 + size))
  contents_at = out.size
  out.push(kind)
  put_fields(edit out)
  @checksum = crc.crc32c(@checksum, out[contents_at..])
  out.put_le32(@checksum)
  @budget_left = max(@budget_left - (out.size - entry_at), 0)
}

// ## Recovering

// What a journal's bytes hold. It borrows them, as a report does.
pub data Recovery { report: Report, ignored_bytes: Size }

pub type BadJournal = not_a_journal | unknown_version(u8) | damaged_start

BadJournal is Shown {
  fn text(self) -> Text {
    match self {
      :not_a_journal => "this isn't a journal"
      :unknown_version(found) => "the journal has version {found}, and only {version} can be read"
      :damaged_start => "the journal's start is damaged or incomplete"
    }
  }
}

// It stops at the first entry that's cut short, damaged, out of its place or from another journal,
// and ignores all from there on.
pub fn Recovery.read(bytes: [u8]) -> Recovery fails BadJournal {
  claim never panics
  claim terminates

  if not bytes.starts_with(magic) { fail :not_a_journal }
  found = bytes.get(magic.size) else fail :damaged_start
  if found != version { fail :unknown_version(found) }

  var last = read_frame(bytes[magic.size + 1..], 0) else fail :damaged_start
  var report = Report.read(last.contents) catch _ { fail :damaged_start }
  while read_frame(last.rest, last.checksum) is some(next) {
    decreases last.rest.size

    if not add_entry(edit report, next.contents) { break }
    last = next
  }

  Recovery { report, ignored_bytes: last.rest.size }
}

// A frame that has been checked, and the bytes after it.
data Frame { contents: [u8], checksum: u32, rest: [u8] }

// `previous` is the checksum of the frame before.
fn read_frame(bytes: [u8], previous: u32) -> Frame? {
  var reader = cursor.new(bytes)
  contents = reader.length_prefixed() catch _ { return none }
  checksum = reader.le32() catch _ { return none }
  if checksum != crc.crc32c(previous, contents) { return none }
  Frame { contents, checksum, rest: reader.rest }
}

// Returns false, and changes nothing, if no recorder could have written this entry here.
fn add_entry(edit report: Report, contents: [u8]) -> Bool {
  from contents

  kind = contents.first() else return false
  fields = contents[1..]
  var reader = cursor.new(fields)
  match kind {
    journals.move_kind => {
      move = moves.read(edit reader) catch _ { return false }
      reader.is_at_end() and report.add_move(move, none)
    }
    journals.checkpoint_kind => {
      move = moves.read(edit reader) catch _ { return false }
      report.add_move(move, reader.rest)
    }
    journals.announce_kind => report.announce(fields)
    journals.draw_kind => {
      draw = reader.varint() catch _ { return false }
      reader.is_at_end() and report.add_draw(draw)
    }
    journals.cancel_kind => fields.is_empty() and report.cancel()
    else => false
  }
}

// ## What the claims say

// One call that the game made. A recorded move says whether a checkpoint was taken with it.
pub spec type Entry = recorded(Turn, Bool) | announced(List<u8>) | drew(u64) | canceled

// The format that's described at the top of this file.
pub spec fn start_bytes(report: [u8]) -> List<u8> { magic.bytes + [version] + frame(0, report) }

pub spec fn frame(previous: u32, contents: [u8]) -> List<u8> {
  leb128.encoding(contents.size) + contents + crc.crc32c_of(previous, contents).le_bytes()
}

pub spec fn Entry.contents(self) -> List<u8> {
  match self {
    :recorded(turn, false) => [move_kind] + turn.bytes()
    :recorded(turn, true) => [checkpoint_kind] + turn.bytes() + turn.state
    :announced(input) => [announce_kind] + input
    :drew(draw) => [draw_kind] + leb128.encoding(Int(draw))
    :canceled => [cancel_kind]
  }
}

pub spec fn Writer.has_added(self, before: Writer, was: [u8], now: [u8], entry: Entry) -> Bool {
  now == was + frame(before.checksum, entry.contents())
    and @checksum == crc.crc32c_of(before.checksum, entry.contents())
    and @is_move_unfinished == (entry is :announced(_) | :drew(_))
    and @budget_left == max(before.budget_left - (now.size - was.size), 0)
}
