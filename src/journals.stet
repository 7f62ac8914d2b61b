// The journal that a game appends to a file as it plays:
//
//   5 bytes  "RTRJ", and the format's version, which is 1
//   frame    a report of the whole retained history (reports.stet), which ends the journal's start
//   frames   one for each entry
//
// A frame is:
//
//   varint, bytes  the size of its contents, and the contents
//   4 bytes        the CRC-32C of the contents of every frame up to this one, lowest byte first
//
// So an entry only checks out in its own place, after its own start. The checksum isn't a report's
// CRC-32, since that's the same for all bytes that end with their own, as every report does.
//
// An entry's contents are a byte for its kind, and then:
//
//   1  a recorded move        the move (moves.stet)
//   2  one with a checkpoint  the move, and the state after it
//   3  an announced move      its input
//   4  a draw                 the number, as a varint
//   5  a canceled move        nothing

import crc
import cursor
import leb128
import ./moves { NewMove, Turn }
import ./reports { Excerpt, NoUnfinishedMove, Report }

const magic = "RTRJ"
const version: u8 = 1

const move_kind: u8 = 1
const checkpoint_kind: u8 = 2
const announce_kind: u8 = 3
const draw_kind: u8 = 4
const cancel_kind: u8 = 5

// ## Writing

// The unfinished move has all the draws that it may announce. It's still unfinished.
pub data TooManyDraws {}

TooManyDraws is Shown {
  fn text(self) -> Text {
    "the unfinished move already has as many draws as the budget has bytes"
  }
}

// What a recorder has to remember of its journal, to add to it.
pub type Writer {
  pub readonly budget: Size,
  checksum: u32,

  // How many more draws the unfinished move may announce. It's none if no move is unfinished.
  draws_left: Size? = none,

  // How far the entries are from totaling the budget. It's 0 once they do.
  pub readonly budget_left: Size,
  pub readonly written: ProofOnly<Journal>,
}

// Returns a journal's start too. That's built around the report, which may be too large to copy.
pub fn Writer.start(
  take report: List<u8>,
  budget: Size,
  excerpt: ProofOnly<Excerpt>,
) -> (Writer, List<u8>) {
  claim result.1 == start_bytes(old report) and result.1.size <= old report.size + 18
  claim result.0.written == Journal { start: excerpt, entries: [] }
  claim result.0.checksum == crc.crc32c_of(0, old report)
  claim result.0.budget == budget and result.0.budget_left == budget
  claim result.0.draws_left is none

  var header = copy magic.bytes
  header.push(version)
  proof moves.varint_is_short(report.size)
  leb128.put(edit header, u64(report.size))

  checksum = crc.crc32c(0, report)
  report.replace_range(0, 0, header)
  report.put_le32(checksum)
  spec written = Journal { start: excerpt, entries: [] }
  (Writer { budget, checksum, budget_left: budget, written: proof_only(written) }, report)
}

pub fn Writer.is_move_unfinished(self) -> Bool { @draws_left is not none }

pub fn Writer.record(
  edit self,
  input: [u8],
  draws: [u64],
  state: [u8],
  is_checkpoint: Bool,
  edit out: List<u8>,
) {
  claim @has_added(old self, old out, out, :recorded(Turn { input, draws, state }, is_checkpoint))

  move = NewMove { input, draws, fingerprint: moves.fingerprint_of(state) }
  (kind, checkpoint) = if is_checkpoint {
    (checkpoint_kind, state)
  } else {
    (move_kind, state[..0])
  }

  @put_entry(kind, move.encoded_size() + checkpoint.size, edit out, (edit fields) => {
    move.put(edit fields)
    fields.extend(checkpoint)
  })

  @draws_left = none
  @written = proof_only(@written.plus(:recorded(Turn { input, draws, state }, is_checkpoint)))
}

pub fn Writer.announce(edit self, input: [u8], edit out: List<u8>) {
  claim @has_added(old self, old out, out, :announced(input))

  @put_entry(announce_kind, input.size, edit out, (edit fields) => fields.extend(input))

  // A draw takes at least a byte, so the recorder could never keep a move with more.
  @draws_left = @budget
  @written = proof_only(@written.plus(:announced(input)))
}

pub fn Writer.draw(edit self, draw: u64, edit out: List<u8>) fails NoUnfinishedMove | TooManyDraws {
  claim (fails NoUnfinishedMove) == (old @draws_left is none)
  claim (fails TooManyDraws) == (old @draws_left == 0)
  claim if succeeds { @has_added(old self, old out, out, :drew(draw)) }
  claim if fails { identical(self, old self) and out == old out }

  left = @draws_left else fail NoUnfinishedMove {}
  if left == 0 { fail TooManyDraws {} }

  size = moves.varint_size(draw)
  @put_entry(draw_kind, size, edit out, (edit fields) => leb128.put(edit fields, draw))
  @draws_left = left - 1
  @written = proof_only(@written.plus(:drew(draw)))
}

pub fn Writer.cancel(edit self, edit out: List<u8>) fails NoUnfinishedMove {
  claim succeeds == (old self).is_move_unfinished()
  claim if succeeds { @has_added(old self, old out, out, :canceled) }
  claim if fails { identical(self, old self) and out == old out }

  if not @is_move_unfinished() { fail NoUnfinishedMove {} }

  @put_entry(cancel_kind, 0, edit out, (edit _) => {})
  @draws_left = none
  @written = proof_only(@written.plus(:canceled))
}

// Appends an entry whose fields are the `size` bytes that `put_fields` appends.
fn Writer.put_entry(
  edit self,
  kind: u8,
  size: Size,
  edit out: List<u8>,
  put_fields: fn(edit List<u8>),
) {
  entry_at = out.size
  leb128.put(edit out, u64(1 + size))
  contents_at = out.size
  out.push(kind)
  put_fields(edit out)
  @checksum = crc.crc32c(@checksum, out[contents_at..])
  out.put_le32(@checksum)
  @budget_left = max(@budget_left - (out.size - entry_at), 0)
}

// ## Recovering

// What a journal's bytes hold. It borrows them, as a report does.
pub data Recovery { report: Report, ignored_bytes: Size }

pub type BadJournal = not_a_journal | unknown_version(u8) | damaged_start

BadJournal is Shown {
  fn text(self) -> Text {
    match self {
      :not_a_journal => "this isn't a journal"
      :unknown_version(found) => "the journal has version {found}, and only {version} can be read"
      :damaged_start => "the journal's start is damaged or incomplete"
    }
  }
}

// It stops at the first entry that's cut short, damaged, out of its place or from another journal,
// and ignores all from there on.
pub fn Recovery.read(bytes: [u8]) -> Recovery fails BadJournal {
  claim never panics
  claim terminates

  // If the bytes begin with a journal that a recorder wrote, and what follows that doesn't check
  // out as its next frame, just that journal is recovered.
  claim every journal: Journal {
    if journal.is_the_good_part_of(bytes) {
      succeeds
        and journal.account().is_given_by(result.report)
        and result.ignored_bytes == bytes.size - journal.account().bytes.size
    }
  }

  // Nothing is accepted unless it has this format's header, and a whole start that checks out.
  claim if succeeds { has_a_start(bytes) }

  prove every journal: Journal {
    if journal.is_the_good_part_of(bytes) {
      journal.first(0).account().is_valid
        and journal.start.is_valid()
        and journal.first(0).account().bytes == start_bytes(journal.start.bytes())
        and bytes.starts_with(start_bytes(journal.start.bytes()))
    }
  } by {
    only_grows(journal, 0)
  }

  if not bytes.starts_with(magic) { fail :not_a_journal }
  found = bytes.get(magic.size) else fail :damaged_start
  if found != version { fail :unknown_version(found) }

  var last = read_frame(bytes[magic.size + 1..], 0) else fail :damaged_start
  var report = Report.read(last.contents) catch _ { fail :damaged_start }
  spec var done = 0
  loop {
    invariant done >= 0
    invariant every journal: Journal {
      if journal.is_the_good_part_of(bytes) {
        account = journal.first(done).account()
        done <= journal.entries.size
          and account.is_given_by(report)
          and last.checksum == account.checksum
          and bytes == account.bytes + last.rest
      }
    }

    decreases last.rest.size

    prove every journal: Journal {
      if journal.is_the_good_part_of(bytes) and done < journal.entries.size {
        (account, entry) = (journal.first(done).account(), journal.entries[done])
        journal.first(done + 1).account() == account.after(entry)
          and account.after(entry).is_valid
          and last.rest.starts_with(frame(last.checksum, entry.contents()))
      }
    } by {
      one_more_entry(journal, done)
      only_grows(journal, done + 1)
    }

    prove every journal: Journal {
      if journal.is_the_good_part_of(bytes) and done == journal.entries.size {
        journal.first(done) == journal and not starts_with_a_frame(last.rest, last.checksum)
      }
    }

    next = read_frame(last.rest, last.checksum) else break
    if not add_entry(edit report, next.contents) { break }
    last = next
    spec done += 1
  }

  Recovery { report, ignored_bytes: last.rest.size }
}

// A frame that has been checked, and the bytes after it.
data Frame { contents: [u8], checksum: u32, rest: [u8] }

// `previous` is the checksum of the frame before.
fn read_frame(bytes: [u8], previous: u32) -> Frame? {
  claim (result is not none) == starts_with_a_frame(bytes, previous)
  claim if result is some(found) { found.rest.size < bytes.size }
  claim every contents: List<u8> {
    if bytes.starts_with(frame(previous, contents)) {
      result is some(found)
        and found.contents == contents
        and found.checksum == crc.crc32c_of(previous, contents)
        and bytes == frame(previous, contents) + found.rest
    }
  }

  var reader = cursor.new(bytes)
  contents = reader.length_prefixed() catch _ { return none }
  checksum = reader.le32() catch _ { return none }
  if checksum != crc.crc32c(previous, contents) { return none }
  Frame { contents, checksum, rest: reader.rest }
}

// Returns false, and changes nothing, if no recorder could have written this entry here.
fn add_entry(edit report: Report, contents: [u8]) -> Bool {
  from contents
  claim every account: Account {
    every entry: Entry {
      if account.is_given_by(old report)
          and account.after(entry).is_valid
          and contents == entry.contents() {
        result and account.after(entry).is_given_by(report)
      }
    }
  }

  kind = contents.first() else return false
  fields = contents[1..]
  var reader = cursor.new(fields)
  match kind {
    journals.move_kind => {
      move = moves.read(edit reader) catch _ { return false }
      reader.is_at_end() and report.add_move(move, none)
    }
    journals.checkpoint_kind => {
      move = moves.read(edit reader) catch _ { return false }
      report.add_move(move, reader.rest)
    }
    journals.announce_kind => {
      report.announce(fields)
      true
    }
    journals.draw_kind => {
      draw = reader.varint() catch _ { return false }
      reader.is_at_end() and report.add_draw(draw)
    }
    journals.cancel_kind => fields.is_empty() and report.cancel()
    else => false
  }
}

// ## What the claims say

// One call that the game made. A recorded move says whether a checkpoint was taken with it.
pub spec type Entry = recorded(Turn, Bool) | announced(List<u8>) | drew(u64) | canceled

// All that a journal has been given.
pub spec data Journal { start: Excerpt, entries: List<Entry> }

// A journal's bytes, and what they say. It's valid if a recorder could have written them.
pub spec data Account {
  is_valid: Bool,
  bytes: List<u8>,
  checksum: u32,
  excerpt: Excerpt,
  unfinished: Announced?,
}

pub spec data Announced { input: List<u8>, draws: List<u64> }

// The journal as it was when it had this many entries.
pub spec fn Journal.first(self, count: Int) -> Journal {
  Journal { start: @start, entries: @entries[..count.clamp(0, @entries.size)] }
}

pub spec fn Journal.plus(self, entry: Entry) -> Journal {
  claim result.account() == @account().after(entry) by {
    prove Journal { start: @start, entries: @entries + [entry] }.first(@entries.size) == self
  }

  Journal { start: @start, entries: @entries + [entry] }
}

// The bytes of all its entries.
pub spec fn Journal.entries_size(self) -> Int {
  @account().bytes.size - Journal { start: @start, entries: [] }.account().bytes.size
}

pub spec fn Journal.account(self) -> Account {
  decreases @entries.size
  claim if result.is_valid { result.excerpt.played.size == result.excerpt.last_move + 1 }

  if @entries.last() is some(entry) { return @first(@entries.size - 1).account().after(entry) }

  report = if @start.is_valid() { @start.bytes() } else { [] }
  Account {
    is_valid: @start.is_valid() and @start.played.size == @start.last_move + 1,
    bytes: start_bytes(report),
    checksum: crc.crc32c_of(0, report),
    excerpt: @start,
    unfinished: none,
  }
}

pub spec fn Account.after(self, entry: Entry) -> Account {
  Account {
    is_valid: @is_valid and match entry {
      :recorded(_, _) => @excerpt.last_move < Size.largest()
      :announced(_) => true
      :drew(_) | :canceled => @unfinished is not none
    },
    bytes: @bytes + frame(@checksum, entry.contents()),
    checksum: crc.crc32c_of(@checksum, entry.contents()),
    excerpt: if entry is :recorded(turn, is_checkpoint) {
      @excerpt.followed_by(turn, is_checkpoint)
    } else {
      @excerpt
    },
    unfinished: match entry {
      :announced(input) => Announced { input, draws: [] }
      :drew(draw) => if @unfinished is some(move) {
        Announced { ..move, draws: move.draws + [draw] }
      } else {
        none
      }
      :recorded(_, _) | :canceled => none
    },
  }
}

// Whether the report has just these checkpoints and moves, and this unfinished move.
pub spec fn Account.is_given_by(self, report: Report) -> Bool {
  report.holds(@excerpt)
    and @excerpt.played.size == @excerpt.last_move + 1
    and if @unfinished is some(move) {
      report.unfinished is some(found) and found.input == move.input and found.draws == move.draws
    } else {
      report.unfinished is none
    }
}

pub spec fn Journal.is_the_good_part_of(self, bytes: [u8]) -> Bool {
  account = @account()
  account.is_valid
    and account.bytes.is_prefix_of(bytes)
    and not starts_with_a_frame(bytes[account.bytes.size..], account.checksum)
}

// The format that's described at the top of this file.
pub spec fn start_bytes(report: [u8]) -> List<u8> { magic.bytes + [version] + frame(0, report) }

pub spec fn frame(previous: u32, contents: [u8]) -> List<u8> {
  leb128.encoding(contents.size) + contents + crc.crc32c_of(previous, contents).le_bytes()
}

pub spec fn Entry.contents(self) -> List<u8> {
  match self {
    :recorded(turn, false) => [move_kind] + turn.bytes()
    :recorded(turn, true) => [checkpoint_kind] + turn.bytes() + turn.state
    :announced(input) => [announce_kind] + input
    :drew(draw) => [draw_kind] + leb128.encoding(Int(draw))
    :canceled => [cancel_kind]
  }
}

// Whether what it remembers is true of the journal that it has written.
pub spec fn Writer.remembers_truly(self) -> Bool {
  account = @written.account()
  account.is_valid
    and @checksum == account.checksum
    and @budget_left == max(@budget - @written.entries_size(), 0)
    and if account.unfinished is some(move) {
      @draws_left is some(left) and move.draws.size + left == @budget
    } else {
      @draws_left is none
    }
}

pub spec fn Writer.has_added(self, before: Writer, was: [u8], now: [u8], entry: Entry) -> Bool {
  now == was + frame(before.checksum, entry.contents())
    and @written == before.written.plus(entry)
    and @checksum == crc.crc32c_of(before.checksum, entry.contents())
    and @budget == before.budget
    and @budget_left == max(before.budget_left - (now.size - was.size), 0)
    and match entry {
      :announced(_) => @draws_left == @budget
      :drew(_) => before.draws_left is some(left) and @draws_left == left - 1
      :recorded(_, _) | :canceled => @draws_left is none
    }
}

pub spec fn has_a_start(bytes: [u8]) -> Bool {
  bytes.starts_with(['R', 'T', 'R', 'J', 1]) and starts_with_a_frame(bytes[5..], 0)
}

// Whether the bytes begin with a whole frame, whose checksum follows from `previous`.
pub spec fn starts_with_a_frame(bytes: [u8], previous: u32) -> Bool {
  start = leb128.end(bytes, 0)
  end = start + Int(leb128.first(bytes))
  start > 0
    and end + 4 <= bytes.size
    and bytes.load_le32(end) == crc.crc32c_of(previous, bytes[start..end])
}

pub proof fn one_more_entry(journal: Journal, count: Int) {
  require 0 <= count < journal.entries.size
  claim journal.first(count + 1).account()
    == journal.first(count).account().after(journal.entries[count])

  prove journal.first(count + 1).first(count) == journal.first(count)
}

// Later entries change nothing of what a journal had.
pub proof fn only_grows(journal: Journal, count: Int) {
  spec (earlier, now) = (journal.first(count).account(), journal.account())

  require 0 <= count <= journal.entries.size, journal.account().is_valid
  decreases journal.entries.size - count

  claim earlier.is_valid and earlier.bytes.is_prefix_of(now.bytes)
  claim earlier.excerpt.played.is_prefix_of(now.excerpt.played)

  if count < journal.entries.size {
    one_more_entry(journal, count)
    only_grows(journal, count + 1)
  }
}

// Whatever its checksum, a frame that's cut short is never taken for a whole one.
pub proof fn a_cut_frame_is_no_frame(previous: u32, contents: [u8], cut: [u8]) {
  spec whole = frame(previous, contents)

  require cut.is_prefix_of(whole), cut.size < whole.size <= Size.largest()

  claim not starts_with_a_frame(cut, previous)

  if leb128.end(cut, 0) > 0 { ends_alike(cut, whole, 0) }
}

proof fn ends_alike(cut: [u8], whole: [u8], at: Int) {
  require cut.is_prefix_of(whole), leb128.end(cut, at) > 0
  decreases max(0, 10 - at)
  claim leb128.end(whole, at) == leb128.end(cut, at)

  if cut[at] >= 128 { ends_alike(cut, whole, at + 1) }
}

// If a journal is cut inside an entry, its good part is all that came before that entry.
pub proof fn a_cut_keeps_whole_entries(journal: Journal, count: Int, size: Int) {
  spec (whole, earlier) = (journal.account(), journal.first(count).account())

  require whole.is_valid, whole.bytes.size <= Size.largest(), 0 <= count <= journal.entries.size
  require earlier.bytes.size <= size <= whole.bytes.size
  require count == journal.entries.size or size < journal.first(count + 1).account().bytes.size

  claim journal.first(count).is_the_good_part_of(whole.bytes[..size])

  if count < journal.entries.size {
    one_more_entry(journal, count)
    only_grows(journal, count + 1)
    a_cut_frame_is_no_frame(
      earlier.checksum,
      journal.entries[count].contents(),
      whole.bytes[..size][earlier.bytes.size..],
    )
  }
}

pub proof fn a_cut_start_is_no_start(journal: Journal, size: Int) {
  spec whole = journal.account()

  require whole.is_valid, whole.bytes.size <= Size.largest()
  require 0 <= size < journal.first(0).account().bytes.size

  claim size < whole.bytes.size and not has_a_start(whole.bytes[..size])

  only_grows(journal, 0)
  if size >= 5 {
    a_cut_frame_is_no_frame(0, journal.start.bytes(), whole.bytes[..size][5..])
  }
}
