// The retained play: a log of moves and a list of checkpoints, which share one pool of chunks.
//
//   checkpoints   oldest ──────────▶ ▪ ─────▶ ▪ ──▶ newest
//                   │                │        │       │
//   log             ▼────────────────▼────────▼───────▼────▶ log_end
//
// The log is a single chain, which grows at its end and is only ever cut at a checkpoint. Each
// checkpoint is a chain of its own, which holds a header and then the state, and whose last link
// leads to the next checkpoint. So there's no index outside the pool to run out or to grow.

import leb128
import ./chunks { Chunk, Place, Pool }
import ./moves { NewMove }
import ./reports
import ./thinning { ReplayPercent }

// A checkpoint's header. `log` is where the move after it starts.
data Checkpoint { move: Size, state_size: Size, log: Place, first: Chunk, last: Chunk }

const header_size = 36

pub type History {
  pool: Pool,
  replay_percent: ReplayPercent,
  oldest: Checkpoint,
  newest: Checkpoint,
  log_end: Place,
  pub readonly last_move: Size,
}

// The chunks that a checkpoint of a state of this size takes.
pub fn checkpoint_chunks(state_size: Size) -> Size { chunks.needed_for(header_size + state_size) }

// The fewest chunks that hold a history: one checkpoint, and an empty log.
pub fn chunks_to_start(state_size: Size) -> Size { checkpoint_chunks(state_size) + 1 }

pub fn History.new(capacity: u32, replay_percent: ReplayPercent, state: [u8]) -> History {
  require chunks_to_start(state.size) <= capacity

  var pool = Pool.new(capacity)
  log_end = pool.start_chain()
  only = write_checkpoint(edit pool, 0, log_end, state)
  History { pool, replay_percent, oldest: only, newest: only, log_end, last_move: 0 }
}

// Forgets everything, and begins again with the state after this move.
pub fn History.restart(edit self, move: Size, state: [u8]) {
  require chunks_to_start(state.size) <= @capacity()

  while @oldest != @newest { @drop_oldest_stretch() }
  @newest.release(edit @pool)
  @pool.release_front(@newest.log, @log_end)

  @newest = write_checkpoint(edit @pool, move, @log_end, state)
  @oldest = @newest
  @last_move = move
}

pub fn History.capacity(self) -> Size { @pool.capacity() }
pub fn History.first_move(self) -> Size { @oldest.move }
pub fn History.newest_checkpoint(self) -> Size { @newest.move }

// The chunks that couldn't be given up if this move were added: those of the newest checkpoint, and
// of the log from there on.
pub fn History.pinned_with(self, move_size: Size) -> Size {
  log_chunks = @newest.log.chunks_until(@log_end) + 1 + @log_end.growth(move_size)
  checkpoint_chunks(@newest.state_size) + log_chunks
}

pub fn History.add_move(edit self, move: NewMove) {
  require @pinned_with(move.encoded_size()) <= @capacity()

  @make_room(@log_end.growth(move.encoded_size()))
  move.write(edit @pool, edit @log_end)
  @last_move += 1
}

pub fn History.can_add_checkpoint(self, state_size: Size) -> Bool {
  @pinned_with(0) + checkpoint_chunks(state_size) <= @capacity()
}

// Adds the state after the last move. The checkpoint before it stays pinned until it's complete.
pub fn History.add_checkpoint(edit self, state: [u8]) {
  require @newest_checkpoint() < @last_move, @can_add_checkpoint(state.size)

  @make_room(checkpoint_chunks(state.size))
  added = write_checkpoint(edit @pool, @last_move, @log_end, state)
  @pool.link(@newest.last, added.first)
  @newest = added
}

// Returns a report that starts at the latest checkpoint that isn't after `since`, or else at the
// oldest.
pub fn History.report(self, since: Int) -> List<u8> {
  var start = @oldest
  while @after(start) is some(next) and next.move <= since { start = next }

  reports.framed(start.move, (edit out) => {
    var remaining: Checkpoint? = start
    while remaining is some(checkpoint) {
      @put_stretch(checkpoint, edit out)
      remaining = @after(checkpoint)
    }
  })
}

fn History.put_stretch(self, start: Checkpoint, edit out: List<u8>) {
  leb128.put(edit out, u64(start.state_size))
  @pool.copy_to(start.first, header_size, start.state_size, edit out)

  end = @after(start)?.log else @log_end
  moves_size = end.offset - start.log.offset
  leb128.put(edit out, u64(moves_size))
  @pool.copy_to(start.log.chunk, start.log.offset, moves_size, edit out)
}

// Thinning comes first, since it loses no play.
fn History.make_room(edit self, needed: Size) {
  claim before Checkpoint.release(released, _) { released.first != old @newest.first }
  claim @newest == old @newest

  while @pool.free < needed {
    if not @thin_one() { @drop_oldest_stretch() }
  }
}

// Removes the oldest checkpoint that may be thinned, and returns whether there was one. It has to
// have a neighbor on each side, so it's never the oldest or the newest.
//
// The search is short however many checkpoints there are. It only passes those whose gaps are wide
// for their age, so their number grows with the logarithm of the history's length.
fn History.thin_one(edit self) -> Bool {
  var before = @oldest
  var middle = @after(before) else return false
  while @after(middle) is some(next) {
    if thinning.may_thin(before.move, next.move, @last_move, @replay_percent) {
      @pool.link(before.last, next.first)
      middle.release(edit @pool)
      return true
    }

    (before, middle) = (middle, next)
  }

  false
}

// Drops the oldest checkpoint together with the moves that only it could replay.
fn History.drop_oldest_stretch(edit self) {
  second = @after(@oldest) else panic("what's added has to fit beside the pinned chunks")
  @pool.release_front(@oldest.log, second.log)
  @oldest.release(edit @pool)
  @oldest = second
}

fn History.after(self, checkpoint: Checkpoint) -> Checkpoint? {
  if checkpoint.first == @newest.first { return none }
  read_header(@pool, @pool.after(checkpoint.last))
}

fn Checkpoint.release(self, edit pool: Pool) {
  pool.release(@first, @last, checkpoint_chunks(@state_size))
}

fn write_checkpoint(edit pool: Pool, move: Size, log: Place, state: [u8]) -> Checkpoint {
  var end = pool.start_chain()
  first = end.chunk
  pool.extend(edit end, [u8(0); header_size])
  pool.extend(edit end, state)

  // The header is filled in afterward, since it names the chain's last chunk.
  var header = [u8(0); header_size]
  header.store_le64(0, u64(move))
  header.store_le64(8, u64(state.size))
  header.store_le64(16, u64(log.offset))
  header.store_le32(24, log.chunk)
  header.store_le32(28, log.previous)
  header.store_le32(32, end.chunk)
  pool.overwrite(first, header)
  Checkpoint { move, state_size: state.size, log, first, last: end.chunk }
}

fn read_header(pool: Pool, first: Chunk) -> Checkpoint {
  header = pool.contents(first)
  Checkpoint {
    move: Size(header.load_le64(0)),
    state_size: Size(header.load_le64(8)),
    log: Place {
      offset: Size(header.load_le64(16)),
      chunk: header.load_le32(24),
      previous: header.load_le32(28),
    },
    first,
    last: header.load_le32(32),
  }
}
