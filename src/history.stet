// The retained play: a log of moves and a list of checkpoints, which share one pool of chunks.
//
//   checkpoints   oldest ──────────▶ ▪ ─────▶ ▪ ──▶ newest
//                   │                │        │       │
//   log             ▼────────────────▼────────▼───────▼────▶ log_end
//
// The log is a single chain, which grows at its end and is only ever cut at a checkpoint. Each
// checkpoint is a chain of its own (checkpoints.stet), whose last link leads to the next
// checkpoint. So there's no index outside the pool to run out or to grow.
//
// A checkpoint and the moves up to the next one are a *stretch*.

import ./checkpoints { Header, header_size }
import ./chunks { Chain, Place, Pool }
import ./moves { NewMove, Turn }
import ./thinning { ReplayPercent }

// A checkpoint that's still kept, and its position among the pool's chains. The log's is 0.
spec data Kept { header: Header, chain: Int }

pub type History {
  pool: Pool,
  pub readonly replay_percent: ReplayPercent,
  pub readonly oldest: Header,
  pub readonly newest: Header,
  log_end: Place,
  pub readonly last_move: Size,

  // Every move up to the last, starting with move 0.
  pub readonly played: ProofOnly<List<Turn>>,
  kept: ProofOnly<List<Kept>>,

  // The most moves that have passed between taking one checkpoint and taking the next.
  pub readonly longest_wait: ProofOnly<Size>,
}
  // The history begins with a checkpoint, and its checkpoints are in order.
  claim @kept.size > 0 and @kept[0].header == @oldest and @kept[@kept.size - 1].header == @newest
  claim are_in_order(@kept) and @newest.move <= @last_move and @played.size == @last_move + 1

  // Each checkpoint is complete, and leads to the next.
  claim every kept in @kept { kept.is_stored(@pool.chains, @played) }
  claim are_linked(@kept, @pool.chains)

  // The log has every move after each checkpoint.
  claim @pool.chains.size > 0 and @pool.chains[0].ends_at(@log_end)
  claim every kept in @kept { kept.header.is_followed_in(@pool.chains[0], @played) }

  // Thinning only widens a gap if that leaves it short for its age.
  claim have_short_gaps(@kept, @last_move, @longest_wait, @replay_percent)

  // Every chunk that they don't need is free.
  claim @pool.chains[0].freed == @oldest.log.offset / chunks.chunk_size
  claim @pool.free + @pool.chains[0].held() + @kept.sum(kept => kept.chunks()) == @pool.capacity()

// The fewest chunks that hold a history: one checkpoint, and an empty log.
pub fn chunks_to_start(state_size: Size) -> Size { checkpoints.chunks_for(state_size) + 1 }

pub fn History.new(capacity: u32, replay_percent: ReplayPercent, state: [u8]) -> History {
  require chunks_to_start(state.size) <= capacity
  claim result.played == [Turn { input: [], draws: [], state }]
  claim result.capacity() == capacity and result.last_move == 0 and result.bytes_logged() == 0
  claim result.pinned_with(0) == chunks_to_start(state.size)
  claim result.replay_percent == replay_percent and result.longest_wait == 0

  var pool = Pool.new(capacity)
  log_end = pool.start_chain()
  only = checkpoints.write(edit pool, 0, log_end, state)
  History {
    pool,
    replay_percent,
    oldest: only,
    newest: only,
    log_end,
    last_move: 0,
    played: proof_only([Turn { input: [], draws: [], state }]),
    kept: proof_only([Kept { header: only, chain: 1 }]),
    longest_wait: proof_only(0),
  }
}

// Forgets everything, and begins again with the state after this move.
pub fn History.restart(edit self, move: Size, state: [u8], played: ProofOnly<List<Turn>>) {
  require chunks_to_start(state.size) <= @capacity()
  proved require played.size == move + 1 and played[move].state == state
  claim never panics
  claim terminates
  claim @played == played and @last_move == move and @first_move() == move
  claim @has_same_limits(old self) and @log_end == old @log_end

  while @oldest != @newest {
    invariant @has_same_end(old self)
    decreases @last_move - @first_move()

    @drop_oldest_stretch()
  }

  prove @kept.size == 1
  prove @pool.chain_of(@newest.first) == @kept[0].chain
  @newest.release(edit @pool)
  prove @pool.chain_of(@newest.log.chunk) == 0
  @pool.release_front(@newest.log, @log_end)

  @newest = checkpoints.write(edit @pool, move, @log_end, state)
  @oldest = @newest
  @last_move = move
  @played = played
  @kept = proof_only([Kept { header: @newest, chain: @pool.chains.size - 1 }])
}

pub fn History.capacity(self) -> Size { @pool.capacity() }
pub fn History.first_move(self) -> Size { @oldest.move }
pub fn History.newest_checkpoint(self) -> Size { @newest.move }

// This counts the moves that have been dropped too.
pub fn History.bytes_logged(self) -> Size { @log_end.offset }

// The chunks that couldn't be given up if this move were added: those of the newest checkpoint, and
// of the log from there on.
pub fn History.pinned_with(self, move_size: Size) -> Size {
  log_chunks = @newest.log.chunks_until(@log_end) + 1 + @log_end.growth(move_size)
  checkpoints.chunks_for(@newest.state_size) + log_chunks
}

// ## Adding play

pub fn History.add_move(edit self, move: NewMove, turn: ProofOnly<Turn>) {
  spec needed = (old @log_end.offset % chunks.chunk_size + turn.bytes().size) / chunks.chunk_size

  require @pinned_with(move.encoded_size()) <= @capacity()
  proved require move.bytes() == turn.bytes()
  proved require @last_move < Size.largest()
    and @bytes_logged() + turn.bytes().size <= Size.largest()
  claim never panics
  claim terminates
  claim @played == old @played + [turn] and @last_move == old @last_move + 1
  claim @newest == old @newest and @has_same_limits(old self) and @longest_wait == old @longest_wait
  claim @log_end.offset == old @log_end.offset + turn.bytes().size

  // Nothing is given up while there's room, and no play is dropped while a checkpoint could go.
  claim if old @pool.free >= needed { @kept == old @kept }
  claim before History.thin_one(now) { now.pool.free < needed }
  claim before History.drop_oldest_stretch(now) { now.pool.free < needed and not now.can_thin() }

  @make_room(@log_end.growth(move.encoded_size()))
  prove @pool.chain_of(@log_end.chunk) == 0
  move.write(edit @pool, edit @log_end)
  @last_move += 1
  prove every kept in @kept {
    moves.turns_bytes((@played + [turn])[kept.header.move + 1..])
      == moves.turns_bytes(@played[kept.header.move + 1..]) + turn.bytes()
  } by {
    moves.one_more_turn(@played, kept.header.move + 1, turn)
  }

  @played = proof_only(@played + [turn])
}

pub fn History.can_add_checkpoint(self, state_size: Size) -> Bool {
  @pinned_with(0) + checkpoints.chunks_for(state_size) <= @capacity()
}

// Adds the state after the last move. The checkpoint before it stays pinned until it's complete.
pub fn History.add_checkpoint(edit self, state: [u8]) {
  spec needed = (header_size + state.size) / chunks.chunk_size + 1

  require @newest_checkpoint() < @last_move, @can_add_checkpoint(state.size)
  proved require @played[@last_move].state == state
  claim never panics
  claim terminates
  claim @played == old @played and @last_move == old @last_move and @log_end == old @log_end
  claim @newest_checkpoint() == @last_move and @has_same_limits(old self)
  claim @kept_moves().has((old self).newest_checkpoint())
  claim @longest_wait == max(old @longest_wait, @last_move - (old self).newest_checkpoint())
  claim @pinned_with(0) == chunks_to_start(state.size)

  // Room is made as sparingly as it is for a move.
  claim if old @pool.free >= needed { (old @kept).is_prefix_of(@kept) }
  claim before History.thin_one(now) { now.pool.free < needed }
  claim before History.drop_oldest_stretch(now) { now.pool.free < needed and not now.can_thin() }

  @make_room(checkpoints.chunks_for(state.size))
  added = checkpoints.write(edit @pool, @last_move, @log_end, state)
  prove @pool.chain_of(@newest.last) == @kept[@kept.size - 1].chain
  @pool.link(@newest.last, added.first)

  // The new checkpoint has no moves after it yet, and the one before it is still kept.
  prove added.is_followed_in(@pool.chains[0], @played)
  prove @kept[@kept.size - 1].header.move == (old self).newest_checkpoint()

  @longest_wait = proof_only(max(@longest_wait, Size(@last_move - @newest.move)))
  @newest = added
  @kept = proof_only(@kept + [Kept { header: added, chain: @pool.chains.size - 1 }])
}

// ## Reading it back

// Returns the checkpoint that a report since this move starts at: the latest before it, or else the
// oldest. One at `since` won't do, since it has the state after that move and not its input.
pub fn History.starting_checkpoint(self, since: Int) -> Header {
  claim never allocates
  claim never panics
  claim terminates
  claim result == @start_for(since)

  spec var at = 0
  var start = @oldest
  while @after(start) is some(next) and next.move < since {
    invariant 0 <= at < @kept.size and start == @kept[at].header and (at == 0 or start.move < since)
    decreases @last_move - start.move

    start = next
    spec at += 1
  }

  start
}

// Returns the next checkpoint, or none after the newest.
pub fn History.after(self, checkpoint: Header) -> Header? {
  proved require @is_kept(checkpoint)
  claim never panics
  claim every at, kept in @kept {
    if kept.header == checkpoint { result == @kept.get(at + 1)?.header }
  }

  if checkpoint.first == @newest.first { return none }

  spec at = @index_of(checkpoint)
  prove at + 1 < @kept.size and @pool.after(checkpoint.last) == @kept[at + 1].header.first
  prove @pool.chain_of(@kept[at + 1].header.first) == @kept[at + 1].chain
  prove @kept[at + 1].header.is_encoded_as(@pool.chains[@kept[at + 1].chain].bytes[..header_size])
  checkpoints.read_header(@pool, @pool.after(checkpoint.last))
}

// The size of the moves between a checkpoint and the one after it, or the end of the log.
pub fn History.moves_size(self, checkpoint: Header, next: Header?) -> Size {
  proved require @is_kept(checkpoint) and next == @next_of(checkpoint)
  claim never panics
  claim result == moves.turns_bytes(@turns_after(checkpoint)).size

  proof log_of_stretch(self, checkpoint)
  (next?.log else @log_end).offset - checkpoint.log.offset
}

pub fn History.put_state(self, checkpoint: Header, edit out: List<u8>) {
  proved require @is_kept(checkpoint)
  claim never panics
  claim terminates
  claim out == old out + @played[checkpoint.move].state

  prove @pool.chain_of(checkpoint.first) == @kept[@index_of(checkpoint)].chain
  @pool.copy_to(checkpoint.first, header_size, checkpoint.state_size, edit out)
}

// Appends the moves up to the next checkpoint. `size` is their `moves_size`.
pub fn History.put_moves(self, checkpoint: Header, size: Size, edit out: List<u8>) {
  proved require @is_kept(checkpoint) and size == moves.turns_bytes(@turns_after(checkpoint)).size
  claim never panics
  claim terminates
  claim out == old out + moves.turns_bytes(@turns_after(checkpoint))

  proof log_of_stretch(self, checkpoint)
  prove @pool.chain_of(checkpoint.log.chunk) == 0
  @pool.copy_to(checkpoint.log.chunk, checkpoint.log.offset, size, edit out)
}

// ## Making room

// Thinning comes first, since it loses no play.
fn History.make_room(edit self, needed: Size) {
  proved require @pinned_with(0) + needed <= @capacity()
  claim before Header.release(released, _) { released.first != old @newest.first }
  claim @newest == old @newest
  claim never panics
  claim terminates
  claim @pool.free >= needed and @has_same_end(old self)
  claim if old @pool.free >= needed { identical(self, old self) }

  while @pool.free < needed {
    decreases needed - @pool.free

    if not @thin_one() { @drop_oldest_stretch() }
  }
}

// Removes the oldest checkpoint that may be thinned, and returns whether there was one. It has to
// have a neighbor on each side, so it's never the oldest or the newest.
//
// The search is short however many checkpoints there are. It only passes those whose gaps are wide
// for their age, so their number grows with the logarithm of the history's length.
fn History.thin_one(edit self) -> Bool {
  claim before Header.release(released, _) { released.first != old @newest.first }
  claim never panics
  claim terminates
  claim @has_same_end(old self)
  claim if result { @pool.free > old @pool.free } else { identical(self, old self) }
  claim result == (old self).can_thin()
  claim if result { @oldest == old @oldest and @kept.size == old @kept.size - 1 }

  spec var at = 1
  var before = @oldest
  var middle = @after(before) else return false
  while @after(middle) is some(next) {
    invariant 1 <= at < @kept.size and before == @kept[at - 1].header and middle == @kept[at].header
    invariant every passed in 1..at { not @can_thin_at(passed) }
    decreases @last_move - middle.move

    if thinning.may_thin(before.move, next.move, @last_move, @replay_percent) {
      prove @pool.chain_of(before.last) == @kept[at - 1].chain
      @pool.link(before.last, next.first)
      prove @pool.chain_of(middle.first) == @kept[at].chain
      middle.release(edit @pool)

      // The other checkpoints are as they were, but for the link that now skips this one.
      prove every index, kept in @kept { index == at or kept.is_stored(@pool.chains, @played) }
      prove are_linked(@kept.without(at), @pool.chains)
      prove are_in_order(@kept.without(at))
      prove every kept in @kept { kept.header.is_followed_in(@pool.chains[0], @played) }
      prove have_short_gaps(@kept.without(at), @last_move, @longest_wait, @replay_percent)

      @kept = proof_only(@kept.without(at))
      return true
    }

    (before, middle) = (middle, next)
    spec at += 1
  }

  false
}

// Drops the oldest checkpoint together with the moves that only it could replay.
fn History.drop_oldest_stretch(edit self) {
  proved require @kept.size > 1
  claim before Header.release(released, _) { released.first != old @newest.first }
  claim never panics
  claim @has_same_end(old self) and @kept == (old @kept)[1..] and @pool.free > old @pool.free

  second = @after(@oldest) else panic("what's added has to fit beside the pinned chunks")
  prove second == @kept[1].header and @pool.chain_of(@oldest.log.chunk) == 0
  @pool.release_front(@oldest.log, second.log)
  prove @pool.chain_of(@oldest.first) == @kept[0].chain
  @oldest.release(edit @pool)
  @oldest = second
  @kept = proof_only(@kept[1..])
}

// ## What the claims say

// The moves whose checkpoints are kept.
pub spec fn History.kept_moves(self) -> List<Int> {
  claim result.size == @kept.size and result[result.size - 1] == @newest_checkpoint()

  @kept.map(kept => Int(kept.header.move))
}

// The size of the newest checkpoint's state, and of the moves since.
pub spec fn History.pinned_bytes(self) -> Int {
  claim result == @newest.state_size + @log_end.offset - @newest.log.offset

  @played[@newest.move].state.size + moves.turns_bytes(@played[@newest.move + 1..]).size
}

// The checkpoint that a report since this move starts at.
pub spec fn History.start_for(self, since: Int) -> Header {
  claim @is_kept(result)

  @kept[@kept.find_last_where(kept => kept.header.move < since) else 0].header
}

// The moves of the checkpoints from this one on.
pub spec fn History.kept_moves_from(self, start: Header) -> List<Int> {
  require @is_kept(start)

  @kept_moves()[@index_of(start)..]
}

// The bytes of the pool that the checkpoints and moves from this checkpoint on take up.
pub spec fn History.bytes_from(self, start: Header) -> Int {
  require @is_kept(start)

  @kept[@index_of(start)..].sum(kept => kept.chunks()) * chunks.chunk_size
    + @log_end.offset
    - start.log.offset
}

pub spec fn History.is_kept(self, checkpoint: Header) -> Bool {
  any kept in @kept { kept.header == checkpoint }
}

spec fn History.index_of(self, checkpoint: Header) -> Int {
  @kept.find_where(kept => kept.header == checkpoint) else 0
}

// The checkpoint after this one.
pub spec fn History.next_of(self, checkpoint: Header) -> Header? {
  @kept.get(@index_of(checkpoint) + 1)?.header
}

// The moves from this checkpoint up to the next, or to the last move.
pub spec fn History.turns_after(self, checkpoint: Header) -> List<Turn> {
  require @is_kept(checkpoint)

  @played[checkpoint.move + 1..(@next_of(checkpoint)?.move else @last_move) + 1]
}

spec fn History.can_thin(self) -> Bool {
  any at in 1..@kept.size - 1 { @can_thin_at(at) }
}

// Whether this checkpoint has two neighbors, and the gap between those is short for its age.
spec fn History.can_thin_at(self, at: Int) -> Bool {
  if not 0 < at < @kept.size - 1 { return false }

  (start, end) = (@kept[at - 1].header.move, @kept[at + 1].header.move)
  (end - start) * 100 <= (@last_move - end) * @replay_percent
}

// Only older checkpoints and moves can have gone.
spec fn History.has_same_end(self, before: History) -> Bool {
  @newest == before.newest
    and @log_end == before.log_end
    and @last_move == before.last_move
    and @played == before.played
    and @longest_wait == before.longest_wait
    and @has_same_limits(before)
}

pub spec fn History.has_same_limits(self, before: History) -> Bool {
  @capacity() == before.capacity() and @replay_percent == before.replay_percent
}

spec fn Kept.chunks(self) -> Int { (header_size + @header.state_size) / chunks.chunk_size + 1 }

spec fn Kept.is_stored(self, chains: [Chain], played: [Turn]) -> Bool {
  0 < @chain < chains.size
    and @header.move < played.size
    and @header.is_stored_in(chains[@chain], played[@header.move].state)
}

spec fn are_in_order(kept: [Kept]) -> Bool {
  every later in 0..kept.size {
    every earlier in 0..later {
      kept[earlier].header.move < kept[later].header.move
        and kept[earlier].header.log.offset <= kept[later].header.log.offset
        and kept[earlier].chain < kept[later].chain
    }
  }
}

spec fn have_short_gaps(kept: [Kept], now: Int, longest_wait: Int, percent: Int) -> Bool {
  every at in 1..kept.size {
    (start, end) = (kept[at - 1].header.move, kept[at].header.move)
    end - start <= longest_wait or (end - start) * 100 <= (now - end) * percent
  }
}

spec fn are_linked(kept: [Kept], chains: [Chain]) -> Bool {
  every at in 1..kept.size {
    chains.get(kept[at - 1].chain) is some(chain) and chain.next == kept[at].header.first
  }
}

// The log has just a stretch's moves between the places that two headers name.
proof fn log_of_stretch(history: History, checkpoint: Header) {
  require history.is_kept(checkpoint)

  spec next = history.next_of(checkpoint)
  spec (start, end) = (checkpoint.log.offset, (next?.log else history.log_end).offset)

  claim start <= end <= history.pool.chains[0].bytes.size
  claim history.pool.chains[0].bytes[start..end]
    == moves.turns_bytes(history.turns_after(checkpoint))

  end_move = next?.move else history.last_move
  moves.split_turns(history.played, checkpoint.move + 1, end_move + 1)
  prove history.pool.chains[0].bytes[end..] == moves.turns_bytes(history.played[end_move + 1..])
}

// Beside its state, a checkpoint's chunks have its header and at least one byte more.
pub proof fn room_of_stretch(history: History, checkpoint: Header) {
  require history.is_kept(checkpoint)

  spec later = if history.next_of(checkpoint) is some(next) { history.bytes_from(next) } else { 0 }
  spec moves_size = moves.turns_bytes(history.turns_after(checkpoint)).size

  claim header_size + checkpoint.state_size + moves_size + later < history.bytes_from(checkpoint)
  claim history.bytes_from(checkpoint) <= history.capacity() * chunks.chunk_size

  log_of_stretch(history, checkpoint)
}
