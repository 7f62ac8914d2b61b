// Exports a history as a report, and finds where one has to start to fit a limit. It walks from
// one checkpoint to the next, and leaves the format to reports.stet.

import ./checkpoints { Header }
import ./chunks
import ./history { History, room_of_stretch }
import ./moves
import ./reports { Excerpt, LimitTooSmall, Stretch }

// Returns the report that starts at this checkpoint.
pub fn report(history: History, start: Header) -> List<u8> {
  proved require history.is_kept(start)
  claim never panics
  claim terminates
  claim result == report_from(history, start)
  claim result.size < history.capacity() * chunks.chunk_size

  proof moves.varint_is_short(start.move)
  proof stretches_fit_the_pool(history, start)
  reports.write(start.move, (edit out) => put_stretches(history, start, edit out))
}

// Returns the first checkpoint, from `earliest` on, whose report fits the limit. It only reads
// headers, so the play that's left out is never copied.
pub fn start_within(history: History, limit: Int, earliest: Header) -> Header fails LimitTooSmall {
  spec shortest = report_from(history, history.newest)

  proved require history.is_kept(earliest)
  claim never allocates
  claim never panics
  claim terminates
  claim if succeeds { can_start_at(history, result, earliest, limit) }
  claim every other: Header {
    if can_start_at(history, other, earliest, limit) { succeeds and result.move <= other.move }
  }

  claim fails == (limit < shortest.size)
  claim if fails LimitTooSmall(refusal) { refusal.needed == shortest.size }

  var start = earliest, stretches = stretches_size(history, earliest)
  loop {
    invariant history.is_kept(start) and earliest.move <= start.move
    invariant stretches == stretches_from(history, start).size
    invariant every other: Header {
      if can_start_at(history, other, earliest, limit) { start.move <= other.move }
    }

    decreases history.last_move - start.move

    proof first_stretch(history, start)
    proof stretches_fit_the_pool(history, start)
    proof the_newest_report_is_shortest(history, start)
    size = reports.size_of(start.move, stretches)
    if size <= limit { return start }

    next = history.after(start) else fail LimitTooSmall { needed: size }
    stretches -= reports.stretch_size(start.state_size, history.moves_size(start, next))
    start = next
  }
}

fn put_stretches(history: History, start: Header, edit out: List<u8>) {
  proved require history.is_kept(start)
  claim never panics
  claim terminates
  claim out == old out + stretches_from(history, start)

  var checkpoint = start
  loop {
    invariant out + stretches_from(history, checkpoint) == old out + stretches_from(history, start)
    decreases history.last_move - checkpoint.move

    proof first_stretch(history, checkpoint)
    next = history.after(checkpoint)
    moves_size = history.moves_size(checkpoint, next)
    reports.put_stretch(
      checkpoint.state_size,
      moves_size,
      edit out,
      (edit bytes) => history.put_state(checkpoint, edit bytes),
      (edit bytes) => history.put_moves(checkpoint, moves_size, edit bytes),
    )
    checkpoint = next else return
  }
}

// The number of bytes that `put_stretches` would append.
fn stretches_size(history: History, start: Header) -> Int {
  proved require history.is_kept(start)
  claim never panics
  claim terminates
  claim result == stretches_from(history, start).size

  proof stretches_fit_the_pool(history, start)
  var size = 0, checkpoint = start
  loop {
    invariant history.is_kept(checkpoint) and size >= 0
    invariant size + stretches_from(history, checkpoint).size == stretches_from(history, start).size
    decreases history.last_move - checkpoint.move

    proof first_stretch(history, checkpoint)
    next = history.after(checkpoint)
    size += reports.stretch_size(checkpoint.state_size, history.moves_size(checkpoint, next))
    checkpoint = next else return size
  }
}

// ## What the claims say

internal spec fn excerpt(history: History, start: Header) -> Excerpt {
  require history.is_kept(start)
  claim result.is_valid() and result.starts[0] == start.move

  Excerpt {
    played: history.played,
    starts: history.kept_moves_from(start),
    last_move: history.last_move,
  }
}

internal spec fn report_from(history: History, start: Header) -> List<u8> {
  require history.is_kept(start)

  excerpt(history, start).bytes()
}

// Whether this is a checkpoint from `earliest` on, whose report fits the limit.
internal spec fn can_start_at(
  history: History,
  start: Header,
  earliest: Header,
  limit: Int,
) -> Bool {
  history.is_kept(start)
    and earliest.move <= start.move
    and report_from(history, start).size <= limit
}

spec fn stretches_from(history: History, start: Header) -> List<u8> {
  require history.is_kept(start)

  excerpt(history, start).stretches_from(0)
}

// A report's stretches are its first, and then those of the report from the next checkpoint.
proof fn first_stretch(history: History, start: Header) {
  require history.is_kept(start)

  spec first = Stretch {
    state: history.played[start.move].state,
    turns: history.turns_after(start),
  }

  spec later = if history.next_of(start) is some(next) { stretches_from(history, next) } else { [] }

  claim stretches_from(history, start) == first.bytes() + later

  if history.next_of(start) is some(next) {
    reports.later_stretches(excerpt(history, start), excerpt(history, next), 0)
  }
}

// A stretch's two varints take at most 18 bytes, which is 19 fewer than a checkpoint's chunks have
// beside its state. So the rest of a report fits in what one stretch saves.
proof fn stretches_fit_the_pool(history: History, start: Header) {
  require history.is_kept(start)
  decreases history.last_move - start.move
  claim stretches_from(history, start).size + 19
    <= history.bytes_from(start)
    <= history.capacity() * chunks.chunk_size

  first_stretch(history, start)
  room_of_stretch(history, start)
  moves.varint_is_short(start.state_size)
  moves.varint_is_short(moves.turns_bytes(history.turns_after(start)).size)
  if history.next_of(start) is some(next) { stretches_fit_the_pool(history, next) }
}

// A later start may take up to 8 bytes more to number, but each stretch before it has at least 8.
proof fn the_newest_report_is_shortest(history: History, start: Header) {
  require history.is_kept(start)
  decreases history.last_move - start.move
  claim report_from(history, history.newest).size <= report_from(history, start).size

  if history.next_of(start) is some(next) {
    the_newest_report_is_shortest(history, next)
    first_stretch(history, start)
    moves.varint_is_short(next.move)
  }
}
