// How a checkpoint is stored in the pool. It's a chain of its own, which holds a header and then
// the state.

import ./chunks { Chain, Chunk, Place, Pool }
import ./moves { Turn }

// Which move a checkpoint follows, and where to find it. `first` and `last` are its own chunks, and
// `log` is where the move after it starts.
pub data Header { move: Size, state_size: Size, log: Place, first: Chunk, last: Chunk }

pub const header_size = 36

// The chunks that a checkpoint of a state of this size takes.
pub fn chunks_for(state_size: Size) -> Size { chunks.needed_for(header_size + state_size) }

pub fn write(edit pool: Pool, move: Size, log: Place, state: [u8]) -> Header {
  proved require chunks_for(state.size) <= pool.free
  claim never panics
  claim terminates
  claim result.move == move and result.log == log
  claim pool.chains.size == old pool.chains.size + 1 and (old pool.chains).is_prefix_of(pool.chains)
  claim result.is_stored_in(pool.chains[old pool.chains.size], state)
  claim pool.free == old pool.free - chunks_for(state.size)
  claim pool.capacity() == (old pool).capacity()

  var end = pool.start_chain()
  first = end.chunk
  pool.extend(edit end, [u8(0); header_size])
  pool.extend(edit end, state)

  // The header is filled in afterward, since it names the chain's last chunk.
  written = Header { move, state_size: state.size, log, first, last: end.chunk }
  pool.overwrite(first, written.encoded())
  written
}

pub fn read_header(pool: Pool, first: Chunk) -> Header {
  spec chain = pool.chains[pool.chain_of(first)]

  proved require pool.starts_chain(first) and chain.bytes.size >= header_size
  proved require any stored: Header { stored.is_encoded_as(chain.bytes[..header_size]) }
  claim never panics
  claim result.first == first and result.is_encoded_as(chain.bytes[..header_size])

  header = pool.contents(first)
  Header {
    move: Size(header.load_le64(0)),
    state_size: Size(header.load_le64(8)),
    log: Place {
      offset: Size(header.load_le64(16)),
      chunk: header.load_le32(24),
      previous: header.load_le32(28),
    },
    first,
    last: header.load_le32(32),
  }
}

pub fn Header.release(self, edit pool: Pool) {
  spec id = (old pool).chain_of(@first)
  spec chain = (old pool.chains)[id]

  proved require pool.starts_chain(@first) and chain.has_chunk(chain.chunks.size - 1, @last)
  proved require chain.bytes.size == header_size + @state_size <= Size.largest()
  claim never panics
  claim pool.has_changed(old pool, id, Chain { ..chain, freed: chain.chunks.size })
  claim pool.free == old pool.free + chunks_for(@state_size)

  pool.release(@first, @last, chunks_for(@state_size))
}

fn Header.encoded(self) -> [u8; header_size] {
  claim @is_encoded_as(result)

  var header = [u8(0); header_size]
  header.store_le64(0, u64(@move))
  header.store_le64(8, u64(@state_size))
  header.store_le64(16, u64(@log.offset))
  header.store_le32(24, @log.chunk)
  header.store_le32(28, @log.previous)
  header.store_le32(32, @last)
  header
}

// ## What the claims say

pub spec fn Header.is_stored_in(self, chain: Chain, state: [u8]) -> Bool {
  @state_size == state.size
    and chain.has_chunk(0, @first)
    and chain.has_chunk(chain.chunks.size - 1, @last)
    and chain.bytes.size == header_size + state.size <= Size.largest()
    and @is_encoded_as(chain.bytes[..header_size])
    and chain.bytes[header_size..] == state
}

pub spec fn Header.is_encoded_as(self, header: [u8]) -> Bool {
  header.size == header_size
    and header.load_le64(0) == @move
    and header.load_le64(8) == @state_size
    and header.load_le64(16) == @log.offset
    and header.load_le32(24) == @log.chunk
    and header.load_le32(28) == @log.previous
    and header.load_le32(32) == @last
}

// Whether the log has every move after this checkpoint, from the place that the header names.
pub spec fn Header.is_followed_in(self, log: Chain, played: [Turn]) -> Bool {
  log.has(@log)
    and @move < played.size
    and log.bytes[@log.offset..] == moves.turns_bytes(played[@move + 1..])
}
