// A fixed pool of small chunks, which are linked into chains of bytes.
//
// All chunks are the same size, so any that's freed can be used for anything, and the pool never
// fragments. A chain of any length is freed in constant time.
//
// Proofs see the pool as a list of `chains`. The claims on Pool tie that to the real bytes and
// links, and each method claims the one change that it makes to the list.

pub const chunk_size = 64

// What a chunk takes from the budget: its bytes and its link.
pub const chunk_cost = chunk_size + 4

pub type Chunk = u32

// A place in a chain. `offset` counts from the chain's start, even once that has been freed.
// `previous` is the chunk before `chunk`, and means nothing in a chain's first chunk.
pub data Place { chunk: Chunk, previous: Chunk, offset: Size }

// All that a chain has ever had. Its first `freed` chunks have gone back to the pool, and `next` is
// where the link of its last chunk points.
pub spec data Chain { chunks: List<Chunk>, bytes: List<u8>, freed: Int, next: Chunk }

// A chunk's position in a chain, or in the stack of free chunks if `chain` is `no_chain`.
spec data Home { chain: Int, index: Int }

const no_chain = -1

// The free chunks are a chain too. No chain has an end marker, since its owner knows its length.
pub type Pool {
  bytes: List<u8>,
  links: List<Chunk>,
  first_free: Chunk,
  pub readonly free: Size,
  pub readonly chains: ProofOnly<List<Chain>>,
  free_stack: ProofOnly<List<Chunk>>,
  homes: ProofOnly<List<Home>>,
}
  claim @bytes.size == @links.size * chunk_size and @links.size <= u32.max_value()
  claim @homes.size == @links.size and @free_stack.size == @free
  claim @free + @chains.sum(chain => chain.held()) == @links.size
  claim if @free > 0 { @first_free == @free_stack[@free - 1] }

  // A chunk has one home, so it's never in two chains, or both in a chain and free. None is lost.
  claim is_free_stack(@free_stack, @homes, @links)
  claim every id, chain in @chains { chain.is_linked(id, @homes, @links) }
  claim every chunk, home in @homes {
    home.chunk(@chains, @free_stack) is some(found) and found == chunk
  }

  // A chunk that hasn't been freed has the bytes that its chain was given.
  claim every chain in @chains { chain.is_stored_in(@bytes) }

pub fn Pool.new(count: u32) -> Pool {
  claim result.capacity() == count and result.free == count and result.chains.size == 0

  Pool {
    bytes: List.filled(Int(count) * chunk_size, u8(0)),
    links: List.filled_by(count, chunk => u32(chunk + 1)),
    first_free: 0,
    free: count,
    chains: proof_only([]),
    free_stack: proof_only(range_list(0, count).map(index => u32(count - 1 - index))),
    homes: proof_only(
      range_list(0, count).map(chunk => Home { chain: no_chain, index: count - 1 - chunk })
    ),
  }
}

pub fn Pool.capacity(self) -> Size { @links.size }

// The chunks in a chain of this many bytes. A chain always has room for its next byte, so that its
// end is a Place that stays valid as it grows.
pub fn needed_for(size: Size) -> Size { size / chunk_size + 1 }

// The chunks that a chain which ends here takes from the pool, if it grows by this many bytes.
pub fn Place.growth(self, size: Size) -> Size { (@offset % chunk_size + size) / chunk_size }

// The links between this place and a later one in its chain.
pub fn Place.chunks_until(self, later: Place) -> Size {
  later.offset / chunk_size - @offset / chunk_size
}

// Starts an empty chain, and returns its end.
pub fn Pool.start_chain(edit self) -> Place {
  proved require @free > 0
  claim never panics
  claim @chains
    == old @chains
      + [Chain { chunks: [result.chunk], bytes: [], freed: 0, next: @after(result.chunk) }]
  claim @capacity() == (old self).capacity() and @free == old @free - 1
  claim result.offset == 0

  chunk = @first_free
  @first_free = @links[chunk]
  @free -= 1

  @free_stack = proof_only(@free_stack[..@free])
  @homes = proof_only(@homes.with_item_at(chunk, Home { chain: @chains.size, index: 0 }))
  @chains =
    proof_only(@chains + [Chain { chunks: [chunk], bytes: [], freed: 0, next: @links[chunk] }])
  Place { chunk, previous: chunk, offset: 0 }
}

pub fn Pool.push(edit self, edit end: Place, byte: u8) {
  require end.growth(1) <= @free
  proved require @can_append(end, 1)
  claim never panics
  claim @has_appended(old self, old end, end, [byte])

  @bytes[address(end)] = byte
  @advance(edit end, 1)
}

pub fn Pool.extend(edit self, edit end: Place, bytes: [u8]) {
  require end.growth(bytes.size) <= @free
  proved require @can_append(end, bytes.size)
  claim never panics
  claim terminates
  claim @has_appended(old self, old end, end, bytes)

  var rest = bytes
  while not rest.is_empty() {
    invariant rest.size <= bytes.size and rest == bytes[bytes.size - rest.size..]
    invariant @has_appended(old self, old end, end, bytes[..bytes.size - rest.size])

    size = min(rest.size, chunk_size - end.offset % chunk_size)
    at = address(end)
    @bytes[at..at + size].copy_from(rest[..size])
    @advance(edit end, size)
    rest = rest[size..]
  }
}

// Replaces some bytes at the start of the chain whose first chunk is `first`.
pub fn Pool.overwrite(edit self, first: Chunk, bytes: [u8]) {
  spec id = (old self).chain_of(first)
  spec chain = (old @chains)[id]

  proved require @starts_chain(first) and bytes.size <= min(chunk_size, chain.bytes.size)
  claim never panics
  claim @has_changed(old self, id, Chain { ..chain, bytes: bytes + chain.bytes[bytes.size..] })
  claim @free == old @free

  start = Int(first) * chunk_size
  @bytes[start..start + bytes.size].copy_from(bytes)
  @chains = proof_only(
    @chains.with_item_at(id, Chain { ..chain, bytes: bytes + chain.bytes[bytes.size..] })
  )
}

// Appends `size` bytes of a chain to `out`, from the byte at `offset`, which is in `first`.
pub fn Pool.copy_to(self, first: Chunk, offset: Size, size: Size, edit out: List<u8>) {
  spec id = @chain_of(first)

  proved require 0 <= id < @chains.size and @chains[id].has_chunk(offset / chunk_size, first)
  proved require offset + size <= @chains[id].bytes.size
  claim never panics
  claim terminates
  claim out == old out + @chains[id].bytes[offset..offset + size]

  var chunk = first, skipped = offset % chunk_size, left = size
  while left > 0 {
    spec at = offset + size - left

    invariant left <= size and out == old out + @chains[id].bytes[offset..at]
    invariant if left > 0 {
      skipped == at % chunk_size and @chains[id].has_chunk(at / chunk_size, chunk)
    }

    decreases left

    piece = @contents(chunk)[skipped..].first_items(left)
    out.extend(piece)
    left -= piece.size
    skipped = 0
    chunk = @links[chunk]
  }
}

pub fn Pool.contents(self, chunk: Chunk) -> [u8] {
  start = Int(chunk) * chunk_size
  @bytes[start..start + chunk_size]
}

// The last link of a finished chain is spare, so its owner can point it at another chain.
pub fn Pool.link(edit self, last: Chunk, next: Chunk) {
  spec id = (old self).chain_of(last)
  spec chain = (old @chains)[id]

  proved require 0 <= id < @chains.size and chain.has_chunk(chain.chunks.size - 1, last)
  claim never panics
  claim @has_changed(old self, id, Chain { ..chain, next }) and @free == old @free

  @links[last] = next
  @chains = proof_only(@chains.with_item_at(id, Chain { ..chain, next }))
}

pub fn Pool.after(self, chunk: Chunk) -> Chunk { @links[chunk] }

// Frees the `count` chunks that are linked from `first` to `last`, at the front of their chain.
pub fn Pool.release(edit self, first: Chunk, last: Chunk, count: Size) {
  spec id = (old self).chain_of(first)
  spec chain = (old @chains)[id]
  spec freed = chain.freed + count

  require count > 0
  proved require 0 <= id < @chains.size
  proved require chain.has_chunk(chain.freed, first) and chain.has_chunk(freed - 1, last)
  claim never panics
  claim @has_changed(old self, id, Chain { ..chain, freed }) and @free == old @free + count

  @free_stack = proof_only(@free_stack + chain.chunks[chain.freed..freed].reversed())
  @homes = proof_only(
    @homes.map(home => if home.chain == id and home.index < freed {
      Home { chain: no_chain, index: @free + freed - 1 - home.index }
    } else {
      home
    })
  )
  @chains = proof_only(@chains.with_item_at(id, Chain { ..chain, freed }))

  @links[last] = @first_free
  @first_free = first
  @free += count
}

// Frees the chunks that a chain no longer needs when its start moves up to `new_start`.
pub fn Pool.release_front(edit self, start: Place, new_start: Place) {
  spec id = (old self).chain_of(start.chunk)
  spec chain = (old @chains)[id]

  proved require 0 <= id < @chains.size and chain.has(start) and chain.has(new_start)
  proved require start.offset / chunk_size == chain.freed
  claim never panics
  claim @has_changed(old self, id, Chain { ..chain, freed: new_start.offset / chunk_size })
  claim @free == old @free + start.chunks_until(new_start)

  count = start.chunks_until(new_start)
  if count > 0 { @release(start.chunk, new_start.previous, count) }
}

// Moves a chain's end past bytes that were just written in its last chunk.
fn Pool.advance(edit self, edit end: Place, size: Size) {
  spec id = (old self).chain_of(old end.chunk)
  spec chain = (old @chains)[id]
  spec written = (old @bytes)[address(old end)..address(old end) + size]

  proved require @can_append(end, size) and 0 < size <= chunk_size - end.offset % chunk_size
  claim never panics
  claim @has_appended(old self, old end, end, written)

  spec var grown = Chain { ..chain, bytes: chain.bytes + written }
  end.offset += size
  if end.offset % chunk_size == 0 {
    end.previous = end.chunk
    end.chunk = @first_free
    @first_free = @links[end.chunk]
    @free -= 1
    @links[end.previous] = end.chunk

    @free_stack = proof_only(@free_stack[..@free])
    @homes =
      proof_only(@homes.with_item_at(end.chunk, Home { chain: id, index: chain.chunks.size }))
    spec grown = Chain { ..grown, chunks: chain.chunks + [end.chunk], next: @links[end.chunk] }
  }

  @chains = proof_only(@chains.with_item_at(id, grown))
}

fn address(place: Place) -> Size { Int(place.chunk) * chunk_size + place.offset % chunk_size }

// ## What the claims say

// The position in `chains` of the chain that has this chunk.
pub spec fn Pool.chain_of(self, chunk: Chunk) -> Int {
  if chunk < @homes.size { @homes[chunk].chain } else { no_chain }
}

pub spec fn Pool.starts_chain(self, chunk: Chunk) -> Bool {
  id = @chain_of(chunk)
  0 <= id < @chains.size and @chains[id].has_chunk(0, chunk)
}

pub spec fn Chain.held(self) -> Int { @chunks.size - @freed }

// Whether this is the chain's chunk at that index, and it hasn't been freed.
pub spec fn Chain.has_chunk(self, index: Int, chunk: Chunk) -> Bool {
  0 <= @freed <= index < @chunks.size and @chunks[index] == chunk
}

pub spec fn Chain.has(self, place: Place) -> Bool {
  index = place.offset / chunk_size
  place.offset <= @bytes.size
    and @has_chunk(index, place.chunk)
    and (index == 0 or @chunks[index - 1] == place.previous)
}

pub spec fn Chain.ends_at(self, end: Place) -> Bool { @has(end) and end.offset == @bytes.size }

pub spec fn Pool.can_append(self, end: Place, size: Int) -> Bool {
  id = @chain_of(end.chunk)
  0 <= id < @chains.size
    and @chains[id].ends_at(end)
    and end.offset + size <= Size.largest()
    and (end.offset + size) / chunk_size - end.offset / chunk_size <= @free
}

// Only the chain `id` differs from what it was.
pub spec fn Pool.has_changed(self, before: Pool, id: Int, chain: Chain) -> Bool {
  0 <= id < before.chains.size
    and @chains == before.chains.with_item_at(id, chain)
    and @links.size == before.links.size
}

// The chain that ended at `start` has gained these bytes, and just the chunks that they need.
pub spec fn Pool.has_appended(self, before: Pool, start: Place, end: Place, bytes: [u8]) -> Bool {
  id = before.chain_of(start.chunk)
  if not 0 <= id < min(before.chains.size, @chains.size) { return false }

  (was, now) = (before.chains[id], @chains[id])
  @has_changed(before, id, now)
    and now.bytes == was.bytes + bytes
    and was.chunks.is_prefix_of(now.chunks)
    and now.freed == was.freed
    and now.ends_at(end)
    and @free == before.free - (end.offset / chunk_size - start.offset / chunk_size)
}

spec fn is_free_stack(stack: [Chunk], homes: [Home], links: [Chunk]) -> Bool {
  every index, chunk in stack {
    chunk < min(homes.size, links.size)
      and homes[chunk] == Home { chain: no_chain, index }
      and (index == 0 or links[chunk] == stack[index - 1])
  }
}

spec fn Chain.is_linked(self, id: Int, homes: [Home], links: [Chunk]) -> Bool {
  0 <= @freed <= @chunks.size
    and @chunks.size == @bytes.size / chunk_size + 1
    and every index in @freed..@chunks.size {
      chunk = @chunks[index]
      chunk < min(homes.size, links.size)
        and homes[chunk] == Home { chain: id, index }
        and links[chunk] == if index + 1 < @chunks.size { @chunks[index + 1] } else { @next }
    }
}

spec fn Chain.is_stored_in(self, memory: [u8]) -> Bool {
  every at in 0..@bytes.size {
    index = at / chunk_size
    if @freed <= index < @chunks.size {
      memory.get(Int(@chunks[index]) * chunk_size + at % chunk_size) == @bytes[at]
    }
  }
}

// The chunk that lives here.
spec fn Home.chunk(self, chains: [Chain], free_stack: [Chunk]) -> Chunk? {
  if @chain == no_chain { return free_stack.get(@index) }
  if not 0 <= @chain < chains.size or @index < chains[@chain].freed { return none }
  chains[@chain].chunks.get(@index)
}
