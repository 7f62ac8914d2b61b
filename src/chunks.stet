// A fixed pool of small chunks, which are linked into chains of bytes.
//
// All chunks are the same size, so any that's freed can be used for anything, and the pool never
// fragments. A chain of any length is freed in constant time.

pub const chunk_size = 64

// What a chunk takes from the budget: its bytes and its link.
pub const chunk_cost = chunk_size + 4

pub type Chunk = u32

// A place in a chain. `offset` counts from the chain's start, even once that has been freed.
// `previous` is the chunk before `chunk`, and means nothing in a chain's first chunk.
pub data Place { chunk: Chunk, previous: Chunk, offset: Size }

// The free chunks are a chain too. No chain has an end marker, since its owner knows its length.
pub type Pool { bytes: List<u8>, links: List<Chunk>, first_free: Chunk, pub readonly free: Size }

pub fn Pool.new(count: u32) -> Pool {
  Pool {
    bytes: List.filled(Int(count) * chunk_size, u8(0)),
    links: List.filled_by(count, chunk => u32(chunk + 1)),
    first_free: 0,
    free: count,
  }
}

pub fn Pool.capacity(self) -> Size { @links.size }

// The chunks in a chain of this many bytes. A chain always has room for its next byte, so that its
// end is a Place that stays valid as it grows.
pub fn needed_for(size: Size) -> Size { size / chunk_size + 1 }

// The chunks that a chain which ends here takes from the pool, if it grows by this many bytes.
pub fn Place.growth(self, size: Size) -> Size { (@offset % chunk_size + size) / chunk_size }

// The links between this place and a later one in its chain.
pub fn Place.chunks_until(self, later: Place) -> Size {
  later.offset / chunk_size - @offset / chunk_size
}

// Starts an empty chain, and returns its end.
pub fn Pool.start_chain(edit self) -> Place {
  chunk = @allocate()
  Place { chunk, previous: chunk, offset: 0 }
}

pub fn Pool.push(edit self, edit end: Place, byte: u8) {
  require end.growth(1) <= @free

  @bytes[address(end)] = byte
  @advance(edit end, 1)
}

pub fn Pool.extend(edit self, edit end: Place, bytes: [u8]) {
  require end.growth(bytes.size) <= @free

  var rest = bytes
  while not rest.is_empty() {
    size = min(rest.size, chunk_size - end.offset % chunk_size)
    at = address(end)
    @bytes[at..at + size].copy_from(rest[..size])
    @advance(edit end, size)
    rest = rest[size..]
  }
}

// Appends `size` bytes of a chain to `out`, from the byte at `offset`, which is in `first`.
pub fn Pool.copy_to(self, first: Chunk, offset: Size, size: Size, edit out: List<u8>) {
  var chunk = first, skipped = offset % chunk_size, left = size
  while left > 0 {
    piece = @contents(chunk)[skipped..].first_items(left)
    out.extend(piece)
    left -= piece.size
    skipped = 0
    chunk = @links[chunk]
  }
}

pub fn Pool.contents(self, chunk: Chunk) -> edit [u8] {
  start = Int(chunk) * chunk_size
  @bytes[start..start + chunk_size]
}

// The last link of a finished chain is spare, so its owner can point it at another chain.
pub fn Pool.link(edit self, last: Chunk, next: Chunk) { @links[last] = next }

pub fn Pool.after(self, chunk: Chunk) -> Chunk { @links[chunk] }

// Frees the `count` chunks that are linked from `first` to `last`.
pub fn Pool.release(edit self, first: Chunk, last: Chunk, count: Size) {
  require count > 0

  @links[last] = @first_free
  @first_free = first
  @free += count
}

// Frees the chunks that a chain no longer needs when its start moves up to `new_start`.
pub fn Pool.release_front(edit self, start: Place, new_start: Place) {
  count = start.chunks_until(new_start)
  if count > 0 { @release(start.chunk, new_start.previous, count) }
}

fn Pool.allocate(edit self) -> Chunk {
  require @free > 0

  chunk = @first_free
  @first_free = @links[chunk]
  @free -= 1
  chunk
}

// Moves a chain's end past bytes that were just written in its last chunk.
fn Pool.advance(edit self, edit end: Place, size: Size) {
  end.offset += size
  if end.offset % chunk_size == 0 {
    end.previous = end.chunk
    end.chunk = @allocate()
    @links[end.previous] = end.chunk
  }
}

fn address(place: Place) -> Size { Int(place.chunk) * chunk_size + place.offset % chunk_size }
