// The bytes of one move, which are the same in the recorder's chunks and in a report:
//
//   varint, bytes    the input's size, and the input
//   varint, varints  the number of random draws, and each draw
//   4 bytes          the fingerprint of the state after the move, lowest byte first
//
// A varint is an unsigned LEB128 number.

import cursor { Cursor }
import leb128
import xxh
import ./chunks { Place, Pool }

const fingerprint_size = 4

// A move as the game has just made it.
pub data NewMove { input: [u8], draws: [u64], fingerprint: u32 }

// A move as a report holds it.
pub type Move {
  pub readonly input: [u8],
  internal readonly encoded_draws: [u8],
  pub readonly fingerprint: u32,
}

// Two different states share a fingerprint about once in four billion times.
pub fn fingerprint_of(state: [u8]) -> u32 { u32.wrap(xxh.xxh64(state)) }

pub fn NewMove.encoded_size(self) -> Size {
  input_size = varint_size(u64(@input.size)) + @input.size
  draws_size = varint_size(u64(@draws.size)) + @draws.sum(draw => varint_size(draw))
  input_size + draws_size + fingerprint_size
}

// Adds the move to the chain that ends at `end`. The pool must have room for it.
pub fn NewMove.write(self, edit pool: Pool, edit end: Place) {
  push_varint(edit pool, edit end, u64(@input.size))
  pool.extend(edit end, @input)
  push_varint(edit pool, edit end, u64(@draws.size))
  for draw in @draws { push_varint(edit pool, edit end, draw) }
  pool.extend(edit end, @fingerprint.le_bytes())
}

pub fn read(edit reader: Cursor) -> Move fails cursor.Error {
  input = reader.length_prefixed()
  draw_count = reader.varint_size()
  rest = reader.rest
  for _ in 0..draw_count { _ = reader.varint() }
  encoded_draws = rest[..rest.size - reader.remaining()]
  Move { input, encoded_draws, fingerprint: reader.le32() }
}

// The random numbers that the game drew during this move, in order.
pub fn Move.draws(self) -> List<u64> {
  var draws = List<u64>(), at = 0
  while leb128.read(@encoded_draws, edit at) is some(draw) { draws.push(draw) }
  draws
}

fn varint_size(number: u64) -> Int { ((number | 1).bit_width() + 6) / 7 }

// leb128.put only writes to a List, which may allocate.
fn push_varint(edit pool: Pool, edit end: Place, number: u64) {
  var rest = number
  while rest >= 0x80 {
    pool.push(edit end, u8.wrap(rest) | 0x80)
    rest >>= 7
  }

  pool.push(edit end, u8(rest))
}
