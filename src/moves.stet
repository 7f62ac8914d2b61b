// The bytes of one move, which are the same in the recorder's chunks and in a report:
//
//   varint, bytes    the input's size, and the input
//   varint, varints  the number of random draws, and each draw
//   4 bytes          the fingerprint of the state after the move, lowest byte first
//
// A varint is an unsigned LEB128 number.

import cursor { Cursor }
import leb128
import xxh
import ./chunks { Place, Pool }

const fingerprint_size = 4

// A move as the game has just made it.
pub data NewMove { input: [u8], draws: [u64], fingerprint: u32 }

// A move as a report holds it.
pub type Move {
  pub readonly input: [u8],
  internal readonly encoded_draws: [u8],
  pub readonly fingerprint: u32,
}

// Two different states share a fingerprint about once in four billion times.
pub fn fingerprint_of(state: [u8]) -> u32 {
  claim result == fingerprint(state)

  u32.wrap(xxh.xxh64(state))
}

// A move's size doesn't depend on its fingerprint, so it's known without reading the state.
pub fn encoded_size(input: [u8], draws: [u64]) -> Size {
  claim never panics
  claim every check: u32 { result == move_bytes(input, draws, check).size }

  proof size_of_draws(draws)
  input_size = varint_size(u64(input.size)) + input.size
  draws_size = varint_size(u64(draws.size)) + draws.sum(draw => varint_size(draw))
  input_size + draws_size + fingerprint_size
}

pub fn NewMove.encoded_size(self) -> Size {
  claim never panics
  claim result == @bytes().size

  encoded_size(@input, @draws)
}

// Adds the move to the chain that ends at `end`. The pool must have room for it.
pub fn NewMove.write(self, edit pool: Pool, edit end: Place) {
  proved require pool.can_append(end, @bytes().size)
  claim never panics
  claim terminates
  claim pool.has_appended(old pool, old end, end, @bytes())

  push_varint(edit pool, edit end, u64(@input.size))
  pool.extend(edit end, @input)
  push_varint(edit pool, edit end, u64(@draws.size))
  spec head = leb128.encoding(@input.size) + @input + leb128.encoding(@draws.size)
  for done, draw in @draws {
    invariant pool.has_appended(old pool, old end, end, head + draws_bytes(@draws[..done]))

    push_varint(edit pool, edit end, draw)
  }

  pool.extend(edit end, @fingerprint.le_bytes())
}

// Appends the same bytes to a list.
pub fn NewMove.put(self, edit out: List<u8>) {
  claim out == old out + @bytes()

  cursor.put_length_prefixed(edit out, @input)
  leb128.put(edit out, u64(@draws.size))
  put_draws(@draws, edit out)
  out.put_le32(@fingerprint)
}

pub fn put_draws(draws: [u64], edit out: List<u8>) {
  claim out == old out + draws_bytes(draws)

  for draw in draws { leb128.put(edit out, draw) }
}

pub fn read(edit reader: Cursor) -> Move fails cursor.Error {
  claim every turn: Turn {
    if (old reader.rest).starts_with(turn.bytes()) {
      succeeds and result.matches(turn) and old reader.rest == turn.bytes() + reader.rest
    }
  }

  input = reader.length_prefixed()

  encoded_draws = read_draws(edit reader)
  Move { input, encoded_draws, fingerprint: reader.le32() }
}

// The random numbers that the game drew during this move, in order.
pub fn Move.draws(self) -> List<u64> {
  claim every drawn: List<u64> {
    if @encoded_draws == draws_bytes(drawn) { result == drawn }
  }

  var draws = List<u64>(), at = 0
  while leb128.read(@encoded_draws, edit at) is some(draw) {
    invariant every drawn: List<u64> {
      if @encoded_draws == draws_bytes(drawn) {
        draws.is_prefix_of(drawn) and at == draws_bytes(draws).size
      }
    }

    draws.push(draw)
  }

  draws
}

// Reads the number of draws, and returns the bytes of that many.
fn read_draws(edit reader: Cursor) -> [u8] fails cursor.Error {
  from reader
  claim every drawn: List<u64> {
    if (old reader.rest).starts_with(leb128.encoding(drawn.size) + draws_bytes(drawn)) {
      succeeds
        and result == draws_bytes(drawn)
        and old reader.rest == leb128.encoding(drawn.size) + result + reader.rest
    }
  }

  count = reader.varint_size()
  rest = reader.rest
  for done in 0..count {
    invariant every drawn: List<u64> {
      if (old reader.rest).starts_with(leb128.encoding(drawn.size) + draws_bytes(drawn)) {
        count == drawn.size and rest == draws_bytes(drawn[..done]) + reader.rest
      }
    }

    _ = reader.varint()
  }

  rest[..rest.size - reader.remaining()]
}

pub fn varint_size(number: u64) -> Int {
  claim result == leb128.encoding(Int(number)).size and 1 <= result <= leb128.max_size

  ((number | 1).bit_width() + 6) / 7
}

// leb128.put only writes to a List, which may allocate.
fn push_varint(edit pool: Pool, edit end: Place, number: u64) {
  spec bytes = leb128.encoding(Int(number))

  proved require pool.can_append(end, bytes.size)
  claim never panics
  claim terminates
  claim pool.has_appended(old pool, old end, end, bytes)

  var rest = number
  spec var done: List<u8> = []
  while rest >= 0x80 {
    invariant bytes == done + leb128.encoding(Int(rest))
    invariant pool.has_appended(old pool, old end, end, done)

    prove u8.wrap(rest) | 0x80 == 128 + rest % 128 by bits
    prove leb128.encoding(Int(rest)) == [u8.wrap(rest) | 0x80] + leb128.encoding(Int(rest >> 7))
    pool.push(edit end, u8.wrap(rest) | 0x80)
    spec done = done + [u8.wrap(rest) | 0x80]
    rest >>= 7
  }

  pool.push(edit end, u8(rest))
}

// ## What the claims say

// What really happened in a move: the arguments that `Recorder.record` was given.
pub spec data Turn { input: List<u8>, draws: List<u64>, state: List<u8> }

pub spec fn fingerprint(state: [u8]) -> u32 {
  opaque
  u32.wrap(xxh.xxh64_spec(state, 0))
}

pub spec fn draws_bytes(draws: [u64]) -> List<u8> {
  claim result.size >= draws.size by { each_draw_takes_a_byte(draws) }

  draws.flat_map(draw => leb128.encoding(Int(draw)))
}

spec fn move_bytes(input: [u8], draws: [u64], check: u32) -> List<u8> {
  leb128.encoding(input.size)
    + input
    + leb128.encoding(draws.size)
    + draws_bytes(draws)
    + check.le_bytes()
}

pub spec fn Turn.bytes(self) -> List<u8> {
  claim result.size >= 6

  move_bytes(@input, @draws, fingerprint(@state))
}

pub spec fn turns_bytes(turns: [Turn]) -> List<u8> { turns.flat_map(turn => turn.bytes()) }

pub spec fn NewMove.bytes(self) -> List<u8> { move_bytes(@input, @draws, @fingerprint) }

pub spec fn Move.matches(self, turn: Turn) -> Bool {
  @input == turn.input
    and @encoded_draws == draws_bytes(turn.draws)
    and @fingerprint == fingerprint(turn.state)
}

proof fn size_of_draws(draws: [u64]) {
  claim draws.sum(draw => varint_size(draw)) == draws_bytes(draws).size
  claim draws_bytes(draws).size <= draws.size * leb128.max_size

  if draws.size > 0 { size_of_draws(draws[..draws.size - 1]) }
}

proof fn each_draw_takes_a_byte(draws: [u64]) {
  claim draws.flat_map(draw => leb128.encoding(Int(draw))).size >= draws.size

  if draws.size > 0 { each_draw_takes_a_byte(draws[1..]) }
}

internal proof fn one_more_turn(turns: [Turn], start: Int, turn: Turn) {
  require 0 <= start <= turns.size
  claim turns_bytes((turns + [turn])[start..]) == turns_bytes(turns[start..]) + turn.bytes()

  prove (turns + [turn])[start..] == turns[start..] + [turn]
}

internal proof fn split_turns(turns: [Turn], start: Int, middle: Int) {
  require 0 <= start <= middle <= turns.size
  claim turns_bytes(turns[start..])
    == turns_bytes(turns[start..middle]) + turns_bytes(turns[middle..])
}

internal proof fn varint_is_short(number: Size) { claim leb128.encoding(number).size <= 9 }
