fn encoded(move: NewMove) -> List<u8> {
  var pool = Pool.new(u32(chunks.needed_for(move.encoded_size())))
  var end = pool.start_chain(), out = List<u8>()
  first = end.chunk
  move.write(edit pool, edit end)
  pool.copy_to(first, 0, end.offset, edit out)
  out
}

test "a move's bytes, worked by hand" {
  expect encoded(NewMove { input: "up", draws: [5, 300], fingerprint: 0x0403_0201 })
    == [2, 'u', 'p', 2, 5, 0xac, 0x02, 1, 2, 3, 4]
}

test "a fingerprint is the low half of the published XXH64" {
  expect fingerprint_of("") == 0x51d8_e999
  expect fingerprint_of("abc") == 0xad77_0999
}

test "a move reads back, and has the size that was predicted" (
  input: List<u8>,
  draws: List<u64>,
  fingerprint: u32,
) {
  written = NewMove { input, draws, fingerprint }
  bytes = encoded(written)
  expect bytes.size == written.encoded_size()

  var listed = List<u8>()
  written.put(edit listed)
  expect listed == bytes

  var reader = cursor.new(bytes)
  move = read(edit reader)
  expect move.input == input and move.draws() == draws and move.fingerprint == fingerprint
  expect reader.is_at_end()
}

test "a varint's size is right on both sides of every power of two" {
  power = u64(1) << each(0..64)
  number = each(power - 1, power)
  var expected = List<u8>()
  leb128.put(edit expected, number)
  expect varint_size(number) == expected.size
}
