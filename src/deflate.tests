import gzip

test "both codes are complete" {
  for sizes in [symbol_sizes, distance_sizes] {
    expect sizes.sum(each => 1 << (15 - each)) == 1 << 15
  }
}

test "every byte, length and kind of distance reads back" {
  var out = copy block_start.0, cursor = block_start.1, expected = List<u8>()
  out.grow_to(10_000, 0)
  for byte in 0..256 {
    cursor.put(edit out, literal(u8(byte)))
    expected.push(u8(byte))
  }

  for length in 3..600 {
    distance = min((4 + length % 4) * 2.pow(length / 4 % 16) / 4, min(expected.size, max_distance))
    cursor.put_repeat(edit out, length, distance)
    for _ in 0..length { expected.push(expected[expected.size - distance]) }
  }

  end_block(edit out, cursor)
  expect gzip.decompress(concat([out, last_block]), format: :raw) == expected
}
