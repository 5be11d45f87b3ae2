import gzip
import random

fn file_of(width: Side, rows: [List<Change>], piece_rows: Int) -> List<u8> {
  var encoder = Encoder(width)
  pieces = rows.chunks(piece_rows).map(some_rows => {
    for row in some_rows { encoder.add_row(row) }
    encoder.take_piece()
  })

  var file = List<u8>()
  write(width, rows.size, pieces, bytes => file.extend(bytes))
  file
}

fn check_round_trip(width: Side, rows: [List<Change>], piece_rows: Int) {
  var expected = List<u8>()
  for row in rows {
    var line = List.filled(3 * width, u8(0))
    for change in row {
      line[3 * change.column..][..3].copy_from(change.difference.le_bytes()[..3])
    }

    expected.append(concat([[2], line]))
  }

  file = file_of(width, rows, piece_rows)
  expect gzip.decompress(file[41..file.size - 16], format: :zlib) == expected
}

test "the format, worked by hand" {
  rows: List<List<Change>> = [
    [Change { difference: difference(0x1e_140a, 0), column: 0 }],
    [Change { difference: difference(0x1e_130b, 0x1e_140a), column: 0 }],
  ]
  file = file_of(1, rows, 2)
  expect file[..16] == concat([[0x89], "PNG\r\n\u{1a}\n", [0, 0, 0, 13], "IHDR"])
  expect file[16..29] == [0, 0, 0, 1, 0, 0, 0, 2, 8, 2, 0, 0, 0]
  expect file.be32(33) == u32(file.size - 57) and file[37..41] == "IDAT".bytes
  expect gzip.decompress(file[41..file.size - 16], format: :zlib) == [2, 10, 20, 30, 2, 1, 255, 0]
  expect file.last_items(12) == concat([[0, 0, 0, 0], "IEND", [0xae, 0x42, 0x60, 0x82]])
}

test "each byte is subtracted by itself" (a: [u8; 3], b: [u8; 3]) {
  found = difference(u32(a.load_le64_padded()), u32(b.load_le64_padded()))
  expect found.le_bytes() == [a[0] -% b[0], a[1] -% b[1], a[2] -% b[2], 0]
}

test "rows of noise, shading, runs and patterns read back" (seed: u64) {
  var rng = random.new(seed), rows = List<List<Change>>()
  width = [1, 2, 87, 700, 8192][rng.below(5)]
  palette: [Color; 6] = [0x01_0101, 0xff_00ff, 0x40_3020, 0xc0_d0e0, 1, 0]
  for _ in 0..1 + rng.below(8) {
    (step, jitter) = ([1, 2, 86, 87, 88, 173][rng.below(6)], [1, 1, 2, 300, 9000][rng.below(5)])
    variety = rng.below(palette.size + 1)
    var row = List<Change>(), column = rng.below(jitter)
    while column < width {
      difference = if variety == 0 { u32(rng.below(1 << 24)) } else { palette[rng.below(variety)] }
      row.push(Change { difference, column: u32(column) })
      column += step + rng.below(jitter)
    }

    rows.push(row)
  }

  check_round_trip(width, rows, 1 + rng.below(8))
}

test "a repeat just inside or outside DEFLATE's window" {
  first = Change { difference: 0x40_3020, column: 0 }
  check_round_trip(8192, [[first], [Change { ..first, column: each(2730, 2731) }]], 2)
}
