// Writes a picture as a PNG file, from just the pixels that differ from the ones above them.
//
// PNG's "up" filter gives each byte as its difference from the one above, so all the other pixels
// are runs of zeros, which are never stored or read.
import crc
import ./camera { Side }
import ./deflate { Code, Cursor, join, literal }

// Red is in the low byte, and then green and blue.
pub type Color = u32

const signature: [u8; 8] = [0x89, 'P', 'N', 'G', '\r', '\n', 0x1a, '\n']
const zlib_header: [u8; 2] = [0x78, 1]
const bit_depth = 8
const truecolor = 2
const filter_up = 2
const adler_modulus = 65_521

// Subtracts each byte by itself, modulo 256.
pub inline fn difference(color: Color, above: Color) -> Color {
  ((color | 0x80_8080) -% (above & 0x7f_7f7f)) ^ ((color ^ ~above) & 0x80_8080)
}

// A pixel whose color isn't that of the pixel above it. The row above the first is black.
pub data Change { difference: Color, column: u32 }

// Some rows of the picture, compressed. The rest is for Adler's checksum of the bytes before they
// were compressed: their number, their sum, and the sum of each times its distance from the end.
pub data Piece { bytes: List<u8>, size: Int, sum: Int, weighted_sum: Int }

// A change as the encoder keeps it. From the lowest, it has 24 bits for its difference, 16 for the
// number of unchanged pixels before it, and 24 for its place among the piece's bytes.
type Token = u64

inline fn difference_of(token: Token) -> u64 { token & 0xff_ffff }

inline fn gap_of(token: Token) -> Int { Int((token >> 24) & 0xffff) }

inline fn place_of(token: Token) -> Int { Int(token >> 40) }

// Tokens that have the same pattern stand for the same bytes.
inline fn pattern_of(token: Token) -> u64 { token & 0xff_ffff_ffff }

// So many rows of the widest picture have places that fit in a token.
pub const max_piece_rows = 682

// Each row's tokens are followed by a few of these, whose gap is wider than any picture.
const row_end: Token = 0xff_ff00_0000
const lookahead = 3

const hash_bits = 10

pub type Encoder {
  width: Side,
  rows: Size = 0,
  out: List<u8> = deflate.block_start.0,
  cursor: Cursor = deflate.block_start.1,
  // The last row's tokens and then this one's. `first_token` were before those.
  tokens: List<Token> = [],
  first_token: Size = 0,
  // The number of the latest token that had each hash.
  latest: [u32; 1 << hash_bits] = [0; 1 << hash_bits],
  sum: Int = 0,
  // The sum of each byte times its place.
  moment: Int = 0,
}

pub fn Encoder.new(width: Side) -> Encoder { Encoder { width } }

// The changes are in order from the left.
pub fn Encoder.add_row(edit self, changes: [Change]) {
  require @rows < max_piece_rows

  start = @rows * (3 * @width + 1)
  kept = @tokens.size
  @tokens.grow_by(changes.size + lookahead, row_end)
  (sum, moment) = tokenize(changes, u32(start + 1), edit @tokens[kept..kept + changes.size])
  @sum += filter_up + sum
  @moment += filter_up * start + moment

  // A change and the gap before it take under 12 bytes, apart from the longest matches of zeros.
  @out.grow_to(@cursor.at + 12 * (changes.size + 1) + @width / 64 + deflate.slack, 0)
  unchanged = @width - (if changes.last() is some(last) { Int(last.column) + 1 } else { 0 })
  @cursor = put_row(@tokens, kept, unchanged, @first_token, edit @latest, edit @out, @cursor)
  @tokens.remove_range(0, kept)
  @first_token += kept
  @rows += 1
}

// Also returns the sum of the changes' bytes, and of each byte times its place.
simd fn tokenize(changes: [Change], start: u32, edit tokens: [Token]) -> (Int, Int) {
  require tokens.size == changes.size

  var sum: u64 = 0, moment: u64 = 0, next_column: u32 = 0
  for i in 0..changes.size {
    Change { difference, column } = changes[i]
    place = u64(start + 3 * column)
    tokens[i] = u64(difference) | (u64(column - next_column) << 24) | (place << 40)
    next_column = column + 1
    (red, green, blue) = (difference & 255, (difference >> 8) & 255, difference >> 16)
    sum += u64(red + green + blue)
    moment += u64(red + green + blue) * place + u64(green + 2 * blue)
  }

  (Int(sum), Int(moment))
}

// Writes the tokens from `first` on, and then `unchanged` more pixels.
simd fn put_row(
  tokens: [Token],
  first: Size,
  unchanged: Int,
  first_token: Size,
  edit latest: [u32; 1 << hash_bits],
  edit out: [u8],
  start: Cursor,
) -> Cursor {
  var cursor = start, at = first
  cursor.put(edit out, literal(filter_up))
  while at + lookahead < tokens.size {
    (token, next) = (tokens[at], pattern_of(tokens[at + 1]))
    difference = difference_of(token)
    put_gap(edit cursor, edit out, gap_of(token))

    // Smooth shading is already cheap to write, and is only worth matching in a long run.
    is_run =
      pattern_of((next ^ difference) | (tokens[at + 2] ^ next) | (tokens[at + 3] ^ next)) == 0
    if is_run | (not is_slight(difference)) {
      hash = Int(((difference | (next << 24)) *% 0x9e37_79b9_7f4a_7c15) >> (64 - hash_bits))
      earlier = Int(replace(edit latest[hash], u32(first_token + at))) - first_token
      count = if 0 <= earlier < at { count_repeated(tokens, earlier, at) } else { 0 }
      if count > 0 {
        length = place_of(tokens[at + count - 1]) + 3 - place_of(token)
        cursor.put_repeat(edit out, length, place_of(token) - place_of(tokens[earlier]))
        at += count
        continue
      }
    }

    (red, green) = (literal(u8.wrap(difference)), literal(u8.wrap(difference >> 8)))
    cursor.put(edit out, join(join(red, green), literal(u8(difference >> 16))))
    at += 1
  }

  put_gap(edit cursor, edit out, unchanged)
  cursor
}

// Whether the three bytes are all 0 or 1, or all 0 or -1.
inline fn is_slight(difference: u64) -> Bool {
  odd = difference & 0x01_0101
  (difference == odd) | (difference == odd * 255)
}

// Counts the tokens from `at` that can be copied from those at `earlier`, without the first's gap.
inline fn count_repeated(tokens: [Token], earlier: Int, at: Int) -> Int {
  if difference_of(tokens[earlier]) != difference_of(tokens[at])
      or pattern_of(tokens[earlier]) == row_end
      or place_of(tokens[at]) - place_of(tokens[earlier]) > deflate.max_distance {
    return 0
  }

  var count = 1
  while at + count + lookahead < tokens.size
      and pattern_of(tokens[at + count] ^ tokens[earlier + count]) == 0 {
    count += 1
  }

  count
}

// The shortest code for each small number of unchanged pixels.
const short_gaps: List<Code> = List.filled_by(deflate.max_match / 3 + 1, pixels => {
  if pixels < 2 {
    times(3 * pixels, literal(0))
  } else {
    join(literal(0), deflate.repeat(3 * pixels - 1, 1))
  }
})

const longest_zeros: Code = deflate.repeat(deflate.max_match, 1)
const most_at_once = deflate.max_code_bits / deflate.size(longest_zeros)
const long_gaps: List<Code> = List.filled_by(most_at_once + 1, count => times(count, longest_zeros))

fn times(count: Int, code: Code) -> Code {
  if count == 0 { 0 } else { join(code, times(count - 1, code)) }
}

inline fn put_gap(edit cursor: Cursor, edit out: [u8], pixels: Int) {
  if pixels < short_gaps.size {
    cursor.put(edit out, short_gaps[pixels])
    return
  }

  per_match = deflate.max_match / 3
  var matches = (pixels - 1) / per_match
  cursor.put(edit out, short_gaps[pixels - matches * per_match])
  while matches > 0 {
    cursor.put(edit out, long_gaps[min(matches, most_at_once)])
    matches -= most_at_once
  }
}

pub fn Encoder.finish(take self) -> Piece {
  deflate.end_block(edit @out, @cursor)
  size = @rows * (3 * @width + 1)
  Piece {
    bytes: copy @out[..],
    size,
    sum: @sum % adler_modulus,
    weighted_sum: (@sum * size - @moment) % adler_modulus,
  }
}

// Passes the file to `add`. The pieces have all the picture's rows, from the top.
pub fn write<E>(width: Side, height: Side, pieces: [Piece], add: fn([u8]) fails E) {
  var header = List<u8>()
  header.put_be32(u32(width))
  header.put_be32(u32(height))
  header.extend([bit_depth, truecolor, 0, 0, 0])

  checksum = adler(pieces).be_bytes()
  var stream: List<[u8]> = [zlib_header[..]]
  for piece in pieces { stream.push(piece.bytes) }
  stream.extend([deflate.last_block[..], checksum[..]])

  add(signature)
  put_chunk("IHDR", [header[..]], add)
  put_chunk("IDAT", stream, add)
  put_chunk("IEND", [], add)
}

fn adler(pieces: [Piece]) -> u32 {
  var low = 1, high = 0
  for piece in pieces {
    high = (high + low * piece.size + piece.weighted_sum) % adler_modulus
    low = (low + piece.sum) % adler_modulus
  }

  u32((high << 16) | low)
}

fn put_chunk<E>(kind: Str, contents: [[u8]], add: fn([u8]) fails E) {
  add(u32(contents.sum(bytes => bytes.size)).be_bytes())
  add(kind)
  var checksum = crc.crc32(0, kind)
  for bytes in contents {
    add(bytes)
    checksum = crc.crc32(checksum, bytes)
  }

  add(checksum.be_bytes())
}
