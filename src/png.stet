// Writes a picture as a PNG file, from just the pixels that differ from the ones above them.
//
// PNG's "up" filter gives each byte as its difference from the one above, so all the other pixels
// are runs of zeros, which are never stored or read.
import crc
import ./camera { Side }
import ./deflate { Code, Cursor, join, literal }
import ./room

// Red is in the low byte, and then green and blue.
pub type Color = u32

const signature: [u8; 8] = [0x89, 'P', 'N', 'G', '\r', '\n', 0x1a, '\n']
const zlib_header: [u8; 2] = [0x78, 1]
const bit_depth = 8
const truecolor = 2
const filter_up = 2
const adler_modulus = 65_521

// Subtracts each byte by itself, modulo 256.
pub inline fn difference(color: Color, above: Color) -> Color {
  ((color | 0x80_8080) -% (above & 0x7f_7f7f)) ^ ((color ^ ~above) & 0x80_8080)
}

// A pixel whose color isn't that of the pixel above it. The row above the first is black.
pub data Change { difference: Color, column: Column }

pub type Column = u32 where it < 8192

// Some rows of the picture, compressed. The rest is for Adler's checksum of the bytes before they
// were compressed: their number, their sum, and the sum of each times its distance from the end.
pub data Piece { bytes: List<u8> = [], size: Int = 0, sum: Int = 0, weighted_sum: Int = 0 }

// A row is its filter, and three bytes for each pixel.
pub spec fn row_size(width: Int) -> Int { 3 * width + 1 }

// A change as the encoder keeps it. From the lowest, it has 24 bits for its difference, 13 for the
// number of unchanged pixels before it, 11 for its place in `shortcuts`, and 16 for its column.
type Token = u64

inline fn difference_of(token: Token) -> u64 { token & 0xff_ffff }

inline fn gap_of(token: Token) -> Int { Int((token >> 24) & 0x1fff) }

inline fn shortcut_of(token: Token) -> Int { Int((token >> 37) & 0x7ff) }

inline fn column_of(token: Token) -> Int { Int(token >> 48) }

// Tokens that have the same pattern stand for the same bytes.
inline fn pattern_of(token: Token) -> u64 { token <<% 16 }

// Each row's tokens are followed by this, whose pattern no change has.
const row_end: Token = 0xffff_ff00_0000

const hash_bits = 10

pub type Encoder {
  pub readonly width: Side,
  pub readonly rows: Size = 0,
  // This always begins with the start of a block.
  out: List<u8>,
  cursor: Cursor = deflate.block_start.1,
  // The last row's tokens and then this one's. `first_token` were before those.
  tokens: List<Token>,
  first_token: Size = 0,
  // The number of the latest token that had each hash.
  latest: [u32; 1 << hash_bits] = [0; 1 << hash_bits],
  sum: Int = 0,
  // The sum of each byte times its place.
  moment: Int = 0,
}

pub fn Encoder.new(width: Side) -> Encoder {
  var out = room.list_for<u8>(32 * width)
  out.extend(deflate.block_start.0)
  Encoder { width, out, tokens: room.list_for<Token>(2 * (width + batch)) }
}

// The changes are in order from the left.
pub fn Encoder.add_row(edit self, changes: [Change]) {
  claim @rows == old @rows + 1, @width == old @width

  (start, kept) = (@rows * (3 * @width + 1), @tokens.size)
  (sum, moment) = tokenize(changes, edit @tokens)
  @sum += filter_up + sum
  @moment = (@moment + filter_up * start + sum * (start + 1) + moment) % adler_modulus

  // A change and the gap before it take under 12 bytes, apart from the longest matches of zeros.
  @out.grow_to(@cursor.at + 12 * (changes.size + 1) + @width / 64 + deflate.slack, 0)
  @cursor = put_row(@tokens, kept, @width, @first_token, edit @latest, edit @out, @cursor)
  @tokens.remove_range(0, kept)
  @first_token += kept
  @rows += 1
}

const batch = 16

// Adds a row's tokens. Returns the sum of its bytes, and of each byte times its place in the row.
simd fn tokenize(changes: [Change], edit tokens: List<Token>) -> (Int, Int) {
  end = tokens.size + changes.size

  // A lane gets at most 512 changes, so its sums fit.
  var sums = [u32(0); batch], by_column = [u32(0); batch], by_channel = [u32(0); batch]
  var next_column: u32 = 0, group = [Change { difference: 0, column: 0 }; batch]
  for at in 0..changes.size by batch {
    count = min(changes.size - at, batch)
    if count < batch { group[..count].copy_from(changes[at..]) }
    source = if count < batch { group[..] } else { changes[at..at + batch] }
    var differences = [Color(0); batch], columns = [u32(0); batch], gaps = [u32(0); batch]
    for k in 0..batch {
      (differences[k], columns[k]) = (source[k].difference, source[k].column)
    }

    // The gap wraps in a lane past the row's end, whose token is dropped.
    for k in 0..batch { gaps[k] = columns[(k + batch - 1) % batch] + 1 }
    for k in 0..batch {
      gaps[k] = columns[k] -% (if k == 0 { next_column } else { gaps[k] })
    }

    next_column = source[batch - 1].column + 1

    var lows = [u32(0); batch], highs = [u32(0); batch], made = [Token(0); batch]
    for k in 0..batch {
      (difference, gap) = (differences[k], gaps[k])
      lows[k] = difference | (gap <<% 24)
      highs[k] = (gap >> 8) | (shortcut(gap, difference) << 5) | (columns[k] << 16)
      (red, green, blue) = (difference & 255, (difference >> 8) & 255, (difference >> 16) & 255)
      sums[k] += red + green + blue
      by_column[k] += (red + green + blue) * columns[k]
      by_channel[k] += green + 2 * blue
    }

    for k in 0..batch { made[k] = u64(lows[k]) | (u64(highs[k]) << 32) }
    tokens.extend(made)
  }

  tokens.truncate(end)
  tokens.push(row_end)
  var sum = 0, moment = 0
  for k in 0..batch {
    sum += Int(sums[k])
    moment += 3 * Int(by_column[k]) + Int(by_channel[k])
  }

  (sum, moment)
}

// Smooth shading moves some of a pixel's bytes up by 1, or else down. Such a change and a short gap
// have one code, and this is its place in `shortcuts`. For any other change, it's 0.
inline fn shortcut(gap: u32, difference: Color) -> u32 {
  odd = difference & 0x01_0101
  channels = (odd | (odd >> 7) | (odd >> 14)) & 7
  is_down = difference == (odd << 8) - odd
  place = ((gap & 127) << 4) | channels | (if is_down { 8 } else { 0 })
  if (gap < short_gap_count) & (is_down | (difference == odd)) { place } else { 0 }
}

const shortcuts: List<Code> = List.filled_by(1 << 11, place => {
  step = if place & 8 == 0 { literal(1) } else { literal(255) }
  var code = short_gaps.get(place >> 4) else 0
  for channel in 0..3 {
    code = join(code, if (place >> channel) & 1 == 1 { step } else { literal(0) })
  }

  code
})

// Writes the row whose tokens start at `first`.
simd fn put_row(
  tokens: [Token],
  first: Size,
  width: Side,
  first_token: Size,
  edit latest: [u32; 1 << hash_bits],
  edit out: [u8],
  start: Cursor,
) -> Cursor {
  var cursor = start, at = first
  last = tokens.size - 1
  cursor.put(edit out, literal(filter_up))
  while at < last {
    token = tokens[at]

    // Shading is already cheap to write, and is only worth matching in a long run.
    if shortcut_of(token) != 0 and not starts_run(tokens, at) {
      cursor.put(edit out, shortcuts[shortcut_of(token)])
      at += 1
      continue
    }

    put_gap(edit cursor, edit out, gap_of(token))
    difference = difference_of(token)
    key = difference | (difference_of(tokens[at + 1]) << 24)
    hash = Int((key *% 0x9e37_79b9_7f4a_7c15) >> (64 - hash_bits))
    earlier = Int(replace(edit latest[hash], u32(first_token + at))) - first_token
    if 0 <= earlier < at and difference_of(tokens[earlier]) == difference and earlier != first - 1 {
      rows_back = if earlier < first { 3 * width + 1 } else { 0 }
      distance = rows_back + 3 * (column_of(token) - column_of(tokens[earlier]))
      if distance <= deflate.max_distance {
        end = end_of_repeat(tokens, at + 1, at - earlier)
        cursor.put_repeat(
          edit out,
          3 * (column_of(tokens[end - 1]) - column_of(token) + 1),
          distance,
        )
        at = end
        continue
      }
    }

    (red, green) = (literal(u8.wrap(difference)), literal(u8.wrap(difference >> 8)))
    cursor.put(edit out, join(join(red, green), literal(u8(difference >> 16))))
    at += 1
  }

  put_gap(
    edit cursor,
    edit out,
    if first == last { width } else { width - 1 - column_of(tokens[last - 1]) },
  )
  cursor
}

const shortest_run = 8

// This is a guess, from two of the pixels that follow.
inline fn starts_run(tokens: [Token], at: Size) -> Bool {
  at + shortest_run < tokens.size
    and tokens[at + shortest_run] -% tokens[at] == shortest_run << 48
    and tokens[at + 1] -% tokens[at] == 1 << 48
}

// Finds the first token from `start` on that's unlike the one `back` before it.
inline fn end_of_repeat(tokens: [Token], start: Size, back: Size) -> Size {
  var end = start
  while pattern_of(tokens[end] ^ tokens[end - back]) == 0 and tokens[end] != row_end { end += 1 }
  end
}

const short_gap_count = deflate.max_match / 3 + 1

// The shortest code for each small number of unchanged pixels.
const short_gaps: List<Code> = List.filled_by(short_gap_count, pixels => {
  if pixels < 2 {
    times(3 * pixels, literal(0))
  } else {
    join(literal(0), deflate.repeat(3 * pixels - 1, 1))
  }
})

const longest_zeros: Code = deflate.repeat(deflate.max_match, 1)
const most_at_once = deflate.max_code_bits / deflate.size(longest_zeros)
const long_gaps: List<Code> = List.filled_by(most_at_once + 1, count => times(count, longest_zeros))

fn times(count: Int, code: Code) -> Code {
  if count == 0 { 0 } else { join(code, times(count - 1, code)) }
}

inline fn put_gap(edit cursor: Cursor, edit out: [u8], pixels: Int) {
  if pixels < short_gap_count {
    cursor.put(edit out, short_gaps[pixels])
    return
  }

  per_match = deflate.max_match / 3
  var matches = (pixels - 1) / per_match
  cursor.put(edit out, short_gaps[pixels - matches * per_match])
  while matches > 0 {
    cursor.put(edit out, long_gaps[min(matches, most_at_once)])
    matches -= most_at_once
  }
}

// Returns the rows that were added, and starts afresh. A piece never refers to another.
pub fn Encoder.take_piece(edit self) -> Piece {
  claim result.size == old @rows * row_size(@width), @rows == 0, @width == old @width

  deflate.end_block(edit @out, @cursor)
  size = @rows * (3 * @width + 1)
  piece = Piece {
    bytes: copy @out[..],
    size,
    sum: @sum % adler_modulus,
    weighted_sum: (@sum % adler_modulus * size - @moment).floor_mod(adler_modulus),
  }

  @tokens.clear()
  self = Encoder { width: @width, out: @out.take(), tokens: @tokens.take() }
  piece
}

// Passes the file to `add`. The pieces have all the picture's rows, from the top.
pub fn write<E>(width: Side, height: Side, pieces: [Piece], add: fn([u8]) fails E) {
  require pieces.sum(piece => piece.size) == height * (3 * width + 1)

  var header = List<u8>()
  header.put_be32(u32(width))
  header.put_be32(u32(height))
  header.extend([bit_depth, truecolor, 0, 0, 0])

  checksum = adler(pieces).be_bytes()
  var stream: List<[u8]> = [zlib_header[..]]
  for piece in pieces { stream.push(piece.bytes) }
  stream.extend([deflate.last_block[..], checksum[..]])

  add(signature)
  put_chunk("IHDR", [header[..]], add)
  put_chunk("IDAT", stream, add)
  put_chunk("IEND", [], add)
}

fn adler(pieces: [Piece]) -> u32 {
  var low = 1, high = 0
  for piece in pieces {
    high = (high + low * piece.size + piece.weighted_sum) % adler_modulus
    low = (low + piece.sum) % adler_modulus
  }

  u32((high << 16) | low)
}

fn put_chunk<E>(kind: Str, contents: [[u8]], add: fn([u8]) fails E) {
  add(u32(contents.sum(bytes => bytes.size)).be_bytes())
  add(kind)
  var checksum = crc.crc32(0, kind)
  for bytes in contents {
    add(bytes)
    checksum = crc.crc32(checksum, bytes)
  }

  add(checksum.be_bytes())
}
