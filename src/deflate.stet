// Writes the bits of a DEFLATE stream (RFC 1951).
//
// Every block has the same Huffman codes, which suit the differences between a cutaway's rows. So
// nothing has to be counted first, and the tables are made when the program is built.

// Up to 56 bits, to be written lowest first. Their number is in the low byte, and they're above it.
pub type Code = u64

pub const max_code_bits = 56
pub const max_match = 258
pub const max_distance = 32_768

pub inline fn code(bits: u64, count: Int) -> Code { (bits << 8) | u64(count) }

pub inline fn size(code: Code) -> Int { Int(code & 63) }

pub inline fn join(first: Code, second: Code) -> Code {
  first + (second & 63) + ((second & ~255) << size(first))
}

const end_of_block = 256

// About how often each symbol comes up. They're the bytes, the end of a block, and then the lengths
// of matches.
table symbol_weight(symbol: Int) -> Int {
  0                       => 880
  1 or 255                => 330
  2 or 254                => 24
  3..=4 or 252..=253      => 12
  5..=256                 => 2
  257..=258 or 261 or 264 => 2
  259..=270               => 20
  285                     => 880
  else                    => 8
}

// The first distance is 1, which repeats a zero.
table distance_weight(symbol: Int) -> Int {
  0            => 400
  28           => 100
  2 or 10..=22 => 8
  else         => 1
}

const symbol_sizes: List<Int> = huffman_sizes(List.filled_by(286, symbol_weight))
const distance_sizes: List<Int> = huffman_sizes(List.filled_by(30, distance_weight))
const symbols: List<Code> = canonical(symbol_sizes)
const distance_symbols: List<Code> = canonical(distance_sizes)

// Joins the two lightest groups of symbols until there's one, and each join costs them a bit.
fn huffman_sizes(weights: [Int]) -> List<Int> {
  var sizes = List.filled(weights.size, 0)
  var groups = List.filled_by(weights.size, symbol => (weights[symbol], List.filled(1, symbol)))
  groups.sort_by(group => -group.0)
  while groups.pop() is some(lightest) and groups.pop() is some(next) {
    (weight, members) = (lightest.0 + next.0, lightest.1 + next.1)
    for symbol in members { sizes[symbol] += 1 }
    groups.insert(groups.partition_point(group => group.0 > weight), (weight, members))
  }

  sizes
}

// The format assigns codes in order of size, and writes each from its highest bit.
fn canonical(sizes: [Int]) -> List<Code> {
  var codes = List.filled(sizes.size, Code(0)), next: u64 = 0
  for count in 1..=15 {
    for symbol, each in sizes {
      if each != count { continue }
      codes[symbol] = code(next.reverse_bits() >> (64 - count), count)
      next += 1
    }

    next *= 2
  }

  codes
}

pub inline fn literal(byte: u8) -> Code { symbols[byte] }

fn length_code(length: Int) -> Code {
  if length == max_match { return symbols[285] }
  beyond = u64(length - 3)
  extra = max(beyond.bit_width() - 3, 0)
  join(symbols[257 + 4 * extra + Int(beyond >> extra)], low_bits(beyond, extra))
}

const lengths: List<Code> = List.filled_by(max_match - 2, each => length_code(each + 3))

inline fn low_bits(bits: u64, count: Int) -> Code { code(bits & ((u64(1) << count) - 1), count) }

// Repeats `length` bytes from `distance` bytes back.
pub inline fn repeat(length: Int, distance: Int) -> Code {
  require 3 <= length <= max_match, 1 <= distance <= max_distance

  beyond = u64(distance - 1)
  extra = max(beyond.bit_width() - 2, 0)
  symbol = distance_symbols[2 * extra + Int(beyond >> extra)]
  join(lengths[length - 3], join(symbol, low_bits(beyond, extra)))
}

// A place in a buffer. The bits that don't fill a byte yet are also kept in `pending`.
pub data Cursor { at: Size = 0, pending: u64 = 0, pending_count: Leftover = 0 }

type Leftover = Int where 0 <= it < 8

// A write needs this many bytes of room, however few it uses.
pub const slack = 8

pub inline fn Cursor.put(edit self, edit out: [u8], code: Code) {
  bits = @pending | ((code >> 8) << @pending_count)
  count = @pending_count + size(code)
  out.store_le64(@at, bits)
  @at += count >> 3
  @pending = bits >> (count & ~7)
  @pending_count = count & 7
}

// Repeats any number of bytes from `distance` bytes back.
pub inline fn Cursor.put_repeat(edit self, edit out: [u8], length: Int, distance: Int) {
  require length >= 3

  var left = length
  if left > max_match {
    longest = repeat(max_match, distance)
    while left >= max_match + 3 {
      @put(edit out, longest)
      left -= max_match
    }

    if left > max_match {
      @put(edit out, repeat(5, distance))
      left -= 5
    }
  }

  @put(edit out, repeat(left, distance))
}

// The bytes that begin every block, and the place after them.
pub const block_start: (List<u8>, Cursor) = describe_codes()

// The sizes of the codes are written in a code of their own, in which 16 repeats the last size.
fn describe_codes() -> (List<u8>, Cursor) {
  own_sizes = [5, 5, 5, 5, 5, 5, 5, 5, 5, 5, 5, 5, 5, 5, 5, 5, 1, 0, 0]
  own_codes = canonical(own_sizes)
  var out = List.filled(256, u8(0)), cursor = Cursor {}

  // It isn't the last block, and it has its own codes, for every symbol.
  for each in [code(0, 1), code(2, 2), code(29, 5), code(29, 5), code(15, 4)] {
    cursor.put(edit out, each)
  }

  for symbol in [16, 17, 18, 0, 8, 7, 9, 6, 10, 5, 11, 4, 12, 3, 13, 2, 14, 1, 15] {
    cursor.put(edit out, code(u64(own_sizes[symbol]), 3))
  }

  sizes = symbol_sizes + distance_sizes
  for run in sizes.chunks_by(each => each) {
    var left = run.size
    while left > 0 {
      count = if left == run.size or left < 3 { 1 } else { min(left, 6) }
      cursor.put(edit out, own_codes[if count == 1 { run[0] } else { 16 }])
      if count > 1 { cursor.put(edit out, code(u64(count - 3), 2)) }
      left -= count
    }
  }

  out.truncate(cursor.at)
  (out, cursor)
}

// Ends a block on a whole byte, by adding an empty stored one, so that blocks can be joined.
pub fn end_block(edit out: List<u8>, start: Cursor) {
  var cursor = start
  out.grow_to(cursor.at + slack, 0)
  cursor.put(edit out, join(symbols[end_of_block], code(0, 3)))
  out.truncate(cursor.at + cursor.pending_count.sign())
  out.extend([0, 0, 0xff, 0xff])
}

// An empty block that's marked as the last.
pub const last_block: [u8; 2] = [3, 0]
