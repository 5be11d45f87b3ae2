// Writes a picture as a PNG file.
import crc
import gzip
import ./camera { Side }

// Three bytes for each pixel, red first, in rows from the top.
pub data Picture { width: Side, height: Side, rgb: List<u8> } where rgb.size == 3 * width * height

const signature: [u8; 8] = [0x89, 'P', 'N', 'G', '\r', '\n', 0x1a, '\n']
const bit_depth = 8
const truecolor = 2
const filter_up = 2

pub fn encode(picture: Picture) -> List<u8> {
  var header = List<u8>()
  header.put_be32(u32(picture.width))
  header.put_be32(u32(picture.height))
  header.extend([bit_depth, truecolor, 0, 0, 0])

  var file = copy signature[..]
  put_chunk(edit file, "IHDR", header)
  put_chunk(edit file, "IDAT", gzip.compress(filtered(picture), :zlib, :fast))
  put_chunk(edit file, "IEND", [])
  file
}

// Gives each byte as its difference from the one above, which on a smooth face is nearly always 0.
fn filtered(picture: Picture) -> List<u8> {
  size = 3 * picture.width
  var lines = List.filled((size + 1) * picture.height, u8(0))
  lines.parallel_chunks(size + 1, (start, edit line) => {
    at = start / (size + 1) * size
    row = picture.rgb[at..at + size]
    line[0] = filter_up
    if at == 0 {
      line[1..].copy_from(row)
    } else {
      subtract(row, picture.rgb[at - size..at], edit line[1..])
    }
  })

  lines
}

fn subtract(row: [u8], above: [u8], edit out: [u8]) {
  require row.size == out.size, above.size == out.size

  for i in 0..out.size { out[i] = row[i] -% above[i] }
}

fn put_chunk(edit file: List<u8>, kind: Str, contents: [u8]) {
  file.put_be32(u32(contents.size))
  file.extend(kind)
  file.extend(contents)
  file.put_be32(crc.crc32(crc.crc32(0, kind), contents))
}
