test "the format, worked by hand" {
  file = encode(Picture { width: 1, height: 2, rgb: [10, 20, 30, 11, 19, 30] })
  expect file[..16] == concat([[0x89], "PNG\r\n\u{1a}\n", [0, 0, 0, 13], "IHDR"])
  expect file[16..29] == [0, 0, 0, 1, 0, 0, 0, 2, 8, 2, 0, 0, 0]
  expect file.be32(33) == u32(file.size - 57) and file[37..41] == "IDAT".bytes
  expect gzip.decompress(file[41..file.size - 16], format: :zlib) == [2, 10, 20, 30, 2, 1, 255, 0]
  expect file.last_items(12) == concat([[0, 0, 0, 0], "IEND", [0xae, 0x42, 0x60, 0x82]])
}
