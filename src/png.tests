import codec

expect adler32("Wikipedia") == 0x11e60398

test "matches a PNG that was made with Python's zlib" {
  expect codec.hex(encode(Picture { columns: 1, rows: 2, bytes: copy "abcdef".bytes }))
    == "89504e470d0a1a0a0000000d494844520000000100000002080200000016e321700000001349"
      + "4441547801010800f7ff006162630064656609460256782552460000000049454e44ae426082"
}

test "only the last block is marked as the last" {
  expect zlib_stored(List.filled(max_block, u8(7)))[2] == 1
  stream = zlib_stored(List.filled(max_block + 1, u8(7)))
  expect stream[2] == 0 and stream[7 + max_block..13 + max_block] == [1, 1, 0, 0xfe, 0xff, 7]
}
