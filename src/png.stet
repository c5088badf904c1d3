// Wraps a picture as an uncompressed PNG, which is how an SVG can hold it.
import crc
import ./paint { Picture }

pub fn encode(picture: Picture) -> List<u8> {
  var header = List<u8>()
  header.put_be32(u32(picture.columns))
  header.put_be32(u32(picture.rows))
  header.extend([8, 2, 0, 0, 0])  // 8 bits for each of red, green and blue, with no interlacing.

  var rows = List<u8>()
  for row in picture.bytes.chunks(picture.columns * 3) {
    rows.push(0)  // The row isn't filtered.
    rows.extend(row)
  }

  var png: List<u8> = [0x89, 'P', 'N', 'G', '\r', '\n', 0x1a, '\n']
  add_chunk(edit png, "IHDR", header)
  add_chunk(edit png, "IDAT", zlib_stored(rows))
  add_chunk(edit png, "IEND", [])
  png
}

fn add_chunk(edit png: List<u8>, name: Str, contents: [u8]) {
  png.put_be32(u32(contents.size))
  png.extend(name)
  png.extend(contents)
  png.put_be32(crc.crc32(crc.crc32(0, name), contents))
}

const max_block = 0xffff

// A zlib stream (RFC 1950) of stored blocks (RFC 1951, section 3.2.4).
fn zlib_stored(bytes: [u8]) -> List<u8> {
  require not bytes.is_empty()

  var stream: List<u8> = [0x78, 0x01]
  for start in 0..bytes.size by max_block {
    end = min(start + max_block, bytes.size)
    stream.push(if end == bytes.size { 1 } else { 0 })
    stream.put_le16(u16(end - start))
    stream.put_le16(~u16(end - start))
    stream.extend(bytes[start..end])
  }

  stream.put_be32(adler32(bytes))
  stream
}

fn adler32(bytes: [u8]) -> u32 {
  var low = 1, high = 0
  for byte in bytes {
    low = (low + byte) % 65521
    high = (high + low) % 65521
  }

  u32(high * 65536 + low)
}
