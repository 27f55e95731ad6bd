// Writes a picture as a PNG file, with no compression.

import crc { crc32 }
import shading { Rgb }

const signature: [u8; 8] = [0x89, 'P', 'N', 'G', '\r', '\n', 0x1a, '\n']
const max_block = 65_535

pub fn encode(colors: [Rgb], width: Int) -> List<u8> {
  require width > 0

  var header = List<u8>()
  header.put_be32(u32(width))
  header.put_be32(u32(colors.size / width))
  header.extend([8, 2, 0, 0, 0])  // 8 bits each of red, green and blue

  var rows = List<u8>()
  for row in colors.chunks(width) {
    rows.push(0)  // The row has no filter.
    for color in row {
      shown = color.to_srgb()
      for level in [shown.r, shown.g, shown.b] {
        rows.push(u8((level * 255.0 + 0.5).to_int_clamped(0, 255)))
      }
    }
  }

  concat([signature, chunk("IHDR", header), chunk("IDAT", zlib_stream(rows)), chunk("IEND", "")])
}

fn chunk(kind: Str, contents: [u8]) -> List<u8> {
  body = concat([kind, contents])
  concat([u32(contents.size).be_bytes(), body, crc32(0, body).be_bytes()])
}

fn zlib_stream(bytes: [u8]) -> List<u8> {
  var out: List<u8> = [0x78, 0x01]
  for start in 0..bytes.size by max_block {
    end = min(start + max_block, bytes.size)
    out.push(if end == bytes.size { 1 } else { 0 })
    out.put_le16(u16(end - start))
    out.put_le16(~u16(end - start))
    out.extend(bytes[start..end])
  }

  // This is the Adler-32 checksum.
  var low = 1, high = 0
  for byte in bytes {
    low = (low + Int(byte)) % 65_521
    high = (high + low) % 65_521
  }

  out.put_be32(u32(high * 65_536 + low))
  out
}
