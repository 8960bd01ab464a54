// Writes a looping GIF of 32 colors, one piece at a time: a header, some frames and the trailer.
import ./lzw { color_bits, color_count }

pub data Color { red: u8, green: u8, blue: u8 }

pub const trailer: [u8] = [0x3b]

pub fn header(width: u16, height: u16, palette: [Color]) -> List<u8> {
  require palette.size == color_count

  var out = copy "GIF89a".bytes
  out.put_le16(width)
  out.put_le16(height)
  out.extend([0xf0 | (color_bits - 1), 0, 0])  // One palette serves every frame.
  for color in palette { out.extend([color.red, color.green, color.blue]) }

  // This extension makes it loop forever.
  out.extend([0x21, 0xff, 11])
  out.extend("NETSCAPE2.0")
  out.extend([3, 1, 0, 0, 0])
  out
}

// Adds a whole picture, which is shown for this many hundredths of a second.
pub fn add_frame(edit out: List<u8>, width: u16, height: u16, compressed: [u8], hundredths: u16) {
  out.extend([0x21, 0xf9, 4, 0b100])  // a graphic control block, with no transparency
  out.put_le16(hundredths)
  out.extend([0, 0])

  out.extend([0x2c, 0, 0, 0, 0])  // an image, at the top left corner
  out.put_le16(width)
  out.put_le16(height)
  out.extend([0, color_bits])
  for block in compressed.chunks(255) {
    out.push(u8(block.size))
    out.extend(block)
  }

  out.push(0)
}
