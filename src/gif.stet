// Writes a looping GIF of 32 colors, one piece at a time: a header, some frames and the trailer.

const color_bits = 5
pub const color_count = 1 << color_bits

pub data Color { red: u8, green: u8, blue: u8 }

pub const trailer: [u8] = [0x3b]

pub fn header(width: u16, height: u16, palette: [Color]) -> List<u8> {
  require palette.size == color_count

  var out = copy "GIF89a".bytes
  out.put_le16(width)
  out.put_le16(height)
  out.extend([0xf0 | (color_bits - 1), 0, 0])  // One palette serves every frame.
  for color in palette { out.extend([color.red, color.green, color.blue]) }

  // This extension makes it loop forever.
  out.extend([0x21, 0xff, 11])
  out.extend("NETSCAPE2.0")
  out.extend([3, 1, 0, 0, 0])
  out
}

// A whole picture, which is shown for this many hundredths of a second.
pub fn frame(width: u16, height: u16, pixels: [u8], hundredths: u16) -> List<u8> {
  require pixels.size == Int(width) * Int(height), pixels.size > 0

  var out: List<u8> = [0x21, 0xf9, 4, 0b100]  // a graphic control block, with no transparency
  out.put_le16(hundredths)
  out.extend([0, 0])

  out.extend([0x2c, 0, 0, 0, 0])  // an image, at the top left corner
  out.put_le16(width)
  out.put_le16(height)
  out.extend([0, color_bits])
  for block in compress(pixels).chunks(255) {
    out.push(u8(block.size))
    out.extend(block)
  }

  out.push(0)
  out
}

const clear_code = color_count
const end_code = clear_code + 1
const first_free_code = end_code + 1
const code_limit = 4096

// Packs codes, lowest bit first.
type CodeWriter { bytes: List<u8> = [], pending: Int = 0, pending_bits: Int = 0 }

// A code takes as many bits as the highest one that's been defined.
inline fn CodeWriter.put(edit self, code: Int, next_code: Int) {
  @pending |= code << @pending_bits
  @pending_bits += (next_code - 1).bit_width()
  while @pending_bits >= 8 {
    @bytes.push(u8.wrap(@pending))
    @pending >>= 8
    @pending_bits -= 8
  }
}

// LZW. With so few colors, the dictionary can be a plain table in place of a hash table: it has the
// code for each known run followed by each color, or 0.
fn compress(pixels: [u8]) -> List<u8> {
  var longer_runs = List.filled(code_limit, [u16(0); color_count])
  var writer = CodeWriter {}, next_code = first_free_code, run = Int(pixels[0])
  writer.put(clear_code, next_code)
  for pixel in pixels[1..] {
    longer = longer_runs[run][pixel]
    if longer != 0 {
      run = longer
      continue
    }

    writer.put(run, next_code)
    if next_code < code_limit {
      longer_runs[run][pixel] = u16(next_code)
      next_code += 1
    } else {
      writer.put(clear_code, next_code)
      longer_runs.fill([0; color_count])
      next_code = first_free_code
    }

    run = pixel
  }

  writer.put(run, next_code)

  // The reader can't tell that the last run defined no code, and widens its codes as if it had.
  writer.put(end_code, min(next_code + 1, code_limit))
  if writer.pending_bits > 0 { writer.bytes.push(u8(writer.pending)) }
  writer.bytes
}
