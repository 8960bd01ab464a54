// The plain compressor, which takes one picture a pixel at a time, and a reader.

const color_count = 32
const clear_code = color_count
const end_code = clear_code + 1
const first_free_code = end_code + 1
const code_limit = 4096

// Packs codes, lowest bit first.
type CodeWriter { bytes: List<u8> = [], pending: Int = 0, pending_bits: Int = 0 }

// A code takes as many bits as the highest one that's been defined.
inline fn CodeWriter.put(edit self, code: Int, next_code: Int) {
  @pending |= code << @pending_bits
  @pending_bits += (next_code - 1).bit_width()
  while @pending_bits >= 8 {
    @bytes.push(u8.wrap(@pending))
    @pending >>= 8
    @pending_bits -= 8
  }
}

// LZW. With so few colors, the dictionary can be a plain table in place of a hash table: it has the
// code for each known run followed by each color, or 0.
pub fn compress(pixels: [u8]) -> List<u8> {
  var longer_runs = List.filled(code_limit, [u16(0); color_count])
  var writer = CodeWriter {}, next_code = first_free_code, run = Int(pixels[0])
  writer.put(clear_code, next_code)
  for pixel in pixels[1..] {
    longer = longer_runs[run][pixel]
    if longer != 0 {
      run = longer
      continue
    }

    writer.put(run, next_code)
    if next_code < code_limit {
      longer_runs[run][pixel] = u16(next_code)
      next_code += 1
    } else {
      writer.put(clear_code, next_code)
      longer_runs.fill([0; color_count])
      next_code = first_free_code
    }

    run = pixel
  }

  writer.put(run, next_code)

  // The reader can't tell that the last run defined no code, and widens its codes as if it had.
  writer.put(end_code, min(next_code + 1, code_limit))
  if writer.pending_bits > 0 { writer.bytes.push(u8(writer.pending)) }
  writer.bytes
}

// A plain LZW reader, written from the GIF89a specification.
pub fn expand(bytes: [u8]) -> List<u8> {
  var table = List<List<u8>>(), previous = List<u8>(), pixels = List<u8>(), at = 0, width = 6
  loop {
    var code = 0
    for bit in 0..width {
      code |= Int((bytes[(at + bit) / 8] >> ((at + bit) % 8)) & 1) << bit
    }

    at += width
    if code == 33 { break }
    if code == 32 {
      table = List.filled_by(34, color => List.filled(1, u8(color)))
      previous.clear()
      width = 6
      continue
    }

    run = if code == table.size { previous + [previous[0]] } else { copy table[code] }
    if not previous.is_empty() and table.size < 4096 { table.push(previous + [run[0]]) }
    if table.size == 1 << width and width < 12 { width += 1 }
    pixels.extend(run)
    previous = run
  }

  expect at.ceil_div(8) == bytes.size
  pixels
}
