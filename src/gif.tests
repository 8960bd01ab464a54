import random

// A plain LZW reader, written from the GIF89a specification.
fn expand(bytes: [u8]) -> List<u8> {
  var table = List<List<u8>>(), previous = List<u8>(), pixels = List<u8>(), at = 0, width = 6
  loop {
    var code = 0
    for bit in 0..width {
      code |= Int((bytes[(at + bit) / 8] >> ((at + bit) % 8)) & 1) << bit
    }

    at += width
    if code == 33 { break }
    if code == 32 {
      table = List.filled_by(34, color => List.filled(1, u8(color)))
      previous.clear()
      width = 6
      continue
    }

    run = if code == table.size { previous + [previous[0]] } else { copy table[code] }
    if not previous.is_empty() and table.size < 4096 { table.push(previous + [run[0]]) }
    if table.size == 1 << width and width < 12 { width += 1 }
    pixels.extend(run)
    previous = run
  }

  expect at.ceil_div(8) == bytes.size
  pixels
}

test "pixels read back, wherever they end among the code widths and resets" {
  var rng = random.new(1)
  colors = each(1, 2, 32)
  pixels = List.filled_by(20_000, _ => u8(rng.below(colors)))
  for size in 1..300 { expect expand(compress(pixels[..size])) == pixels[..size] }
  expect expand(compress(pixels)) == pixels
}

test "the format, worked by hand" {
  start = header(2, 258, List.filled(32, Color { red: 1, green: 2, blue: 3 }))
  expect start[..16] == concat(["GIF89a", [2, 0, 2, 1, 0xf4, 0, 0, 1, 2, 3]])
  expect start.size == 13 + 96 + 19

  // The codes are 32, 1, 2 and 33, at six bits each.
  expect frame(2, 1, [1, 2], hundredths: 8) == concat([
    [0x21, 0xf9, 4, 4, 8, 0, 0, 0],
    [0x2c, 0, 0, 0, 0, 2, 0, 1, 0, 0],
    [5, 3, 0b01_100000, 0b0010_0000, 0b100001_00, 0],
  ])
}
