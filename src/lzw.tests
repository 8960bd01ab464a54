import random
import sim
import ./plain_lzw { expand }

fn Compressor.compress(edit self, pictures: [List<u8>], step: Int = band_size) -> List<List<u8>> {
  var band: Band = [[0; band_size]; pictures_at_once], compressed = List<List<u8>>()
  for start in 0..pictures[0].size by step {
    size = min(step, pictures[0].size - start)
    for picture, pixels in pictures {
      for at in 0..size { band[picture][at] = pixels[start + at] }
    }

    @add(band, size)
  }

  @finish((_, bytes) => compressed.push(copy bytes))
  compressed
}

test "two pixels, worked by hand" {
  // The codes are 32, 1, 2 and 33, at six bits each.
  var compressor = Compressor()
  expect compressor.compress([[1, 2]])[0] == [0b01_100000, 0b0010_0000, 0b100001_00]
}

test "pixels read back, wherever they end among the code widths and resets" {
  var rng = random.new(1), compressor = Compressor()
  pictures = [1, 2, 7, 32].map(colors => List.filled_by(20_000, _ => u8(rng.below(colors))))

  // A full dictionary's codes take 5,616 bytes, so the last picture fills one in the second range.
  expect plain_lzw.compress(pictures[3][..7200]).size < 5600
  expect plain_lzw.compress(pictures[3][..7499]).size > 5630
  for size in List.filled_by(299, i => 1 + i) + List.filled_by(300, i => 7200 + i) + [20_000] {
    starts = pictures.map(pixels => copy pixels[..size])
    compressed = compressor.compress(starts)
    expect compressed[3] == plain_lzw.compress(starts[3])
    if size < 300 or size == 20_000 { expect compressed.map(bytes => expand(bytes)) == starts }
  }
}

test "noise and runs, cut into any bands, give the plain version's bytes" (seed: u32) {
  var rng = random.new(seed), compressor = Compressor()
  for _ in 0..2 {
    (size, longest) = (sim.one_of([1, 100, 3000, 30_000]), sim.one_of([20, 100, 5000]))
    var pictures = List.filled(pictures_at_once, List<u8>())
    while pictures[0].size < size {
      (noise, run) = (rng.below(40), 1 + rng.below(longest))
      for edit pixels in pictures {
        end = pixels.size + noise + run
        for _ in 0..rng.between(noise / 2, noise) { pixels.push(u8(rng.below(color_count))) }
        pixels.grow_to(end, u8(rng.below(4) * 10))
      }
    }

    expect compressor.compress(pictures, sim.one_of([64, 333, band_size]))
      == pictures.map(pixels => plain_lzw.compress(pixels))
  }
}
