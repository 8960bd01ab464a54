// GIF's LZW compression, of four pictures at once. Each pixel's lookup has to wait for the one
// before it, so one picture alone would leave the processor idle for most of the time.
import masks

pub const color_bits = 5
pub const color_count = 1 << color_bits

pub type Shade = u8 where it < color_count

// Pictures are passed in a band at a time, which has the same pixels of each.
pub const pictures_at_once = 4
pub const band_size = 2048

pub type Band = [[Shade; band_size]; pictures_at_once]
pub type BandSize = Int where 0 <= it <= band_size

const clear_code = color_count
const end_code = clear_code + 1
const first_free_code = end_code + 1
const code_limit = 4096

type Code = u16 where it < code_limit
type Phrase = Int where 0 <= it < code_limit
type NextCode = Int where first_free_code <= it <= code_limit

// The dictionary has a row for each shade, with a slot for each phrase that the shade might follow.
// The padding keeps the rows from competing for the same sets of the cache.
const row_size = code_limit + 32
const slot_count = color_count * row_size

type Slot = u32 where it < slot_count

// The phrase that each slot leads to. In an empty slot, that's a new one: the shade by itself.
type Dictionary = [Code; slot_count]
type Dictionaries = [Dictionary; pictures_at_once]

// Packs codes, lowest bit first.
type CodeWriter { bytes: List<u8> = [], bits: Size = 0 }

// A code takes as many bits as the highest one that's been defined.
fn code_width(next_code: NextCode) -> Int { (next_code - 1).bit_width() }

fn CodeWriter.put(edit self, codes: [Slot], width: Int) {
  require 0 <= width <= 12

  var at = @bits / 8, pending_bits = @bits % 8
  @bits += codes.size * width
  @bytes.grow_to(@bits / 8 + 8, 0)
  edit bytes = @bytes[..]
  var pending = u64(bytes[at]), done = 0
  while done < codes.size {
    var group = u64(codes[done]), count = 1
    if done + 4 <= codes.size {
      for k in 1..4 { group |= u64(codes[done + k]) << (k * width) }
      count = 4
    }

    pending |= group << pending_bits
    bytes.store_le64(at, pending)
    filled = pending_bits + count * width
    (at, pending_bits, done) = (at + filled / 8, filled % 8, done + count)
    pending >>= filled - pending_bits
  }
}

// Compresses one picture. The phrase in each slot that it fills is also the next code to write, so
// the codes are only written once the dictionary is full, or the picture ends.
type Coder {
  slots: [Slot; code_limit] = [0; code_limit],  // where each code was defined
  phrase: Phrase = 0,
  next_code: NextCode = first_free_code,
  repeats: List<List<Code>> = [],  // for each shade, the codes for 2, 3 and more of it in a row
  repeat_lengths: [u16; code_limit] = [0; code_limit],  // for such a code, its place there from 1
  writer: CodeWriter = CodeWriter {},
}

// Writes the codes that are waiting and then the current phrase's, and empties the dictionary.
simd fn Coder.flush(edit self, edit dictionary: Dictionary) {
  end = @next_code
  for code in first_free_code..end { dictionary[@slots[code]] = u16(@slots[code] / row_size) }
  for edit slot in @slots[first_free_code..end] { slot %= row_size }

  var from: NextCode = first_free_code
  while from < end {
    width = code_width(from)
    to = min((1 << width) + 1, end)
    @writer.put(@slots[from..to], width)
    from = to
  }

  @writer.put([u32(@phrase)], code_width(end))
  for edit codes in @repeats { codes.clear() }
  @next_code = first_free_code
}

// Returns whether the pixel made the phrase longer, instead of starting a new one.
inline fn Coder.add(edit self, edit dictionary: Dictionary, shade: Shade) -> Bool {
  slot = Int(shade) * row_size + @phrase
  if dictionary[slot] >= color_count {
    @phrase = dictionary[slot]
    return true
  }

  if @next_code < code_limit {
    dictionary[slot] = u16(@next_code)
    @slots[@next_code] = u32(slot)
    @next_code += 1
  } else {
    @flush(edit dictionary)
    @writer.put([clear_code], code_width(code_limit))
  }

  @phrase = shade
  false
}

// Adds many pixels of one shade. A phrase that has only that shade skips to the longest one known.
inline fn Coder.add_run(edit self, edit dictionary: Dictionary, shade: Shade, count: BandSize) {
  var left: Int = count
  while left > 0 {
    length = Int(@repeat_lengths[@phrase])
    if @phrase != shade and @repeats[shade].get(length - 1) != u16(@phrase) {
      left -= 1
      while @add(edit dictionary, shade) and left > 0 { left -= 1 }
      continue
    }

    known = min(@repeats[shade].size - length, left)
    if known > 0 { @phrase = @repeats[shade][length + known - 1] }
    left -= known
    while left > 0 {
      left -= 1
      was_known = @add(edit dictionary, shade)
      if @next_code == first_free_code { break }
      code = if was_known { @phrase } else { @next_code - 1 }
      @repeats[shade].push(u16(code))
      @repeat_lengths[code] = u16(@repeats[shade].size)
      if not was_known { break }
    }
  }
}

// Like `add`, but with no branch, and with its state in the caller's registers.
inline fn Coder.add_with_room(
  edit self,
  edit dictionary: Dictionary,
  shade: Shade,
  edit phrase: Phrase,
  edit next_code: Int,
) {
  slot = Int(shade) * row_size + phrase
  phrase = dictionary[slot]
  @slots[next_code] = u32(slot)
  dictionary[slot] = u16(if phrase < color_count { next_code } else { phrase })
  next_code += Int(u64(phrase) < color_count)
}

type Coders = List<Coder> where it.size == pictures_at_once

// Adds as many of these pixels as are sure to fit every dictionary, and returns where it stopped.
fn add_side_by_side(
  edit coders: Coders,
  edit dictionaries: Dictionaries,
  band: Band,
  from: BandSize,
  to: BandSize,
) -> BandSize {
  var phrase_a: Phrase = coders[0].phrase, next_a: Int = coders[0].next_code
  var phrase_b: Phrase = coders[1].phrase, next_b: Int = coders[1].next_code
  var phrase_c: Phrase = coders[2].phrase, next_c: Int = coders[2].next_code
  var phrase_d: Phrase = coders[3].phrase, next_d: Int = coders[3].next_code
  end = min(to, from + code_limit - max(max(next_a, next_b), max(next_c, next_d)))
  for at in from..end {
    // These keep the guards out of the program's busiest loop.
    invariant first_free_code <= next_a <= code_limit - (end - at)
    invariant first_free_code <= next_b <= code_limit - (end - at)
    invariant first_free_code <= next_c <= code_limit - (end - at)
    invariant first_free_code <= next_d <= code_limit - (end - at)

    coders[0].add_with_room(edit dictionaries[0], band[0][at], edit phrase_a, edit next_a)
    coders[1].add_with_room(edit dictionaries[1], band[1][at], edit phrase_b, edit next_b)
    coders[2].add_with_room(edit dictionaries[2], band[2][at], edit phrase_c, edit next_c)
    coders[3].add_with_room(edit dictionaries[3], band[3][at], edit phrase_d, edit next_d)
  }

  (coders[0].phrase, coders[0].next_code) = (phrase_a, next_a)
  (coders[1].phrase, coders[1].next_code) = (phrase_b, next_b)
  (coders[2].phrase, coders[2].next_code) = (phrase_c, next_c)
  (coders[3].phrase, coders[3].next_code) = (phrase_d, next_d)
  end
}

fn add_pixels(
  edit coders: Coders,
  edit dictionaries: Dictionaries,
  band: Band,
  from: BandSize,
  to: BandSize,
) {
  var at = add_side_by_side(edit coders, edit dictionaries, band, from, to)
  while at < to {
    for picture in 0..pictures_at_once {
      _ = coders[picture].add(edit dictionaries[picture], band[picture][at])
    }

    at = add_side_by_side(edit coders, edit dictionaries, band, at + 1, to)
  }
}

// A bit for each pixel of a band, and then a spare word.
type PixelBits = [u64; band_size / 64 + 1]

// Marks each pixel that's the same as the one before it, in every picture.
simd fn find_repeats(band: Band) -> PixelBits {
  var repeats = [u64(0); band_size / 64 + 1]
  for word in 0..band_size / 64 {
    at = max(word * 64, 1)
    var changes = [u8(0); 64]
    for picture in 0..pictures_at_once {
      for k in 0..64 {
        changes[k] |= band[picture][at + k] ^ band[picture][at - 1 + k]
      }
    }

    repeats[word] = masks.bitmask_x64(k => changes[k] == 0)
  }

  repeats[0] = repeats[0] <<% 1
  repeats
}

// Marks each bit that starts 16 in a row. A shorter run isn't worth skipping.
simd fn find_long_runs(repeats: PixelBits) -> PixelBits {
  var starts = repeats
  for doubling in 0..4 {
    shift = 1 << doubling
    shorter = starts
    for word in 0..band_size / 64 {
      starts[word] &= (shorter[word] >> shift) | (shorter[word + 1] <<% (64 - shift))
    }
  }

  starts
}

// The phrase that's under way as a run starts usually ends within this many pixels, which are
// quicker to add side by side.
const lead_in = 6

// The first pixel in `from..to` that has this bit, or else `to`.
inline fn find_bit(bits: PixelBits, is_set: Bool, from: BandSize, to: BandSize) -> BandSize {
  var at: Size = from
  while at < to {
    found = (if is_set { bits[at / 64] } else { ~bits[at / 64] }) >> (at % 64)
    if found != 0 { return min(at + found.trailing_zeros(), to) }
    at = at / 64 * 64 + 64
  }

  to
}

// It's large, so keep it for the next four pictures.
pub type Compressor { coders: Coders, dictionaries: Box<Dictionaries>, is_started: Bool = false }

pub fn Compressor.new() -> Compressor {
  coders = List.filled(pictures_at_once, Coder { repeats: List.filled(color_count, List<Code>()) })
  var dictionaries: Box<Dictionaries> = Box.of([[0; slot_count]; pictures_at_once])
  for edit dictionary in dictionaries {
    for shade in 0..color_count { dictionary.chunk(shade, row_size).fill(u16(shade)) }
  }

  Compressor { coders, dictionaries }
}

// Adds the first `size` pixels of a band.
pub fn Compressor.add(edit self, band: Band, size: BandSize) {
  require size > 0

  var at: BandSize = 0
  if not @is_started {
    for picture in 0..pictures_at_once {
      @coders[picture].writer.put([clear_code], code_width(first_free_code))
      @coders[picture].phrase = band[picture][0]
    }

    (at, @is_started) = (1, true)
  }

  repeats = find_repeats(band)
  long_runs = find_long_runs(repeats)
  while at < size {
    run_start = min(find_bit(long_runs, true, at, size) + lead_in, size)
    add_pixels(edit @coders, edit @dictionaries, band, at, run_start)
    if run_start == size { break }

    at = find_bit(repeats, false, run_start, size)
    for picture in 0..pictures_at_once {
      @coders[picture].add_run(
        edit @dictionaries[picture],
        band[picture][run_start],
        at - run_start,
      )
    }
  }
}

// Ends the pictures, and passes on the number and the bytes of each.
pub fn Compressor.finish(edit self, on_picture: fn(Int, [u8])) {
  for picture in 0..pictures_at_once {
    edit coder = @coders[picture]

    // The reader can't tell that the last phrase defined no code, and widens as if it had.
    last_width = code_width(min(coder.next_code + 1, code_limit))
    coder.flush(edit @dictionaries[picture])
    coder.writer.put([end_code], last_width)
    on_picture(picture, coder.writer.bytes[..coder.writer.bits.ceil_div(8)])
    coder.writer.bytes.clear()
    coder.writer.bits = 0
  }

  @is_started = false
}
