// A line's or a beat's worth of light, and how to stretch one into the other.
import cpu/simd512
import ./standard { steps_per_line }

// The second half is spare, so that vectors can run past the end of the first.
pub type Strip = [u8; 2 * steps_per_line]

pub const dark: Strip = [0; 2 * steps_per_line]

// Places along a strip are measured so that one item has this length.
pub const item_length = 1 << 32

pub type Place = Int where 0 <= it <= 1 << 50

const block = 32

// Within a block, places are rounded up to this, so that they fit 32 bits.
const grain = 64

// Sets `count` items from `at`, of which the nth is the source's at `start + n * stride`, and
// spoils those after them. A place may count as up to 2^-21 of an item farther on, unless `start`
// and `stride` are multiples of the grain.
pub simd fn resample(
  source: Strip,
  start: Place,
  stride: Place,
  edit out: Strip,
  at: Size,
  count: Size,
) {
  require at + count + block <= out.size
  proved require count == 0
    or (start + (count - 1) * stride) / item_length + 2 * block <= source.size

  simd512.enable()
  if stride > 2 * item_length {
    for n in 0..count { out[at + n] = source[(start + n * stride) / item_length] }
    return
  }

  grains = u32(stride.ceil_div(grain))
  for n in 0..count by block {
    place = start + n * stride
    from = source[place / item_length..place / item_length + 2 * block]
    first = u32((place % item_length).ceil_div(grain))
    var near = [u8(0); 2 * block], offsets = [u8(0); block], picked = [u8(0); block]
    for k in 0..2 * block { near[k] = from[k] }
    for k in 0..block {
      offsets[k] = u8((first + u32(k) * grains) / (item_length / grain))
    }

    for k in 0..block { picked[k] = near[Int(offsets[k] % (2 * block))] }
    for k in 0..block { out[at + n + k] = picked[k] }
  }
}
