// The pulses of one beat, from the signal or from a disc's sensor.
must not panic

part proofs/pulses

import ./standard { Tick, Ticks, ticks_per_line }

// The ticks at which pulses begin, a byte for each from the lowest up. A byte that's used has its
// top bit set. There's room for eight, which is as many as a disc at the highest Speed gives.
pub type Pulses { bytes: u64 = 0 }
  claim is_packed(@bytes)

spec fn is_packed(bytes: u64) -> Bool {
  bytes == 0 or (bytes % 256 >= ticks_per_line and is_packed(bytes / 256))
}

pub Pulses is Equal

// One beat of the signal's sync pulses: when they begin, and the first tick at which one ends.
pub data Signal { starts: Pulses = Pulses(), first_end: Tick? = none }

// Whether a pulse begins at this tick.
pub spec fn Pulses.has(self, tick: Int) -> Bool {
  opaque
  tick < ticks_per_line and first_from(@bytes, tick) == tick
}

spec fn first_from(bytes: u64, from: Int) -> Int {
  claim result == ticks_per_line or max(from, 0) <= result < ticks_per_line

  if bytes == 0 { return ticks_per_line }
  tick = Int(bytes % ticks_per_line)
  if tick >= from { tick } else { first_from(bytes / 256, from) }
}

pub fn Pulses.new() -> Pulses {
  claim every tick in 0..ticks_per_line { not result.has(tick) }

  Pulses {}
}

pub fn Pulses.one(tick: Tick) -> Pulses {
  claim every other in 0..ticks_per_line { result.has(other) == (other == tick) }

  Pulses { bytes: u64(tick + ticks_per_line) }
}

// Adds a pulse that's later than the others.
pub inline fn Pulses.add(edit self, tick: Tick) {
  require not @is_full()
  proved require every later in tick..ticks_per_line { not @has(later) }

  claim every other in 0..ticks_per_line { @has(other) == (other == tick or (old self).has(other)) }

  proof finds_next(self, tick)
  prove every from in 0..ticks_per_line { is_appended(@bytes, tick, from) } by {
    appends(@bytes, tick, from)
  }

  @bytes |= Pulses.one(tick).bytes <<% @bytes.bit_width()
}

pub fn Pulses.is_full(self) -> Bool { @bytes.bit_width() > 56 }

// The tick of the only pulse, which is what most beats have.
pub inline fn Pulses.only(self) -> Tick? {
  claim if result is some(tick) {
    every other in 0..ticks_per_line { @has(other) == (other == tick) }
  }

  if ticks_per_line <= @bytes < 2 * ticks_per_line { Int(@bytes) - ticks_per_line } else { none }
}

// The tick of the first pulse, or else the beat's end.
pub inline fn Pulses.first(self) -> Ticks {
  claim result == ticks_per_line or @has(result)
  claim every tick in 0..result { not @has(tick) }

  if @bytes == 0 { ticks_per_line } else { Int(@bytes % ticks_per_line) }
}

// The first tick from this one on at which a pulse begins, or else the beat's end.
pub inline fn Pulses.next_from(self, from: Ticks) -> Ticks {
  claim result >= from
  claim result == ticks_per_line or @has(result)
  claim every tick in from..result { not @has(tick) }

  proof finds_next(self, from)
  var rest = @bytes
  while rest != 0 {
    invariant first_from(rest, from) == first_from(@bytes, from)

    tick = Int(rest % ticks_per_line)
    if tick >= from { return tick }
    rest >>= 8
  }

  ticks_per_line
}

pub spec fn Pulses.count_before(self, tick: Int) -> Int {
  opaque

  claim 0 <= result <= 8

  unfold bytes_before(@bytes, tick) 9
  bytes_before(@bytes, tick)
}

test "it holds eight pulses, at any ticks" {
  var pulses = Pulses()
  expect pulses.only() is none and pulses.next_from(0) == 128
  for tick in [0, 1, 2, 50, 64, 99, 126, 127] {
    pulses.add(tick)
    expect pulses.only() == if tick == 0 { 0 } else { none }
  }

  expect [0, 1, 3, 51, 100, 127, 128].map(from => pulses.next_from(from))
    == [0, 1, 50, 64, 126, 127, 128]
}
