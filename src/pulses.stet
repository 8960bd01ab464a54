// The pulses of one beat, from the signal or from a disc's sensor.
must not panic

import ./standard { Tick, Ticks, ticks_per_line }

// The ticks at which pulses begin, a byte for each from the lowest up. A byte that's used has its
// top bit set. There's room for eight, which is as many as a disc at the highest Speed gives.
pub type Pulses { bytes: u64 = 0 }

pub Pulses is Equal

pub fn Pulses.new() -> Pulses { Pulses {} }
pub fn Pulses.one(tick: Tick) -> Pulses { Pulses { bytes: u64(tick + ticks_per_line) } }

// Adds a pulse that's later than the others.
pub inline fn Pulses.add(edit self, tick: Tick) {
  require not @is_full()

  @bytes |= Pulses.one(tick).bytes <<% @bytes.bit_width()
}

pub fn Pulses.is_full(self) -> Bool { @bytes.bit_width() > 56 }

// The tick of the only pulse, which is what most beats have.
pub inline fn Pulses.only(self) -> Tick? {
  if ticks_per_line <= @bytes < 2 * ticks_per_line { Int(@bytes) - ticks_per_line } else { none }
}

// The first tick from this one on at which a pulse begins, or else the beat's end.
pub inline fn Pulses.next_from(self, from: Ticks) -> Ticks {
  claim result >= from

  var rest = @bytes
  while rest != 0 {
    tick = Int(rest % ticks_per_line)
    if tick >= from { return tick }
    rest >>= 8
  }

  ticks_per_line
}

test "it holds eight pulses, at any ticks" {
  var pulses = Pulses()
  expect pulses.only() is none and pulses.next_from(0) == 128
  for tick in [0, 1, 2, 50, 64, 99, 126, 127] {
    pulses.add(tick)
    expect pulses.only() == if tick == 0 { 0 } else { none }
  }

  expect [0, 1, 3, 51, 100, 127, 128].map(from => pulses.next_from(from))
    == [0, 1, 50, 64, 126, 127, 128]
}
