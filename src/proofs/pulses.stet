// Why the packed bytes behave as a set of at most eight ticks.
part of pulses

spec fn bytes_before(bytes: u64, tick: Int) -> Int {
  if bytes == 0 {
    0
  } else {
    Int(bytes % ticks_per_line < tick) + bytes_before(bytes / 256, tick)
  }
}

pub proof fn counts_each(pulses: Pulses, tick: Tick) {
  claim pulses.count_before(tick + 1) >= pulses.count_before(tick) + Int(pulses.has(tick))

  counts_each_byte(pulses.bytes, tick)
}

proof fn counts_each_byte(bytes: u64, tick: Tick) {
  claim bytes_before(bytes, tick + 1)
    >= bytes_before(bytes, tick) + Int(first_from(bytes, tick) == tick)
}

proof fn finds_next(pulses: Pulses, from: Int) {
  spec next = first_from(pulses.bytes, from)
  claim next == ticks_per_line or pulses.has(next)
  claim every tick in from..next { not pulses.has(tick) }
}

spec fn appended(bytes: u64, tick: Tick) -> u64 {
  bytes | (u64(tick + ticks_per_line) <<% bytes.bit_width())
}

spec fn is_appended(bytes: u64, tick: Tick, from: Int) -> Bool {
  was = first_from(bytes, from)
  first_from(appended(bytes, tick), from)
    == if was == ticks_per_line and tick >= from { tick } else { was }
}

proof fn appends(bytes: u64, tick: Tick, from: Int) {
  require is_packed(bytes), bytes < 1 << 56
  decreases bytes
  claim is_packed(appended(bytes, tick)) and is_appended(bytes, tick, from)

  if bytes != 0 {
    keeps_first_byte(bytes, tick)
    appends(bytes / 256, tick, from)
  }
}

proof fn keeps_first_byte(bytes: u64, tick: Tick) {
  require bytes % 256 >= ticks_per_line, bytes < 1 << 56
  claim appended(bytes, tick) % 256 == bytes % 256 by bits
  claim appended(bytes, tick) / 256 == appended(bytes / 256, tick) by bits
}
