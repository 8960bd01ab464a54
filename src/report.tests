test "a time is written as `to_fixed` would, even beside a tie" (far: u32) {
  for half_hundredths in [0, 1, 25, 201, 535, 1999, 19_999, 199_999, 200_000, Int(far) * 41] {
    bits = (F64(half_hundredths) / 200.0).bits()
    for near in [bits.saturating_sub(1), bits, bits + 1] {
      var text = ""
      add_time(edit text, F64.from_bits(near))
      expect text == "{F64.from_bits(near).to_fixed(2).pad_start(7)} s  "
    }
  }
}
