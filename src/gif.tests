test "the format, worked by hand" {
  start = header(2, 258, List.filled(32, Color { red: 1, green: 2, blue: 3 }))
  expect start[..16] == concat(["GIF89a", [2, 0, 2, 1, 0xf4, 0, 0, 1, 2, 3]])
  expect start.size == 13 + 96 + 19

  var frame = List<u8>()
  add_frame(edit frame, 2, 1, [0b01_100000, 0b0010_0000, 0b100001_00], hundredths: 8)
  expect frame == concat([
    [0x21, 0xf9, 4, 4, 8, 0, 0, 0],
    [0x2c, 0, 0, 0, 0, 2, 0, 1, 0, 0],
    [5, 3, 0b01_100000, 0b0010_0000, 0b100001_00, 0],
  ])
}
