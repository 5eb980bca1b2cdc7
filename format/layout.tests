// A record needs over 4 GiB of values to have an offset of five bytes, so these are tried alone.
test "an offset of each width is stored whole, and loads as it was" {
  width = each(1..=7)
  offset = each(256.pow(width - 1), 0x07_0605_0403_0201 % 256.pow(width), 256.pow(width) - 1)
  expect offset_width(offset) == width

  around = List.filled(header_size, u8(0xaa))
  var bytes = around + List.filled(width, u8(0x55)) + around
  store_offset(edit bytes, header_size, width, offset)
  expect bytes == around + u64(offset).le_bytes()[..width] + around
  expect load_offset(bytes, header_size + width, width) == offset
}
