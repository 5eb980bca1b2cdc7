// What the writer and the reader agree on. A record is laid out like this:
//
//   25 bytes   the bitmap, lowest bit first, with a bit set for each attribute that's present
//   1 byte     the width of each offset in the table, from 1 to 7 bytes
//   the table  an offset for each set bit, in order, from the start of the values to that value's end
//   the values in the same order, with nothing between them
//
// A text is UTF-8, and may be empty. A number is 1 to 8 bytes of two's complement. Numbers and
// offsets have their lowest byte first.
//
// The width is stored, and not worked out from the record's length, since a record that was cut
// short could otherwise pass for a whole one with narrower offsets.

import ../spec/record_spec
import ../spec/specimen_spec
import ./bitmap

pub const width_at = bitmap.stored_size
pub const header_size = width_at + 1

// Seven bytes are enough for any size that memory can hold.
pub type OffsetWidth = Int where 1 <= it <= 7

pub type NumberSize = Int where 1 <= it <= 8

// Returns the fewest bytes that can hold every offset into values of this total size.
pub fn offset_width(size: Size) -> OffsetWidth {
  require size < 1 << 56

  claim result == specimen_spec.width(size)

  (size | 1).bit_width().ceil_div(8)
}

// Returns the fewest bytes that can hold the number with its sign.
pub fn number_size(number: Int) -> NumberSize {
  claim result == specimen_spec.number_size(number)

  magnitude = if number < 0 { ~number } else { number }
  magnitude.bit_width() / 8 + 1
}

pub inline fn store_offset(edit bytes: [u8], at: Size, width: OffsetWidth, offset: Size) {
  require at + width <= bytes.size
  proved require specimen_spec.width(offset) <= width, offset < 1 << 56

  claim bytes[at..at + width] == specimen_spec.low_bytes(offset, width)
  claim bytes[..at] == (old bytes)[..at] and bytes[at + width..] == (old bytes)[at + width..]

  for i in 0..width {
    invariant every k in 0..i { bytes[at + k] == u8.wrap(u64(offset) >> (8 * k)) }

    bytes[at + i] = u8.wrap(u64(offset) >> (8 * i))
  }

  // Both have the same size and stand for the same number, so they're the same bytes.
  proof little_endian_same(bytes[at..at + width], specimen_spec.low_bytes(offset, width))
}

// This stores all eight bytes, so the ones beyond the number's size have to be spare.
pub inline fn store_number(edit bytes: [u8], at: Size, number: Int) {
  require at + 8 <= bytes.size

  spec size = specimen_spec.number_size(number)

  claim bytes[at..at + size] == specimen_spec.number_bytes(number)
  claim bytes[..at] == (old bytes)[..at]

  bytes.store_le64(at, u64.wrap(number))
  prove little_endian(bytes[at..at + size])
    == if number < 0 { number + pow256(size) } else { number }

  proof little_endian_same(bytes[at..at + size], specimen_spec.number_bytes(number))
}

// Each of these loads the eight bytes that finish at `end`, and shifts out the ones that come
// before the field. That needs no loop and no padding, since every field has at least the header
// before it.

pub fn load_offset(bytes: [u8], end: Int, width: OffsetWidth) -> Size {
  require header_size <= end <= bytes.size

  claim result == little_endian(bytes[end - width..end])

  Int(bytes.load_le64(end - 8) >> (64 - 8 * width))
}

pub fn load_number(bytes: [u8], end: Int, size: NumberSize) -> Int {
  require header_size <= end <= bytes.size

  claim result == record_spec.twos_complement(bytes[end - size..end])

  // Shifting an Int extends its sign.
  Int.wrap(bytes.load_le64(end - 8)) >> (64 - 8 * size)
}
