// Checks a record's table of offsets, which is most of the work of going through a catalogue.

import masks
import ../spec/record_spec
import ./layout { NumberSize, OffsetWidth, header_size }

// How many offsets the quick check looks at together.
const lanes = 16

// A mask of the first n lanes, for each n.
const first_lanes: List<u16> = List.filled_by(lanes + 1, n => u16((1 << n) - 1))

// Whether each of the `count` values has a possible size. The first `text_count` are texts.
pub fn is_sound(bytes: [u8], width: OffsetWidth, count: Size, text_count: Size) -> Bool {
  require header_size + count * width <= bytes.size
  proved require describes(bytes, width, count, text_count)

  claim result == every place in 0..count { record_spec.has_possible_size(bytes, place) }

  var start = 0
  for place in 0..count {
    invariant start == record_spec.boundary(bytes, place)

    end = layout.load_offset(bytes, header_size + (place + 1) * width, width)
    if end < start { return false }
    if place >= text_count and NumberSize.of(end - start) is none { return false }
    start = end
  }

  true
}

// The same for a usual table, which has up to 16 offsets of one or two bytes. It has no loop, whose
// length the processor would guess wrongly for most records. It returns false for any other table.
pub inline fn is_usual_and_sound(
  bytes: [u8],
  width: OffsetWidth,
  count: Size,
  text_count: Size,
) -> Bool {
  proved require describes(bytes, width, count, text_count)

  claim if result { header_size + count * width <= bytes.size }
  claim if result {
    every place in 0..count { record_spec.has_possible_size(bytes, place) }
  }

  if width == 1 and bytes.size >= header_size + lanes {
    var starts = [u8(0); lanes], ends = [u8(0); lanes]
    for k in 0..lanes { ends[k] = bytes[header_size + k] }
    for k in 1..lanes { starts[k] = ends[k - 1] }
    in_order = masks.bitmask_x16(k => ends[k] >= starts[k])
    number_sized = masks.bitmask_x16(k => ends[k] -% starts[k] -% 1 <= 7)
    lanes_are_sound(in_order, number_sized, count, text_count)
  } else if width == 2 and bytes.size >= header_size + 2 * lanes {
    var starts = [u16(0); lanes], ends = [u16(0); lanes]
    for k in 0..lanes { ends[k] = bytes.load_le16(header_size + 2 * k) }
    for k in 1..lanes { starts[k] = ends[k - 1] }
    in_order = masks.bitmask_x16(k => ends[k] >= starts[k])
    number_sized = masks.bitmask_x16(k => ends[k] -% starts[k] -% 1 <= 7)
    lanes_are_sound(in_order, number_sized, count, text_count)
  } else {
    false
  }
}

// Each mask has a bit for each lane. The lanes from `count` on hold bytes from beyond the table.
inline fn lanes_are_sound(in_order: u16, number_sized: u16, count: Size, text_count: Size) -> Bool {
  require text_count <= count

  claim if result { count <= lanes }
  claim every k in 0..16 {
    if result and k < count {
      has_bit(in_order, k) and (k < text_count or has_bit(number_sized, k))
    }
  }

  if count > lanes { return false }
  sound = in_order & (number_sized | first_lanes[text_count])
  first_lanes[count] & ~sound == 0
}

// Whether the width and the count of texts are those that the bytes give.
pub spec fn describes(bytes: [u8], width: Int, count: Int, text_count: Int) -> Bool {
  width == record_spec.width(bytes)
    and text_count == record_spec.set_below(bytes, 120)
    and text_count <= count
}
