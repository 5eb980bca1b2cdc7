// A header and a table for values of these sizes, and then `after`.
fn table_of(sizes: [Int], width: OffsetWidth, after: [u8]) -> List<u8> {
  var bytes = List.filled(header_size - 1, u8(0)) + [u8(width)], end = 0
  for size in sizes {
    end += size
    bytes.extend(u64.wrap(end).le_bytes()[..width])
  }

  bytes + after
}

test "the quick check answers a usual table itself, whatever follows it" (after: [u8; 32]) {
  width = each(1, 2)
  for count in 0..=lanes {
    bytes = table_of(List.filled(count, 8), width, after[..])
    for text_count in 0..=count { expect is_usual_and_sound(bytes, width, count, text_count) }
  }
}

test "both checks judge an odd size in any place" {
  width = each(1, 2, 3)
  count = each(1, 2, 15, 16, 17)
  for place in 0..count {
    for size in [-1, 0, 1, 8, 9, 128, 257] {
      if (size == -1 and place == 0) or (size == 257 and width == 1) { continue }
      sizes = List.filled_by(count, i => if i == place { size } else { 2 })
      bytes = table_of(sizes, width, List.filled(32, u8(0)))
      for text_count in 0..=count {
        is_possible = if place < text_count { size >= 0 } else { 1 <= size <= 8 }
        expect is_sound(bytes, width, count, text_count) == is_possible
        expect is_usual_and_sound(bytes, width, count, text_count)
          == (is_possible and count <= 16 and width <= 2)
      }
    }
  }
}

test "the two checks agree on any bytes" (bytes: [u8; 58]) {
  width = each(1, 2)
  for count in 0..=lanes {
    for text_count in 0..=count {
      expect is_usual_and_sound(bytes[..], width, count, text_count)
        == is_sound(bytes[..], width, count, text_count)
    }
  }
}
