// Lemmas about the definitions in spec/record_spec.stet.

import ../spec/record_spec {
  begins_with_record, boundary, has_possible_size, is_record, is_set, none_set, record_size,
  set_below, values_start,
}

pub proof fn value_is_inside(bytes: [u8], bit: Int) {
  require is_record(bytes), 0 <= bit < 200, is_set(bytes, bit)

  spec place = set_below(bytes, bit)

  claim place < set_below(bytes, 200)
  claim has_possible_size(bytes, place)
  claim if bit >= 120 { place >= set_below(bytes, 120) }
  claim values_start(bytes) + boundary(bytes, place + 1) <= bytes.size

  boundaries_grow(bytes, place + 1, set_below(bytes, 200))
}

pub proof fn clear_bits_add_nothing(bytes: [u8], from: Int, limit: Int) {
  require 0 <= from <= limit, none_set(bytes, from, limit)

  claim set_below(bytes, limit) == set_below(bytes, from)

  if from < limit { clear_bits_add_nothing(bytes, from, limit - 1) }
}

pub proof fn boundaries_grow(bytes: [u8], low: Int, high: Int) {
  require begins_with_record(bytes), 0 <= low <= high <= set_below(bytes, 200)

  decreases high - low

  claim boundary(bytes, low) <= boundary(bytes, high)

  if low < high { boundaries_grow(bytes, low, high - 1) }
}

// The start of some bytes holds their first record exactly when it reaches that record's end.
pub proof fn cutting_keeps_the_table(bytes: [u8], size: Int) {
  require begins_with_record(bytes), 0 <= size <= bytes.size

  claim begins_with_record(bytes[..size]) == (size >= record_size(bytes))
  claim if size >= record_size(bytes) { record_size(bytes[..size]) == record_size(bytes) }
}

// A record is found whole, whatever follows it.
pub proof fn later_bytes_are_ignored(bytes: [u8], later: [u8]) {
  require is_record(bytes)

  claim begins_with_record(bytes + later) and record_size(bytes + later) == bytes.size
}
