// Lemmas about the definitions in spec/specimen_spec.stet. The first ones show that a record reads
// back.

import ../spec/record_spec
import ../spec/specimen_spec {
  Contents, bitmap_byte, count_below, has, header, is_valid, nothing, number_bytes, record,
  table_below, value, values_below, width,
}

// Read by the layout in record_spec.stet, the record has the contents that it was made from.
pub proof fn reads_back(contents: Contents) {
  require is_valid(contents), values_below(contents, 200).size < 1 << 56

  spec bytes = record(contents)

  claim record_spec.is_record(bytes)
  claim every bit in 0..200 { record_spec.is_set(bytes, bit) == has(contents, bit) }
  claim every bit in 0..200 {
    if has(contents, bit) { record_spec.value(bytes, bit) == value(contents, bit) }
  }

  has_its_header(contents)
  prove every bit in 0..200 {
    if has(contents, bit) { record_spec.value(bytes, bit) == value(contents, bit) }
  } by {
    has_its_value(contents, bit)
  }

  sizes_are_possible(contents, 200)
  has_its_boundary(contents, 200)
}

pub proof fn number_reads_back(number: Int) {
  require -(1 << 63) <= number < 1 << 63

  claim record_spec.twos_complement(number_bytes(number)) == number
}

// What's below one limit is the start of what's below a higher one.
pub proof fn parts_grow(contents: Contents, offset_width: Int, low: Int, high: Int) {
  require 0 <= low <= high

  decreases high - low

  claim count_below(contents, low) <= count_below(contents, high)
  claim values_below(contents, low).is_prefix_of(values_below(contents, high))
  claim table_below(contents, offset_width, low)
    .is_prefix_of(table_below(contents, offset_width, high))

  if low < high { parts_grow(contents, offset_width, low, high - 1) }
}

pub proof fn table_size(contents: Contents, offset_width: Int, limit: Int) {
  require offset_width >= 0

  claim table_below(contents, offset_width, limit).size
    == count_below(contents, limit) * offset_width

  if limit > 0 { table_size(contents, offset_width, limit - 1) }
}

proof fn header_has_bit(contents: Contents, offset_width: Int, bit: Int) {
  require 0 <= bit < 200

  claim record_spec.is_set(header(contents, offset_width), bit) == has(contents, bit) by {
    cases bit % 8
  }
}

proof fn has_its_header(contents: Contents) {
  spec bytes = record(contents)
  spec offset_width = width(values_below(contents, 200).size)

  claim record_spec.width(bytes) == offset_width and record_spec.has_table(bytes)
  claim every bit in 0..200 { record_spec.is_set(bytes, bit) == has(contents, bit) }
  claim every limit in 0..=200 {
    record_spec.set_below(bytes, limit) == count_below(contents, limit)
  }

  claim record_spec.values_start(bytes) == 26 + table_below(contents, offset_width, 200).size

  prove every bit in 0..200 { record_spec.is_set(bytes, bit) == has(contents, bit) } by {
    header_has_bit(contents, offset_width, bit)
  }

  prove every limit in 0..=200 {
    record_spec.set_below(bytes, limit) == count_below(contents, limit)
  }

  table_size(contents, offset_width, 200)
}

proof fn has_its_boundary(contents: Contents, limit: Int) {
  require 0 <= limit <= 200, values_below(contents, 200).size < 1 << 56

  claim record_spec.boundary(record(contents), count_below(contents, limit))
    == values_below(contents, limit).size

  if limit == 0 { return }
  if not has(contents, limit - 1) {
    has_its_boundary(contents, limit - 1)
    return
  }

  spec offset_width = width(values_below(contents, 200).size)
  parts_grow(contents, offset_width, limit, 200)
  table_size(contents, offset_width, limit)
}

proof fn has_its_value(contents: Contents, bit: Int) {
  require 0 <= bit < 200, has(contents, bit), values_below(contents, 200).size < 1 << 56

  claim record_spec.value(record(contents), bit) == value(contents, bit)

  has_its_header(contents)
  has_its_boundary(contents, bit + 1)
  parts_grow(contents, 1, bit + 1, 200)
}

proof fn sizes_are_possible(contents: Contents, limit: Int) {
  require is_valid(contents), 0 <= limit <= 200, values_below(contents, 200).size < 1 << 56

  claim every place in 0..count_below(contents, limit) {
    record_spec.has_possible_size(record(contents), place)
  }

  if limit == 0 { return }
  sizes_are_possible(contents, limit - 1)
  has_its_header(contents)
  has_its_boundary(contents, limit)
  if limit <= 120 { parts_grow(contents, 1, limit, 120) }
}

// The rest are for the writer's proofs.

// Changing one attribute changes the count and the size by that attribute's share.
pub proof fn one_change(contents: Contents, bit: Int, stored: List<u8>?, limit: Int) {
  require 0 <= bit < contents.size

  spec changed = contents.with_item_at(bit, stored)

  claim count_below(changed, limit)
    == count_below(contents, limit)
      + if bit < limit { Int(has(changed, bit)) - Int(has(contents, bit)) } else { 0 }
  claim values_below(changed, limit).size
    == values_below(contents, limit).size
      + if bit < limit { value(changed, bit).size - value(contents, bit).size } else { 0 }

  if limit > 0 { one_change(contents, bit, stored, limit - 1) }
}

pub proof fn nothing_takes_no_room(limit: Int) {
  claim count_below(nothing(), limit) == 0 and values_below(nothing(), limit).size == 0

  if limit > 0 { nothing_takes_no_room(limit - 1) }
}

pub proof fn missing_ones_add_nothing(
  contents: Contents,
  offset_width: Int,
  from: Int,
  limit: Int,
) {
  require 0 <= from <= limit, every bit in from..limit { not has(contents, bit) }

  claim count_below(contents, limit) == count_below(contents, from)
  claim values_below(contents, limit) == values_below(contents, from)
  claim table_below(contents, offset_width, limit) == table_below(contents, offset_width, from)

  if from < limit {
    missing_ones_add_nothing(contents, offset_width, from, limit - 1)
  }
}

pub proof fn bits_fix_the_header(contents: Contents, bytes: [u8]) {
  require bytes.size >= 26,
    every bit in 0..200 { record_spec.is_set(bytes, bit) == has(contents, bit) }

  claim bytes[..26] == header(contents, bytes[25])

  prove every at in 0..25 { bytes[at] == bitmap_byte(contents, at) }
}
