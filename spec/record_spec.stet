// The layout, stated a bit and a byte at a time for the claims to refer to. None of it is compiled,
// and it shares nothing with the code that it judges.

// Whether the bytes are one whole record and nothing more.
pub spec fn is_record(bytes: [u8]) -> Bool {
  begins_with_record(bytes) and record_size(bytes) == bytes.size
}

pub spec fn begins_with_record(bytes: [u8]) -> Bool {
  has_table(bytes)
    and (every place in 0..set_below(bytes, 200) { has_possible_size(bytes, place) })
    and record_size(bytes) <= bytes.size
}

pub spec fn has_table(bytes: [u8]) -> Bool {
  bytes.size >= 26 and 1 <= bytes[25] <= 7 and values_start(bytes) <= bytes.size
}

// The texts come first, and may have any size. A number has 1 to 8 bytes.
pub spec fn has_possible_size(bytes: [u8], place: Int) -> Bool {
  size = boundary(bytes, place + 1) - boundary(bytes, place)
  if place < set_below(bytes, 120) { size >= 0 } else { 1 <= size <= 8 }
}

pub spec fn is_set(bytes: [u8], bit: Int) -> Bool {
  0 <= bit < 8 * bytes.size and (bytes[bit / 8] >> (bit % 8)) & 1 == 1
}

pub spec fn set_below(bytes: [u8], limit: Int) -> Int {
  claim 0 <= result <= max(limit, 0)

  if limit <= 0 { 0 } else { set_below(bytes, limit - 1) + Int(is_set(bytes, limit - 1)) }
}

pub spec fn width(bytes: [u8]) -> Int {
  if bytes.size > 25 { Int(bytes[25]) } else { 0 }
}

pub spec fn values_start(bytes: [u8]) -> Int { 26 + set_below(bytes, 200) * width(bytes) }

// How many bytes the first `count` values take together.
pub spec fn boundary(bytes: [u8], count: Int) -> Int {
  end = 26 + count * width(bytes)
  if count <= 0 { 0 } else { little_endian(between(bytes, end - width(bytes), end)) }
}

pub spec fn record_size(bytes: [u8]) -> Int {
  values_start(bytes) + boundary(bytes, set_below(bytes, 200))
}

// The bytes of the attribute that has this bit.
pub spec fn value(bytes: [u8], bit: Int) -> [u8] {
  place = set_below(bytes, bit)
  start = values_start(bytes)
  between(bytes, start + boundary(bytes, place), start + boundary(bytes, place + 1))
}

pub spec fn twos_complement(bytes: [u8]) -> Int {
  is_negative = bytes.size > 0 and bytes[bytes.size - 1] >= 128
  little_endian(bytes) - if is_negative { pow256(bytes.size) } else { 0 }
}

pub spec fn between(bytes: [u8], start: Int, end: Int) -> [u8] {
  if 0 <= start <= end <= bytes.size { bytes[start..end] } else { [] }
}

pub spec fn none_set(bytes: [u8], from: Int, limit: Int) -> Bool {
  every bit in from..limit { not is_set(bytes, bit) }
}
