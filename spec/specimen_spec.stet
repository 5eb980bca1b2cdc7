// The record that a specimen's contents have to be written as, stated for the writer's claims to
// refer to. Like record_spec.stet, it isn't compiled, and shares nothing with the code that it
// judges.

// For each of the 200 bits, that attribute's bytes, or none if it's missing.
pub type Contents = List<List<u8>?>

pub spec fn nothing() -> Contents { range_list(0, 200).map(_ => none) }

pub spec fn is_valid(contents: Contents) -> Bool {
  contents.size == 200 and every bit in 120..200 {
    not has(contents, bit) or 1 <= value(contents, bit).size <= 8
  }
}

pub spec fn record(contents: Contents) -> [u8] {
  size = values_below(contents, 200).size
  header(contents, width(size))
    + table_below(contents, width(size), 200)
    + values_below(contents, 200)
}

pub spec fn header(contents: Contents, offset_width: Int) -> [u8] {
  range_list(0, 25).map(at => bitmap_byte(contents, at)) + low_bytes(offset_width, 1)
}

pub spec fn bitmap_byte(contents: Contents, at: Int) -> u8 {
  u8(
    Int(has(contents, 8 * at))
      + 2 * Int(has(contents, 8 * at + 1))
      + 4 * Int(has(contents, 8 * at + 2))
      + 8 * Int(has(contents, 8 * at + 3))
      + 16 * Int(has(contents, 8 * at + 4))
      + 32 * Int(has(contents, 8 * at + 5))
      + 64 * Int(has(contents, 8 * at + 6))
      + 128 * Int(has(contents, 8 * at + 7))
  )
}

// The fewest bytes that hold an offset up to this size.
pub spec fn width(size: Int) -> Int {
  if size < 1 << 8 { return 1 }
  if size < 1 << 16 { return 2 }
  if size < 1 << 24 { return 3 }
  if size < 1 << 32 { return 4 }
  if size < 1 << 40 { return 5 }
  if size < 1 << 48 { 6 } else { 7 }
}

// Each of these three covers the attributes whose bits are below the limit.

pub spec fn count_below(contents: Contents, limit: Int) -> Int {
  claim 0 <= result <= max(limit, 0)

  if limit <= 0 {
    0
  } else {
    count_below(contents, limit - 1) + Int(has(contents, limit - 1))
  }
}

pub spec fn values_below(contents: Contents, limit: Int) -> [u8] {
  if limit <= 0 {
    []
  } else {
    values_below(contents, limit - 1) + value(contents, limit - 1)
  }
}

pub spec fn table_below(contents: Contents, offset_width: Int, limit: Int) -> [u8] {
  if limit <= 0 { return [] }
  earlier = table_below(contents, offset_width, limit - 1)
  if not has(contents, limit - 1) { return earlier }
  earlier + low_bytes(values_below(contents, limit).size, offset_width)
}

pub spec fn has(contents: Contents, bit: Int) -> Bool {
  0 <= bit < contents.size and contents[bit] is not none
}

pub spec fn value(contents: Contents, bit: Int) -> [u8] {
  if 0 <= bit < contents.size { contents[bit] else [] } else { [] }
}

// A number takes the fewest bytes that hold it with its sign.
pub spec fn number_bytes(number: Int) -> [u8] {
  size = number_size(number)
  low_bytes(if number < 0 { number + pow256(size) } else { number }, size)
}

pub spec fn number_size(number: Int) -> Int {
  doubled = 2 * if number < 0 { -1 - number } else { number }
  if doubled < 1 << 56 { width(doubled) } else { 8 }
}

pub spec fn low_bytes(number: Int, size: Int) -> [u8] {
  decreases size

  claim result.size == max(size, 0)
  claim if 0 <= number < pow256(size) { little_endian(result) == number }

  if size <= 0 { return [] }
  [u8(number.floor_mod(256))] + low_bytes(number.floor_div(256), size - 1)
}
