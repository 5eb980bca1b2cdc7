// A slow and obvious version of the format, for the real one to be tested against. It follows the
// layout's description a bit and a byte at a time, and calls none of the package's code.

import herbarium { NumberAttribute, TextAttribute }

pub data Model {
  texts: Map<TextAttribute, Text> = Map(),
  numbers: Map<NumberAttribute, Int> = Map(),
}

pub fn encode(model: Model) -> List<u8> {
  var stored = List<List<u8>?>()
  for attribute in TextAttribute.all {
    stored.push(model.texts.get(attribute).map(text => copy text.bytes))
  }

  for attribute in NumberAttribute.all {
    stored.push(model.numbers.get(attribute).map(number => number_bytes(number)))
  }

  var bitmap = List.filled(25, u8(0)), ends = List<Int>(), values = List<u8>()
  for bit, maybe in stored {
    value = maybe else continue
    bitmap[bit / 8] += u8(1) << (bit % 8)
    values.extend(value)
    ends.push(values.size)
  }

  var width = 1
  while values.size >= 256.pow(width) { width += 1 }
  bitmap + [u8(width)] + ends.flat_map(end => low_bytes(end, width)) + values
}

fn number_bytes(number: Int) -> List<u8> {
  for size in 1..8 {
    half = 256.pow(size) / 2
    if -half <= number < half { return low_bytes(number, size) }
  }

  low_bytes(number, 8)
}

fn low_bytes(number: Int, size: Int) -> List<u8> {
  List.filled_by(size, i => u8(number.floor_div(256.pow(i)).floor_mod(256)))
}

// Returns the bytes of each of the 200 attributes, or none if the input isn't exactly one record.
pub fn split(bytes: [u8]) -> List<List<u8>?>? {
  width = Int(try bytes.get(25))
  if width < 1 or width > 7 { return none }
  bits = List.filled_by(200, bit => (bytes[bit / 8] >> (bit % 8)) & 1 == 1)
  table_size = bits.count(is_set => is_set) * width
  table = try bytes.slice(26, 26 + table_size)
  values = bytes[26 + table_size..]

  var stored = List<List<u8>?>(), start = 0, place = 0
  for bit, is_set in bits {
    if not is_set {
      stored.push(none)
      continue
    }

    var end = 0
    for i in 0..width { end += Int(table[place * width + i]) * 256.pow(i) }
    value = try values.slice(start, end)
    if bit >= 120 and (value.size < 1 or value.size > 8) { return none }
    stored.push(copy value)
    start = end
    place += 1
  }

  if start == values.size { stored } else { none }
}

pub fn number_from(bytes: [u8]) -> Int {
  var number = if bytes[bytes.size - 1] >= 128 { -1 } else { 0 }
  for byte in reverse bytes { number = number * 256 + byte }
  number
}
