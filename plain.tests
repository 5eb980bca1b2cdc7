// A slow and obvious version of the format, for the real one to be tested against. It follows the
// layout's description a bit and a byte at a time, and calls none of the package's code.

import ./attributes { NumberAttribute, TextAttribute }

pub data Model {
  texts: Map<TextAttribute, Text> = Map(),
  numbers: Map<NumberAttribute, Int> = Map(),
}

pub fn encode(model: Model) -> List<u8> {
  var stored = List<List<u8>?>()
  for attribute in TextAttribute.all {
    stored.push(model.texts.get(attribute).map(text => copy text.bytes))
  }

  for attribute in NumberAttribute.all {
    stored.push(model.numbers.get(attribute).map(number => number_bytes(number)))
  }

  var bitmap = List.filled(25, u8(0)), ends = List<Int>(), values = List<u8>()
  for bit, maybe in stored {
    value = maybe else continue
    bitmap[bit / 8] += u8(1) << (bit % 8)
    values.extend(value)
    ends.push(values.size)
  }

  var width = 1
  while values.size >= 256.pow(width) { width += 1 }
  bitmap + [u8(width)] + ends.flat_map(end => low_bytes(end, width)) + values
}

fn number_bytes(number: Int) -> List<u8> {
  for size in 1..8 {
    half = 256.pow(size) / 2
    if -half <= number < half { return low_bytes(number, size) }
  }

  low_bytes(number, 8)
}

fn low_bytes(number: Int, size: Int) -> List<u8> {
  List.filled_by(size, i => u8(number.floor_div(256.pow(i)).floor_mod(256)))
}
