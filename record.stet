// Checks a stored record's shape, and then reads its attributes where they lie.

import ./attributes { Bit, NumberAttribute, TextAttribute, first_number_bit }
import ./bitmap { Bitmap }
import ./layout { NumberSize, OffsetWidth, header_size, width_at }

// Why some bytes aren't a record.
pub type Damaged = truncated | bad_width | bad_offset | trailing_bytes

Damaged is Shown {
  fn text(self) -> Text {
    match self {
      :truncated => "the record is shorter than its bitmap and offsets say"
      :bad_width => "the record's offsets have an impossible width"
      :bad_offset => "the record's offsets give a value an impossible size"
      :trailing_bytes => "the record is longer than its bitmap and offsets say"
    }
  }
}

// A text attribute whose stored bytes aren't text.
pub data NotUtf8 { attribute: TextAttribute }

NotUtf8 is Shown {
  fn text(self) -> Text { "the record's {@attribute.name} isn't valid UTF-8" }
}

// A record whose bitmap and offsets are known to fit its bytes, which it borrows.
pub type Record { pub readonly bytes: [u8], present: Bitmap, width: OffsetWidth, values_at: Size }

// Checks that the bytes are exactly one record. This looks at each offset, but at no value.
pub fn Record.read(bytes: [u8]) -> Record fails Damaged {
  record = Record.read_first(bytes)
  if record.bytes.size < bytes.size { fail :trailing_bytes }
  record
}

// The same as `read`, but for a record that other bytes may follow. It ends at `result.bytes.size`.
pub fn Record.read_first(bytes: [u8]) -> Record fails Damaged {
  if bytes.size < header_size { fail :truncated }
  present = Bitmap.load(bytes)
  width = OffsetWidth.of(bytes[width_at]) else fail :bad_width
  count = present.count()
  values_at = header_size + count * width
  if values_at > bytes.size { fail :truncated }

  text_count = present.count_before(first_number_bit)
  var start = 0
  for place in 0..count {
    end = offset(bytes, width, place)
    if end < start { fail :bad_offset }
    if place >= text_count and NumberSize.of(end - start) is none { fail :bad_offset }
    start = end
  }

  if start > bytes.size - values_at { fail :truncated }
  Record { bytes: bytes[..values_at + start], present, width, values_at }
}

// Returns the text where it's stored, or none if the attribute is missing. A text is checked only
// when it's asked for, so that a long one doesn't slow down the queries that pass over it.
pub fn Record.text(self, attribute: TextAttribute) -> Str? fails NotUtf8 {
  (start, end) = try @find(attribute.bit())
  @bytes[start..end].utf8() else fail NotUtf8 { attribute }
}

// Returns the number, or none if the attribute is missing.
pub fn Record.number(self, attribute: NumberAttribute) -> Int? {
  (start, end) = try @find(attribute.bit())
  layout.load_number(@bytes, end, end - start)
}

// Says whether the attribute is present, from the bitmap alone.
pub fn Record.has_text(self, attribute: TextAttribute) -> Bool { @present.has(attribute.bit()) }

// Says whether the attribute is present, from the bitmap alone.
pub fn Record.has_number(self, attribute: NumberAttribute) -> Bool { @present.has(attribute.bit()) }

// Returns where an attribute's value starts and ends in the record's bytes.
inline fn Record.find(self, bit: Bit) -> (Int, Int)? {
  if not @present.has(bit) { return none }
  place = @present.count_before(bit)
  start = if place == 0 { 0 } else { offset(@bytes, @width, place - 1) }
  (@values_at + start, @values_at + offset(@bytes, @width, place))
}

// Returns an entry of the table, which is where that place's value ends.
fn offset(bytes: [u8], width: OffsetWidth, place: Size) -> Size {
  layout.load_offset(bytes, header_size + (place + 1) * width, width)
}
