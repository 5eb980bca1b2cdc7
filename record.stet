// Checks a stored record's shape, and then reads its attributes where they lie.

// No bytes, however damaged, may crash a reader.
must not panic

part listing

import ./attributes { Bit, NumberAttribute, TextAttribute, attribute_count, first_number_bit }
import ./format/bitmap { BitQueue, Bitmap }
import ./format/layout { OffsetWidth, header_size, width_at }
import ./format/offsets
import ./format/seal
import ./proofs/bitmap_lemmas
import ./proofs/record_lemmas
import ./spec/record_spec
import ./spec/seal_spec

// Why some bytes aren't a record.
pub type Damaged = truncated | bad_width | bad_offset | trailing_bytes

Damaged is Shown {
  fn text(self) -> Text {
    match self {
      :truncated => "the record is shorter than its bitmap and offsets say"
      :bad_width => "the record's offsets have an impossible width"
      :bad_offset => "the record's offsets give a value an impossible size"
      :trailing_bytes => "the record is longer than its bitmap and offsets say"
    }
  }
}

// A text attribute whose stored bytes aren't text.
pub data NotUtf8 { attribute: TextAttribute }

NotUtf8 is Shown {
  fn text(self) -> Text { "the record's {@attribute.name} isn't valid UTF-8" }
}

// A record whose bitmap and offsets are known to fit its bytes, which it borrows.
pub type Record { pub readonly bytes: [u8], present: Bitmap, width: OffsetWidth, values_at: Size }
  claim record_spec.is_record(@bytes)
  claim @present == Bitmap.load(@bytes)
  claim @width == record_spec.width(@bytes) and @values_at == record_spec.values_start(@bytes)

// Checks that the bytes are exactly one record. This looks at each offset, but at no value.
pub fn Record.read(bytes: [u8]) -> Record fails Damaged {
  claim succeeds == record_spec.is_record(bytes)
  claim if succeeds { result.bytes == bytes }
  claim never allocates

  record = Record.read_first(bytes)
  if record.bytes.size < bytes.size { fail :trailing_bytes }
  record
}

// The same as `read`, but for a record that other bytes may follow. It ends at `result.bytes.size`.
// If the record was cut short, it can't tell those bytes from the ones that were lost.
pub inline fn Record.read_first(bytes: [u8]) -> Record fails Damaged {
  claim succeeds == record_spec.begins_with_record(bytes)
  claim if succeeds { result.bytes == bytes[..record_spec.record_size(bytes)] }
  claim never allocates

  if bytes.size < header_size { fail :truncated }
  present = Bitmap.load(bytes)
  width = OffsetWidth.of(bytes[width_at]) else fail :bad_width
  proof bitmap_lemmas.counts_stored_bits(bytes, first_number_bit)
  proof bitmap_lemmas.counts_stored_bits(bytes, 199)
  count = present.count()
  text_count = present.count_before(first_number_bit)
  values_at = header_size + count * width
  if not offsets.is_usual_and_sound(bytes, width, count, text_count) {
    if values_at > bytes.size { fail :truncated }
    if not offsets.is_sound(bytes, width, count, text_count) { fail :bad_offset }
  }

  size = values_at + boundary(bytes, width, count)
  if size > bytes.size { fail :truncated }
  proof record_lemmas.cutting_keeps_the_table(bytes, size)
  Record { bytes: bytes[..size], present, width, values_at }
}

// Returns the text where it's stored, or none if the attribute is missing. A text is checked only
// when it's asked for, so that a long one doesn't slow down the queries that pass over it.
pub fn Record.text(self, attribute: TextAttribute) -> Str? fails NotUtf8 {
  spec is_present = record_spec.is_set(@bytes, Int(attribute))
  spec stored = record_spec.value(@bytes, Int(attribute))

  claim fails == (is_present and not is_utf8(stored))
  claim if succeeds { (result is not none) == is_present }
  claim if succeeds and result is some(text) { text.bytes == stored }
  claim never allocates

  (start, end) = try @find(attribute.bit())
  @bytes[start..end].utf8() else fail NotUtf8 { attribute }
}

// Returns the number, or none if the attribute is missing.
pub fn Record.number(self, attribute: NumberAttribute) -> Int? {
  spec bit = 120 + Int(attribute)

  claim (result is not none) == record_spec.is_set(@bytes, bit)
  claim if result is some(number) {
    number == record_spec.twos_complement(record_spec.value(@bytes, bit))
  }

  claim never allocates

  (start, end) = try @find(attribute.bit())
  layout.load_number(@bytes, end, end - start)
}

// Says whether the attribute is present, from the bitmap alone.
pub fn Record.has_text(self, attribute: TextAttribute) -> Bool {
  claim result == record_spec.is_set(@bytes, Int(attribute))
  claim never allocates

  proof bitmap_lemmas.counts_stored_bits(@bytes, attribute.bit())
  @present.has(attribute.bit())
}

// Says whether the attribute is present, from the bitmap alone.
pub fn Record.has_number(self, attribute: NumberAttribute) -> Bool {
  claim result == record_spec.is_set(@bytes, 120 + Int(attribute))
  claim never allocates

  proof bitmap_lemmas.counts_stored_bits(@bytes, attribute.bit())
  @present.has(attribute.bit())
}

// Appends the record, unchanged, to a checked catalogue. That vouches for its bytes as they are
// now, so any damage that they already have is kept.
pub fn Record.write_checked(self, edit output: List<u8>) {
  claim output == old output + seal_spec.sealed(@bytes)
  claim terminates

  output.extend(seal.of(@bytes))
  output.extend(@bytes)
}

// Returns where an attribute's value starts and ends in the record's bytes.
inline fn Record.find(self, bit: Bit) -> (Int, Int)? {
  claim (result is not none) == record_spec.is_set(@bytes, bit)
  claim if result is some((from, to)) {
    header_size <= from <= to <= @bytes.size
      and @bytes[from..to] == record_spec.value(@bytes, bit)
      and (bit < first_number_bit or 1 <= to - from <= 8)
  }

  proof bitmap_lemmas.counts_stored_bits(@bytes, bit)
  if not @present.has(bit) { return none }
  place = @present.count_before(bit)
  proof record_lemmas.value_is_inside(@bytes, bit)
  (@values_at + boundary(@bytes, @width, place), @values_at + boundary(@bytes, @width, place + 1))
}

// Returns how many bytes the first `count` values take together.
inline fn boundary(bytes: [u8], width: OffsetWidth, count: Size) -> Size {
  proved require record_spec.has_table(bytes), width == record_spec.width(bytes)
  proved require count <= record_spec.set_below(bytes, 200)

  claim result == record_spec.boundary(bytes, count)

  if count == 0 { return 0 }
  if width == 1 { return bytes[width_at + count] }
  layout.load_offset(bytes, header_size + count * width, width)
}
