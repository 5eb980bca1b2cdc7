// Assembles a specimen's attributes, and writes them as a record.

import ./attributes { Bit, NumberAttribute, TextAttribute }
import ./bitmap { Bitmap }
import ./layout { header_size, width_at }

// A specimen that's being filled in, in any order. It keeps its values as its record will have
// them, so writing it is little more than a copy. To write many, reuse one with `clear`.
pub type Specimen { present: Bitmap, ends: List<Size>, values: List<u8> }

pub fn Specimen.new() -> Specimen { Specimen { present: Bitmap.empty(), ends: [], values: [] } }

// Sets an attribute, in place of any value that it had. An empty text counts as a value.
pub fn Specimen.set_text(edit self, attribute: TextAttribute, text: Str) {
  @set(attribute.bit(), text.bytes)
}

// Sets an attribute, in place of any value that it had. Zero counts as a value.
pub fn Specimen.set_number(edit self, attribute: NumberAttribute, number: Int) {
  bytes = u64.wrap(number).le_bytes()
  @set(attribute.bit(), bytes[..layout.number_size(number)])
}

// Makes an attribute missing, if it isn't already.
pub fn Specimen.remove_text(edit self, attribute: TextAttribute) { @remove(attribute.bit()) }

// Makes an attribute missing, if it isn't already.
pub fn Specimen.remove_number(edit self, attribute: NumberAttribute) { @remove(attribute.bit()) }

// Makes every attribute missing, and keeps the memory for the next specimen.
pub fn Specimen.clear(edit self) {
  @present = Bitmap.empty()
  @ends.clear()
  @values.clear()
}

// Returns the specimen's record.
pub fn Specimen.encode(self) -> List<u8> {
  var bytes = List<u8>()
  @write(edit bytes)
  bytes
}

// Appends the specimen's record.
pub fn Specimen.write(self, edit output: List<u8>) {
  width = layout.offset_width(@values)
  start = output.size
  values_at = start + header_size + @ends.size * width

  // Each offset is stored as eight bytes, whose unwanted ones are overwritten by the next offset,
  // or fall in the spare room at the end.
  output.grow_to(values_at + 8, 0)
  @present.store(edit output[start..])
  output[start + width_at] = u8(width)
  for place, end in @ends {
    output.store_le64(start + header_size + place * width, u64(end))
  }

  output.truncate(values_at)

  output.extend(@values)
}

fn Specimen.set(edit self, bit: Bit, value: [u8]) {
  @remove(bit)
  place = @present.count_before(bit)
  start = @start_of(place)
  later_size = @values.size - start

  @values.extend(value)
  @ends.push(@values.size)
  @present.add(bit)

  // The value went on the end, which is where it belongs unless a later attribute is already set.
  if place < @ends.size - 1 {
    @values.copy_items(start, start + value.size, later_size)
    @values[start..start + value.size].copy_from(value)
    for later in reverse place + 1..@ends.size { @ends[later] = @ends[later - 1] + value.size }
    @ends[place] = start + value.size
  }
}

fn Specimen.remove(edit self, bit: Bit) {
  if not @present.has(bit) { return }
  place = @present.count_before(bit)
  start = @start_of(place)
  end = @ends.remove(place)

  @values.remove_range(start, end)
  for edit later_end in @ends[place..] { later_end -= end - start }
  @present.remove(bit)
}

fn Specimen.start_of(self, place: Size) -> Size {
  if place == 0 { 0 } else { @ends[place - 1] }
}
