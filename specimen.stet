// Assembles a specimen's attributes, and writes them as a record.

import ./attributes { Bit, NumberAttribute, TextAttribute, attribute_count }
import ./bitmap { Bitmap }
import ./layout { OffsetWidth, header_size, width_at }

// A copy whose size varies takes branches that the processor often guesses wrongly. So a short
// value is appended to the output as a whole block, and the excess is cut off. So are the header
// and a usual table, which fit in `head_size`.
const block_size = 32
const head_size = 64

// Where a value is in a specimen's `values`.
type Span { start: Size, size: Size }

// A specimen that's being filled in, in any order. To write many, reuse one with `clear`.
pub type Specimen {
  present: Bitmap,

  // The values stay in the order that they were set, and are only put in the record's order as
  // they're written. They lie in the first `used` bytes, of which `wasted` belong to values that
  // have since been replaced or removed. At least a block of spare bytes follows each value.
  values: List<u8>,
  used: Size,
  wasted: Size,
  spans: List<Span>,

  // For each attribute that's present, its index in `spans`.
  slots: [u8; attribute_count],
}

pub fn Specimen.new() -> Specimen {
  Specimen {
    present: Bitmap.empty(),
    values: [],
    used: 0,
    wasted: 0,
    spans: [],
    slots: [0; attribute_count],
  }
}

// Sets an attribute, in place of any value that it had. An empty text counts as a value.
pub inline fn Specimen.set_text(edit self, attribute: TextAttribute, text: Str) {
  start = @make_room(attribute.bit(), text.size)
  copy_text(text.bytes, edit @values[start..start + text.size])
}

// Sets an attribute, in place of any value that it had. Zero counts as a value.
pub inline fn Specimen.set_number(edit self, attribute: NumberAttribute, number: Int) {
  start = @make_room(attribute.bit(), layout.number_size(number))
  @values.store_le64(start, u64.wrap(number))
}

// Makes an attribute missing, if it isn't already.
pub fn Specimen.remove_text(edit self, attribute: TextAttribute) { @remove(attribute.bit()) }

// Makes an attribute missing, if it isn't already.
pub fn Specimen.remove_number(edit self, attribute: NumberAttribute) { @remove(attribute.bit()) }

// Makes every attribute missing, and keeps the memory for the next specimen.
pub fn Specimen.clear(edit self) {
  @present = Bitmap.empty()
  @used = 0
  @wasted = 0
  @spans.clear()
}

// Returns the specimen's record.
pub fn Specimen.encode(self) -> List<u8> {
  var bytes = List<u8>()
  bytes.reserve_exact(max(@table_end(@width()) + @values_size() + block_size, head_size))
  @write(edit bytes)
  bytes
}

// Appends the specimen's record.
pub fn Specimen.write(self, edit output: List<u8>) {
  // This fetches the spare capacity that the next records will be written to.
  for line in 0..3 { output.prefetch(output.size + 1024 + 64 * line) }

  // The usual widths each get a copy of the code, in which the width is a constant.
  match @width() {
    1 => @append(1, edit output)
    2 => @append(2, edit output)
    width => @append(width, edit output)
  }
}

fn Specimen.values_size(self) -> Size { @used - @wasted }

fn Specimen.width(self) -> OffsetWidth { layout.offset_width(@values_size()) }

fn Specimen.table_end(self, width: OffsetWidth) -> Int { header_size + @spans.size * width }

inline fn Specimen.append(self, width: OffsetWidth, edit output: List<u8>) {
  start = output.size
  values_at = start + @table_end(width)
  output.extend([u8(0); head_size])
  output.grow_to(values_at, 0)
  @present.store(edit output[start..])
  output[start + width_at] = u8(width)
  output.truncate(values_at)

  var offset_at = start + header_size
  for index in 0..4 {
    var word = @present.words[index]
    while word != 0 {
      bit = 64 * index + bitmap.pop_lowest(edit word)
      @append_value(@spans[@slots[bit]], edit output)
      end = u64(output.size - values_at)
      for i in 0..width { output[offset_at + i] = u8.wrap(end >> (8 * i)) }
      offset_at += width
    }
  }
}

inline fn Specimen.append_value(self, span: Span, edit output: List<u8>) {
  end = output.size + span.size
  if span.size <= block_size {
    output.extend(@values[span.start..span.start + block_size])
  } else {
    output.extend(@values[span.start..span.start + span.size])
  }

  output.truncate(end)
}

// Gives the attribute a new value of this size, and returns where its bytes have to go.
inline fn Specimen.make_room(edit self, bit: Bit, size: Size) -> Size {
  if @present.has(bit) { return @make_room_again(@slots[bit], size) }

  span = @reserve(size)
  @present.add(bit)
  @slots[bit] = u8(@spans.size)
  @spans.push(span)
  span.start
}

fn Specimen.make_room_again(edit self, slot: u8, size: Size) -> Size {
  // The old value is given up first, so that its memory can go to the new one.
  @wasted += replace(edit @spans[slot].size, 0)
  span = @reserve(size)
  @spans[slot] = span
  span.start
}

inline fn Specimen.reserve(edit self, size: Size) -> Span {
  if @used + size + block_size > @values.size { @grow(size) }

  start = @used
  @used += size
  Span { start, size }
}

// Takes enough extra that a typical specimen only has to grow once.
fn Specimen.grow(edit self, size: Size) {
  if @wasted > @values_size() { @drop_waste() }
  @values.grow_to(@used + size + 6 * block_size, 0)
  @spans.reserve(12)
}

fn Specimen.drop_waste(edit self) {
  var kept = List<u8>()
  kept.reserve(@values_size() + 8 * block_size)
  for edit span in @spans {
    start = replace(edit span.start, kept.size)
    kept.extend(@values[start..start + span.size])
  }

  @used = kept.size
  @wasted = 0
  @values = kept
}

fn Specimen.remove(edit self, bit: Bit) {
  if not @present.has(bit) { return }
  slot = @slots[bit]
  @wasted += @spans.remove(slot).size
  for edit other in @slots { other -= u8(other > slot) }
  @present.remove(bit)
}

// A block can't be copied from a caller's text, which has no bytes to spare. But four overlapping
// pieces cover any size from 4 to 16, so most names take the same branch.
inline fn copy_text(from: [u8], edit to: [u8]) {
  require from.size == to.size

  if 4 <= from.size <= 16 {
    step = from.size / 8 * 4
    last = from.size - 4
    to.store_le32(0, from.load_le32(0))
    to.store_le32(step, from.load_le32(step))
    to.store_le32(last - step, from.load_le32(last - step))
    to.store_le32(last, from.load_le32(last))
  } else {
    to.copy_from(from)
  }
}
