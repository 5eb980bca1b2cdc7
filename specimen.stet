// Assembles a specimen's attributes, and writes them as a record.

import ./attributes { Bit, NumberAttribute, TextAttribute, attribute_count }
import ./bitmap { Bitmap }
import ./encoding { Contents }
import ./layout { OffsetWidth, header_size, width_at }
import ./values { Values, block_size }

// The header and a usual table fit in this many bytes, so one copy of a fixed size makes room for
// them.
const head_size = 64

// A specimen that's being filled in, in any order. To write many, reuse one with `clear`.
pub type Specimen {
  present: Bitmap,
  values: Values,

  // For each attribute that's present, its slot in `values`.
  slots: [u8; attribute_count],

  // What the fields above amount to. The claims of each call are in terms of this.
  internal readonly contents: ProofOnly<Contents>,
}
  claim encoding.is_valid(@contents)
  claim @values.count() == encoding.count_below(@contents, 200)
  claim @values.total_size() == encoding.values_below(@contents, 200).size
  claim every bit in 0..200 { @present.has(bit) == encoding.has(@contents, bit) }
  claim every bit in 0..200 {
    if @present.has(bit) {
      @slots[bit] < @values.count() and @values.get(@slots[bit]) == encoding.value(@contents, bit)
    }
  }

  // No two attributes share a slot.
  claim every bit in 0..200 {
    every other in 0..200 {
      if @present.has(bit) and @present.has(other) and other != bit { @slots[other] != @slots[bit] }
    }
  }

pub fn Specimen.new() -> Specimen {
  claim result.contents == encoding.nothing()

  proof encoding.nothing_takes_no_room(200)
  Specimen {
    present: Bitmap.empty(),
    values: Values.new(),
    slots: [0; attribute_count],
    contents: proof_only(encoding.nothing()),
  }
}

// Sets an attribute, in place of any value that it had. An empty text counts as a value.
pub inline fn Specimen.set_text(edit self, attribute: TextAttribute, text: Str) {
  claim @contents == (old @contents).with_item_at(Int(attribute), text.bytes)

  bit = attribute.bit()
  start = @make_room(bit, text.size)
  @values.put_text(proof_only(@slots[bit]), start, text.bytes)
  proof encoding.one_change(@contents, bit, text.bytes, 200)
  @contents = proof_only(@contents.with_item_at(bit, text.bytes))
}

// Sets an attribute, in place of any value that it had. Zero counts as a value.
pub inline fn Specimen.set_number(edit self, attribute: NumberAttribute, number: Int) {
  spec stored = encoding.number_bytes(number)

  claim @contents == (old @contents).with_item_at(120 + Int(attribute), stored)

  bit = attribute.bit()
  start = @make_room(bit, layout.number_size(number))
  @values.put_number(proof_only(@slots[bit]), start, number)
  proof encoding.one_change(@contents, bit, stored, 200)
  @contents = proof_only(@contents.with_item_at(bit, stored))
}

// Makes an attribute missing, if it isn't already.
pub fn Specimen.remove_text(edit self, attribute: TextAttribute) {
  claim @contents == (old @contents).with_item_at(Int(attribute), none)

  @remove(attribute.bit())
}

// Makes an attribute missing, if it isn't already.
pub fn Specimen.remove_number(edit self, attribute: NumberAttribute) {
  claim @contents == (old @contents).with_item_at(120 + Int(attribute), none)

  @remove(attribute.bit())
}

// Makes every attribute missing, and keeps the memory for the next specimen.
pub fn Specimen.clear(edit self) {
  claim @contents == encoding.nothing()

  @present = Bitmap.empty()
  @values.clear()
  proof encoding.nothing_takes_no_room(200)
  @contents = proof_only(encoding.nothing())
}

// Returns the specimen's record.
pub fn Specimen.encode(self) -> List<u8> {
  var bytes = List<u8>()
  bytes.reserve_exact(max(@table_end(@width()) + @values.total_size() + block_size, head_size))
  @write(edit bytes)
  bytes
}

// Appends the specimen's record.
pub fn Specimen.write(self, edit output: List<u8>) {
  // This fetches the spare capacity that the next records will be written to.
  for line in 0..3 { output.prefetch(output.size + 1024 + 64 * line) }

  // The usual widths each get a copy of the code, in which the width is a constant.
  match @width() {
    1 => @append(1, edit output)
    2 => @append(2, edit output)
    width => @append(width, edit output)
  }
}

fn Specimen.width(self) -> OffsetWidth { layout.offset_width(@values.total_size()) }

fn Specimen.table_end(self, width: OffsetWidth) -> Int { header_size + @values.count() * width }

inline fn Specimen.append(self, width: OffsetWidth, edit output: List<u8>) {
  start = output.size
  values_at = start + @table_end(width)
  output.extend([u8(0); head_size])
  output.grow_to(values_at, 0)
  @present.store(edit output[start..])
  output[start + width_at] = u8(width)
  output.truncate(values_at)

  var offset_at = start + header_size
  for index in 0..4 {
    var word = @present.words[index]
    while word != 0 {
      invariant word & ~@present.words[index] == 0

      bit = 64 * index + bitmap.pop_lowest(edit word)
      @values.append_to(@slots[bit], edit output)
      end = u64(output.size - values_at)
      for i in 0..width { output[offset_at + i] = u8.wrap(end >> (8 * i)) }
      offset_at += width
    }
  }
}

// Gives the attribute a new value of this size, and returns where its bytes have to go.
inline fn Specimen.make_room(edit self, bit: Bit, size: Size) -> Size {
  proved require size <= Size.max_items(), bit < 120 or 1 <= size <= 8

  claim @contents == (old @contents).with_item_at(bit, @values.get(@slots[bit]))
  claim @values.is_newest(@slots[bit], result, size)

  start = if @present.has(bit) {
    @values.renew(@slots[bit], size)
  } else {
    @present.add(bit)
    @slots[bit] = u8(@values.count())
    @values.add(size)
  }

  spec room = @values.get(@slots[bit])
  proof encoding.one_change(@contents, bit, room, 200)
  @contents = proof_only(@contents.with_item_at(bit, room))
  start
}

fn Specimen.remove(edit self, bit: Bit) {
  claim @contents == (old @contents).with_item_at(bit, none)

  if not @present.has(bit) { return }
  slot = @slots[bit]
  @values.remove(slot)
  for edit other in @slots { other -= u8(other > slot) }
  @present.remove(bit)
  proof encoding.one_change(@contents, bit, none, 200)
  @contents = proof_only(@contents.with_item_at(bit, none))
}
