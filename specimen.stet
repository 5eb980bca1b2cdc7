// Assembles a specimen's attributes, and writes them as a record.

must not panic

import ./attributes { Bit, NumberAttribute, TextAttribute, attribute_count }
import ./values { Value, Values, block_size, with_capacity }
import ./format/bitmap { Bitmap }
import ./format/layout { OffsetWidth, header_size, width_at }
import ./format/seal
import ./proofs/specimen_lemmas
import ./spec/seal_spec
import ./spec/specimen_spec { Contents }

// The header and a usual table fit in this many bytes, so one copy of a fixed size makes room for
// them.
const head_size = 64

// A specimen that's being filled in, in any order. To write many, reuse one with `clear`.
pub type Specimen {
  present: Bitmap,
  values: Values,

  // For each attribute that's present, its slot in `values`.
  slots: [u8; attribute_count],

  // What the fields above amount to. The claims of each call are in terms of this.
  internal readonly contents: ProofOnly<Contents>,
}
  claim specimen_spec.is_valid(@contents)
  claim @values.count() == specimen_spec.count_below(@contents, 200)
  claim @values.total_size() == specimen_spec.values_below(@contents, 200).size
  claim every bit in 0..200 { @present.has(bit) == specimen_spec.has(@contents, bit) }
  claim every bit in 0..200 {
    if @present.has(bit) {
      @slots[bit] < @values.count()
        and @values.get(@slots[bit]) == specimen_spec.value(@contents, bit)
    }
  }

  // No two attributes share a slot.
  claim every bit in 0..200 {
    every other in 0..200 {
      if @present.has(bit) and @present.has(other) and other != bit { @slots[other] != @slots[bit] }
    }
  }

  // A copy gets all of the buffer's bytes, so their number has to go by what the specimen holds.
  claim @values.bytes.size <= 2 * specimen_spec.values_below(@contents, 200).size + 1024

pub fn Specimen.new() -> Specimen {
  claim result.contents == specimen_spec.nothing()

  proof specimen_lemmas.nothing_takes_no_room(200)
  Specimen {
    present: Bitmap.empty(),
    values: Values.new(),
    slots: [0; attribute_count],
    contents: proof_only(specimen_spec.nothing()),
  }
}

// Sets an attribute, in place of any value that it had. An empty text counts as a value.
pub inline fn Specimen.set_text(edit self, attribute: TextAttribute, text: Str) {
  claim @contents == (old @contents).with_item_at(Int(attribute), text.bytes)

  @set(attribute.bit(), :text(text.bytes))
}

// Sets an attribute, in place of any value that it had. Zero counts as a value.
pub inline fn Specimen.set_number(edit self, attribute: NumberAttribute, number: Int) {
  spec stored = specimen_spec.number_bytes(number)

  claim @contents == (old @contents).with_item_at(120 + Int(attribute), stored)

  @set(attribute.bit(), :number(number))
}

// Makes an attribute missing, if it isn't already.
pub fn Specimen.remove_text(edit self, attribute: TextAttribute) {
  claim @contents == (old @contents).with_item_at(Int(attribute), none)

  @remove(attribute.bit())
}

// Makes an attribute missing, if it isn't already.
pub fn Specimen.remove_number(edit self, attribute: NumberAttribute) {
  claim @contents == (old @contents).with_item_at(120 + Int(attribute), none)

  @remove(attribute.bit())
}

// Makes every attribute missing, and keeps the memory for the next specimen. A copy doesn't get it.
pub inline fn Specimen.clear(edit self) {
  claim @contents == specimen_spec.nothing()

  @present = Bitmap.empty()
  @values.clear()
  @contents = proof_only(specimen_spec.nothing())
}

// Returns the specimen's record.
pub fn Specimen.encode(self) -> List<u8> {
  claim result == specimen_spec.record(@contents)

  room = max(@table_end(@width()) + @values.total_size() + block_size, head_size)
  var bytes = with_capacity<u8>(room)
  @write(edit bytes)
  bytes
}

// Appends the specimen's record, with nothing to show whether it's later cut or changed.
pub fn Specimen.write(self, edit output: List<u8>) {
  claim output == old output + specimen_spec.record(@contents)
  claim terminates

  // This fetches the spare capacity that the next records will be written to.
  for line in 0..3 { output.prefetch(output.size + 1024 + 64 * line) }

  // The usual widths each get a copy of the code, in which the width is a constant.
  match @width() {
    1 => @append(1, edit output)
    2 => @append(2, edit output)
    width => @append(width, edit output)
  }
}

// Appends the specimen to a checked catalogue, which `CheckedRecords` reads.
pub fn Specimen.write_checked(self, edit output: List<u8>) {
  claim output == old output + seal_spec.sealed(specimen_spec.record(@contents))
  claim terminates

  start = output.size
  output.extend([u8(0); seal.size])
  @write(edit output)
  its_seal = seal.of(output[start + seal.size..])
  output[start..start + seal.size].copy_from(its_seal)
}

fn Specimen.width(self) -> OffsetWidth { layout.offset_width(@values.total_size()) }

fn Specimen.table_end(self, width: OffsetWidth) -> Int { header_size + @values.count() * width }

inline fn Specimen.append(self, width: OffsetWidth, edit output: List<u8>) {
  proved require width == specimen_spec.width(specimen_spec.values_below(@contents, 200).size)

  claim output == old output + specimen_spec.record(@contents)

  var offset_at = output.size + header_size
  @append_head(width, edit output)
  values_at = output.size

  // The attributes whose bits are below `done` have been written.
  spec var done = 0
  spec head = old output + specimen_spec.header(@contents, width)
  for index in 0..4 {
    invariant done == min(64 * index, 200)
    invariant is_written(@contents, width, done, head, output, offset_at, values_at)

    var word = @present.words[index]
    while word != 0 {
      invariant min(64 * index, 200) <= done <= min(64 * index + 64, 200)
      invariant every k in 0..64 {
        has_bit(word, k)
          == (64 * index + k >= done and specimen_spec.has(@contents, 64 * index + k))
      }

      invariant is_written(@contents, width, done, head, output, offset_at, values_at)
      decreases 200 - done

      spec before = word
      bit = 64 * index + bitmap.pop_lowest(edit word)
      prove every other in done..bit { not specimen_spec.has(@contents, other) } by {
        prove not has_bit(before, other - 64 * index)
      }

      proof specimen_lemmas.missing_ones_add_nothing(@contents, width, done, bit)
      proof specimen_lemmas.parts_grow(@contents, width, bit + 1, 200)
      @values.append_to(@slots[bit], edit output)
      layout.store_offset(edit output, offset_at, width, output.size - values_at)
      offset_at += width
      spec done = bit + 1
    }

    prove every other in done..min(64 * index + 64, 200) {
      not specimen_spec.has(@contents, other)
    } by {
      prove not has_bit(word, other - 64 * index)
    }

    proof specimen_lemmas.missing_ones_add_nothing(
      @contents,
      width,
      done,
      min(64 * index + 64, 200),
    )
    spec done = min(64 * index + 64, 200)
  }
}

// Appends the header, and room for the table.
inline fn Specimen.append_head(self, width: OffsetWidth, edit output: List<u8>) {
  claim output.size == old output.size + 26 + @values.count() * width
  claim output[..old output.size + 26] == old output + specimen_spec.header(@contents, width)

  start = output.size
  values_at = start + @table_end(width)
  output.extend([u8(0); head_size])
  output.grow_to(values_at, 0)
  @present.store(edit output[start..])
  output[start + width_at] = u8(width)
  proof specimen_lemmas.bits_fix_the_header(@contents, output[start..])
  output.truncate(values_at)
}

// Whether the output has the table and the values of the attributes whose bits are below `done`.
spec fn is_written(
  contents: Contents,
  width: Int,
  done: Int,
  head: [u8],
  output: [u8],
  offset_at: Int,
  values_at: Int,
) -> Bool {
  offset_at == head.size + specimen_spec.count_below(contents, done) * width
    and values_at == head.size + specimen_spec.count_below(contents, 200) * width
    and 0 <= offset_at <= values_at <= output.size
    and output[..offset_at] == head + specimen_spec.table_below(contents, width, done)
    and output[values_at..] == specimen_spec.values_below(contents, done)
}

inline fn Specimen.set(edit self, bit: Bit, value: Value) {
  proved require bit < 120 or value is :number(_)

  claim @contents == (old @contents).with_item_at(bit, value.stored())

  if @present.has(bit) {
    @values.renew(@slots[bit], value)
  } else {
    @present.add(bit)
    @slots[bit] = u8(@values.count())
    @values.add(value)
  }

  proof specimen_lemmas.one_change(@contents, bit, value.stored(), 200)
  @contents = proof_only(@contents.with_item_at(bit, value.stored()))
}

fn Specimen.remove(edit self, bit: Bit) {
  claim @contents == (old @contents).with_item_at(bit, none)

  if not @present.has(bit) { return }
  slot = @slots[bit]
  @values.remove(slot)
  for edit other in @slots { other -= u8(other > slot) }
  @present.remove(bit)
  proof specimen_lemmas.one_change(@contents, bit, none, 200)
  @contents = proof_only(@contents.with_item_at(bit, none))
}
