// Holds a specimen's values in one buffer, each under a slot number, while it's being filled in.

// The `proved require` lines here and in specimen.stet call no ordinary code, so they spell out
// `Size.max_items()` as 1 << 48. Otherwise a caller's own `must not panic` couldn't rely on them.
must not panic

import ./format/layout
import ./spec/record_spec
import ./spec/specimen_spec

// A copy whose size varies takes branches that the processor often guesses wrongly. So a short
// value is appended to the output as a whole block, and the excess is cut off.
internal const block_size = 32

// A copy takes as much memory as the buffer's size, whatever its capacity. So that size is kept to
// twice the values' and this much more, which lets a usual specimen be refilled without growing.
const max_spare = 1024

// Growing takes enough extra that a typical specimen only has to grow once.
const extra_room = 6 * block_size
const extra_slots = 12

// Where a slot's value is in `bytes`.
type Span { start: Size, size: Size }

// The values stay in the order that they were set. They lie in the first `used` bytes, of which
// `wasted` belong to values that have since been replaced or removed.
internal type Values {
  internal readonly bytes: List<u8>,
  used: Size,
  wasted: Size,
  spans: List<Span>,
}
  claim @used <= @bytes.size
  claim @used - @wasted == @spans.sum(span => span.size)
  claim every span in @spans { span.start + span.size <= @used }

  // A whole block can be read from wherever a value starts.
  claim @spans.size == 0 or @used + block_size <= @bytes.size

internal fn Values.new() -> Values {
  claim result.count() == 0

  Values { bytes: [], used: 0, wasted: 0, spans: [] }
}

// The slots are numbered from 0 up to this.
internal fn Values.count(self) -> Size { @spans.size }

internal fn Values.total_size(self) -> Size { @used - @wasted }

internal inline fn Values.has_room(self, size: Size) -> Bool {
  @used + size + block_size <= @bytes.size
}

// Removes every slot, and keeps the buffer's capacity.
internal inline fn Values.clear(edit self) {
  claim @count() == 0 and @total_size() == 0

  @used = 0
  @wasted = 0
  @spans.clear()
  if @bytes.size > max_spare { @bytes.truncate(max_spare) }
}

// Adds a slot with room for a value of this size, and returns where its bytes have to go.
internal inline fn Values.add(edit self, size: Size) -> Size {
  proved require size <= 1 << 48

  claim @count() == (old self).count() + 1 and @total_size() == (old self).total_size() + size
  claim @is_newest((old self).count(), result, size) and @keeps(old self, (old self).count())
  claim if (old self).is_compact() { @is_compact() }

  @reserve(size)
  start = @used
  @used += size
  @spans.push(Span { start, size })
  start
}

// Adds a slot for a text that there's no room for. `add` would fill the room with zeros first,
// which slows down a specimen that gets a long text after each `clear`.
internal fn Values.grow_by_text(edit self, text: [u8]) {
  claim @count() == (old self).count() + 1 and @total_size() == (old self).total_size() + text.size
  claim @get((old self).count()) == text and @keeps(old self, (old self).count())
  claim @is_compact()

  if @wasted > @total_size() { @drop_waste() }
  @bytes.truncate(@used)
  @bytes.reserve(text.size + extra_room)
  @bytes.extend(text)
  @bytes.grow_by(extra_room, 0)
  @spans.reserve(extra_slots)
  @spans.push(Span { start: @used, size: text.size })
  @used += text.size
}

// The same as `add`, but the room takes the place of a slot's value.
internal fn Values.renew(edit self, slot: u8, size: Size) -> Size {
  proved require slot < @spans.size, size <= 1 << 48

  claim @count() == (old self).count()
  claim @total_size() == (old self).total_size() - (old self).get(slot).size + size
  claim @is_newest(slot, result, size) and @keeps(old self, slot)
  claim @is_compact()

  // The old value is given up first, so that its memory can go to the new one.
  @wasted += replace(edit @spans[slot].size, 0)
  if @is_too_large_for(@total_size() + size) { @drop_waste() }
  @reserve(size)
  start = @used
  @used += size
  @spans[slot] = Span { start, size }
  start
}

// Each later slot moves down by one.
internal fn Values.remove(edit self, slot: u8) {
  proved require slot < @spans.size

  claim @count() == (old self).count() - 1 and @is_compact()
  claim @total_size() == (old self).total_size() - (old self).get(slot).size
  claim every other in 0..@count() {
    @get(other) == (old self).get(if other < slot { other } else { other + 1 })
  }

  @wasted += @spans.remove(slot).size
  if @is_too_large_for(@total_size()) { @drop_waste() }
}

// Fills in the room that was just made.
internal inline fn Values.put_text(edit self, slot: ProofOnly<Int>, start: Size, text: [u8]) {
  proved require @is_newest(slot, start, text.size)

  claim @count() == (old self).count() and @total_size() == (old self).total_size()
  claim @get(slot) == text and @keeps(old self, slot)

  copy_text(text, edit @bytes[start..start + text.size])
}

// The same for a number. Its unwanted high bytes fall among the spare ones.
internal inline fn Values.put_number(edit self, slot: ProofOnly<Int>, start: Size, number: Int) {
  proved require @is_newest(slot, start, specimen_spec.number_size(number))

  claim @count() == (old self).count() and @total_size() == (old self).total_size()
  claim @get(slot) == specimen_spec.number_bytes(number) and @keeps(old self, slot)

  layout.store_number(edit @bytes, start, number)
}

internal inline fn Values.append_to(self, slot: u8, edit output: List<u8>) {
  proved require slot < @spans.size

  claim output == old output + @get(slot)

  span = @spans[slot]
  end = output.size + span.size
  if span.size <= block_size {
    output.extend(@bytes[span.start..span.start + block_size])
  } else {
    output.extend(@bytes[span.start..span.start + span.size])
  }

  output.truncate(end)
}

inline fn Values.reserve(edit self, size: Size) {
  proved require size <= 1 << 48

  claim @used + size + block_size <= @bytes.size and @has_values_of(old self)
  claim @bytes.size <= max(old @bytes.size, 2 * @total_size() + size + extra_room)

  if not @has_room(size) { @grow(size) }
}

fn Values.grow(edit self, size: Size) {
  proved require size <= 1 << 48

  claim @used + size + block_size <= @bytes.size and @has_values_of(old self)
  claim @bytes.size <= max(old @bytes.size, 2 * @total_size() + size + extra_room)

  if @wasted > @total_size() { @drop_waste() }
  @bytes.grow_to(@used + size + extra_room, 0)
  @spans.reserve(extra_slots)
}

fn Values.is_too_large_for(self, total: Size) -> Bool { @bytes.size > 2 * total + max_spare }

fn Values.drop_waste(edit self) {
  claim @has_values_of(old self) and @bytes.size == @total_size() + block_size

  var kept = List<u8>()
  kept.reserve(@total_size() + 8 * block_size)
  for at, edit span in @spans {
    invariant kept.size == (old @spans)[..at].sum(each => each.size)
    invariant every slot in 0..at {
      @spans[slot].start + @spans[slot].size <= kept.size
        and kept[@spans[slot].start..@spans[slot].start + @spans[slot].size] == (old self).get(slot)
    }

    start = replace(edit span.start, kept.size)
    kept.extend(@bytes[start..start + span.size])
  }

  @used = kept.size
  @wasted = 0
  kept.grow_by(block_size, 0)
  @bytes = kept
}

// A block can't be copied from a caller's text, which has no bytes to spare. But four overlapping
// pieces cover any size from 4 to 16, so most names take the same branch.
inline fn copy_text(from: [u8], edit to: [u8]) {
  require from.size == to.size

  claim to == from

  if 4 <= from.size <= 16 {
    step = from.size / 8 * 4
    last = from.size - 4
    to.store_le32(0, from.load_le32(0))
    to.store_le32(step, from.load_le32(step))
    to.store_le32(last - step, from.load_le32(last - step))
    to.store_le32(last, from.load_le32(last))
  } else {
    to.copy_from(from)
  }
}

// The rest of this file is only for the proofs.

internal spec fn Values.get(self, slot: Int) -> [u8] {
  span = @spans.get(slot) else return []
  record_spec.between(@bytes, span.start, span.start + span.size)
}

internal spec fn Values.is_compact(self) -> Bool { @bytes.size <= 2 * @total_size() + max_spare }

// Whether the slot's value lies here, after all the others.
internal spec fn Values.is_newest(self, slot: Int, start: Int, size: Int) -> Bool {
  0 <= slot < @spans.size
    and @spans[slot].start == start
    and @spans[slot].size == size
    and every other, span in @spans { other == slot or span.start + span.size <= start }
}

// Whether each of the earlier slots has the value that it had, apart from one.
internal spec fn Values.keeps(self, earlier: Values, changed: Int) -> Bool {
  every slot in 0..earlier.spans.size { slot == changed or @get(slot) == earlier.get(slot) }
}

spec fn Values.has_values_of(self, earlier: Values) -> Bool {
  @count() == earlier.count() and @total_size() == earlier.total_size() and @keeps(earlier, -1)
}
