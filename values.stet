// Holds a specimen's values in one buffer, each under a slot number, while it's being filled in.

// The `proved require` lines here and in specimen.stet call no ordinary code. Otherwise a caller's
// own `must not panic` couldn't rely on them.
must not panic

import ./format/layout
import ./spec/record_spec
import ./spec/specimen_spec

// A copy whose size varies takes branches that the processor often guesses wrongly. So a short
// value is appended to the output as a whole block, and the excess is cut off.
internal const block_size = 32

// A copy takes as much memory as the buffer's size, whatever its capacity. So that size is kept to
// twice the values' and this much more, which lets a usual specimen be refilled without growing.
const max_spare = 1024

// Growing takes enough extra that a typical specimen only has to grow once.
const extra_room = 6 * block_size
const extra_slots = 12

// A buffer that has shrunk has to grow for its next value. With this much spare capacity, one of up
// to two blocks doesn't make it allocate again.
const spare_after_shrinking = 2 * block_size + extra_room

internal type Value = text([u8]) | number(Int)

// Where a slot's value is in `bytes`.
type Span { start: Size, size: Size }

// The values stay in the order that they were set. They lie in the first `used` bytes, of which
// `wasted` belong to values that have since been replaced or removed.
internal type Values {
  internal readonly bytes: List<u8>,
  used: Size,
  wasted: Size,
  spans: List<Span>,
}
  claim @used <= @bytes.size
  claim @used - @wasted == @spans.sum(span => span.size)
  claim every span in @spans { span.start + span.size <= @used }

  // A whole block can be read from wherever a value starts.
  claim @spans.size == 0 or @used + block_size <= @bytes.size

internal fn Values.new() -> Values {
  claim result.count() == 0

  Values { bytes: [], used: 0, wasted: 0, spans: [] }
}

// The slots are numbered from 0 up to this.
internal fn Values.count(self) -> Size { @spans.size }

internal fn Values.total_size(self) -> Size { @used - @wasted }

// Removes every slot, and keeps the buffer's capacity.
internal inline fn Values.clear(edit self) {
  claim @count() == 0 and @total_size() == 0

  @used = 0
  @wasted = 0
  @spans.clear()
  if @bytes.size > max_spare { @bytes.truncate(max_spare) }
}

// Adds a slot for the value, after the others.
internal inline fn Values.add(edit self, value: Value) {
  spec slot = (old self).count()

  claim @count() == slot + 1 and @total_size() == (old self).total_size() + value.stored().size
  claim @get(slot) == value.stored() and @keeps(old self, slot)
  claim if (old self).is_compact() { @is_compact() }

  span = @store(value)
  @used = span.start + span.size
  @spans.push(span)
}

// The same as `add`, but the value takes the place of a slot's old one.
internal inline fn Values.renew(edit self, slot: u8, value: Value) {
  proved require slot < @spans.size

  claim @count() == (old self).count()
  claim @total_size() == (old self).total_size() - (old self).get(slot).size + value.stored().size
  claim @get(slot) == value.stored() and @keeps(old self, slot)
  claim @is_compact()

  // The old value is given up first, so that its memory can go to the new one.
  @wasted += replace(edit @spans[slot].size, 0)
  if @is_too_large_for(@total_size() + value.size()) { @shrink_to_values() }
  span = @store(value)
  @used = span.start + span.size
  @spans[slot] = span
}

// Each later slot moves down by one.
internal fn Values.remove(edit self, slot: u8) {
  proved require slot < @spans.size

  claim @count() == (old self).count() - 1 and @is_compact()
  claim @total_size() == (old self).total_size() - (old self).get(slot).size
  claim every other in 0..@count() {
    @get(other) == (old self).get(if other < slot { other } else { other + 1 })
  }

  @wasted += @spans.remove(slot).size
  if @is_too_large_for(@total_size()) { @shrink_to_values() }
}

internal inline fn Values.append_to(self, slot: u8, edit output: List<u8>) {
  proved require slot < @spans.size

  claim output == old output + @get(slot)

  span = @spans[slot]
  end = output.size + span.size
  if span.size <= block_size {
    output.extend(@bytes[span.start..span.start + block_size])
  } else {
    output.extend(@bytes[span.start..span.start + span.size])
  }

  output.truncate(end)
}

// Puts a value straight after the used bytes, and returns where it lies. It has no slot yet.
inline fn Values.store(edit self, value: Value) -> Span {
  // This claim and `grow_with`'s first are kept short, so that the compiler can drop the guards
  // that follow. With those, encoding is about 5% slower.
  claim result.start == @used and @used + result.size + block_size <= @bytes.size
  claim @bytes[@used..@used + result.size] == value.stored() and @has_values_of(old self)
  claim @bytes.size <= max(old @bytes.size, 2 * @total_size() + result.size + extra_room)

  size = value.size()
  if not @has_room(size) {
    @grow_with(value, size)
    return Span { start: @used, size }
  }

  // A number's unwanted high bytes fall among the spare ones.
  start = @used
  match value {
    :text(text) => copy_text(text, edit @bytes[start..start + size])
    :number(number) => layout.store_number(edit @bytes, start, number)
  }

  Span { start, size }
}

inline fn Values.has_room(self, size: Size) -> Bool { @used + size + block_size <= @bytes.size }

// Grows by the value and some extra room. This isn't `inline`, since a copy in each call that sets
// an attribute slows down a specimen that's reused.
fn Values.grow_with(edit self, value: Value, size: Size) {
  proved require size == value.stored().size

  claim @used + size + block_size <= @bytes.size and @spans.size == old @spans.size
  claim @has_values_of(old self) and @used <= 2 * @total_size()
  claim @bytes.size == @used + size + extra_room and @bytes[@used..@used + size] == value.stored()

  // Every new specimen grows for its first value, and that's much of what a small one costs. It has
  // nothing to keep, so it gets new lists, which is quicker than growing its empty ones.
  if @bytes.is_empty() and @spans.is_empty() {
    var bytes = with_capacity<u8>(size + extra_room)
    value.append_with_room(@used + size, edit bytes)
    @bytes = bytes
    @spans = with_capacity<Span>(extra_slots)
    return
  }

  if @wasted > @total_size() { @shrink_to_values() }
  @bytes.truncate(@used)
  value.append_with_room(@used + size, edit @bytes)
  @spans.reserve(extra_slots)
}

fn Values.is_too_large_for(self, total: Size) -> Bool { @bytes.size > 2 * total + max_spare }

// Moves the values to a new buffer, which has neither the old one's waste nor its spare room.
fn Values.shrink_to_values(edit self) {
  claim @has_values_of(old self) and @bytes.size == @total_size() + block_size

  var kept = List<u8>()
  kept.reserve(@total_size() + spare_after_shrinking)
  for at, edit span in @spans {
    invariant kept.size == (old @spans)[..at].sum(each => each.size)
    invariant every slot in 0..at {
      @spans[slot].start + @spans[slot].size <= kept.size
        and kept[@spans[slot].start..@spans[slot].start + @spans[slot].size] == (old self).get(slot)
    }

    start = replace(edit span.start, kept.size)
    kept.extend(@bytes[start..start + span.size])
  }

  @used = kept.size
  @wasted = 0
  kept.grow_by(block_size, 0)
  @bytes = kept
}

inline fn Value.size(self) -> Size {
  claim result == @stored().size

  match self {
    :text(text) => text.size
    :number(number) => layout.number_size(number)
  }
}

// Appends the value, which will end at `end`, and then the extra room. Filling a text's own room
// with zeros first would slow down a specimen that gets a long text after each `clear`.
inline fn Value.append_with_room(self, end: Int, edit bytes: List<u8>) {
  proved require end == bytes.size + @stored().size

  claim bytes.size == end + extra_room and bytes[..end] == old bytes + @stored()

  start = bytes.size
  bytes.reserve(end - start + extra_room)
  match self {
    :text(text) => bytes.extend(text)
    :number(number) => {
      bytes.extend([u8(0); 8])
      layout.store_number(edit bytes, start, number)
    }
  }

  // This cuts off a number's unwanted high bytes. Unlike `truncate`, it also shows the compiler the
  // exact size, which `grow_with`'s first claim needs.
  bytes.remove_range(end, bytes.size)
  bytes.extend([u8(0); extra_room])
}

// A list that has only just been made is allocated directly, which is quicker than growing one.
internal inline fn with_capacity<T>(capacity: Int) -> List<T> {
  var list = List<T>()
  list.reserve_exact(capacity)
  list
}

// A block can't be copied from a caller's text, which has no bytes to spare. But four overlapping
// pieces cover any size from 4 to 16, so most names take the same branch.
inline fn copy_text(from: [u8], edit to: [u8]) {
  require from.size == to.size

  claim to == from

  if 4 <= from.size <= 16 {
    step = from.size / 8 * 4
    last = from.size - 4
    to.store_le32(0, from.load_le32(0))
    to.store_le32(step, from.load_le32(step))
    to.store_le32(last - step, from.load_le32(last - step))
    to.store_le32(last, from.load_le32(last))
  } else {
    to.copy_from(from)
  }
}

// The rest of this file is only for the proofs.

internal spec fn Value.stored(self) -> [u8] {
  match self {
    :text(text) => text
    :number(number) => specimen_spec.number_bytes(number)
  }
}

internal spec fn Values.get(self, slot: Int) -> [u8] {
  span = @spans.get(slot) else return []
  record_spec.between(@bytes, span.start, span.start + span.size)
}

internal spec fn Values.is_compact(self) -> Bool { @bytes.size <= 2 * @total_size() + max_spare }

// Whether each of the earlier slots has the value that it had, apart from one.
internal spec fn Values.keeps(self, earlier: Values, changed: Int) -> Bool {
  every slot in 0..earlier.spans.size { slot == changed or @get(slot) == earlier.get(slot) }
}

spec fn Values.has_values_of(self, earlier: Values) -> Bool {
  @count() == earlier.count() and @total_size() == earlier.total_size() and @keeps(earlier, -1)
}
