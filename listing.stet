// Goes through just the attributes that a record has, which is quicker than asking for all 200.

part of record

// A record's texts, with their attributes. `joined` is all of them together, or empty if that isn't
// UTF-8. One check of it takes far less time than a check of each.
//
// It's unique so that a second `for`, after a failure, can't start again from the first text.
pub unique type Texts { walk: Walk, joined: Str }
  claim @walk.limit == first_number_bit
  claim @joined.bytes == record_spec.between(
    @walk.record.bytes,
    @walk.record.values_at,
    @walk.record.values_at + @joined.size,
  )

// A record's numbers, with their attributes.
pub type Numbers { walk: Walk }
  claim @walk.from >= first_number_bit and @walk.limit == attribute_count

// Lists the texts that are present, in the order of `TextAttribute.all`.
pub inline fn Record.texts(self) -> Texts {
  claim result.walk.record.bytes == @bytes and result.walk.from == 0
  claim never allocates

  proof bitmap_lemmas.counts_stored_bits(@bytes, first_number_bit)
  proof record_lemmas.boundaries_grow(
    @bytes,
    record_spec.set_below(@bytes, 120),
    record_spec.set_below(@bytes, 200),
  )
  size = boundary(@bytes, @width, @present.count_before(first_number_bit))
  Texts {
    walk: Walk {
      record: self,
      bits: @present.text_bits(),
      place: 0,
      start: 0,
      from: proof_only(0),
      limit: proof_only(first_number_bit),
    },
    joined: @bytes[@values_at..@values_at + size].utf8() else "",
  }
}

// Lists the numbers that are present, in the order of `NumberAttribute.all`.
pub inline fn Record.numbers(self) -> Numbers {
  claim result.walk.record.bytes == @bytes and result.walk.from == 120
  claim never allocates

  proof bitmap_lemmas.counts_stored_bits(@bytes, first_number_bit)
  place = @present.count_before(first_number_bit)
  start = boundary(@bytes, @width, place)
  Numbers {
    walk: Walk {
      record: self,
      bits: @present.number_bits(),
      place,
      start,
      from: proof_only(first_number_bit),
      limit: proof_only(attribute_count),
    },
  }
}

// It fails at a text that isn't UTF-8, and goes on from the following one if it's asked again.
pub Texts is Iterator {
  inline fn next(edit self) -> (TextAttribute, Str)? fails NotUtf8 {
    claim @walk.follows(old @walk)
    claim fails == (not (old @walk).is_at_end() and not is_utf8(@walk.last_value()))
    claim if succeeds { (result is none) == (old @walk).is_at_end() }
    claim if succeeds and result is some((given, text)) {
      Int(given) == @walk.from - 1 and text.bytes == @walk.last_value()
    }

    claim never allocates

    (bit, start, end) = try @walk.step()
    attribute = TextAttribute.all[bit]
    if @joined.slice(start, end) is some(text) {
      prove text.bytes == @walk.last_value()
      return (attribute, text)
    }

    // Some text in the record is damaged, though it may not be this one.
    Record { bytes, values_at, .. } = @walk.record
    (attribute, bytes[values_at + start..values_at + end].utf8() else fail NotUtf8 { attribute })
  }
}

pub Numbers is Iterator {
  inline fn next(edit self) -> (NumberAttribute, Int)? {
    claim @walk.follows(old @walk)
    claim (result is none) == (old @walk).is_at_end()
    claim if result is some((given, value)) {
      120 + Int(given) == @walk.from - 1
        and value == record_spec.twos_complement(@walk.last_value())
    }

    claim never allocates

    (bit, start, end) = try @walk.step()
    number = layout.load_number(@walk.record.bytes, @walk.record.values_at + end, end - start)
    (NumberAttribute.all[bit - first_number_bit], number)
  }
}

// The attributes that are still to come, which are those whose bits are in `from..limit`. The next
// has this `place` in the table, and `start` among the values.
type Walk {
  record: Record,
  bits: BitQueue,
  place: Size,
  start: Size,
  from: ProofOnly<Int>,
  limit: ProofOnly<Int>,
}
  claim 0 <= @from <= @limit <= attribute_count
  claim @bits.holds_just(@record.present, @from, @limit)
  claim @place == record_spec.set_below(@record.bytes, @from)
  claim @start == record_spec.boundary(@record.bytes, @place)

// Returns the next attribute's bit, and where it starts and ends among the values.
inline fn Walk.step(edit self) -> (Int, Size, Size)? {
  claim @follows(old self)
  claim (result is none) == (old self).is_at_end()
  claim if result is some((given, low, high)) {
    given == @from - 1
      and low <= high <= @record.bytes.size - @record.values_at
      and @record.bytes[@record.values_at + low..@record.values_at + high] == @last_value()
      and (given < first_number_bit or 1 <= high - low <= 8)
  }

  prove every any_bit in 0..200 {
    @record.present.has(any_bit) == record_spec.is_set(@record.bytes, any_bit)
  } by {
    bitmap_lemmas.counts_stored_bits(@record.bytes, any_bit)
  }

  bit = try @bits.pop()
  proof record_lemmas.clear_bits_add_nothing(@record.bytes, @from, bit)
  proof record_lemmas.value_is_inside(@record.bytes, bit)
  start = @start
  @from = proof_only(bit + 1)
  @place += 1
  @start = boundary(@record.bytes, @record.width, @place)
  (bit, start, @start)
}

spec fn Walk.is_at_end(self) -> Bool { record_spec.none_set(@record.bytes, @from, @limit) }

// Whether this walk has passed exactly one more attribute than `earlier`, if there was one to pass.
spec fn Walk.follows(self, earlier: Walk) -> Bool {
  @record.bytes == earlier.record.bytes
    and @limit == earlier.limit
    and if earlier.is_at_end() {
      @from == earlier.from
    } else {
      @from > earlier.from
        and record_spec.none_set(@record.bytes, earlier.from, @from - 1)
        and record_spec.is_set(@record.bytes, @from - 1)
    }
}

// The bytes of the attribute that was passed last.
spec fn Walk.last_value(self) -> [u8] { record_spec.value(@record.bytes, @from - 1) }
