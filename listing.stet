// Goes through just the attributes that a record has, which is quicker than asking for all 200.

part of record

// A record's texts, with their attributes. `joined` is all of them together, or empty if that isn't
// UTF-8. One check of it takes far less time than a check of each.
pub type Texts { walk: Walk, joined: Str }

// A record's numbers, with their attributes.
pub type Numbers { walk: Walk }

// Lists the texts that are present, in the order of `TextAttribute.all`.
pub inline fn Record.texts(self) -> Texts {
  size = boundary(@bytes, @width, @present.count_before(first_number_bit))
  Texts {
    walk: Walk { record: self, bits: @present.text_bits(), place: 0, start: 0 },
    joined: @bytes[@values_at..@values_at + size].utf8() else "",
  }
}

// Lists the numbers that are present, in the order of `NumberAttribute.all`.
pub inline fn Record.numbers(self) -> Numbers {
  place = @present.count_before(first_number_bit)
  start = boundary(@bytes, @width, place)
  Numbers { walk: Walk { record: self, bits: @present.number_bits(), place, start } }
}

// It fails at a text that isn't UTF-8, and goes on from the following one if it's asked again.
pub Texts is Iterator {
  inline fn next(edit self) -> (TextAttribute, Str)? fails NotUtf8 {
    (bit, start, end) = try @walk.step()
    attribute = TextAttribute.all[bit]
    if @joined.slice(start, end) is some(text) { return (attribute, text) }

    // Some text in the record is damaged, though it may not be this one.
    hint.cold_path()
    Record { bytes, values_at, .. } = @walk.record
    (attribute, bytes[values_at + start..values_at + end].utf8() else fail NotUtf8 { attribute })
  }
}

pub Numbers is Iterator {
  inline fn next(edit self) -> (NumberAttribute, Int)? {
    (bit, start, end) = try @walk.step()
    number = layout.load_number(@walk.record.bytes, @walk.record.values_at + end, end - start)
    (NumberAttribute.all[bit - first_number_bit], number)
  }
}

// The attributes of one kind that are still to come. The next has this `place` in the table, and
// `start` among the values.
type Walk { record: Record, bits: BitQueue, place: Size, start: Size }

// Returns the next attribute's bit, and where it starts and ends among the values.
inline fn Walk.step(edit self) -> (Int, Size, Size)? {
  bit = try @bits.pop()
  start = @start
  @place += 1
  @start = boundary(@record.bytes, @record.width, @place)
  (bit, start, @start)
}
