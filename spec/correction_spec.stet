// What a correction has to do to a catalogue, stated for the claims to refer to. Like
// salvage_spec.stet, it isn't compiled, and shares nothing with the code that it judges.

import ./record_spec
import ./salvage_spec { end_of, is_whole, next_write, record_at }
import ./seal_spec

// A record that salvage gives, and where its write began.
pub spec data Sheet { start: Int, record: List<u8> }

pub spec fn sheets(bytes: [u8]) -> [Sheet] { sheets_left(bytes, 0, 0) }

pub spec fn sheets_left(bytes: [u8], last_start: Int, covered: Int) -> [Sheet] {
  decreases bytes.size - covered

  claim every sheet in result { min(last_start, covered) <= sheet.start < bytes.size }
  claim every sheet in result { sheet.record == record_at(bytes, sheet.start) }

  if covered >= bytes.size { return [] }
  next = next_write(bytes, last_start, covered)
  if next > covered { return sheets_left(bytes, last_start, next) }
  [Sheet { start: next, record: record_at(bytes, next) }]
    + sheets_left(bytes, next, end_of(bytes, next))
}

pub spec fn has_sheet_at(all: [Sheet], position: Int) -> Bool {
  all.any(sheet => sheet.start == position)
}

// Where the write at this position ends, less any bytes that the next sheet's write shares.
pub spec fn own_end(bytes: [u8], position: Int) -> Int {
  end = end_of(bytes, position)
  min(end, next_write(bytes, position, end))
}

// The bytes, with the record's write in place of the one at this position.
pub spec fn spliced(bytes: [u8], position: Int, record: [u8]) -> [u8] {
  record_spec.between(bytes, 0, position)
    + seal_spec.sealed(record)
    + record_spec.between(bytes, own_end(bytes, position), bytes.size)
}

// The same sheets in the same order, but the one at this position has the record, and the later
// ones have moved.
pub spec fn corrected(all: [Sheet], position: Int, record: [u8], growth: Int) -> [Sheet] {
  all.map(sheet => Sheet {
    start: if sheet.start > position { sheet.start + growth } else { sheet.start },
    record: if sheet.start == position { record } else { sheet.record },
  })
}

// Whether a sheet begins here, and splicing the record in would correct it and do no more.
pub spec fn is_possible(bytes: [u8], position: Int, record: [u8]) -> Bool {
  after = spliced(bytes, position, record)
  has_sheet_at(sheets(bytes), position)
    and sheets(after) == corrected(sheets(bytes), position, record, after.size - bytes.size)
}

// Whether the checked reader would get from one position to the other with no refusal.
pub spec fn is_sound_between(bytes: [u8], from: Int, to: Int) -> Bool {
  decreases bytes.size - from

  claim if result { from <= to }

  from == to or (is_whole(bytes, from) and is_sound_between(bytes, end_of(bytes, from), to))
}

// Whether it would give the record at this position, and then another or the end.
pub spec fn is_clear(bytes: [u8], position: Int) -> Bool {
  end = end_of(bytes, position)
  is_sound_between(bytes, 0, position)
    and is_whole(bytes, position)
    and (end == bytes.size or is_whole(bytes, end))
}
