// Lemmas about the definitions in spec/correction_spec.stet.

import ../spec/correction_spec {
  corrected, has_sheet_at, is_clear, is_possible, is_sound_between, own_end, sheets_left, spliced,
}
import ../spec/record_spec
import ../spec/salvage_spec { end_of, first_reaching, is_whole, next_write, record_at }
import ../spec/seal_spec
import ./salvage_lemmas
import ./seal_lemmas

// Away from damage, any record can take any other's place.
pub proof fn clear_is_possible(bytes: [u8], position: Int, record: [u8]) {
  require is_clear(bytes, position), record_spec.is_record(record)

  claim is_possible(bytes, position, record)

  corrects_from(bytes, 0, 0, position, record)
}

// The sound writes before the position are untouched, so salvage comes to the new one as it did to
// the old.
proof fn corrects_from(bytes: [u8], last_start: Int, from: Int, position: Int, record: [u8]) {
  require is_sound_between(bytes, from, position), is_whole(bytes, position), 0 <= from
  require end_of(bytes, position) == bytes.size or is_whole(bytes, end_of(bytes, position))
  require record_spec.is_record(record)

  decreases position - from

  spec after = spliced(bytes, position, record)
  spec left = sheets_left(bytes, last_start, from)

  claim has_sheet_at(left, position)
  claim sheets_left(after, last_start, from)
    == corrected(left, position, record, after.size - bytes.size)

  spec end = end_of(bytes, from)
  spec growth = after.size - bytes.size
  prove own_end(bytes, position) == end_of(bytes, position)
  if from == position {
    seal_lemmas.is_found(record, bytes[end..])
    prove after[position..] == seal_spec.sealed(record) + bytes[end..]
    prove after[end + growth..] == bytes[end..]
    if end < bytes.size {
      prove is_whole(after, end + growth)
      prove sheets_left(bytes, position, end) == sheets_left(bytes, end, end)
      prove sheets_left(after, position, end + growth)
        == sheets_left(after, end + growth, end + growth)
      later_ones_move(bytes, after, position, record, end, end)
    }
  } else {
    salvage_lemmas.whole_is_sealed(bytes, from)
    prove after[from..] == bytes[from..end] + after[end..]
    seal_lemmas.is_found(record_at(bytes, from), after[end..])
    corrects_from(bytes, from, end, position, record)
  }
}

// Salvage never looks back, so it finds the same in two catalogues that end with the same bytes.
proof fn later_ones_move(
  bytes: [u8],
  after: [u8],
  position: Int,
  record: [u8],
  last_start: Int,
  covered: Int,
) {
  require 0 <= position < last_start <= covered <= bytes.size, ends_alike(bytes, after, last_start)

  decreases bytes.size - covered

  spec growth = after.size - bytes.size

  claim sheets_left(after, last_start + growth, covered + growth)
    == corrected(sheets_left(bytes, last_start, covered), position, record, growth)

  if covered == bytes.size { return }
  spec next = next_write(bytes, last_start, covered)
  search_moves(bytes, after, last_start, covered)
  if next > covered {
    later_ones_move(bytes, after, position, record, last_start, next)
  } else {
    later_ones_move(bytes, after, position, record, next, end_of(bytes, next))
  }
}

proof fn search_moves(bytes: [u8], after: [u8], from: Int, covered: Int) {
  require ends_alike(bytes, after, from)

  decreases bytes.size - from

  spec growth = after.size - bytes.size

  claim first_reaching(after, from + growth, covered + growth)
    == first_reaching(bytes, from, covered) + growth

  if from == bytes.size { return }
  search_moves(bytes, after, from + 1, covered)
}

// Whether `after` ends with all the bytes from this position on.
spec fn ends_alike(bytes: [u8], after: [u8], from: Int) -> Bool {
  moved = from + after.size - bytes.size
  0 <= from <= bytes.size and 0 <= moved and after[moved..] == bytes[from..]
}

// One more whole write extends a sound run.
pub proof fn sound_run_grows(bytes: [u8], from: Int, to: Int) {
  require is_sound_between(bytes, from, to), is_whole(bytes, to)

  decreases to - from

  claim is_sound_between(bytes, from, end_of(bytes, to))

  if from < to { sound_run_grows(bytes, end_of(bytes, from), to) }
}

// No two sheets begin at the same position.
pub proof fn starts_rise(bytes: [u8], last_start: Int, covered: Int) {
  require last_start <= covered

  decreases bytes.size - covered

  spec left = sheets_left(bytes, last_start, covered)

  claim every j in 0..left.size {
    every i in 0..j { left[i].start < left[j].start }
  }

  claim if end_of(bytes, last_start) <= covered {
    every sheet in left { sheet.start > last_start }
  }

  if covered >= bytes.size { return }
  spec next = next_write(bytes, last_start, covered)
  if next > covered {
    starts_rise(bytes, last_start, next)
  } else {
    starts_rise(bytes, next, end_of(bytes, next))
  }
}
