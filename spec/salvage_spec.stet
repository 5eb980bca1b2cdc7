// What salvage finds in some bytes, stated a position at a time for the claims to refer to. Like
// seal_spec.stet, it isn't compiled, and shares nothing with the code that it judges.

import ./record_spec
import ./seal_spec

// Whether the checked reader would accept a write at this position.
pub spec fn is_whole(bytes: [u8], start: Int) -> Bool {
  0 <= start <= bytes.size and seal_spec.begins_sealed(bytes[start..])
}

pub spec fn record_at(bytes: [u8], start: Int) -> [u8] {
  seal_spec.first_record(record_spec.between(bytes, start, bytes.size))
}

pub spec fn end_of(bytes: [u8], start: Int) -> Int {
  claim if is_whole(bytes, start) { start < result <= bytes.size }

  start + 8 + record_at(bytes, start).size
}

// Whether a whole write starts here, and has bytes beyond the first `covered`.
pub spec fn reaches(bytes: [u8], start: Int, covered: Int) -> Bool {
  is_whole(bytes, start) and end_of(bytes, start) > covered
}

// Where the first such write starts, or the end if there's none.
pub spec fn first_reaching(bytes: [u8], from: Int, covered: Int) -> Int {
  decreases bytes.size - from

  claim min(from, bytes.size) <= result <= bytes.size
  claim result == bytes.size or reaches(bytes, result, covered)
  claim every start in from..result { not reaches(bytes, start, covered) }

  if from >= bytes.size { return bytes.size }
  if reaches(bytes, from, covered) { from } else { first_reaching(bytes, from + 1, covered) }
}

// Where the next record's write starts, once the first `covered` bytes are accounted for. If that's
// beyond them, the bytes between are a stretch.
pub spec fn next_write(bytes: [u8], last_start: Int, covered: Int) -> Int {
  if is_whole(bytes, covered) { covered } else { first_reaching(bytes, last_start, covered) }
}

// The writes of all the records that are still to be salvaged, end to end.
pub spec fn writes_left(bytes: [u8], last_start: Int, covered: Int) -> [u8] {
  decreases bytes.size - covered

  if covered >= bytes.size { return [] }
  next = next_write(bytes, last_start, covered)
  if next > covered { return writes_left(bytes, last_start, next) }
  seal_spec.sealed(record_at(bytes, next)) + writes_left(bytes, next, end_of(bytes, next))
}

// Whether the checked reader would get from here to the end with no refusal.
pub spec fn is_sound_from(bytes: [u8], start: Int) -> Bool {
  decreases bytes.size - start

  start == bytes.size or (is_whole(bytes, start) and is_sound_from(bytes, end_of(bytes, start)))
}
