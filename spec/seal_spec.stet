// A checked catalogue's bytes, stated for the claims to refer to. Like record_spec.stet, it isn't
// compiled, and shares nothing with the code that it judges.

import crc
import ./specimen_spec
import ./record_spec

// What one write adds to a checked catalogue.
pub spec fn sealed(record: [u8]) -> [u8] { seal(record) + record }

pub spec fn seal(record: [u8]) -> [u8] {
  claim result.size == 8

  [u8(0xfe), 0xfd]
    + specimen_spec.low_bytes(min(record.size, 65_535), 2)
    + specimen_spec.low_bytes(crc.crc32_of(0, record), 4)
}

// Whether the bytes begin with all that the writing of some record adds.
pub spec fn begins_sealed(bytes: [u8]) -> Bool {
  bytes.size >= 8
    and record_spec.begins_with_record(bytes[8..])
    and bytes[..8] == seal(first_record(bytes))
}

pub spec fn first_record(bytes: [u8]) -> [u8] {
  rest = record_spec.between(bytes, 8, bytes.size)
  record_spec.between(rest, 0, record_spec.record_size(rest))
}

// A whole write is found, whatever follows it.
pub proof fn is_found(record: [u8], later: [u8]) {
  require record_spec.is_record(record)

  claim begins_sealed(sealed(record) + later) and first_record(sealed(record) + later) == record

  record_spec.later_bytes_are_ignored(record, later)
}

// A write with one byte changed isn't found, whatever follows it.
pub proof fn shows_changed_byte(record: [u8], at: Int, byte: u8, later: [u8]) {
  require record_spec.is_record(record), record.size < 65_535
  require 0 <= at < 8 + record.size, byte != sealed(record)[at]

  spec bytes = sealed(record).with_item_at(at, byte) + later

  claim not begins_sealed(bytes)

  if not begins_sealed(bytes) { return }
  spec found = first_record(bytes)
  if at < 8 {
    record_spec.later_bytes_are_ignored(record, later)
  } else {
    // The seal's size shows that the change didn't move the record's end.
    equal_seals(found, record)
    prove found == record.with_item_at(at - 8, byte)

    // So just one byte differs, which a CRC always shows.
    crc.crc32_shows_change(0, record, at - 8, byte)
  }
}

pub proof fn equal_seals(one: [u8], other: [u8]) {
  require seal(one) == seal(other)

  claim min(one.size, 65_535) == min(other.size, 65_535)
  claim crc.crc32_of(0, one) == crc.crc32_of(0, other)
}
