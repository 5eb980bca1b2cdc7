// Lemmas about the definitions in spec/seal_spec.stet.

import crc
import ../spec/record_spec
import ../spec/seal_spec { begins_sealed, first_record, seal, sealed }
import ./record_lemmas

// A whole write is found, whatever follows it.
pub proof fn is_found(record: [u8], later: [u8]) {
  require record_spec.is_record(record)

  claim begins_sealed(sealed(record) + later) and first_record(sealed(record) + later) == record

  record_lemmas.later_bytes_are_ignored(record, later)
}

// A write with one byte changed isn't found, whatever follows it.
pub proof fn shows_changed_byte(record: [u8], at: Int, byte: u8, later: [u8]) {
  require record_spec.is_record(record), record.size < 65_535
  require 0 <= at < 8 + record.size, byte != sealed(record)[at]

  spec bytes = sealed(record).with_item_at(at, byte) + later

  claim not begins_sealed(bytes)

  if not begins_sealed(bytes) { return }
  spec found = first_record(bytes)
  if at < 8 {
    record_lemmas.later_bytes_are_ignored(record, later)
  } else {
    // The seal's size shows that the change didn't move the record's end.
    equal_seals(found, record)
    prove found == record.with_item_at(at - 8, byte)

    // So just one byte differs, which a CRC always shows.
    crc.crc32_shows_change(0, record, at - 8, byte)
  }
}

pub proof fn equal_seals(one: [u8], other: [u8]) {
  require seal(one) == seal(other)

  claim min(one.size, 65_535) == min(other.size, 65_535)
  claim crc.crc32_of(0, one) == crc.crc32_of(0, other)
}
