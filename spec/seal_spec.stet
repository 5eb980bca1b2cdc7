// A checked catalogue's bytes, stated for the claims to refer to. Like record_spec.stet, it isn't
// compiled, and shares nothing with the code that it judges.

import crc
import ./record_spec
import ./specimen_spec

// What one write adds to a checked catalogue.
pub spec fn sealed(record: [u8]) -> [u8] { seal(record) + record }

pub spec fn seal(record: [u8]) -> [u8] {
  claim result.size == 8

  [u8(0xfe), 0xfd]
    + specimen_spec.low_bytes(min(record.size, 65_535), 2)
    + specimen_spec.low_bytes(crc.crc32_of(0, record), 4)
}

// Whether the bytes begin with all that the writing of some record adds.
pub spec fn begins_sealed(bytes: [u8]) -> Bool {
  bytes.size >= 8
    and record_spec.begins_with_record(bytes[8..])
    and bytes[..8] == seal(first_record(bytes))
}

pub spec fn first_record(bytes: [u8]) -> [u8] {
  rest = record_spec.between(bytes, 8, bytes.size)
  record_spec.between(rest, 0, record_spec.record_size(rest))
}
