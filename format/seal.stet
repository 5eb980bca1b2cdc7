// In a checked catalogue, each record comes after a seal:
//
//   2 bytes  the mark, FE FD
//   2 bytes  the record's size, or 65,535 for any that's larger
//   4 bytes  the record's CRC-32, as gzip computes it
//
// Both numbers have their lowest byte first. A seal depends on its own record alone, so a writer
// needs none of the earlier bytes.
//
// It's the record's own table that says where it ends, so a record can have any size. The seal
// repeats the size because a CRC is only certain to show a changed byte if that end hasn't moved.

must not panic

import crc
import ../spec/seal_spec

pub const size = 8

// Neither byte occurs in UTF-8 or in blank storage. An unchecked record only begins with them if it
// has a particular 14 of the first 16 attributes, and then the rest of the seal still has to match.
pub const mark: [u8; 2] = [0xfe, 0xfd]

pub inline fn of(record: [u8]) -> [u8; size] {
  claim result[..] == seal_spec.seal(record)

  length = u16(min(record.size, 0xffff)).le_bytes()
  sum = crc.crc32(0, record).le_bytes()
  [mark[0], mark[1], length[0], length[1], sum[0], sum[1], sum[2], sum[3]]
}
