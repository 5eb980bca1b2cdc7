// Laws about writing and reading a checked catalogue.

import crc
import ../herbarium { CheckedRecords, Record, Refused }
import ../proofs/record_lemmas
import ../proofs/seal_lemmas
import ./entries { Entry, sealed_from }

// A checked catalogue gives back each record that was written whole, in turn, whatever comes later.
// It's then at the end of those writes, and ends if nothing is left.
pub fn checked_catalogue_reads_back(entries: [Entry], later: [u8]) -> Bool fails Refused {
  claim succeeds and result
  claim never panics
  claim terminates

  var bytes = List<u8>()
  for entry in entries { entry.write_checked(edit bytes) }

  bytes.extend(later)
  var records = CheckedRecords(bytes)
  for at, entry in entries {
    invariant bytes[records.position..] == sealed_from(entries, at, later)

    encoded = entry.encode()
    proof seal_lemmas.is_found(encoded, sealed_from(entries, at + 1, later))
    record = records.next() else return false
    if record.bytes != encoded { return false }
  }

  bytes[records.position..] == later and (later.size > 0 or records.next() is none)
}

// Below this size, a write that has one byte changed is always refused, whatever follows it. That
// includes one which lost its last byte, and has the next write's first in its place.
pub fn checked_refuses_a_changed_byte(record: Record, at: Size, byte: u8, later: [u8]) -> Bool {
  require record.bytes.size < 65_535, at < 8 + record.bytes.size

  claim result

  var bytes = List<u8>()
  record.write_checked(edit bytes)
  if bytes[at] == byte { return true }
  bytes[at] = byte
  bytes.extend(later)
  proof seal_lemmas.shows_changed_byte(record.bytes, at, byte, later)
  is_refused_at_start(bytes)
}

// A write that's cut anywhere is always refused if nothing follows it.
pub fn checked_refuses_a_cut_end(record: Record, kept: Size) -> Bool {
  require 0 < kept < 8 + record.bytes.size

  claim result

  var bytes = List<u8>()
  record.write_checked(edit bytes)
  proof record_lemmas.cutting_keeps_the_table(record.bytes, max(kept - 8, 0))
  is_refused_at_start(bytes[..kept])
}

// Whatever follows a write that was cut after its seal, another record can only be given in its
// place if the two have the same CRC-32.
pub fn checked_cut_passes_only_by_chance(record: Record, kept: Size, later: [u8]) -> Bool {
  require 8 <= kept <= 8 + record.bytes.size

  claim result

  var bytes = List<u8>()
  record.write_checked(edit bytes)
  bytes.truncate(kept)
  bytes.extend(later)
  var records = CheckedRecords(bytes)
  next = records.next() catch _ { return true }
  given = next else return false
  proof seal_lemmas.equal_seals(given.bytes, record.bytes)
  crc.crc32(0, given.bytes) == crc.crc32(0, record.bytes)
}

fn is_refused_at_start(catalogue: [u8]) -> Bool {
  var records = CheckedRecords(catalogue)
  _ = records.next() catch _ { return records.position == 0 }
  false
}
