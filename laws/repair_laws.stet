// Laws about what `repair` makes of a catalogue.

import ../herbarium { CheckedRecords, Refused, Salvage, repair }
import ../proofs/seal_lemmas
import ../spec/salvage_spec

// The checked reader goes through a repaired catalogue with no refusal, and gives exactly the
// records that salvage gives.
pub fn repaired_reads_back(catalogue: [u8]) -> Bool fails Refused {
  claim succeeds and result
  claim never panics
  claim terminates

  var repaired = List<u8>()
  _ = repair(catalogue, edit repaired) catch _ { return repaired.is_empty() }
  var salvage = Salvage(catalogue), records = CheckedRecords(repaired)
  loop {
    invariant repaired[records.position..]
      == salvage_spec.writes_left(catalogue, salvage.last_start, salvage.covered)
    decreases catalogue.size - salvage.covered

    salvaged = salvage.next() else return records.next() is none
    :record(start, record) = salvaged else continue
    proof seal_lemmas.is_found(
      record.bytes,
      salvage_spec.writes_left(catalogue, start, salvage.covered),
    )
    given = records.next() else return false
    if given.bytes != record.bytes { return false }
  }
}

// A catalogue that the checked reader accepts comes out byte for byte, and is said not to have
// needed repair. Any other is said to have needed it, unless it's refused.
pub fn repair_is_needed_just_after_a_refusal(catalogue: [u8]) -> Bool {
  claim result

  is_sound = is_read_to_its_end(catalogue)
  var repaired = List<u8>()
  report = repair(catalogue, edit repaired) catch _ { return not is_sound }
  if is_sound { not report.was_needed and repaired == catalogue } else { report.was_needed }
}

fn is_read_to_its_end(catalogue: [u8]) -> Bool {
  claim result == salvage_spec.is_sound_from(catalogue, 0)

  var records = CheckedRecords(catalogue)
  loop {
    invariant salvage_spec.is_sound_from(catalogue, 0)
      == salvage_spec.is_sound_from(catalogue, records.position)

    next = records.next() catch _ { return false }
    if next is none { return true }
  }
}
