// Laws about what `Salvage` gives.

import ../herbarium { CheckedRecords, Record, Refused, Salvage }
import ../proofs/seal_lemmas
import ../spec/salvage_spec
import ../spec/seal_spec

// Whatever is on either side of a whole write, salvage gives it. The only exceptions are a write
// that lies wholly inside a given record's, and one that has a place inside it where one given
// record ends and the next begins.
pub fn salvage_loses_no_write(before: [u8], record: Record, later: [u8]) -> Bool {
  claim result
  claim never panics
  claim terminates

  var bytes = copy before
  record.write_checked(edit bytes)
  its_end = bytes.size
  bytes.extend(later)
  proof seal_lemmas.is_found(record.bytes, later)
  prove bytes[before.size..] == seal_spec.sealed(record.bytes) + later

  var salvage = Salvage(bytes), last_end = 0
  loop {
    invariant salvage.bytes == bytes
    invariant salvage.last_start <= before.size and salvage.covered < its_end
    invariant salvage.covered <= before.size or salvage.covered == last_end
    decreases bytes.size - salvage.covered

    salvaged = salvage.next() else return false
    :record(start, given) = salvaged else continue
    end = start + 8 + given.bytes.size
    if start == before.size { return given.bytes == record.bytes }
    if start < before.size and its_end <= end { return true }
    if before.size < start < its_end and start == last_end { return true }
    last_end = end
  }
}

// Salvage ends, and its records and stretches account for every byte, in order. Each record is one
// that the checked reader accepts at its start, and lies wholly inside no other. A stretch is never
// empty, shares no byte with a record, and doesn't touch another.
pub fn salvage_passes_over_nothing(catalogue: [u8]) -> Bool fails Refused {
  claim succeeds and result
  claim never panics
  claim terminates

  var salvage = Salvage(catalogue), seen = 0, earliest = 0, follows_stretch = false
  loop {
    invariant salvage.bytes == catalogue and seen == salvage.covered
    invariant if follows_stretch {
      earliest == seen and (seen == catalogue.size or salvage_spec.is_whole(catalogue, seen))
    } else {
      (earliest == 0 and seen == 0)
        or (earliest == salvage.last_start + 1
          and seen == salvage_spec.end_of(catalogue, salvage.last_start))
    }

    decreases catalogue.size - seen

    salvaged = salvage.next() else return seen == catalogue.size
    match salvaged {
      :record(start, record) => {
        end = start + 8 + record.bytes.size
        if not (earliest <= start <= seen < end) { return false }
        var reader = CheckedRecords(catalogue[start..])
        accepted = reader.next() else return false
        if accepted.bytes != record.bytes { return false }
        (seen, earliest, follows_stretch) = (end, start + 1, false)
      }
      :stretch(stretch) => {
        end = seen + stretch.bytes.size
        if follows_stretch or stretch.start != seen or end == seen { return false }
        if stretch.bytes != catalogue[seen..end] { return false }
        (seen, earliest, follows_stretch) = (end, end, true)
      }
    }
  }
}
