// Laws about writing and reading an unchecked catalogue.

import ../herbarium { Damaged, Records, Specimen }
import ../proofs/record_lemmas
import ../proofs/specimen_lemmas
import ../spec/specimen_spec

// A catalogue gives back the record of each specimen that was written to it, in turn, and then
// ends.
pub fn catalogue_reads_back(specimens: [Specimen]) -> Bool fails Damaged {
  claim succeeds and result
  claim never panics
  claim terminates

  var bytes = List<u8>()
  for at, specimen in specimens {
    invariant bytes + records_from(specimens, at) == records_from(specimens, 0)

    specimen.write(edit bytes)
  }

  var records = Records(bytes)
  for at, specimen in specimens {
    invariant bytes[records.position..] == records_from(specimens, at)

    encoded = specimen.encode()
    proof specimen_lemmas.reads_back(specimen.contents)
    proof record_lemmas.later_bytes_are_ignored(encoded, records_from(specimens, at + 1))
    record = records.next() else return false
    if record.bytes != encoded { return false }
  }

  records.next() is none
}

// A loop over a catalogue always ends, and unless it fails, its records account for every byte. So
// no bytes are ever skipped in silence, though a damaged record can take in those of the next.
pub fn passes_over_nothing(catalogue: [u8]) -> Bool fails Damaged {
  claim if succeeds { result }
  claim terminates

  var records = Records(catalogue), seen = List<u8>()
  loop {
    decreases catalogue.size - records.position

    record = records.next() else return seen == catalogue
    seen.extend(record.bytes)
  }
}

spec fn records_from(specimens: [Specimen], at: Int) -> [u8] {
  decreases specimens.size - at

  specimen = specimens.get(at) else return []
  specimen_spec.record(specimen.contents) + records_from(specimens, at + 1)
}
