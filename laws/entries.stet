// Checked catalogues of any whole writes, for the laws to be stated over.

import ../herbarium { Record, Specimen }
import ../proofs/specimen_lemmas
import ../spec/record_spec
import ../spec/seal_spec
import ../spec/specimen_spec

// Both of the things that can be appended to a checked catalogue.
pub type Entry = specimen(Specimen) | stored(Record)

pub fn Entry.write_checked(self, edit output: List<u8>) {
  claim output == old output + seal_spec.sealed(@bytes())

  match self {
    :specimen(specimen) => specimen.write_checked(edit output)
    :stored(record) => record.write_checked(edit output)
  }
}

pub fn Entry.encode(self) -> List<u8> {
  claim result == @bytes() and record_spec.is_record(result)

  match self {
    :specimen(specimen) => {
      proof specimen_lemmas.reads_back(specimen.contents)
      specimen.encode()
    }
    :stored(record) => copy record.bytes
  }
}

pub spec fn Entry.bytes(self) -> [u8] {
  match self {
    :specimen(specimen) => specimen_spec.record(specimen.contents)
    :stored(record) => record.bytes
  }
}

pub fn catalogue_of(entries: [Entry]) -> List<u8> {
  claim result == sealed_from(entries, 0, [])

  var bytes = List<u8>()
  for entry in entries { entry.write_checked(edit bytes) }

  bytes
}

pub spec fn sealed_from(entries: [Entry], at: Int, later: [u8]) -> [u8] {
  decreases entries.size - at

  entry = entries.get(at) else return later
  seal_spec.sealed(entry.bytes()) + sealed_from(entries, at + 1, later)
}
