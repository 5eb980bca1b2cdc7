// Lemmas about the definitions in laws/entries.stet.

import ../laws/entries { Entry, sealed_from }
import ../spec/correction_spec
import ../spec/record_spec
import ../spec/seal_spec
import ./seal_lemmas
import ./specimen_lemmas

// The checked reader gets through whole writes, whatever is on either side of them.
pub proof fn writes_are_sound(entries: [Entry], at: Int, before: [u8], after: [u8]) {
  require 0 <= at <= entries.size

  decreases entries.size - at

  spec writes = sealed_from(entries, at, [])

  claim correction_spec.is_sound_between(
    before + writes + after,
    before.size,
    before.size + writes.size,
  )

  if at == entries.size { return }
  spec record = entries[at].bytes()
  spec rest = sealed_from(entries, at + 1, []) + after
  entry_is_record(entries[at])
  seal_lemmas.is_found(record, rest)
  writes_are_sound(entries, at + 1, before + seal_spec.sealed(record), after)
}

pub proof fn entry_is_record(entry: Entry) {
  claim record_spec.is_record(entry.bytes())

  if entry is :specimen(specimen) { specimen_lemmas.reads_back(specimen.contents) }
}
