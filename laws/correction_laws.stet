// Laws about what `correct` changes, and what it leaves alone.

import ../herbarium { NotCorrected, Salvage, Specimen, correct }
import ../proofs/correction_lemmas
import ../proofs/entry_lemmas
import ../proofs/seal_lemmas
import ../proofs/specimen_lemmas
import ../spec/correction_spec
import ../spec/seal_spec
import ../spec/specimen_spec
import ./entries { Entry, catalogue_of }

// Whatever the bytes and the position, a refused correction changes nothing. After any other,
// salvage gives the records that it gave before, in the same order, but for exactly one. That's the
// one whose write began at the position. It was the one that the caller expected to replace, and
// it's now the specimen's.
pub fn correction_changes_one_sheet(
  catalogue: [u8],
  position: Int,
  expected: [u8],
  specimen: Specimen,
) -> Bool {
  claim result
  claim never panics
  claim terminates

  var bytes = copy catalogue
  _ = correct(edit bytes, position, expected, specimen) catch _ { return bytes == catalogue }
  (starts, before) = salvaged_sheets(catalogue)
  (_, after) = salvaged_sheets(bytes)
  index = starts.find(position) else return false
  proof correction_lemmas.starts_rise(catalogue, 0, 0)
  var wanted = copy before
  wanted[index] = specimen.encode()
  before[index] == expected and after == wanted
}

// In an undamaged catalogue, any sheet that's expected can be corrected to any specimen. The bytes
// are then those of writing that specimen from the start, and the call says where its write ends.
pub fn correction_is_as_if_written(
  earlier: [Entry],
  wrong: Entry,
  later: [Entry],
  specimen: Specimen,
) -> Bool fails NotCorrected {
  claim succeeds and result
  claim never panics
  claim terminates

  head = catalogue_of(earlier)
  tail = catalogue_of(later)
  var bytes = copy head, rewritten = copy head
  wrong.write_checked(edit bytes)
  bytes.extend(tail)
  specimen.write_checked(edit rewritten)
  new_end = rewritten.size
  rewritten.extend(tail)

  spec rest = seal_spec.sealed(wrong.bytes()) + tail
  proof entry_lemmas.writes_are_sound(earlier, 0, [], rest)
  proof entry_lemmas.writes_are_sound(later, 0, head + seal_spec.sealed(wrong.bytes()), [])
  proof entry_lemmas.entry_is_record(wrong)
  proof seal_lemmas.is_found(wrong.bytes(), tail)
  prove bytes[head.size..] == rest
  proof specimen_lemmas.reads_back(specimen.contents)
  proof correction_lemmas.clear_is_possible(
    bytes,
    head.size,
    specimen_spec.record(specimen.contents),
  )
  correct(edit bytes, head.size, wrong.encode(), specimen) == new_end and bytes == rewritten
}

// Returns the records that salvage gives, and where their writes began.
fn salvaged_sheets(catalogue: [u8]) -> (List<Int>, List<List<u8>>) {
  spec sheets = correction_spec.sheets(catalogue)

  claim result.0 == sheets.map(sheet => sheet.start)
  claim result.1 == sheets.map(sheet => sheet.record)

  var salvage = Salvage(catalogue), starts = List<Int>(), records = List<List<u8>>()
  spec var seen: [correction_spec.Sheet] = []
  loop {
    invariant seen + correction_spec.sheets_left(catalogue, salvage.last_start, salvage.covered)
      == sheets
    invariant starts == seen.map(sheet => sheet.start)
    invariant records == seen.map(sheet => sheet.record)
    decreases catalogue.size - salvage.covered

    salvaged = salvage.next() else return (starts, records)
    :record(start, record) = salvaged else continue
    starts.push(start)
    records.push(copy record.bytes)
    spec seen = seen + [correction_spec.Sheet { start, record: record.bytes }]
  }
}
