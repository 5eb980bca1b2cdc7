// What a caller gets from repairing a checked catalogue.

import herbarium { CheckedRecords, Loss, NothingToKeep, Repair, Specimen, repair }
import ./given { losses_among, salvage_all, sheets_among }
import ./samples {
  Write, barcoded, below_sea, cakile, catalogue_of, cut, far_below_sea, from_abisko, linnaea,
  much_damaged, poa, unchecked_catalogue_of, with_false_overlap, write_holding, zeros,
}

// Returns the report, and what was appended to an output that already held something.
fn repaired(catalogue: [u8]) -> (Repair, List<u8>) {
  var output = copy "earlier".bytes
  report = repair(catalogue, edit output)
  (report, copy (output.strip_prefix("earlier") else panic("the output's own bytes changed")))
}

fn not_needed(kept: Size) -> Repair { Repair { was_needed: false, kept, losses: [] } }

fn needed(kept: Size, take losses: List<Loss>) -> Repair {
  Repair { was_needed: true, kept, losses }
}

test "an undamaged catalogue comes out byte for byte, even an empty one" {
  bytes = catalogue_of([cakile(), linnaea(), Specimen.new(), poa()])
  expect repaired(bytes) == (not_needed(4), bytes)
  expect repaired([]) == (not_needed(0), [])
  expect repaired(with_false_overlap()) == (not_needed(2), with_false_overlap())
}

test "a cut write is left out, and reported" {
  bytes = cut(catalogue_of([cakile(), linnaea()]), 1) + catalogue_of([poa()])
  (report, output) = repaired(bytes)
  expect report == needed(2, [Loss { start: 53, size: 69, kept_before: 1 }])
  expect output.size == 97 and output == catalogue_of([cakile(), poa()])
}

test "losses at both ends are reported, and a second repair changes nothing" {
  (report, output) = repaired(much_damaged())
  losses = [
    Loss { start: 0, size: 4231, kept_before: 0 },
    Loss { start: 4328, size: 5, kept_before: 2 },
  ]
  expect report == needed(2, copy losses[..])
  expect output == catalogue_of([cakile(), poa()])
  expect repaired(output) == (not_needed(2), output)
}

test "writes that share bytes need repair, though nothing is lost" {
  (specimen, lost) = each((below_sea(), 1), (far_below_sea(), 2))
  (report, output) = repaired(cut(catalogue_of([cakile(), specimen]), lost) + catalogue_of([poa()]))
  expect report == needed(3, [])
  expect output.size == 167 and output == catalogue_of([cakile(), specimen, poa()])
}

test "a write inside a kept record is copied only as part of it" {
  holder = write_holding(catalogue_of([poa()]))
  later = catalogue_of([cakile()])
  expect repaired(holder + zeros(10) + later)
    == (needed(2, [Loss { start: 79, size: 10, kept_before: 1 }]), holder + later)
}

test "bytes with no whole write are refused, and the output is left as it was" {
  bytes = each(
    unchecked_catalogue_of([cakile(), linnaea(), poa()]),
    zeros(1),
    cut(catalogue_of([poa()]), 1),
  )
  var output = copy "earlier".bytes
  expect repair(bytes, edit output) fails NothingToKeep {}
  expect output == "earlier".bytes
  expect "{NothingToKeep {}}"
    == "no checked record is whole, so nothing was repaired: this may be an unchecked catalogue"
}

test "unchecked records before a checked one are reported as a loss" {
  later = catalogue_of([from_abisko()])
  expect repaired(unchecked_catalogue_of([cakile(), linnaea(), poa()]) + later)
    == (needed(1, [Loss { start: 0, size: 143, kept_before: 0 }]), later)
}

test "sheets can be gone though no repair is needed, and a loss's size doesn't count them" {
  sheets = List.filled_by(1000, number => {
    var specimen = barcoded("UPS{number.zero_pad(7)}")
    specimen.set_text(:scientific_name, "Ranunculus pygmaeus")
    specimen
  })

  bytes = catalogue_of(sheets)
  expect bytes.size == 65_000
  expect repaired(bytes[..66] + bytes[66 + 4160..])
    == (not_needed(936), catalogue_of(sheets[..1] + sheets[65..]))
  expect repaired(bytes[..512] + bytes[512 + 4096..]).0
    == needed(936, [Loss { start: 455, size: 64, kept_before: 7 }])
}

fn is_refused(catalogue: [u8]) -> Bool {
  _ = CheckedRecords(catalogue).count() catch _ { return true }
  false
}

test "whatever befell the writes, repair keeps and reports just what salvage gives" (
  writes: List<Write>,
) {
  bytes = writes.flat_map(write => write.stored())
  salvaged = salvage_all(bytes)
  records = sheets_among(salvaged).map(sheet => sheet.1)
  losses = losses_among(salvaged)
  if records.is_empty() and not bytes.is_empty() {
    expect repaired(bytes) fails NothingToKeep {}
    return
  }

  (report, output) = repaired(bytes)
  expect report == Repair { was_needed: is_refused(bytes), kept: records.size, losses }
  expect CheckedRecords(output).map(record => copy record.bytes) == records
  expect repaired(output) == (not_needed(records.size), output)
}
