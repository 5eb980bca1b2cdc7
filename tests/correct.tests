// What a caller gets from correcting one sheet of a checked catalogue.

import herbarium { CheckedRecords, NotCorrected, Record, Specimen, correct }
import ./given { at, salvage_all, salvage_knowing, sheets_among }
import ./samples {
  Write, barcoded, below_sea, cakile, catalogue_of, completed_by_poa, cut, far_below_sea,
  from_abisko, linnaea, linnaea_at, much_damaged, poa, poa_with_bad_text, unchecked_catalogue_of,
  with_false_overlap, write_holding, write_of_stored, zeros,
}

fn three_sheets() -> List<u8> { catalogue_of([cakile(), linnaea(), poa()]) }

// Expects the record of any whole write at the position, even one that salvage doesn't give.
fn correct_as_read(edit catalogue: List<u8>, position: Int, specimen: Specimen) -> Size {
  rest = catalogue.slice(position, catalogue.size) else []
  found = CheckedRecords(rest).first() catch _ { none }
  as_read = copy (found?.bytes else [])
  correct(edit catalogue, position, as_read, specimen)
}

fn expect_refused(catalogue: [u8], position: Int, specimen: Specimen, why: NotCorrected) {
  var bytes = copy catalogue
  expect correct_as_read(edit bytes, position, specimen) fails refusal and refusal == why
  expect bytes == catalogue
}

test "a correction of the same size reads back, and can be undone exactly" {
  var bytes = three_sheets()
  expect correct_as_read(edit bytes, 53, linnaea_at(650)) == 123
  expect bytes.size == 167
  expect CheckedRecords(bytes).map(record => copy record.bytes)
    == [cakile().encode(), linnaea_at(650).encode(), poa().encode()]
  expect correct_as_read(edit bytes, 53, linnaea()) == 123
  expect bytes == three_sheets()
}

test "a longer or shorter specimen replaces the whole record, and what follows moves" {
  var bytes = three_sheets()
  expect correct_as_read(edit bytes, 53, from_abisko()) == 138
  expect bytes.size == 182 and bytes == catalogue_of([cakile(), from_abisko(), poa()])
  expect CheckedRecords(bytes).get(1) is some(record) and record.text(:collector) is none
  expect correct_as_read(edit bytes, 53, Specimen.new()) == 87
  expect bytes.size == 131 and bytes == catalogue_of([cakile(), Specimen.new(), poa()])
}

test "the next sheet begins where a correction ends" {
  var bytes = three_sheets()
  expect correct_as_read(edit bytes, 0, poa()) == 44
  expect correct_as_read(edit bytes, 44, cakile()) == 97
  expect correct_as_read(edit bytes, 97, linnaea()) == 167
  expect bytes == catalogue_of([poa(), cakile(), linnaea()])
}

test "of several equal sheets, just the one at the position is corrected" {
  var bytes = catalogue_of([poa(), poa(), poa()])
  expect correct_as_read(edit bytes, 44, cakile()) == 97
  expect bytes == catalogue_of([poa(), cakile(), poa()])
}

test "a position that an earlier correction gave to another sheet is refused" {
  sheets = List.filled_by(4, i => barcoded("UPS000100{i}"))
  var bytes = catalogue_of(sheets), first = copy sheets[0], third = copy sheets[2]
  first.set_text(:remarks, "x".repeat(44))
  third.set_number(:elevation_m, 650)
  expect bytes.size == 180
  expect correct(edit bytes, 0, sheets[0].encode(), first) == 90

  expect correct(edit bytes, each(90, 0), sheets[2].encode(), third) fails :other_record
  expect bytes.size == 225 and bytes == catalogue_of([first, sheets[1], sheets[2], sheets[3]])

  expect correct(edit bytes, 135, sheets[2].encode(), third) == 183
  expect bytes.size == 228 and bytes == catalogue_of([first, sheets[1], third, sheets[3]])
}

test "a sheet that has changed since it was read is refused, though a bad position comes first" {
  var bytes = three_sheets()
  as_read = linnaea().encode()
  expect correct(edit bytes, 53, as_read, linnaea_at(650)) == 123
  expect correct(edit bytes, 53, as_read, linnaea_at(660)) fails :other_record
  expect correct(edit bytes, 54, as_read, linnaea_at(660)) fails :no_record
  expect correct(edit bytes, 167, as_read, linnaea_at(660)) fails :outside
  expect bytes == catalogue_of([cakile(), linnaea_at(650), poa()])
}

test "the expected record has to match in every byte, and in its size" {
  var bytes = three_sheets()
  record = linnaea().encode()
  for index, byte in record {
    var changed = copy record
    changed[index] = byte ^ 1
    for wrong in [changed, copy record[..index], copy bytes[61..124], catalogue_of([linnaea()])] {
      expect correct(edit bytes, 53, wrong, poa()) fails :other_record
    }
  }

  expect bytes == three_sheets()
}

test "a record with a wide offset has to be expected as it's stored" {
  usual = poa().encode()
  wide = usual[..25] + [2, usual[26], 0] + usual[27..]
  before = write_of_stored(wide) + catalogue_of([cakile()])
  expect usual.size == 36 and wide.size == 37 and before.size == 98

  var bytes = copy before
  expect correct(edit bytes, 0, usual, poa()) fails :other_record
  expect bytes == before
  expect correct(edit bytes, 0, wide, poa()) == 44
  expect bytes.size == 97 and bytes == catalogue_of([poa(), cakile()])
}

test "a record with a text that isn't UTF-8 can be corrected" {
  var bytes = write_of_stored(poa_with_bad_text())
  expect correct(edit bytes, 0, poa_with_bad_text(), poa()) == 44
  expect bytes == catalogue_of([poa()])
}

test "beyond damage too, only the expected record is replaced" {
  damaged = cut(catalogue_of([cakile(), linnaea()]), 1)
  var bytes = damaged + catalogue_of([poa(), poa()])
  expect correct(edit bytes, 122, cakile().encode(), from_abisko()) fails :other_record
  expect correct(edit bytes, 166, poa().encode(), from_abisko()) == 251
  expect salvage_all(bytes)
    == [at(0, cakile()), :stretch(53, 69, :altered), at(122, poa()), at(166, from_abisko())]
  expect bytes.starts_with(damaged)
}

test "another record is refused as that, even where the write would be entangled" {
  var bytes = cut(catalogue_of([completed_by_poa()]), 3) + catalogue_of([cakile()])
  expect correct(edit bytes, 68, cakile().encode(), poa()) fails :entangled
  expect correct(edit bytes, 68, linnaea().encode(), poa()) fails :other_record
}

test "a correction is refused wherever no whole write begins" {
  for position in 0..167 {
    if position is not (0 | 53 | 123) {
      expect_refused(three_sheets(), position, poa(), :no_record)
    }
  }

  unchecked = unchecked_catalogue_of([cakile(), linnaea(), poa()])
  expect unchecked.size == 143
  expect_refused(unchecked, each(0, 45), poa(), :no_record)
}

test "a correction is refused outside the catalogue" {
  position = each(167, 168, 1_000_000, Int.max_value(), -1, Int.min_value())
  expect_refused(three_sheets(), position, poa(), :outside)
  expect_refused([], 0, poa(), :outside)
}

test "a refusal is in plain words" {
  expect NotCorrected.all.map(refusal => "{refusal}") == [
    "nothing was corrected: that position is outside the catalogue",
    "nothing was corrected: no sheet's whole checked write begins at that position",
    "nothing was corrected: the sheet at that position isn't the one that you expected, so find it again",
    "nothing was corrected: the new write would change how the damage around it is read, so repair the catalogue first",
  ]
}

test "a sheet is corrected before or beyond damage, and the damaged bytes stay" {
  damage = cut(catalogue_of([linnaea()]), 1)
  var bytes = catalogue_of([cakile()]) + damage + catalogue_of([poa()])
  expect_refused(bytes, 53, from_abisko(), :no_record)
  expect correct_as_read(edit bytes, 122, from_abisko()) == 207
  expect correct_as_read(edit bytes, 0, Specimen.new()) == 34
  expect salvage_all(bytes)
    == [at(0, Specimen.new()), :stretch(34, 69, :altered), at(103, from_abisko())]
  expect bytes[34..103] == damage
}

test "a sheet is corrected with damage at both ends of the catalogue" {
  var bytes = much_damaged()
  expect correct_as_read(edit bytes, 4284, linnaea()) == 4354
  expect bytes == much_damaged()[..4284] + catalogue_of([linnaea()]) + much_damaged()[4328..]
}

test "a write inside a whole record isn't a sheet, but one inside a stretch is" {
  var bytes = write_holding(catalogue_of([poa()])) + catalogue_of([cakile()])
  expect_refused(bytes, 35, linnaea(), :no_record)

  bytes[0] = 0
  expect correct_as_read(edit bytes, 35, linnaea()) == 105
  expect salvage_all(bytes) == [:stretch(0, 35, :unmarked), at(35, linnaea()), at(105, cakile())]
}

test "a forged overlap is corrected as the checked reader sees it" {
  var bytes = with_false_overlap()
  expect_refused(bytes, 35, cakile(), :no_record)
  expect correct_as_read(edit bytes, 70, cakile()) == 123
  expect bytes == with_false_overlap()[..70] + catalogue_of([cakile()])
  expect correct_as_read(edit bytes, 70, poa()) == 114
  expect correct_as_read(edit bytes, 0, cakile()) == 53
  expect bytes == catalogue_of([cakile(), poa()])
}

test "a correction is refused if a cut record would take in its write" {
  gap = each(0, 44)
  holder = write_holding(zeros(gap) + catalogue_of([linnaea()]))
  bytes = cut(holder, 70) + catalogue_of([poa()])
  expect_refused(bytes, 35 + gap, linnaea(), :entangled)
}

test "a correction is refused if its write would make a damaged one whole" {
  before = cut(catalogue_of([completed_by_poa()]), 3) + catalogue_of([cakile()])
  expect_refused(before, 68, poa(), :entangled)

  // This specimen ends with the byte that the next write has lost.
  after = catalogue_of([cakile()]) + catalogue_of([poa()])[1..]
  expect_refused(after, 0, below_sea(), :entangled)
}

test "a cut record that the next write made whole is corrected, and that write keeps its bytes" {
  (specimen, lost) = each((below_sea(), 1), (far_below_sea(), 2))
  var bytes = cut(catalogue_of([cakile(), specimen]), lost) + catalogue_of([poa()])
  replacement = each(specimen, from_abisko(), Specimen.new())
  expect correct_as_read(edit bytes, 53, replacement) == catalogue_of([cakile(), replacement]).size
  expect bytes == catalogue_of([cakile(), replacement, poa()])
}

test "a write that made a cut record whole is corrected, and that record stays whole" {
  (specimen, lost) = each((below_sea(), 1), (far_below_sea(), 2))
  var bytes = cut(catalogue_of([cakile(), specimen]), lost) + catalogue_of([poa()])
  expect correct_as_read(edit bytes, 123 - lost, from_abisko()) == 208 - lost
  expect salvage_all(bytes) == [at(0, cakile()), at(53, specimen), at(123 - lost, from_abisko())]
}

test "a correction is refused if it would spoil a cut record that the old write made whole" {
  var bytes = cut(catalogue_of([completed_by_poa()]), 3) + catalogue_of([poa()])
  expect_refused(bytes, 68, cakile(), :entangled)

  // A write of the same size begins with the same three bytes.
  var renamed = Specimen.new()
  renamed.set_text(:scientific_name, "Poa media")
  expect correct_as_read(edit bytes, 68, renamed) == 112
  expect salvage_all(bytes) == [at(0, completed_by_poa()), at(68, renamed)]
}

// Corrects each sheet in turn, and judges the answer by a salvage that's told what was written. A
// correction has to succeed unless its write, in the old one's place, would lose or add a sheet.
fn expect_each_corrected(written: [Specimen], catalogue: [u8], specimen: Specimen) {
  sheets = sheets_among(salvage_knowing(written, catalogue))
  write = catalogue_of([specimen])
  for index, (start, record) in sheets {
    next_start = if sheets.get(index + 1) is some(next) { next.0 } else { catalogue.size }
    rest = catalogue[min(start + 8 + record.size, next_start)..]
    expected = catalogue[..start] + write + rest
    var records = sheets.map(sheet => sheet.1)
    records[index] = specimen.encode()

    found = sheets_among(salvage_knowing(written + [specimen], expected))
    if found.map(sheet => sheet.1) == records {
      var bytes = copy catalogue
      expect correct(edit bytes, start, record, specimen) == start + write.size
      expect bytes == expected
    } else {
      expect_refused(catalogue, start, specimen, :entangled)
    }
  }
}

// Each sheet's correction is judged by a slow salvage of them all, so the list is kept short.
type Writes = List<Write> where it.size <= 24

test "whatever befell the writes, a correction changes just its own sheet" (
  writes: Writes,
  replacement: Write,
) {
  bytes = writes.flat_map(write => write.stored())
  expect_each_corrected(writes.map(write => write.specimen()), bytes, replacement.specimen())
}

// Generated writes seldom make each other whole, so this tries all the ways that three can.
test "among any three writes that may complete each other, a correction changes just its sheet" {
  specimens = [poa(), below_sea(), completed_by_poa()]
  pieces = specimens.flat_map(specimen => {
    write = catalogue_of([specimen])
    [copy write[1..], cut(write, 3), cut(write, 1), write]
  })

  first = pieces[each(0..pieces.size)]
  for second in pieces {
    for third in pieces {
      for specimen in specimens {
        expect_each_corrected(specimens, first + second + third, specimen)
      }
    }
  }
}
