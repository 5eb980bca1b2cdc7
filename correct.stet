// Replaces one record in a checked catalogue, and leaves every other sheet and all damage as it is.

part of herbarium

// Why a correction was refused.
pub type NotCorrected = outside | no_record | other_record | entangled

NotCorrected is Shown {
  fn text(self) -> Text {
    match self {
      :outside => "nothing was corrected: that position is outside the catalogue"
      :no_record => "nothing was corrected: no sheet's whole checked write begins at that position"
      :other_record =>
        "nothing was corrected: the sheet at that position isn't the one that you expected, so "
          + "find it again"
      :entangled =>
        "nothing was corrected: the new write would change how the damage around it is read, so "
          + "repair the catalogue first"
    }
  }
}

// `record` is the one to replace, and `end` is where its write's own bytes end. `is_clear` says
// that there's no damage anywhere before them or straight after, so that no other write can be
// affected by what they hold.
data Place { record: Record, end: Size, is_clear: Bool }

// Puts the specimen's checked write in place of the one that began at `position`, as
// `CheckedRecords` or `Salvage` gave it, and returns where the new write ends. What follows moves
// to suit. `expected` is a copy of the `bytes` of the record that you read there, and no other
// record is ever replaced. If it fails, the catalogue is as it was.
pub fn correct(edit catalogue: List<u8>, position: Int, expected: [u8], specimen: Specimen) -> Size
    fails NotCorrected {
  spec record = specimen_spec.record(specimen.contents)
  spec is_expected = salvage_spec.record_at(old catalogue, position) == expected

  claim succeeds == (is_expected and correction_spec.is_possible(old catalogue, position, record))
  claim catalogue
    == if succeeds {
      correction_spec.spliced(old catalogue, position, record)
    } else {
      old catalogue
    }

  claim if succeeds { result == position + seal_spec.sealed(record).size }
  claim terminates

  if not (0 <= position < catalogue.size) { fail :outside }
  Place { record: found, end, is_clear } = find_place(catalogue, position) else fail :no_record
  if found.bytes != expected { fail :other_record }
  var write = List<u8>()
  specimen.write_checked(edit write)
  new_end = position + write.size
  proof specimen_lemmas.reads_back(specimen.contents)

  if is_clear {
    proof correction_lemmas.clear_is_possible(catalogue, position, record)
    catalogue.replace_range(position, end, write)
  } else {
    // The new write's bytes could complete a damaged write, or spoil one that the old bytes
    // completed. So it's tried on a copy first.
    corrected = catalogue[..position] + write + catalogue[end..]
    proof seal_lemmas.is_found(record, catalogue[end..])
    if not keeps_the_others(catalogue, corrected, position) { fail :entangled }
    catalogue = corrected
  }

  new_end
}

// Returns none unless salvage gives a record at this position. That takes a walk from the start,
// since a record's values can spell a whole write, which isn't a sheet.
fn find_place(catalogue: [u8], position: Size) -> Place? {
  spec has_sheet = correction_spec.has_sheet_at(correction_spec.sheets(catalogue), position)

  claim (result is not none) == has_sheet
  claim if result is some(place) {
    place.record.bytes == salvage_spec.record_at(catalogue, position)
      and position <= place.end <= catalogue.size
      and place.end == correction_spec.own_end(catalogue, position)
      and (not place.is_clear or correction_spec.is_clear(catalogue, position))
  }

  var salvage = Salvage(catalogue), is_clear = true
  loop {
    invariant has_sheet == correction_spec.has_sheet_at(sheets_left(salvage), position)
    invariant not is_clear or correction_spec.is_sound_between(catalogue, 0, salvage.covered)
    decreases catalogue.size - salvage.covered

    covered = salvage.covered
    (start, record) = try next_record(edit salvage)
    if start != covered { is_clear = false }
    if start > position { return none }
    if start == position {
      // If the next write's first bytes made this one whole, they have to stay for that write.
      end = salvage.covered
      next_start = if next_record(edit salvage) is some((at, _)) { at } else { catalogue.size }
      return Place { record, end: min(end, next_start), is_clear: is_clear and next_start == end }
    }

    prove if is_clear {
      correction_spec.is_sound_between(catalogue, 0, salvage.covered)
    } by {
      correction_lemmas.sound_run_grows(catalogue, 0, start)
    }
  }
}

// Whether salvage gives the same records from both, apart from the one at `position`, and the later
// ones have moved only by the change in size.
fn keeps_the_others(catalogue: [u8], corrected: [u8], position: Size) -> Bool {
  spec new = salvage_spec.record_at(corrected, position)
  spec are_kept = correction_spec.sheets(corrected) == correction_spec.corrected(
    correction_spec.sheets(catalogue),
    position,
    new,
    corrected.size - catalogue.size,
  )

  claim result == are_kept

  growth = corrected.size - catalogue.size
  var before = Salvage(catalogue), after = Salvage(corrected)
  loop {
    invariant are_kept
      == (sheets_left(after)
        == correction_spec.corrected(sheets_left(before), position, new, growth))
    decreases catalogue.size - before.covered

    (start, record) = next_record(edit before) else return next_record(edit after) is none
    (new_start, new_record) = next_record(edit after) else return false
    if new_start != (if start > position { start + growth } else { start }) { return false }
    if start != position and new_record.bytes != record.bytes { return false }
  }
}

// Passes over any stretch, and returns the next record with the position where its write began.
inline fn next_record(edit salvage: Salvage) -> (Size, Record)? {
  spec bytes = old salvage.bytes
  spec left = sheets_left(old salvage)
  spec next = salvage_spec.next_write(bytes, old salvage.last_start, old salvage.covered)

  claim salvage.bytes == bytes
  claim if result is some((at, found)) {
    left == [correction_spec.Sheet { start: at, record: found.bytes }] + sheets_left(salvage)
      and at == next
      and salvage_spec.is_whole(bytes, at)
      and found.bytes == salvage_spec.record_at(bytes, at)
      and salvage.last_start == at
      and old salvage.covered < salvage.covered == salvage_spec.end_of(bytes, at)
  } else {
    left.size == 0 and next == bytes.size
  }

  loop {
    invariant salvage_spec.next_write(bytes, salvage.last_start, salvage.covered) == next
    decreases bytes.size - salvage.covered

    salvaged = try salvage.next()
    if salvaged is :record(start, record) { return (start, record) }
  }
}

spec fn sheets_left(salvage: Salvage) -> [correction_spec.Sheet] {
  correction_spec.sheets_left(salvage.bytes, salvage.last_start, salvage.covered)
}
