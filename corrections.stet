// Replaces one record in a checked catalogue, and leaves every other sheet and all damage as it is.

must not panic

import ./record { Record }
import ./salvage { Salvage }
import ./specimen { Specimen }

// Why a correction was refused.
pub type NotCorrected = outside | no_record | entangled

NotCorrected is Shown {
  fn text(self) -> Text {
    match self {
      :outside => "nothing was corrected: that position is outside the catalogue"
      :no_record => "nothing was corrected: no sheet's whole checked write begins at that position"
      :entangled =>
        "nothing was corrected: the new write would change how the damage around it is read, so "
          + "repair the catalogue first"
    }
  }
}

// `end` is where the bytes to replace end. `is_clear` says that there's no damage anywhere before
// them or straight after, so that no other write can be affected by what they hold.
data Place { end: Size, is_clear: Bool }

internal fn correct(edit catalogue: List<u8>, position: Int, specimen: Specimen) -> Size
    fails NotCorrected {
  if not (0 <= position < catalogue.size) { fail :outside }
  place = find_place(catalogue, position) else fail :no_record
  var write = List<u8>()
  specimen.write_checked(edit write)
  new_end = position + write.size

  if place.is_clear {
    catalogue.replace_range(position, place.end, write)
  } else {
    // The new write's bytes could complete a damaged write, or spoil one that the old bytes
    // completed. So it's tried on a copy first.
    corrected = catalogue[..position] + write + catalogue[place.end..]
    if not keeps_the_others(catalogue, corrected, position) { fail :entangled }
    catalogue = corrected
  }

  new_end
}

// Returns none unless salvage gives a record at this position. That takes a walk from the start,
// since a record's values can spell a whole write, which isn't a sheet.
fn find_place(catalogue: [u8], position: Size) -> Place? {
  var salvage = Salvage(catalogue), is_clear = true
  loop {
    covered = salvage.covered
    (start, _) = try next_record(edit salvage)
    if start != covered { is_clear = false }
    if start > position { return none }
    if start == position { break }
  }

  // If the next write's first bytes made this one whole, they have to stay for that write.
  end = salvage.covered
  next_start = if next_record(edit salvage) is some((start, _)) { start } else { catalogue.size }
  Place { end: min(end, next_start), is_clear: is_clear and next_start == end }
}

// Whether salvage gives the same records from both, apart from the one at `position`, and the later
// ones have moved only by the change in size.
fn keeps_the_others(catalogue: [u8], corrected: [u8], position: Size) -> Bool {
  growth = corrected.size - catalogue.size
  var before = Salvage(catalogue), after = Salvage(corrected)
  loop {
    (start, record) = next_record(edit before) else return next_record(edit after) is none
    (new_start, new_record) = next_record(edit after) else return false
    if new_start != (if start > position { start + growth } else { start }) { return false }
    if start != position and new_record.bytes != record.bytes { return false }
  }
}

// Passes over any stretch, and returns the next record with the position where its write began.
inline fn next_record(edit salvage: Salvage) -> (Size, Record)? {
  loop {
    salvaged = try salvage.next()
    if salvaged is :record(start, record) { return (start, record) }
  }
}
