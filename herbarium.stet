// Compact records of herbarium specimens, which store only the attributes that are filled in.

pub module

import ./attributes
import ./checked_reader
import ./corrections
import ./record
import ./repairs
import ./salvage
import ./specimen
import ./unchecked_reader

pub type TextAttribute = attributes.TextAttribute
pub type NumberAttribute = attributes.NumberAttribute
pub type Specimen = specimen.Specimen
pub type Record = record.Record
pub type Texts = record.Texts
pub type Numbers = record.Numbers
pub type Damaged = record.Damaged
pub type NotUtf8 = record.NotUtf8
pub type Records = unchecked_reader.Records
pub type CheckedRecords = checked_reader.CheckedRecords
pub type Refused = checked_reader.Refused
pub type Salvage = salvage.Salvage
pub type Salvaged = salvage.Salvaged
pub type Stretch = salvage.Stretch
pub type Repair = repairs.Repair
pub type Loss = repairs.Loss
pub type NothingToKeep = repairs.NothingToKeep
pub type NotCorrected = corrections.NotCorrected

// Appends the write of each record that `Salvage` gives, unchanged and in order. If the catalogue
// has bytes but no whole write, it fails and leaves the output as it was.
pub fn repair(catalogue: [u8], edit output: List<u8>) -> Repair fails NothingToKeep {
  repairs.repair(catalogue, edit output)
}

// Puts the specimen's checked write in place of the one that began at `position`, as
// `CheckedRecords` or `Salvage` gave it, and returns where the new write ends. What follows moves
// to suit. `expected` is a copy of the `bytes` of the record that you read there, and no other
// record is ever replaced. If it fails, the catalogue is as it was.
pub fn correct(edit catalogue: List<u8>, position: Int, expected: [u8], specimen: Specimen) -> Size
    fails NotCorrected {
  corrections.correct(edit catalogue, position, expected, specimen)
}
