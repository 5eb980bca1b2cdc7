// Compact records of herbarium specimens, which store only the attributes that are filled in.

pub module

must not panic

// A function can't be given an alias as a type can, and a wrapper would lack its claims. So
// `repair` and `correct` are declared in parts of this module.
part correct, repair

import ./attributes
import ./checked_reader
import ./record
import ./salvage
import ./specimen
import ./unchecked_reader
import ./format/seal
import ./proofs/correction_lemmas
import ./proofs/salvage_lemmas
import ./proofs/seal_lemmas
import ./proofs/specimen_lemmas
import ./spec/correction_spec
import ./spec/salvage_spec
import ./spec/seal_spec
import ./spec/specimen_spec

pub type TextAttribute = attributes.TextAttribute
pub type NumberAttribute = attributes.NumberAttribute
pub type Specimen = specimen.Specimen
pub type Record = record.Record
pub type Texts = record.Texts
pub type Numbers = record.Numbers
pub type Damaged = record.Damaged
pub type NotUtf8 = record.NotUtf8
pub type Records = unchecked_reader.Records
pub type CheckedRecords = checked_reader.CheckedRecords
pub type Refused = checked_reader.Refused
pub type Salvage = salvage.Salvage
pub type Salvaged = salvage.Salvaged
pub type Stretch = salvage.Stretch
