// Compact records of herbarium specimens, which store only the attributes that are filled in.

pub module

import ./attributes
import ./catalogue
import ./checked
import ./record
import ./salvage
import ./specimen

pub type TextAttribute = attributes.TextAttribute
pub type NumberAttribute = attributes.NumberAttribute
pub type Specimen = specimen.Specimen
pub type Record = record.Record
pub type Texts = record.Texts
pub type Numbers = record.Numbers
pub type Damaged = record.Damaged
pub type NotUtf8 = record.NotUtf8
pub type Records = catalogue.Records
pub type CheckedRecords = checked.CheckedRecords
pub type Refused = checked.Refused
pub type Salvage = salvage.Salvage
pub type Salvaged = salvage.Salvaged
pub type Stretch = salvage.Stretch
