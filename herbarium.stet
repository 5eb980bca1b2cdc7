// Compact records of herbarium specimens, which store only the attributes that are filled in.

pub module

import ./attributes
import ./specimen

pub type TextAttribute = attributes.TextAttribute
pub type NumberAttribute = attributes.NumberAttribute
pub type Specimen = specimen.Specimen
