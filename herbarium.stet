// Compact records of herbarium specimens, which store only the attributes that are filled in.

pub module

import ./attributes

pub type TextAttribute = attributes.TextAttribute
pub type NumberAttribute = attributes.NumberAttribute
