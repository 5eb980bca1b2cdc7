// Copies what can be salvaged from a checked catalogue into a sound one, and reports what was lost.

must not panic

import ./salvage { Salvage }
import ./seal

// `was_needed` is whether `CheckedRecords` would refuse something in the catalogue. It can be true
// with no losses, since two writes may share bytes.
pub data Repair { was_needed: Bool, kept: Size, losses: List<Loss> }

// A damaged stretch that was left out, and how many records were kept before it.
pub data Loss { start: Size, size: Size, kept_before: Size }

// The bytes may be a sound unchecked catalogue, which mustn't be replaced by an empty one.
pub data NothingToKeep {}

NothingToKeep is Shown {
  fn text(self) -> Text {
    "no checked record is whole, so nothing was repaired: this may be an unchecked catalogue"
  }
}

internal fn repair(catalogue: [u8], edit output: List<u8>) -> Repair fails NothingToKeep {
  var was_needed = false, kept = 0, losses = List<Loss>(), end = 0
  for salvaged in Salvage(catalogue) {
    match salvaged {
      :record(start, record) => {
        if start < end { was_needed = true }
        end = start + seal.size + record.bytes.size
        output.extend(catalogue[start..end])
        kept += 1
      }
      :stretch(stretch) => {
        was_needed = true
        losses.push(Loss { start: stretch.start, size: stretch.bytes.size, kept_before: kept })
      }
    }
  }

  if kept == 0 and not catalogue.is_empty() { fail NothingToKeep {} }
  Repair { was_needed, kept, losses }
}
