// Copies what can be salvaged from a checked catalogue into a sound one, and reports what was lost.

part of herbarium

// `was_needed` is whether `CheckedRecords` would refuse something in the catalogue. It can be true
// with no losses, since two writes may share bytes.
pub data Repair { was_needed: Bool, kept: Size, losses: List<Loss> }

// A damaged stretch that was left out, and how many records were kept before it.
pub data Loss { start: Size, size: Size, kept_before: Size }

// The bytes may be a sound unchecked catalogue, which mustn't be replaced by an empty one.
pub data NothingToKeep {}

NothingToKeep is Shown {
  fn text(self) -> Text {
    "no checked record is whole, so nothing was repaired: this may be an unchecked catalogue"
  }
}

// Appends the write of each record that `Salvage` gives, unchanged and in order. If the catalogue
// has bytes but no whole write, it fails and leaves the output as it was.
pub fn repair(catalogue: [u8], edit output: List<u8>) -> Repair fails NothingToKeep {
  spec writes = salvage_spec.writes_left(catalogue, 0, 0)

  claim fails
    == (catalogue.size > 0 and salvage_spec.first_reaching(catalogue, 0, 0) == catalogue.size)
  claim output == if succeeds { old output + writes } else { old output }
  claim if succeeds {
    result.was_needed == not salvage_spec.is_sound_from(catalogue, 0)
  }

  claim if succeeds and not result.was_needed { writes == catalogue }
  claim terminates

  var salvage = Salvage(catalogue), was_needed = false, kept = 0, losses = List<Loss>()
  loop {
    // This shows that `kept` can't overflow. Without it, the proof takes a long search.
    invariant salvage.bytes == catalogue and 0 <= kept <= salvage.covered
    invariant output + salvage_spec.writes_left(catalogue, salvage.last_start, salvage.covered)
      == old output + writes
    invariant salvage_spec.is_sound_from(catalogue, 0)
      == (not was_needed and salvage_spec.is_sound_from(catalogue, salvage.covered))
    invariant was_needed or output == old output + catalogue[..salvage.covered]
    invariant if kept == 0 {
      output == old output
        and salvage.last_start == 0
        and (salvage.covered == 0
          or salvage.covered == salvage_spec.first_reaching(catalogue, 0, 0))
    } else {
      salvage_spec.first_reaching(catalogue, 0, 0) < catalogue.size
    }

    decreases catalogue.size - salvage.covered

    covered = salvage.covered
    salvaged = salvage.next() else break
    match salvaged {
      :record(start, record) => {
        // If it starts inside the last record, the checked reader would refuse the rest of it.
        if start < covered { was_needed = true }
        proof salvage_lemmas.whole_is_sealed(catalogue, start)
        output.extend(catalogue[start..start + seal.size + record.bytes.size])
        kept += 1
      }
      :stretch(stretch) => {
        was_needed = true
        losses.push(Loss { start: stretch.start, size: stretch.bytes.size, kept_before: kept })
      }
    }
  }

  if kept == 0 and not catalogue.is_empty() { fail NothingToKeep {} }
  Repair { was_needed, kept, losses }
}
