// What salvage gives, and what it should give, in a form that tests can compare.

import herbarium { CheckedRecords, Loss, Refused, Salvage, Specimen }
import ./samples { catalogue_of }

// A record's start and its own bytes, or a stretch's start, size and refusal.
pub type Given = record(Int, List<u8>) | stretch(Int, Int, Refused)

pub fn at(start: Int, specimen: Specimen) -> Given { :record(start, specimen.encode()) }

pub fn salvage_all(catalogue: [u8]) -> List<Given> {
  var given = List<Given>()
  for salvaged in Salvage(catalogue) {
    match salvaged {
      :record(start, record) => given.push(:record(start, copy record.bytes))
      :stretch(stretch) => {
        expect catalogue[stretch.start..].starts_with(stretch.bytes)
        given.push(:stretch(stretch.start, stretch.bytes.size, stretch.refusal))
      }
    }
  }

  given
}

pub fn sheets_among(given: [Given]) -> List<(Int, List<u8>)> {
  given.filter_map(piece => if piece is :record(start, record) { (start, record) } else { none })
}

// Each stretch, as a repair should report it.
pub fn losses_among(given: [Given]) -> List<Loss> {
  var losses = List<Loss>()
  for index, piece in given {
    :stretch(start, size, _) = piece else continue
    losses.push(Loss { start, size, kept_before: index - losses.size })
  }

  losses
}

// A salvage that's told what was written needs to know nothing of the format. It gives a specimen
// wherever all of its write is found. That's right as long as no specimen holds a write.
pub fn salvage_knowing(written: [Specimen], catalogue: [u8]) -> List<Given> {
  writes = written.map(specimen => catalogue_of([specimen]))
  var given = List<Given>(), covered = 0
  for start in 0..catalogue.size {
    index = writes.find_where(write => catalogue[start..].starts_with(write)) else continue
    if covered < start { given.push(stretch_of(catalogue, covered, start)) }
    given.push(at(start, written[index]))
    covered = start + writes[index].size
  }

  if covered < catalogue.size { given.push(stretch_of(catalogue, covered, catalogue.size)) }
  given
}

fn stretch_of(catalogue: [u8], start: Int, end: Int) -> Given {
  _ = CheckedRecords(catalogue[start..]).first() catch refusal {
    return :stretch(start, end - start, refusal)
  }

  panic("the checked reader accepts a record that wasn't written")
}
