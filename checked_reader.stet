// Goes through a checked catalogue, and gives a record only if it has the seal that it was written
// with.

must not panic

import ./record { Record }
import ./format/seal
import ./spec/seal_spec

// Why a checked catalogue gave no record. A cut with more after it looks like any other change, so
// `altered` stands for both.
pub type Refused = unmarked | altered

Refused is Shown {
  fn text(self) -> Text {
    match self {
      :unmarked => "no checked record starts here: the bytes are damaged, or were written unchecked"
      :altered => "the record isn't as it was written: it was cut short or changed"
    }
  }
}

// `position` is where the next record's write began. After a failure, that's the refused one.
//
// It's unique since a `for` would otherwise run on a copy, and leave the caller's `position` at 0.
pub unique type CheckedRecords { bytes: [u8], pub readonly position: Size }
  where position <= bytes.size

pub fn CheckedRecords.new(bytes: [u8]) -> CheckedRecords {
  claim result.bytes == bytes and result.position == 0
  claim never allocates

  CheckedRecords { bytes, position: 0 }
}

pub CheckedRecords is Iterator {
  inline fn next(edit self) -> Record? fails Refused {
    spec rest = (old @bytes)[old @position..]

    claim @bytes == old @bytes
    claim fails == (rest.size > 0 and not seal_spec.begins_sealed(rest))
    claim if succeeds { (result is none) == (rest.size == 0) }
    claim if succeeds and result is some(given) {
      given.bytes == seal_spec.first_record(rest)
        and @position == old @position + 8 + given.bytes.size
    } else {
      @position == old @position
    }

    claim never allocates
    claim terminates

    if @position == @bytes.size { return none }
    record = unseal_first(@bytes[@position..])
    @position += seal.size + record.bytes.size
    record
  }
}

// Returns the record after the seal that the bytes begin with, if that's its seal.
internal inline fn unseal_first(bytes: [u8]) -> Record fails Refused {
  claim succeeds == seal_spec.begins_sealed(bytes)
  claim if succeeds { result.bytes == seal_spec.first_record(bytes) }

  if bytes.size < seal.size { fail :altered }
  if not bytes.starts_with(seal.mark) { fail :unmarked }
  record = Record.read_first(bytes[seal.size..]) catch _ { fail :altered }
  if not bytes.starts_with(seal.of(record.bytes)) { fail :altered }
  record
}
