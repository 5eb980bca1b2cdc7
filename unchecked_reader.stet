// Goes through records that were written one after another. They need nothing between them, since
// each one's table says where it ends. But that can't show a cut record with more after it, as the
// seals that checked_reader.stet reads do.

must not panic

import ./record { Damaged, Record }
import ./spec/record_spec

const prefetch_distance = 4096

// `position` is where the next record starts. After a failure, that's the damaged one.
//
// It's unique since a `for` would otherwise run on a copy, and leave the caller's `position` at 0.
pub unique type Records { bytes: [u8], pub readonly position: Size } where position <= bytes.size

pub fn Records.new(bytes: [u8]) -> Records {
  claim result.bytes == bytes and result.position == 0
  claim never allocates

  Records { bytes, position: 0 }
}

// It doesn't move past a damaged record, whose end can't be known.
pub Records is Iterator {
  inline fn next(edit self) -> Record? fails Damaged {
    spec rest = (old @bytes)[old @position..]

    claim @bytes == old @bytes
    claim fails == (rest.size > 0 and not record_spec.begins_with_record(rest))
    claim if succeeds { (result is none) == (rest.size == 0) }
    claim if succeeds and result is some(given) {
      given.bytes == rest[..record_spec.record_size(rest)]
        and @position == old @position + given.bytes.size
    } else {
      @position == old @position
    }

    claim never allocates
    claim terminates

    if @position == @bytes.size { return none }

    // Where a record starts depends on the one before, so the processor can't run ahead by itself.
    for line in 0..4 { @bytes.prefetch(@position + prefetch_distance + 64 * line) }
    record = Record.read_first(@bytes[@position..])
    @position += record.bytes.size
    record
  }
}
