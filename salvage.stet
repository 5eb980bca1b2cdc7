// Goes through a checked catalogue past any damage. It gives each whole record, and each stretch of
// bytes that's part of none.

must not panic

import ./checked_reader { Refused }
import ./record { Record }
import ./format/seal
import ./spec/record_spec
import ./spec/salvage_spec

// A record comes with the position where its write began.
pub type Salvaged = record(Size, Record) | stretch(Stretch)

// Bytes in which no whole write starts. `refusal` is what `CheckedRecords` would say at `start`.
pub data Stretch { start: Size, bytes: [u8], refusal: Refused }

// What has been given so far accounts for the first `covered` bytes. `last_start` is where the last
// of those records' writes began, or 0 if there's none.
//
// It's unique since a `for` would otherwise run on a copy, and leave the caller's at the start.
pub unique type Salvage {
  internal readonly bytes: [u8],
  internal readonly last_start: Size,
  internal readonly covered: Size,
} where last_start <= covered <= bytes.size

pub fn Salvage.new(bytes: [u8]) -> Salvage {
  claim result.bytes == bytes and result.last_start == 0 and result.covered == 0
  claim never allocates

  Salvage { bytes, last_start: 0, covered: 0 }
}

pub Salvage is Iterator {
  inline fn next(edit self) -> Salvaged? {
    claim @bytes == old @bytes
    claim (result is none) == (old @covered == @bytes.size)
    claim if result is some(given) {
      @has_given(given, old @last_start, old @covered)
    } else {
      @last_start == old @last_start and @covered == old @covered
    }

    claim never allocates
    claim terminates

    if @covered == @bytes.size { return none }

    // A whole write just here always comes first, so nothing that an undamaged catalogue's records
    // hold can be taken for a write.
    record = checked_reader.unseal_first(@bytes[@covered..]) catch refusal {
      return @recover(refusal)
    }

    @give(@covered, record)
  }
}

// Returns what comes next when no whole write starts at `covered`.
fn Salvage.recover(edit self, refusal: Refused) -> Salvaged {
  proved require @covered < @bytes.size, not salvage_spec.is_whole(@bytes, @covered)

  claim @bytes == old @bytes and @has_given(result, old @last_start, old @covered)

  // The last record may have been cut, and made whole by the next write's first bytes. So that
  // write may start inside it.
  found = find_write(@bytes, @last_start, @covered)
  if found is some((start, record)) and start < @covered { return @give(start, record) }

  end = if found is some((start, _)) { start } else { @bytes.size }
  stretch = Stretch { start: @covered, bytes: @bytes[@covered..end], refusal }
  @covered = end
  :stretch(stretch)
}

inline fn Salvage.give(edit self, start: Size, take record: Record) -> Salvaged {
  @covered = start + seal.size + record.bytes.size
  @last_start = start
  :record(start, record)
}

// Returns the first whole write that starts at `from` or later, and ends beyond `covered`. A
// damaged write's size can't be trusted, so this tries every mark.
fn find_write(bytes: [u8], from: Size, covered: Size) -> (Size, Record)? {
  require from <= bytes.size

  spec first = salvage_spec.first_reaching(bytes, from, covered)

  claim (result is none) == (first == bytes.size)
  claim if result is some((at, found)) {
    at == first
      and found.bytes == salvage_spec.record_at(bytes, at)
      and at + 8 + found.bytes.size <= bytes.size
  }

  var start = from
  loop {
    invariant from <= start <= first
    decreases bytes.size - start

    // The search for a mark can't pass that write, which begins with one.
    prove first == bytes.size or (bytes[first] == 0xfe and bytes[first + 1] == 0xfd)
    prove first == bytes.size or appears_at(bytes[start..], seal.mark, first - start)
    start += try bytes[start..].find_bytes(seal.mark)
    whole = checked_reader.unseal_first(bytes[start..]) catch _ { none }
    if whole is some(record) and start + seal.size + record.bytes.size > covered {
      return (start, record)
    }

    start += 1
  }
}

// Whether this is what comes after the given state, and the salvage has moved just past it.
internal spec fn Salvage.has_given(self, given: Salvaged, last_start: Int, covered: Int) -> Bool {
  next = salvage_spec.next_write(@bytes, last_start, covered)
  match given {
    :record(start, record) => start == next
      and next <= covered
      and record.bytes == salvage_spec.record_at(@bytes, next)
      and @last_start == next
      and @covered == salvage_spec.end_of(@bytes, next)
    :stretch(stretch) => stretch.start == covered
      and covered < next
      and stretch.bytes == record_spec.between(@bytes, covered, next)
      and @last_start == last_start
      and @covered == next
  }
}
