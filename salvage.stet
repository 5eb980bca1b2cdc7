// Goes through a checked catalogue past any damage. It gives each whole record, and each stretch of
// bytes that's part of none.

must not panic

import ./checked { Refused }
import ./record { Record }
import ./seal

// A record comes with the position where its write began.
pub type Salvaged = record(Size, Record) | stretch(Stretch)

// Bytes in which no whole write starts. `refusal` is what `CheckedRecords` would say at `start`.
pub data Stretch { start: Size, bytes: [u8], refusal: Refused }

// What has been given so far accounts for the first `covered` bytes.
//
// It's unique since a `for` would otherwise run on a copy, and leave the caller's at the start.
pub unique type Salvage { bytes: [u8], covered: Size } where covered <= bytes.size

pub fn Salvage.new(bytes: [u8]) -> Salvage { Salvage { bytes, covered: 0 } }

pub Salvage is Iterator {
  inline fn next(edit self) -> Salvaged? {
    if @covered == @bytes.size { return none }
    start = @covered
    record = checked.unseal_first(@bytes[start..]) catch refusal { return @recover(refusal) }
    @covered += seal.size + record.bytes.size
    :record(start, record)
  }
}

// Returns what comes next when no whole write starts at `covered`.
fn Salvage.recover(edit self, refusal: Refused) -> Salvaged {
  start = @covered
  @covered = find_write(@bytes, start)
  :stretch(Stretch { start, bytes: @bytes[start..@covered], refusal })
}

// Returns where the first whole write at or after `from` starts, or the end if there's none. A
// damaged write's size can't be trusted, so this tries every mark.
fn find_write(bytes: [u8], from: Size) -> Size {
  require from <= bytes.size

  var start = from
  while bytes[start..].find_bytes(seal.mark) is some(gap) {
    start += gap
    record = checked.unseal_first(bytes[start..]) catch _ { none }
    if record is not none { return start }
    start += 1
  }

  bytes.size
}
