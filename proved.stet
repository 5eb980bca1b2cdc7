// Laws that involve more than one call. The package's users can't import this file.
import ./catalogue { Records }
import ./meaning
import ./record { Damaged, Record }

// However little is cut from the end of a record, what's left is refused. Even `read_first`, which
// doesn't know how long the record should be, can't find a shorter one in it.
pub fn refuses_when_cut_short(bytes: [u8], size: Size) -> Bool {
  require size < bytes.size

  claim result

  _ = Record.read(bytes) catch _ { return true }
  proof meaning.cutting_keeps_the_table(bytes, size)
  _ = Record.read(bytes[..size]) catch _ {
    _ = Record.read_first(bytes[..size]) catch _ { return true }
    return false
  }

  false
}

// A loop over a catalogue always ends, and unless it fails, its records account for every byte. So
// nothing is ever passed over in silence, be it a damaged record or a few bytes at the end.
pub fn passes_over_nothing(catalogue: [u8]) -> Bool fails Damaged {
  claim if succeeds { result }
  claim terminates

  var records = Records(catalogue), seen = List<u8>()
  loop {
    invariant records.catalogue() == catalogue and seen == catalogue[..records.position]
    decreases catalogue.size - records.position

    record = records.next() else return seen == catalogue
    seen.extend(record.bytes)
  }
}
