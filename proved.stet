// Laws that involve more than one call. The package's users can't import this file.
import ./meaning
import ./record { Record }

// However little is cut from the end of a record, what's left is refused. Even `read_first`, which
// doesn't know how long the record should be, can't find a shorter one in it.
pub fn refuses_when_cut_short(bytes: [u8], size: Size) -> Bool {
  require size < bytes.size

  claim result

  _ = Record.read(bytes) catch _ { return true }
  proof meaning.cutting_keeps_the_table(bytes, size)
  _ = Record.read(bytes[..size]) catch _ {
    _ = Record.read_first(bytes[..size]) catch _ { return true }
    return false
  }

  false
}
