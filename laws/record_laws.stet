// Laws about one record, from the specimen that's encoded to the values that are read back.

import ../herbarium { Damaged, NotUtf8, NumberAttribute, Record, Specimen, TextAttribute }
import ../proofs/record_lemmas
import ../proofs/specimen_lemmas
import ../spec/specimen_spec

// Every call that changes a specimen.
pub type Change =
  | set_text(TextAttribute, Text)
  | set_number(NumberAttribute, Int)
  | remove_text(TextAttribute)
  | remove_number(NumberAttribute)
  | clear

// After any changes, a text reads back as it was last set, even if that was empty. It's missing
// only if it was never set, or has been removed since. No change to another attribute affects it.
pub fn text_reads_back(changes: [Change], attribute: TextAttribute) -> Bool
    fails Damaged | NotUtf8 {
  claim succeeds and result
  claim never panics
  claim terminates

  var specimen = Specimen.new(), expected: Str? = none
  for change in changes {
    invariant specimen.contents[Int(attribute)] == expected.map(text => text.bytes)

    apply(change, edit specimen)
    match change {
      :set_text(changed, text) if changed == attribute => expected = text
      :remove_text(changed) if changed == attribute => expected = none
      :clear => expected = none
      else => {}
    }
  }

  bytes = specimen.encode()
  proof specimen_lemmas.reads_back(specimen.contents)
  record = Record.read(bytes)
  record.text(attribute) == expected and record.has_text(attribute) == (expected is not none)
}

// The same for a number, even if it's zero.
pub fn number_reads_back(changes: [Change], attribute: NumberAttribute) -> Bool fails Damaged {
  claim succeeds and result
  claim never panics
  claim terminates

  var specimen = Specimen.new(), expected: Int? = none
  for change in changes {
    invariant specimen.contents[120 + Int(attribute)]
      == expected.map(n => specimen_spec.number_bytes(n))

    apply(change, edit specimen)
    match change {
      :set_number(changed, number) if changed == attribute => expected = number
      :remove_number(changed) if changed == attribute => expected = none
      :clear => expected = none
      else => {}
    }
  }

  bytes = specimen.encode()
  proof specimen_lemmas.reads_back(specimen.contents)
  proof specimen_lemmas.number_reads_back(expected else 0)
  record = Record.read(bytes)
  record.number(attribute) == expected and record.has_number(attribute) == (expected is not none)
}

// Beyond the bitmap and the width, a record holds just an offset and a value for each attribute
// that's present. So a missing one costs its bit and no more.
pub proof fn missing_attributes_cost_one_bit(specimen: Specimen) {
  spec count = specimen_spec.count_below(specimen.contents, 200)
  spec values_size = specimen_spec.values_below(specimen.contents, 200).size

  claim specimen.encode().size
    == 200 / 8 + 1 + count * specimen_spec.width(values_size) + values_size

  specimen_lemmas.table_size(specimen.contents, specimen_spec.width(values_size), 200)
}

// However little is cut from the end of a record, what's left is refused. Even `read_first`, which
// doesn't know how long the record should be, can't find a shorter one in it. This says
// nothing of a cut record that other bytes follow, which can pass for a whole one.
pub fn refuses_when_cut_short(bytes: [u8], size: Size) -> Bool {
  require size < bytes.size

  claim result

  _ = Record.read(bytes) catch _ { return true }
  proof record_lemmas.cutting_keeps_the_table(bytes, size)
  _ = Record.read(bytes[..size]) catch _ {
    _ = Record.read_first(bytes[..size]) catch _ { return true }
    return false
  }

  false
}

fn apply(change: Change, edit specimen: Specimen) {
  match change {
    :set_text(attribute, text) => specimen.set_text(attribute, text)
    :set_number(attribute, number) => specimen.set_number(attribute, number)
    :remove_text(attribute) => specimen.remove_text(attribute)
    :remove_number(attribute) => specimen.remove_number(attribute)
    :clear => specimen.clear()
  }
}
