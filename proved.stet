// Laws that involve more than one call. The package's users can't import this file.
import crc
import ./attributes { NumberAttribute, TextAttribute }
import ./checked_reader { CheckedRecords, Refused }
import ./herbarium { NotCorrected, correct, repair }
import ./record { Damaged, NotUtf8, Record }
import ./salvage { Salvage }
import ./specimen { Specimen }
import ./unchecked_reader { Records }
import ./proofs/correction_lemmas
import ./proofs/record_lemmas
import ./proofs/seal_lemmas
import ./proofs/specimen_lemmas
import ./spec/correction_spec
import ./spec/record_spec
import ./spec/salvage_spec
import ./spec/seal_spec
import ./spec/specimen_spec

// Every call that changes a specimen.
pub type Change =
  | set_text(TextAttribute, Text)
  | set_number(NumberAttribute, Int)
  | remove_text(TextAttribute)
  | remove_number(NumberAttribute)
  | clear

fn apply(change: Change, edit specimen: Specimen) {
  match change {
    :set_text(attribute, text) => specimen.set_text(attribute, text)
    :set_number(attribute, number) => specimen.set_number(attribute, number)
    :remove_text(attribute) => specimen.remove_text(attribute)
    :remove_number(attribute) => specimen.remove_number(attribute)
    :clear => specimen.clear()
  }
}

// After any changes, a text reads back as it was last set, even if that was empty. It's missing
// only if it was never set, or has been removed since. No change to another attribute affects it.
pub fn text_reads_back(changes: [Change], attribute: TextAttribute) -> Bool
    fails Damaged | NotUtf8 {
  claim succeeds and result
  claim never panics
  claim terminates

  var specimen = Specimen.new(), expected: Str? = none
  for change in changes {
    invariant specimen.contents[Int(attribute)] == expected.map(text => text.bytes)

    apply(change, edit specimen)
    match change {
      :set_text(changed, text) if changed == attribute => expected = text
      :remove_text(changed) if changed == attribute => expected = none
      :clear => expected = none
      else => {}
    }
  }

  bytes = specimen.encode()
  proof specimen_lemmas.reads_back(specimen.contents)
  record = Record.read(bytes)
  record.text(attribute) == expected and record.has_text(attribute) == (expected is not none)
}

// The same for a number, even if it's zero.
pub fn number_reads_back(changes: [Change], attribute: NumberAttribute) -> Bool fails Damaged {
  claim succeeds and result
  claim never panics
  claim terminates

  var specimen = Specimen.new(), expected: Int? = none
  for change in changes {
    invariant specimen.contents[120 + Int(attribute)]
      == expected.map(n => specimen_spec.number_bytes(n))

    apply(change, edit specimen)
    match change {
      :set_number(changed, number) if changed == attribute => expected = number
      :remove_number(changed) if changed == attribute => expected = none
      :clear => expected = none
      else => {}
    }
  }

  bytes = specimen.encode()
  proof specimen_lemmas.reads_back(specimen.contents)
  proof specimen_lemmas.number_reads_back(expected else 0)
  record = Record.read(bytes)
  record.number(attribute) == expected and record.has_number(attribute) == (expected is not none)
}

// Beyond the bitmap and the width, a record holds just an offset and a value for each attribute
// that's present. So a missing one costs its bit and no more.
pub proof fn missing_attributes_cost_one_bit(specimen: Specimen) {
  spec count = specimen_spec.count_below(specimen.contents, 200)
  spec values_size = specimen_spec.values_below(specimen.contents, 200).size

  claim specimen.encode().size
    == 200 / 8 + 1 + count * specimen_spec.width(values_size) + values_size

  specimen_lemmas.table_size(specimen.contents, specimen_spec.width(values_size), 200)
}

// A catalogue gives back the record of each specimen that was written to it, in turn, and then
// ends.
pub fn catalogue_reads_back(specimens: [Specimen]) -> Bool fails Damaged {
  claim succeeds and result
  claim never panics
  claim terminates

  var bytes = List<u8>()
  for at, specimen in specimens {
    invariant bytes + records_from(specimens, at) == records_from(specimens, 0)

    specimen.write(edit bytes)
  }

  var records = Records(bytes)
  for at, specimen in specimens {
    invariant bytes[records.position..] == records_from(specimens, at)

    encoded = specimen.encode()
    proof specimen_lemmas.reads_back(specimen.contents)
    proof record_lemmas.later_bytes_are_ignored(encoded, records_from(specimens, at + 1))
    record = records.next() else return false
    if record.bytes != encoded { return false }
  }

  records.next() is none
}

spec fn records_from(specimens: [Specimen], at: Int) -> [u8] {
  decreases specimens.size - at

  specimen = specimens.get(at) else return []
  specimen_spec.record(specimen.contents) + records_from(specimens, at + 1)
}

// However little is cut from the end of a record, what's left is refused. Even `read_first`, which
// doesn't know how long the record should be, can't find a shorter one in it. This says
// nothing of a cut record that other bytes follow, which can pass for a whole one.
pub fn refuses_when_cut_short(bytes: [u8], size: Size) -> Bool {
  require size < bytes.size

  claim result

  _ = Record.read(bytes) catch _ { return true }
  proof record_lemmas.cutting_keeps_the_table(bytes, size)
  _ = Record.read(bytes[..size]) catch _ {
    _ = Record.read_first(bytes[..size]) catch _ { return true }
    return false
  }

  false
}

// A loop over a catalogue always ends, and unless it fails, its records account for every byte. So
// no bytes are ever skipped in silence, though a damaged record can take in those of the next.
pub fn passes_over_nothing(catalogue: [u8]) -> Bool fails Damaged {
  claim if succeeds { result }
  claim terminates

  var records = Records(catalogue), seen = List<u8>()
  loop {
    decreases catalogue.size - records.position

    record = records.next() else return seen == catalogue
    seen.extend(record.bytes)
  }
}

// Both of the things that can be appended to a checked catalogue.
pub type Entry = specimen(Specimen) | stored(Record)

fn Entry.write_checked(self, edit output: List<u8>) {
  claim output == old output + seal_spec.sealed(@bytes())

  match self {
    :specimen(specimen) => specimen.write_checked(edit output)
    :stored(record) => record.write_checked(edit output)
  }
}

fn Entry.encode(self) -> List<u8> {
  claim result == @bytes() and record_spec.is_record(result)

  match self {
    :specimen(specimen) => {
      proof specimen_lemmas.reads_back(specimen.contents)
      specimen.encode()
    }
    :stored(record) => copy record.bytes
  }
}

spec fn Entry.bytes(self) -> [u8] {
  match self {
    :specimen(specimen) => specimen_spec.record(specimen.contents)
    :stored(record) => record.bytes
  }
}

// A checked catalogue gives back each record that was written whole, in turn, whatever comes later.
// It's then at the end of those writes, and ends if nothing is left.
pub fn checked_catalogue_reads_back(entries: [Entry], later: [u8]) -> Bool fails Refused {
  claim succeeds and result
  claim never panics
  claim terminates

  var bytes = List<u8>()
  for entry in entries { entry.write_checked(edit bytes) }

  bytes.extend(later)
  var records = CheckedRecords(bytes)
  for at, entry in entries {
    invariant bytes[records.position..] == sealed_from(entries, at, later)

    encoded = entry.encode()
    proof seal_lemmas.is_found(encoded, sealed_from(entries, at + 1, later))
    record = records.next() else return false
    if record.bytes != encoded { return false }
  }

  bytes[records.position..] == later and (later.size > 0 or records.next() is none)
}

spec fn sealed_from(entries: [Entry], at: Int, later: [u8]) -> [u8] {
  decreases entries.size - at

  entry = entries.get(at) else return later
  seal_spec.sealed(entry.bytes()) + sealed_from(entries, at + 1, later)
}

// Below this size, a write that has one byte changed is always refused, whatever follows it. That
// includes one which lost its last byte, and has the next write's first in its place.
pub fn checked_refuses_a_changed_byte(record: Record, at: Size, byte: u8, later: [u8]) -> Bool {
  require record.bytes.size < 65_535, at < 8 + record.bytes.size

  claim result

  var bytes = List<u8>()
  record.write_checked(edit bytes)
  if bytes[at] == byte { return true }
  bytes[at] = byte
  bytes.extend(later)
  proof seal_lemmas.shows_changed_byte(record.bytes, at, byte, later)
  is_refused_at_start(bytes)
}

// A write that's cut anywhere is always refused if nothing follows it.
pub fn checked_refuses_a_cut_end(record: Record, kept: Size) -> Bool {
  require 0 < kept < 8 + record.bytes.size

  claim result

  var bytes = List<u8>()
  record.write_checked(edit bytes)
  proof record_lemmas.cutting_keeps_the_table(record.bytes, max(kept - 8, 0))
  is_refused_at_start(bytes[..kept])
}

// Whatever follows a write that was cut after its seal, another record can only be given in its
// place if the two have the same CRC-32.
pub fn checked_cut_passes_only_by_chance(record: Record, kept: Size, later: [u8]) -> Bool {
  require 8 <= kept <= 8 + record.bytes.size

  claim result

  var bytes = List<u8>()
  record.write_checked(edit bytes)
  bytes.truncate(kept)
  bytes.extend(later)
  var records = CheckedRecords(bytes)
  next = records.next() catch _ { return true }
  given = next else return false
  proof seal_lemmas.equal_seals(given.bytes, record.bytes)
  crc.crc32(0, given.bytes) == crc.crc32(0, record.bytes)
}

fn is_refused_at_start(catalogue: [u8]) -> Bool {
  var records = CheckedRecords(catalogue)
  _ = records.next() catch _ { return records.position == 0 }
  false
}

// Whatever is on either side of a whole write, salvage gives it. The only exceptions are a write
// that lies wholly inside a given record's, and one that has a place inside it where one given
// record ends and the next begins.
pub fn salvage_loses_no_write(before: [u8], record: Record, later: [u8]) -> Bool {
  claim result
  claim never panics
  claim terminates

  var bytes = copy before
  record.write_checked(edit bytes)
  its_end = bytes.size
  bytes.extend(later)
  proof seal_lemmas.is_found(record.bytes, later)
  prove bytes[before.size..] == seal_spec.sealed(record.bytes) + later

  var salvage = Salvage(bytes), last_end = 0
  loop {
    invariant salvage.bytes == bytes
    invariant salvage.last_start <= before.size and salvage.covered < its_end
    invariant salvage.covered <= before.size or salvage.covered == last_end
    decreases bytes.size - salvage.covered

    salvaged = salvage.next() else return false
    :record(start, given) = salvaged else continue
    end = start + 8 + given.bytes.size
    if start == before.size { return given.bytes == record.bytes }
    if start < before.size and its_end <= end { return true }
    if before.size < start < its_end and start == last_end { return true }
    last_end = end
  }
}

// Salvage ends, and its records and stretches account for every byte, in order. Each record is one
// that the checked reader accepts at its start, and lies wholly inside no other. A stretch is never
// empty, shares no byte with a record, and doesn't touch another.
pub fn salvage_passes_over_nothing(catalogue: [u8]) -> Bool fails Refused {
  claim succeeds and result
  claim never panics
  claim terminates

  var salvage = Salvage(catalogue), seen = 0, earliest = 0, follows_stretch = false
  loop {
    invariant salvage.bytes == catalogue and seen == salvage.covered
    invariant if follows_stretch {
      earliest == seen and (seen == catalogue.size or salvage_spec.is_whole(catalogue, seen))
    } else {
      (earliest == 0 and seen == 0)
        or (earliest == salvage.last_start + 1
          and seen == salvage_spec.end_of(catalogue, salvage.last_start))
    }

    decreases catalogue.size - seen

    salvaged = salvage.next() else return seen == catalogue.size
    match salvaged {
      :record(start, record) => {
        end = start + 8 + record.bytes.size
        if not (earliest <= start <= seen < end) { return false }
        var reader = CheckedRecords(catalogue[start..])
        accepted = reader.next() else return false
        if accepted.bytes != record.bytes { return false }
        (seen, earliest, follows_stretch) = (end, start + 1, false)
      }
      :stretch(stretch) => {
        end = seen + stretch.bytes.size
        if follows_stretch or stretch.start != seen or end == seen { return false }
        if stretch.bytes != catalogue[seen..end] { return false }
        (seen, earliest, follows_stretch) = (end, end, true)
      }
    }
  }
}

// The checked reader goes through a repaired catalogue with no refusal, and gives exactly the
// records that salvage gives.
pub fn repaired_reads_back(catalogue: [u8]) -> Bool fails Refused {
  claim succeeds and result
  claim never panics
  claim terminates

  var repaired = List<u8>()
  _ = repair(catalogue, edit repaired) catch _ { return repaired.is_empty() }
  var salvage = Salvage(catalogue), records = CheckedRecords(repaired)
  loop {
    invariant repaired[records.position..]
      == salvage_spec.writes_left(catalogue, salvage.last_start, salvage.covered)
    decreases catalogue.size - salvage.covered

    salvaged = salvage.next() else return records.next() is none
    :record(start, record) = salvaged else continue
    proof seal_lemmas.is_found(
      record.bytes,
      salvage_spec.writes_left(catalogue, start, salvage.covered),
    )
    given = records.next() else return false
    if given.bytes != record.bytes { return false }
  }
}

// A catalogue that the checked reader accepts comes out byte for byte, and is said not to have
// needed repair. Any other is said to have needed it, unless it's refused.
pub fn repair_is_needed_just_after_a_refusal(catalogue: [u8]) -> Bool {
  claim result

  is_sound = is_read_to_its_end(catalogue)
  var repaired = List<u8>()
  report = repair(catalogue, edit repaired) catch _ { return not is_sound }
  if is_sound { not report.was_needed and repaired == catalogue } else { report.was_needed }
}

fn is_read_to_its_end(catalogue: [u8]) -> Bool {
  claim result == salvage_spec.is_sound_from(catalogue, 0)

  var records = CheckedRecords(catalogue)
  loop {
    invariant salvage_spec.is_sound_from(catalogue, 0)
      == salvage_spec.is_sound_from(catalogue, records.position)

    next = records.next() catch _ { return false }
    if next is none { return true }
  }
}

// Whatever the bytes and the position, a refused correction changes nothing. After any other,
// salvage gives the records that it gave before, in the same order, but for exactly one. That's the
// one whose write began at the position, and it's now the specimen's.
pub fn correction_changes_one_sheet(
  catalogue: [u8],
  position: Int,
  expected: [u8],
  specimen: Specimen,
) -> Bool {
  claim result
  claim never panics
  claim terminates

  var bytes = copy catalogue
  _ = correct(edit bytes, position, expected, specimen) catch _ { return bytes == catalogue }
  (starts, before) = salvaged_sheets(catalogue)
  (_, after) = salvaged_sheets(bytes)
  index = starts.find(position) else return false
  proof correction_lemmas.starts_rise(catalogue, 0, 0)
  var wanted = copy before
  wanted[index] = specimen.encode()
  after == wanted
}

// Whatever the bytes and the position, a correction costs no sheet but one that the caller
// expected to replace. Salvage gives any other as before, at the same place in the order.
pub fn correction_spares_the_unexpected(
  catalogue: [u8],
  position: Int,
  expected: [u8],
  specimen: Specimen,
  index: Size,
) -> Bool {
  claim result
  claim never panics
  claim terminates

  var bytes = copy catalogue
  _ = correct(edit bytes, position, expected, specimen) catch _ { return bytes == catalogue }
  (_, before) = salvaged_sheets(catalogue)
  (_, after) = salvaged_sheets(bytes)
  sheet = before.get(index) else return true
  sheet == expected or after.get(index) == sheet
}

// Returns the records that salvage gives, and where their writes began.
fn salvaged_sheets(catalogue: [u8]) -> (List<Int>, List<List<u8>>) {
  spec sheets = correction_spec.sheets(catalogue)

  claim result.0 == sheets.map(sheet => sheet.start)
  claim result.1 == sheets.map(sheet => sheet.record)

  var salvage = Salvage(catalogue), starts = List<Int>(), records = List<List<u8>>()
  spec var seen: [correction_spec.Sheet] = []
  loop {
    invariant seen + correction_spec.sheets_left(catalogue, salvage.last_start, salvage.covered)
      == sheets
    invariant starts == seen.map(sheet => sheet.start)
    invariant records == seen.map(sheet => sheet.record)
    decreases catalogue.size - salvage.covered

    salvaged = salvage.next() else return (starts, records)
    :record(start, record) = salvaged else continue
    starts.push(start)
    records.push(copy record.bytes)
    spec seen = seen + [correction_spec.Sheet { start, record: record.bytes }]
  }
}

// In an undamaged catalogue, any sheet that's expected can be corrected to any specimen. The bytes
// are then those of writing that specimen from the start, and the call says where its write ends.
pub fn correction_is_as_if_written(
  earlier: [Entry],
  wrong: Entry,
  later: [Entry],
  specimen: Specimen,
) -> Bool fails NotCorrected {
  claim succeeds and result
  claim never panics
  claim terminates

  head = catalogue_of(earlier)
  tail = catalogue_of(later)
  var bytes = copy head, expected = copy head
  wrong.write_checked(edit bytes)
  bytes.extend(tail)
  specimen.write_checked(edit expected)
  expected_end = expected.size
  expected.extend(tail)

  spec rest = seal_spec.sealed(wrong.bytes()) + tail
  proof writes_are_sound(earlier, 0, [], rest)
  proof writes_are_sound(later, 0, head + seal_spec.sealed(wrong.bytes()), [])
  proof entry_is_record(wrong)
  proof seal_lemmas.is_found(wrong.bytes(), tail)
  prove bytes[head.size..] == rest
  proof specimen_lemmas.reads_back(specimen.contents)
  proof correction_lemmas.clear_is_possible(
    bytes,
    head.size,
    specimen_spec.record(specimen.contents),
  )
  correct(edit bytes, head.size, wrong.encode(), specimen) == expected_end and bytes == expected
}

fn catalogue_of(entries: [Entry]) -> List<u8> {
  claim result == sealed_from(entries, 0, [])

  var bytes = List<u8>()
  for entry in entries { entry.write_checked(edit bytes) }

  bytes
}

// The checked reader gets through whole writes, whatever is on either side of them.
proof fn writes_are_sound(entries: [Entry], at: Int, before: [u8], after: [u8]) {
  require 0 <= at <= entries.size

  decreases entries.size - at

  spec writes = sealed_from(entries, at, [])

  claim correction_spec.is_sound_between(
    before + writes + after,
    before.size,
    before.size + writes.size,
  )

  if at == entries.size { return }
  spec record = entries[at].bytes()
  spec rest = sealed_from(entries, at + 1, []) + after
  entry_is_record(entries[at])
  seal_lemmas.is_found(record, rest)
  writes_are_sound(entries, at + 1, before + seal_spec.sealed(record), after)
}

proof fn entry_is_record(entry: Entry) {
  claim record_spec.is_record(entry.bytes())

  if entry is :specimen(specimen) { specimen_lemmas.reads_back(specimen.contents) }
}
