// What a caller gets from reading one record, whole or damaged.

import herbarium { NotUtf8, NumberAttribute, Record, Specimen, TextAttribute }
import ./plain { Model }
import ./steps { Pair, Step }

fn expect_reads_back(pair: Pair) {
  bytes = pair.specimen.encode()
  record = Record.read(bytes)
  for attribute in TextAttribute.all {
    expect record.text(attribute) == pair.model.texts.get(attribute)
    expect record.has_text(attribute) == pair.model.texts.has(attribute)
  }

  for attribute in NumberAttribute.all {
    expect record.number(attribute) == pair.model.numbers.get(attribute)
    expect record.has_number(attribute) == pair.model.numbers.has(attribute)
  }

  expect_lists_what_it_has(record)
}

// The reader has to accept just what the plain version does, and find the same values in it.
fn expect_read_as_plain(bytes: [u8]) {
  stored = plain.split(bytes) else {
    expect Record.read(bytes) fails _
    return
  }

  record = Record.read(bytes)
  for i, attribute in TextAttribute.all {
    if stored[i] is some(value) {
      if value.utf8() is some(text) {
        expect record.text(attribute) == text
      } else {
        expect record.text(attribute) fails NotUtf8 { .. }
      }
    } else {
      expect record.text(attribute) is none
    }
  }

  for i, attribute in NumberAttribute.all {
    expect record.number(attribute) == stored[120 + i].map(value => plain.number_from(value))
  }

  expect_lists_what_it_has(record)
}

// Listing has to give the same answers and failures as asking for each attribute in turn.
fn expect_lists_what_it_has(record: Record) {
  var texts = record.texts(), numbers = record.numbers()
  for attribute in TextAttribute.all {
    asked = record.text(attribute) catch _ {
      expect texts.next() fails NotUtf8 { attribute: failed } and failed == attribute
      continue
    }

    if asked is some(text) { expect texts.next() == (attribute, text) }
  }

  for attribute in NumberAttribute.all {
    if record.number(attribute) is some(number) { expect numbers.next() == (attribute, number) }
  }

  expect texts.next() is none and numbers.next() is none
}

// Its table is at bytes 26 to 29, and holds 6, 6, 8 and 9.
fn sample() -> List<u8> {
  var specimen = Specimen.new()
  specimen.set_text(:collector, "Linné")
  specimen.set_text(:remarks, "")
  specimen.set_number(:elevation_m, -300)
  specimen.set_number(:dry_mass_mg, 0)
  specimen.encode()
}

fn sample_with(at: Int, byte: u8) -> List<u8> {
  var bytes = sample()
  bytes[at] = byte
  bytes
}

test "a missing attribute differs from an empty or zero one" {
  bytes = sample()
  record = Record.read(bytes)
  expect record.text(:collector) == "Linné" and record.number(:elevation_m) == -300
  expect record.text(:remarks) == "" and record.number(:dry_mass_mg) == 0
  expect record.text(:leaf_shape) is none and record.number(:petal_count) is none
}

test "whatever is written reads back the same" (changes: List<Step>) {
  expect_reads_back(steps.after(changes))
}

test "numbers read back on both sides of each size's limits" {
  power = i128(1) << each(0..=63)
  number = Int.of(each(power - 1, power, -power, -power - 1)) else return
  expect_reads_back(steps.after([:set_text(:genus, "é"), :set_number(:ploidy, number)]))
}

test "all 200 attributes read back, with narrow and wide offsets" {
  repeats = each(0, 1, 300)
  var pair = steps.after([])
  for i, attribute in reverse NumberAttribute.all { pair.apply(:set_number(attribute, i - 40)) }
  for attribute in TextAttribute.all {
    pair.apply(:set_text(attribute, attribute.name.repeat(repeats)))
  }

  expect_reads_back(pair)
}

test "offsets that are wider than they need to be are accepted" {
  width = each(1..=7)
  narrow = sample()
  table = narrow[26..30].flat_map(end => [end] + List.filled(width - 1, u8(0)))
  wide = narrow[..25] + [u8(width)] + table + narrow[30..]
  expect Record.read(wide) succeeds
  expect_read_as_plain(wide)
}

test "a record that's cut short anywhere, or extended, is refused" (
  changes: List<Step>,
  extra: u8,
) {
  bytes = steps.after(changes).specimen.encode()
  for size in 0..bytes.size { expect Record.read(bytes[..size]) fails :truncated }
  expect Record.read(bytes + [extra]) fails :trailing_bytes
}

test "a record with wide offsets can't be cut to pass for one with narrow ones" {
  bytes = steps.after([:set_text(:remarks, "x".repeat(0x140))]).specimen.encode()
  for size in 0..bytes.size { expect Record.read(bytes[..size]) fails :truncated }
}

test "a refusal says what doesn't fit" {
  expect Record.read(sample_with(25, each(0, 8, 255))) fails :bad_width
  expect Record.read(sample_with(27, 5)) fails :bad_offset   // A text ends before it starts.
  expect Record.read(sample_with(28, 6)) fails :bad_offset   // A number has no bytes.
  expect Record.read(sample_with(29, 17)) fails :bad_offset  // A number has nine.
  expect Record.read(sample_with(29, 10)) fails :truncated
  expect Record.read(List.filled(25, u8(0xff)) + [7]) fails :truncated
}

test "the largest possible offset is refused" {
  bitmap = [u8(1)] + List.filled(24, u8(0))
  expect Record.read(bitmap + [7] + List.filled(7, u8(0xff))) fails :truncated
}

test "a text that isn't UTF-8 is refused, and the other attributes can still be read" {
  bytes = sample_with(30, 0xff)
  record = Record.read(bytes)
  expect record.text(:collector) fails NotUtf8 { attribute: :collector }
  expect record.text(:remarks) == "" and record.number(:elevation_m) == -300
}

test "with any one bit flipped, a record is read as the plain version reads it" {
  bytes = sample()
  for at, byte in bytes {
    for bit in 0..8 { expect_read_as_plain(sample_with(at, byte ^ (u8(1) << bit))) }
  }
}

test "a damaged record is read as the plain version reads it" (
  changes: List<Step>,
  damage: List<(u8, u8)>,
) {
  var bytes = steps.after(changes).specimen.encode()
  for (at, byte) in damage {
    bytes[Int(at) % bytes.size] = byte
    expect_read_as_plain(bytes)
  }
}

test "any bytes are read as the plain version reads them" (bytes: List<u8>) {
  expect_read_as_plain(bytes)
}

test "the bytes that follow a record make no difference to it" (
  changes: List<Step>,
  after: [u8; 32],
) {
  bytes = steps.after(changes).specimen.encode()
  longer = bytes + after[..]
  expect Record.read_first(longer).bytes == bytes
}

test "a record lists the attributes that it has, in the format's order" {
  bytes = sample()
  record = Record.read(bytes)
  expect record.texts().list() == [(:collector, "Linné"), (:remarks, "")]
  expect record.numbers().list() == [(:elevation_m, -300), (:dry_mass_mg, 0)]
}

test "a character that's split between two texts spoils both, but not an empty one between" {
  var bytes = steps.after([
    :set_text(:family, "é"),
    :set_text(:genus, ""),
    :set_text(:species, ""),
    :set_text(:country, "Perú"),
  ]).specimen.encode()

  bytes[26..28].fill(1)
  var texts = Record.read(bytes).texts()
  expect texts.next() fails NotUtf8 { attribute: :family }
  expect texts.next() == (:genus, "")
  expect texts.next() fails NotUtf8 { attribute: :species }
  expect texts.next() == (:country, "Perú")
  expect_read_as_plain(bytes)
}
