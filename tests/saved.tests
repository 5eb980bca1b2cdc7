import codec
import herbarium { CheckedRecords, NumberAttribute, Record, Salvage, Specimen, TextAttribute }

// A record as the first version saved it. The proofs would still pass if the code and its claims
// changed the format together, so these bytes must never be changed to suit them.
fn saved_record() -> List<u8> {
  parts = [
    "010001000000000001000000000080010001000000000000c0",  // the bitmap
    "02",                                                  // the width
    "030009000900350136013a013f014701",                    // the table
    "4b3432",
    "4c696e6ec3a9",
    "78".repeat(300),
    "00",
    "0034fbfd",
    "c0c63fa822",
    "0000000000000080",
  ]

  codec.from_hex(parts.join("")) else panic("not hex")
}

fn texts() -> List<(TextAttribute, Text)> {
  [(:catalogue_number, "K42"), (:collector, "Linné"), (:bedrock, ""), (:remarks, "x".repeat(300))]
}

const numbers: List<(NumberAttribute, Int)> = [
  (:sheet_count, 0),
  (:latitude_microdegrees, -33_868_800),
  (:genome_size_base_pairs, 148_851_640_000),
  (:dry_mass_mg, Int.min_value()),
]

test "a record that was saved still means the same" {
  bytes = saved_record()
  record = Record.read(bytes)
  expect record.texts().map(((attribute, text)) => (attribute, "{text}")) == texts()
  expect record.numbers().list() == numbers
}

test "its specimen is still written the same" {
  var specimen = Specimen.new()
  for (attribute, number) in numbers { specimen.set_number(attribute, number) }
  for (attribute, text) in texts() { specimen.set_text(attribute, text) }
  expect specimen.encode() == saved_record()
}

// The CRC in this seal was worked out by zlib.
test "a checked catalogue that was saved is still read and written the same" {
  stored = saved_record()
  saved = (try codec.from_hex("fefd7101838877da")) + stored
  expect CheckedRecords(saved).map(record => copy record.bytes) == [stored]

  var written = List<u8>()
  Record.read(stored).write_checked(edit written)
  expect written == saved
}

test "a checked catalogue that was saved can be salvaged" {
  stored = saved_record()
  saved = (try codec.from_hex("fefd7101838877da")) + stored
  damaged = saved[..100] + saved
  expect Salvage(damaged).list() is [:stretch(_), :record(100, record)] and record.bytes == stored
}
