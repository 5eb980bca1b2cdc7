// What a caller gets back from an unchecked catalogue, whole or damaged.

import herbarium { Record, Records, Specimen }
import ./steps { Step }

// Three records of 28 bytes each, with sheet counts of 1, 2 and 3.
fn three_records() -> List<u8> {
  var bytes = List<u8>(), specimen = Specimen.new()
  for count in 1..=3 {
    specimen.set_number(:sheet_count, count)
    specimen.write(edit bytes)
  }

  bytes
}

test "records come back in the order they were written" (histories: List<List<Step>>) {
  written = histories.map(changes => steps.after(changes).specimen.encode())
  bytes = written.flatten()
  expect Records(bytes).map(record => copy record.bytes) == written
}

test "a saved position leads straight back to its record" {
  bytes = three_records()
  var records = Records(bytes)
  _ = records.next()
  expect Record.read_first(bytes[records.position..]).number(:sheet_count) == 2
}

test "a record that's cut short is refused, after the whole ones before it" {
  bytes = three_records()[..each(57..84)]
  var records = Records(bytes)
  expect (try records.next()).number(:sheet_count) == 1
  expect (try records.next()).number(:sheet_count) == 2
  expect records.next() fails :truncated
  expect records.next() fails :truncated
  expect records.position == 56
}

test "a loop stops with the failure of a damaged record" {
  var bytes = three_records()
  bytes[28 + 25] = 0
  expect Records(bytes).count() fails :bad_width
}

test "a large catalogue that's cut short in its last record is refused too" {
  var specimen = Specimen.new()
  specimen.set_text(:remarks, "x".repeat(200_000))
  large = specimen.encode()
  bytes = large + three_records()
  for kept in 1..28 {
    var records = Records(bytes[..large.size + kept])
    expect (try records.next()).bytes == large
    expect records.next() fails :truncated
  }
}
