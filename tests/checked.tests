// What a caller gets back from a checked catalogue, whole or damaged.

import herbarium { CheckedRecords, NotUtf8, Records, Refused, Specimen, TextAttribute }
import ./samples {
  Write, below_sea, cakile, catalogue_of, cut, from_abisko, linnaea, poa, poa_with_bad_text,
  unchecked_catalogue_of, write_of_stored, zeros,
}

// The bytes of each record that was given, and the reader's position when it stopped.
data Reading { given: List<List<u8>>, stop: Stop }
type Stop = ended(Int) | refused(Int)

fn read_all(catalogue: [u8]) -> Reading {
  var records = CheckedRecords(catalogue), given = List<List<u8>>()
  loop {
    next = records.next() catch refusal {
      position = records.position
      expect records.next() fails again and again == refusal
      expect records.position == position
      return Reading { given, stop: :refused(position) }
    }

    record = next else return Reading { given, stop: :ended(records.position) }
    given.push(copy record.bytes)
  }
}

// These specimens, and then a refusal where the next write began.
fn refused_after(specimens: [Specimen]) -> Reading {
  Reading {
    given: specimens.map(specimen => specimen.encode()),
    stop: :refused(catalogue_of(specimens).size),
  }
}

test "a whole catalogue gives each record in turn, and then ends" {
  specimens = [cakile(), linnaea(), Specimen.new(), poa()]
  bytes = catalogue_of(specimens)
  expect bytes.size == 201
  expect read_all(bytes) == Reading { given: specimens.map(one => one.encode()), stop: :ended(201) }

  records = CheckedRecords(bytes).list()
  expect records[0].text(:collector) == "" and records[0].number(:elevation_m) == 0
  expect records[3].text(:collector) is none and records[3].number(:elevation_m) is none
}

test "two catalogues end to end are one, and no bytes are an empty one" {
  expect catalogue_of([cakile(), linnaea()]) + catalogue_of([Specimen.new(), poa()])
    == catalogue_of([cakile(), linnaea(), Specimen.new(), poa()])
  expect read_all([]) == Reading { given: [], stop: :ended(0) }
}

test "a record that's cut anywhere is refused, though another is written after it" {
  whole = catalogue_of([cakile(), linnaea()])
  for lost in 1..catalogue_of([linnaea()]).size {
    bytes = cut(whole, lost) + catalogue_of([poa()])
    expect read_all(bytes) == refused_after([cakile()])
  }
}

test "a cut record doesn't swallow a later one that just fills the gap" {
  whole = catalogue_of([cakile(), from_abisko()])
  later = catalogue_of([poa()])
  expect read_all(cut(whole, later.size) + later) == refused_after([cakile()])
}

test "a cut record is given if the next write makes it whole, and that one is refused" {
  whole = catalogue_of([cakile(), below_sea()])
  bytes = cut(whole, 1) + catalogue_of([poa()])
  expect read_all(bytes) == refused_after([cakile(), below_sea()])
}

test "zeros neither finish a cut record nor count as one" {
  whole = catalogue_of([cakile(), linnaea()])
  expect read_all(cut(whole, 20) + zeros(4096)) == refused_after([cakile()])
  expect read_all(whole + zeros(4096)) == refused_after([cakile(), linnaea()])
}

test "zeros at the end are altered if they're too few for a seal, and otherwise unmarked" {
  (count, why) = each((7, Refused.altered), (8, Refused.unmarked))
  bytes = catalogue_of([poa()]) + zeros(count)
  expect read_all(bytes) == Reading { given: [poa().encode()], stop: :refused(44) }
  expect CheckedRecords(bytes).count() fails refusal and refusal == why
}

test "a write with any one bit flipped is refused" {
  var bytes = catalogue_of([cakile(), linnaea(), poa()])
  at = each(catalogue_of([cakile()]).size..catalogue_of([cakile(), linnaea()]).size)
  bytes[at] ^= u8(1) << each(0..8)
  expect read_all(bytes) == refused_after([cakile()])
}

test "records are checked on both sides of the largest size that a seal holds" {
  size = each(65_534, 65_535, 65_536, 200_000)
  var large = Specimen.new()
  large.set_text(:remarks, "x".repeat(size - 28))
  whole = catalogue_of([large])
  later = catalogue_of([poa()])
  expect read_all(whole + later).given == [large.encode(), poa().encode()]
  expect read_all(cut(whole, 1) + later) == refused_after([])
}

test "an unchecked catalogue is refused at its start, and its own reader still takes it" {
  bytes = unchecked_catalogue_of([cakile(), linnaea(), poa()])
  expect bytes.size == 143 and Records(bytes).count() == 3
  expect read_all(bytes) == refused_after([])
  expect CheckedRecords(bytes).count() fails :unmarked
}

test "an unchecked record is refused even if its bitmap begins like a seal" {
  var specimen = Specimen.new()
  for bit in 1..16 {
    if bit != 9 {
      specimen.set_text(TextAttribute.all[bit], if bit == 1 { "x" } else { "" })
    }
  }

  bytes = specimen.encode()
  expect bytes[..2] == catalogue_of([specimen])[..2]
  expect read_all(bytes) == refused_after([])
}

test "a write that's cut at the catalogue's end is refused as altered" {
  whole = catalogue_of([linnaea()])
  for size in 1..whole.size { expect CheckedRecords(whole[..size]).count() fails :altered }
}

test "a refusal says what's wrong in plain words" {
  expect "{Refused.altered}" == "the record isn't as it was written: it was cut short or changed"
  expect "{Refused.unmarked}"
    == "no checked record starts here: the bytes are damaged, or were written unchecked"
}

test "one loop moves an unchecked catalogue across" {
  specimens = [cakile(), linnaea(), poa()]
  unchecked = unchecked_catalogue_of(specimens)
  var checked = List<u8>()
  for record in Records(unchecked) { record.write_checked(edit checked) }
  expect checked == catalogue_of(specimens)
}

test "a stored record is given as it was written, even with a text that isn't UTF-8" {
  stored = poa_with_bad_text()
  bytes = write_of_stored(stored)
  expect read_all(bytes) == Reading { given: [stored], stop: :ended(44) }

  record = try CheckedRecords(bytes).first()
  expect record.has_text(:scientific_name)
  expect record.text(:scientific_name) fails NotUtf8 { attribute: :scientific_name }
}

// A reader that's told what was written needs to know nothing of the format. It gives a specimen
// for as long as the next bytes are all of that specimen's write.
fn read_knowing(written: [Specimen], catalogue: [u8]) -> Reading {
  var given = List<List<u8>>(), position = 0
  while position < catalogue.size {
    found = written.first_where(one => catalogue[position..].starts_with(catalogue_of([one])))
    specimen = found else return Reading { given, stop: :refused(position) }
    given.push(specimen.encode())
    position += catalogue_of([specimen]).size
  }

  Reading { given, stop: :ended(position) }
}

test "whatever befell the writes, just the whole ones before the damage are given" (
  writes: List<Write>,
) {
  bytes = writes.flat_map(write => write.stored())
  expect read_all(bytes) == read_knowing(writes.map(write => write.specimen()), bytes)
}
