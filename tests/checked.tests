// What a caller gets back from a catalogue whose writes were cut off or damaged.

import herbarium { Records, Specimen }

fn append(specimen: Specimen, edit catalogue: List<u8>) { specimen.write(edit catalogue) }

fn catalogue_of(specimens: [Specimen]) -> List<u8> {
  var catalogue = List<u8>()
  for specimen in specimens { append(specimen, edit catalogue) }
  catalogue
}

// The bytes of each record that was given, and the reader's position when it stopped.
data Reading { given: List<List<u8>>, stop: Stop }
type Stop = ended(Int) | refused(Int)

fn read_all(catalogue: [u8]) -> Reading {
  var records = Records(catalogue), given = List<List<u8>>()
  loop {
    next = records.next() catch refusal {
      position = records.position
      expect records.next() fails again and again == refusal
      expect records.position == position
      return Reading { given, stop: :refused(position) }
    }

    record = next else return Reading { given, stop: :ended(records.position) }
    given.push(copy record.bytes)
  }
}

// These specimens, and then a refusal where the next write began.
fn refused_after(specimens: [Specimen]) -> Reading {
  Reading {
    given: specimens.map(specimen => specimen.encode()),
    stop: :refused(catalogue_of(specimens).size),
  }
}

fn cakile() -> Specimen {
  var specimen = Specimen.new()
  specimen.set_text(:scientific_name, "Cakile maritima")
  specimen.set_text(:collector, "")
  specimen.set_number(:elevation_m, 0)
  specimen
}

fn linnaea() -> Specimen {
  var specimen = Specimen.new()
  specimen.set_text(:scientific_name, "Linnaea borealis")
  specimen.set_text(:collector, "Carl von Linné")
  specimen.set_number(:elevation_m, 640)
  specimen
}

fn poa() -> Specimen {
  var specimen = Specimen.new()
  specimen.set_text(:scientific_name, "Poa annua")
  specimen
}

fn from_abisko() -> Specimen {
  var specimen = Specimen.new()
  specimen.set_text(:locality, "Birch wood above the lake, 2 km north of Abisko")
  specimen.set_number(:elevation_m, 640)
  specimen
}

test "a record that's cut anywhere is refused, though another is written after it" {
  whole = catalogue_of([cakile(), linnaea()])
  for lost in 1..catalogue_of([linnaea()]).size {
    bytes = whole[..whole.size - lost] + catalogue_of([poa()])
    expect read_all(bytes) == refused_after([cakile()])
  }
}

test "a cut record doesn't swallow a later one that just fills the gap" {
  whole = catalogue_of([cakile(), from_abisko()])
  later = catalogue_of([poa()])
  expect read_all(whole[..whole.size - later.size] + later) == refused_after([cakile()])
}

// A specimen, and what went wrong as it was written or afterwards.
data Write { locality: Text?, elevation: Int?, mishap: Mishap? }
type Mishap = loses(u8) | keeps(u8) | changes(u8, u8) | gains(List<u8>)

fn Write.specimen(self) -> Specimen {
  var specimen = Specimen.new()
  if @locality is some(locality) { specimen.set_text(:locality, locality) }
  if @elevation is some(elevation) { specimen.set_number(:elevation_m, elevation) }
  specimen
}

fn Write.stored(self) -> List<u8> {
  var bytes = catalogue_of([@specimen()])
  mishap = @mishap else return bytes
  match mishap {
    :loses(count) => bytes.truncate(bytes.size - Int(count) % bytes.size)
    :keeps(count) => bytes.truncate(Int(count) % bytes.size)
    :changes(at, byte) => bytes[Int(at) % bytes.size] = byte
    :gains(more) => bytes.extend(more)
  }

  bytes
}

// A reader that's told what was written needs to know nothing of the format. It gives a specimen
// for as long as the next bytes are all of that specimen's write.
fn read_knowing(written: [Specimen], catalogue: [u8]) -> Reading {
  var given = List<List<u8>>(), position = 0
  while position < catalogue.size {
    found = written.first_where(one => catalogue[position..].starts_with(catalogue_of([one])))
    specimen = found else return Reading { given, stop: :refused(position) }
    given.push(specimen.encode())
    position += catalogue_of([specimen]).size
  }

  Reading { given, stop: :ended(position) }
}

test "whatever befell the writes, just the whole ones before the damage are given" (
  writes: List<Write>,
) {
  bytes = writes.flat_map(write => write.stored())
  expect read_all(bytes) == read_knowing(writes.map(write => write.specimen()), bytes)
}
