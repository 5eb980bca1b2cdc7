// Specimens and damaged writes, for the tests of a checked catalogue.

import herbarium { Record, Specimen }

pub fn catalogue_of(specimens: [Specimen]) -> List<u8> {
  var catalogue = List<u8>()
  for specimen in specimens { specimen.write_checked(edit catalogue) }
  catalogue
}

pub fn unchecked_catalogue_of(specimens: [Specimen]) -> List<u8> {
  var catalogue = List<u8>()
  for specimen in specimens { specimen.write(edit catalogue) }
  catalogue
}

pub fn cut(bytes: [u8], lost: Size) -> List<u8> { copy bytes[..bytes.size - lost] }

pub fn zeros(count: Size) -> List<u8> { List.filled(count, u8(0)) }

pub fn cakile() -> Specimen {
  var specimen = Specimen.new()
  specimen.set_text(:scientific_name, "Cakile maritima")
  specimen.set_text(:collector, "")
  specimen.set_number(:elevation_m, 0)
  specimen
}

pub fn linnaea() -> Specimen {
  var specimen = Specimen.new()
  specimen.set_text(:scientific_name, "Linnaea borealis")
  specimen.set_text(:collector, "Carl von Linné")
  specimen.set_number(:elevation_m, 640)
  specimen
}

pub fn linnaea_at(elevation: Int) -> Specimen {
  var specimen = linnaea()
  specimen.set_number(:elevation_m, elevation)
  specimen
}

// Its last byte is the first of any write.
pub fn below_sea() -> Specimen { linnaea_at(-300) }

// Its last two bytes are the first two of any write.
pub fn far_below_sea() -> Specimen { linnaea_at(-514) }

// Its last three bytes are FE FD 24, which are a seal's mark and the size 36. So if they're cut
// off, the write of `poa` makes it whole again, but that of `cakile` doesn't.
pub fn completed_by_poa() -> Specimen { linnaea_at(0x24fdfe) }

pub fn poa() -> Specimen {
  var specimen = Specimen.new()
  specimen.set_text(:scientific_name, "Poa annua")
  specimen
}

pub fn from_abisko() -> Specimen {
  var specimen = Specimen.new()
  specimen.set_text(:locality, "Birch wood above the lake, 2 km north of Abisko")
  specimen.set_number(:elevation_m, 640)
  specimen
}

pub fn barcoded(barcode: Str) -> Specimen {
  var specimen = Specimen.new()
  specimen.set_text(:barcode, barcode)
  specimen
}

// The record of `poa`, with a name that isn't UTF-8.
pub fn poa_with_bad_text() -> List<u8> {
  poa().encode().map(byte => if byte == 'P' { 255 } else { byte })
}

pub fn write_of_stored(record: [u8]) -> List<u8> {
  var write = List<u8>()
  Record.read(record).write_checked(edit write)
  write
}

// The write of a stored record whose only value is these bytes, which start 35 bytes into it.
pub fn write_holding(value: [u8]) -> List<u8> {
  var specimen = Specimen.new()
  specimen.set_text(:remarks, "x".repeat(value.size))
  write_of_stored(cut(specimen.encode(), value.size) + value)
}

// Undamaged writes, of which the first ends with the start of one that holds the second.
pub fn with_false_overlap() -> List<u8> {
  write_holding(write_holding(catalogue_of([poa()]))[..35]) + catalogue_of([poa()])
}

// Two spoiled writes and some zeros, then two whole writes, and then the start of another.
pub fn much_damaged() -> List<u8> {
  var changed = catalogue_of([from_abisko()])
  changed[changed.size - 1] ^= 1
  cut(catalogue_of([linnaea()]), 20)
    + changed
    + zeros(4096)
    + catalogue_of([cakile(), poa()])
    + catalogue_of([Specimen.new()])[..5]
}

// A specimen, and what went wrong as it was written or afterwards.
pub data Write { locality: Text?, elevation: Int?, mishap: Mishap? }
pub type Mishap = loses(u8) | keeps(u8) | changes(u8, u8) | gains(List<u8>)

pub fn Write.specimen(self) -> Specimen {
  var specimen = Specimen.new()
  if @locality is some(locality) { specimen.set_text(:locality, locality) }
  if @elevation is some(elevation) { specimen.set_number(:elevation_m, elevation) }
  specimen
}

pub fn Write.stored(self) -> List<u8> {
  var bytes = catalogue_of([@specimen()])
  mishap = @mishap else return bytes
  match mishap {
    :loses(count) => bytes.truncate(bytes.size - Int(count) % bytes.size)
    :keeps(count) => bytes.truncate(Int(count) % bytes.size)
    :changes(at, byte) => bytes[Int(at) % bytes.size] = byte
    :gains(more) => bytes.extend(more)
  }

  bytes
}
