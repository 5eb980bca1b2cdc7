// Specimens and damaged writes, for the tests of a checked catalogue.

import herbarium { Specimen }

pub fn catalogue_of(specimens: [Specimen]) -> List<u8> {
  var catalogue = List<u8>()
  for specimen in specimens { specimen.write_checked(edit catalogue) }
  catalogue
}

pub fn cakile() -> Specimen {
  var specimen = Specimen.new()
  specimen.set_text(:scientific_name, "Cakile maritima")
  specimen.set_text(:collector, "")
  specimen.set_number(:elevation_m, 0)
  specimen
}

pub fn linnaea() -> Specimen {
  var specimen = Specimen.new()
  specimen.set_text(:scientific_name, "Linnaea borealis")
  specimen.set_text(:collector, "Carl von Linné")
  specimen.set_number(:elevation_m, 640)
  specimen
}

// The same, but its last byte is the first of any write.
pub fn below_sea() -> Specimen {
  var specimen = linnaea()
  specimen.set_number(:elevation_m, -300)
  specimen
}

pub fn poa() -> Specimen {
  var specimen = Specimen.new()
  specimen.set_text(:scientific_name, "Poa annua")
  specimen
}

pub fn from_abisko() -> Specimen {
  var specimen = Specimen.new()
  specimen.set_text(:locality, "Birch wood above the lake, 2 km north of Abisko")
  specimen.set_number(:elevation_m, 640)
  specimen
}

// A specimen, and what went wrong as it was written or afterwards.
pub data Write { locality: Text?, elevation: Int?, mishap: Mishap? }
pub type Mishap = loses(u8) | keeps(u8) | changes(u8, u8) | gains(List<u8>)

pub fn Write.specimen(self) -> Specimen {
  var specimen = Specimen.new()
  if @locality is some(locality) { specimen.set_text(:locality, locality) }
  if @elevation is some(elevation) { specimen.set_number(:elevation_m, elevation) }
  specimen
}

pub fn Write.stored(self) -> List<u8> {
  var bytes = catalogue_of([@specimen()])
  mishap = @mishap else return bytes
  match mishap {
    :loses(count) => bytes.truncate(bytes.size - Int(count) % bytes.size)
    :keeps(count) => bytes.truncate(Int(count) % bytes.size)
    :changes(at, byte) => bytes[Int(at) % bytes.size] = byte
    :gains(more) => bytes.extend(more)
  }

  bytes
}
