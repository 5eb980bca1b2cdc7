import herbarium { Salvage, Specimen, correct }
import io

data NoSuchSheet { barcode: Text }

// Returns where the sheet's write began, a copy of its record, and a specimen with its attributes.
fn find_sheet(catalogue: [u8], barcode: Str) -> (Size, List<u8>, Specimen) {
  for salvaged in Salvage(catalogue) {
    :record(start, record) = salvaged else continue
    if (record.text(:barcode) catch _ { none }) != barcode { continue }
    var specimen = Specimen.new()
    for (attribute, text) in record.texts() { specimen.set_text(attribute, text) }
    for (attribute, number) in record.numbers() { specimen.set_number(attribute, number) }
    return (start, copy record.bytes, specimen)
  }

  fail NoSuchSheet { barcode }
}

fn main() {
  // Taking a turn would start a catalogue, so fail first if there's none.
  _ = io.open("catalogue")

  // Take the turn before reading. It lasts until the save, so that has to come last.
  turn = io.open_appender("catalogue")
  var catalogue = turn.file.read_all()
  (position, as_read, found) = find_sheet(catalogue, "UPS1000")
  var specimen = found
  specimen.set_number(:elevation_m, 650)

  // If this fails, the catalogue is as it was.
  end = correct(edit catalogue, position, as_read, specimen)
  Console.print("The sheet now takes bytes {position} to {end}")
  io.save("catalogue", catalogue)
}
