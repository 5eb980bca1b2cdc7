// Writes three specimens into one catalogue, lists them, and then tries a record that's cut short.
import herbarium { Record, Records, Specimen }

fn small_catalogue() -> List<u8> {
  var catalogue = List<u8>(), specimen = Specimen.new()

  specimen.set_text(:scientific_name, "Linnaea borealis")
  specimen.set_text(:collector, "Carl von Linné")
  specimen.set_number(:elevation_m, 640)
  specimen.write(edit catalogue)

  // This one grew at sea level, and its label has a blank where the collector should be.
  specimen.clear()
  specimen.set_number(:elevation_m, 0)
  specimen.set_text(:collector, "")
  specimen.set_text(:scientific_name, "Cakile maritima")
  specimen.write(edit catalogue)

  // Nothing is known of this one but its name.
  specimen.clear()
  specimen.set_text(:scientific_name, "Poa annua")
  specimen.write(edit catalogue)

  catalogue
}

fn describe(record: Record) -> Text {
  name = record.text(:scientific_name) else "Unnamed"
  collector = record.text(:collector).map(text => "\"{text}\"") else "not recorded"
  elevation = record.number(:elevation_m).map(metres => "{metres} m") else "not recorded"
  "{name}: collector {collector}, elevation {elevation} ({record.bytes.size} bytes)"
}

fn main() {
  catalogue = small_catalogue()
  for record in Records(catalogue) { Console.print(describe(record)) }

  _ = Record.read(catalogue[..40]) catch damage { Console.print("Refused: {damage}") }
}
