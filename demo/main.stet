// Writes three specimens into a checked catalogue and lists them. Then it cuts the last write
// short, appends more, and lists what it can.
import herbarium { CheckedRecords, Record, Specimen }

fn small_catalogue() -> List<u8> {
  var catalogue = List<u8>(), specimen = Specimen.new()

  specimen.set_text(:scientific_name, "Linnaea borealis")
  specimen.set_text(:collector, "Carl von Linné")
  specimen.set_number(:elevation_m, 640)
  specimen.write_checked(edit catalogue)

  // This one grew at sea level, and its label has a blank where the collector should be.
  specimen.clear()
  specimen.set_number(:elevation_m, 0)
  specimen.set_text(:collector, "")
  specimen.set_text(:scientific_name, "Cakile maritima")
  specimen.write_checked(edit catalogue)

  // Nothing is known of this one but its name.
  specimen.clear()
  specimen.set_text(:scientific_name, "Poa annua")
  specimen.write_checked(edit catalogue)

  catalogue
}

fn describe(record: Record) -> Text {
  name = record.text(:scientific_name) else "Unnamed"
  collector = record.text(:collector).map(text => "\"{text}\"") else "not recorded"
  elevation = record.number(:elevation_m).map(metres => "{metres} m") else "not recorded"
  "{name}: collector {collector}, elevation {elevation} ({record.bytes.size} bytes)"
}

fn list_until_refused(catalogue: [u8]) {
  var records = CheckedRecords(catalogue)
  loop {
    next = records.next() catch refusal {
      Console.print("Refused at byte {records.position}: {refusal}")
      return
    }

    record = next else return
    Console.print(record.text(:scientific_name) else "Unnamed")
  }
}

fn main() {
  catalogue = small_catalogue()
  for record in CheckedRecords(catalogue) { Console.print(describe(record)) }

  Console.print("With its last byte lost, and more written after that:")
  list_until_refused(catalogue[..catalogue.size - 1] + small_catalogue())
}
