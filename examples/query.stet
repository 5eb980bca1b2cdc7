import herbarium { CheckedRecords, Specimen }

fn main() {
  // A catalogue is a list of bytes. Fill in a specimen, and write it to the end of that list.
  var catalogue = List<u8>(), specimen = Specimen.new()
  specimen.set_text(:scientific_name, "Linnaea borealis")
  specimen.set_text(:collector, "Carl von Linné")
  specimen.set_number(:elevation_m, 640)
  specimen.write_checked(edit catalogue)

  specimen.clear()
  specimen.set_text(:scientific_name, "Cakile maritima")
  specimen.set_number(:elevation_m, 0)
  specimen.write_checked(edit catalogue)

  specimen.clear()
  specimen.set_text(:scientific_name, "Poa annua")
  specimen.write_checked(edit catalogue)

  // List the sheets that have an elevation. The loop fails at a record that has been damaged.
  for record in CheckedRecords(catalogue) {
    elevation = record.number(:elevation_m) else continue
    name = record.text(:scientific_name) else "An unnamed plant"
    collector = record.text(:collector) else "someone unknown"
    Console.print("{name} was found at {elevation} m by {collector}")
  }
}
