// Writes the million sheets for test/turns.sh, or checks what its programs made of them.
import herbarium { CheckedRecords, Specimen }
import io

const sheet_count = 1_000_000

fn million(is_corrected: Bool) -> List<u8> {
  var catalogue = List<u8>(), specimen = Specimen.new()
  for number in 0..sheet_count {
    specimen.clear()
    specimen.set_text(:barcode, "UPS{number}")
    specimen.set_text(:locality, "Birch wood above the lake, 2 km north of Abisko")
    if is_corrected and number == 1000 { specimen.set_number(:elevation_m, 650) }
    specimen.write_checked(edit catalogue)
  }

  catalogue
}

// Prints the barcodes of the sheets that follow the corrected million.
fn list_appended(catalogue: [u8]) {
  if not catalogue.starts_with(million(is_corrected: true)) { panic("the million aren't right") }
  for index, record in CheckedRecords(catalogue) {
    if index >= sheet_count { Console.print(record.text(:barcode) else "none") }
  }
}

fn main() {
  if Env.args() is ["write"] {
    io.save("catalogue", million(is_corrected: false))
  } else {
    list_appended(io.read("catalogue"))
  }
}
