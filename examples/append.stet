import herbarium { Specimen }
import io

fn main() {
  var specimen = Specimen.new(), write = List<u8>()
  specimen.set_text(:barcode, "UPS1001")
  specimen.write_checked(edit write)

  // This waits for the program's turn, and starts the catalogue if there's none.
  var turn = io.open_appender("catalogue")
  turn.add(write)
  turn.sync()
}
