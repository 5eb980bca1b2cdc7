// The million sheets that are recovered and corrected, which differ only in their barcodes.
import herbarium { Specimen }

pub const sheet_count = 1_000_000

pub fn barcode_of(number: Int) -> Text { "UPS{number}" }

// Gives each sheet in turn, with its number, counting from 1.
pub fn for_each_sheet(visit: fn(Int, Specimen)) {
  var specimen = Specimen.new()
  specimen.set_text(:scientific_name, "Linnaea borealis")
  specimen.set_text(:collector, "Carl von Linné")
  specimen.set_text(:locality, "Birch wood above the lake, 2 km north of Abisko")
  specimen.set_number(:elevation_m, 640)
  for number in 1..=sheet_count {
    specimen.set_text(:barcode, barcode_of(number))
    visit(number, specimen)
  }
}
