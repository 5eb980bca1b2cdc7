import herbarium { Salvage, Specimen, repair }
import io

fn main() {
  damaged = io.read("catalogue")

  // Find the damage, name the sheets beside it, and keep its bytes.
  var previous: Str = "the start", is_after_damage = false
  for salvaged in Salvage(damaged) {
    match salvaged {
      :record(_, record) => {
        previous = (record.text(:barcode) catch _ { none }) else "a sheet with no barcode"
        if is_after_damage { Console.print("The next whole sheet is {previous}") }
        is_after_damage = false
      }
      :stretch(stretch) => {
        Console.print("At byte {stretch.start}, after {previous}: {stretch.refusal}")
        io.save("stretch-{stretch.start}", stretch.bytes)
        is_after_damage = true
      }
    }
  }

  // This fails if no write is whole, and then the catalogue isn't replaced.
  var catalogue = List<u8>()
  report = repair(damaged, edit catalogue)
  Console.print("Kept {report.kept} records, and left out {report.losses.size} stretches")

  // Go on appending.
  var specimen = Specimen.new()
  specimen.set_text(:barcode, "UPS1000")
  specimen.write_checked(edit catalogue)
  io.save("catalogue", catalogue)
}
