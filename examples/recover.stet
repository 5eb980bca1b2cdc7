import herbarium { Salvage, Specimen, Stretch, repair }
import io

// Returns the name that it chose. A file that's already there may be some sheets' only copy.
fn save_stretch(stretch: Stretch) -> Text {
  var suffix = "{stretch.start}", number = 1
  loop {
    io.save_new("stretch-{suffix}", stretch.bytes) catch io.Error { reason: :exists, .. } {
      number += 1
      suffix = "{stretch.start}-{number}"
      continue
    }

    return "stretch-{suffix}"
  }
}

fn main() {
  // Taking a turn would start a catalogue, so fail first if there's none.
  _ = io.open("catalogue")

  // Take the turn before reading. It lasts until the save, so that has to come last.
  turn = io.open_appender("catalogue")
  damaged = turn.file.read_all()

  // Find the damage, name the sheets beside it, and keep its bytes.
  var previous: Str = "the start", is_after_damage = false
  for salvaged in Salvage(damaged) {
    match salvaged {
      :record(_, record) => {
        previous = (record.text(:barcode) catch _ { none }) else "a sheet with no barcode"
        if is_after_damage { Console.print("The next whole sheet is {previous}") }
        is_after_damage = false
      }
      :stretch(stretch) => {
        Console.print("At byte {stretch.start}, after {previous}: {stretch.refusal}")
        name = save_stretch(stretch)
        Console.print("Saved it as {name}")
        is_after_damage = true
      }
    }
  }

  // This fails if no write is whole, and then the catalogue isn't replaced.
  var catalogue = List<u8>()
  report = repair(damaged, edit catalogue)
  Console.print("Kept {report.kept} records, and left out {report.losses.size} stretches")

  // This appends a sample sheet. For a real catalogue, take out the next three lines.
  var specimen = Specimen.new()
  specimen.set_text(:barcode, "UPS1000")
  specimen.write_checked(edit catalogue)
  io.save("catalogue", catalogue)
}
