// Writes three specimens into a checked catalogue and lists them. Then it cuts the last write
// short, appends more, and lists what it can. It recovers the records beyond the damage, and last,
// it renames one sheet.
import herbarium { CheckedRecords, Record, Salvage, Specimen, correct, repair }

data NoSuchSheet { barcode: Text }

fn small_catalogue() -> List<u8> {
  var catalogue = List<u8>(), specimen = Specimen.new()

  specimen.set_text(:scientific_name, "Linnaea borealis")
  specimen.set_text(:collector, "Carl von Linné")
  specimen.set_number(:elevation_m, 640)
  specimen.write_checked(edit catalogue)

  // This one grew at sea level, and its label has a blank where the collector should be.
  specimen.clear()
  specimen.set_number(:elevation_m, 0)
  specimen.set_text(:collector, "")
  specimen.set_text(:scientific_name, "Cakile maritima")
  specimen.write_checked(edit catalogue)

  // Nothing is known of this one but its name.
  specimen.clear()
  specimen.set_text(:scientific_name, "Poa annua")
  specimen.write_checked(edit catalogue)

  catalogue
}

fn name_of(record: Record) -> Str { record.text(:scientific_name) else "Unnamed" }

fn describe(record: Record) -> Text {
  name = name_of(record)
  collector = record.text(:collector).map(text => "\"{text}\"") else "not recorded"
  elevation = record.number(:elevation_m).map(metres => "{metres} m") else "not recorded"
  "{name}: collector {collector}, elevation {elevation} ({record.bytes.size} bytes)"
}

fn list_until_refused(catalogue: [u8]) {
  var records = CheckedRecords(catalogue)
  loop {
    next = records.next() catch refusal {
      Console.print("Refused at byte {records.position}: {refusal}")
      return
    }

    record = next else return
    Console.print(name_of(record))
  }
}

// Names the sheets on either side of each stretch, and returns a copy of each stretch's bytes.
fn set_aside_damage(catalogue: [u8]) -> List<List<u8>> {
  var set_aside = List<List<u8>>(), previous: Str = "the start", is_after_damage = false
  for salvaged in Salvage(catalogue) {
    match salvaged {
      :record(_, record) => {
        previous = name_of(record)
        if is_after_damage { Console.print("The next whole sheet is {previous}") }
        is_after_damage = false
      }
      :stretch(stretch) => {
        Console.print(
          "{stretch.bytes.size} bytes are damaged at byte {stretch.start}, after {previous}"
        )
        set_aside.push(copy stretch.bytes)
        is_after_damage = true
      }
    }
  }

  set_aside
}

// A real program would save the stretches before it replaces the damaged catalogue. They may hold
// sound unchecked records, which repair leaves out.
fn recover(damaged: [u8]) -> List<u8> {
  set_aside = set_aside_damage(damaged)
  var repaired = List<u8>()
  report = repair(damaged, edit repaired)
  Console.print(
    "Kept {report.kept} records, and set aside {set_aside.sum(bytes => bytes.size)} bytes"
  )
  repaired
}

// Returns where the sheet's write began, a copy of its record, and a specimen with its attributes.
fn find_sheet(catalogue: [u8], barcode: Str) -> (Size, List<u8>, Specimen)? {
  for salvaged in Salvage(catalogue) {
    :record(start, record) = salvaged else continue
    if (record.text(:barcode) catch _ { none }) != barcode { continue }
    var specimen = Specimen.new()
    for (attribute, text) in record.texts() { specimen.set_text(attribute, text) }
    for (attribute, number) in record.numbers() { specimen.set_number(attribute, number) }
    return (start, copy record.bytes, specimen)
  }

  none
}

fn rename(edit catalogue: List<u8>, barcode: Str, name: Str) {
  (position, as_read, found) = find_sheet(catalogue, barcode) else fail NoSuchSheet { barcode }
  var specimen = found
  specimen.set_text(:scientific_name, name)
  end = correct(edit catalogue, position, as_read, specimen)
  Console.print("{barcode} now takes bytes {position} to {end}")
}

fn main() {
  catalogue = small_catalogue()
  for record in CheckedRecords(catalogue) { Console.print(describe(record)) }

  Console.print("With its last byte lost, and more written after that:")
  damaged = catalogue[..catalogue.size - 1] + small_catalogue()
  list_until_refused(damaged)

  Console.print("Recovering it:")
  var repaired = recover(damaged), again = Specimen.new()

  Console.print("With the lost sheet entered again:")
  again.set_text(:barcode, "UPS1000")
  again.set_text(:scientific_name, "Poa annua")
  again.write_checked(edit repaired)
  list_until_refused(repaired)

  Console.print("With that sheet renamed:")
  rename(edit repaired, "UPS1000", "Poa supina")
  list_until_refused(repaired)
}
