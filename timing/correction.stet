// Corrects three sheets among a million, checks the bytes, and prints how long each step took. It
// does that in a sound catalogue, and again in one that begins with damage.
import herbarium { Record, Salvage, Specimen, correct }
import ./helpers/jobs { WrongAnswer, check_answer, timed }
import ./helpers/sheets { barcode_of, for_each_sheet, sheet_count }

const seen_numbers = [1, 500_000, sheet_count]

// Three corrections take under a second.
const time_limit = 10s

fn marked_seen(take specimen: Specimen) -> Specimen {
  specimen.set_text(:remarks, "Seen 2027")
  specimen
}

fn catalogue_after(damage: [u8], seen: [Int]) -> List<u8> {
  var catalogue = copy damage
  for_each_sheet((number, specimen) => {
    if seen.has(number) {
      marked_seen(specimen).write_checked(edit catalogue)
    } else {
      specimen.write_checked(edit catalogue)
    }
  })

  catalogue
}

fn specimen_of(record: Record) -> Specimen {
  var specimen = Specimen.new()
  for (attribute, text) in record.texts() { specimen.set_text(attribute, text) }
  for (attribute, number) in record.numbers() { specimen.set_number(attribute, number) }
  specimen
}

fn find_sheet(catalogue: [u8], barcode: Str) -> (Size, List<u8>, Specimen) {
  for salvaged in Salvage(catalogue) {
    if salvaged is :record(start, record) and record.text(:barcode) == barcode {
      return (start, copy record.bytes, specimen_of(record))
    }
  }

  fail WrongAnswer { job: "find {barcode}" }
}

fn correct_each(edit catalogue: List<u8>) {
  for number in seen_numbers {
    (position, as_read, found) =
      timed("  find sheet {number}", () => find_sheet(catalogue, barcode_of(number)))
    specimen = marked_seen(found)
    end = timed("  correct it", () => correct(edit catalogue, position, as_read, specimen))
    check_answer("correct sheet {number}", end == position + 8 + specimen.encode().size)
  }
}

fn run(name: Str, damage: [u8]) {
  var catalogue = catalogue_after(damage, [])
  Console.print("{name}: {catalogue.size} bytes")
  timed("  all three", () => correct_each(edit catalogue), time_limit)
  check_answer(name, catalogue == catalogue_after(damage, seen_numbers))
}

fn main() {
  run("a million specimens", [])
  run("the same after damage", "not a write")
}
