// Corrects three sheets among a million, checks the bytes, and prints how long each step took. It
// does that in a sound catalogue, and again in one that begins with damage.
import herbarium { Record, Salvage, Specimen, correct }

const specimen_count = 1_000_000
const seen_numbers = [1, 500_000, specimen_count]

// Three corrections take under a second.
const time_limit = 10s

data WrongAnswer { job: Text }
data TooSlow { job: Text }

fn catalogue_after(damage: [u8], seen: [Int]) -> List<u8> {
  var catalogue = copy damage, specimen = Specimen.new()
  specimen.set_text(:scientific_name, "Linnaea borealis")
  specimen.set_text(:collector, "Carl von Linné")
  specimen.set_text(:locality, "Birch wood above the lake, 2 km north of Abisko")
  specimen.set_number(:elevation_m, 640)
  for number in 1..=specimen_count {
    specimen.set_text(:barcode, "UPS{number}")
    if seen.has(number) { specimen.set_text(:remarks, "Seen 2027") }
    specimen.write_checked(edit catalogue)
    specimen.remove_text(:remarks)
  }

  catalogue
}

fn specimen_of(record: Record) -> Specimen {
  var specimen = Specimen.new()
  for (attribute, text) in record.texts() { specimen.set_text(attribute, text) }
  for (attribute, number) in record.numbers() { specimen.set_number(attribute, number) }
  specimen
}

fn find_sheet(catalogue: [u8], barcode: Str) -> (Size, List<u8>, Specimen) {
  for salvaged in Salvage(catalogue) {
    if salvaged is :record(start, record) and record.text(:barcode) == barcode {
      return (start, copy record.bytes, specimen_of(record))
    }
  }

  fail WrongAnswer { job: "find {barcode}" }
}

fn timed<T, E>(job: Str, work: fn() -> T fails E) -> T fails E {
  start = Clock.monotonic()
  answer = work()
  Console.print("  {job}: {(Clock.monotonic() - start).ms()} ms")
  answer
}

fn run(name: Str, damage: [u8]) {
  var catalogue = catalogue_after(damage, [])
  Console.print("{name}: {catalogue.size} bytes")
  start = Clock.monotonic()
  for number in seen_numbers {
    (position, as_read, found) =
      timed("find sheet {number}", () => find_sheet(catalogue, "UPS{number}"))
    var specimen = copy found
    specimen.set_text(:remarks, "Seen 2027")
    end = timed("correct it", () => correct(edit catalogue, position, as_read, specimen))
    if end != position + 8 + specimen.encode().size { fail WrongAnswer { job: name } }
  }

  if Clock.monotonic() - start > time_limit { fail TooSlow { job: name } }
  if catalogue != catalogue_after(damage, seen_numbers) { fail WrongAnswer { job: name } }
}

fn main() {
  run("a million specimens", [])
  run("the same after damage", "not a write")
}
