// Checks that a record is opened, and its short attributes read, without a look at a long one. No
// answer would show such a look, so this goes by the time. The reads take a few milliseconds, and
// going through the long text for each would take minutes.
import herbarium { Record, Specimen }

const time_limit = 10s

fn main() {
  var specimen = Specimen.new()
  specimen.set_text(:collector, "Ynés Mexía")
  specimen.set_text(:field_notes, "é".repeat(16_000_000))
  specimen.set_text(:genus, "Poa")
  specimen.set_number(:ploidy, 2)
  bytes = specimen.encode()

  start = Clock.monotonic()
  for _ in 0..100_000 {
    record = Record.read(bytes)
    is_right = record.text(:collector) == "Ynés Mexía"
      and record.text(:genus) == "Poa"
      and record.number(:ploidy) == 2
      and record.has_text(:field_notes)
    if not is_right { panic("an attribute didn't read back") }
    if Clock.monotonic() - start > time_limit { panic("a long text slows the reading of others") }
  }
}
