// Reads back records whose values are on each side of the size at which offsets need a fourth byte.
// An argument of 4 tries the fifth byte instead, which takes about 13 GB of memory.
import herbarium { CheckedRecords, Record, Specimen }

fn check_round_trip(values_size: Int, width: Int) {
  remarks = "x".repeat(values_size - 1)
  var specimen = Specimen.new()
  specimen.set_number(:ploidy, -2)
  specimen.set_text(:remarks, remarks)
  bytes = specimen.encode()
  if bytes.size != 26 + 2 * width + values_size { panic("the offsets aren't {width} bytes wide") }

  record = Record.read(bytes)
  if record.text(:remarks) != remarks or record.number(:ploidy) != -2 {
    panic("{values_size} bytes of values didn't read back")
  }

  _ = Record.read(bytes[..bytes.size - 1]) catch :truncated { return }
  panic("a record that was cut short was accepted")
}

fn check_in_catalogue(values_size: Int) {
  var specimen = Specimen.new(), bytes = List<u8>()
  specimen.set_text(:remarks, "x".repeat(values_size))
  specimen.write_checked(edit bytes)
  if CheckedRecords(bytes).map(record => record.text(:remarks)?.size else 0) != [values_size] {
    panic("{values_size} bytes of values didn't come back from a checked catalogue")
  }

  bytes.truncate(bytes.size - 1)
  Specimen.new().write_checked(edit bytes)
  _ = CheckedRecords(bytes).first() catch :altered { return }
  panic("a record that was cut short was accepted with another after it")
}

fn main() {
  width = if Env.args() is [argument] { argument.to_int() else panic("not a width") } else { 3 }
  limit = 256.pow(width)
  check_round_trip(limit - 1, width)
  check_round_trip(limit, width + 1)
  check_in_catalogue(limit)
}
