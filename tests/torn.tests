import herbarium { Records, Specimen }

// This is README.md's example.
fn whole_size(catalogue: [u8]) -> Int {
  var records = Records(catalogue)
  loop {
    record = records.next() catch _ { none }
    if record is none { return records.position }
  }
}

fn record_of(genus: Str) -> List<u8> {
  var specimen = Specimen.new()
  specimen.set_text(:genus, genus)
  specimen.set_number(:elevation_m, 640)
  specimen.encode()
}

test "wherever a write was cut off, a caller can find the end of the whole records" (
  genera: List<Text>,
  last_genus: Text,
) {
  whole = genera.flat_map(genus => record_of(genus))
  last = record_of(last_genus)
  catalogue = whole + last
  for size in whole.size..catalogue.size { expect whole_size(catalogue[..size]) == whole.size }
  expect whole_size(catalogue) == catalogue.size
}
