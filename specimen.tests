import ./plain
import ./steps { Step }

test "the format, worked by hand" {
  var specimen = Specimen.new()
  expect specimen.encode() == List.filled(25, u8(0)) + [1]

  specimen.set_number(:elevation_m, -300)  // bit 139
  specimen.set_text(:genus, "Poa")         // bit 31
  specimen.set_text(:collector, "")        // bit 16

  var bitmap = List.filled(25, u8(0))
  bitmap[2] = 0b0000_0001
  bitmap[3] = 0b1000_0000
  bitmap[17] = 0b0000_1000
  expect specimen.encode() == bitmap + [1] + [0, 3, 5] + ['P', 'o', 'a', 0xd4, 0xfe]
}

test "after any changes, the record is the plain version's" (changes: List<Step>) {
  var pair = steps.after([])
  for change in changes {
    pair.apply(change)
    expect pair.specimen.encode() == plain.encode(pair.model)
  }
}

test "a number takes the fewest bytes that hold it" {
  power = i128(1) << each(0..=63)
  number = Int.of(each(power - 1, power, -power, -power - 1)) else return
  pair = steps.after([:set_number(:ploidy, number)])
  expect pair.specimen.encode() == plain.encode(pair.model)
}

test "offsets widen only when the values need it" {
  (values_size, width) = each((255, 1), (256, 2), (65_535, 2), (65_536, 3))
  pair = steps.after([:set_number(:ploidy, 2), :set_text(:remarks, "x".repeat(values_size - 1))])
  bytes = pair.specimen.encode()
  expect bytes.size == 26 + 2 * width + values_size
  expect bytes == plain.encode(pair.model)
}

test "a cleared specimen keeps nothing of the last one" (changes: List<Step>, later: List<Step>) {
  var pair = steps.after(changes)
  pair.specimen.clear()
  for change in later { pair.apply(change) }
  expect pair.specimen.encode() == steps.after(later).specimen.encode()
}

test "writing leaves what's already in the output" (earlier: List<u8>, changes: List<Step>) {
  pair = steps.after(changes)
  var output = copy earlier
  pair.specimen.write(edit output)
  expect output == earlier + plain.encode(pair.model)
}
