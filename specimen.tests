import ./tests/plain
import ./tests/steps { Step }

test "the format, worked by hand" {
  var specimen = Specimen.new()
  expect specimen.encode() == List.filled(25, u8(0)) + [1]

  specimen.set_number(:elevation_m, -300)  // bit 139
  specimen.set_text(:genus, "Poa")         // bit 31
  specimen.set_text(:collector, "")        // bit 16

  var bitmap = List.filled(25, u8(0))
  bitmap[2] = 0b0000_0001
  bitmap[3] = 0b1000_0000
  bitmap[17] = 0b0000_1000
  expect specimen.encode() == bitmap + [1] + [0, 3, 5] + ['P', 'o', 'a', 0xd4, 0xfe]
}

test "after any changes, the record is the plain version's" (changes: List<Step>) {
  var pair = steps.after([])
  for change in changes {
    pair.apply(change)
    expect pair.specimen.encode() == plain.encode(pair.model)
  }
}

test "a number takes the fewest bytes that hold it" {
  power = i128(1) << each(0..=63)
  number = Int.of(each(power - 1, power, -power, -power - 1)) else return
  pair = steps.after([:set_number(:ploidy, number)])
  expect pair.specimen.encode() == plain.encode(pair.model)
}

test "offsets widen only when the values need it" {
  (values_size, width) = each((255, 1), (256, 2), (65_535, 2), (65_536, 3))
  pair = steps.after([:set_number(:ploidy, 2), :set_text(:remarks, "x".repeat(values_size - 1))])
  bytes = pair.specimen.encode()
  expect bytes.size == 26 + 2 * width + values_size
  expect bytes == plain.encode(pair.model)
}

test "a cleared specimen keeps nothing of the last one" (changes: List<Step>, later: List<Step>) {
  var pair = steps.after(changes)
  pair.specimen.clear()
  for change in later { pair.apply(change) }
  expect pair.specimen.encode() == steps.after(later).specimen.encode()
}

test "writing leaves what's already in the output" (earlier: List<u8>, changes: List<Step>) {
  pair = steps.after(changes)
  var output = copy earlier
  pair.specimen.write(edit output)
  expect output == earlier + plain.encode(pair.model)
}

// These sizes cover each way that a text is copied, and each point at which the specimen grows.
test "a text of any size is written whole, wherever it comes among the others" {
  letters = List.filled_by(450, i => Ascii(33 + i % 89))
  for size in 0..=letters.size {
    text = letters[..size].as_str()
    var pair = steps.after([:set_text(:genus, text), :set_text(:barcode, "K1")])
    expect pair.specimen.encode() == plain.encode(pair.model)
    pair.apply(:set_text(:genus, text))
    pair.apply(:set_number(:ploidy, -1))
    expect pair.specimen.encode() == plain.encode(pair.model)
  }
}

test "a table of any length is written whole" {
  text = each("", "four")
  var pair = steps.after([])
  for attribute in reverse TextAttribute.all {
    pair.apply(:set_text(attribute, text))
    expect pair.specimen.encode() == plain.encode(pair.model)
  }
}

test "changing a specimen over and over keeps its other values, in bounded memory" {
  var pair = steps.after([:set_text(:barcode, "K1"), :set_text(:remarks, "")])
  for i in 0..150 {
    pair.apply(:set_text(:genus, "Salix".repeat(i % 11)))
    pair.apply(:set_edge_number(i % 3, -1000 * i))
    pair.apply(:remove_edge_number(i % 2))
    expect pair.specimen.encode() == plain.encode(pair.model)
    expect pair.specimen.values.bytes.size <= 400
  }
}

test "a long text leaves no long buffer behind, and the others stay" (changes: List<Step>) {
  var pair = steps.after(changes + [:set_edge_text(0, "x".repeat(50_000))])
  expect pair.specimen.encode() == plain.encode(pair.model)
  pair.apply(each(:remove_edge_text(0), :set_edge_text(0, "none")))
  expect pair.specimen.encode() == plain.encode(pair.model)
  expect pair.specimen.values.bytes.size <= 2 * plain.encode(pair.model).size + 1024
}
