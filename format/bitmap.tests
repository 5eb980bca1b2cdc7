fn expect_holds(bitmap: Bitmap, bits: [Bool]) {
  var before = 0
  for bit in 0..attribute_count {
    expect bitmap.has(bit) == bits[bit]
    expect bitmap.count_before(bit) == before
    before += Int(bits[bit])
  }

  expect bitmap.count() == before

  var visited = List<Int>()
  for queue in [bitmap.text_bits(), bitmap.number_bits()] {
    var left = copy queue
    while left.pop() is some(bit) { visited.push(bit) }
  }

  expect visited == List.filled_by(attribute_count, bit => bit).filter(bit => bits[bit])
}

test "a stored bitmap is read lowest bit first, and stored as it was" (bytes: [u8; 25]) {
  bitmap = Bitmap.load(bytes[..])
  expect_holds(bitmap, List.filled_by(200, bit => (bytes[bit / 8] >> (bit % 8)) & 1 == 1))

  var stored = [u8(0xaa); 25]
  bitmap.store(edit stored[..])
  expect stored == bytes
}

test "adding or removing a bit changes only that one" {
  chosen = each(0..attribute_count)

  var sparse = Bitmap.empty()
  sparse.add(chosen)
  expect_holds(sparse, List.filled_by(200, bit => bit == chosen))

  var dense = Bitmap.load(List.filled(25, u8(0xff)))
  dense.remove(chosen)
  expect_holds(dense, List.filled_by(200, bit => bit != chosen))
}
