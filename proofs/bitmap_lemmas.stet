// Lemmas that tie a `Bitmap`'s words to the stored bits of spec/record_spec.stet.

import ../attributes { Bit }
import ../format/bitmap { Bitmap, stored_size }
import ../spec/record_spec

// Counting with whole words gives the same answers as going through the stored bits one at a time.
pub proof fn counts_stored_bits(bytes: [u8], bit: Bit) {
  require stored_size <= bytes.size <= Size.max_items()

  claim Bitmap.load(bytes).has(bit) == record_spec.is_set(bytes, bit)
  claim Bitmap.load(bytes).count_before(bit) == record_spec.set_below(bytes, bit)
  claim if bit == 199 {
    Bitmap.load(bytes).count() == record_spec.set_below(bytes, 200)
  }

  has_stored_bit(bytes, bit)
  one_more_counted(Bitmap.load(bytes), bit)
  if bit > 0 {
    counts_stored_bits(bytes, bit - 1)
    one_more_counted(Bitmap.load(bytes), bit - 1)
  }
}

// This is a lemma of its own so that the proof above is short. A caller that says `must not panic`
// has to find that proof again, without the help of proofs/found/.
proof fn one_more_counted(bitmap: Bitmap, bit: Bit) {
  spec through = bitmap.count_before(bit) + Int(bitmap.has(bit))

  claim through == if bit < 199 { bitmap.count_before(bit + 1) } else { bitmap.count() }

  counts_by_words(bitmap, bit)
  if bit < 199 { counts_by_words(bitmap, bit + 1) }
  one_more_bit(bitmap.words[bit / 64], bit % 64)
  prove bitmap.has(bit) == (bitmap.words[bit / 64] & (u64(1) << (bit % 64)) != 0)
  prove count_low(bitmap.words[3], 8) == bitmap.words[3].count_ones()
}

proof fn counts_by_words(bitmap: Bitmap, bit: Bit) {
  claim bitmap.count_before(bit)
    == count_words(bitmap, bit / 64) + count_low(bitmap.words[bit / 64], bit % 64)
}

spec fn count_words(bitmap: Bitmap, n: Int) -> Int {
  require 0 <= n <= 4

  if n == 0 {
    0
  } else {
    count_words(bitmap, n - 1) + bitmap.words[n - 1].count_ones()
  }
}

pub proof fn has_stored_bit(bytes: [u8], bit: Bit) {
  require stored_size <= bytes.size <= Size.max_items()

  claim Bitmap.load(bytes).has(bit) == record_spec.is_set(bytes, bit) by { cases bit / 8 }
}

proof fn one_more_bit(word: u64, n: Int) {
  require 0 <= n < 64

  claim count_low(word, n + 1) == count_low(word, n) + Int(word & (u64(1) << n) != 0) by { cases n }
}

spec fn count_low(word: u64, n: Int) -> Int {
  require 0 <= n <= 64

  if n == 64 { word.count_ones() } else { (word & ((u64(1) << n) - 1)).count_ones() }
}
