// The presence bitmap that begins a record, with one bit for each attribute.

import ../attributes { Bit, attribute_count, first_number_bit }
import ../proofs/bitmap_lemmas
import ../spec/record_spec

// How many bytes a stored bitmap takes.
pub const stored_size = attribute_count / 8

// Bit n is bit n % 64 of word n / 64. That leaves only 8 for the last word.
pub type Bitmap { pub readonly words: [u64; 4] = [0; 4] } where words[3] <= 0xff

pub fn Bitmap.empty() -> Bitmap { Bitmap {} }

pub fn Bitmap.load(bytes: [u8]) -> Bitmap {
  require bytes.size >= stored_size

  Bitmap { words: [bytes.load_le64(0), bytes.load_le64(8), bytes.load_le64(16), u64(bytes[24])] }
}

pub fn Bitmap.store(self, edit bytes: [u8]) {
  require bytes.size >= stored_size

  claim every bit in 0..200 { record_spec.is_set(bytes, bit) == @has(bit) } by {
    // The stored bytes load as this same bitmap. Without this, the proof takes a long search.
    bitmap_lemmas.has_stored_bit(bytes, bit)
  }

  for i in 0..3 { bytes.store_le64(8 * i, @words[i]) }
  bytes[24] = u8(@words[3])
}

pub fn Bitmap.has(self, bit: Bit) -> Bool { (@words[bit / 64] >> (bit % 64)) & 1 != 0 }

pub fn Bitmap.add(edit self, bit: Bit) {
  claim every other in 0..200 { @has(other) == (other == bit or (old self).has(other)) }

  @words[bit / 64] |= mask_of(bit)
}

pub fn Bitmap.remove(edit self, bit: Bit) {
  claim every other in 0..200 { @has(other) == (other != bit and (old self).has(other)) }

  @words[bit / 64] &= ~mask_of(bit)
}

pub fn Bitmap.count(self) -> Size {
  @words[0].count_ones() + @words[1].count_ones() + @words[2].count_ones() + @words[3].count_ones()
}

// Counts the set bits below this one, which gives an attribute's place in its record's table.
pub fn Bitmap.count_before(self, bit: Bit) -> Size {
  word = bit / 64

  // Choosing between counts needs no branch, where a loop up to the word would.
  (if word > 0 { @words[0].count_ones() } else { 0 })
    + (if word > 1 { @words[1].count_ones() } else { 0 })
    + (if word > 2 { @words[2].count_ones() } else { 0 })
    + (@words[word] & (mask_of(bit) - 1)).count_ones()
}

fn mask_of(bit: Bit) -> u64 { u64(1) << (bit % 64) }

// The set bits of one kind of attribute, to be taken in turn. Bit 0 of `low` stands for `first`.
pub type BitQueue { first: Bit, low: u64, high: u64 }

// How many bits of the second word are for texts.
const split = first_number_bit - 64

pub fn Bitmap.text_bits(self) -> BitQueue {
  claim result.holds_just(self, 0, first_number_bit)

  BitQueue { first: 0, low: @words[0], high: @words[1] & (mask_of(split) - 1) }
}

pub fn Bitmap.number_bits(self) -> BitQueue {
  claim result.holds_just(self, first_number_bit, attribute_count)

  BitQueue {
    first: first_number_bit,
    low: (@words[1] >> split) | (@words[2] <<% (64 - split)),
    high: (@words[2] >> split) | (@words[3] << (64 - split)),
  }
}

// Removes the lowest bit, and returns it.
pub inline fn BitQueue.pop(edit self) -> Int? {
  claim if result is some(bit) { (old self).has(bit) }
  claim every other in 0..400 {
    if (old self).has(other) { result is some(bit) and bit <= other }
  }

  claim every other in 0..400 { @has(other) == ((old self).has(other) and result != other) }

  if @low != 0 { return @first + pop_lowest(edit @low) }
  if @high != 0 { return @first + 64 + pop_lowest(edit @high) }
  none
}

// Clears the word's lowest set bit, and returns its position.
pub inline fn pop_lowest(edit word: u64) -> Int {
  require word != 0

  claim 0 <= result < 64 and has_bit(old word, result)
  claim every k in 0..64 {
    if k < result { not has_bit(old word, k) }
  }

  claim every k in 0..64 { has_bit(word, k) == (has_bit(old word, k) and k != result) }

  position = word.trailing_zeros()
  word &= word - 1
  position
}

// The rest of this file is only for the proofs.

pub spec fn BitQueue.has(self, bit: Int) -> Bool {
  has_bit(@low, bit - @first) or has_bit(@high, bit - @first - 64)
}

// Whether the queue has the bitmap's set bits from `from` up to `limit`, and no others.
pub spec fn BitQueue.holds_just(self, bitmap: Bitmap, from: Int, limit: Int) -> Bool {
  every bit in 0..400 {
    @has(bit) == (from <= bit < limit and bit < 200 and bitmap.has(bit))
  }
}
