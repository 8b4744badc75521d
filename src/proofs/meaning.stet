part of meaning

proof fn a_pair_keeps_its_data_bits(packing: Packing, bytes: [u8], start: Int, index: Int) {
  require 0 <= index < word_pair_size(packing)

  claim byte_of_pair(
    packing,
    word_from(packing, bytes, start, false),
    word_from(packing, bytes, start + first_byte(packing, 1), true),
    index,
  ) == (byte_at(bytes, start + index) & data_in_byte(packing, index)) by {
    cases packing, index
  }
}

pub proof fn words_keep_their_data_bits(packing: Packing, bytes: [u8], words: [u64], offset: Int) {
  require 0 <= offset < bytes.size
  require every i in 0..words.size {
    (words[i] & all_36_bits) == (word_at(packing, bytes, i) & all_36_bits)
  }

  require first_byte(packing, words.size) >= bytes.size
    or (packing is :nine
      and words.size % 2 == 1
      and first_byte(packing, words.size) == bytes.size - 1
      and (bytes[bytes.size - 1] & 0xf) == 0)

  claim packed_byte(packing, words, offset) == (bytes[offset] & data_in_byte(packing, offset))

  even = 2 * (offset / word_pair_size(packing))
  prove (word_or_zero(words, even) & all_36_bits) == (word_at(packing, bytes, even) & all_36_bits)

  prove (word_or_zero(words, even + 1) & all_36_bits)
    == (word_at(packing, bytes, even + 1) & all_36_bits)

  only_data_bits_are_packed(
    packing,
    word_or_zero(words, even),
    word_or_zero(words, even + 1),
    offset % word_pair_size(packing),
  )
  only_data_bits_are_packed(
    packing,
    word_at(packing, bytes, even),
    word_at(packing, bytes, even + 1),
    offset % word_pair_size(packing),
  )
  a_pair_keeps_its_data_bits(
    packing,
    bytes,
    first_byte(packing, even),
    offset % word_pair_size(packing),
  )
}

spec fn place_in_word(packing: Packing, is_odd: Bool, byte: Int, bit: Int) -> Int {
  8 * byte + bit - match packing {
    :nine => if is_odd { 4 } else { 0 }
    :five => if byte == 4 { 4 } else { 0 }
    :five_left => 0
    :five_right => 4
    :six => 2 * byte + 2
  }
}

proof fn a_word_has_its_bits_in_order(
  packing: Packing,
  is_odd: Bool,
  a: u8,
  b: u8,
  c: u8,
  d: u8,
  e: u8,
  f: u8,
  byte: Int,
  bit: Int,
) {
  spec place = place_in_word(packing, is_odd, byte, bit)

  require 0 <= byte < 6, 0 <= bit < 8, is_set(data_in_byte(packing, byte), bit), 0 <= place < 36

  spec word = word_of(packing, is_odd, a, b, c, d, e, f)
  claim is_set([a, b, c, d, e, f][byte], bit) == (((word >> (35 - place)) & 1) == 1)
}

// Only in `nine` does it matter whether a word is an odd one.
pub proof fn words_follow_on(packing: Packing, bytes: [u8], first: Int, is_odd: Bool, count: Int) {
  require first >= 0, count >= 0, packing is not :nine or is_odd == (first % 2 == 1)

  claim word_after(packing, bytes, first_byte(packing, first), is_odd, count)
    == word_at(packing, bytes, first + count)
}

pub proof fn eight_words_fit_in_a_vector(
  packing: Packing,
  bytes: [u8],
  at: Int,
  vector: [u8],
  is_odd: Bool,
) {
  require vector.size == 64, every k in 0..64 { vector[k] == byte_at(bytes, at + k) }

  claim every k in 0..8 {
    word_after(packing, vector, 0, is_odd, k) == word_after(packing, bytes, at, is_odd, k)
  }
}

// A slice of a file has the same words as the whole, if it starts with an even one.
pub proof fn a_slice_has_the_same_words(packing: Packing, bytes: [u8], first: Int, count: Int) {
  spec start = first_byte(packing, first)

  require first >= 0, first % 2 == 0, count >= 0, start <= bytes.size

  spec end = min(((first + count) * word_pair_size(packing) + 1) / 2, bytes.size)
  claim start <= end
  claim every i in 0..count {
    word_at(packing, bytes[start..end], i) == word_at(packing, bytes, first + i)
  }
}

pub proof fn a_cut_word_ends_in_zeros(packing: Packing, bytes: [u8], index: Int, bits: Int) {
  require index >= 0, 0 < bits < 36, data_bits(packing, bytes.size) == 36 * index + bits

  spec word = word_at(packing, bytes, index) & all_36_bits
  claim (word >> (36 - bits)) <<% (36 - bits) == word

  (at, is_odd) = (first_byte(packing, index), index % 2 == 1)

  zero_bytes_make_zero_bits(
    packing,
    is_odd,
    byte_at(bytes, at),
    byte_at(bytes, at + 1),
    byte_at(bytes, at + 2),
    byte_at(bytes, at + 3),
    byte_at(bytes, at + 4),
    bytes.size - at,
  )
}

spec fn bits_in_first_bytes(packing: Packing, is_odd: Bool, size: Int) -> Int {
  if packing is :six {
    6 * size
  } else if packing is :five_right or (packing is :nine and is_odd) {
    8 * size - 4
  } else {
    8 * size
  }
}

proof fn zero_bytes_make_zero_bits(
  packing: Packing,
  is_odd: Bool,
  a: u8,
  b: u8,
  c: u8,
  d: u8,
  e: u8,
  size: Int,
) {
  spec dropped = 36 - bits_in_first_bytes(packing, is_odd, size)

  require 1 <= size <= 5, dropped > 0
  require size > 1 or b == 0, size > 2 or c == 0, size > 3 or d == 0, size > 4 or e == 0

  spec word = word_of(packing, is_odd, a, b, c, d, e, 0) & all_36_bits
  claim (word >> dropped) <<% dropped == word by {
    unfold word_of(packing, is_odd, a, b, c, d, e, 0)
  }
}

proof fn only_data_bits_are_packed(packing: Packing, even: u64, odd: u64, index: Int) {
  require 0 <= index < word_pair_size(packing)

  claim byte_of_pair(packing, even, odd, index)
    == byte_of_pair(packing, even & all_36_bits, odd & all_36_bits, index)
}
