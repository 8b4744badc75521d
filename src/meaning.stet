// What a file's bytes mean, as README.md's table of packings gives it. Claims are stated in these
// terms, which use none of the program's masks, shifts or offsets.
part proofs/meaning

import ./packing { Packing }

const all_36_bits: u64 = 0xf_ffff_ffff

// Marks the data bits of the byte at this offset in a file.
pub spec fn data_in_byte(packing: Packing, offset: Int) -> u8 {
  match packing {
    :nine => 0xff
    :five => if offset % 5 == 4 { 0x0f } else { 0xff }
    :five_left => if offset % 5 == 4 { 0xf0 } else { 0xff }
    :five_right => if offset % 5 == 0 { 0x0f } else { 0xff }
    :six => 0x3f
  }
}

// Counts the data bits in a file's first `size` bytes.
pub spec fn data_bits(packing: Packing, size: Int) -> Int {
  require size >= 0
  decreases size

  claim result == match packing {
    :nine => 8 * size
    :five | :five_left => 8 * size - 4 * (size / 5)
    :five_right => 8 * size - 4 * ((size + 4) / 5)
    :six => 6 * size
  }

  if size == 0 { return 0 }
  data_bits(packing, size - 1) + data_in_byte(packing, size - 1).count_ones()
}

// The offset of the byte that has one of a file's data bits, which are counted from its start.
pub spec fn byte_with(packing: Packing, bit: Int) -> Int {
  claim if bit >= 0 {
    result >= 0 and data_bits(packing, result) <= bit < data_bits(packing, result + 1)
  }

  match packing {
    :nine => bit / 8
    :five | :five_left => 5 * (bit / 36) + bit % 36 / 8
    :five_right => 5 * (bit / 36) + (bit % 36 + 4) / 8
    :six => bit / 6
  }
}

// A file is taken to go on with zeros.
pub spec fn byte_at(bytes: [u8], offset: Int) -> u8 {
  if 0 <= offset < bytes.size { bytes[offset] } else { 0 }
}

// The offset of the byte that has a word's first bit.
pub spec fn first_byte(packing: Packing, word: Int) -> Int {
  match packing {
    :nine => 9 * word / 2
    :five | :five_left | :five_right => 5 * word
    :six => 6 * word
  }
}

// The word that starts in the first of six bytes. The bit above it is set if an unused bit is.
pub spec fn word_of(
  packing: Packing,
  is_odd: Bool,
  a: u8,
  b: u8,
  c: u8,
  d: u8,
  e: u8,
  f: u8,
) -> u64 {
  opaque

  forty = (u64(a) << 32) | (u64(b) << 24) | (u64(c) << 16) | (u64(d) << 8) | u64(e)
  word = match packing {
    :nine => if is_odd { forty & all_36_bits } else { forty >> 4 }
    :five => ((forty >> 8) << 4) | (forty & 0xf)
    :five_left => forty >> 4
    :five_right => forty & all_36_bits
    :six => (u64(a & 63) << 30)
      | (u64(b & 63) << 24)
      | (u64(c & 63) << 18)
      | (u64(d & 63) << 12)
      | (u64(e & 63) << 6)
      | u64(f & 63)
  }

  unused: u8 = match packing {
    :nine => 0
    :five => e & 0xf0
    :five_left => e & 0x0f
    :five_right => a & 0xf0
    :six => (a | b | c | d | e | f) & 0xc0
  }

  if unused == 0 { word } else { word | (1 << 36) }
}

// The same, for the word that starts in the byte at this offset.
pub spec fn word_from(packing: Packing, bytes: [u8], at: Int, is_odd: Bool) -> u64 {
  word_of(
    packing,
    is_odd,
    byte_at(bytes, at),
    byte_at(bytes, at + 1),
    byte_at(bytes, at + 2),
    byte_at(bytes, at + 3),
    byte_at(bytes, at + 4),
    byte_at(bytes, at + 5),
  )
}

// The same, for one of the words that follow that one.
pub spec fn word_after(packing: Packing, bytes: [u8], at: Int, is_odd: Bool, count: Int) -> u64 {
  first = Int(is_odd)
  word_from(
    packing,
    bytes,
    at + first_byte(packing, first + count) - first_byte(packing, first),
    (first + count) % 2 == 1,
  )
}

// The same, for a word that's counted from the start of the file.
pub spec fn word_at(packing: Packing, bytes: [u8], word: Int) -> u64 {
  word_from(packing, bytes, first_byte(packing, word), word % 2 == 1)
}

// Two words take this many bytes.
pub spec fn word_pair_size(packing: Packing) -> Int { first_byte(packing, 2) }

// One of the bytes that hold a pair of words, with its unused bits clear.
pub spec fn byte_of_pair(packing: Packing, even: u64, odd: u64, index: Int) -> u8 {
  opaque

  require 0 <= index < word_pair_size(packing)

  (word, at) = if index < 5 { (even, index) } else { (odd, index - 5) }
  match packing {
    :nine if index < 4 => u8.wrap(even >> (28 - 8 * index))
    :nine if index == 4 => (u8.wrap(even) <<% 4) | (u8.wrap(odd >> 32) & 0xf)
    :nine => u8.wrap(odd >> (24 - 8 * at))
    :five => if at < 4 { u8.wrap(word >> (28 - 8 * at)) } else { u8.wrap(word) & 0xf }
    :five_left => if at < 4 { u8.wrap(word >> (28 - 8 * at)) } else { u8.wrap(word) <<% 4 }
    :five_right => if at > 0 { u8.wrap(word >> (32 - 8 * at)) } else { u8.wrap(word >> 32) & 0xf }
    :six if index < 6 => u8.wrap(even >> (30 - 6 * index)) & 63
    :six => u8.wrap(odd >> (66 - 6 * index)) & 63
  }
}

// The words are taken to go on with zeros too.
pub spec fn word_or_zero(words: [u64], index: Int) -> u64 {
  if 0 <= index < words.size { words[index] } else { 0 }
}

// The byte at this offset in a file that holds these words.
pub spec fn packed_byte(packing: Packing, words: [u64], offset: Int) -> u8 {
  require offset >= 0

  even = 2 * (offset / word_pair_size(packing))
  byte_of_pair(
    packing,
    word_or_zero(words, even),
    word_or_zero(words, even + 1),
    offset % word_pair_size(packing),
  )
}

// Says whether a bit of a byte is set. Bit 0 is the most significant.
spec fn is_set(byte: u8, bit: Int) -> Bool {
  require 0 <= bit < 8

  (byte & (u8(0x80) >> bit)) != 0
}

// Counts the data bits of a file that come before this bit of this byte.
spec fn data_bits_before(packing: Packing, offset: Int, bit: Int) -> Int {
  require offset >= 0, 0 <= bit < 8

  data_bits(packing, offset) + (data_in_byte(packing, offset) & ~(u8(0xff) >> bit)).count_ones()
}

// The words are the file's data bits, in order and 36 at a time.
pub proof fn words_have_the_data_bits_in_order(
  packing: Packing,
  bytes: [u8],
  offset: Int,
  bit: Int,
) {
  require 0 <= offset < bytes.size, 0 <= bit < 8, is_set(data_in_byte(packing, offset), bit)

  spec earlier = data_bits_before(packing, offset, bit)
  claim is_set(bytes[offset], bit)
    == (((word_at(packing, bytes, earlier / 36) >> (35 - earlier % 36)) & 1) == 1)

  (word, at) = (earlier / 36, first_byte(packing, earlier / 36))
  prove earlier
      == data_bits(packing, offset) + bit - data_in_byte(packing, offset).leading_zeros() by {
    cases packing, bit
  }

  prove 0 <= offset - at < 6
    and earlier % 36 == place_in_word(packing, word % 2 == 1, offset - at, bit)

  a_word_has_its_bits_in_order(
    packing,
    word % 2 == 1,
    byte_at(bytes, at),
    byte_at(bytes, at + 1),
    byte_at(bytes, at + 2),
    byte_at(bytes, at + 3),
    byte_at(bytes, at + 4),
    byte_at(bytes, at + 5),
    offset - at,
    bit,
  )
}
