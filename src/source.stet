// A piece of a file, read under one packing. Words and bytes are counted from the start of the
// file, which is taken to end with the piece.
import ./meaning
import ./packing { Ending, Packing, word_bits }
import ./words

const hex_digits = "0123456789abcdef"

pub type Source {
  pub readonly packing: Packing,
  bytes: [u8],
  start: Size,
  pub readonly whole_words: Size,
  pub readonly ending: Ending,
}

pub fn Source.new(packing: Packing, bytes: [u8], start: Size = 0) -> Source {
  require start % packing.pair_bytes == 0

  // Every data bit up to the piece's end is counted, apart from padding, and is in a counted word.
  claim result.bit_count() + 4 * Int(result.ending is :padding)
    == meaning.data_bits(packing, start + bytes.size)
  claim result.word_count() == (result.bit_count() + 35) / 36

  whole_words = packing.whole_words(start + bytes.size)
  Source { packing, bytes, start, whole_words, ending: packing.ending(bytes) }
}

pub fn Source.first_word(self) -> Size { @packing.whole_words(@start) }

// Returns the offset after the first `count` words, or after as much of them as the file has.
pub fn Source.end_of(self, count: Int) -> Int { min(@packing.size_of(count), @start + @bytes.size) }

// Counts the incomplete final word too, if there is one.
pub fn Source.word_count(self) -> Int { @whole_words + Int(@ending is :incomplete(_)) }

pub fn Source.bit_count(self) -> Int {
  @whole_words * word_bits + if @ending is :incomplete(bits) { bits } else { 0 }
}

// Returns the bytes of `count` words, or as many of those bytes as the file has.
pub fn Source.bytes_of(self, first: Int, count: Int) -> [u8] {
  @bytes[@packing.start_of(first) - @start..@end_of(first + count) - @start]
}

// Unpacks `count` words, or fewer at the end of the file. Only a pair of words is sure to start and
// end on a byte.
pub fn Source.unpack(self, first: Int, count: Int) -> List<u64> {
  require first % 2 == 0, count % 2 == 0

  words.unpack(@packing, @bytes_of(first, count))
}

// Returns the offset of the byte that holds a bit of a word. Bit 0 is the most significant.
pub fn Source.byte_of(self, word: Int, bit: Int = 0) -> Int {
  require word >= 0, 0 <= bit < word_bits

  // Counting the file's data bits from its start reaches this one within that byte.
  claim meaning.data_bits(@packing, result)
    <= 36 * word + bit
    < meaning.data_bits(@packing, result + 1)

  window = @packing.window_of(u64(1) << (word_bits - 1 - bit), word % 2 == 1)
  prove window.leading_zeros() / 8 == match @packing {
    :nine => (bit + 4 * (word % 2)) / 8
    :five | :five_left => bit / 8
    :five_right => (bit + 4) / 8
    :six => bit / 6
  } by {
    cases @packing, bit
  }

  @packing.start_of(word) + window.leading_zeros() / 8
}

pub fn Source.describe_stray_bits(self, word: Int, edit out: List<u8>) {
  out.extend("the packing's unused bits are set in bytes")
  for byte in @bytes_of(word, 1) {
    out.extend([' ', hex_digits[Int(byte >> 4)], hex_digits[Int(byte & 15)]])
  }
}

pub fn Source.describe_padding(self) -> Text {
  "byte {@start + @bytes.size - 1} ends with 4 zero bits of padding"
}

// Returns the bits of the incomplete final word in binary, or none if the last word is whole.
pub fn Source.incomplete_bits(self) -> Text? {
  :incomplete(bits) = @ending else return none
  word = @unpack(@whole_words.round_down(2), 2)[@whole_words % 2] & packing.word_mask
  (word >> (word_bits - bits)).to_radix(2, bits)
}

test "a bit's byte follows the packing" {
  expect Source(:nine, []).byte_of(1, 3) == 4
  expect Source(:nine, []).byte_of(1, 4) == 5
  expect Source(:five, []).byte_of(2, 32) == 14
  expect Source(:five_right, []).byte_of(2, 4) == 11
  expect Source(:six, []).byte_of(1, 35) == 11
}
