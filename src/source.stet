// A piece of one of a file's parts, read under one packing. With no restarts, the part is the whole
// file. Words and bytes are counted from the start of the part, which is taken to end with the
// piece, and `origin` is added to each position that's written.
import ./input { Window }
import ./meaning
import ./packing { Ending, Packing, word_bits }
import ./pieces { Pieces }
import ./words

const hex_digits = "0123456789abcdef"
const stray_heading = "the packing's unused bits are set in bytes"

// Counts the bytes, the words and the records that come before a part.
pub data Origin { byte: Size = 0, word: Size = 0, record: Size = 0 }

pub type Source {
  pub readonly origin: Origin,
  pub readonly packing: Packing,
  pub readonly bytes: [u8],
  pub readonly start: Size,
  pub readonly whole_words: Size,
  pub readonly ending: Ending,
}
  claim @start % @packing.word_pair_bytes == 0
  claim @whole_words == @first_word() + @packing.whole_words(@bytes.size)
  claim @ending == @packing.ending(@bytes)

// One of the piece's words, with its `stray_flag`.
pub spec fn Source.word(self, index: Int) -> u64 {
  meaning.word_at(@packing, @bytes, index - @first_word())
}

// The top bits of a word, as digits of one bit or of three.
pub spec fn digits_of(word: u64, bits: Int, count: Int) -> [u8] {
  opaque

  require bits is 1 | 3, 0 <= bits * count <= 36

  claim result.size == count
  claim every k in 0..count { result[k] == digit_in(word, bits, k) }

  range_list(0, count).map(k => digit_in(word, bits, k))
}

pub spec fn digit_in(word: u64, bits: Int, index: Int) -> u8 {
  '0' + (u8.wrap(word >> (36 - bits * (index + 1)).clamp(0, 36)) & if bits == 1 { 1 } else { 7 })
}

pub fn Source.new(
  packing: Packing,
  bytes: [u8],
  start: Size = 0,
  origin: Origin = Origin {},
) -> Source {
  require start % packing.word_pair_bytes == 0

  claim result.packing == packing and result.bytes == bytes and result.start == start
  claim result.origin == origin

  whole_words = packing.whole_words(start + bytes.size)
  Source { origin, packing, bytes, start, whole_words, ending: packing.ending(bytes) }
}

pub fn Source.of_piece(
  packing: Packing,
  pieces: Pieces,
  index: Size,
  window: Window,
  origin: Origin = Origin {},
) -> Source {
  // A window that stopped short would look like the end of the part, and words would be lost.
  require window.end() >= origin.byte + pieces.end_of(index)

  claim result.packing == packing and result.start == index * pieces.piece_size
  claim result.origin == origin
  claim every file: List<u8> {
    if window.is_on(file) and file.size >= origin.byte + pieces.total_size {
      result.bytes == pieces.bytes_of(file[origin.byte..][..pieces.total_size], index)
    }
  }

  start = pieces.start_of(index)
  bytes = window.between(origin.byte + start, origin.byte + pieces.end_of(index))
  Source(packing, bytes, start, origin)
}

// A piece ends after a pair of words, unless its part ends there.
pub spec fn Source.is_piece_of(self, whole: Source) -> Bool {
  end = @start + @bytes.size
  whole.start == 0
    and @packing == whole.packing
    and end <= whole.bytes.size
    and @bytes == whole.bytes[@start..end]
    and (end == whole.bytes.size or @bytes.size % @packing.word_pair_bytes == 0)
}

// Cutting a part into pieces changes no word, and doesn't make one look incomplete.
pub proof fn a_piece_reads_as_the_whole_does(piece: Source, whole: Source) {
  require piece.is_piece_of(whole)

  claim if piece.start + piece.bytes.size == whole.bytes.size {
    piece.whole_words == whole.whole_words and piece.ending == whole.ending
  } else {
    piece.whole_words <= whole.whole_words and piece.ending is :exact
  }

  claim every i in piece.first_word()..piece.word_count() { piece.word(i) == whole.word(i) }

  count = (2 * piece.bytes.size + piece.packing.word_pair_bytes - 1) / piece.packing.word_pair_bytes
  prove piece.first_word() % 2 == 0
    and meaning.first_byte(piece.packing, piece.first_word()) == piece.start

  prove piece.word_count() <= piece.first_word() + count
  prove piece.start + piece.bytes.size == min(
    ((piece.first_word() + count) * meaning.word_pair_size(piece.packing) + 1) / 2,
    whole.bytes.size,
  )

  meaning.a_slice_has_the_same_words(piece.packing, whole.bytes, piece.first_word(), count)
}

pub fn Source.first_word(self) -> Size { @packing.whole_words(@start) }

pub fn Source.restarts_at(self, record: Int) -> Bool { record == 0 and @origin.byte > 0 }

// Returns the offset after the first `count` words, or after as much of them as the part has.
pub fn Source.end_of(self, count: Int) -> Int { min(@packing.size_of(count), @start + @bytes.size) }

// Counts the incomplete final word too, if there is one.
pub fn Source.word_count(self) -> Int { @whole_words + Int(@ending is :incomplete(_)) }

pub fn Source.bit_count(self) -> Int {
  @whole_words * word_bits + if @ending is :incomplete(bits) { bits } else { 0 }
}

// Every data bit up to the piece's end is counted, apart from padding, and is in a counted word.
pub proof fn no_bit_is_left_out(source: Source) {
  claim source.bit_count() + 4 * Int(source.ending is :padding)
    == meaning.data_bits(source.packing, source.start + source.bytes.size)

  claim source.word_count() == (source.bit_count() + 35) / 36
}

// Returns the bytes of `count` words, or as many of those bytes as the part has.
pub fn Source.bytes_of(self, first: Int, count: Int) -> [u8] {
  claim result.size
    == min(((first + count) * @packing.word_pair_bytes + 1) / 2, @start + @bytes.size)
      - meaning.first_byte(@packing, first)
  claim if first % 2 == 0 {
    every i in 0..count { meaning.word_at(@packing, result, i) == @word(first + i) }
  } by {
    prove @first_word() % 2 == 0 and meaning.first_byte(@packing, @first_word()) == @start

    if count > 0 {
      meaning.a_slice_has_the_same_words(@packing, @bytes, first - @first_word(), count)
    }
  }

  @bytes[@packing.start_of(first) - @start..@end_of(first + count) - @start]
}

// Unpacks `count` words, or fewer at the end of the part. Only a pair of words is sure to start and
// end on a byte.
pub fn Source.unpack(self, first: Int, count: Int) -> List<u64> {
  require first % 2 == 0, count % 2 == 0

  claim if count >= 0 { result.size == min(count, @word_count() - first) }
  claim every i in 0..min(result.size, count) { result[i] == @word(first + i) }

  words.unpack(@packing, @bytes_of(first, count))
}

// Returns the offset of the byte that holds a bit of a word. Bit 0 is the most significant.
pub fn Source.byte_of(self, word: Int, bit: Int = 0) -> Int {
  require word >= 0, 0 <= bit < word_bits

  claim if bit == 0 { result == meaning.first_byte(@packing, word) }
  claim result == meaning.byte_with(@packing, 36 * word + bit)

  window = @packing.window_of(u64(1) << (word_bits - 1 - bit), word % 2 == 1)
  prove window.leading_zeros() / 8 == match @packing {
    :nine => (bit + 4 * (word % 2)) / 8
    :five | :five_left => bit / 8
    :five_right => (bit + 4) / 8
    :six => bit / 6
  }

  @packing.start_of(word) + window.leading_zeros() / 8
}

pub spec fn Source.stray_remark(self, word: Int) -> [u8] {
  opaque

  claim not result.has('\n')

  size = @bytes.size
  from = (meaning.first_byte(@packing, word) - @start).clamp(0, size)
  to = (((word + 1) * @packing.word_pair_bytes + 1) / 2 - @start).clamp(from, size)
  stray_heading.bytes + @bytes[from..to].flat_map(byte => in_hex(byte))
}

spec fn in_hex(byte: u8) -> [u8] {
  claim not result.has('\n')

  [' ', hex_digits[byte / 16], hex_digits[byte % 16]]
}

pub fn Source.describe_stray_bits(self, word: Int, edit out: List<u8>) {
  claim out == old out + @stray_remark(word)

  out.extend(stray_heading)
  bytes = @bytes_of(word, 1)
  for at, byte in bytes {
    invariant out == old out + stray_heading.bytes + bytes[..at].flat_map(each => in_hex(each))

    hex = [' ', hex_digits[Int(byte >> 4)], hex_digits[Int(byte & 15)]]
    out.extend(hex)
  }
}

pub fn Source.describe_padding(self) -> Text {
  "byte {@origin.byte + @start + @bytes.size - 1} ends with 4 zero bits of padding"
}

// Returns the bits of the incomplete final word in binary, or none if the last word is whole.
pub fn Source.incomplete_bits(self) -> Text? {
  claim match @ending {
    :incomplete(bits) =>
      result is some(text) and text.bytes == digits_of(@word(@whole_words), 1, bits)
    :exact | :padding => result is none
  }

  :incomplete(bits) = @ending else return none
  word = @unpack(@whole_words.round_down(2), 2)[@whole_words % 2]
  var text = ""
  for bit in 0..bits {
    invariant text.size == bit and every k in 0..bit { text[k] == digit_in(word, 1, k) }

    text.push(if ((word >> (word_bits - 1 - bit)) & 1) == 1 { '1' } else { '0' })
  }

  text
}

test "a bit's byte follows the packing" {
  expect Source(:nine, []).byte_of(1, 3) == 4
  expect Source(:nine, []).byte_of(1, 4) == 5
  expect Source(:five, []).byte_of(2, 32) == 14
  expect Source(:five_right, []).byte_of(2, 4) == 11
  expect Source(:six, []).byte_of(1, 35) == 11
}
