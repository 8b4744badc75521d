// Splits words into characters and looks them up, with vector instructions.
import ./charset { CodeBits }
import ./lanes { ByteRow, Row, bytes_by, bytes_of, map16 }
import ./packing { word_bits }

// A byte for each code of the widest character set.
pub type Lookup = [u8; 512]

// The codes of eight words, with a word's first in the lowest byte of its lane. The bytes after its
// last have code 0. A byte of `low` ends with its code's last bit, and one of `high` a bit sooner.
pub type Codes { low: ByteRow, high: ByteRow }

// Each lane's characters start at its top bit, and the bits after them have to be zero. Pass a
// literal for `bits`, here and in `look_up`, so that the shuffles and shifts are constant.
pub inline fn split(row: Row, bits: CodeBits) -> Codes {
  Codes { low: spread_codes(row, bits, 0), high: spread_codes(row, bits, 1) }
}

// Gives each code a byte, after dropping its last `dropped` bits.
inline fn spread_codes(row: Row, bits: CodeBits, dropped: Int) -> ByteRow {
  (even, odd) = (alternate_codes(row, bits, dropped, 0), alternate_codes(row, bits, dropped, 1))
  bytes_by(k => if k % 2 == 0 { even[k] } else { odd[k - 1] })
}

// Gives every other code the two bytes that it's in, and shifts it to their end. Codes past the end
// of a lane are taken from its lowest byte, which is zero.
inline fn alternate_codes(row: Row, bits: CodeBits, dropped: Int, first: Int) -> ByteRow {
  bytes = bytes_of(row)
  pairs = bytes_by(k => bytes[k / 8 * 8 + max(6 + k % 2 - bits * (k % 8 / 2 * 2 + first) / 8, 0)])
  map16(pairs, (k, pair) => pair >> (16 - bits + dropped - bits * (k % 4 * 2 + first) % 8))
}

// A shuffle can read a table of 128 bytes, so wider codes choose among several.
pub inline fn Codes.look_up(self, bits: CodeBits, lookup: Lookup) -> ByteRow {
  first = shuffle(lookup, 0, if bits == 6 { 63 } else { 127 }, @low)
  if bits <= 7 { return first }

  lower = choose(@low, first, shuffle(lookup, 128, 127, @low))
  if bits == 8 { return lower }

  upper = choose(@low, shuffle(lookup, 256, 127, @low), shuffle(lookup, 384, 127, @low))
  choose(@high, lower, upper)
}

inline fn shuffle(lookup: Lookup, start: Int, mask: u8, codes: ByteRow) -> ByteRow {
  var part = [u8(0); 128]
  for k in 0..128 { part[k] = lookup[start + k] }
  bytes_by(k => part[Int(codes[k] & mask)])
}

inline fn choose(top_bits: ByteRow, if_clear: ByteRow, if_set: ByteRow) -> ByteRow {
  bytes_by(k => if top_bits[k] < 128 { if_clear[k] } else { if_set[k] })
}

// Replaces each word with the lookups of its characters, a byte for each, with the first character
// in the lowest byte. The bytes after a word's last character get the lookup of code 0.
pub simd fn translate(edit words: [u64], bits: CodeBits, lookup: Lookup) {
  require words.size % 4 == 0

  // Each arm passes a literal, so that its shifts are constant.
  match bits {
    6 => translate_by_shuffles(edit words, 6, lookup)
    7 => translate_by_shuffles(edit words, 7, lookup)
    8 => translate_by_loads(edit words, 8, lookup)
    else => translate_by_loads(edit words, 9, lookup)
  }
}

inline fn code_at(word: u64, bits: CodeBits, index: Int) -> u64 {
  if index >= word_bits / bits { return 0 }
  (word >> (word_bits - bits * (index + 1))) & ((u64(1) << bits) - 1)
}

// A shuffle can read a table of 64 bytes, so seven-bit codes take two.
inline fn translate_by_shuffles(edit words: [u64], bits: CodeBits, lookup: Lookup) {
  var low = [u8(0); 64], high = [u8(0); 64]
  for k in 0..64 { low[k] = lookup[k] }
  for k in 0..64 { high[k] = lookup[64 + k] }

  for row_index in 0..words.size / 4 {
    var row = [u64(0); 4], codes = [u8(0); 32], found = [u8(0); 32]
    for k in 0..4 { row[k] = spread(words[row_index * 4 + k], bits) }
    for k in 0..4 { codes.store_le64(k * 8, row[k]) }
    for k in 0..32 { found[k] = low[Int(codes[k] & 63)] }
    if bits == 7 {
      var upper = [u8(0); 32]
      for k in 0..32 { upper[k] = high[Int(codes[k] & 63)] }
      for k in 0..32 {
        found[k] = if codes[k] < 64 { found[k] } else { upper[k] }
      }
    }

    for k in 0..4 { words[row_index * 4 + k] = found.load_le64(k * 8) }
  }
}

// Gives each of a word's codes a byte of its own.
inline fn spread(word: u64, bits: CodeBits) -> u64 {
  code_at(word, bits, 0)
    | (code_at(word, bits, 1) << 8)
    | (code_at(word, bits, 2) << 16)
    | (code_at(word, bits, 3) << 24)
    | (code_at(word, bits, 4) << 32)
    | (code_at(word, bits, 5) << 40)
}

// Wider codes would take up to eight tables for only four characters a word, so vectors split the
// words and each code is then loaded by itself.
inline fn translate_by_loads(edit words: [u64], bits: CodeBits, lookup: Lookup) {
  filler = u64(lookup[0]) * 0x0101_0101_0000_0000
  for row_index in 0..words.size / 4 {
    var codes = [[u64(0); 4]; 4], row = [filler; 4]
    for index in 0..4 {
      for k in 0..4 {
        codes[index][k] = code_at(words[row_index * 4 + k], bits, index)
      }

      for k in 0..4 { row[k] |= u64(lookup[Int(codes[index][k])]) << (8 * index) }
    }

    for k in 0..4 { words[row_index * 4 + k] = row[k] }
  }
}
