// Splits words into characters and looks them up, with vector instructions.
import ./charset { CodeBits }
import ./packing { word_bits }

// A byte for each code of the widest character set.
pub type Lookup = [u8; 512]

// Replaces each word with the lookups of its characters, a byte for each, with the first character
// in the lowest byte. The bytes after a word's last character get the lookup of code 0.
pub simd fn translate(edit words: [u64], bits: CodeBits, lookup: Lookup) {
  require words.size % 4 == 0

  // Each arm passes a literal, so that its shifts are constant.
  match bits {
    6 => translate_by_shuffles(edit words, 6, lookup)
    7 => translate_by_shuffles(edit words, 7, lookup)
    8 => translate_by_loads(edit words, 8, lookup)
    else => translate_by_loads(edit words, 9, lookup)
  }
}

inline fn code_at(word: u64, bits: CodeBits, index: Int) -> u64 {
  if index >= word_bits / bits { return 0 }
  (word >> (word_bits - bits * (index + 1))) & ((u64(1) << bits) - 1)
}

// A shuffle can read a table of 64 bytes, so seven-bit codes take two.
inline fn translate_by_shuffles(edit words: [u64], bits: CodeBits, lookup: Lookup) {
  var low = [u8(0); 64], high = [u8(0); 64]
  for k in 0..64 { low[k] = lookup[k] }
  for k in 0..64 { high[k] = lookup[64 + k] }

  for row_index in 0..words.size / 4 {
    var row = [u64(0); 4], codes = [u8(0); 32], found = [u8(0); 32]
    for k in 0..4 { row[k] = spread(words[row_index * 4 + k], bits) }
    for k in 0..4 { codes.store_le64(k * 8, row[k]) }
    for k in 0..32 { found[k] = low[Int(codes[k] & 63)] }
    if bits == 7 {
      var upper = [u8(0); 32]
      for k in 0..32 { upper[k] = high[Int(codes[k] & 63)] }
      for k in 0..32 {
        found[k] = if codes[k] < 64 { found[k] } else { upper[k] }
      }
    }

    for k in 0..4 { words[row_index * 4 + k] = found.load_le64(k * 8) }
  }
}

// Gives each of a word's codes a byte of its own.
inline fn spread(word: u64, bits: CodeBits) -> u64 {
  code_at(word, bits, 0)
    | (code_at(word, bits, 1) << 8)
    | (code_at(word, bits, 2) << 16)
    | (code_at(word, bits, 3) << 24)
    | (code_at(word, bits, 4) << 32)
    | (code_at(word, bits, 5) << 40)
}

// Wider codes would take up to eight tables for only four characters a word, so vectors split the
// words and each code is then loaded by itself.
inline fn translate_by_loads(edit words: [u64], bits: CodeBits, lookup: Lookup) {
  filler = u64(lookup[0]) * 0x0101_0101_0000_0000
  for row_index in 0..words.size / 4 {
    var codes = [[u64(0); 4]; 4], row = [filler; 4]
    for index in 0..4 {
      for k in 0..4 {
        codes[index][k] = code_at(words[row_index * 4 + k], bits, index)
      }

      for k in 0..4 { row[k] |= u64(lookup[Int(codes[index][k])]) << (8 * index) }
    }

    for k in 0..4 { words[row_index * 4 + k] = row[k] }
  }
}
