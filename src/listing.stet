// A word listing has a line of twelve octal digits for each word. An incomplete final word is
// written in binary after "bits", and a remark follows a #.
import ./packing { Packing, word_bits }
import ./source { Source }
import ./words

const octal_digits = 12
const block_words = 8192

// Passes the listing to `add` in pieces, and returns the number of doubtful words.
pub fn write<E>(source: Source, add: fn([u8]) fails E) -> Int {
  var doubts = 0, text = List<u8>()
  for first in 0..source.word_count() by block_words {
    text.clear()
    for offset, word in source.unpack(first, block_words) {
      index = first + offset
      has_stray_bits = (word & words.stray_flag) != 0
      if index < source.whole_words and not has_stray_bits {
        text.extend(octal(word))
      } else {
        text.extend(doubtful_line(source, index, word))
        doubts += 1
      }

      text.push('\n')
    }

    add(text)
  }

  if source.ending is :padding { add("# {source.describe_padding()}\n") }

  doubts
}

inline fn octal(word: u64) -> [u8; octal_digits] {
  var digits = [u8(0); octal_digits]
  for k in 0..octal_digits { digits[k] = '0' + u8((word >> (33 - 3 * k)) & 7) }
  digits
}

fn doubtful_line(source: Source, index: Int, word: u64) -> Text {
  var value = octal(word).utf8_lossy(), remarks = List<Text>()
  if index == source.whole_words and source.incomplete_bits() is some(bits) {
    value = "bits {bits}"
    remarks.push("the final word is incomplete")
  }

  if (word & words.stray_flag) != 0 { remarks.push(source.describe_stray_bits(index)) }

  "{value} # word {index}, byte {source.byte_of(index)}: {remarks.join("; ")}"
}

pub table Problem | message: Str {
  not_a_word      | "expected 12 octal digits, or 'bits' and 1 to 35 binary digits"
  after_the_end   | "nothing can follow an incomplete word"
  off_a_byte      | "in this packing, the incomplete word wouldn't end at the end of a byte"
}

pub data Error { line: Int, problem: Problem }

// Returns the bytes that hold a listing's words in this packing.
pub fn repack(listing: [u8], packing: Packing) -> List<u8> {
  var found = List<u64>(), line = 0
  var incomplete: Incomplete? = none
  for text in listing.split('\n') {
    line += 1
    value = text.cut('#').0.trim()
    if value.is_empty() { continue }
    if incomplete is not none { fail Error { line, problem: :after_the_end } }

    if value.size == octal_digits and value.parse_digits_u64(8) is some(word) {
      found.push(word)
    } else if value.strip_prefix("bits ") is some(digits)
        and digits.size < word_bits
        and digits.parse_digits_u64(2) is some(bits) {
      found.push(bits << (word_bits - digits.size))
      incomplete = Incomplete { line, bits: digits.size }
    } else {
      fail Error { line, problem: :not_a_word }
    }
  }

  var bytes = words.pack(packing, found)
  if incomplete is some(last) {
    size = size_with(packing, found.size - 1, last.bits)
    bytes.truncate(size else fail Error { line: last.line, problem: :off_a_byte })
  }

  bytes
}

type Incomplete { line: Int, bits: Int }

// Returns the size of a file that holds exactly these whole words and extra bits, if one can.
fn size_with(packing: Packing, whole_words: Int, extra_bits: Int) -> Int? {
  for size in 1..=6 {
    if packing.data_bits_in(size, whole_words % 2 == 1) == extra_bits {
      return packing.start_of(whole_words) + size
    }
  }

  none
}
