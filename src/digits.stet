// Writes eight numbers at once.
import ./lanes { Row, bytes_by, bytes_of, each_byte, ints_by, lane_byte, map16, row_by, row_of }

// Up to eight bytes of text in each lane, from its lowest byte up.
pub data Snippets { bytes: Row, sizes: [Int; 8] }

// One snippet has room for a number below this, and the byte that ends it.
pub const short_limit = 10_000_000

// Two snippets take a number below this, which is more than any word holds.
pub const long_limit = 1 << 39

// Numbers below this take a step less.
const tiny_limit = 10_000

// Returns each number's eight decimal digits, as bytes from 0 to 9. None is above `most`.
inline fn decimal_digits(numbers: [Int; 8], most: Int) -> Row {
  if most < tiny_limit {
    return digits_of_fours(row_by(k => u64(u32(numbers[k])) << 32))
  }

  digits_of_fours(row_by(k => {
    number = u32(numbers[k])
    u64(number / 10_000) | (u64(number % 10_000) << 32)
  }))
}

// Each half of a lane has a number of four digits.
inline fn digits_of_fours(halves: Row) -> Row {
  fours = bytes_of(halves)
  (hundreds, rest) = (map16(fours, (_, four) => four / 100), map16(fours, (_, four) => four % 100))
  twos = bytes_by(k => if k % 4 < 2 { hundreds[k] } else { rest[k - 2] })
  row_of(map16(twos, (_, two) => (two / 10) | ((two % 10) << 8)))
}

// Drops a lane's first bytes for as long as those of `digits` are zero. Its last is always kept.
inline fn without_leading_zeros(text: Row, digits: Row) -> Snippets {
  dropped = ints_by(k => (digits[k] | (1 << 56)).trailing_zeros() & 56)
  Snippets { bytes: row_by(k => text[k] >> dropped[k]), sizes: ints_by(k => 8 - (dropped[k] >> 3)) }
}

// Writes each number and then `end`. A lane that `is_continued` keeps all seven of its digits.
pub inline fn last_digits(
  numbers: [Int; 8],
  most: Int,
  is_continued: fn(lanes.Lane) -> Bool,
  end: u8,
) -> Snippets {
  digits = decimal_digits(numbers, most)
  text = row_by(k => ((digits[k] | (each_byte * '0')) >> 8) | (u64(end) << 56))
  without_leading_zeros(text, row_by(k => (digits[k] >> 8) | (1 << 48) | u64(is_continued(k))))
}

pub inline fn short_decimal(numbers: [Int; 8], most: Int, end: u8) -> Snippets {
  last_digits(numbers, most, _ => false, end)
}

// The first snippets have at most five bytes, and are empty for short numbers.
pub inline fn long_decimal(numbers: [Int; 8], most: Int, end: u8) -> (Snippets, Snippets) {
  // Vectors can divide numbers of 32 bits, so the power of two goes first.
  high = ints_by(k => Int(u32(numbers[k] >> 7) / 78_125))
  low = ints_by(k => numbers[k] - high[k] * short_limit)
  digits = decimal_digits(high, most / short_limit)
  first = without_leading_zeros(row_by(k => digits[k] | (each_byte * '0')), digits)
  sizes = ints_by(k => if high[k] == 0 { 0 } else { first.sizes[k] })
  (Snippets { bytes: first.bytes, sizes }, last_digits(low, short_limit, k => high[k] != 0, end))
}

// A lane that's negative needs a byte to spare.
pub inline fn Snippets.with_sign(self, is_negative: fn(lanes.Lane) -> Bool) -> Snippets {
  Snippets {
    bytes: row_by(k => if is_negative(k) { (@bytes[k] <<% 8) | '-' } else { @bytes[k] }),
    sizes: ints_by(k => @sizes[k] + Int(is_negative(k))),
  }
}

// Writes the top 24 bits of each lane as eight octal digits.
pub inline fn octal(row: Row) -> Row {
  claim every k in 0..8 {
    every j in 0..8 {
      lane_byte(result[k], j) == '0' + ((row[k] >> (61 - 3 * j)) & 7)
    }
  }

  codes = lanes.spread(row, 3)
  row_of(bytes_by(k => (codes[k] & 7) | '0'))
}
