// Writes eight numbers at once.
part proofs/digits

import ./lanes {
  Row, bytes_by, bytes_of, each_byte, ints_by, lane_byte, map16, pair_at, row_by, row_of,
}

// Up to eight bytes of text in each lane, from its lowest byte up.
pub data Snippets { bytes: Row, sizes: [Int; 8] }

pub spec fn Snippets.spelled(self, k: lanes.Lane) -> [u8] { lanes.text_of(@bytes[k], @sizes[k]) }

// One snippet has room for a number below this, and the byte that ends it.
pub const short_limit = 10_000_000

// Two snippets take a number below this, which is more than any word holds.
pub const long_limit = 1 << 39

// Numbers below this take a step less.
const tiny_limit = 10_000

// One of a number's last eight decimal digits, counted from the left.
spec fn digit_at(number: Int, index: Int) -> Int {
  match index {
    0 => number / 10_000_000 % 10
    1 => number / 1_000_000 % 10
    2 => number / 100_000 % 10
    3 => number / 10_000 % 10
    4 => number / 1000 % 10
    5 => number / 100 % 10
    6 => number / 10 % 10
    else => number % 10
  }
}

spec fn has_digits_of(lane: u64, number: Int) -> Bool {
  every j in 0..8 { lane_byte(lane, j) == digit_at(number, j) }
}

// A number's last digits, with leading zeros.
spec fn padded_digits(number: Int, count: Int) -> [u8] {
  require number >= 0
  decreases count

  claim result.size == max(count, 0)

  if count <= 0 {
    []
  } else {
    padded_digits(number / 10, count - 1) + [u8('0' + number % 10)]
  }
}

pub spec fn seven_digits(number: Int) -> [u8] {
  require number >= 0

  padded_digits(number, 7)
}

// The digits that come before those seven.
pub spec fn first_digits(number: Int) -> [u8] {
  if number < short_limit { [] } else { decimal(number / short_limit) }
}

// Returns each number's eight decimal digits, as bytes from 0 to 9. None is above `most`.
inline fn decimal_digits(numbers: [Int; 8], most: Int) -> Row {
  proved require every k in 0..8 { 0 <= numbers[k] <= most and numbers[k] < short_limit }

  claim every k in 0..8 { has_digits_of(result[k], numbers[k]) }

  if most < tiny_limit {
    return digits_of_fours(row_by(k => u64(u32(numbers[k])) << 32))
  }

  digits_of_fours(row_by(k => {
    number = u32(numbers[k])
    u64(number / 10_000) | (u64(number % 10_000) << 32)
  }))
}

// Each half of a lane has a number of four digits.
inline fn digits_of_fours(halves: Row) -> Row {
  proved require every k in 0..8 {
    halves[k] % (1 << 32) < 10_000 and halves[k] / (1 << 32) < 10_000
  }

  claim every k in 0..8 {
    has_digits_of(result[k], halves[k] % (1 << 32) * 10_000 + halves[k] / (1 << 32))
  }

  fours = bytes_of(halves)
  (hundreds, rest) = (map16(fours, (_, four) => four / 100), map16(fours, (_, four) => four % 100))
  twos = bytes_by(k => if k % 4 < 2 { hundreds[k] } else { rest[k - 2] })
  prove every k in 0..8 {
    pair_at(fours, 4 * k) == halves[k] % (1 << 32)
      and pair_at(fours, 4 * k + 2) == halves[k] / (1 << 32)
  }

  prove every i in 0..16 {
    pair_at(twos, 2 * i) == pair_at(fours, 2 * i) / 100
      and pair_at(twos, 2 * i + 1) == pair_at(fours, 2 * i) % 100
  }

  ones = map16(twos, (_, two) => (two / 10) | ((two % 10) << 8))
  prove every i in 0..32 {
    ones[2 * i] == pair_at(twos, i) / 10 and ones[2 * i + 1] == pair_at(twos, i) % 10
  }

  row_of(ones)
}

// Drops a lane's first bytes for as long as those of `digits` are zero. Its last is always kept.
inline fn without_leading_zeros(text: Row, digits: Row) -> Snippets {
  claim every k in 0..8 {
    is_trimmed(text[k], digits[k], result.bytes[k], result.sizes[k])
  } by {
    trimming_a_lane(text[k], digits[k])
  }

  dropped = ints_by(k => (digits[k] | (1 << 56)).trailing_zeros() & 56)
  Snippets { bytes: row_by(k => text[k] >> dropped[k]), sizes: ints_by(k => 8 - (dropped[k] >> 3)) }
}

// Writes each number and then `end`. A lane that `is_continued` keeps all seven of its digits.
pub inline fn last_digits(
  numbers: [Int; 8],
  most: Int,
  is_continued: fn(lanes.Lane) -> Bool,
  end: u8,
) -> Snippets {
  proved require every k in 0..8 { 0 <= numbers[k] <= most and numbers[k] < short_limit }

  claim every k in 0..8 {
    result.spelled(k)
      == (if is_continued(k) { seven_digits(numbers[k]) } else { decimal(numbers[k]) }) + [end]
  }

  claim every k in 0..8 {
    1 <= result.sizes[k] <= if is_continued(k) or numbers[k] >= short_limit / 10 { 8 } else { 7 }
  }

  digits = decimal_digits(numbers, most)
  text = row_by(k => ((digits[k] | (each_byte * '0')) >> 8) | (u64(end) << 56))
  kept = row_by(k => (digits[k] >> 8) | (1 << 48) | u64(is_continued(k)))
  snippets = without_leading_zeros(text, kept)
  prove every k in 0..8 {
    snippets.spelled(k)
        == (if is_continued(k) { seven_digits(numbers[k]) } else { decimal(numbers[k]) }) + [end]
      and 1
        <= snippets.sizes[k]
        <= if is_continued(k) or numbers[k] >= short_limit / 10 { 8 } else { 7 }
  } by {
    the_last_digits_are_spelled(
      numbers[k],
      digits[k],
      is_continued(k),
      end,
      text[k],
      kept[k],
      snippets.bytes[k],
      snippets.sizes[k],
    )
  }

  snippets
}

pub inline fn short_decimal(numbers: [Int; 8], most: Int, end: u8) -> Snippets {
  proved require every k in 0..8 { 0 <= numbers[k] <= most and numbers[k] < short_limit }

  claim every k in 0..8 { result.spelled(k) == decimal(numbers[k]) + [end] }
  claim every k in 0..8 {
    1 <= result.sizes[k] <= if numbers[k] >= short_limit / 10 { 8 } else { 7 }
  }

  last_digits(numbers, most, _ => false, end)
}

// The first snippets have at most five bytes, and are empty for short numbers.
pub inline fn long_decimal(numbers: [Int; 8], most: Int, end: u8) -> (Snippets, Snippets) {
  proved require every k in 0..8 { 0 <= numbers[k] <= most and numbers[k] < long_limit }

  claim every k in 0..8 {
    result.0.spelled(k) + result.1.spelled(k) == decimal(numbers[k]) + [end]
  } by {
    a_number_splits_before_seven_digits(numbers[k])
  }

  claim every k in 0..8 { result.0.spelled(k) == first_digits(numbers[k]) }
  claim every k in 0..8 { 0 <= result.0.sizes[k] <= 7 and 1 <= result.1.sizes[k] <= 8 }

  // Vectors can divide numbers of 32 bits, so the power of two goes first.
  high = ints_by(k => Int(u32(numbers[k] >> 7) / 78_125))
  low = ints_by(k => numbers[k] - high[k] * short_limit)
  digits = decimal_digits(high, most / short_limit)
  text = row_by(k => digits[k] | (each_byte * '0'))
  first = without_leading_zeros(text, digits)
  prove every k in 0..8 {
    first.spelled(k) == decimal(high[k]) and 1 <= first.sizes[k] <= 7
  } by {
    the_first_digits_are_spelled(high[k], digits[k], text[k], first.bytes[k], first.sizes[k])
  }

  sizes = ints_by(k => if high[k] == 0 { 0 } else { first.sizes[k] })
  (Snippets { bytes: first.bytes, sizes }, last_digits(low, short_limit, k => high[k] != 0, end))
}

// A lane that's negative needs a byte to spare.
pub inline fn Snippets.with_sign(self, is_negative: fn(lanes.Lane) -> Bool) -> Snippets {
  proved require every k in 0..8 { 0 <= @sizes[k] <= 8 - Int(is_negative(k)) }

  claim every k in 0..8 {
    result.spelled(k) == if is_negative(k) { ['-'] + @spelled(k) } else { @spelled(k) }
  } by {
    a_byte_goes_in_front(@bytes[k], min(@sizes[k], 7), '-')
  }

  claim every k in 0..8 { 0 <= result.sizes[k] <= 8 }

  Snippets {
    bytes: row_by(k => if is_negative(k) { (@bytes[k] <<% 8) | '-' } else { @bytes[k] }),
    sizes: ints_by(k => @sizes[k] + Int(is_negative(k))),
  }
}

// Writes the top 24 bits of each lane as eight octal digits.
pub inline fn octal(row: Row) -> Row {
  claim every k in 0..8 {
    every j in 0..8 {
      lane_byte(result[k], j) == '0' + ((row[k] >> (61 - 3 * j)) & 7)
    }
  }

  codes = lanes.spread(row, 3)
  row_of(bytes_by(k => (codes[k] & 7) | '0'))
}
