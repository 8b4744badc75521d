part of digits

// `trimmed` is `text` without the first bytes, for as long as those of `digits` are zero.
spec fn is_trimmed(text: u64, digits: u64, trimmed: u64, size: Int) -> Bool {
  1 <= size <= 8
    and (every j in 0..8 - size { lane_byte(digits, j) == 0 })
    and (size == 1 or lane_byte(digits, 8 - size) != 0)
    and every j in 0..size { lane_byte(trimmed, j) == lane_byte(text, 8 - size + j) }
}

proof fn trimming_a_lane(text: u64, digits: u64) {
  spec dropped = (digits | (1 << 56)).trailing_zeros() & 56
  claim is_trimmed(text, digits, text >> dropped, 8 - (dropped >> 3))
}

proof fn a_byte_goes_in_front(lane: u64, size: Int, byte: u8) {
  require 0 <= size < 8

  claim lanes.text_of((lane <<% 8) | byte, size + 1) == [byte] + lanes.text_of(lane, size)

  prove lane_byte((lane <<% 8) | byte, 0) == byte
}

proof fn the_digits_are_padded(number: Int, count: Int) {
  require number >= 0, 0 <= count <= 8
  decreases count

  claim every j in 0..count {
    padded_digits(number, count)[j] == '0' + digit_at(number, 8 - count + j)
  }

  if count > 0 { the_digits_are_padded(number / 10, count - 1) }
}

proof fn no_padding_is_left(number: Int, count: Int) {
  require 0 <= number < short_limit, 1 <= count <= 8
  require every j in 0..8 - count { digit_at(number, j) == 0 }
  require count == 1 or digit_at(number, 8 - count) != 0

  claim padded_digits(number, count) == decimal(number)
  claim count <= if number < short_limit / 10 { 6 } else { 7 }

  prove 10.power(4) == 10_000
  prove 10.power(7) == 10_000_000
  prove every j in 0..8 - count { number < 10.power(7 - j) }
}

proof fn a_number_splits(high: Int, low: Int, count: Int) {
  require high > 0, count >= 0, 0 <= low < 10.power(count)
  decreases count

  claim decimal(high * 10.power(count) + low) == decimal(high) + padded_digits(low, count)

  if count > 0 { a_number_splits(high, low / 10, count - 1) }
}

pub proof fn a_number_splits_before_seven_digits(number: Int) {
  require number >= 0

  spec low = number % short_limit
  claim decimal(number)
    == first_digits(number) + if number < short_limit { decimal(low) } else { seven_digits(low) }

  if number >= short_limit { a_number_splits(number / short_limit, low, 7) }
}

proof fn the_first_digits_are_spelled(
  number: Int,
  digits: u64,
  text: u64,
  trimmed: u64,
  size: Int,
) {
  require 0 <= number < short_limit, has_digits_of(digits, number)
  require text == (digits | (each_byte * '0')), is_trimmed(text, digits, trimmed, size)

  claim lanes.text_of(trimmed, size) == decimal(number) and size <= 7

  prove every j in 0..8 { lane_byte(text, j) == (lane_byte(digits, j) | '0') }

  the_digits_are_padded(number, size)
  no_padding_is_left(number, size)
}

proof fn the_last_digits_are_spelled(
  number: Int,
  digits: u64,
  is_continued: Bool,
  end: u8,
  text: u64,
  kept: u64,
  trimmed: u64,
  size: Int,
) {
  require 0 <= number < short_limit, has_digits_of(digits, number)
  require text == (((digits | (each_byte * '0')) >> 8) | (u64(end) << 56))
  require kept == ((digits >> 8) | (1 << 48) | u64(is_continued))
  require is_trimmed(text, kept, trimmed, size)

  claim lanes.text_of(trimmed, size)
    == (if is_continued { seven_digits(number) } else { decimal(number) }) + [end]
  claim is_continued or number >= short_limit / 10 or size <= 7

  prove every j in 0..7 { lane_byte(text, j) == (lane_byte(digits, j + 1) | '0') }
  prove every j in 0..7 { lane_byte(text, j) == '0' + digit_at(number, j + 1) }
  prove lane_byte(text, 7) == end and lane_byte(kept, 6) != 0

  the_digits_are_padded(number, size - 1)
  if is_continued {
    prove lane_byte(kept, 0) != 0
  } else {
    prove every j in 1..7 { lane_byte(kept, j - 1) == lane_byte(digits, j) }
    no_padding_is_left(number, size - 1)
  }
}
