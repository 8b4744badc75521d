part of repacking

// The line at this offset has the word's twelve digits, and nothing else.
spec fn is_plain_line(text: [u8], at: Int, word: u64) -> Bool {
  opaque

  0 <= at <= text.size - 13
    and word < 1 << 36
    and text[at..at + 12] == digits_of(word, 3, 12)
    and text[at + 12] == '\n'
}

spec fn has_plain_lines(text: [u8], found: [u64], count: Int) -> Bool {
  count <= found.size
    and 13 * count <= text.size
    and every i in 0..count { is_plain_line(text, 13 * i, found[i]) }
}

proof fn lanes_spell_their_word(head: u64, tail: u64) {
  require wrong_bits(head, tail) == 0

  spec word = word_in_line(head, tail)
  claim word < 1 << 36 and lane_byte(tail, 0) == '\n'
  claim every j in 0..12 {
    digit_in(word, 3, j) == if j < 8 { lane_byte(head, 7 - j) } else { lane_byte(tail, 12 - j) }
  } by {
    cases j
  }
}

proof fn a_line_is_plain(text: [u8], at: Int, head: u64, tail: u64) {
  require 0 <= at <= text.size - 13, wrong_bits(head, tail) == 0
  require every j in 0..8 { lane_byte(head, j) == text[at + 7 - j] }
  require every j in 0..8 { lane_byte(tail, j) == text[at + 12 - j] }

  claim is_plain_line(text, at, word_in_line(head, tail))

  lanes_spell_their_word(head, tail)
  prove every j in 0..12 { text[at + j] == digit_in(word_in_line(head, tail), 3, j) }
  prove text[at..at + 12] == digits_of(word_in_line(head, tail), 3, 12)
}

proof fn digits_read_back(word: u64, bits: Int, count: Int) {
  require bits is 1 | 3, 0 <= bits * count <= 36
  decreases count

  claim value_of_digits(digits_of(word, bits, count), 1 << bits)
      == (word & packing.word_mask) >> (36 - bits * count) by {
    cases bits
  }

  claim every digit in digits_of(word, bits, count) { '0' <= digit < '0' + (1 << bits) }

  if count > 0 {
    digits_read_back(word, bits, count - 1)
    one_more_digit(word, bits, count)
    prove digits_of(word, bits, count)[..count - 1] == digits_of(word, bits, count - 1)
  }
}

proof fn one_more_digit(word: u64, bits: Int, count: Int) {
  require bits is 1 | 3, 0 < bits * count <= 36

  spec data = word & packing.word_mask
  claim data >> (36 - bits * count)
      == (data >> (36 - bits * (count - 1))) * (1 << bits)
        + digit_of(digit_in(word, bits, count - 1)) by {
    cases bits, count
  }
}

proof fn a_word_is_read(reading: Reading, word: u64) {
  require reading.cut_bits is none

  claim reading.after_value(digits_of(word, 3, 12)) == Reading {
    ..reading,
    words: reading.words + [word & packing.word_mask],
    lines: reading.lines + 1,
  }

  digits_read_back(word, 3, 12)
  unfold reading.after_value(digits_of(word, 3, 12))
}

// Neither a remark nor the spaces before it are part of a line's value.
proof fn a_value_is_found(value: [u8], remark: [u8]) {
  require value.size > 0, value[0] > ' ', value[value.size - 1] > ' ', not value.has('#')

  claim value_in(value) == value
  claim value_in(value + " #".bytes + remark) == value

  line = value + " #".bytes + remark
  prove first_of(value, '#') == value.size
  prove line[value.size + 1] == '#' and first_of(line, '#') == value.size + 1
  prove line[..value.size + 1] == value + [' ']
}

proof fn a_line_is_read(reading: Reading, line: [u8], rest: [u8]) {
  require reading.problem is none, not line.has('\n')

  claim reading.after(line + ['\n'] + rest) == reading.after_value(value_in(line)).after(rest)

  text = line + ['\n'] + rest
  prove text[line.size] == '\n' and first_of(text, '\n') == line.size
  prove text[..line.size] == line and text[line.size + 1..] == rest
}

proof fn plain_lines_are_read(reading: Reading, text: [u8], found: [u64], count: Int) {
  require count >= 0, has_plain_lines(text, found, count)
  require reading.cut_bits is none, reading.problem is none
  decreases count

  claim reading.after(text)
    == Reading { words: reading.words + found[..count], lines: reading.lines + count }.after(
      text[13 * count..]
    )

  if count > 0 {
    (word, at) = (found[count - 1], 13 * (count - 1))
    before = Reading { words: reading.words + found[..count - 1], lines: reading.lines + count - 1 }
    plain_lines_are_read(reading, text, found, count - 1)
    unfold is_plain_line(text, at, word)
    prove text[at..] == digits_of(word, 3, 12) + ['\n'] + text[13 * count..]
    prove before.words + [word & packing.word_mask] == reading.words + found[..count]
    digits_read_back(word, 3, 12)
    a_value_is_found(digits_of(word, 3, 12), [])
    a_line_is_read(before, digits_of(word, 3, 12), text[13 * count..])
    a_word_is_read(before, word)
  }
}

proof fn a_short_number_fits(digits: [u8], bits: Int) {
  require bits is 1 | 3
  decreases digits.size

  claim if bits * digits.size <= 36 and every digit in digits { digit_of(digit) < 1 << bits } {
    value_of_digits(digits, 1 << bits) < 1 << (bits * digits.size)
  } by {
    cases bits, digits.size
  }

  if digits.size > 0 { a_short_number_fits(digits[..digits.size - 1], bits) }
}
