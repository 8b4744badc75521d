part of repacking

// The line at this offset has the word's twelve digits, and nothing else.
spec fn is_plain_line(text: [u8], at: Int, word: u64) -> Bool {
  opaque

  0 <= at <= text.size - 13
    and word < 1 << 36
    and text[at..at + 12] == digits_of(word, 3, 12)
    and text[at + 12] == '\n'
}

spec fn has_plain_lines(text: [u8], found: [u64], count: Int) -> Bool {
  count <= found.size
    and 13 * count <= text.size
    and every i in 0..count { is_plain_line(text, 13 * i, found[i]) }
}

proof fn lanes_spell_their_word(head: u64, tail: u64) {
  require wrong_bits(head, tail) == 0

  spec word = word_in_line(head, tail)
  claim word < 1 << 36 and lane_byte(tail, 0) == '\n'
  claim every j in 0..12 {
    digit_in(word, 3, j) == if j < 8 { lane_byte(head, 7 - j) } else { lane_byte(tail, 12 - j) }
  }
}

proof fn a_line_is_plain(text: [u8], at: Int, head: u64, tail: u64) {
  require 0 <= at <= text.size - 13, wrong_bits(head, tail) == 0
  require every j in 0..8 { lane_byte(head, j) == text[at + 7 - j] }
  require every j in 0..8 { lane_byte(tail, j) == text[at + 12 - j] }

  claim is_plain_line(text, at, word_in_line(head, tail))

  lanes_spell_their_word(head, tail)
}

proof fn digits_read_back(word: u64, bits: Int, count: Int) {
  require bits is 1 | 3, 0 <= bits * count <= 36
  decreases count

  claim value_of_digits(digits_of(word, bits, count), 1 << bits)
    == (word & packing.word_mask) >> (36 - bits * count)

  claim every digit in digits_of(word, bits, count) { '0' <= digit < '0' + (1 << bits) }

  if count > 0 {
    digits_read_back(word, bits, count - 1)
    one_more_digit(word, bits, count)
    prove digits_of(word, bits, count)[..count - 1] == digits_of(word, bits, count - 1)
  }
}

proof fn one_more_digit(word: u64, bits: Int, count: Int) {
  require bits is 1 | 3, 0 < bits * count <= 36

  spec data = word & packing.word_mask
  claim data >> (36 - bits * count)
    == (data >> (36 - bits * (count - 1))) * (1 << bits) + digit_of(digit_in(word, bits, count - 1))
}

proof fn a_word_is_read(reading: Reading, word: u64) {
  require reading.cut_bits is none

  claim reading.after_value(digits_of(word, 3, 12)) == Reading {
    ..reading,
    words: reading.words + [word & packing.word_mask],
    lines: reading.lines + 1,
  }

  digits_read_back(word, 3, 12)
}

// Neither a remark nor the spaces before it are part of a line's value.
proof fn a_value_is_found(value: [u8], remark: [u8]) {
  require value.size > 0, value[0] > ' ', value[value.size - 1] > ' ', not value.has('#')

  claim value_in(value) == value
  claim value_in(value + " #".bytes + remark) == value
}

proof fn a_line_is_read(reading: Reading, line: [u8], rest: [u8]) {
  require reading.problem is none, not line.has('\n')

  claim reading.after(line + ['\n'] + rest) == reading.after_value(value_in(line)).after(rest)
}

proof fn plain_lines_are_read(reading: Reading, text: [u8], found: [u64], count: Int) {
  require count >= 0, has_plain_lines(text, found, count)
  require reading.cut_bits is none, reading.problem is none
  decreases count

  claim reading.after(text)
    == Reading { words: reading.words + found[..count], lines: reading.lines + count }.after(
      text[13 * count..]
    )

  if count > 0 {
    (word, at) = (found[count - 1], 13 * (count - 1))
    before = Reading { words: reading.words + found[..count - 1], lines: reading.lines + count - 1 }
    plain_lines_are_read(reading, text, found, count - 1)
    unfold is_plain_line(text, at, word)
    prove before.words + [word & packing.word_mask] == reading.words + found[..count]
    digits_read_back(word, 3, 12)
    a_value_is_found(digits_of(word, 3, 12), [])
    a_word_is_read(before, word)
  }
}

proof fn a_short_number_fits(digits: [u8], bits: Int) {
  require bits is 1 | 3
  decreases digits.size

  claim if bits * digits.size <= 36 and every digit in digits { digit_of(digit) < 1 << bits } {
    value_of_digits(digits, 1 << bits) < 1 << (bits * digits.size)
  }

  if digits.size > 0 { a_short_number_fits(digits[..digits.size - 1], bits) }
}

// Leaves out the `stray_flag`, which a listing only has as a remark.
spec fn words_before(source: Source, end: Int) -> [u64] {
  decreases end

  claim result.size == max(end - source.first_word(), 0)
  claim every i in 0..result.size { result[i] == listed_word(source, source.first_word() + i) }

  if end <= source.first_word() {
    []
  } else {
    words_before(source, end - 1) + [listed_word(source, end - 1)]
  }
}

spec fn listed_word(source: Source, index: Int) -> u64 {
  top_bits(source.word(index), cut_bits_before(source, index + 1) else 36)
}

spec fn top_bits(word: u64, bits: Int) -> u64 {
  dropped = (36 - bits).clamp(0, 36)
  ((word & packing.word_mask) >> dropped) <<% dropped
}

spec fn cut_bits_before(source: Source, end: Int) -> Int? {
  if end > source.whole_words and source.ending is :incomplete(bits) { bits } else { none }
}

spec fn reading_before(source: Source, end: Int) -> Reading {
  Reading {
    words: words_before(source, end),
    lines: end - source.first_word(),
    cut_bits: cut_bits_before(source, end),
  }
}

proof fn a_cut_word_is_read(reading: Reading, word: u64, bits: Int) {
  require reading.cut_bits is none, 0 < bits < 36

  spec value = "bits ".bytes + digits_of(word, 1, bits)
  claim reading.after_value(value) == Reading {
    ..reading,
    words: reading.words + [top_bits(word, bits)],
    lines: reading.lines + 1,
    cut_bits: bits,
  }

  digits_read_back(word, 1, bits)
  prove value[0] == 'b' and not is_number(value, 8)
}

proof fn a_listed_line_has_its_value(source: Source, index: Int) {
  spec line = listing.line_of(source, index)
  spec value = listing.value_of(source, index)
  claim value_in(line) == value and not line.has('\n')

  digits_read_back(source.word(index), 3, 12)
  if source.ending is :incomplete(bits) { digits_read_back(source.word(index), 1, bits) }
  a_value_is_found(value, listing.remark_of(source, index))
}

proof fn a_listed_value_is_read(source: Source, index: Int) {
  require source.first_word() <= index < source.word_count()

  spec before = reading_before(source, index)
  claim before.after_value(listing.value_of(source, index)) == reading_before(source, index + 1)

  if index == source.whole_words and source.ending is :incomplete(bits) {
    a_cut_word_is_read(before, source.word(index), bits)
  } else {
    a_word_is_read(before, source.word(index))
  }
}

proof fn listed_lines_are_read(source: Source, end: Int, rest: [u8]) {
  require source.first_word() <= end <= source.word_count()
  decreases end

  claim Reading {}.after(listing.lines_before(source, end) + rest)
    == reading_before(source, end).after(rest)

  if end > source.first_word() {
    line = listing.line_of(source, end - 1)
    listed_lines_are_read(source, end - 1, line + ['\n'] + rest)
    a_listed_line_has_its_value(source, end - 1)
    a_listed_value_is_read(source, end - 1)
  }
}

proof fn a_listing_is_read(source: Source) {
  spec reading = Reading {}.after(listing.listing_of(source))
  spec expected = reading_before(source, source.word_count())
  claim reading.problem is none
    and reading.words == expected.words
    and reading.cut_bits == expected.cut_bits

  if source.ending is :padding {
    line = "# ".bytes + source.describe_padding().bytes
    listed_lines_are_read(source, source.word_count(), line + ['\n'])
    a_line_is_read(expected, line, [])
  } else {
    listed_lines_are_read(source, source.word_count(), [])
  }
}

// The bits that an incomplete word lacks are zero, so its line leaves nothing out.
proof fn a_listed_word_has_every_bit(source: Source, index: Int) {
  require source.start == 0, 0 <= index < source.word_count()

  claim listed_word(source, index)
    == (meaning.word_at(source.packing, source.bytes, index) & packing.word_mask)

  if index == source.whole_words and source.ending is :incomplete(bits) {
    meaning.a_cut_word_ends_in_zeros(source.packing, source.bytes, index, bits)
  }
}

proof fn listed_words_fill_the_file(source: Source) {
  require source.start == 0

  spec (kind, bytes, count) = (source.packing, source.bytes, source.word_count())
  claim match source.ending {
    :incomplete(bits) => 0 < bits < 36
      and bytes.size <= kind.size_of(count)
      and meaning.data_bits(kind, bytes.size) == 36 * (count - 1) + bits
    :exact | :padding => bytes.size == kind.size_of(count)
  }

  claim every at in 0..bytes.size {
    packed_byte(kind, words_before(source, count), at)
      == (bytes[at] & meaning.data_in_byte(kind, at))
  } by {
    meaning.words_keep_their_data_bits(kind, bytes, words_before(source, count), at)
  }

  prove every i in 0..count {
    listed_word(source, i) == (meaning.word_at(kind, bytes, i) & packing.word_mask)
  } by {
    a_listed_word_has_every_bit(source, i)
  }
}
