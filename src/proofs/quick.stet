part of quick

spec fn Rows.weight(self, record: Int) -> Int {
  if 0 <= record < 8 * max_groups { @weights[record / 8][record % 8] } else { 0 }
}

spec fn is_ascii(lane: u64) -> Bool { (lane & (each_byte * special)) == 0 }

// Since `before`, a text field of this length has been weighed and checked for unknown characters.
spec fn Rows.has_checked_text(
  self,
  before: Rows,
  glyphs: Glyphs,
  bits: CodeBits,
  runs: [Span],
  tile: Tile,
  length: Int,
) -> Bool {
  every record in 0..8 * tile.groups {
    @weight(record)
        == before.weight(record) + length + excess_in_text(glyphs, bits, runs, tile, record)
      and if @is_ordinary(record) {
        before.is_ordinary(record)
          and not opens_quote(glyphs, bits, runs, tile, record)
          and every run in runs { is_known(glyphs, bits, run, tile.word(record, run.word)) }
      }
  }
}

// Since `before`, this number's range has been checked in the first groups.
spec fn Rows.has_checked_numbers(
  self,
  before: Rows,
  number: Number,
  tile: Tile,
  groups: Int,
) -> Bool {
  every record in 0..8 * tile.groups {
    if @is_ordinary(record) {
      before.is_ordinary(record)
        and (record >= 8 * groups or is_in_range(number, tile.word(record, number.span.word)))
    }
  }
}

spec fn is_decoded(
  notation: Notation,
  span: Span,
  limits: Range,
  word: u64,
  magnitude: Int,
  sign: u64,
  fault: u64,
) -> Bool {
  value = notation.decode(layout.bits_at(word, span.bit, span.width), span.width)
  is_allowed = limits.low <= value.to_int() <= limits.high
  (fault == 0) == is_allowed
    and (sign != 0) == value.is_negative
    and magnitude == if is_allowed { value.magnitude } else { 0 }
}

// The lane has an entry of the lookup for each of the run's codes.
spec fn is_looked_up(
  lookup: characters.Lookup,
  bits: CodeBits,
  run: Span,
  word: u64,
  lane: u64,
) -> Bool {
  every j in 0..min(run.width / bits, 8) { lane_byte(lane, j) == lookup[run.code(word, bits, j)] }
}

proof fn ascii_text_is_known(
  glyphs: Glyphs,
  bits: CodeBits,
  run: Span,
  word: u64,
  text: u64,
  count: Int,
) {
  require count == run.width / bits,
    0 <= count <= 6,
    is_looked_up(glyphs.bytes, bits, run, word, text)
  require is_ascii((text ^ (each_byte * ' ')) & ((u64(1) << (8 * count)) - 1))

  claim is_known(glyphs, bits, run, word) by { unfold is_known(glyphs, bits, run, word) }

  prove every j in 0..count { lane_byte(text, j) != special } by { cases count, j }
}

proof fn a_first_quote_shows(
  glyphs: Glyphs,
  bits: CodeBits,
  run: Span,
  word: u64,
  text: u64,
  count: Int,
) {
  require count == run.width / bits,
    0 <= count <= 6,
    is_looked_up(glyphs.bytes, bits, run, word, text)

  spec not_spaces = (text ^ (each_byte * ' ')) & ((u64(1) << (8 * count)) - 1)
  claim if is_ascii(not_spaces) and starts_with_quote(glyphs, bits, run, word) {
    u8.wrap(text) == '"'
  }

  prove if count > 0 and is_ascii(not_spaces) { lane_byte(text, 0) != special }
}

proof fn weights_add_up(
  glyphs: Glyphs,
  bits: CodeBits,
  run: Span,
  word: u64,
  weights: u64,
  count: Int,
) {
  require 0 <= count <= min(run.width / bits, 6),
    is_looked_up(glyphs.weights, bits, run, word, weights)
  decreases count

  claim sum_of_bytes(weights, count) == count + excess_in_run(glyphs, bits, run, word, count)

  if count > 0 {
    weights_add_up(glyphs, bits, run, word, weights, count - 1)
    one_more_weight(weights, count)
  }
}

spec fn sum_of_bytes(lane: u64, count: Int) -> u64 {
  require 0 <= count <= 6

  ((lane & ((u64(1) << (8 * count)) - 1)) *% each_byte) >> 56
}

proof fn one_more_weight(weights: u64, count: Int) {
  require 1 <= count <= 6, every j in 0..6 { j >= count or lane_byte(weights, j) <= 3 }

  claim sum_of_bytes(weights, count)
      == sum_of_bytes(weights, count - 1) + lane_byte(weights, count - 1) by {
    cases count
  }
}

// The snippets before `end` are as they were.
spec fn Grid.keeps(self, before: Grid, end: Int) -> Bool {
  @width == before.width and every at in 0..end {
    every k in 0..8 { @snippet(at, k) == before.snippet(at, k) }
  }
}

proof fn a_series_steps_by_groups(first: Int, step: Int, group: Int, k: Int) {
  require first >= 0, step >= 0, group >= 0, 0 <= k < 8

  claim series_cell(first, step, 8 * group + k)
    == decimal(first + 4 * step * group + k * step / 2) + ['\t']
}

proof fn the_first_digits_stay(first: Int, low: Int) {
  require first >= 0, 0 <= low < short_limit

  claim decimal(first - first % short_limit + low)
    == digits.first_digits(first)
      + if first >= short_limit { digits.seven_digits(low) } else { decimal(low) }

  digits.a_number_splits_before_seven_digits(first - first % short_limit + low)
}

spec fn with_sign(sign: u64, magnitude: Int) -> [u8] {
  if sign == 0 { signed_decimal(magnitude) } else { ['-'] + signed_decimal(magnitude) }
}

proof fn a_decoded_number_is_spelled(
  field: Number,
  word: u64,
  magnitude: Int,
  sign: u64,
  fault: u64,
) {
  require is_decoded(field.notation, field.span, field.limits(), word, magnitude, sign, fault)
  require is_in_range(field, word)

  spec (bit, width) = (field.span.bit, field.span.width)
  claim field.spelled(word)
    == if field.notation is :octal {
      in_octal(layout.bits_at(word, bit, width), (width + 2) / 3)
    } else {
      with_sign(sign, magnitude)
    }
}

// `text` starts with a number's last `count` octal digits, and goes on with zeros.
spec fn has_octal_digits(number: u64, count: Int, text: u64) -> Bool {
  1 <= count <= 12 and every j in 0..8 {
    lane_byte(text, j) == '0' + (((number <<% (64 - 3 * count)) >> (61 - 3 * j)) & 7)
  }
}

proof fn a_digit_moves_to_the_top(number: u64, count: Int, j: Int) {
  require 1 <= count <= 12, 0 <= j < 8

  claim '0' + (((number <<% (64 - 3 * count)) >> (61 - 3 * j)) & 7)
    == if j < count { octal_digit(number, count - 1 - j) } else { '0' }
}

proof fn the_last_octal_digits_are_spelled(number: u64, count: Int, text: u64, end: u8) {
  require 1 <= count <= 7, has_octal_digits(number, count, text)

  spec ended = text ^ (u64(end ^ '0') <<% (8 * count))
  claim lanes.text_of(ended, count + 1) == in_octal(number, count) + [end]

  prove lane_byte(text, count) == '0'
  prove lane_byte(ended, count) == end
  prove every j in 0..count { lane_byte(ended, j) == lane_byte(text, j) }
  prove every j in 0..count { lane_byte(text, j) == octal_digit(number, count - 1 - j) } by {
    a_digit_moves_to_the_top(number, count, j)
  }
}

proof fn the_first_octal_digits_are_spelled(number: u64, count: Int, text: u64) {
  require 7 < count <= 12, has_octal_digits(number, count, text)

  claim lanes.text_of(text, count - 7) + in_octal(number, 7) == in_octal(number, count)

  prove every j in 0..count - 7 { lane_byte(text, j) == octal_digit(number, count - 1 - j) }
}
