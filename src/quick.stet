// Writes the rows of ordinary records, eight at a time. Vectors turn each field into snippets of
// text, and a row is then its lane's snippets, end to end. Any record that may be doubtful, has a
// character that isn't plain ASCII, or starts a field with a quote, is left to `Record.write`.
part proofs/quick

import ./characters
import ./charset { CodeBits }
import ./digits { Snippets, long_limit, short_limit }
import ./format { Format }
import ./glyphs { Glyphs, special, weight_of }
import ./job { Page }
import ./lanes { Row, each_byte, ints_by, lane_byte, row_by, row_of }
import ./layout { Content, Layout, Number, Range, Span }
import ./number { Notation, Width, in_octal, octal_digit }
import ./source { Source }
import ./tile { Groups, Tile, max_groups }
import ./words { stray_flag }

// The snippets of a tile's rows. Each group has `width` slots, which are filled a column at a time.
type Grid {
  width: Size where it >= position_slots,
  bytes: List<Row> = [],
  sizes: List<[u8; 8]> = [],
}

spec fn Grid.snippet(self, at: Int, k: lanes.Lane) -> [u8] {
  opaque

  if 0 <= at < min(@bytes.size, @sizes.size) {
    lanes.text_of(@bytes[at][k], @sizes[at][k])
  } else {
    []
  }
}

// The text in one of a record's slots, or in two.
spec fn Grid.cell(self, group: Int, slot: Int, is_long: Bool, k: lanes.Lane) -> [u8] {
  at = group * @width + slot
  if is_long { @snippet(at, k) + @snippet(at + 1, k) } else { @snippet(at, k) }
}

inline fn Grid.put(edit self, group: Size, slot: Size, snippets: Snippets) {
  claim every k in 0..8 { @snippet(group * @width + slot, k) == snippets.spelled(k) }
  claim @keeps(old self, group * @width + slot)

  at = group * @width + slot
  @bytes[at] = snippets.bytes
  for k in 0..8 { @sizes[at][k] = u8(snippets.sizes[k]) }
}

inline fn Grid.put_two(edit self, group: Size, slot: Size, first: Snippets, second: Snippets) {
  claim every k in 0..8 {
    @cell(group, slot, true, k) == first.spelled(k) + second.spelled(k)
  }

  claim @keeps(old self, group * @width + slot)

  @put(group, slot, first)
  @put(group, slot + 1, second)
}

// The record's number and its first byte take two each, and the count of its doubts one.
const position_slots = 5

// `write` copies this many snippets at a time, so a row is filled out with empty ones.
const slots_per_pass = 3

// Says whether every allowed value fits in one snippet, with its sign and the byte after it.
fn is_short(number: Number) -> Bool {
  match number.notation {
    :octal => number.span.width <= 21
    :unsigned => number.largest_magnitude() < short_limit
    :signed | :ones | :magnitude => number.largest_magnitude() < short_limit / 10
  }
}

fn slots_for(content: Content) -> Size {
  match content {
    :text(first, end) => end - first
    :number(number) => if is_short(number) { 1 } else { 2 }
  }
}

pub type Rows {
  grid: Grid,

  // For each group. A lane isn't zero if its record is unusual, and its snippets then mean nothing.
  unusual: [Row; max_groups] = [lanes.zeros; max_groups],

  // The total weight of each record's text.
  weights: [[u32; 8]; max_groups] = [[0; 8]; max_groups],

  // Which of the file's records these are. A cut one doesn't count.
  pub readonly first: ProofOnly<Int> = proof_only(0),
  pub readonly count: ProofOnly<Int> = proof_only(0),
}

pub spec fn Rows.is_ordinary(self, record: Int) -> Bool {
  0 <= record < 8 * max_groups and @unusual[record / 8][record % 8] == 0
}

spec fn is_known(glyphs: Glyphs, bits: CodeBits, run: Span, word: u64) -> Bool {
  opaque

  every j in 0..run.width / bits { glyphs.char_of(run.code(word, bits, j)) is not none }
}

spec fn starts_with_quote(glyphs: Glyphs, bits: CodeBits, run: Span, word: u64) -> Bool {
  opaque

  run.width >= bits and glyphs.char_of(run.code(word, bits, 0)) == '"'
}

// Says whether a field's first character is a quote.
spec fn opens_quote(glyphs: Glyphs, bits: CodeBits, runs: [Span], tile: Tile, record: Int) -> Bool {
  runs.size > 0 and starts_with_quote(glyphs, bits, runs[0], tile.word(record, runs[0].word))
}

// Three times the symbols among a run's first characters, less all that aren't spaces.
spec fn excess_in_run(glyphs: Glyphs, bits: CodeBits, run: Span, word: u64, count: Int) -> Int {
  decreases count

  if count <= 0 { return 0 }
  excess_in_run(glyphs, bits, run, word, count - 1)
    + weight_of(glyphs.char_of(run.code(word, bits, count - 1)))
    - 1
}

spec fn excess_in_text(
  glyphs: Glyphs,
  bits: CodeBits,
  runs: [Span],
  tile: Tile,
  record: Int,
) -> Int {
  run = runs.first() else return 0
  excess_in_run(glyphs, bits, run, tile.word(record, run.word), run.width / bits)
    + excess_in_text(glyphs, bits, runs[1..], tile, record)
}

spec fn excess_in_fields(
  glyphs: Glyphs,
  format: Format,
  count: Int,
  tile: Tile,
  record: Int,
) -> Int {
  require 0 <= count <= format.layout.fields.size
  decreases count

  if count == 0 { return 0 }
  runs = format.layout.runs_of(format.layout.fields[count - 1].content)
  excess_in_fields(glyphs, format, count - 1, tile, record)
    + excess_in_text(glyphs, format.charset.bits, runs, tile, record)
}

spec fn is_in_range(number: Number, word: u64) -> Bool {
  opaque

  range = number.range else return true
  range.low <= number.value_of(word).to_int() <= range.high
}

// Says whether a field has no fault, and no leading quote to mark.
spec fn is_ordinary_field(
  glyphs: Glyphs,
  format: Format,
  content: Content,
  tile: Tile,
  record: Int,
) -> Bool {
  opaque

  if content is :number(number) {
    return is_in_range(number, tile.word(record, number.span.word))
  }

  (bits, runs) = (format.charset.bits, format.layout.runs_of(content))
  not opens_quote(glyphs, bits, runs, tile, record)
    and every run in runs { is_known(glyphs, bits, run, tile.word(record, run.word)) }
}

spec fn has_no_strays(unused: [u64], tile: Tile, record: Int) -> Bool {
  every word, mask in unused { (tile.word(record, word) & (mask | stray_flag)) == 0 }
}

pub fn Rows.new(layout: Layout) -> Rows {
  slots = position_slots + layout.fields.sum(field => Int(slots_for(field.content)))
  Rows { grid: Grid { width: slots.round_up(slots_per_pass) } }
}

// Makes the rows of a tile, whose first record is its part's `first`.
pub fn Rows.fill(
  edit self,
  glyphs: Glyphs,
  format: Format,
  source: Source,
  tile: Tile,
  first: Size,
) {
  proved require every record in 0..8 * tile.groups {
    start = (first + record) * tile.record_words
    start >= source.word_count()
      or every word in 0..tile.record_words { tile.word(record, word) == source.word(start + word) }
  }

  claim @first == source.origin.record + first
    and @count == min(8 * tile.groups, source.whole_words / tile.record_words - first)

  // An ordinary record has no unused bit set, no unknown character and no number out of range, and
  // no more than a third of its text is symbols. Nor does any of its fields start with a quote.
  claim every record in 0..8 * tile.groups {
    if @is_ordinary(record) {
      has_no_strays(format.layout.unused, tile, record)
        and (every field in format.layout.fields {
          is_ordinary_field(glyphs, format, field.content, tile, record)
        })
        and excess_in_fields(glyphs, format, format.layout.fields.size, tile, record) <= 0
    }
  }

  claim if first == 0 and source.origin.byte > 0 { not @is_ordinary(0) }

  layout = format.layout
  packing = source.packing
  (@first, @count) = (
    proof_only(source.origin.record + first),
    proof_only(min(8 * tile.groups, source.whole_words / tile.record_words - first)),
  )
  @grid.bytes.grow_to(tile.groups * @grid.width, lanes.zeros)
  @grid.sizes.grow_to(tile.groups * @grid.width, [0; 8])
  @start(layout, tile)
  @put_series(tile.groups, 0, source.origin.record + first, 2)
  record_bytes = source.origin.byte + packing.start_of(first * layout.record_words())
  @put_series(tile.groups, 2, record_bytes, u32(packing.size_of(2 * layout.record_words())))

  var slot: Size = position_slots, text_length = 0
  for index, field in layout.fields {
    invariant every record in 0..8 * tile.groups {
      if @is_ordinary(record) {
        has_no_strays(layout.unused, tile, record) and every i in 0..index {
          is_ordinary_field(glyphs, format, layout.fields[i].content, tile, record)
        }
      }
    }

    invariant every record in 0..8 * tile.groups {
      @weight(record) == text_length + excess_in_fields(glyphs, format, index, tile, record)
    }

    end: u8 = if index + 1 == layout.fields.size { '\n' } else { '\t' }
    text_length += @put_field(glyphs, format, field.content, tile, slot, end)
    slot += slots_for(field.content)
  }

  @mark_symbols(tile.groups, u32(text_length))
  if source.restarts_at(first) { @mark(0, [1, 0, 0, 0, 0, 0, 0, 0]) }
}

// Returns the number of characters in the field.
inline fn Rows.put_field(
  edit self,
  glyphs: Glyphs,
  format: Format,
  content: Content,
  tile: Tile,
  slot: Size,
  end: u8,
) -> Int {
  claim every record in 0..8 * tile.groups {
    if @is_ordinary(record) {
      (old self).is_ordinary(record) and is_ordinary_field(glyphs, format, content, tile, record)
    }
  }

  claim every record in 0..8 * tile.groups {
    @weight(record)
      == (old self).weight(record)
        + result
        + excess_in_text(glyphs, format.charset.bits, format.layout.runs_of(content), tile, record)
  }

  match content {
    :text(from, to) =>
      @put_text(glyphs, format.charset.bits, format.layout.runs[from..to], tile, slot, end)
    :number(number) => {
      @put_number(number, tile, slot, end)
      0
    }
  }
}

// Marks a group's records as unusual wherever `marks` isn't zero.
inline fn Rows.mark(edit self, group: Size, marks: Row) {
  claim every record in 0..8 * max_groups {
    @is_ordinary(record)
      == ((old self).is_ordinary(record) and (record / 8 != group or marks[record % 8] == 0))
  }

  @unusual[group] = row_by(k => @unusual[group][k] | marks[k])
}

// Marks the records that have stray bits, and gives every one a count of no doubts.
simd fn Rows.start(edit self, layout: Layout, tile: Tile) {
  claim every record in 0..8 * tile.groups { @weight(record) == 0 }
  claim every record in 0..8 * tile.groups {
    if @is_ordinary(record) { has_no_strays(layout.unused, tile, record) }
  }

  for group in 0..tile.groups {
    (@unusual[group], @weights[group]) = (lanes.zeros, [0; 8])
    @grid.put(group, 4, Snippets { bytes: [u64('0') | (u64('\t') << 8); 8], sizes: [2; 8] })
  }

  for word, mask in layout.unused {
    invariant every record in 0..8 * tile.groups {
      if @is_ordinary(record) { has_no_strays(layout.unused[..word], tile, record) }
    }

    spec before = self
    for group, row in tile.column(word) {
      invariant every record in 0..8 * tile.groups {
        if @is_ordinary(record) {
          before.is_ordinary(record)
            and (record >= 8 * group or (tile.word(record, word) & (mask | stray_flag)) == 0)
        }
      }

      @mark(group, row_by(k => row[k] & (mask | stray_flag)))
    }
  }
}

simd fn Rows.mark_symbols(edit self, groups: Groups, text_length: u32) {
  claim every record in 0..8 * groups {
    if @is_ordinary(record) {
      (old self).is_ordinary(record) and @weight(record) <= text_length
    }
  }

  for group in 0..groups {
    invariant every record in 0..8 * groups {
      if @is_ordinary(record) {
        (old self).is_ordinary(record) and (record >= 8 * group or @weight(record) <= text_length)
      }
    }

    @mark(group, row_by(k => u64(@weights[group][k] > text_length)))
  }
}

spec fn series_cell(first: Int, pair_step: Int, record: Int) -> [u8] {
  opaque

  signed_decimal(first + record * pair_step / 2) + ['\t']
}

// Writes numbers that rise from `first`, by `pair_step` for every two records.
simd fn Rows.put_series(edit self, groups: Groups, slot: Size, first: Size, pair_step: u32) {
  claim every group in 0..groups {
    every k in 0..8 {
      not @is_ordinary(8 * group + k)
        or @grid.cell(group, slot, true, k) == series_cell(first, pair_step, 8 * group + k)
    }
  }

  claim every record in 0..8 * groups {
    if @is_ordinary(record) { (old self).is_ordinary(record) }
  }

  (step, rest) = (Int(pair_step), first % short_limit)
  if first + 4 * step * groups >= long_limit {
    @unusual.fill([1; 8])
  } else if rest + 4 * step * groups < short_limit {
    // Nearly always, only the last seven digits change within a tile.
    (high, _) = digits.long_decimal([first; 8], first, '\t')
    for group in 0..groups {
      numbers = ints_by(k => rest + 4 * step * group + k * step / 2)
      low = digits.last_digits(numbers, short_limit, _ => first >= short_limit, '\t')
      prove every k in 0..8 {
        high.spelled(k) + low.spelled(k) == series_cell(first, step, 8 * group + k)
      } by {
        a_series_steps_by_groups(first, step, group, k)
        the_first_digits_stay(first, numbers[k])
      }

      @grid.put_two(group, slot, high, low)
    }
  } else {
    for group in 0..groups {
      (high, low) =
        digits.long_decimal(ints_by(k => first + 4 * step * group + k * step / 2), long_limit, '\t')
      prove every k in 0..8 {
        high.spelled(k) + low.spelled(k) == series_cell(first, step, 8 * group + k)
      } by {
        a_series_steps_by_groups(first, step, group, k)
      }

      @grid.put_two(group, slot, high, low)
    }
  }
}

// Here and in `put_number`, each arm passes a literal, so that it gets a loop of its own.
simd fn Rows.put_text(
  edit self,
  glyphs: Glyphs,
  bits: CodeBits,
  runs: [Span],
  tile: Tile,
  slot: Size,
  end: u8,
) -> Int {
  claim @has_checked_text(old self, glyphs, bits, runs, tile, result)

  match bits {
    6 => @put_text_as(glyphs, 6, runs, tile, slot, end)
    7 => @put_text_as(glyphs, 7, runs, tile, slot, end)
    8 => @put_text_as(glyphs, 8, runs, tile, slot, end)
    else => @put_text_as(glyphs, 9, runs, tile, slot, end)
  }
}

// Goes from the field's end to its start, so that it knows which spaces are trailing ones.
inline fn Rows.put_text_as(
  edit self,
  glyphs: Glyphs,
  bits: CodeBits,
  runs: [Span],
  tile: Tile,
  slot: Size,
  end: u8,
) -> Int {
  claim @has_checked_text(old self, glyphs, bits, runs, tile, result)

  var seen = [lanes.zeros; max_groups], total = 0
  for at, run in reverse runs {
    invariant every record in 0..8 * tile.groups {
      if is_ascii(seen[record / 8][record % 8]) {
        (at > 0 or not opens_quote(glyphs, bits, runs, tile, record)) and every i in at..runs.size {
          is_known(glyphs, bits, runs[i], tile.word(record, runs[i].word))
        }
      }
    }

    // The runs from `at` on have been weighed.
    invariant every record in 0..8 * tile.groups {
      @weight(record)
        == (old self).weight(record)
          + total
          + excess_in_text(glyphs, bits, runs[at..], tile, record)
    }

    length = run.width / bits
    total += length
    spec (before, seen_before) = (self, seen)
    for group, row in tile.column(run.word) {
      invariant every record in 0..8 * tile.groups {
        if is_ascii(seen[record / 8][record % 8]) {
          is_ascii(seen_before[record / 8][record % 8])
            and (record >= 8 * group or is_known(glyphs, bits, run, tile.word(record, run.word)))
            and (record >= 8 * group or at > 0 or not opens_quote(glyphs, bits, runs, tile, record))
        }
      }

      invariant every record in 0..8 * tile.groups {
        @weight(record)
          == before.weight(record)
            + if record >= 8 * group {
              0
            } else {
              length + excess_in_run(glyphs, bits, run, tile.word(record, run.word), length)
            }
      }

      Translation { text, not_spaces, weights } = translate(glyphs, bits, run, row)
      trimmed = ints_by(k => 8 - (not_spaces[k].leading_zeros() >> 3))
      if at + 1 < runs.size {
        sizes = ints_by(k => if seen[group][k] == 0 { trimmed[k] } else { length })
        @grid.put(group, slot + at, Snippets { bytes: text, sizes })
      } else {
        // `end` takes the place of the first trailing space.
        ended = row_by(k => not_spaces[k] | u64(end ^ ' ').rotate_left(8 * trimmed[k]))
        bytes = row_by(k => ended[k] ^ (each_byte * ' '))
        @grid.put(group, slot + at, Snippets { bytes, sizes: ints_by(k => trimmed[k] + 1) })
      }

      // A quote needs a mark if it's the field's first character, so there it counts as special.
      quotes = row_by(k => if at == 0 and u8.wrap(text[k]) == '"' { u64(special) } else { 0 })
      seen[group] = row_by(k => seen[group][k] | not_spaces[k] | quotes[k])
      prove every k in 0..8 {
        if at == 0 and is_ascii(seen[group][k]) { not starts_with_quote(glyphs, bits, run, row[k]) }
      }

      prove every k in 0..8 {
        if at == 0 and is_ascii(seen[group][k]) {
          not opens_quote(glyphs, bits, runs, tile, 8 * group + k)
        }
      }

      @add_weights(group, weights)
    }
  }

  for group in 0..tile.groups {
    invariant every record in 0..8 * tile.groups {
      if @is_ordinary(record) {
        (old self).is_ordinary(record)
          and (record >= 8 * group or is_ascii(seen[record / 8][record % 8]))
      }
    }

    @mark(group, row_by(k => seen[group][k] & (each_byte * special)))
  }

  total
}

inline fn Rows.add_weights(edit self, group: Size, weights: Row) {
  claim every record in 0..8 * max_groups {
    @weight(record)
      == (old self).weight(record) + if record / 8 == group { weights[record % 8] } else { 0 }
  }

  for k in 0..8 { @weights[group][k] += u32(weights[k]) }
}

// One run of each of eight records. A byte of `not_spaces` is zero for a space, or past the end.
data Translation { text: Row, not_spaces: Row, weights: Row }

inline fn translate(glyphs: Glyphs, bits: CodeBits, run: Span, row: Row) -> Translation {
  spec count = run.width / bits
  claim every k in 0..8 {
    if is_ascii(result.not_spaces[k]) { is_known(glyphs, bits, run, row[k]) }
  }

  claim every k in 0..8 {
    result.weights[k] == count + excess_in_run(glyphs, bits, run, row[k], count)
  }

  claim every k in 0..8 {
    if is_ascii(result.not_spaces[k]) and starts_with_quote(glyphs, bits, run, row[k]) {
      u8.wrap(result.text[k]) == '"'
    }
  } by {
    a_first_quote_shows(glyphs, bits, run, row[k], result.text[k], count)
  }

  claim every k in 0..8 {
    is_looked_up(glyphs.bytes, bits, run, row[k], result.text[k])
  }

  mask = (u64(1) << (8 * (run.width / bits))) - 1
  codes = characters.split(run.to_top(row), bits)
  prove every k in 0..8 {
    every j in 0..count { codes.code(bits, 8 * k + j) == run.code(row[k], bits, j) }
  } by {
    characters.a_code_moves_to_the_top(run, row[k], bits, j)
  }

  text = row_of(codes.look_up(bits, glyphs.bytes))
  not_spaces = row_by(k => (text[k] ^ (each_byte * ' ')) & mask)
  prove every k in 0..8 {
    if is_ascii(not_spaces[k]) { is_known(glyphs, bits, run, row[k]) }
  } by {
    ascii_text_is_known(glyphs, bits, run, row[k], text[k], count)
  }

  // The product's top byte is the sum of all eight.
  each_weight = row_of(codes.look_up(bits, glyphs.weights))
  weights = row_by(k => ((each_weight[k] & mask) *% each_byte) >> 56)
  prove every k in 0..8 {
    weights[k] == count + excess_in_run(glyphs, bits, run, row[k], count)
  } by {
    weights_add_up(glyphs, bits, run, row[k], each_weight[k], count)
  }

  Translation { text, not_spaces, weights }
}

// In the first groups, each number that's in range is written in full, and then `end`.
spec fn Grid.has_numbers(
  self,
  number: Number,
  tile: Tile,
  slot: Int,
  end: u8,
  groups: Int,
) -> Bool {
  every group in 0..groups {
    every k in 0..8 {
      word = tile.word(8 * group + k, number.span.word)
      not is_in_range(number, word)
        or @cell(group, slot, not is_short(number), k) == number.spelled(word) + [end]
    }
  }
}

simd fn Rows.put_number(edit self, number: Number, tile: Tile, slot: Size, end: u8) {
  claim @has_checked_numbers(old self, number, tile, tile.groups)
  claim @grid.has_numbers(number, tile, slot, end, tile.groups)

  match number.notation {
    :unsigned => @put_number_as(:unsigned, number, tile, slot, end)
    :octal => @put_number_as(:octal, number, tile, slot, end)
    :signed => @put_number_as(:signed, number, tile, slot, end)
    :ones => @put_number_as(:ones, number, tile, slot, end)
    :magnitude => @put_number_as(:magnitude, number, tile, slot, end)
  }
}

inline fn Rows.put_number_as(
  edit self,
  notation: Notation,
  number: Number,
  tile: Tile,
  slot: Size,
  end: u8,
) {
  proved require notation == number.notation

  claim @grid.has_numbers(number, tile, slot, end, tile.groups)
  claim @has_checked_numbers(old self, number, tile, tile.groups)

  (span, most, takes_one) = (copy number.span, number.largest_magnitude(), is_short(number))
  limits = number.limits()
  for group, row in tile.column(span.word) {
    // A group's slots come after those of the groups before it, so it leaves their cells alone.
    invariant @grid.has_numbers(number, tile, slot, end, group)

    Values { magnitudes, signs, faults } = decode(notation, span, limits, row)

    @mark(group, faults)

    if notation is :octal {
      @grid.put_octal(group, slot, row_by(k => span.bits_of(row[k])), span.width, end)
    } else {
      @grid.put_decimal(group, slot, magnitudes, signs, most, takes_one, end)
    }

    prove every k in 0..8 {
      if is_in_range(number, row[k]) {
        @grid.cell(group, slot, not takes_one, k) == number.spelled(row[k]) + [end]
      }
    } by {
      a_decoded_number_is_spelled(number, row[k], magnitudes[k], signs[k], faults[k])
    }
  }
}

inline fn Grid.put_decimal(
  edit self,
  group: Size,
  slot: Size,
  magnitudes: [Int; 8],
  signs: Row,
  most: Int,
  takes_one: Bool,
  end: u8,
) {
  proved require every k in 0..8 { 0 <= magnitudes[k] <= most and magnitudes[k] < long_limit }
  proved require every k in 0..8 {
    not takes_one or most < if signs[k] == 0 { short_limit } else { short_limit / 10 }
  }

  claim every k in 0..8 {
    @cell(group, slot, not takes_one, k) == with_sign(signs[k], magnitudes[k]) + [end]
  }

  claim @keeps(old self, group * @width + slot)

  if takes_one {
    @put(group, slot, digits.short_decimal(magnitudes, most, end).with_sign(k => signs[k] != 0))
  } else {
    (first, last) = digits.long_decimal(magnitudes, most, end)
    @put_two(group, slot, first.with_sign(k => signs[k] != 0), last)
  }
}

// One number of each of eight records. One that's out of range has a fault, and no magnitude.
data Values { magnitudes: [Int; 8], signs: Row, faults: Row }

inline fn decode(notation: Notation, span: Span, limits: Range, row: Row) -> Values {
  claim every k in 0..8 {
    is_decoded(
      notation,
      span,
      limits,
      row[k],
      result.magnitudes[k],
      result.signs[k],
      result.faults[k],
    )
  }

  var magnitudes = [0; 8], signs = lanes.zeros, faults = lanes.zeros
  for k in 0..8 {
    value = notation.decode(span.bits_of(row[k]), span.width)
    is_allowed = (limits.low <= value.to_int()) & (value.to_int() <= limits.high)
    magnitudes[k] = if is_allowed { value.magnitude } else { 0 }
    signs[k] = u64(value.is_negative)
    faults[k] = u64(not is_allowed)
  }

  Values { magnitudes, signs, faults }
}

inline fn Grid.put_octal(edit self, group: Size, slot: Size, numbers: Row, width: Width, end: u8) {
  claim every k in 0..8 {
    @cell(group, slot, width > 21, k) == in_octal(numbers[k], (width + 2) / 3) + [end]
  }

  claim @keeps(old self, group * @width + slot)

  // `end` takes the place of the zero after the last digit.
  count = (width + 2) / 3
  last = min(count, 7)
  text = digits.octal(row_by(k => numbers[k] <<% (64 - 3 * last)))
  ended = Snippets {
    bytes: row_by(k => text[k] ^ (u64(end ^ '0') << (8 * last))),
    sizes: [last + 1; 8],
  }

  prove every k in 0..8 { ended.spelled(k) == in_octal(numbers[k], last) + [end] } by {
    the_last_octal_digits_are_spelled(numbers[k], last, text[k], end)
  }

  if count <= 7 {
    @put(group, slot, ended)
  } else {
    first = Snippets {
      bytes: digits.octal(row_by(k => numbers[k] <<% (64 - 3 * count))),
      sizes: [count - 7; 8],
    }

    prove every k in 0..8 {
      first.spelled(k) + in_octal(numbers[k], 7) == in_octal(numbers[k], count)
    } by {
      the_first_octal_digits_are_spelled(numbers[k], count, first.bytes[k])
    }

    @put_two(group, slot, first, ended)
  }
}

// Appends the rows of the tile's records from `from`, up to `to` or the first unusual one. Returns
// the record that it stopped at.
pub simd fn Rows.write(self, from: Size, to: Size, edit page: Page) -> Size {
  proved require to <= @count, 0 <= @first <= 1 << 60

  claim page.records == old page.records + range_list(@first + from, @first + result)
  claim from <= result <= max(from, to)
  claim every record in from..result { @is_ordinary(record) }
  claim result >= to or not @is_ordinary(result)

  var end: Size = from, size = page.rows.size
  while end < to and @unusual[end / 8][end % 8] == 0 {
    invariant from <= end <= max(from, to) and every record in from..end { @is_ordinary(record) }

    end += 1
    while end % 8 == 0 and end + 8 <= to and not lanes.has_any(@unusual[end / 8]) {
      invariant from <= end <= to and every record in from..end { @is_ordinary(record) }

      end += 8
    }
  }

  width = @grid.width
  page.rows.grow_by((end - from) * width * 8, 0)
  edit room = page.rows[..]
  var written = page.records
  for record in from..end {
    invariant written == old page.records + range_list(@first + from, @first + record)

    written = proof_only(written + [@first + record])
    (first, lane) = (record / 8 * width, record % 8)
    (bytes, sizes) = (@grid.bytes[first..][..width], @grid.sizes[first..][..width])
    for slot in 0..width - (slots_per_pass - 1) by slots_per_pass {
      for j in 0..slots_per_pass {
        room.store_le64(size, bytes[slot + j][lane])
        size += sizes[slot + j][lane]
      }
    }
  }

  page.rows.truncate(size)
  page.records = written
  end
}
