// Writes the rows of ordinary records, eight at a time. Vectors turn each field into snippets of
// text, and a row is then its lane's snippets, end to end. Any record that may be doubtful, or has
// a character that isn't plain ASCII, is left to `Record.write`.
import ./characters
import ./charset { CodeBits }
import ./digits { Snippets, long_limit, short_limit }
import ./format { Format }
import ./glyphs { Glyphs, special }
import ./lanes { Row, each_byte, ints_by, row_by, row_of }
import ./layout { Content, Layout, Number, Range, Span }
import ./number { Notation, Width }
import ./packing { Packing }
import ./tile { Groups, Tile, max_groups }
import ./words { stray_flag }

// The snippets of a tile's rows. Each group has `width` slots, which are filled a column at a time.
type Grid { width: Size, bytes: List<Row> = [], sizes: List<[u8; 8]> = [] }

inline fn Grid.put(edit self, group: Size, slot: Size, snippets: Snippets) {
  at = group * @width + slot
  @bytes[at] = snippets.bytes
  for k in 0..8 { @sizes[at][k] = u8(snippets.sizes[k]) }
}

// The record's number and its first byte take two each, and the count of its doubts one.
const position_slots = 5

// `write` copies this many snippets at a time, so a row is filled out with empty ones.
const slots_per_pass = 3

// Says whether every allowed value fits in one snippet, with its sign and the byte after it.
fn is_short(number: Number) -> Bool {
  match number.notation {
    :octal => number.span.width <= 21
    :unsigned => number.largest_magnitude() < short_limit
    :signed | :ones | :magnitude => number.largest_magnitude() < short_limit / 10
  }
}

fn slots_for(content: Content) -> Size {
  match content {
    :text(first, end) => end - first
    :number(number) => if is_short(number) { 1 } else { 2 }
  }
}

pub type Rows {
  grid: Grid,

  // For each group. A lane isn't zero if its record is unusual, and its snippets then mean nothing.
  unusual: [Row; max_groups] = [lanes.zeros; max_groups],

  // The total weight of each record's text.
  weights: [[u32; 8]; max_groups] = [[0; 8]; max_groups],
}

pub fn Rows.new(layout: Layout) -> Rows {
  slots = position_slots + layout.fields.sum(field => Int(slots_for(field.content)))
  Rows { grid: Grid { width: slots.round_up(slots_per_pass) } }
}

// Makes the rows of a tile, whose first record is the file's `first`.
pub fn Rows.fill(
  edit self,
  glyphs: Glyphs,
  format: Format,
  packing: Packing,
  tile: Tile,
  first: Size,
) {
  layout = format.layout
  @grid.bytes.grow_to(tile.groups * @grid.width, lanes.zeros)
  @grid.sizes.grow_to(tile.groups * @grid.width, [0; 8])
  @start(layout, tile)
  @put_series(tile.groups, 0, first, 2)
  record_bytes = packing.start_of(first * layout.record_words())
  @put_series(tile.groups, 2, record_bytes, u32(packing.size_of(2 * layout.record_words())))

  var slot: Size = position_slots
  for index, field in layout.fields {
    end: u8 = if index + 1 == layout.fields.size { '\n' } else { '\t' }
    match field.content {
      :text(from, to) =>
        @put_text(glyphs, format.charset.bits, layout.runs[from..to], tile, slot, end)
      :number(number) => @put_number(number, tile, slot, end)
    }

    slot += slots_for(field.content)
  }

  @mark_symbols(tile.groups, u32(layout.runs.sum(run => Int(run.width)) / format.charset.bits))
}

// Marks the records that have stray bits, and gives every one a count of no doubts.
simd fn Rows.start(edit self, layout: Layout, tile: Tile) {
  for group in 0..tile.groups {
    (@unusual[group], @weights[group]) = (lanes.zeros, [0; 8])
    @grid.put(group, 4, Snippets { bytes: [u64('0') | (u64('\t') << 8); 8], sizes: [2; 8] })
  }

  for word, mask in layout.unused {
    for group, row in tile.column(word) {
      @unusual[group] = row_by(k => @unusual[group][k] | (row[k] & (mask | stray_flag)))
    }
  }
}

simd fn Rows.mark_symbols(edit self, groups: Groups, text_length: u32) {
  for group in 0..groups {
    @unusual[group] = row_by(k => @unusual[group][k] | u64(@weights[group][k] > text_length))
  }
}

// Writes numbers that rise from `first`, by `pair_step` for every two records.
simd fn Rows.put_series(edit self, groups: Groups, slot: Size, first: Size, pair_step: u32) {
  (step, rest) = (Int(pair_step), first % short_limit)
  if first + 4 * step * groups >= long_limit {
    @unusual.fill([1; 8])
  } else if rest + 4 * step * groups < short_limit {
    // Nearly always, only the last seven digits change within a tile.
    (high, _) = digits.long_decimal([first; 8], first, '\t')
    for group in 0..groups {
      numbers = ints_by(k => rest + 4 * step * group + k * step / 2)
      @grid.put(group, slot, high)
      @grid.put(
        group,
        slot + 1,
        digits.last_digits(numbers, short_limit, _ => first >= short_limit, '\t'),
      )
    }
  } else {
    for group in 0..groups {
      (high, low) =
        digits.long_decimal(ints_by(k => first + 4 * step * group + k * step / 2), long_limit, '\t')
      @grid.put(group, slot, high)
      @grid.put(group, slot + 1, low)
    }
  }
}

// Here and in `put_number`, each arm passes a literal, so that it gets a loop of its own.
simd fn Rows.put_text(
  edit self,
  glyphs: Glyphs,
  bits: CodeBits,
  runs: [Span],
  tile: Tile,
  slot: Size,
  end: u8,
) {
  match bits {
    6 => @put_text_as(glyphs, 6, runs, tile, slot, end)
    7 => @put_text_as(glyphs, 7, runs, tile, slot, end)
    8 => @put_text_as(glyphs, 8, runs, tile, slot, end)
    else => @put_text_as(glyphs, 9, runs, tile, slot, end)
  }
}

// Goes from the field's end to its start, so that it knows which spaces are trailing ones.
inline fn Rows.put_text_as(
  edit self,
  glyphs: Glyphs,
  bits: CodeBits,
  runs: [Span],
  tile: Tile,
  slot: Size,
  end: u8,
) {
  var seen = [lanes.zeros; max_groups]
  for at, run in reverse runs {
    length = run.width / bits
    mask = (u64(1) << (8 * length)) - 1
    for group, row in tile.column(run.word) {
      codes = characters.split(run.to_top(row), bits)
      text = row_of(codes.look_up(bits, glyphs.bytes))
      not_spaces = row_by(k => (text[k] ^ (each_byte * ' ')) & mask)
      trimmed = ints_by(k => 8 - (not_spaces[k].leading_zeros() >> 3))
      if at + 1 < runs.size {
        sizes = ints_by(k => if seen[group][k] == 0 { trimmed[k] } else { length })
        @grid.put(group, slot + at, Snippets { bytes: text, sizes })
      } else {
        // `end` takes the place of the first trailing space.
        ended = row_by(k => not_spaces[k] | u64(end ^ ' ').rotate_left(8 * trimmed[k]))
        bytes = row_by(k => ended[k] ^ (each_byte * ' '))
        @grid.put(group, slot + at, Snippets { bytes, sizes: ints_by(k => trimmed[k] + 1) })
      }

      seen[group] = row_by(k => seen[group][k] | not_spaces[k])

      // The product's top byte is the sum of all eight.
      weights = row_of(codes.look_up(bits, glyphs.weights))
      for k in 0..8 {
        @weights[group][k] += u32(((weights[k] & mask) *% each_byte) >> 56)
      }
    }
  }

  for group in 0..tile.groups {
    @unusual[group] = row_by(k => @unusual[group][k] | (seen[group][k] & (each_byte * special)))
  }
}

simd fn Rows.put_number(edit self, number: Number, tile: Tile, slot: Size, end: u8) {
  match number.notation {
    :unsigned => @put_number_as(:unsigned, number, tile, slot, end)
    :octal => @put_number_as(:octal, number, tile, slot, end)
    :signed => @put_number_as(:signed, number, tile, slot, end)
    :ones => @put_number_as(:ones, number, tile, slot, end)
    :magnitude => @put_number_as(:magnitude, number, tile, slot, end)
  }
}

inline fn Rows.put_number_as(
  edit self,
  notation: Notation,
  number: Number,
  tile: Tile,
  slot: Size,
  end: u8,
) {
  (span, most, takes_one) = (copy number.span, number.largest_magnitude(), is_short(number))
  Range { low, high } = number.limits()
  for group, row in tile.column(span.word) {
    var magnitudes = [0; 8], signs = lanes.zeros, faults = lanes.zeros
    for k in 0..8 {
      value = notation.decode(span.bits_of(row[k]), span.width)
      is_allowed = (low <= value.to_int()) & (value.to_int() <= high)
      magnitudes[k] = if is_allowed { value.magnitude } else { 0 }
      signs[k] = u64(value.is_negative)
      faults[k] = u64(not is_allowed)
    }

    @unusual[group] = row_by(k => @unusual[group][k] | faults[k])
    if notation is :octal {
      @grid.put_octal(group, slot, row_by(k => span.bits_of(row[k])), span.width, end)
    } else if takes_one {
      @grid.put(
        group,
        slot,
        digits.short_decimal(magnitudes, most, end).with_sign(k => signs[k] != 0),
      )
    } else {
      (first, last) = digits.long_decimal(magnitudes, most, end)
      @grid.put(group, slot, first.with_sign(k => signs[k] != 0))
      @grid.put(group, slot + 1, last)
    }
  }
}

inline fn Grid.put_octal(edit self, group: Size, slot: Size, numbers: Row, width: Width, end: u8) {
  count = (width + 2) / 3
  if count > 7 {
    bytes = digits.octal(row_by(k => numbers[k] <<% (64 - 3 * count)))
    @put(group, slot, Snippets { bytes, sizes: [count - 7; 8] })
  }

  // `end` takes the place of the zero after the last digit.
  last = min(count, 7)
  text = digits.octal(row_by(k => numbers[k] <<% (64 - 3 * last)))
  ended = row_by(k => text[k] ^ (u64(end ^ '0') << (8 * last)))
  @put(group, slot + Int(count > 7), Snippets { bytes: ended, sizes: [last + 1; 8] })
}

// Appends the rows of the tile's records from `from`, up to `to` or the first unusual one. Returns
// the record that it stopped at.
pub simd fn Rows.write(self, from: Size, to: Size, edit out: List<u8>) -> Size {
  var end: Size = from, size = out.size
  while end < to and @unusual[end / 8][end % 8] == 0 {
    end += 1
    while end % 8 == 0 and end + 8 <= to and not lanes.has_any(@unusual[end / 8]) { end += 8 }
  }

  width = @grid.width
  out.grow_by((end - from) * width * 8, 0)
  edit room = out[..]
  for record in from..end {
    (first, lane) = (record / 8 * width, record % 8)
    (bytes, sizes) = (@grid.bytes[first..][..width], @grid.sizes[first..][..width])
    for slot in 0..width - (slots_per_pass - 1) by slots_per_pass {
      for j in 0..slots_per_pass {
        room.store_le64(size, bytes[slot + j][lane])
        size += sizes[slot + j][lane]
      }
    }
  }

  out.truncate(size)
  end
}
