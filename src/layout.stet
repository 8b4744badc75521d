// The record layout, which places each field in the words of a record.
part proofs/layout

import ./charset { CodeBits }
import ./definition { Line, Mistake }
import ./lanes { Row, row_by }
import ./number { Notation, Value, Width }
import ./packing { word_bits, word_mask }

// This is all the memory that an 18-bit address reaches. It stops a slip in a layout from asking
// for gigabytes.
const max_record_words = 1 << 18

pub type RecordWords = Int where 1 <= it <= max_record_words

// The output has these columns before the layout's own.
pub const position_columns: List<Text> = ["record", "byte", "doubts"]

type Bit = Int where 0 <= it < word_bits

// Some adjacent bits of one word of a record. Bit 0 is the most significant.
pub data Span { word: Size, bit: Bit, width: Width } where bit + width <= word_bits

inline fn Span.shift(self) -> Int { word_bits - @bit - @width }

// Where a span starts, in bits from the start of its record.
pub spec fn Span.start(self) -> Int { 36 * @word + @bit }

pub fn Span.mask(self) -> u64 {
  claim result == (1 << (36 - @bit)) - (1 << (36 - @bit - @width))

  (word_mask >> (word_bits - @width)) << @shift()
}

// The number that `width` bits of a word make, from `bit` on.
pub spec fn bits_at(word: u64, bit: Int, width: Int) -> u64 {
  opaque

  claim result < 1 << width.clamp(0, 36)

  if bit < 0 or width < 1 or bit + width > 36 { return 0 }
  (word <<% (28 + bit)) >> (64 - width)
}

pub inline fn Span.bits_of(self, word: u64) -> u64 {
  claim result == bits_at(word, @bit, @width)

  (word >> @shift()) & ((u64(1) << @width) - 1)
}

pub inline fn Span.bits_in(self, record: [u64]) -> u64 { @bits_of(record[@word]) }

// One of the codes that a run of characters has in this word.
pub spec fn Span.code(self, word: u64, bits: CodeBits, index: Int) -> Int {
  claim 0 <= result < 512

  bits_at(word, @bit + index * bits, bits)
}

pub spec fn Span.at_top(self, word: u64) -> u64 {
  (word <<% (28 + @bit)) & ~(u64.max_value() >> @width)
}

// Moves these bits of each word to the top of its lane, and clears the rest.
pub inline fn Span.to_top(self, words: Row) -> Row {
  claim every k in 0..8 { result[k] == @at_top(words[k]) }

  (shift, mask) = (64 - word_bits + @bit, ~(u64.max_value() >> @width))
  row_by(k => (words[k] <<% shift) & mask)
}

pub data Range { low: Int, high: Int } where low <= high
pub data Number { span: Span, notation: Notation, range: Range? }

pub inline fn Number.value_in(self, record: [u64]) -> Value {
  @notation.decode(@span.bits_in(record), @span.width)
}

pub spec fn Number.value_of(self, word: u64) -> Value {
  @notation.decode(bits_at(word, @span.bit, @span.width), @span.width)
}

pub spec fn Number.spelled(self, word: u64) -> [u8] {
  @value_of(word).spelled(@notation, @span.width)
}

pub inline fn Number.limits(self) -> Range {
  @range else Range { low: Int.min_value(), high: Int.max_value() }
}

// No value that's allowed has a larger magnitude than this.
pub inline fn Number.largest_magnitude(self) -> Int {
  claim result >= 0
  claim every value in 1 - (1 << @span.width)..1 << @span.width {
    if @limits().low <= value <= @limits().high { -result <= value <= result }
  }

  (limits, most) = (@limits(), (1 << @span.width) - 1)
  max(-max(limits.low, -most), min(limits.high, most))
}

pub inline fn Number.allows(self, value: Value) -> Bool {
  range = @range else return true
  range.low <= value.to_int() <= range.high
}

// A text field's characters are in `Layout.runs[first..end]`.
pub type Content = text(first: Size, end: Size) | number(Number)
pub data Field { name: Text, content: Content }

pub type Layout {
  pub readonly code_bits: CodeBits,
  pub readonly fields: List<Field> = [],

  // Each run is the characters that one text field has in one word.
  pub readonly runs: List<Span> = [],

  // For each word of a record, the bits that no field uses.
  pub readonly unused: List<u64> = [],

  // How many bits of the last word have been laid out. A word that isn't begun counts as full.
  filled: Int = word_bits,
}
  claim 0 <= @filled <= 36 and @end() >= 0
  claim every run in @runs { run.start() + run.width <= @end() }
  claim are_runs(@runs, @code_bits)

// Runs have whole characters, and are in order.
pub spec fn are_runs(runs: [Span], bits: CodeBits) -> Bool {
  every j in 0..runs.size {
    runs[j].width % bits == 0
      and every i in 0..j { runs[i].start() + runs[i].width <= runs[j].start() }
  }
}

// Counts the bits that have been laid out.
spec fn Layout.end(self) -> Int { 36 * (@unused.size - 1) + @filled }

// A character or a number that doesn't fit in the rest of a word starts the next.
spec fn fitted(at: Int, width: Int) -> Int {
  if at % 36 + width <= 36 { at } else { at - at % 36 + 36 }
}

spec fn text_end(at: Int, length: Int, bits: Int) -> Int {
  decreases length

  if length <= 0 { at } else { fitted(text_end(at, length - 1, bits), bits) + bits }
}

// Where each character of a text belongs.
spec fn text_places(at: Int, length: Int, bits: Int) -> [Int] {
  decreases length

  if length <= 0 {
    []
  } else {
    text_places(at, length - 1, bits) + [text_end(at, length, bits) - bits]
  }
}

spec fn size_in(line: Line) -> Int {
  opaque

  if line.words.size < 3 { 0 } else { value_of_digits(line.words[2].bytes, 10) }
}

spec fn has_kind(line: Line, kind: Str) -> Bool { line.words.size >= 3 and line.words[1] == kind }

// Counts the bits that a layout's first lines take.
spec fn end_of(lines: [Line], count: Int, bits: Int) -> Int {
  require 0 <= count <= lines.size
  decreases count

  if count == 0 { return 0 }
  (at, line) = (end_of(lines, count - 1, bits), lines[count - 1])
  if has_kind(line, "unused") { return at + size_in(line) }
  if has_kind(line, "text") { return text_end(at, size_in(line), bits) }
  fitted(at, size_in(line)) + size_in(line)
}

// A field's name, where each of its characters or its one number starts, and how wide they are.
spec data Place { name: List<u8>, starts: List<Int>, width: Int, notation: Notation? }

// Where README.md says that the fields of a layout's first lines are.
spec fn places_for(lines: [Line], count: Int, bits: Int) -> [Place] {
  require 0 <= count <= lines.size
  decreases count

  if count == 0 { return [] }
  (before, at, line) =
    (places_for(lines, count - 1, bits), end_of(lines, count - 1, bits), lines[count - 1])
  if line.words.size < 3 or has_kind(line, "unused") { return before }

  (name, size) = (line.words[0].bytes, size_in(line))
  if has_kind(line, "text") {
    return before
      + [Place { name, starts: text_places(at, size, bits), width: bits, notation: none }]
  }

  before + [
    Place {
      name,
      starts: [fitted(at, size)],
      width: size,
      notation: Notation.from_name(line.words[1]),
    },
  ]
}

// Where the program takes a field to be.
spec fn Field.place(self, runs: [Span], bits: CodeBits) -> Place {
  name = @name.bytes
  match @content {
    :text(first, end) => Place {
      name,
      starts: starts_in(runs[min(first, min(end, runs.size))..min(end, runs.size)], bits),
      width: bits,
      notation: none,
    }
    :number(number) => Place {
      name,
      starts: [number.span.start()],
      width: number.span.width,
      notation: number.notation,
    }
  }
}

spec fn Layout.has_places(self, places: [Place]) -> Bool {
  @fields.size == places.size and every i, field in @fields {
    field.place(@runs, @code_bits) == places[i]
      and if field.content is :text(first, end) { first <= end <= @runs.size }
  }
}

spec fn starts_in(runs: [Span], bits: CodeBits) -> [Int] {
  last = runs.last() else return []
  starts_in(runs[..runs.size - 1], bits) + side_by_side(last.start(), last.width / bits, bits)
}

spec fn side_by_side(at: Int, count: Int, bits: Int) -> [Int] {
  decreases count

  if count <= 0 {
    []
  } else {
    side_by_side(at, count - 1, bits) + [at + (count - 1) * bits]
  }
}

pub fn Layout.record_words(self) -> Size { @unused.size }

pub spec fn Layout.runs_of(self, content: Content) -> [Span] {
  if content is :text(from, to) and from <= to <= @runs.size { @runs[from..to] } else { [] }
}

pub fn parse(text: Str, code_bits: CodeBits) -> Layout {
  // Every field is in its place, and a record ends with the word that has the last line's last bit.
  claim if succeeds and definition.lines(text) returns given {
    result.has_places(places_for(given, given.size, code_bits))
      and result.record_words() == (end_of(given, given.size, code_bits) + 35) / 36
  }

  lines = definition.lines(text)
  var layout = Layout { code_bits }, names = Set.of(position_columns)
  for at, line in lines {
    invariant layout.code_bits == code_bits and layout.filled > 0
    invariant layout.end() == end_of(lines, at, code_bits)
    invariant layout.has_places(places_for(lines, at, code_bits))

    [name, kind, digits, ..] =
      line.words else fail line.mistake("expected a name, a kind and a size")

    size = digits.parse_digits(10) else fail line.mistake("the size isn't a number")
    prove size == size_in(line)
    if size == 0 { fail line.mistake("the size is 0") }
    if line.words.size > if Notation.from_name(kind) is none { 3 } else { 4 } {
      fail line.mistake("the line has too many words")
    }

    if kind == "unused" {
      layout.skip(line, size)
      continue
    }

    if name.chars.any(char => char.is_unsafe_to_print()) {
      fail line.mistake("the name has a control character")
    }

    if names.has(name) { fail line.mistake("another column has that name") }
    names.add(name)
    content = if kind == "text" {
      layout.place_text(line, size)
    } else {
      layout.place_number(line, kind, size)
    }

    layout.fields.push(Field { name, content })
  }

  if layout.fields.is_empty() {
    fail Mistake { line: none, message: "the layout has no fields" }
  }

  layout
}

// Returns how many bits the last word has free, after starting a new one if it had under `needed`.
fn Layout.make_room(edit self, line: Line, needed: Width) -> Int {
  claim if succeeds {
    @end() == fitted((old self).end(), needed) and result == 36 - @filled >= needed
  }

  if @filled + needed > word_bits {
    if @unused.size == max_record_words {
      fail line.mistake("a record can't have over {max_record_words.with_commas()} words")
    }

    @unused.push(word_mask)
    @filled = 0
  }

  word_bits - @filled
}

fn Layout.occupy(edit self, width: Width) -> Span {
  claim result.start() == (old self).end()
    and result.width == width
    and @end() == result.start() + width
    and @filled > 0
  claim @unused
    == (old @unused).with_item_at(result.word, (old @unused)[result.word] & ~result.mask())

  span = Span { word: @unused.size - 1, bit: @filled, width }
  @unused[span.word] &= ~span.mask()
  @filled += width
  span
}

fn Layout.skip(edit self, line: Line, bits: Int) {
  require bits > 0

  claim if succeeds { @end() == (old self).end() + bits and @filled > 0 }

  var left = bits
  while left > 0 {
    invariant left >= 0 and @end() + left == (old self).end() + bits and (left > 0 or @filled > 0)

    skipped = min(left, @make_room(line, 1))
    @filled += skipped
    left -= skipped
  }
}

fn Layout.place_text(edit self, line: Line, length: Int) -> Content {
  require length > 0

  claim (old @runs).is_prefix_of(@runs)
  claim if succeeds {
    result is :text(from, to)
      and from == old @runs.size
      and to == @runs.size
      and starts_in(@runs[from..], @code_bits) == text_places((old self).end(), length, @code_bits)
      and @end() == text_end((old self).end(), length, @code_bits)
      and @filled > 0
  }

  first = @runs.size
  spec start = @end()
  var left = length
  while left > 0 {
    invariant @end() == text_end(start, length - left, @code_bits)
    invariant starts_in(@runs[first..], @code_bits) == text_places(start, length - left, @code_bits)

    count = min(left, @make_room(line, @code_bits) / @code_bits)
    run = @occupy(count * @code_bits)
    proof a_run_continues_a_text(start, length - left, count, @code_bits)
    @runs.push(run)
    left -= count
  }

  :text(first, @runs.size)
}

fn Layout.place_number(edit self, line: Line, kind: Str, size: Int) -> Content {
  claim if succeeds {
    result is :number(number)
      and number.span.start() == fitted((old self).end(), size)
      and number.span.width == size
      and Notation.from_name(kind) == number.notation
      and @end() == number.span.start() + size
      and @filled > 0
  }

  notation = Notation.from_name(kind) else fail line.mistake(
    "the kind isn't text, unsigned, signed, ones, magnitude, octal or unused"
  )

  width = Width.of(size) else fail line.mistake("a number can't have over {word_bits} bits")
  var range: Range? = none
  if line.words.get(3) is some(text) {
    range = parse_range(text) else fail line.mistake("expected a range such as 1..12")
  }

  _ = @make_room(line, width)
  :number(Number { span: @occupy(width), notation, range })
}

fn parse_range(text: Str) -> Range? {
  (before, after) = text.cut_text("..")
  (low, high) = (try before.to_int(), try (try after).to_int())
  if low <= high { Range { low, high } } else { none }
}
