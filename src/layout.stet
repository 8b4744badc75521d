// The record layout, which places each field in the words of a record.
import ./charset { CodeBits }
import ./definition { Line, Mistake }
import ./lanes { Row, row_by }
import ./number { Notation, Value, Width }
import ./packing { word_bits, word_mask }

// This is all the memory that an 18-bit address reaches. It stops a slip in a layout from asking
// for gigabytes.
const max_record_words = 1 << 18

pub type RecordWords = Int where 1 <= it <= max_record_words

// The output has these columns before the layout's own.
pub const position_columns: List<Text> = ["record", "byte", "doubts"]

type Bit = Int where 0 <= it < word_bits

// Some adjacent bits of one word of a record. Bit 0 is the most significant.
pub data Span { word: Size, bit: Bit, width: Width } where bit + width <= word_bits

inline fn Span.shift(self) -> Int { word_bits - @bit - @width }

pub fn Span.mask(self) -> u64 { (word_mask >> (word_bits - @width)) << @shift() }

pub inline fn Span.bits_of(self, word: u64) -> u64 { (word >> @shift()) & ((u64(1) << @width) - 1) }

pub inline fn Span.bits_in(self, record: [u64]) -> u64 { @bits_of(record[@word]) }

// Moves these bits of each word to the top of its lane, and clears the rest.
pub inline fn Span.to_top(self, words: Row) -> Row {
  (shift, mask) = (64 - word_bits + @bit, ~(u64.max_value() >> @width))
  row_by(k => (words[k] <<% shift) & mask)
}

pub data Range { low: Int, high: Int } where low <= high
pub data Number { span: Span, notation: Notation, range: Range? }

pub inline fn Number.value_in(self, record: [u64]) -> Value {
  @notation.decode(@span.bits_in(record), @span.width)
}

pub inline fn Number.limits(self) -> Range {
  @range else Range { low: Int.min_value(), high: Int.max_value() }
}

// No value that's allowed has a larger magnitude than this.
pub inline fn Number.largest_magnitude(self) -> Int {
  claim result >= 0
  claim every value in 1 - (1 << @span.width)..1 << @span.width {
    if @limits().low <= value <= @limits().high { -result <= value <= result }
  }

  (limits, most) = (@limits(), (1 << @span.width) - 1)
  max(-max(limits.low, -most), min(limits.high, most))
}

pub inline fn Number.allows(self, value: Value) -> Bool {
  range = @range else return true
  range.low <= value.to_int() <= range.high
}

// A text field's characters are in `Layout.runs[first..end]`.
pub type Content = text(first: Size, end: Size) | number(Number)
pub data Field { name: Text, content: Content }

pub type Layout {
  pub readonly fields: List<Field> = [],

  // Each run is the characters that one text field has in one word.
  pub readonly runs: List<Span> = [],

  // For each word of a record, the bits that no field uses.
  pub readonly unused: List<u64> = [],

  // How many bits of the last word have been laid out. A word that isn't begun counts as full.
  filled: Int = word_bits,
}

pub fn Layout.record_words(self) -> Size { @unused.size }

pub fn parse(text: Str, code_bits: CodeBits) -> Layout {
  var layout = Layout {}, names = Set.of(position_columns)
  for line in definition.lines(text) {
    [name, kind, digits, ..] =
      line.words else fail line.mistake("expected a name, a kind and a size")

    size = digits.parse_digits(10) else fail line.mistake("the size isn't a number")
    if size == 0 { fail line.mistake("the size is 0") }
    if line.words.size > if Notation.from_name(kind) is none { 3 } else { 4 } {
      fail line.mistake("the line has too many words")
    }

    if kind == "unused" {
      layout.skip(line, size)
      continue
    }

    if name.chars.any(char => char.is_unsafe_to_print()) {
      fail line.mistake("the name has a control character")
    }

    if names.has(name) { fail line.mistake("another column has that name") }
    names.add(name)
    content = if kind == "text" {
      layout.place_text(line, size, code_bits)
    } else {
      layout.place_number(line, kind, size)
    }

    layout.fields.push(Field { name, content })
  }

  if layout.fields.is_empty() {
    fail Mistake { line: none, message: "the layout has no fields" }
  }

  layout
}

// Returns how many bits the last word has free, after starting a new one if it had under `needed`.
fn Layout.make_room(edit self, line: Line, needed: Width) -> Int {
  if @filled + needed > word_bits {
    if @unused.size == max_record_words {
      fail line.mistake("a record can't have over {max_record_words.with_commas()} words")
    }

    @unused.push(word_mask)
    @filled = 0
  }

  word_bits - @filled
}

fn Layout.occupy(edit self, width: Width) -> Span {
  span = Span { word: @unused.size - 1, bit: @filled, width }
  @unused[span.word] &= ~span.mask()
  @filled += width
  span
}

fn Layout.skip(edit self, line: Line, bits: Int) {
  var left = bits
  while left > 0 {
    skipped = min(left, @make_room(line, 1))
    @filled += skipped
    left -= skipped
  }
}

fn Layout.place_text(edit self, line: Line, length: Int, code_bits: CodeBits) -> Content {
  first = @runs.size
  var left = length
  while left > 0 {
    count = min(left, @make_room(line, code_bits) / code_bits)
    run = @occupy(count * code_bits)
    @runs.push(run)
    left -= count
  }

  :text(first, @runs.size)
}

fn Layout.place_number(edit self, line: Line, kind: Str, size: Int) -> Content {
  notation = Notation.from_name(kind) else fail line.mistake(
    "the kind isn't text, unsigned, signed, ones, magnitude, octal or unused"
  )

  width = Width.of(size) else fail line.mistake("a number can't have over {word_bits} bits")
  var range: Range? = none
  if line.words.get(3) is some(text) {
    range = parse_range(text) else fail line.mistake("expected a range such as 1..12")
  }

  _ = @make_room(line, width)
  :number(Number { span: @occupy(width), notation, range })
}

fn parse_range(text: Str) -> Range? {
  (before, after) = text.cut_text("..")
  (low, high) = (try before.to_int(), try (try after).to_int())
  if low <= high { Range { low, high } } else { none }
}
