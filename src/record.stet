// Reads one record a character at a time, and says exactly what's doubtful about it.
import ./format { Format }
import ./charset { Charset, is_symbol }
import ./layout { Number, Span }
import ./number { Value }
import ./packing { word_bits }
import ./source { Source }
import ./words { stray_flag }

// Ends a field that the end of the file cuts short.
const cut_mark = "\{cut}"

// Text looks scrambled if over a third of it, apart from spaces, is symbols of this many kinds or
// more. Asking for several kinds lets a ruled line or a date through.
const scrambled_kinds = 5

pub data Reading {
  cells: List<u8> = [],  // each field, after a tab
  findings: Text = "",   // a line of the report for each doubt
  doubts: Int = 0,
  symbols: List<Char> = [],
  non_spaces: Int = 0,  // known characters, including the symbols
}

// `words` has a whole record's worth, even if the file ends sooner.
pub data Record { source: Source, index: Int, words: [u64] }

pub fn Record.read(self, format: Format) -> Reading {
  var reading = Reading {}
  for field in format.layout.fields {
    reading.cells.push('\t')
    match field.content {
      :text(first, end) =>
        @read_text(field.name, format.layout.runs[first..end], format.charset, edit reading)
      :number(number) => @read_number(field.name, number, edit reading)
    }
  }

  @check_scrambling(edit reading)
  @check_unused_bits(format.layout.unused, edit reading)
  @check_ending(edit reading)
  reading
}

pub fn Record.first_word(self) -> Int { @index * @words.size }

fn Record.is_present(self, span: Span) -> Bool {
  (@first_word() + span.word) * word_bits + span.bit + span.width <= @source.bit_count()
}

// `offset` is a word's position in this record.
fn Record.doubt(self, offset: Int, bit: Int, message: Str, edit reading: Reading) {
  word = @first_word() + offset
  byte = @source.byte_of(word, bit)
  reading.findings.add("  record {@index}, word {word}, bit {bit}, byte {byte}: {message}\n")
  reading.doubts += 1
}

fn Record.read_text(self, name: Str, runs: [Span], charset: Charset, edit reading: Reading) {
  for run in runs {
    for bit in run.bit..run.bit + run.width by charset.bits {
      span = Span { word: run.word, bit, width: charset.bits }
      if not @is_present(span) {
        reading.cells.extend(cut_mark)
        return
      }

      code = Int(span.bits_in(@words))
      if charset.chars[code] is some(char) {
        write_char(edit reading.cells, char)
        reading.non_spaces += Int(not char.is_space())
        if is_symbol(char) { reading.symbols.push(char) }
      } else {
        octal = code.to_radix(8, Int(charset.bits).ceil_div(3))
        reading.cells.extend("\{{octal}}")
        @doubt(span.word, bit, "unknown character {octal} in {name}", edit reading)
      }
    }
  }

  // Spaces pad a field to its length. The tab before the field ends this loop.
  while reading.cells.last() == ' ' { _ = reading.cells.pop() }
}

// A brace starts each of the output's marks, so a real one has to be marked too.
pub fn needs_escape(char: Char) -> Bool { char == '{' or char.is_unsafe_to_print() }

fn write_char(edit out: List<u8>, char: Char) {
  if needs_escape(char) {
    out.extend("\{U+{Int(char).hex(4).upper_ascii()}}")
  } else if char.utf8_size() == 1 {
    out.push(u8(Int(char)))
  } else {
    out.extend("{char}")
  }
}

fn Record.read_number(self, name: Str, number: Number, edit reading: Reading) {
  if not @is_present(number.span) {
    reading.cells.extend(cut_mark)
    return
  }

  value = number.value_in(@words)
  write_value(edit reading.cells, number, value)
  if number.range is some(range) and not number.allows(value) {
    message = "{name} is {value.to_int()}, outside {range.low}..{range.high}"
    @doubt(number.span.word, number.span.bit, message, edit reading)
  }
}

pub inline fn write_value(edit out: List<u8>, number: Number, value: Value) {
  if number.notation is :octal {
    for digit in reverse 0..Int(number.span.width).ceil_div(3) {
      out.push('0' + u8((value.magnitude >> (3 * digit)) & 7))
    }
  } else {
    if value.is_negative { out.push('-') }
    out.extend_number(value.magnitude, 10)
  }
}

// A lost byte shifts every later word. If the table has a character for every code and the packing
// has no unused bits, this may be the only sign of that.
fn Record.check_scrambling(self, edit reading: Reading) {
  symbols = reading.symbols.size
  if 3 * symbols > reading.non_spaces and Set.of(reading.symbols).size >= scrambled_kinds {
    message =
      "the text looks scrambled: {symbols} of its {reading.non_spaces} characters are symbols"
    @doubt(0, 0, message, edit reading)
  }
}

fn Record.check_unused_bits(self, unused: [u64], edit reading: Reading) {
  for offset, word in @words {
    set = word & unused[offset]
    if set != 0 {
      message = "the layout's unused bits are set: {set.to_radix(8, 12)}"
      @doubt(offset, word_bits - set.bit_width(), message, edit reading)
    }

    if (word & stray_flag) != 0 {
      @doubt(offset, 0, @source.describe_stray_bits(@first_word() + offset), edit reading)
    }
  }
}

fn Record.check_ending(self, edit reading: Reading) {
  whole = @source.whole_words - @first_word()
  if whole >= @words.size { return }

  message = match @source.incomplete_bits() {
    some(bits) => "the final word is incomplete, with {bits.size} of its 36 bits: {bits}"
    none => "the final record is incomplete, with {whole} of its {@words.size} words"
  }

  @doubt(whole, 0, message, edit reading)
}
