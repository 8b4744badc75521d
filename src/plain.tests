// The plain version of `read`, for tests to compare with. It holds the whole file, and reads each
// record a character at a time.
import ./charset { Charset, is_symbol }
import ./format { Format }
import ./layout { Number, Span }
import ./model
import ./number { Value }
import ./packing { Packing, word_bits }
import ./source { Source }
import ./words { stray_flag }

// Ends a field that the end of its part cuts short.
const cut_mark = "\{cut}"

// Text looks scrambled if over a third of it, apart from spaces, is symbols of this many kinds or
// more. Asking for several kinds lets a ruled line or a date through.
const scrambled_kinds = 5

data Reading {
  cells: List<u8> = [],  // each field, after a tab
  findings: Text = "",   // a line of the report for each doubt
  doubts: Int = 0,
  symbols: List<Char> = [],
  non_spaces: Int = 0,  // known characters, including the symbols
}

// What the earlier parts have.
data Before { bytes: Int = 0, words: Int = 0, records: Int = 0 }

// `words` has a whole record's worth, even if its part ends sooner.
data Record { source: Source, before: Before, index: Int, words: [u64] }

fn Record.read(self, format: Format) -> Reading {
  var reading = Reading {}
  if @index == 0 and @before.records > 0 { @doubt(0, 0, "reading restarts here", edit reading) }
  for field in format.layout.fields {
    reading.cells.push('\t')
    match field.content {
      :text(first, end) =>
        @read_text(field.name, format.layout.runs[first..end], format.charset, edit reading)
      :number(number) => @read_number(field.name, number, edit reading)
    }
  }

  @check_scrambling(edit reading)
  @check_unused_bits(format.layout.unused, edit reading)
  @check_ending(edit reading)
  reading
}

fn Record.first_word(self) -> Int { @index * @words.size }

fn Record.is_present(self, span: Span) -> Bool {
  (@first_word() + span.word) * word_bits + span.bit + span.width <= @source.bit_count()
}

// `offset` is a word's position in this record.
fn Record.doubt(self, offset: Int, bit: Int, message: Str, edit reading: Reading) {
  (record, word) = (@before.records + @index, @before.words + @first_word() + offset)
  byte = @before.bytes + @source.byte_of(@first_word() + offset, bit)
  reading.findings.add("  record {record}, word {word}, bit {bit}, byte {byte}: {message}\n")
  reading.doubts += 1
}

fn Record.read_text(self, name: Str, runs: [Span], charset: Charset, edit reading: Reading) {
  start = reading.cells.size
  for run in runs {
    for bit in run.bit..run.bit + run.width by charset.bits {
      span = Span { word: run.word, bit, width: charset.bits }
      if not @is_present(span) {
        reading.cells.extend(cut_mark)
        return
      }

      code = Int(span.bits_in(@words))
      if charset.chars[code] is some(char) {
        write_char(edit reading.cells, char, reading.cells.size == start)
        reading.non_spaces += Int(not char.is_space())
        if is_symbol(char) { reading.symbols.push(char) }
      } else {
        octal = code.to_radix(8, Int(charset.bits).ceil_div(3))
        reading.cells.extend("\{{octal}}")
        @doubt(span.word, bit, "unknown character {octal} in {name}", edit reading)
      }
    }
  }

  // Spaces pad a field to its length. The tab before the field ends this loop.
  while reading.cells.last() == ' ' { _ = reading.cells.pop() }
}

// A brace starts each of the output's marks, so a real one has to be marked too.
fn needs_escape(char: Char) -> Bool { char == '{' or char.is_unsafe_to_print() }

fn write_char(edit out: List<u8>, char: Char, is_first: Bool) {
  if needs_escape(char) or (is_first and char == '"') {
    out.extend("\{U+{Int(char).hex(4).upper_ascii()}}")
  } else if char.utf8_size() == 1 {
    out.push(u8(Int(char)))
  } else {
    out.extend("{char}")
  }
}

fn Record.read_number(self, name: Str, number: Number, edit reading: Reading) {
  if not @is_present(number.span) {
    reading.cells.extend(cut_mark)
    return
  }

  value = number.value_in(@words)
  write_value(edit reading.cells, number, value)
  if number.range is some(range) and not number.allows(value) {
    message = "{name} is {value.to_int()}, outside {range.low}..{range.high}"
    @doubt(number.span.word, number.span.bit, message, edit reading)
  }
}

inline fn write_value(edit out: List<u8>, number: Number, value: Value) {
  if number.notation is :octal {
    for digit in reverse 0..Int(number.span.width).ceil_div(3) {
      out.push('0' + u8((value.magnitude >> (3 * digit)) & 7))
    }
  } else {
    if value.is_negative { out.push('-') }
    out.extend_number(value.magnitude, 10)
  }
}

// A lost byte shifts every later word. If the table has a character for every code and the packing
// has no unused bits, this may be the only sign of that.
fn Record.check_scrambling(self, edit reading: Reading) {
  symbols = reading.symbols.size
  if 3 * symbols > reading.non_spaces and Set.of(reading.symbols).size >= scrambled_kinds {
    message =
      "the text looks scrambled: {symbols} of its {reading.non_spaces} characters are symbols"
    @doubt(0, 0, message, edit reading)
  }
}

fn Record.check_unused_bits(self, unused: [u64], edit reading: Reading) {
  for offset, word in @words {
    set = word & unused[offset]
    if set != 0 {
      message = "the layout's unused bits are set: {set.to_radix(8, 12)}"
      @doubt(offset, word_bits - set.bit_width(), message, edit reading)
    }

    if (word & stray_flag) != 0 {
      bytes = @source.bytes_of(@first_word() + offset, 1).map(byte => Int(byte).hex(2)).join(" ")
      @doubt(offset, 0, "the packing's unused bits are set in bytes {bytes}", edit reading)
    }
  }
}

fn Record.check_ending(self, edit reading: Reading) {
  whole = @source.whole_words - @first_word()
  if whole >= @words.size { return }

  message = match @source.incomplete_bits() {
    some(bits) => "the final word is incomplete, with {bits.size} of its 36 bits: {bits}"
    none => "the final record is incomplete, with {whole} of its {@words.size} words"
  }

  @doubt(whole, 0, message, edit reading)
}

pub data Output { rows: Text, report: Text, doubtful: Int }

pub fn recover(source: Source, format: Format) -> Output { recover_all([source], format) }

pub fn recover_parts(packing: Packing, bytes: [u8], restarts: [Size], format: Format) -> Output {
  parts = model.cut(bytes, restarts)
  recover_all(parts.map(part => Source(packing, part)), format)
}

// A record's place in the file, and the line about any padding after it.
data Row { number: Int, start: Int, end: Int, reading: Reading, padding: Text = "" }

fn read_rows(parts: [Source], format: Format) -> List<Row> {
  size = format.layout.record_words()
  var rows = List<Row>(), before = Before {}
  for source in parts {
    first = source.first_word()
    var unpacked = source.unpack(first, (source.word_count() - first).round_up(2))
    unpacked.grow_to(unpacked.size.round_up(size), 0)
    for offset, words in unpacked.chunks(size).list() {
      index = first / size + offset
      start = before.bytes + source.byte_of(index * size)
      rows.push(Row {
        number: before.records + index,
        start,
        end: start + source.bytes_of(index * size, size).size,
        reading: Record { source, before, index, words }.read(format),
      })
    }

    before = Before {
      bytes: before.bytes + source.start + source.bytes.size,
      words: before.words + source.word_count(),
      records: rows.size,
    }

    if source.ending is :padding {
      rows[rows.size - 1].padding = "byte {before.bytes - 1} ends with 4 zero bits of padding\n"
    }
  }

  rows
}

// Counts the doubts of each of a file's records.
pub fn doubt_counts(packing: Packing, bytes: [u8], format: Format) -> List<Int> {
  read_rows([Source(packing, bytes)], format).map(row => row.reading.doubts)
}

// The same, without scrambled text. For a whole record, that leaves its faults.
pub fn fault_counts(packing: Packing, bytes: [u8], format: Format) -> List<Int> {
  read_rows([Source(packing, bytes)], format).map(row => {
    row.reading.doubts - row.reading.findings.count("the text looks scrambled")
  })
}

// Says whether a file has a whole record, and none of those has any doubt but a restart's own.
pub fn is_file_sound(packing: Packing, bytes: [u8], restarts: [Size], format: Format) -> Bool {
  var doubts = List<Int>()
  for part in model.cut(bytes, restarts) {
    whole = model.data_bits(packing, part).size / (36 * format.layout.record_words())
    doubts.extend(doubt_counts(packing, part, format)[..whole])
  }

  not doubts.is_empty() and doubts.sum() == 0
}

fn recover_all(parts: [Source], format: Format) -> Output {
  names = format.layout.fields.map(field => match field.name.strip_prefix(`"`) {
    some(rest) => "\{U+0022}{rest}"
    none => field.name
  })

  all = read_rows(parts, format)
  var rows = "record\tbyte\tdoubts\t{names.join("\t")}\n"
  for Row { number, start, reading, .. } in all {
    rows.add("{number}\t{start}\t{reading.doubts}{reading.cells.utf8_lossy()}\n")
  }

  var report = "", stretches = 0, doubtful = 0
  for stretch in all.chunks_by(row => row.reading.doubts == 0) {
    (first, last) = (stretch[0], stretch[stretch.size - 1])
    if first.reading.doubts > 0 {
      stretches += 1
      doubtful += stretch.size
      report.add("stretch {stretches} begins at record {first.number}\n")
      for row in stretch[..stretch.size - 1] { report.add(row.reading.findings + row.padding) }
      report.add(last.reading.findings)
      doubts = stretch.sum(row => row.reading.doubts).with_noun("doubt", "doubts")
      report.add("stretch {stretches} has {doubts} in records {first.number} to {last.number}, ")
      report.add("bytes {first.start} to {last.end - 1}\n")
    }

    report.add(last.padding)
  }

  report.add("{all.size.with_noun("record", "records")}, {doubtful.with_commas()} doubtful, ")
  report.add("in {stretches.with_noun("stretch", "stretches")}\n")
  Output { rows, report, doubtful }
}

// What --brief makes of a whole output. NOTES.md's rules 3 and 8 only let it leave out the
// doubts that are named here.
pub fn Output.shortened(self, limit: Int) -> Output {
  var report = "", seen = 0, unlisted = 0
  for line in @report.lines() {
    if line.starts_with("  record ") {
      seen += 1
      kinds = [", outside ", "'s unused bits are set", "the text looks scrambled"]
      if seen > limit and kinds.any(kind => line.contains(kind)) {
        unlisted += 1
        continue
      }
    } else if line.starts_with("stretch ") {
      if unlisted == 1 { report.add("  1 more doubt not listed\n") }
      if unlisted > 1 {
        report.add("  {unlisted.with_commas()} more doubts not listed\n")
      }

      seen = 0
      unlisted = 0
    }

    report.add("{line}\n")
  }

  Output { ..self, report }
}
