// Writes the row of any one record, and says exactly what's doubtful about it.
part proofs/record

import ./charset { Charset, CodeBits }
import ./format { Format }
import ./glyphs { Glyphs, mark_leading_quote, special }
import ./job { Page }
import ./lanes { each_byte }
import ./layout { Number, Span }
import ./meaning
import ./number { in_octal, octal_digit }
import ./packing { word_bits }
import ./scrambling { TextTally }
import ./source { Source, digits_of }
import ./words { stray_flag }

// Ends a field that the end of its part cuts short.
const cut_mark = "\{cut}"

// `words` has a whole record's worth, even if its part ends sooner.
pub data Record { source: read Source, index: Int, words: [u64] }

// What has been found in a record so far.
type Counts { doubts: Int = 0, text: TextTally = TextTally() }

// Adds the record's row to the page, and a line of the report for each doubt. Returns their number.
pub fn Record.write(self, format: Format, glyphs: Glyphs, edit page: Page) -> Int {
  proved require glyphs.chars == format.charset.chars
  proved require every at, word in @words { word == @source.word(@index * @words.size + at) }

  claim page.records == old page.records + [@source.origin.record + @index]

  // The report gets a line for a restart, each field's lines, and a last one if the end of its part
  // cuts the record short.
  spec lines = @lines_for(format, glyphs, format.layout.fields.size)
  claim (old page.report + joined(lines)).is_prefix_of(page.report)
  claim appears_at(page.report, @ending_line(), page.report.size - @ending_line().size)
  claim result >= lines.size + Int(not @has_bits(36 * @words.size))

  own_number = @number()
  page.records = proof_only(page.records + [own_number])
  page.rows.extend("{own_number}\t{@start()}\t0")
  doubts_at = page.rows.size - 1

  var counts = Counts {}
  if @source.restarts_at(@index) {
    @begin_doubt(0, 0, edit page.report, edit counts)
    page.report.extend("reading restarts here\n")
  }

  for at, field in format.layout.fields {
    spec done = @lines_for(format, glyphs, at)

    invariant page.report == old page.report + joined(done) and counts.doubts == done.size

    page.rows.push('\t')
    match field.content {
      :text(first, end) => {
        (runs, start) = (format.layout.runs[first..end], page.rows.size)
        @write_text(field.name, runs, format.charset, glyphs, edit page, edit counts)
        mark_leading_quote(edit page.rows, start)
      }
      :number(number) => @write_number(field.name, number, edit page, edit counts)
    }
  }

  page.rows.push('\n')
  @check_scrambling(edit page.report, edit counts)
  @check_unused_bits(format.layout.unused, edit page.report, edit counts)
  @check_ending(edit page.report, edit counts)
  if counts.doubts < 10 {
    page.rows[doubts_at] += u8(counts.doubts)
  } else {
    page.rows.replace_range(doubts_at, doubts_at + 1, "{counts.doubts}".into_bytes())
  }

  counts.doubts
}

// These three count from the start of the file, where `index` counts from that of the part.
pub fn Record.number(self) -> Int { @source.origin.record + @index }

pub fn Record.start(self) -> Int {
  @source.origin.byte + @source.packing.start_of(@first_word())
}

pub fn Record.end(self) -> Int {
  @source.origin.byte + @source.end_of(@first_word() + @words.size)
}

fn Record.first_word(self) -> Int { @index * @words.size }

spec fn Record.word(self, span: Span) -> u64 { @words.get(span.word) else 0 }

// Says whether the record's part has this many of its bits.
spec fn Record.has_bits(self, count: Int) -> Bool {
  36 * (@index * @words.size) + count
    <= 36 * @source.whole_words + if @source.ending is :incomplete(bits) { bits } else { 0 }
}

fn Record.is_present(self, span: Span) -> Bool {
  claim result == @has_bits(span.start() + span.width)

  (@first_word() + span.word) * word_bits + span.bit + span.width <= @source.bit_count()
}

spec fn Record.position(self, offset: Int, bit: Int) -> [u8] {
  opaque

  word = @index * @words.size + offset
  "  record ".bytes
    + signed_decimal(@source.origin.record + @index)
    + ", word ".bytes
    + signed_decimal(@source.origin.word + word)
    + ", bit ".bytes
    + signed_decimal(bit)
    + ", byte ".bytes
    + signed_decimal(@source.origin.byte + meaning.byte_with(@source.packing, 36 * word + bit))
    + ": ".bytes
}

// The caller writes the rest of the line. `offset` is a word's position in this record.
fn Record.begin_doubt(self, offset: Int, bit: Int, edit report: List<u8>, edit counts: Counts) {
  claim report == old report + @position(offset, bit)
  claim counts.doubts == old counts.doubts + 1

  word = @source.origin.word + @first_word() + offset
  byte = @source.origin.byte + @source.byte_of(@first_word() + offset, bit)
  report.extend("  record {@number()}, word {word}, bit {bit}, byte {byte}: ")
  counts.doubts += 1
}

// Says whether a doubt's line is for an unknown character, a cut word or record, or a restart. Only
// the report has their exact positions, so even a brief one lists them. A field's name has no
// spaces, so the line for its range can't pass for one of these.
pub spec fn has_to_be_shown(line: [u8]) -> Bool {
  message = line[line.find_or_end(':')..]
  ": unknown character ".bytes.is_prefix_of(message)
    or ": the final ".bytes.is_prefix_of(message)
    or ": reading restarts ".bytes.is_prefix_of(message)
}

pub fn is_always_listed(line: [u8]) -> Bool {
  claim result == has_to_be_shown(line)

  message = line[line.find_or_end(':')..]
  message.starts_with(": unknown character ")
    or message.starts_with(": the final ")
    or message.starts_with(": reading restarts ")
}

// The report's line for one of a run's characters, if it's there and is unknown.
spec fn Record.unknown_at(
  self,
  name: Str,
  run: Span,
  bits: CodeBits,
  glyphs: Glyphs,
  index: Int,
) -> [List<u8>] {
  (code, bit) = (run.code(@word(run), bits, index), run.bit + index * bits)
  if not @has_bits(36 * run.word + bit + bits) or glyphs.char_of(code) is not none { return [] }

  [
    @position(run.word, bit)
      + "unknown character ".bytes
      + in_octal(u64(code), (bits + 2) / 3)
      + " in ".bytes
      + name.bytes
      + ['\n'],
  ]
}

// The same, for a run's first characters.
spec fn Record.unknown_in_run(
  self,
  name: Str,
  run: Span,
  bits: CodeBits,
  glyphs: Glyphs,
  count: Int,
) -> [List<u8>] {
  decreases count

  if count <= 0 { return [] }
  @unknown_in_run(name, run, bits, glyphs, count - 1)
    + @unknown_at(name, run, bits, glyphs, count - 1)
}

// The same, for a field's first runs.
spec fn Record.unknown_in(
  self,
  name: Str,
  runs: [Span],
  bits: CodeBits,
  glyphs: Glyphs,
  count: Int,
) -> [List<u8>] {
  require 0 <= count <= runs.size
  decreases count

  if count == 0 { return [] }
  run = runs[count - 1]
  @unknown_in(name, runs, bits, glyphs, count - 1)
    + @unknown_in_run(name, run, bits, glyphs, run.width / bits)
}

spec fn Record.out_of_range(self, name: Str, number: Number) -> [List<u8>] {
  range = number.range else return []
  (span, value) = (number.span, number.value_of(@word(number.span)).to_int())
  if not @has_bits(span.start() + span.width) or range.low <= value <= range.high { return [] }

  [@position(span.word, span.bit) + "{name} is {value}, outside {range.low}..{range.high}\n".bytes]
}

// The report's lines for any restart, and then for a record's first fields.
spec fn Record.lines_for(self, format: Format, glyphs: Glyphs, count: Int) -> [List<u8>] {
  require 0 <= count <= format.layout.fields.size
  decreases count

  if count == 0 {
    if @index != 0 or @source.origin.byte == 0 { return [] }
    return [@position(0, 0) + "reading restarts here\n".bytes]
  }

  field = format.layout.fields[count - 1]
  runs = format.layout.runs_of(field.content)
  @lines_for(format, glyphs, count - 1) + match field.content {
    :text(_, _) => @unknown_in(field.name, runs, format.charset.bits, glyphs, runs.size)
    :number(number) => @out_of_range(field.name, number)
  }
}

spec fn joined(lines: [List<u8>]) -> [u8] { lines.flat_map(line => line) }

fn Record.write_text(
  self,
  name: Str,
  runs: [Span],
  charset: Charset,
  glyphs: Glyphs,
  edit page: Page,
  edit counts: Counts,
) {
  proved require glyphs.chars == charset.chars, layout.are_runs(runs, charset.bits)

  // The report gets a line for each unknown character, with its position, and nothing else.
  spec lines = @unknown_in(name, runs, charset.bits, glyphs, runs.size)
  claim page.report == old page.report + joined(lines)
  claim counts.doubts == old counts.doubts + lines.size

  bits = charset.bits
  for at, run in runs {
    if @is_present(run)
        and write_ascii_run(@words[run.word], run, bits, glyphs, edit page.rows, edit counts.text) {
      proof known_characters_have_no_lines(self, name, run, bits, glyphs, run.width / bits)
    } else if not @write_run(name, run, charset, glyphs, edit page, edit counts) {
      proof nothing_follows_a_cut_run(self, name, runs, bits, glyphs, at, runs.size)
      page.rows.extend(cut_mark)
      return
    }
  }

  // Spaces pad a field to its length. The tab before the field ends this loop.
  while page.rows.last() == ' ' { _ = page.rows.pop() }
}

// Writes a character at a time. Returns false if the part ends before the run does.
inline fn Record.write_run(
  self,
  name: Str,
  run: Span,
  charset: Charset,
  glyphs: Glyphs,
  edit page: Page,
  edit counts: Counts,
) -> Bool {
  proved require glyphs.chars == charset.chars, run.width % charset.bits == 0

  spec lines = @unknown_in_run(name, run, charset.bits, glyphs, run.width / charset.bits)
  claim page.report == old page.report + joined(lines)
  claim counts.doubts == old counts.doubts + lines.size
  claim result or not @has_bits(run.start() + run.width)

  bits = charset.bits
  for index in 0..run.width / bits {
    spec done = @unknown_in_run(name, run, bits, glyphs, index)

    invariant page.report == old page.report + joined(done)
    invariant counts.doubts == old counts.doubts + done.size

    span = Span { word: run.word, bit: run.bit + index * bits, width: bits }
    if not @is_present(span) {
      prove (index + 1) * bits <= run.width by { cases bits }
      proof nothing_follows_a_cut_character(self, name, run, bits, glyphs, index, run.width / bits)
      return false
    }

    code = Int(span.bits_in(@words))
    prove code == run.code(@word(run), bits, index)
    page.rows.extend(glyphs.spellings[code])
    if charset.chars[code] is some(char) {
      counts.text.add(glyphs, code, char)
    } else {
      @begin_doubt(span.word, span.bit, edit page.report, edit counts)
      page.report.extend("unknown character ")
      write_octal(u64(code), Int(bits).ceil_div(3), edit page.report)
      page.report.extend(" in {name}\n")
    }
  }

  true
}

// If any of the run's characters is special, it does nothing and returns false.
inline fn write_ascii_run(
  word: u64,
  run: Span,
  bits: CodeBits,
  glyphs: Glyphs,
  edit rows: List<u8>,
  edit tally: TextTally,
) -> Bool {
  proved require run.width % bits == 0

  claim if result {
    every j in 0..run.width / bits { glyphs.char_of(run.code(word, bits, j)) is not none }
  }

  var text: u64 = 0, weights: u64 = 0, symbol_bits: u32 = 0, length = 0
  var rest = word <<% (64 - word_bits + run.bit)
  for done in 0..run.width by bits {
    invariant done == length * bits and 0 <= done <= run.width and 0 <= length <= 6
    invariant if done < run.width { rest == word <<% (28 + run.bit + done) }
    invariant text >> (8 * length) == 0
    invariant if (text & (each_byte * special)) == 0 {
      every j in 0..length { glyphs.char_of(run.code(word, bits, j)) is not none }
    }

    prove done + bits <= run.width and length <= 5 by { cases bits }
    code = Int(rest >> (64 - bits))
    prove code == run.code(word, bits, length)

    proof a_special_byte_stays(text, length, glyphs.bytes[code])
    rest <<%= bits
    text = (text <<% 8) | glyphs.bytes[code]
    weights = (weights <<% 8) | glyphs.weights[code]
    symbol_bits |= glyphs.symbol_bits[code]
    length += 1
  }

  if (text & (each_byte * special)) != 0 { return false }

  rows.put_be64(text <<% (64 - 8 * length))
  rows.truncate(rows.size - 8 + length)
  tally.add_ascii(length, weights, symbol_bits)
  true
}

fn Record.write_number(self, name: Str, number: Number, edit page: Page, edit counts: Counts) {
  // A number is written in full unless it's cut, and it's a doubt just if it's out of range.
  spec word = @word(number.span)
  claim page.rows
    == old page.rows
      + if @has_bits(number.span.start() + number.span.width) {
        number.spelled(word)
      } else {
        "\{cut}".bytes
      }

  claim page.report == old page.report + joined(@out_of_range(name, number))
  claim counts.doubts == old counts.doubts + @out_of_range(name, number).size

  if not @is_present(number.span) {
    page.rows.extend(cut_mark)
    return
  }

  value = number.value_in(@words)
  if number.notation is :octal {
    write_octal(u64(value.magnitude), Int(number.span.width).ceil_div(3), edit page.rows)
  } else {
    if value.is_negative { page.rows.push('-') }
    page.rows.extend_number(value.magnitude, 10)
  }

  if number.range is some(range) and not number.allows(value) {
    @begin_doubt(number.span.word, number.span.bit, edit page.report, edit counts)
    page.report.extend("{name} is {value.to_int()}, outside {range.low}..{range.high}\n")
  }
}

fn write_octal(number: u64, digits: Int, edit out: List<u8>) {
  require 0 <= digits <= 12

  claim out == old out + in_octal(number, digits)

  for digit in reverse 0..digits {
    invariant out == old out + in_octal(number, digits)[..digits - digit]

    out.push('0' + u8((number >> (3 * digit)) & 7))
  }
}

// A lost byte shifts every later word. If the table has a character for every code and the packing
// has no unused bits, this may be the only sign of that.
fn Record.check_scrambling(self, edit report: List<u8>, edit counts: Counts) {
  claim (old report).is_prefix_of(report) and counts.doubts >= old counts.doubts

  if counts.text.looks_scrambled() {
    @begin_doubt(0, 0, edit report, edit counts)
    report.extend("the text looks scrambled: ")
    report.extend("{counts.text.symbols} of its {counts.text.non_spaces} characters are symbols\n")
  }
}

fn Record.check_unused_bits(self, unused: [u64], edit report: List<u8>, edit counts: Counts) {
  claim (old report).is_prefix_of(report) and counts.doubts >= old counts.doubts

  for offset, word in @words {
    set = word & unused[offset]
    if set != 0 {
      @begin_doubt(offset, word_bits - set.bit_width(), edit report, edit counts)
      report.extend("the layout's unused bits are set: ")
      write_octal(set, 12, edit report)
      report.push('\n')
    }

    if (word & stray_flag) != 0 {
      @begin_doubt(offset, 0, edit report, edit counts)
      @source.describe_stray_bits(@first_word() + offset, edit report)
      report.push('\n')
    }
  }
}

spec fn Record.ending_line(self) -> [u8] {
  opaque

  if @has_bits(36 * @words.size) { return [] }
  whole = @source.whole_words - @index * @words.size
  @position(whole, 0)
    + if @source.ending is :incomplete(bits) {
      "the final word is incomplete, with {bits} of its 36 bits: ".bytes
        + digits_of(@source.word(@source.whole_words), 1, bits)
        + ['\n']
    } else {
      "the final record is incomplete, with ".bytes
        + signed_decimal(whole)
        + " of its {@words.size} words\n".bytes
    }
}

fn Record.check_ending(self, edit report: List<u8>, edit counts: Counts) {
  claim report == old report + @ending_line()
  claim counts.doubts == old counts.doubts + Int(not @has_bits(36 * @words.size))

  whole = @source.whole_words - @first_word()
  if whole >= @words.size { return }

  @begin_doubt(whole, 0, edit report, edit counts)
  report.extend(match @source.incomplete_bits() {
    some(bits) => "the final word is incomplete, with {bits.size} of its 36 bits: {bits}\n"
    none => "the final record is incomplete, with {whole} of its {@words.size} words\n"
  })
}
