// Packs a word listing into bytes again.
part proofs/repacking

import ./input { Input, Window }
import ./job { Job, Page }
import ./lanes { ByteRow, Row, bytes_by, each_byte, lane_byte, row_by, row_of }
import ./listing { line_bytes, octal_digits, second_vector }
import ./meaning { packed_byte }
import ./packing { Packing, word_bits }
import ./pieces { Pieces }
import ./source { Source, digit_in, digits_of }
import ./words

pub table Problem | message: Str {
  not_a_word      | "expected 12 octal digits, or 'bits' and 1 to 35 binary digits"
  after_the_end   | "nothing can follow an incomplete word"
  off_a_byte      | "in this packing, the incomplete word wouldn't end at the end of a byte"
}

pub data Error { line: Int, problem: Problem }

// Why a listing isn't packed.
pub type Refusal = wrong_line(Error) | no_words

pub fn Refusal.message(self) -> Text {
  match self {
    :wrong_line(error) => "listing, line {error.line}: {error.problem.message}"
    :no_words => "listing: it has no words"
  }
}

type Incomplete { line: Int, bits: Int }

// What some lines of a listing say, up to their first mistake. If it has `cut_bits`, its last word
// is incomplete.
pub spec data Reading {
  words: List<u64> = [],
  lines: Int = 0,
  cut_bits: Int? = none,
  problem: Problem? = none,
}

spec fn Reading.after(self, text: [u8]) -> Reading {
  decreases text.size

  if text.is_empty() or @problem is not none { return self }
  end = first_of(text, '\n')
  @after_value(value_in(text[..end])).after(text[min(end + 1, text.size)..])
}

spec fn first_of(text: [u8], byte: u8) -> Int {
  opaque

  claim 0 <= result <= text.size and (result == text.size or text[result] == byte)
  claim every i in 0..result { text[i] != byte }

  text.find_where(each => each == byte) else text.size
}

spec fn value_in(line: [u8]) -> [u8] { line[..first_of(line, '#')].trim() }

spec fn is_number(digits: [u8], radix: Int) -> Bool {
  digits.size > 0 and every digit in digits { digit_of(digit) < radix }
}

spec fn Reading.after_value(self, value: [u8]) -> Reading {
  opaque

  next = Reading { ..self, lines: @lines + 1 }
  if value.is_empty() { return next }
  if @cut_bits is not none { return Reading { ..next, problem: :after_the_end } }
  if value.size == 12 and is_number(value, 8) {
    return Reading { ..next, words: @words + [u64.wrap(value_of_digits(value, 8))] }
  }

  bits = value.size - 5
  if 0 < bits < 36 and value[..5] == "bits ".bytes and is_number(value[5..], 2) {
    word = u64.wrap(value_of_digits(value[5..], 2)) <<% (36 - bits)
    return Reading { ..next, words: @words + [word], cut_bits: bits }
  }

  Reading { ..next, problem: :not_a_word }
}

// A piece has the lines that start in it.
pub type Repacking { packing: Packing, pieces: Pieces }

// A listing is over twice the size of its file, so the pieces are larger than usual.
pub fn Repacking.new(
  packing: Packing,
  file_size: Size,
  piece_bytes: Size = 2 * job.piece_bytes,
) -> Repacking {
  Repacking { packing, pieces: Pieces { total_size: file_size, piece_size: piece_bytes } }
}

// What a piece's lines hold. They're numbered from the start of the piece.
pub type Parsed {
  // The first `count` are in use. The very first is a place for a word left by an earlier piece.
  words: List<u64> = [],
  count: Size = 1,
  lines: Int = 0,
  first_value_line: Int? = none,
  incomplete: Incomplete? = none,
  error: Error? = none,
}

spec fn Parsed.reading(self) -> Reading {
  Reading {
    words: if 1 <= @count <= @words.size { @words[1..@count] } else { [] },
    lines: @lines,
    cut_bits: @incomplete?.bits,
    problem: @error?.problem,
  }
}

pub type Progress {
  lines: Int = 0,

  // Words are packed in pairs, so an odd one waits for the next piece.
  odd_word: u64? = none,
  has_words: Bool = false,  // An incomplete one counts.
  has_ended: Bool = false,
  error: Error? = none,
}

// Ask this after the last piece. If the listing is refused, the bytes that were written are no
// good.
pub fn Progress.refusal(self) -> Refusal? {
  if @error is some(error) { return :wrong_line(error) }
  if @has_words { none } else { :no_words }
}

spec fn Progress.waiting(self) -> [u64] {
  if @odd_word is some(word) { [word] } else { [] }
}

pub Repacking is Job {
  Work = Parsed
  Tally = Progress

  fn piece_count(self) -> Size { @pieces.count() }
  fn new_work(self) -> Parsed { Parsed {} }
  fn new_tally(self) -> Progress { Progress {} }

  // Reads further and further past the piece, until it has the end of the piece's last line.
  fn load(self, input: Input, index: Size, edit window: Window) {
    claim if succeeds and input.size() == @pieces.total_size { @has_lines(index, window) }

    var extra: Size = 128
    loop {
      window.load(input, max(@pieces.start_of(index) - 1, 0), @pieces.start_of(index + 1) + extra)
      lines = @lines_in(index, window)
      if window.end() == @pieces.total_size or lines.is_empty() or lines.ends_with("\n") { return }
      extra *= 4
    }
  }

  fn prepare(self, index: Size, window: Window, edit work: Parsed, edit _page: Page) {
    work.parse(@lines_in(index, window))
  }

  fn join(
    self,
    index: Size,
    _window: Window,
    edit work: Parsed,
    edit page: Page,
    edit tally: Progress,
  ) {
    tally.add(@packing, edit work, @pieces.is_last(index), edit page.rows)
  }
}

// The first offset, from this one on, at which a line starts or the listing ends.
spec fn line_start(text: [u8], offset: Int) -> Int {
  opaque

  require offset >= 0

  claim min(offset, text.size) <= result <= text.size
  claim result == 0 or result == text.size or text[result - 1] == '\n'
  claim every at in offset..result { at > 0 and text[at - 1] != '\n' }

  if offset == 0 or offset > text.size { return min(offset, text.size) }
  min(offset + first_of(text[offset - 1..], '\n'), text.size)
}

// Says whether a window gives the piece's whole lines, from where the last piece's lines ended.
spec fn Repacking.has_lines(self, index: Size, window: Window) -> Bool {
  size = @pieces.piece_size
  every text: List<u8> {
    if window.is_on(text) and text.size == @pieces.total_size {
      @lines_in(index, window)
        == text[line_start(text, index * size)..line_start(text, (index + 1) * size)]
    }
  }
}

fn Repacking.lines_in(self, index: Size, window: Window) -> [u8] {
  window.between(
    next_line(window, @pieces.start_of(index)),
    next_line(window, @pieces.start_of(index + 1)),
  )
}

// So a listing can be read a piece at a time.
pub proof fn reading_goes_on_from_a_line_start(reading: Reading, before: [u8], rest: [u8]) {
  require before.is_empty() or before[before.size - 1] == '\n'
  decreases before.size

  claim reading.after(before + rest) == reading.after(before).after(rest)

  if not before.is_empty() and reading.problem is none {
    end = first_of(before, '\n')
    reading_goes_on_from_a_line_start(
      reading.after_value(value_in(before[..end])),
      before[end + 1..],
      rest,
    )
  }
}

// Returns where the first line starts at `offset` or later, or else where the window ends.
fn next_line(window: Window, offset: Size) -> Size {
  claim every text: List<u8> {
    if window.is_on(text) { result == min(line_start(text, offset), window.end()) }
  }

  if offset == 0 { return 0 }
  min(offset + window.between(offset - 1, window.end()).find_or_end('\n'), window.end())
}

// Replaces `bytes` with the next piece's.
fn Progress.add(
  edit self,
  packing: Packing,
  edit parsed: Parsed,
  is_last: Bool,
  edit bytes: List<u8>,
) {
  require 1 <= parsed.count <= parsed.words.size

  @note_mistake(parsed)
  @has_words = @has_words or parsed.count > 1
  if @error is none { @pack(packing, edit parsed, is_last, edit bytes) } else { bytes.clear() }
  @lines += parsed.lines
}

// Keeps the first mistake, except that any other comes before a word that's off a byte.
fn Progress.note_mistake(edit self, parsed: Parsed) {
  if @error is some(error) and error.problem is not :off_a_byte { return }

  if @has_ended and parsed.first_value_line is some(line) {
    @error = Error { line: @lines + line, problem: :after_the_end }
  } else if parsed.error is some(error) {
    @error = Error { ..error, line: @lines + error.line }
  }
}

fn Progress.pack(
  edit self,
  packing: Packing,
  edit parsed: Parsed,
  is_last: Bool,
  edit bytes: List<u8>,
) {
  proved require 1 <= parsed.count <= parsed.words.size

  // Every word is packed once and in order, now or by a later piece.
  spec all = (old self).waiting() + (old parsed).reading().words
  spec is_final = is_last or (old parsed).incomplete is not none
  spec packed = all[..if is_final { all.size } else { all.size - all.size % 2 }]
  claim packed + @waiting() == all
  claim every at in 0..bytes.size { bytes[at] == packed_byte(packing, packed, at) }
  claim match (old parsed).incomplete {
    none => bytes.size == packing.size_of(packed.size) and @error == old @error
    some(last) => match size_with(packing, packed.size - 1, last.bits) {
      some(size) => bytes.size == min(size, packing.size_of(packed.size)) and @error == old @error
      none => @error is not none
    }
  }

  var first = 1, end = parsed.count
  if @odd_word.take() is some(word) { (parsed.words[0], first) = (word, 0) }
  if (end - first) % 2 == 1 and not is_last and parsed.incomplete is none {
    end -= 1
    @odd_word = parsed.words[end]
  }

  words.pack(packing, parsed.words[first..end], edit bytes)
  last = parsed.incomplete else return
  @has_ended = true
  match size_with(packing, end - first - 1, last.bits) {
    some(size) => bytes.truncate(size)
    none => @error = Error { line: @lines + last.line, problem: :off_a_byte }
  }
}

// Returns the size of a file that holds exactly these whole words and extra bits, if one can.
fn size_with(packing: Packing, whole_words: Int, extra_bits: Int) -> Int? {
  claim if whole_words >= 0 and 0 < extra_bits < 36 {
    every size: Size {
      (result == size) == (meaning.data_bits(packing, size) == 36 * whole_words + extra_bits)
    }
  }

  for size in 1..7 {
    invariant if whole_words >= 0 and 0 < extra_bits < 36 {
      every less in 0..meaning.first_byte(packing, whole_words) + size {
        meaning.data_bits(packing, less) != 36 * whole_words + extra_bits
      }
    }

    if packing.data_bits_in(size, whole_words % 2 == 1) == extra_bits {
      return packing.start_of(whole_words) + size
    }
  }

  none
}

// Forgets any earlier piece, and stops at the first mistake.
fn Parsed.parse(edit self, text: [u8]) {
  claim 1 <= @count <= @words.size
  claim @reading() == Reading {}.after(text)
  claim if @error is some(error) { error.line == @lines }

  self = Parsed { words: @words.take() }
  @words.grow_to(text.size / line_bytes + 3, 0)
  var rest = text
  while not rest.is_empty() and @error is none {
    invariant @reading().after(rest) == Reading {}.after(text)

    end = rest.find_or_end('\n')
    @parse_line(rest[..end])
    rest = rest[min(end + 1, rest.size)..]
    if @first_value_line is not none and @incomplete is none and @error is none {
      rest = rest[@parse_plain_lines(rest)..]
    }
  }
}

// Reads as many lines as vectors can, and returns their size.
fn Parsed.parse_plain_lines(edit self, text: [u8]) -> Size {
  proved require 1 <= @count <= @words.size, @incomplete is none, @error is none

  claim 1 <= @count <= @words.size and result <= text.size and @error is none
  claim @reading().after(text[result..]) == (old self).reading().after(text)

  count = parse_plain_rows(text, edit @words[@count..])
  proof plain_lines_are_read((old self).reading(), text, @words[@count..], count)
  (@count, @lines) = (@count + count, @lines + count)
  count * line_bytes
}

fn Parsed.parse_line(edit self, text: [u8]) {
  proved require 1 <= @count <= @words.size, @error is none

  claim 1 <= @count <= @words.size
  claim @reading() == (old self).reading().after_value(value_in(text))
  claim if @error is some(error) { error.line == @lines }

  @lines += 1
  value = text.cut('#').0.trim()
  prove text.cut('#').0 == text[..first_of(text, '#')]
  prove value == value_in(text)
  proof unfold (old self).reading().after_value(value)
  proof a_short_number_fits(value, 3)
  proof a_short_number_fits(value[min(5, value.size)..], 1)
  if value.is_empty() { return }

  @first_value_line = @first_value_line else @lines
  if @incomplete is not none {
    @error = Error { line: @lines, problem: :after_the_end }
  } else if value.size == octal_digits and value.parse_digits_u64(8) is some(word) {
    @add(word)
  } else if value.strip_prefix("bits ") is some(digits)
      and digits.size < word_bits
      and digits.parse_digits_u64(2) is some(bits) {
    @add(bits << (word_bits - digits.size))
    @incomplete = Incomplete { line: @lines, bits: digits.size }
  } else {
    @error = Error { line: @lines, problem: :not_a_word }
  }
}

fn Parsed.add(edit self, word: u64) {
  @words[@count] = word
  @count += 1
}

// Reads eight lines at a time, for as long as they have only a word's digits. Returns how many
// lines that was.
simd fn parse_plain_rows(text: [u8], edit found: [u64]) -> Size {
  claim has_plain_lines(text, found, result)

  var count: Size = 0
  for at in 0..text.size - 8 * line_bytes + 1 by 8 * line_bytes {
    (first, second) = (lanes.load(text, at), lanes.load(text, at + second_vector))

    // These have a line's first eight digits, and its last seven and its newline.
    (heads, tails) = (columns_of(first, second, 0), columns_of(first, second, 5))
    if lanes.has_any(row_by(k => wrong_bits(heads[k], tails[k]))) { break }

    row = row_by(k => word_in_line(heads[k], tails[k]))
    prove every k in 0..8 { is_plain_line(text, at + 13 * k, row[k]) } by {
      a_line_is_plain(text, at + 13 * k, heads[k], tails[k])
    }

    found[count..][..8].copy_from(row)

    count += 8
  }

  count
}

inline fn wrong_bits(head: u64, tail: u64) -> u64 {
  ((head & (each_byte * 0xf8)) ^ (each_byte * '0'))
    | ((tail & 0xf8f8_f8f8_f8f8_f8ff) ^ 0x3030_3030_3030_300a)
}

inline fn word_in_line(head: u64, tail: u64) -> u64 {
  (octal_value(head) << 12) | (octal_value(tail >> 8) & 0o7777)
}

// Returns eight bytes of each line as a big-endian number.
inline fn columns_of(first: ByteRow, second: ByteRow, from: Int) -> Row {
  proved require 0 <= from <= 5

  claim every k in 0..8 {
    every j in 0..8 {
      at = 13 * k + from + 7 - j
      lane_byte(result[k], j) == if at < 64 { first[at] } else { second[at - second_vector] }
    }
  }

  row_of(bytes_by(k => {
    at = k / 8 * line_bytes + from + 7 - k % 8
    if at < 64 { first[at] } else { second[at - second_vector] }
  }))
}

inline fn octal_value(digits: u64) -> u64 {
  twos = ((digits >> 5) & 0x0038_0038_0038_0038) | (digits & 0x0007_0007_0007_0007)
  fours = (twos | (twos >> 10)) & 0x0000_0fff_0000_0fff
  (fours | (fours >> 20)) & 0xff_ffff
}

// Repacks a listing as one piece, or returns none if it's refused.
fn repacked(packing: Packing, text: [u8]) -> List<u8>? {
  spec reading = Reading {}.after(text)
  claim if result is some(bytes) {
    every at in 0..bytes.size { bytes[at] == packed_byte(packing, reading.words, at) }
  }

  // No listing makes an empty file.
  claim if result is some(bytes) { bytes.size > 0 }

  claim if reading.problem is none and reading.words.size > 0 {
    match reading.cut_bits {
      none => result is some(bytes) and bytes.size == packing.size_of(reading.words.size)
      some(bits) => if size_with(packing, reading.words.size - 1, bits) is some(size) {
        result is some(bytes) and bytes.size == min(size, packing.size_of(reading.words.size))
      }
    }
  }

  var parsed = Parsed {}, progress = Progress {}, bytes = List<u8>()
  parsed.parse(text)
  progress.add(packing, edit parsed, true, edit bytes)
  if progress.refusal() is none { bytes } else { none }
}

// This is the main promise, rule 1 in NOTES.md, for a listing that's taken as one piece. Unless a
// file is empty, its listing is accepted, and packs to the same bytes with their unused bits clear.
pub proof fn a_listing_restores_every_data_bit(source: Source, text: [u8]) {
  require source.start == 0, source.bytes.size > 0, text == listing.listing_of(source)

  claim if repacked(source.packing, text) returns outcome {
    outcome is some(bytes) and bytes.size == source.bytes.size and every at in 0..bytes.size {
      bytes[at] == (source.bytes[at] & meaning.data_in_byte(source.packing, at))
    }
  }

  a_listing_is_read(source)
  listed_words_fill_the_file(source)
}
