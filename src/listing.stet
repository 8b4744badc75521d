// A word listing has a line of twelve octal digits for each word. An incomplete final word is
// written in binary after "bits", and a remark follows a #.
part proofs/listing

import ./digits
import ./input { Input, Window }
import ./job { Job, Page }
import ./lanes { ByteRow, Row, bytes_by, bytes_of, row_by }
import ./meaning { word_at }
import ./packing { Packing }
import ./pieces { Pieces }
import ./source { Source, digit_in, digits_of }
import ./words { stray_flag }

pub const octal_digits = 12
pub const line_bytes = octal_digits + 1

// The lines of eight words take two vectors, the second of which starts here.
pub const second_vector = 8 * line_bytes - 64

// Its work and its tally count the doubtful words, in a piece and in all.
pub type Listing { packing: Packing, pieces: Pieces }
  claim @pieces.piece_size % @packing.word_pair_bytes == 0

// A listing is over twice the size of its file, so the pieces are smaller than usual.
pub fn Listing.new(
  packing: Packing,
  file_size: Size,
  piece_bytes: Size = job.piece_bytes / 2,
) -> Listing {
  piece_size = piece_bytes.round_up(packing.size_of(8))
  Listing { packing, pieces: Pieces { total_size: file_size, piece_size } }
}

pub Listing is Job {
  Work = Int
  Tally = Int

  fn piece_count(self) -> Size { @pieces.count() }
  fn new_work(self) -> Int { 0 }
  fn new_tally(self) -> Int { 0 }

  fn load(self, input: Input, index: Size, edit window: Window) {
    window.load(input, @pieces.start_of(index), @pieces.start_of(index + 1))
  }

  fn prepare(self, index: Size, window: Window, edit work: Int, edit page: Page) {
    work = write_lines(Source.of_piece(@packing, @pieces, index, window), edit page.rows)
  }

  fn join(self, _index: Size, _window: Window, edit work: Int, edit _page: Page, edit tally: Int) {
    tally += work
  }
}

// What a word's line has before any remark.
pub spec fn value_of(source: Source, index: Int) -> [u8] {
  if index == source.whole_words and source.ending is :incomplete(bits) {
    "bits ".bytes + digits_of(source.word(index), 1, bits)
  } else {
    digits_of(source.word(index), 3, 12)
  }
}

pub spec fn is_doubtful(source: Source, index: Int) -> Bool {
  index >= source.whole_words or (source.word(index) & stray_flag) != 0
}

spec fn doubts_before(source: Source, end: Int) -> Int {
  decreases end

  if end <= source.first_word() { return 0 }
  doubts_before(source, end - 1) + Int(is_doubtful(source, end - 1))
}

// What follows the # on a doubtful word's line.
pub spec fn remark_of(source: Source, index: Int) -> [u8] {
  opaque

  claim not result.has('\n')

  is_cut = index == source.whole_words and source.ending is :incomplete(_)
  has_strays = (source.word(index) & stray_flag) != 0
  var remark = " word ".bytes
    + signed_decimal(index)
    + ", byte ".bytes
    + signed_decimal(meaning.first_byte(source.packing, index))
    + ": ".bytes
  if is_cut { remark = remark + "the final word is incomplete".bytes }
  if is_cut and has_strays { remark = remark + "; ".bytes }
  if has_strays { remark + source.stray_remark(index) } else { remark }
}

pub spec fn line_of(source: Source, index: Int) -> [u8] {
  opaque

  if not is_doubtful(source, index) { return value_of(source, index) }
  value_of(source, index) + " #".bytes + remark_of(source, index)
}

// The lines of a piece's words, up to `end`.
pub spec fn lines_before(source: Source, end: Int) -> [u8] {
  decreases end

  if end <= source.first_word() { return [] }
  lines_before(source, end - 1) + line_of(source, end - 1) + ['\n']
}

pub spec fn listing_of(source: Source) -> [u8] {
  lines = lines_before(source, source.word_count())
  if source.ending is not :padding { return lines }
  lines + "# ".bytes + source.describe_padding().bytes + ['\n']
}

// Each piece carries the whole file's listing on from where the one before it stopped.
pub proof fn a_piece_continues_the_listing(piece: Source, whole: Source, end: Int) {
  require piece.is_piece_of(whole), piece.first_word() <= end <= piece.word_count()
  decreases end

  claim lines_before(whole, end)
    == lines_before(whole, piece.first_word()) + lines_before(piece, end)

  if end > piece.first_word() {
    a_piece_continues_the_listing(piece, whole, end - 1)
    a_piece_has_the_same_line(piece, whole, end - 1)
  }
}

// Replaces `text` with the source's lines, and returns the number of doubtful words.
fn write_lines(source: Source, edit text: List<u8>) -> Int {
  claim text == listing_of(source)
  claim result == doubts_before(source, source.word_count())

  end = source.word_count()
  var next: Int = source.first_word(), size = 0, doubts = 0, lines = List<u8>()
  while next < end {
    invariant source.first_word() <= next <= end and 0 <= size <= text.size
    invariant text[..size] == lines_before(source, next) and doubts == doubts_before(source, next)

    text.grow_to(size + (end - next) * line_bytes, 0)
    sound = write_sound_lines(source, next, edit text[size..])
    (next, size) = (next + sound, size + sound * line_bytes)
    prove text[..size] == lines_before(source, next)

    doubts += write_any_lines(source, edit next, edit lines)
    text.grow_to(size + lines.size, 0)
    text[size..][..lines.size].copy_from(lines)
    size += lines.size
  }

  text.truncate(size)
  if source.ending is :padding { text.extend("# {source.describe_padding()}\n") }
  doubts
}

// Lists as many words from `first` as vectors can, and returns how many that was.
fn write_sound_lines(source: Source, first: Int, edit text: [u8]) -> Size {
  require first % 2 == 0
  proved require source.first_word() <= first < source.word_count()

  claim first + result <= source.word_count() and 13 * result <= text.size
  claim lines_before(source, first + result) == lines_before(source, first) + text[..13 * result]
  claim doubts_before(source, first + result) == doubts_before(source, first)

  bytes = source.bytes_of(first, source.word_count() - first)
  count = write_sound_rows(source.packing, bytes, edit text)
  prove first + count <= source.whole_words
  proof sound_lines_are_listed(source, first, bytes, count, text)
  count
}

// Replaces `lines` with those of the next eight words, and returns how many of them are doubtful.
fn write_any_lines(source: Source, edit next: Int, edit lines: List<u8>) -> Int {
  proved require source.first_word() <= next <= source.word_count()

  claim old next <= next <= source.word_count()
  claim lines_before(source, next) == lines_before(source, old next) + lines
  claim doubts_before(source, next) == doubts_before(source, old next) + result

  var doubts = 0
  lines.clear()
  for at, word in source.unpack(next, 8) {
    invariant next == old next + at
    invariant doubts_before(source, next) == doubts_before(source, old next) + doubts

    spec before = lines
    if next < source.whole_words and (word & stray_flag) == 0 {
      lines.extend(octal(word))
    } else {
      write_doubtful(source, next, word, edit lines)
      doubts += 1
    }

    prove lines == before + line_of(source, next)
    lines.push('\n')
    next += 1
  }

  doubts
}

// Lists eight words at a time, until some have stray bits or `bytes` has nearly run out. Returns
// how many words that was.
simd fn write_sound_rows(packing: Packing, bytes: [u8], edit text: [u8]) -> Size {
  claim result % 8 == 0 and packing.size_of(result) <= bytes.size
  claim has_sound_lines(packing, bytes, result, text)

  var count: Size = 0
  packing.as_literal(
    literal => for at in 0..bytes.size - 63 by literal.start_of(8) {
      invariant count % 8 == 0 and at == meaning.first_byte(packing, count) and at <= bytes.size

      vector = lanes.load(bytes, at)
      row = words.row_in(literal, vector, false)

      if lanes.has_any(row_by(k => row[k] & stray_flag)) { break }

      spec before = text
      write_row(row, edit text, count * line_bytes)
      proof eight_more_lines(packing, bytes, count, row, before, text)
      count += 8
    }
  )

  count
}

inline fn write_row(row: Row, edit text: [u8], at: Size) {
  claim at + 104 <= text.size
  claim every i in 0..at { text[i] == (old text)[i] }
  claim every i in at..at + 104 { text[i] == line_byte(row[(i - at) / 13], (i - at) % 13) }

  lanes.store(edit text, at, lines_of(row, 0))
  lanes.store(edit text, at + second_vector, lines_of(row, second_vector))
}

// Returns part of the lines of eight words.
inline fn lines_of(row: Row, from: Int) -> ByteRow {
  proved require 0 <= from <= second_vector

  claim every k in 0..64 {
    result[k] == line_byte(row[(from + k) / 13], (from + k) % 13)
  }

  heads = bytes_of(digits.octal(row_by(k => row[k] <<% 28)))
  tails = bytes_of(digits.octal(row_by(k => row[k] <<% 52)))
  prove every line in 0..8 {
    every j in 0..8 { heads[8 * line + j] == digit_in(row[line], 3, j) }
  }

  prove every line in 0..8 {
    every j in 8..12 { tails[8 * line + j - 8] == digit_in(row[line], 3, j) }
  }

  bytes_by(k => {
    (line, column) = ((from + k) / line_bytes, (from + k) % line_bytes)
    if column < 8 {
      heads[8 * line + column]
    } else if column < octal_digits {
      tails[8 * line + column - 8]
    } else {
      '\n'
    }
  })
}

inline fn octal(word: u64) -> [u8; octal_digits] {
  claim result[..] == digits_of(word, 3, 12)

  var digits = [u8(0); octal_digits]
  for k in 0..octal_digits { digits[k] = '0' + u8((word >> (33 - 3 * k)) & 7) }
  digits
}

fn write_doubtful(source: Source, index: Int, word: u64, edit out: List<u8>) {
  proved require word == source.word(index)

  claim out == old out + value_of(source, index) + " #".bytes + remark_of(source, index)

  bits = if index == source.whole_words { source.incomplete_bits() } else { none }
  if bits is some(text) { out.extend("bits {text}") } else { out.extend(octal(word)) }
  out.extend(" # word {index}, byte {source.byte_of(index)}: ")
  if bits is not none { out.extend("the final word is incomplete") }
  if (word & stray_flag) != 0 {
    if bits is not none { out.extend("; ") }
    source.describe_stray_bits(index, edit out)
  }
}
