// A word listing has a line of twelve octal digits for each word. An incomplete final word is
// written in binary after "bits", and a remark follows a #.
import ./digits
import ./input { Input, Window }
import ./job { Job, Page }
import ./lanes { ByteRow, Row, bytes_by, bytes_of, row_by }
import ./packing { Packing }
import ./source { Source }
import ./words { stray_flag }

pub const octal_digits = 12
pub const line_bytes = octal_digits + 1

// The lines of eight words take two vectors, the second of which starts here.
pub const second_vector = 8 * line_bytes - 64

// Its work and its tally count the doubtful words, in a piece and in all.
pub type Listing { packing: Packing, file_size: Size, piece_size: Size }

// A listing is over twice the size of its file, so the pieces are smaller than usual.
pub fn Listing.new(
  packing: Packing,
  file_size: Size,
  piece_bytes: Size = job.piece_bytes / 2,
) -> Listing {
  Listing { packing, file_size, piece_size: piece_bytes.round_up(packing.size_of(8)) }
}

pub Listing is Job {
  Work = Int
  Tally = Int

  fn piece_count(self) -> Size { max(@file_size.ceil_div(@piece_size), 1) }
  fn new_work(self) -> Int { 0 }
  fn new_tally(self) -> Int { 0 }

  fn load(self, input: Input, index: Size, edit window: Window) {
    window.load(input, index * @piece_size, (index + 1) * @piece_size)
  }

  fn prepare(self, index: Size, window: Window, edit work: Int, edit page: Page) {
    start = index * @piece_size
    source = Source(@packing, window.between(start, start + @piece_size), start)
    work = write_lines(source, edit page.rows)
  }

  fn join(self, _index: Size, _window: Window, edit work: Int, edit _page: Page, edit tally: Int) {
    tally += work
  }
}

// Replaces `text` with the source's lines, and returns the number of doubtful words.
fn write_lines(source: Source, edit text: List<u8>) -> Int {
  end = source.word_count()
  var next: Int = source.first_word(), size = 0, doubts = 0, lines = List<u8>()
  while next < end {
    text.grow_to(size + (end - next) * line_bytes, 0)
    sound = write_sound_rows(source.packing, source.bytes_of(next, end - next), edit text[size..])
    (next, size) = (next + sound, size + sound * line_bytes)

    lines.clear()
    for word in source.unpack(next, 8) {
      if next < source.whole_words and (word & stray_flag) == 0 {
        lines.extend(octal(word))
      } else {
        write_doubtful(source, next, word, edit lines)
        doubts += 1
      }

      lines.push('\n')
      next += 1
    }

    text.grow_to(size + lines.size, 0)
    text[size..][..lines.size].copy_from(lines)
    size += lines.size
  }

  text.truncate(size)
  if source.ending is :padding { text.extend("# {source.describe_padding()}\n") }
  doubts
}

// Lists eight words at a time, until some have stray bits or `bytes` has nearly run out. Returns
// how many words that was.
simd fn write_sound_rows(packing: Packing, bytes: [u8], edit text: [u8]) -> Size {
  var count: Size = 0
  packing.as_literal(
    literal => for at in 0..bytes.size - 63 by literal.start_of(8) {
      row = words.row_in(literal, lanes.load(bytes, at), false)
      if lanes.has_any(row_by(k => row[k] & stray_flag)) { break }

      lanes.store(edit text, count * line_bytes, lines_of(row, 0))
      lanes.store(edit text, count * line_bytes + second_vector, lines_of(row, second_vector))
      count += 8
    }
  )

  count
}

// Returns part of the lines of eight words.
inline fn lines_of(row: Row, from: Int) -> ByteRow {
  heads = bytes_of(digits.octal(row_by(k => row[k] <<% 28)))
  tails = bytes_of(digits.octal(row_by(k => row[k] <<% 52)))
  bytes_by(k => {
    (line, column) = ((from + k) / line_bytes, (from + k) % line_bytes)
    if column < 8 {
      heads[8 * line + column]
    } else if column < octal_digits {
      tails[8 * line + column - 8]
    } else {
      '\n'
    }
  })
}

inline fn octal(word: u64) -> [u8; octal_digits] {
  var digits = [u8(0); octal_digits]
  for k in 0..octal_digits { digits[k] = '0' + u8((word >> (33 - 3 * k)) & 7) }
  digits
}

fn write_doubtful(source: Source, index: Int, word: u64, edit out: List<u8>) {
  bits = if index == source.whole_words { source.incomplete_bits() } else { none }
  if bits is some(text) { out.extend("bits {text}") } else { out.extend(octal(word)) }
  out.extend(" # word {index}, byte {source.byte_of(index)}: ")
  if bits is not none { out.extend("the final word is incomplete") }
  if (word & stray_flag) != 0 {
    if bits is not none { out.extend("; ") }
    source.describe_stray_bits(index, edit out)
  }
}
