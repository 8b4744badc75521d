// Turns bytes into words with vector instructions, and words back into bytes.
import ./lanes { ByteRow, Row, bytes_by, row_by, row_of }
import ./packing { Packing, word_mask }

// This is set above an unpacked word's 36 bits if its packing's unused bits weren't all zero.
pub const stray_flag: u64 = 1 << 36

// Unpacks the first eight words of `bytes`, each with its `stray_flag`.
pub inline fn row_in(packing: Packing, bytes: ByteRow, starts_odd: Bool) -> Row {
  first = Int(starts_odd)
  windows = row_of(bytes_by(k => {
    bytes[packing.start_of(first + k / 8) - packing.start_of(first) + 7 - k % 8]
  }))

  row_by(k => {
    word = packing.word_in(windows[k], (first + k) % 2 == 1)
    if (windows[k] & packing.unused) == 0 { word } else { word | stray_flag }
  })
}

// Like `lanes.load`, with zeros for whatever is past the end.
pub fn padded(bytes: [u8], at: Int) -> ByteRow {
  rest = bytes[min(at, bytes.size)..].first_items(64)
  var row = [u8(0); 64]
  row[..rest.size].copy_from(rest)
  row
}

// A row is four words, which fill an AVX2 vector. Its last window ends within this many bytes.
const row_reach = 32

inline fn unpack_row(packing: Packing, bytes: [u8], at: Size) -> [u64; 4] {
  require at + row_reach <= bytes.size

  var row = [u64(0); 4]
  for k in 0..4 { row[k] = bytes.load_be64(at + packing.start_of(k)) }
  for k in 0..4 {
    flag = if (row[k] & packing.unused) == 0 { 0 } else { stray_flag }
    row[k] = packing.word_in(row[k], k % 2 == 1) | flag
  }

  row
}

inline fn unpack_rows_as(packing: Packing, bytes: [u8], edit words: [u64]) {
  for row_index in 0..words.size / 4 {
    row = unpack_row(packing, bytes, row_index * 2 * packing.pair_bytes)
    for k in 0..4 { words[row_index * 4 + k] = row[k] }
  }
}

// Each arm passes a literal, so that it gets its own loop, with constant shuffles and shifts.
simd fn unpack_rows(packing: Packing, bytes: [u8], edit words: [u64]) {
  match packing {
    :nine => unpack_rows_as(:nine, bytes, edit words)
    :five => unpack_rows_as(:five, bytes, edit words)
    :five_left => unpack_rows_as(:five_left, bytes, edit words)
    :five_right => unpack_rows_as(:five_right, bytes, edit words)
    :six => unpack_rows_as(:six, bytes, edit words)
  }
}

// Returns every word that has at least one bit in `bytes`, each with its `stray_flag`. The missing
// bits of an incomplete final word are zero, and `Packing.ending` says how many of them are real.
pub fn unpack(packing: Packing, bytes: [u8]) -> List<u64> {
  count = packing.whole_words(bytes.size) + Int(packing.ending(bytes) is :incomplete(_))
  var words = List.filled(count.round_up(4), u64(0))

  // A row reads past its own bytes, so the last few are unpacked from a padded copy.
  direct = packing.whole_words(max(bytes.size - row_reach, 0)).round_down(4)
  unpack_rows(packing, bytes, edit words[..direct])

  rest = bytes[packing.start_of(direct)..]
  var padded = [u8(0); 3 * row_reach]
  padded[..rest.size].copy_from(rest)
  unpack_rows(packing, padded, edit words[direct..])

  words.truncate(count)
  words
}

// Packs the low 36 bits of each word. Unused bits and padding are zero.
pub fn pack(packing: Packing, words: [u64]) -> List<u8> {
  size = packing.size_of(words.size)
  var bytes = List.filled(size + 8, u8(0))
  for index, word in words {
    at = packing.start_of(index)
    is_odd = index % 2 == 1

    // An odd word may share its first byte with the word before it.
    shared_byte = u64(bytes[at]) << 56
    bytes.store_be64(at, shared_byte | packing.window_of(word & word_mask, is_odd))
  }

  bytes.truncate(size)
  bytes
}
