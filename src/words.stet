// Turns bytes into words, and words back into bytes, eight at a time.
part proofs/words

import ./lanes { ByteRow, Row, bytes_by, bytes_of, lane_byte, row_by, row_of }
import ./meaning { byte_at, first_byte, packed_byte, word_pair_size, word_after, word_at, word_of }
import ./packing { Packing, word_mask }

// This is set above an unpacked word's 36 bits if its packing's unused bits weren't all zero.
pub const stray_flag: u64 = 1 << 36

// Unpacks the first eight words of `bytes`, each with its `stray_flag`.
pub inline fn row_in(packing: Packing, bytes: ByteRow, starts_odd: Bool) -> Row {
  claim every k in 0..8 { result[k] == word_after(packing, bytes, 0, starts_odd, k) }

  windows = row_of(bytes_by(k => bytes[window_byte(packing, starts_odd, k)]))
  row_by(k => flagged(packing, windows[k], (Int(starts_odd) + k) % 2 == 1))
}

// Says which of some words' packed bytes goes at `index` in the row of their windows.
pub inline fn window_byte(packing: Packing, starts_odd: Bool, index: Int) -> Int {
  first = Int(starts_odd)
  packing.start_of(first + index / 8) - packing.start_of(first) + 7 - index % 8
}

pub inline fn flagged(packing: Packing, window: u64, is_odd: Bool) -> u64 {
  claim result == word_of(
    packing,
    is_odd,
    lane_byte(window, 7),
    lane_byte(window, 6),
    lane_byte(window, 5),
    lane_byte(window, 4),
    lane_byte(window, 3),
    lane_byte(window, 2),
  )

  word = packing.word_in(window, is_odd)
  if (window & packing.unused) == 0 { word } else { word | stray_flag }
}

// Like `lanes.load`, with zeros for whatever is past the end.
pub fn padded(bytes: [u8], at: Int) -> ByteRow {
  claim every k in 0..64 { result[k] == byte_at(bytes, at + k) }

  rest = bytes[min(at, bytes.size)..].first_items(64)
  var row = [u8(0); 64]
  row[..rest.size].copy_from(rest)
  row
}

// Unpacks a single word, with its `stray_flag`.
pub inline fn one(packing: Packing, bytes: [u8], index: Size) -> u64 {
  claim result == word_at(packing, bytes, index)

  at = packing.start_of(index)
  window = bytes.be64(at) else padded(bytes, at).load_be64(0)
  flagged(packing, window, index % 2 == 1)
}

// Returns every word that has at least one bit in `bytes`, each with its `stray_flag`. The missing
// bits of an incomplete final word are zero, and `Packing.ending` says how many of them are real.
pub simd fn unpack(packing: Packing, bytes: [u8]) -> List<u64> {
  claim result.size
    == packing.whole_words(bytes.size) + Int(packing.ending(bytes) is :incomplete(_))
  claim every i in 0..result.size { result[i] == word_at(packing, bytes, i) }

  count = packing.whole_words(bytes.size) + Int(packing.ending(bytes) is :incomplete(_))
  var words = List<u64>()
  packing.as_literal(
    literal => for first in 0..count by 8 {
      invariant words.size == first
      invariant every i in 0..words.size { words[i] == word_at(packing, bytes, i) }

      words.extend(row_in(literal, padded(bytes, literal.start_of(first)), false))
    }
  )

  words.truncate(count)
  words
}

// Returns the bytes of eight words, and then some that mean nothing.
inline fn packed_row(packing: Packing, row: Row) -> ByteRow {
  claim every k in 0..first_byte(packing, 8) { result[k] == packed_byte(packing, row, k) }

  windows = row_by(k => packing.window_of(row[k] & word_mask, k % 2 == 1))
  (starts, ends) = (owners_bytes(packing, windows, 0), owners_bytes(packing, windows, 1))
  prove every k in 0..first_byte(packing, 8) {
    (starts[k] | ends[k]) == packed_byte(packing, row, k)
  } by {
    owners_make_a_byte(packing, row, windows, k)
  }

  bytes_by(k => starts[k] | ends[k])
}

spec fn owners_byte(packing: Packing, windows: Row, half: Int, k: Int) -> u8 {
  require 0 <= half <= 1, 0 <= k < 64

  word = (2 * k + half) / packing.word_pair_bytes
  at = (8 * word + 7 - (k - first_byte(packing, word))) % 64
  lane_byte(windows[at / 8], at % 8)
}

// Takes each byte from the window of the word that has its first half, or its second.
inline fn owners_bytes(packing: Packing, windows: Row, half: Int) -> ByteRow {
  require 0 <= half <= 1

  claim every k in 0..64 { result[k] == owners_byte(packing, windows, half, k) }

  bytes = bytes_of(windows)
  bytes_by(k => {
    word = (2 * k + half) / packing.word_pair_bytes
    bytes[(8 * word + 7 - (k - packing.start_of(word))) % 64]
  })
}

// `row` has the eight of `words` that start at `first`.
inline fn pack_row(packing: Packing, words: [u64], first: Size, row: Row, edit bytes: [u8]) {
  proved require first % 8 == 0
  proved require every k in 0..8 { row[k] == meaning.word_or_zero(words, first + k) }
  proved require is_packed(packing, words, first, bytes)

  claim is_packed(packing, words, first + 8, bytes)

  lanes.store(edit bytes, packing.start_of(first), packed_row(packing, row))
}

spec fn is_packed(packing: Packing, words: [u64], count: Int, bytes: [u8]) -> Bool {
  every at in 0..min(first_byte(packing, count), bytes.size) {
    bytes[at] == packed_byte(packing, words, at)
  }
}

// Replaces `bytes` with the low 36 bits of each word. Unused bits and padding are zero.
pub simd fn pack(packing: Packing, words: [u64], edit bytes: List<u8>) {
  claim bytes.size == packing.size_of(words.size)
  claim every at in 0..bytes.size { bytes[at] == packed_byte(packing, words, at) }

  bytes.grow_to(packing.size_of(words.size) + 64, 0)
  whole = words.size.round_down(8)
  var last = lanes.zeros
  last[..words.size - whole].copy_from(words[whole..])
  packing.as_literal(literal => {
    for first in 0..words.size - 7 by 8 {
      // Each store runs past its eight words, and the next overwrites that part.
      invariant is_packed(packing, words, first, bytes)

      pack_row(literal, words, first, row_by(k => words[first + k]), edit bytes)
    }

    pack_row(literal, words, whole, last, edit bytes)
  })

  bytes.truncate(packing.size_of(words.size))
}
