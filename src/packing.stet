// The ways that 36-bit words were copied into bytes, described one word at a time.
//
// A word's *window* is the eight bytes that start at its first byte, read as a big-endian number.
// Every packing keeps a word inside its window, so masks and shifts are enough to describe it.
import ./meaning

pub const word_bits = 36
pub const word_mask: u64 = 0xf_ffff_ffff

// `word_pair_bytes` is the size of two words, and `unused` marks the bits of a window that hold no
// data.
pub table Packing | label: Str   | word_pair_bytes: Int | unused: u64 {
  nine            | "nine"       | 9                    | 0
  five            | "five"       | 10                   | 0x0000_0000_f000_0000
  five_left       | "five-left"  | 10                   | 0x0000_0000_0f00_0000
  five_right      | "five-right" | 10                   | 0xf000_0000_0000_0000
  six             | "six"        | 12                   | 0xc0c0_c0c0_c0c0_0000
}

pub const max_word_pair_bytes = 12

claim every packing: Packing { packing.word_pair_bytes <= max_word_pair_bytes }

// Calls `f` with this packing. Each packing gets its own copy of `f`, in which shuffles and shifts
// are constant.
pub inline fn Packing.as_literal(self, f: fn(Packing)) {
  match self {
    :nine => f(:nine)
    :five => f(:five)
    :five_left => f(:five_left)
    :five_right => f(:five_right)
    :six => f(:six)
  }
}

// Marks the bits of a window that are this word's half of its pair's bytes.
spec fn Packing.share_of_pair(self, is_odd: Bool) -> u64 {
  bits = @word_pair_bytes * 8 / 2
  skipped = if is_odd { bits % 8 } else { 0 }
  ~(u64.max_value() >> bits) >> skipped
}

// Marks the bits of a window that hold the word. Only `nine` depends on the word's position, since
// there an odd word starts in the middle of a byte.
pub fn Packing.data_mask(self, is_odd: Bool) -> u64 {
  claim result.count_ones() == word_bits
  claim (result & @unused) == 0

  // No bit of a word's bytes is overlooked.
  claim (result | @unused) == @share_of_pair(is_odd)

  match self {
    :nine => if is_odd { 0x0fff_ffff_ff00_0000 } else { 0xffff_ffff_f000_0000 }
    :five => 0xffff_ffff_0f00_0000
    :five_left => 0xffff_ffff_f000_0000
    :five_right => 0x0fff_ffff_ff00_0000
    :six => 0x3f3f_3f3f_3f3f_0000
  }
}

pub inline fn Packing.word_in(self, window: u64, is_odd: Bool) -> u64 {
  claim result <= word_mask

  match self {
    :nine => (window >> if is_odd { 24 } else { 28 }) & word_mask
    :five => ((window >> 28) & 0xf_ffff_fff0) | ((window >> 24) & 0xf)
    :five_left => window >> 28
    :five_right => (window >> 24) & word_mask
    :six => {
      twelves = ((window >> 18) & 0x0fc0_0fc0_0fc0) | ((window >> 16) & 0x003f_003f_003f)
      ((twelves >> 8) & 0xf_ff00_0000) | ((twelves >> 4) & 0xff_f000) | (twelves & 0xfff)
    }
  }
}

// Returns the window that holds this word, with all of its other bits clear.
pub inline fn Packing.window_of(self, word: u64, is_odd: Bool) -> u64 {
  require word <= word_mask

  match self {
    :nine => if is_odd { word << 24 } else { word << 28 }
    :five => ((word >> 4) << 32) | ((word & 0xf) << 24)
    :five_left => word << 28
    :five_right => word << 24
    :six => {
      twelves = ((word & 0xf_ff00_0000) << 8) | ((word & 0xff_f000) << 4) | (word & 0xfff)
      ((twelves & 0x0fc0_0fc0_0fc0) << 18) | ((twelves & 0x003f_003f_003f) << 16)
    }
  }
}

// These two are about a single word. They add that `word_in` and `window_of` undo each other, and
// use just the bits of `data_mask`. The promise about whole files is in repacking.stet.
pub proof fn window_of_undoes_word_in(packing: Packing, window: u64, is_odd: Bool) {
  claim packing.window_of(packing.word_in(window, is_odd), is_odd)
    == (window & packing.data_mask(is_odd))
}

pub proof fn word_in_undoes_window_of(packing: Packing, word: u64, is_odd: Bool) {
  require word <= word_mask

  claim packing.word_in(packing.window_of(word, is_odd), is_odd) == word
}

// Returns the offset of the byte that holds the first bit of a word.
pub inline fn Packing.start_of(self, word_index: Int) -> Int {
  claim result == meaning.first_byte(self, word_index)

  word_index * @word_pair_bytes / 2
}

// Returns the number of bytes that it takes to hold this many words.
pub fn Packing.size_of(self, word_count: Int) -> Int { (word_count * @word_pair_bytes + 1) / 2 }

// Marks the unused bits of the byte at this offset in a file.
pub inline fn Packing.unused_in_byte(self, offset: Size) -> u8 {
  u8.wrap(@unused >> (56 - 8 * (offset % (@word_pair_bytes / 2))))
}

// Counts the bits of a word that are in its first `size` bytes.
pub fn Packing.data_bits_in(self, size: Int, is_odd: Bool) -> Int {
  require 1 <= size <= 8

  spec start = if is_odd { @word_pair_bytes / 2 } else { 0 }
  claim result == min(meaning.data_bits(self, start + size) - 36 * Int(is_odd), 36)

  (@data_mask(is_odd) >> (64 - 8 * size)).count_ones()
}

// What follows the last whole word of a file.
pub type Ending =
  | exact
  | padding                // Four zero bits fill the last byte after an odd number of `nine` words.
  | incomplete(bits: Int)  // The file ends after this many bits of one more word.

pub fn Packing.whole_words(self, size: Size) -> Size {
  // These words fit, and one more wouldn't.
  claim @size_of(result) <= size < @size_of(result + 1)
  claim result == meaning.data_bits(self, size) / 36

  size * 2 / @word_pair_bytes
}

pub fn Packing.ending(self, bytes: [u8]) -> Ending {
  // Every data bit after the last whole word is in an incomplete word, or else is zero padding.
  spec left = meaning.data_bits(self, bytes.size) % 36
  spec is_padded = self is :nine and left == 4 and (bytes[bytes.size - 1] & 0xf) == 0
  claim match result {
    :exact => left == 0
    :padding => is_padded
    :incomplete(bits) => bits == left and left > 0 and not is_padded
  }

  count = @whole_words(bytes.size)
  rest = bytes[@start_of(count)..]
  if rest.is_empty() { return :exact }

  is_odd = count % 2 == 1
  if self is :nine and is_odd and rest.size == 1 and (rest[0] & 0xf) == 0 { return :padding }

  :incomplete(@data_bits_in(rest.size, is_odd))
}
