// What a file's bytes mean, as README.md's table of packings gives it. Claims are stated in these
// terms, which use none of the program's masks, shifts or offsets.
import ./packing { Packing }

// Marks the data bits of the byte at this offset in a file.
pub spec fn data_in_byte(packing: Packing, offset: Int) -> u8 {
  match packing {
    :nine => 0xff
    :five => if offset % 5 == 4 { 0x0f } else { 0xff }
    :five_left => if offset % 5 == 4 { 0xf0 } else { 0xff }
    :five_right => if offset % 5 == 0 { 0x0f } else { 0xff }
    :six => 0x3f
  }
}

// Counts the data bits in a file's first `size` bytes.
pub spec fn data_bits(packing: Packing, size: Int) -> Int {
  require size >= 0
  decreases size

  claim result == match packing {
    :nine => 8 * size
    :five | :five_left => 8 * size - 4 * (size / 5)
    :five_right => 8 * size - 4 * ((size + 4) / 5)
    :six => 6 * size
  }

  if size == 0 { return 0 }
  data_bits(packing, size - 1) + data_in_byte(packing, size - 1).count_ones()
}

// A file is taken to go on with zeros.
pub spec fn byte_at(bytes: [u8], offset: Int) -> u8 {
  if 0 <= offset < bytes.size { bytes[offset] } else { 0 }
}

// The offset of the byte that has a word's first bit.
pub spec fn first_byte(packing: Packing, word: Int) -> Int {
  match packing {
    :nine => 9 * word / 2
    :five | :five_left | :five_right => 5 * word
    :six => 6 * word
  }
}

// The word that starts in the first of six bytes. The bit above it is set if an unused bit is.
pub spec fn word_of(
  packing: Packing,
  is_odd: Bool,
  a: u8,
  b: u8,
  c: u8,
  d: u8,
  e: u8,
  f: u8,
) -> u64 {
  opaque

  forty = (u64(a) << 32) | (u64(b) << 24) | (u64(c) << 16) | (u64(d) << 8) | u64(e)
  word = match packing {
    :nine => if is_odd { forty & 0xf_ffff_ffff } else { forty >> 4 }
    :five => ((forty >> 8) << 4) | (forty & 0xf)
    :five_left => forty >> 4
    :five_right => forty & 0xf_ffff_ffff
    :six => (u64(a & 63) << 30)
      | (u64(b & 63) << 24)
      | (u64(c & 63) << 18)
      | (u64(d & 63) << 12)
      | (u64(e & 63) << 6)
      | u64(f & 63)
  }

  unused: u8 = match packing {
    :nine => 0
    :five => e & 0xf0
    :five_left => e & 0x0f
    :five_right => a & 0xf0
    :six => (a | b | c | d | e | f) & 0xc0
  }

  if unused == 0 { word } else { word | (1 << 36) }
}

// The same, for the word that starts in the byte at this offset.
pub spec fn word_from(packing: Packing, bytes: [u8], at: Int, is_odd: Bool) -> u64 {
  word_of(
    packing,
    is_odd,
    byte_at(bytes, at),
    byte_at(bytes, at + 1),
    byte_at(bytes, at + 2),
    byte_at(bytes, at + 3),
    byte_at(bytes, at + 4),
    byte_at(bytes, at + 5),
  )
}

// The same, for a word that's counted from the start of the file.
pub spec fn word_at(packing: Packing, bytes: [u8], word: Int) -> u64 {
  word_from(packing, bytes, first_byte(packing, word), word % 2 == 1)
}
