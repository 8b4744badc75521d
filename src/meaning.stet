// What a file's bytes mean, as README.md's table of packings gives it. Claims are stated in these
// terms, which use none of the program's masks, shifts or offsets.
import ./packing { Packing }

// Marks the data bits of the byte at this offset in a file.
pub spec fn data_in_byte(packing: Packing, offset: Int) -> u8 {
  match packing {
    :nine => 0xff
    :five => if offset % 5 == 4 { 0x0f } else { 0xff }
    :five_left => if offset % 5 == 4 { 0xf0 } else { 0xff }
    :five_right => if offset % 5 == 0 { 0x0f } else { 0xff }
    :six => 0x3f
  }
}

// Counts the data bits in a file's first `size` bytes.
pub spec fn data_bits(packing: Packing, size: Int) -> Int {
  require size >= 0
  decreases size

  claim result == match packing {
    :nine => 8 * size
    :five | :five_left => 8 * size - 4 * (size / 5)
    :five_right => 8 * size - 4 * ((size + 4) / 5)
    :six => 6 * size
  }

  if size == 0 { return 0 }
  data_bits(packing, size - 1) + data_in_byte(packing, size - 1).count_ones()
}
