// What the user has told us about a file's contents.
import ./charset { Charset }
import ./layout { Layout }
import ./packing { Packing }

pub data Format { charset: Charset, layout: Layout } where layout.code_bits == charset.bits

// Returns the size of two records. Unlike one, they're sure to start and end on a byte.
pub fn Format.record_pair_bytes(self, packing: Packing) -> Size {
  packing.size_of(2 * @layout.record_words())
}
