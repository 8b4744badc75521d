import random
import ./model { without_unused_bits }

fn plain_unpack(packing: Packing, bytes: [u8]) -> List<u64> {
  var words = List<u64>()
  for bits in model.data_bits(packing, bytes).chunks(36) {
    is_padding = packing is :nine and bits.size == 4 and not bits.has(true)
    if not is_padding { words.push(u64(model.number(bits)) << (36 - bits.size)) }
  }

  word_size = if packing is :six { 6 } else { 5 }
  for at, byte in bytes {
    for bit in 0..8 {
      if model.is_set(byte, bit) and not model.is_data(packing, at, bit) {
        words[at / word_size] |= 1 << 36
      }
    }
  }

  words
}

fn packed(packing: Packing, words: [u64]) -> List<u8> {
  var bytes = List.filled(9, u8(0xff))
  pack(packing, words, edit bytes)
  bytes
}

fn check_against_model(packing: Packing, bytes: [u8]) {
  words = unpack(packing, bytes)
  expect words == plain_unpack(packing, bytes)
  expect packed(packing, words)[..bytes.size] == without_unused_bits(packing, bytes)
}

test "unpacking matches the model, and repacking restores the data bits" (
  packing: Packing,
  bytes: List<u8>,
) {
  check_against_model(packing, bytes)
}

test "every size is right, on both sides of the padded copy" {
  packing = each(Packing.all)
  var rng = random.new(36)
  for size in 0..160 {
    bytes = List.filled_by(size, _ => u8(rng.below(256)))
    check_against_model(packing, bytes)
    check_against_model(packing, without_unused_bits(packing, bytes))
  }
}

test "packing matches the model" (packing: Packing, words: List<u64>) {
  bits = words.flat_map(word => model.bits_of(Int(word & word_mask), 36))
  expect packed(packing, words) == model.packed(packing, bits)
}
