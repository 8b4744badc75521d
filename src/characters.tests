import random
import ./model

fn plain_translate(word: u64, bits: CodeBits, lookup: Lookup) -> List<u8> {
  var found = List<u8>()
  for code in model.bits_of(Int(word), 36).chunks(bits) {
    if code.size == bits { found.push(lookup[model.number(code)]) }
  }

  found.grow_to(8, lookup[0])
  found
}

test "translating matches the model" (bits: CodeBits, seed: u32) {
  var rng = random.new(seed), lookup = [u8(0); 512]
  for edit entry in lookup { entry = u8(rng.below(256)) }
  original = List.filled_by(4 * rng.below(8), _ => u64(rng.below(1 << 36)))

  var words = copy original
  translate(edit words, bits, lookup)
  for index, word in original {
    expect words[index].le_bytes()[..] == plain_translate(word, bits, lookup)
  }
}
