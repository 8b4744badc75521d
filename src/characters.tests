import random
import ./layout { Span }
import ./model

fn plain_translate(word: u64, bits: CodeBits, lookup: Lookup) -> List<u8> {
  var found = List<u8>()
  for code in model.bits_of(Int(word), 36).chunks(bits) {
    if code.size == bits { found.push(lookup[model.number(code)]) }
  }

  found.grow_to(8, lookup[0])
  found
}

test "translating matches the model" (bits: CodeBits, seed: u32) {
  var rng = random.new(seed), lookup = [u8(0); 512]
  for edit entry in lookup { entry = u8(rng.below(256)) }
  words = lanes.row_by(_ => u64(rng.below(1 << 36)))
  span = Span { word: 0, bit: 0, width: 36.round_down(bits) }
  found = split(span.to_top(words), bits).look_up(bits, lookup)
  expect found[..] == words.flat_map(word => plain_translate(word, bits, lookup))
}
