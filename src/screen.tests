import random
import ./model
import ./packing { Packing }
import ./plain
import ./samples { Recipe, Sample }

test "every whole record that has a doubt is a suspect" (recipe: Recipe) {
  (format, bytes) = recipe.make()
  var tile = Tile(format.layout.record_words())
  tile.fill(recipe.packing, bytes)
  suspects = Screen(format).suspects(tile)

  count = min(recipe.packing.whole_words(bytes.size) / tile.record_words, tile.capacity())
  for at, doubts in plain.doubt_counts(recipe.packing, bytes, format)[..count] {
    expect doubts == 0 or suspects[at / 8][at % 8] != 0
  }
}

// The answers would still be right if every record were left to the slower check.
test "ordinary records are cleared" {
  (sample, packing) = (each(Sample.all), each(Packing.all))
  var rng = random.new(1), bits = List<Bool>()
  for _ in 0..32 { bits.extend(sample.record(edit rng)) }

  format = sample.format()
  var tile = Tile(format.layout.record_words())
  tile.fill(packing, model.packed(packing, bits))
  expect Screen(format).suspects(tile) == [lanes.zeros; max_groups]
}
