import ./packing { Packing }
import ./plain
import ./samples { Recipe, Sample }

test "every whole record that has a doubt is a suspect" (recipe: Recipe) {
  (format, bytes) = recipe.make()
  var tile = Tile(format.layout.record_words())
  tile.fill(recipe.packing, bytes)
  suspects = Screen(format).suspects(tile)

  count = min(recipe.packing.whole_words(bytes.size) / tile.record_words, tile.capacity())
  for at, doubts in plain.doubt_counts(recipe.packing, bytes, format)[..count] {
    expect doubts == 0 or suspects[at / 8][at % 8] != 0
  }
}

// The answers would still be right if every record were left to the slower check.
test "ordinary records are cleared" {
  (sample, packing) = (each(Sample.all), each(Packing.all))
  format = sample.format()
  var tile = Tile(format.layout.record_words())
  tile.fill(packing, sample.file(packing, 32))
  expect Screen(format).suspects(tile) == [lanes.zeros; max_groups]
}
