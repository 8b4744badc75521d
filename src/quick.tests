import random
import ./model
import ./packing { Packing }
import ./samples { Sample }

// The claims would still hold if every record were handed on, and the outputs would be the same.
test "the quick path writes sound records itself, and stops at the first that's doubtful" {
  (packing, format) = (each(Packing.all), Sample.staff.format())
  var rng = random.new(1), bits = List<Bool>()
  for _ in 0..21 { bits.extend(Sample.staff.record(edit rng)) }
  bytes = model.packed(packing, bits + samples.staff_record("LI", "WEATHER", 6037, 5, 0) + bits)

  var records = Tile(format.layout.record_words()), rows = Rows(format.layout), page = Page {}
  records.fill(packing, bytes)
  rows.fill(Glyphs(format.charset), format, Source(packing, bytes), records, 0)
  expect rows.write(0, 43, edit page) == 21
  expect rows.write(22, 43, edit page) == 43
}
