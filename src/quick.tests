import ./model
import ./packing { Packing }
import ./samples { Sample }

// The claims would still hold if every record were handed on, and the outputs would be the same.
test "the quick path writes sound records itself, and stops at the first that's doubtful" {
  (packing, format) = (each(Packing.all), Sample.staff.format())
  bits = Sample.staff.bits(21)
  bytes = model.packed(packing, bits + samples.staff_record("LI", "WEATHER", 6037, 5, 0) + bits)

  var records = Tile(format.layout.record_words()), rows = Rows(format.layout), page = Page {}
  records.fill(packing, bytes)
  rows.fill(Glyphs(format.charset), format, Source(packing, bytes), records, 0)
  expect rows.write(0, 43, edit page) == 21
  expect rows.write(22, 43, edit page) == 43
}

test "the quick path hands on a record for a quote only if that starts a field" {
  format = samples.format_of(samples.sixbit_table, "a text 8\nb text 10")
  at = each(0..18)
  text = "A".repeat(at) + `"` + "A".repeat(17 - at)
  bytes = model.packed(:six, samples.sixbit(text, 18))

  var records = Tile(3), rows = Rows(format.layout), page = Page {}
  records.fill(:six, bytes)
  rows.fill(Glyphs(format.charset), format, Source(:six, bytes), records, 0)
  expect rows.write(0, 1, edit page) == if at is 0 | 8 { 0 } else { 1 }
}
