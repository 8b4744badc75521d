import ./model
import ./packing { Packing }
import ./samples { letters_table, sixbit }

// Returns the last record's cells, with bars for tabs, and then its findings.
fn last_record(packing: Packing, bytes: [u8], table_text: Str, layout_text: Str) -> List<Text> {
  format = samples.format_of(table_text, layout_text)
  source = Source(packing, bytes)
  size = format.layout.record_words()
  var words = source.unpack(0, source.word_count().round_up(2))
  words.grow_to(words.size.round_up(size), 0)
  var page = Page {}
  record = Record { source, index: words.size / size - 1, words: words.last_items(size) }
  doubts = record.write(format, Glyphs(format.charset), edit page)
  (row, findings) = (page.rows.utf8_lossy(), page.report.utf8_lossy())
  expect doubts == findings.lines().size
  ["|" + row.trim_suffix("\n").split('\t').list()[3..].join("|")]
    + findings.lines().map(line => copy line.trim())
}

test "a sound record has no doubts" {
  packing = each(Packing.all)
  bytes = model.packed(packing, samples.staff_record(" O'NEIL  MARY", "", 1934, 12, -250))
  expect last_record(packing, bytes, samples.sixbit_table, samples.staff_layout)
    == ["| O'NEIL  MARY||1934|12|-250|644"]
}

test "a minus zero keeps its sign, and octal its leading zeros" {
  bytes = [u8(0o77), 0o40, 0, 1, 0, 0]
  expect last_record(:six, bytes, letters_table, "a ones 6\nb magnitude 6\nc octal 12")
    == ["|-0|-0|0001"]
}

test "an unknown character is shown in place, and reported" {
  expect last_record(
    :nine,
    model.packed(:nine, sixbit("FIRST A!B ?", 12)),
    letters_table,
    "a text 6",
  )
    == [
      "|A\{01}B \{37}",
      "record 1, word 1, bit 6, byte 5: unknown character 01 in a",
      "record 1, word 1, bit 24, byte 7: unknown character 37 in a",
    ]
}

test "a character can't pass for a mark or break a row" {
  marks = "bits 6\n0 \{Δ}\n3 U+0009\n4 U+000A\n5 U+202E"
  expect last_record(:six, [0, 1, 2, 3, 4, 5], marks, "a text 6")
    == ["|\{U+007B}Δ}\{U+0009}\{U+000A}\{U+202E}"]
}

test "set unused bits and numbers out of range are reported" {
  expect last_record(:six, [13, 0, 5, 0, 0x80, 0], letters_table, "month unsigned 6 1..12") == [
    "|13",
    "record 0, word 0, bit 0, byte 0: month is 13, outside 1..12",
    "record 0, word 0, bit 15, byte 2: the layout's unused bits are set: 000005000000",
    "record 0, word 0, bit 0, byte 0: the packing's unused bits are set in bytes 0d 00 05 00 80 00",
  ]
}

test "a cut record shows all that's there" {
  bytes = model.packed(:five, sixbit("ABCDEFGHIJKL", 12))
  fields = "a text 9\nb unsigned 18 1..2\nc text 1"
  expect last_record(:five, bytes[..7], letters_table, fields) == [
    "|ABCDEFGH\{cut}|\{cut}|\{cut}",
    "record 0, word 1, bit 0, byte 5: the final word is incomplete, with 16 of its 36 bits: "
      + "1001111010001010",
  ]
  expect last_record(:five, bytes[..5], letters_table, fields) == [
    "|ABCDEF\{cut}|\{cut}|\{cut}",
    "record 0, word 1, bit 0, byte 5: the final record is incomplete, with 1 of its 3 words",
  ]
}

fn findings_for(text: Str) -> List<Text> {
  copy last_record(
    :six,
    model.packed(:six, sixbit(text, 24)),
    samples.sixbit_table,
    "a text 24",
  )[1..]
}

test "text that's full of different symbols is doubtful" {
  expect findings_for("A!B#C$D%E& FGHI") == [
    "record 0, word 0, bit 0, byte 0: the text looks scrambled: 5 of its 14 characters are symbols",
  ]
  expect findings_for(each("A!B#C$D%E& FGHIJ", "*** -------- ***", "$1,234.50-", "")).is_empty()
}
