part of record

proof fn a_special_byte_stays(text: u64, length: Int, byte: u8) {
  require 0 <= length <= 5, text >> (8 * length) == 0

  spec longer = (text <<% 8) | byte
  claim longer >> (8 * (length + 1)) == 0
  claim if (longer & (each_byte * special)) == 0 {
    byte != special and (text & (each_byte * special)) == 0
  }
}

proof fn known_characters_have_no_lines(
  record: Record,
  name: Str,
  run: Span,
  bits: CodeBits,
  glyphs: Glyphs,
  count: Int,
) {
  require every j in 0..count {
    glyphs.char_of(run.code(record.word(run), bits, j)) is not none
  }

  decreases count

  claim record.unknown_in_run(name, run, bits, glyphs, count).is_empty()

  if count > 0 {
    known_characters_have_no_lines(record, name, run, bits, glyphs, count - 1)
  }
}

proof fn nothing_follows_a_cut_character(
  record: Record,
  name: Str,
  run: Span,
  bits: CodeBits,
  glyphs: Glyphs,
  cut: Int,
  count: Int,
) {
  require 0 <= cut <= count, not record.has_bits(run.start() + cut * bits + bits)
  decreases count

  claim record.unknown_in_run(name, run, bits, glyphs, count)
    == record.unknown_in_run(name, run, bits, glyphs, cut)

  if count > cut {
    nothing_follows_a_cut_character(record, name, run, bits, glyphs, cut, count - 1)
  }
}

proof fn nothing_follows_a_cut_run(
  record: Record,
  name: Str,
  runs: [Span],
  bits: CodeBits,
  glyphs: Glyphs,
  cut: Int,
  count: Int,
) {
  require 0 <= cut < count <= runs.size, layout.are_runs(runs, bits)
  require not record.has_bits(runs[cut].start() + runs[cut].width)
  decreases count

  claim record.unknown_in(name, runs, bits, glyphs, count)
    == record.unknown_in(name, runs, bits, glyphs, cut + 1)

  if count > cut + 1 {
    run = runs[count - 1]
    nothing_follows_a_cut_run(record, name, runs, bits, glyphs, cut, count - 1)
    nothing_follows_a_cut_character(record, name, run, bits, glyphs, 0, run.width / bits)
  }
}

proof fn a_message_follows_the_first_colon(record: Record, offset: Int, bit: Int, line: [u8]) {
  spec position = record.position(offset, bit)

  require position.is_prefix_of(line)

  claim line[line.find_or_end(':')..] == ": ".bytes + line[position.size..]

  skip_to_is(line, 0, ':', position.size - 2)
}

pub proof fn an_unknown_character_is_always_listed(
  record: Record,
  name: Str,
  run: Span,
  bits: CodeBits,
  glyphs: Glyphs,
  index: Int,
) {
  spec lines = record.unknown_at(name, run, bits, glyphs, index)
  claim every line in lines { has_to_be_shown(line) }

  if lines.size > 0 {
    a_message_follows_the_first_colon(record, run.word, run.bit + index * bits, lines[0])
  }
}

pub proof fn a_cut_word_or_record_is_always_listed(record: Record) {
  require not record.has_bits(36 * record.words.size)

  claim has_to_be_shown(record.ending_line())

  whole = record.source.whole_words - record.index * record.words.size
  a_message_follows_the_first_colon(record, whole, 0, record.ending_line())
}

pub proof fn a_restart_is_always_listed(record: Record, format: Format, glyphs: Glyphs) {
  spec lines = record.lines_for(format, glyphs, 0)
  claim every line in lines { has_to_be_shown(line) }

  if lines.size > 0 { a_message_follows_the_first_colon(record, 0, 0, lines[0]) }
}
