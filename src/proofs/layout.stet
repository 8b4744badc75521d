part of layout

proof fn a_run_continues_a_text(at: Int, length: Int, count: Int, bits: CodeBits) {
  spec start = fitted(text_end(at, length, bits), bits)

  require length >= 0, count >= 1, start >= 0, start % 36 + count * bits <= 36
  decreases count

  claim text_end(at, length + count, bits) == start + count * bits
  claim text_places(at, length + count, bits)
    == text_places(at, length, bits) + side_by_side(start, count, bits)

  if count > 1 { a_run_continues_a_text(at, length, count - 1, bits) }
}
