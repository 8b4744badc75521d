import ./samples { Length, staff_layout }

fn Layout.spans(self) -> List<Span> {
  @fields.flat_map(field => match field.content {
    :text(first, end) => copy @runs[first..end]
    :number(number) => [number.span]
  })
}

fn places(text: Str, code_bits: CodeBits) -> List<(Int, Int, Int)> {
  parse(text, code_bits).spans().map(span => (Int(span.word), Int(span.bit), Int(span.width)))
}

test "the example layout has eight words" {
  expect parse(staff_layout, 6).unused == [0, 0, 0, 0, 0, 0o7777, 0, 0o777_777777]
}

test "a character or a number that doesn't fit starts the next word" {
  expect places("a text 7\nb signed 23", 7) == [(0, 0, 35), (1, 0, 14), (2, 0, 23)]
  expect places("a text 5\nb unsigned 1", 7) == [(0, 0, 35), (0, 35, 1)]
  expect places("a octal 20\nb text 3", 6) == [(0, 0, 20), (0, 20, 12), (1, 0, 6)]
  expect places("- unused 40\na ones 8", 6) == [(1, 4, 8)]
}

type Kind = text | unused | signed

test "every bit is in exactly one field, or is checked as unused" (
  rows: List<(Kind, Length)>,
  code_bits: CodeBits,
) {
  var text = "first octal 3\n"
  for index, (kind, size) in rows { text.add("f{index} {kind.name} {size}\n") }
  layout = parse(text, code_bits)

  var seen = copy layout.unused
  for span in layout.spans() {
    expect (seen[span.word] & span.mask()) == 0
    seen[span.word] |= span.mask()
  }

  expect seen.all(bits => bits == word_mask)
}

fn mistake_in(text: Str) -> Text {
  _ = parse(text, 6) catch e { return "{e.line else 0}: {e.message}" }
  "accepted"
}

test "a mistake is named, with its line" {
  expect mistake_in(each("", "- unused 36")) == "0: the layout has no fields"
  expect mistake_in("a text") == "1: expected a name, a kind and a size"
  expect mistake_in("a text -1") == "1: the size isn't a number"
  expect mistake_in("a text 0") == "1: the size is 0"
  expect mistake_in(each("a text 1 1..2", "a ones 9 1..2 x")) == "1: the line has too many words"
  expect mistake_in("a\u{1b} text 1") == "1: the name has a control character"
  expect mistake_in("a text 1\n{each("a", "byte")} text 1") == "2: another column has that name"
  expect mistake_in("a float 36").starts_with("1: the kind isn't")
  expect mistake_in("a signed 37") == "1: a number can't have over 36 bits"
  expect mistake_in("a signed 9 {each("2..1", "1", "1..")}") == "1: expected a range such as 1..12"
}

test "a range may have just one value" { expect mistake_in("a signed 9 -7..-7") == "accepted" }

test "the longest record is accepted, and a longer one isn't" {
  expect mistake_in("a text {6 * 262_144}") == "accepted"
  expect mistake_in("a {each("text", "unused")} {Int.max_value()}")
    == "1: a record can't have over 262,144 words"
}
