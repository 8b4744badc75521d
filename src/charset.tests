import ./samples { ascii_table, sixbit_table }

test "the example tables agree with ASCII" {
  expect parse(sixbit_table).chars == List.filled_by<Char?>(64, code => Char(u8(code + 32)))
  expect parse(ascii_table).chars[32..127] == List.filled_by<Char?>(95, code => Char(u8(code + 32)))
}

test "codes that aren't listed are unknown" {
  charset = parse("bits 9\n4 Δ#\n777 U+000A")
  expect charset.chars[3..7] == [none, 'Δ', '#', none]
  expect charset.chars[511] == '\n'
}

fn mistake_in(text: Str) -> Text {
  _ = parse(text) catch e { return "{e.line else 0}: {e.message}" }
  "accepted"
}

test "a mistake is named, with its line" {
  expect mistake_in("# nothing") == "0: the table is empty"
  expect mistake_in(each("bits 5", "bits 10", "0 A")) == "1: expected 'bits' and 6, 7, 8 or 9"
  expect mistake_in("bits 6\n1 A B") == "2: expected an octal code and its characters"
  expect mistake_in("bits 6\n8 A") == "2: the code isn't an octal number"
  expect mistake_in("bits 6\n1 U+D800") == "2: expected a code point such as U+0020"
  expect mistake_in("bits 6\n77 AB") == "2: a code doesn't fit in 6 bits"
  expect mistake_in("bits 6\n7 AB\n10 C") == "3: code 10 is given twice"
}
