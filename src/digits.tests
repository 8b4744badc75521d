type Long = Int where 0 <= it < long_limit

fn Snippets.text(self, lane: Int) -> Text { @bytes[lane].le_bytes()[..@sizes[lane]].utf8_lossy() }

fn check_decimal(number: Long) {
  (first, last) = long_decimal([number; 8], number, ';')
  expect first.text(3) + last.text(3) == "{number};"
  if number < short_limit {
    expect short_decimal([number; 8], number, ';').text(3) == "{number};"
  }
}

test "a number is written as the library writes it" (number: Long) { check_decimal(number) }

test "so are those around each power of ten" {
  check_decimal(long_limit - 1)
  for power in 0..12 {
    for offset in -1..=1 { check_decimal(10.pow(power) + offset) }
  }
}
