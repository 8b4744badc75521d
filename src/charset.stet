// The character table, which says how wide a code is and what each known code stands for.
import unicode
import ./definition { Line, Mistake }

pub type CodeBits = Int where 6 <= it <= 9

pub type Charset { pub readonly bits: CodeBits, pub readonly chars: List<Char?> }
  where chars.size == 1 << bits

// Most of what people write is letters, digits and spaces. Anything else is a symbol.
pub fn is_symbol(char: Char) -> Bool {
  not (unicode.is_letter(char) or char.is_digit() or char.is_space())
}

pub fn parse(text: Str) -> Charset {
  lines = definition.lines(text)
  header = lines.first() else fail Mistake { line: none, message: "the table is empty" }
  bits = parse_header(header) else fail header.mistake("expected 'bits' and 6, 7, 8 or 9")

  var chars = List.filled<Char?>(1 << bits, none)
  for line in lines[1..] {
    [digits, run] = line.words else fail line.mistake("expected an octal code and its characters")
    first = digits.parse_digits(8) else fail line.mistake("the code isn't an octal number")
    named = parse_run(run) else fail line.mistake("expected a code point such as U+0020")
    if first > chars.size - named.size { fail line.mistake("a code doesn't fit in {bits} bits") }

    for offset, char in named {
      code = first + offset
      if chars[code] is not none { fail line.mistake("code {code.to_radix(8)} is given twice") }
      chars[code] = char
    }
  }

  Charset { bits, chars }
}

fn parse_header(line: Line) -> CodeBits? {
  ["bits", digits] = line.words else return none
  CodeBits.of(try digits.parse_digits(10))
}

// Returns the characters of consecutive codes.
fn parse_run(run: Str) -> List<Char>? {
  if run == "space" { return [' '] }
  digits = run.strip_prefix("U+") else return run.char_list()
  code_point = try u32.of(try digits.parse_digits(16))
  [try Char.of(code_point)]
}
