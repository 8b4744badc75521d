import random
import server/scenarios { read_file, read_file_bytes, run_command, write_file }
import ./model
import ./tool { refusal, two_words, with_tool }

type Outcome = packed(List<u8>) | refused(Refusal)
type PieceBytes = Int where 1 <= it <= 600

pub fn repack(text: [u8], packing: Packing, piece_bytes: Size = 20_000) -> List<u8> {
  var bytes = List<u8>()
  work = Repacking(packing, text.size, piece_bytes)
  progress = job.run(work, :held(copy text), page => bytes.extend(page.rows))
  if progress.refusal() is some(reason) { fail reason }
  bytes
}

fn wrong_line(line: Int, problem: Problem) -> Refusal { :wrong_line(Error { line, problem }) }

// Reads a whole listing, a line at a time.
fn plain_repack(whole: [u8], packing: Packing) -> List<u8> {
  var found = List<u64>(), line = 0
  var incomplete: Incomplete? = none
  for text in whole.split('\n') {
    line += 1
    value = text.cut('#').0.trim()
    if value.is_empty() { continue }
    if incomplete is not none { fail wrong_line(line, :after_the_end) }

    if value.size == octal_digits and value.parse_digits_u64(8) is some(word) {
      found.push(word)
    } else if value.strip_prefix("bits ") is some(digits)
        and digits.size < word_bits
        and digits.parse_digits_u64(2) is some(bits) {
      found.push(bits << (word_bits - digits.size))
      incomplete = Incomplete { line, bits: digits.size }
    } else {
      fail wrong_line(line, :not_a_word)
    }
  }

  if found.is_empty() { fail Refusal.no_words }

  var bytes = model.packed(packing, found.flat_map(word => model.bits_of(Int(word), 36)))
  if incomplete is some(last) {
    size = size_with(packing, found.size - 1, last.bits)
    bytes.truncate(size else fail wrong_line(last.line, :off_a_byte))
  }

  bytes
}

fn check_against_plain(text: [u8], packing: Packing, piece_bytes: Size) {
  outcome = Outcome.packed(repack(text, packing, piece_bytes)) catch Refusal(e) {
    Outcome.refused(e)
  }

  expect outcome == (Outcome.packed(plain_repack(text, packing)) catch e { Outcome.refused(e) })
}

test "any listing is packed or refused as a plain loop would" (
  packing: Packing,
  piece_bytes: PieceBytes,
  seed: u32,
) {
  var rng = random.new(seed), lines = List<Text>()
  for _ in 0..rng.below(70) {
    word = rng.below(1 << 36).to_radix(8, 12)
    lines.push(match rng.below(50) {
      0 => ""
      1 => " {word}\r"
      2 => "{word} # {"remark ".repeat(rng.below(200))}"
      else => word
    })
  }

  for _ in 0..rng.below(4) {
    bits = "bits {"1".repeat(2 * rng.below(19))}"
    lines.push([bits, "", "# {"remark ".repeat(30)}", "123456701234", "9"][rng.below(5)])
  }

  check_against_plain(lines.join("\n"), packing, piece_bytes)
}

test "a listing gives some bytes or is refused, however few words it has, and wherever they are" (
  packing: Packing,
  piece_bytes: PieceBytes,
  seed: u32,
) {
  var rng = random.new(seed), lines = List<Text>()
  for _ in 0..rng.below(200) {
    lines.push(["", " \r", "# 123456701234", "# a remark\r123456701234"][rng.below(4)])
  }

  for _ in 0..rng.below(2) {
    value = ["123456701234", "bits {"0".repeat(2 * rng.below(5))}"][rng.below(2)]
    lines.insert(rng.below(lines.size + 1), value)
  }

  text = lines.join("\n").into_bytes()
  var size = 0
  work = Repacking(packing, text.size, piece_bytes)
  progress = job.run(work, :held(copy text), page => { size += page.rows.size })
  expect size > 0 or progress.refusal() is not none
  check_against_plain(text, packing, piece_bytes)
}

test "a wrong byte anywhere in eight lines is noticed" {
  for at in 0..10 * line_bytes {
    for byte in "8/p\n\t *#1".bytes {
      var text = "123456701234\n".repeat(10).into_bytes()
      text[at] = byte
      check_against_plain(text, :five, 1000)
    }
  }
}

test "an incomplete word ends a listing, wherever the pieces are cut" {
  (bits, after) = (each("1111", "111"), each("", "123456701234", "9"))
  for piece_bytes in 1..50 {
    check_against_plain("123456701234\nbits {bits}\n# a remark\n{after}", :nine, piece_bytes)
  }
}

test "a listing that can't be packed exactly is refused" {
  bad = each("12345670123", "1234567012345", "123456701238", "+23456701234", "bits", "bits 2")
  expect repack("\n{bad}", :nine) fails :wrong_line(Error { line: 2, problem: :not_a_word })
  expect repack("bits {"1".repeat(36)}", :six) fails :wrong_line(Error {
    line: 1,
    problem: :not_a_word,
  })

  expect repack("bits 111111\n123456701234", :six) fails :wrong_line(Error {
    line: 2,
    problem: :after_the_end,
  })

  expect repack("bits 11111111", :six) fails :wrong_line(Error { line: 1, problem: :off_a_byte })
}

test "repack writes nothing if a later line has a mistake" with scenarios {
  out = each("", "-o tape")
  with_tool(() => {
    write_file("bad", two_words + "#".repeat(600_000) + "\n9")
    expect run_command("repack bad -p six {out}")
      == refusal(2, "listing, line 4: {Problem.not_a_word.message}")
    expect read_file_bytes("tape") is none
  })
}

test "repack refuses a listing with no words, and creates or replaces nothing" with scenarios {
  text = each("", "# Two words, with CR alone for line endings.\r414441556314\r005257505600\r")
  out = each("", "-o tape", "-o new")
  with_tool(() => {
    write_file("nothing", text)
    write_file("tape", "old")
    expect run_command("repack nothing -p nine {out}") == refusal(2, "listing: it has no words")
    expect read_file("tape") == "old"
    expect read_file("new") is none
  })
}

test "repack names a wrong line even if no word comes before it" with scenarios {
  with_tool(() => {
    write_file("bad", "# reel 7\n\n60616263646\n")
    expect run_command("repack bad -p six")
      == refusal(2, "listing, line 3: {Problem.not_a_word.message}")
  })
}

// The claims would let vectors leave every line to the slower loop.
test "vectors read plain lines themselves" {
  var found = List.filled(20, u64(0))
  expect parse_plain_rows("123456701234\n".repeat(20), edit found) == 16
}
