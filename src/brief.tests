import server/scenarios { CommandResult, read_file, run_command, write_file }
import ./model
import ./people
import ./plain
import ./recovery { one_word_format, recovered }
import ./samples { sixbit, with_parity }
import ./source { Source }
import ./tool { refusal, with_tool }

// Runs `read` with these options on a doubtful tape, and checks all of its report.
fn check_report(tape: [u8], options: Str, expected: Str) {
  write_file("tape", tape)
  write_file("layout", "name text 12\nborn unsigned 18 1850..1990\ngrade unsigned 6 1..15\n")
  expect run_command("read tape -t table -l layout -o rows -r report {options}")
    == CommandResult { exit_code: 1 }
  expect read_file("report") == expected
}

const parity_start = """
  packing: six (it was given)
  stretch 1 begins at record 0
    record 0, word 0, bit 0, byte 0: the packing's unused bits are set in bytes 61 64 61 6d 73 4c
    record 0, word 1, bit 0, byte 6: the packing's unused bits are set in bytes 40 2a 2f 68 6e 40

  """

test "a brief report lists a stretch's first doubts, whether it's saved or printed" with scenarios {
  expected = parity_start + """
      10 more doubts not listed
    stretch 1 has 12 doubts in records 0 to 3, bytes 0 to 71
    4 records, 4 doubtful, in 1 stretch

    """

  with_tool(() => {
    check_report(with_parity(people.file(:six, 4)), "-p six --brief 2", expected)
    expect run_command("read tape -t table -l layout -p six --brief 2 -o rows").stderr == expected
    expect run_command("read tape -t table -l layout -p six --brief 2") == CommandResult {
      exit_code: 1,
      stdout: people.heading
        + "0\t0\t3\tADAMS, JOHN\t1901\t1\n1\t18\t3\tLI, WEI\t1908\t2\n"
        + "2\t36\t3\tBROWN, LINDA\t1915\t3\n3\t54\t3\tNGUYEN, PAUL\t1922\t4\n",
      stderr: expected,
    }
  })
}

test "the count of unlisted doubts has commas" with scenarios {
  expected = parity_start + """
      record 0, word 2, bit 0, byte 12: the packing's unused bits are set in bytes 40 5d 6d 01 40 40
      1,002 more doubts not listed
    stretch 1 has 1,005 doubts in records 0 to 334, bytes 0 to 6029
    335 records, 335 doubtful, in 1 stretch

    """

  tape = with_parity(people.file(:six, 1)).repeat(335)
  with_tool(() => check_report(tape, "-p six --brief 3", expected))
}

// Its three stretches have one, two and three numbers out of range.
fn three_stretches() -> List<u8> {
  numbers = [(1849, 1), (1908, 2), (1991, 16), (1922, 4), (0, 5), (6037, 0), (1943, 7), (1950, 8)]
  var bits = List<Bool>()
  for at, (born, grade) in numbers {
    bits.extend(sixbit(people.names[at], 12))
    bits.extend(model.bits_of(born, 18) + model.bits_of(grade << 12, 18))
  }

  model.packed(:six, bits)
}

test "the count starts again with each stretch, and has no line if nothing is left out"
    with scenarios {
  (limit, last_line) = each(
    (2, "1 more doubt not listed"),
    (1_000_000, "record 5, word 17, bit 18, byte 105: grade is 0, outside 1..15"),
  )

  expected = """
    packing: six (it was given)
    stretch 1 begins at record 0
      record 0, word 2, bit 0, byte 12: born is 1849, outside 1850..1990
    stretch 1 has 1 doubt in records 0 to 0, bytes 0 to 17
    stretch 2 begins at record 2
      record 2, word 8, bit 0, byte 48: born is 1991, outside 1850..1990
      record 2, word 8, bit 18, byte 51: grade is 16, outside 1..15
    stretch 2 has 2 doubts in records 2 to 2, bytes 36 to 53
    stretch 3 begins at record 4
      record 4, word 14, bit 0, byte 84: born is 0, outside 1850..1990
      record 5, word 17, bit 0, byte 102: born is 6037, outside 1850..1990
      {last_line}
    stretch 3 has 3 doubts in records 4 to 5, bytes 72 to 107
    8 records, 4 doubtful, in 3 stretches

    """

  with_tool(() => check_report(three_stretches(), "-p six --brief {limit}", expected))
}

test "--brief 0 leaves the scores and the other lines that aren't doubts" with scenarios {
  expected = """
    packing            score          text   unused bits       numbers        strays
    six                1,268           180         1,264          -176             0
    nine              -1,720          -320          -448          -952             7
    five-right        -2,404          -324        -1,312          -768            23
    five              -2,716          -444        -1,760          -512            28
    five-left         -2,780          -412        -1,856          -512            29
    packing: six (it clearly outscores the others)
    stretch 1 begins at record 0
      1 more doubt not listed
    stretch 1 has 1 doubt in records 0 to 0, bytes 0 to 17
    stretch 2 begins at record 2
      2 more doubts not listed
    stretch 2 has 2 doubts in records 2 to 2, bytes 36 to 53
    stretch 3 begins at record 4
      3 more doubts not listed
    stretch 3 has 3 doubts in records 4 to 5, bytes 72 to 107
    8 records, 4 doubtful, in 3 stretches

    """

  with_tool(() => check_report(three_stretches(), "--brief 0", expected))
}

test "a restart counts as one of a stretch's first doubts" with scenarios {
  expected = """
    packing: six (it was given)
    stretch 1 begins at record 0
      record 0, word 2, bit 0, byte 12: born is 1849, outside 1850..1990
      record 1, word 3, bit 0, byte 18: reading restarts here
      2 more doubts not listed
    stretch 1 has 4 doubts in records 0 to 2, bytes 0 to 53
    stretch 2 begins at record 4
      record 4, word 14, bit 0, byte 84: born is 0, outside 1850..1990
      record 5, word 17, bit 0, byte 102: born is 6037, outside 1850..1990
      1 more doubt not listed
    stretch 2 has 3 doubts in records 4 to 5, bytes 72 to 107
    8 records, 5 doubtful, in 2 stretches

    """

  with_tool(() => check_report(three_stretches(), "-p six --restart 18 --brief 02", expected))
}

test "any other value for --brief is refused" with scenarios {
  value =
    each("1000001", "99999999999999999999", "", "-1", "-0", "+1", "1,000", "1_0", "1e3", "0x1")
  with_tool(() => {
    write_file("tape", three_stretches())
    expect run_command("read tape -t table -l layout -p six --brief={value}")
      == refusal(2, "--brief needs a decimal number from 0 to 1000000")
  })
}

test "only read takes --brief" with scenarios {
  command =
    each("detect listing -t table -l layout", "words listing -p six", "repack listing -p six")
  with_tool(() => {
    run = run_command("{command} --brief 1")
    expect run.exit_code == 2 and run.stdout == "" and run.stderr.contains("--brief")
  })
}

type SmallLimit = Int where 0 <= it <= 40

test "a brief report is the plain version's, shortened, wherever the pieces and parts end" (
  recipe: samples.Recipe,
  is_in_parts: Bool,
  limit: SmallLimit,
) {
  (format, bytes) = recipe.make()
  restarts = if is_in_parts { recipe.restarts(format, bytes.size) } else { [] }
  expect recovered(recipe.packing, bytes, format, recipe.piece_bytes, restarts, limit)
    == plain.recover_parts(recipe.packing, bytes, restarts, format).shortened(limit)
}

test "a stretch's count goes on from piece to piece, and starts again with the next stretch" {
  // Each x is a record whose parity bits are set.
  bytes = "xxxxxxx.x..xxx..xx.xxxxx".bytes.flat_map(mark => {
    List.filled(6, if mark == 'x' { u8(0o141) } else { u8(0o41) })
  })

  (format, limit) = (one_word_format(), each(0..9))
  expect recovered(:six, bytes, format, each(12, 24, 60), limit: limit)
    == plain.recover(Source(:six, bytes), format).shortened(limit)
}

test "a brief report still lists unknown characters, cut words and records, and restarts" {
  format = samples.format_of("bits 6\n0 space\n41 ABC", "text text 6\nn unsigned 36 1..9")
  (whole, half) = (model.packed(:nine, sixbit("A?", 12)), model.packed(:nine, sixbit("B", 6)))
  bytes = whole + half + whole + [u8(0x84)]
  expect recovered(:nine, bytes, format, restarts: [14], limit: 0).report == """
    stretch 1 begins at record 0
      record 0, word 0, bit 6, byte 0: unknown character 37 in text
      record 1, word 3, bit 0, byte 13: the final record is incomplete, with 1 of its 2 words
    byte 13 ends with 4 zero bits of padding
      record 2, word 3, bit 0, byte 14: reading restarts here
      record 2, word 3, bit 6, byte 14: unknown character 37 in text
      record 3, word 5, bit 0, byte 23: the final word is incomplete, with 8 of its 36 bits: 10000100
      2 more doubts not listed
    stretch 1 has 7 doubts in records 0 to 3, bytes 0 to 23
    4 records, 4 doubtful, in 1 stretch

    """
}

test "a field's name can't keep its doubt in a brief report" {
  name = each("unknown", "the", "reading", ":", "unknown\u{a0}character")
  format = samples.format_of("bits 6", "{name} unsigned 36 1..9")
  expect recovered(:six, [0; 6], format, limit: 0).report.lines()[1] == "  1 more doubt not listed"
}
