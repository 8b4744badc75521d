// These are the tests of --restart. Those of --resync are in resync.tests.
import server/scenarios { run_command, write_file }
import ./model
import ./people
import ./plain { Output }
import ./recovery { recovered }
import ./samples { sixbit }
import ./tool { refusal, with_tool }

fn labeled_tape() -> List<u8> { concat(["0123456789 0123456 01", people.file(:six, 4)]) }

test "a label comes out as rows, and reading restarts at each given byte" with scenarios {
  with_tool(() => {
    write_file("tape", labeled_tape())
    write_file("layout", people.layout_text)
    run = run_command("read tape -t table -l layout -p six --restart 21,57")
    expect run.exit_code == 1
    expect run.stdout
      == "record\tbyte\tdoubts\tname\tborn\tgrade\n"
        + "0\t0\t2\tPQRSTUVWXY@P\t203955\t52\n"
        + "1\t18\t1\t@PQ\{cut}\t\{cut}\t\{cut}\n"
        + "2\t21\t1\tADAMS, JOHN\t1901\t1\n"
        + "3\t39\t0\tLI, WEI\t1908\t2\n"
        + "4\t57\t1\tBROWN, LINDA\t1915\t3\n"
        + "5\t75\t0\tNGUYEN, PAUL\t1922\t4\n"
    expect run.stderr.contains("  record 2, word 4, bit 0, byte 21: reading restarts here\n")
    expect run.stderr.contains("  record 4, word 10, bit 0, byte 57: reading restarts here\n")
  })
}

test "any other list of restarts is refused" with scenarios {
  command = each("read", "detect")
  list = each(
    "21,93",
    "0",
    "0,21",
    "21,21",
    "57,21",
    "",
    ",",
    "21,",
    ",21",
    "21,,57",
    "+21",
    "-21",
    "0x15",
    "2.1",
    "2_1",
    "1000000000000000000",
    "99999999999999999999",
  )

  with_tool(() => {
    write_file("tape", labeled_tape())
    expect run_command("{command} tape -t table -l layout --restart={list}") == refusal(
      2,
      "--restart needs decimal bytes from 1 to 92, strictly rising, with commas between",
    )
  })
}

test "a file can restart at its second byte and at its last" with scenarios {
  with_tool(() => {
    write_file("tape", [1, 2, 3])
    run = run_command("read tape -t table -l layout -p six --restart 1,2")
    expect run.exit_code == 1 and run.stderr.ends_with("3 records, 3 doubtful, in 1 stretch\n")

    write_file("tape", [])
    expect run_command("read tape -t table -l layout -p six --restart 1")
      == refusal(2, "--restart can't cut a file of under two bytes")
  })
}

test "a restart after a label lets the packing be detected" with scenarios {
  packing = each(Packing.all)
  with_tool(() => {
    write_file("tape", concat(["VOL1ABC", people.file(packing, 24)]))
    write_file("layout", people.layout_text)
    expect run_command("detect tape -t table -l layout").exit_code == 4

    detected = run_command("detect tape -t table -l layout --restart 7")
    expect detected.stdout.ends_with("packing: {packing.label} (it clearly outscores the others)\n")
    run = run_command("read tape -t table -l layout --restart 7")
    expect run.stderr.starts_with(detected.stdout)
    expect run.stderr.ends_with("25 records, 2 doubtful, in 1 stretch\n")
  })
}

test "parts are numbered on, and each can end in padding, a cut word or a cut record" {
  format = samples.format_of("bits 6\n0 space\n41 ABC", "text text 12")
  (sound, half) = (model.packed(:nine, sixbit("ABC", 12)), model.packed(:nine, sixbit("B", 6)))
  bytes = sound + half + sound + sound + [u8(0x84)] + sound + sound + sound
  expect recovered(:nine, bytes, format, restarts: [14, 33, 51]) == Output {
    rows: "record\tbyte\tdoubts\ttext\n0\t0\t0\tABC\n1\t9\t1\tB     \{cut}\n2\t14\t1\tABC\n"
      + "3\t23\t0\tABC\n4\t32\t1\tA\{cut}\n5\t33\t1\tABC\n6\t42\t0\tABC\n7\t51\t1\tABC\n",
    report: """
      stretch 1 begins at record 1
        record 1, word 3, bit 0, byte 13: the final record is incomplete, with 1 of its 2 words
      byte 13 ends with 4 zero bits of padding
        record 2, word 3, bit 0, byte 14: reading restarts here
      stretch 1 has 2 doubts in records 1 to 2, bytes 9 to 22
      stretch 2 begins at record 4
        record 4, word 7, bit 0, byte 32: the final word is incomplete, with 8 of its 36 bits: 10000100
        record 5, word 8, bit 0, byte 33: reading restarts here
      stretch 2 has 2 doubts in records 4 to 5, bytes 32 to 41
      stretch 3 begins at record 7
        record 7, word 12, bit 0, byte 51: reading restarts here
      stretch 3 has 1 doubt in records 7 to 7, bytes 51 to 59
      8 records, 5 doubtful, in 3 stretches

      """,
    doubtful: 5,
  }
}

test "a file in parts comes out as the plain version's does" (recipe: samples.Recipe) {
  (format, bytes) = recipe.make()
  restarts = recipe.restarts(format, bytes.size)
  expect recovered(recipe.packing, bytes, format, recipe.piece_bytes, restarts)
    == plain.recover_parts(recipe.packing, bytes, restarts, format)
}

// Each character shows six data bits, and the report shows any that a cut word has beyond those.
test "whatever the restarts, every data bit is in exactly one record, in order" (
  recipe: samples.Recipe,
) {
  (_, bytes) = recipe.make()
  format = samples.format_of("bits 6", "all text {6 + recipe.seed % 3 * 6}")
  restarts = recipe.restarts(format, bytes.size)
  var expected = List<Bool>()
  for part in model.cut(bytes, restarts) {
    bits = model.data_bits(recipe.packing, part)
    is_padded = recipe.packing is :nine and bits.size % 36 == 4 and not bits.last_items(4).has(true)
    expected.extend(bits[..bits.size - 4 * Int(is_padded)])
  }

  output = recovered(recipe.packing, bytes, format, recipe.piece_bytes, restarts)
  cut_words = output.report.lines().filter(line => line.contains("of its 36 bits: "))
  var shown = List<Bool>()
  for number, row in output.rows.lines()[1..] {
    for code in row.split('{').filter_map(mark => mark.trim_suffix("}").parse_digits(8)) {
      shown.extend(model.bits_of(code, 6))
    }

    line = cut_words.first_where(cut => cut.starts_with("  record {number},")) else continue
    digits = try line.words().last()
    shown.extend(digits.bytes.last_items(digits.size % 6).map(digit => digit == '1'))
  }

  expect shown == expected
}
