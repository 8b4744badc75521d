import random
import server/scenarios { CommandResult, read_file_bytes, run_command, write_file }
import ./charset
import ./job
import ./model
import ./packing { Packing }
import ./plain { Output }
import ./plan { plan_of }
import ./samples { sixbit }
import ./tool { refusal, with_tool }

pub fn recovered(
  packing: Packing,
  bytes: [u8],
  format: Format,
  piece_bytes: Size = 50_000,
  restarts: [Size] = [],
  limit: brief.Limit? = none,
) -> Output {
  plan = plan_of(:held(copy bytes), format, restarts)
  work = Recovery(plan.under(packing), format, "", piece_bytes, limit)
  (rows, report, tally) = job.written(work, bytes)
  Output { rows, report, doubtful: tally.doubtful_records }
}

pub fn one_word_format() -> Format { samples.format_of("bits 6\n0 space\n41 ABC", "text text 6") }

test "adjacent doubtful records make one stretch" {
  bytes = model.packed(:nine, sixbit("A     B?    ??C   A     ?", 30))
  expect recovered(:nine, bytes, one_word_format()) == Output {
    rows: "record\tbyte\tdoubts\ttext\n0\t0\t0\tA\n1\t4\t1\tB\{37}\n2\t9\t2\t\{37}\{37}C\n"
      + "3\t13\t0\tA\n4\t18\t1\t\{37}\n",
    report: """
      stretch 1 begins at record 1
        record 1, word 1, bit 6, byte 5: unknown character 37 in text
        record 2, word 2, bit 0, byte 9: unknown character 37 in text
        record 2, word 2, bit 6, byte 9: unknown character 37 in text
      stretch 1 has 3 doubts in records 1 to 2, bytes 4 to 13
      stretch 2 begins at record 4
        record 4, word 4, bit 0, byte 18: unknown character 37 in text
      stretch 2 has 1 doubt in records 4 to 4, bytes 18 to 22
      byte 22 ends with 4 zero bits of padding
      5 records, 3 doubtful, in 2 stretches

      """,
    doubtful: 3,
  }
}

test "an empty file has a header and no records" {
  expect recovered(each(Packing.all), [], one_word_format()) == Output {
    rows: "record\tbyte\tdoubts\ttext\n",
    report: "0 records, 0 doubtful, in 0 stretches\n",
    doubtful: 0,
  }
}

test "the totals all have commas" {
  output = recovered(:six, List.filled(6000, u8(1)), one_word_format())
  expect output.report.ends_with("1,000 records, 1,000 doubtful, in 1 stretch\n")
}

test "records stay in order, and a stretch stays whole, across pieces and batches" {
  // A piece has two of these records, and on four cores, record 56 starts a batch.
  format = samples.format_of("bits 6", "n unsigned 6\n- unused {36 * 4999}")
  var bytes = List.filled(70 * 30_000, u8(0))
  for index in 0..70 { bytes[index * 30_000] = u8(index % 64) }
  for index in 51..=56 { bytes[index * 30_000 + 1] = 1 }

  output = recovered(:six, bytes, format)
  for index in 0..70 {
    expect output.rows.lines()[index + 1]
      == "{index}\t{index * 30_000}\t{Int(51 <= index <= 56)}\t{index % 64}"
  }

  expect output.report.ends_with(
    "stretch 1 has 6 doubts in records 51 to 56, bytes 1530000 to 1709999\n"
      + "70 records, 6 doubtful, in 1 stretch\n"
  )
}

// This works from README.md's words, on a file's data bits.
test "any bytes come out as the model reads them" (packing: Packing, bytes: List<u8>) {
  format = samples.format_of(
    "bits 6\n0 _ABCDEFGHIJKLMNOPQRSTUVWXYZ",
    "a text 9\nb signed 18\nc unsigned 36",
  )
  var bits = model.data_bits(packing, bytes)
  if packing is :nine and bits.size % 36 == 4 and not bits.last_items(4).has(true) {
    bits.truncate(bits.size - 4)
  }

  var rows = List<Text>(), unknown = List<Text>()
  for index, record in bits.chunks(108).list() {
    var row = ""
    for at in 0..54 by 6 {
      if at + 6 > record.size {
        row.add("\{cut}")
        break
      }

      code = model.number(record[at..at + 6])
      if code <= 26 {
        row.push_char("_ABCDEFGHIJKLMNOPQRSTUVWXYZ".char_list()[code])
      } else {
        row.add("\{{code.to_radix(8, 2)}}")
        unknown.push("  record {index}, word {index * 3 + at / 36}, bit {at % 36}")
      }
    }

    b = if record.size < 72 {
      "\{cut}"
    } else {
      "{model.number(record[55..72]) - Int(record[54]) * (1 << 17)}"
    }

    c = if record.size < 108 { "\{cut}" } else { "{model.number(record[72..])}" }
    rows.push("{row}\t{b}\t{c}")
  }

  output = recovered(packing, bytes, format)
  expect output.rows.lines()[1..].map(row => row.split('\t').list()[3..].join("\t")) == rows
  reported = output.report.lines().filter(line => line.contains("unknown character"))
  expect reported.map(line => copy line.cut_text(", byte").0) == unknown
  expect output.report.contains("is incomplete") == (bits.size % 108 != 0)
  if bits.size % 36 != 0 {
    expect output.report.contains(
      ": {bits.last_items(bits.size % 36).map(bit => "{Int(bit)}").join("")}\n"
    )
  }
}

test "the quick path writes what the plain one does" (recipe: samples.Recipe) {
  (format, bytes) = recipe.make()
  expect recovered(recipe.packing, bytes, format, recipe.piece_bytes)
    == plain.recover(Source(recipe.packing, bytes), format)
}

test "positions are right as they gain digits, however far into a file they are" {
  (packing, format) = (each(Packing.nine, Packing.six), one_word_format())
  bytes = model.packed(packing, sixbit("AB C  ".repeat(20), 120))
  plan = plan_of(:held(copy bytes), format)
  work = Recovery(plan.under(packing), format, "")
  for boundary in [10_000, 10_000_000, 20_000_000, 100_000_000_000, 1 << 39, 10.pow(15)] {
    // First a byte's offset crosses the boundary, then a record's number, and then neither.
    for offset in [boundary - 40, packing.start_of(boundary) - 40, boundary + 40] {
      source = Source(packing, bytes, offset.round_down(packing.word_pair_bytes))
      var scratch = work.new_work(), page = Page {}
      work.write_records(source, edit scratch, edit page)
      expect page.rows.utf8_lossy().lines()[..] == plain.recover(source, format).rows.lines()[1..]
    }
  }
}

test "each notation and width is written as the plain version does, at its extremes" {
  kind = each("unsigned", "signed", "ones", "magnitude", "octal")
  for width in 1..=36 {
    format = samples.format_of("bits 6", "n {kind} {width}")
    half = 1 << (width - 1)
    values = [0, 1, half - 1, half, half + 1, -1, 999_999, -1_000_000, 10_000_000]
    bytes = model.packed(:five, values.flat_map(value => model.bits_of(value << (36 - width), 36)))
    expect recovered(:five, bytes, format) == plain.recover(Source(:five, bytes), format)
  }
}

test "real records that have lost a byte come out as the plain version's do" {
  (sample, packing) = (each(samples.Sample.all), each(Packing.all))
  var bytes = sample.file(packing, 300, seed: 5)
  _ = bytes.remove(bytes.size * 9 / 10)
  expect recovered(packing, bytes, sample.format())
    == plain.recover(Source(packing, bytes), sample.format())
}

test "a lost byte is noticed, though every code is known and no bit is unused" {
  sample = samples.Sample.only_text
  var bytes = sample.file(:nine, 200)
  expect recovered(:nine, bytes, sample.format()).doubtful == 0

  _ = bytes.remove(bytes.size / 2)
  output = recovered(:nine, bytes, sample.format())
  expect output.report.starts_with("stretch 1 begins at record 100\n")
  expect output.doubtful > 50
}

test "nine-bit text and each kind of sign are read from a repacked listing" with scenarios {
  listing = """
    101104101115 123040040040 777740004000
    122105116311 011173130175 014377773777
    114111777040 000040040040 777600017777
    """

  with_tool(() => {
    write_file("listing", listing.replace(" ", "\n"))
    write_file(
      "table",
      "bits 9\n011 U+0009\n040 space\n101 ABCDEFGHIJKLMNOPQRSTUVWXYZ\n173 \{|}\n311 U+00C9\n",
    )
    write_file("layout", "name text 8\ndebit ones 12 0..99\ncredit magnitude 12\nchange signed 12")
    expect run_command("repack listing -p five-left -o tape") == CommandResult {}
    tape = read_file_bytes("tape")
    expect tape?.size == 45

    command = "read tape -t table -l layout -p five-left"
    expect run_command("{command} -r ./tape")
      == refusal(2, "an output would overwrite another of the command's files")
    expect read_file_bytes("tape") == tape

    run = run_command(command)
    expect run.exit_code == 1
    expect run.stdout
      == "record\tbyte\tdoubts\tname\tdebit\tcredit\tchange\n"
        + "0\t0\t0\tADAMS\t-0\t-0\t-2048\n"
        + "1\t15\t0\tRENÉ\{U+0009}\{U+007B}X}\t99\t-2047\t2047\n"
        + "2\t30\t3\tLI\{777} \{000}\t-1\t1\t-1\n"
    expect run.stderr.contains("record 2, word 6, bit 18, byte 32: unknown character 777 in name\n")
  })
}

test "a quote is marked just if it starts a field" with scenarios {
  entries = [
    ("ADAMS, JOHN", "CENSUS"),
    ("LI, WEI", `"`),
    (`"BOB" SMITH`, "LABOR"),
    (`BROWN, "AL"`, ` "`),
    (`""`, `A"`),
  ]

  bits = entries.flat_map(((name, office)) => sixbit(name, 12) + sixbit(office, 6))
  with_tool(() => {
    write_file("tape", model.packed(:six, bits))
    write_file("layout", "name text 12\noffice text 6\n")
    expect run_command("read tape -t table -l layout -p six") == CommandResult {
      stdout: "record\tbyte\tdoubts\tname\toffice\n"
        + "0\t0\t0\tADAMS, JOHN\tCENSUS\n"
        + "1\t18\t0\tLI, WEI\t\{U+0022}\n"
        + "2\t36\t0\t\{U+0022}BOB\" SMITH\tLABOR\n"
        + "3\t54\t0\tBROWN, \"AL\"\t \"\n"
        + "4\t72\t0\t\{U+0022}\"\tA\"\n",
      stderr: "packing: six (it was given)\n5 records, 0 doubtful, in 0 stretches\n",
    }
  })
}

test "a quote is marked if it starts a name or a cut field" with scenarios {
  with_tool(() => {
    write_file("tape", model.packed(:six, sixbit(`ADAMS, JOHN CENSUS"BO`, 21)))
    write_file("layout", "\"name text 12\noffice text 6\n")
    run = run_command("read tape -t table -l layout -p six")
    expect run.exit_code == 1 and run.stderr.contains("incomplete")
    expect run.stdout
      == "record\tbyte\tdoubts\t\{U+0022}name\toffice\n"
        + "0\t0\t0\tADAMS, JOHN\tCENSUS\n"
        + "1\t18\t1\t\{U+0022}BO\{cut}\t\{cut}\n"
  })
}

// Reads as a spreadsheet does. A field that starts with a quote goes on until that's closed.
fn csv_rows(text: Str) -> List<List<Text>> {
  var rows = List<List<Text>>(), row = List<Text>(), cell = ""
  var is_start = true, has_quotes = false, is_open = false
  for char in text.chars {
    has_quotes = if is_start { char == '"' } else { has_quotes }
    is_start = false
    if has_quotes and char == '"' {
      is_open = not is_open
    } else if is_open or char is not '\t' | '\n' | '\r' {
      cell.push_char(char)
    } else {
      row.push(replace(edit cell, ""))
      if char != '\t' { rows.push(replace(edit row, [])) }
      is_start = true
    }
  }

  rows
}

// Most codes are letters, so that both writers get their share of the records.
fn awkward_format(bits: charset.CodeBits, sizes: [samples.Length], edit rng: random.Rng) -> Format {
  var table_text = "bits {bits}\n", layout_text = ""
  for code in 0..1 << bits {
    char = match rng.below(100) {
      0 => continue
      1 | 2 => ["U+0009", "U+000A", "U+000D", "U+0000", "\\", "Δ"][rng.below(6)]
      3..=14 => `"`
      15..=29 => "space"
      else => "A"
    }

    table_text.add("{code.to_radix(8)} {char}\n")
  }

  for index, size in sizes {
    name = ["f{index}", "\"{index}", "f{index}\"", "\"\"{index}\""][rng.below(4)]
    layout_text.add("{name} {if rng.below(4) == 0 { "signed" } else { "text" }} {size}\n")
  }

  samples.format_of(table_text, layout_text)
}

test "a CSV reader finds a row for each record and a column for each field" (
  packing: Packing,
  bits: charset.CodeBits,
  sizes: List<samples.Length>,
  seed: u32,
) {
  var rng = random.new(seed)
  format = awkward_format(bits, [1] + sizes.first_items(4), edit rng)
  words = format.layout.unused.repeat(20).map(unused => rng.below(1 << 36) & ~Int(unused))
  whole = model.packed(packing, words.flat_map(word => model.bits_of(word, 36)))
  bytes = whole[..whole.size - rng.below(format.record_pair_bytes(packing) / 2 - 1)]

  output = recovered(packing, bytes, format, 100)
  rows = csv_rows(output.rows)
  expect rows.size == 1 + 20
  expect rows.all(row => row.size == 3 + format.layout.fields.size)
  expect rows.map(row => row.join("\t") + "\n").join("") == output.rows
  expect output == plain.recover(Source(packing, bytes), format)
}
