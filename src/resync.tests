import random { Rng }
import server/scenarios { CommandResult, run_command, write_file }
import ./model
import ./people
import ./plain
import ./samples { Sample }
import ./tool { with_tool }

// What a report would say of a search.
data Listed { restarts: List<Size> = [], unclear: List<List<Size>> = [] }

fn Found.listed(self, format: Format, packing: Packing) -> Listed {
  Listed { restarts: @restarts, unclear: @unclear.map(place => place.fits(format, packing)) }
}

// These three follow README.md's words, and ask the plain version of `read` for the faults.
fn is_plain_fit(packing: Packing, bytes: [u8], format: Format, at: Int) -> Bool {
  size = packing.size_of(8 * format.layout.record_words())
  if at + size > bytes.size { return false }

  // Trying a pair of records first only saves time.
  [size / 4, size].all(length => {
    plain.fault_counts(packing, bytes[at..][..length], format).sum() == 0
  })
}

fn is_plainly_in_step(packing: Packing, format: Format, a: Int, b: Int) -> Bool {
  record_bits = 4 * packing.word_pair_bytes * format.layout.record_words()
  8 * (a - b).abs() % record_bits == 0
}

// `bytes` ends with the part, which begins at `start`.
fn plain_search(packing: Packing, bytes: [u8], format: Format, start: Size, edit found: Listed) {
  record_bits = 4 * packing.word_pair_bytes * format.layout.record_words()
  var latest = start, record = 0
  var faults = plain.fault_counts(packing, bytes[latest..], format)
  while record + 4 <= faults.size {
    if faults[record..][..4].has(0) {
      record += 1
      continue
    }

    var fits = List<Size>()
    for at in latest + record * record_bits / 8 + 1..bytes.size {
      if fits.first() is some(first) and 8 * (at - first) >= 2 * record_bits { break }
      if is_plain_fit(packing, bytes, format, at) { fits.push(at) }
    }

    first = fits.first() else return
    if fits.first_where(fit => is_plainly_in_step(packing, format, fit, latest)) is some(fit) {
      record = 8 * (fit - latest) / record_bits
    } else if fits.all(a => fits.all(b => is_plainly_in_step(packing, format, a, b))) {
      found.restarts.push(first)
      (latest, record) = (first, 0)
      faults = plain.fault_counts(packing, bytes[latest..], format)
    } else {
      found.unclear.push(fits)
      return
    }
  }
}

// Records of one, two and three words, some of which fit at more bytes than one.
table Shape | layout_text: Str {
  tight     | "a text 3\nn unsigned 18 1900..1999"
  even      | "a text 9\nn unsigned 18 1900..1999"
  odd       | "a text 15\nn unsigned 18 1900..1999"
  loose     | "a text 9\nn unsigned 18"
  tiny      | "a text 3\nn unsigned 18"
  lax       | "a text 1\nb unsigned 30\nn unsigned 36"
}

fn Shape.format(self) -> Format { samples.format_of(samples.letters_table, @layout_text) }

fn Shape.file(self, packing: Packing, records: Int, edit rng: Rng) -> List<u8> {
  var bits = List<Bool>()
  for _ in 0..records {
    for _ in 0..6 * @format().layout.record_words() - 3 {
      bits.extend(model.bits_of(0o41 + rng.below(26), 6))
    }

    bits.extend(model.bits_of(1900 + rng.below(100), 18))
  }

  model.packed(packing, bits)
}

fn damage(edit bytes: List<u8>, record_pair_bytes: Size, edit rng: Rng) {
  at = rng.below(bytes.size)
  size =
    min(1 + rng.below(if rng.below(2) == 0 { 2 } else { 4 * record_pair_bytes }), bytes.size - at)
  noise = List.filled_by(size, _ => u8(rng.below(256)))
  match rng.below(4) {
    0 | 1 => bytes.remove_range(at, at + size)
    2 => bytes.replace_range(at, at, noise)
    else => bytes[at..][..size].copy_from(noise)
  }
}

test "the search finds what the plain one does, however much it reads at a time" {
  packing = each(Packing.all)
  var restarts = 0, unclear = 0
  for seed in 0..80 {
    shape = Shape.all[seed % Shape.all.size]
    format = shape.format()
    var rng = random.new(seed)
    var bytes = shape.file(packing, 40 + rng.below(20), edit rng)
    for _ in 0..=rng.below(4) {
      damage(edit bytes, format.record_pair_bytes(packing), edit rng)
    }

    var given = List<Size>(), expected = Listed {}, start: Size = 0
    if seed % 3 == 0 { given.push(1 + rng.below(bytes.size - 1)) }
    for end in given + [bytes.size] {
      plain_search(packing, bytes[..end], format, start, edit expected)
      if end < bytes.size { expected.restarts.push(end) }
      start = end
    }

    found = search(:held(copy bytes), format, packing, given, rng.below(200))
    expect found.listed(format, packing) == expected
    restarts += expected.restarts.size - given.size
    unclear += expected.unclear.size
  }

  expect restarts >= 10 and unclear >= 1
}

fn staff_restarts(packing: Packing, bytes: [u8], given: [Size] = []) -> List<Size> {
  found = search(:held(copy bytes), Sample.staff.format(), packing, given)
  expect found.unclear.is_empty()
  found.restarts
}

test "a fit needs eight whole records, inside its part" {
  packing = each(Packing.all)
  eight = concat(["X", Sample.staff.file(packing, 8)])
  nine = concat(["X", Sample.staff.file(packing, 9)])
  expect staff_restarts(packing, eight) == [1]
  expect staff_restarts(packing, eight[..eight.size - 1]) == []
  expect staff_restarts(packing, nine, [eight.size]) == [1, eight.size]
  expect staff_restarts(packing, nine, [eight.size - 1]) == [eight.size - 1]
}

test "it takes four faulty records to start a search, and a restart's doubt doesn't count" {
  // Every word's third byte is a fit. A record is faulty if its first byte is 9.
  format = samples.format_of("bits 6", "n unsigned 6 0..1\nrest unsigned 30")
  (faulty, sound) = ([u8(9), 9, 0, 9, 9, 9], [u8(0), 9, 0, 9, 9, 9])
  count = each(3, 4)
  bytes = concat(["X", sound, faulty.repeat(count), sound, faulty.repeat(3), sound.repeat(4)])
  expected: List<Size> = if count == 3 { [1] } else { [1, 9] }
  expect search(:held(bytes), format, :six, [1]) == Found { restarts: expected }
}

test "a file that has no fit, or no bytes, is left as it is" {
  packing = each(Packing.all)
  expect staff_restarts(packing, List.filled(each(0, 1, 2000), u8(0xff))) == []
}

test "the search gets back in step after a lost byte, and after two extra ones" with scenarios {
  whole = people.file(:nine, 24)
  rows = people.heading
    + people.rows(:nine, [0, 1], 0, 0, false)
    + "2\t27\t2\tBROWN\"RFZ2$!\t228108\t0\n3\t40\t3\t?7F6XP#\"'6P!\t229904\t0\n"
    + people.rows(:nine, List.filled_by(9, at => 4 + at), 4, 53, true)
    + "13\t174\t3\tHALL/__P\";*&\t240384\t1\n14\t188\t1\t4 \{cut}\t\{cut}\t\{cut}\n"
    + people.rows(:nine, List.filled_by(10, at => 14 + at), 15, 190, true)

  with_tool(() => {
    write_file("tape", whole[..31] + whole[32..179] + [0xff, 0xff] + whole[179..])
    write_file("layout", people.layout_text)
    detected = run_command("detect tape -t table -l layout --resync")
    expect detected == CommandResult {
      stdout: """
        packing            score          text   unused bits       numbers        strays
        nine                 436           348          -128           216             2
        five-right        -5,812          -580        -3,840        -1,392            63
        five-left         -6,096          -880        -3,968        -1,248            66
        five              -6,288          -840        -4,224        -1,224            68
        six              -13,228          -780       -11,552          -896           197
        packing: nine (it clearly outscores the others)

        """,
    }

    run = run_command("read tape -t table -l layout --resync")
    expect run.exit_code == 1 and run.stdout == rows and run.stderr.starts_with(detected.stdout)
    expect run.stderr.contains("  record 4, word 12, bit 0, byte 53: reading restarts here\n")
    expect run.stderr.contains("  record 15, word 43, bit 0, byte 190: reading restarts here\n")
    expect run_command("read tape -t table -l layout --restart 53,190 -p nine").stdout == rows
  })
}

test "there's no restart for local damage, or for a slip that no fit follows" with scenarios {
  var bytes = people.file(:six, 21), rows = people.heading + people.rows(:six, [0], 0, 0, false)
  for person in 1..=4 {
    bytes[18 * person + 12..][..3].fill(0)
    rows.add("{person}\t{18 * person}\t1\t{people.names[person]}\t0\t{1 + person}\n")
  }

  rows.add(people.rows(:six, List.filled_by(8, at => 5 + at), 5, 90, false))
  for person in 13..21 {
    name = if person == 13 { "HAL, FRANK" } else { people.names[person][1..] }
    rows.add(
      "{person}\t{18 * person}\t2\t{name}\t{64 * people.year_of(person) + 1 + person % 9}\t0\n"
    )
  }

  with_tool(() => {
    write_file("tape", bytes[..236] + bytes[237..])
    write_file("layout", people.layout_text)
    run = run_command("read tape -t table -l layout -p six --resync")
    expect run.exit_code == 1 and run.stdout == rows
    expect run.stderr.ends_with("21 records, 12 doubtful, in 2 stretches\n")
    expect not run.stderr.contains("restart")
  })
}

test "if several bytes fit, the report lists them, and one can then be given" with scenarios {
  var bits = List<Bool>()
  var rows = "record\tbyte\tdoubts\tname\tbalance\n0\t0\t0\tADAMS, JOHN\t84\n"
    + "1\t18\t3\tLI      \{02}\{25}\{cut}\t\{cut}\n"
  for at, name in people.names[..12] {
    balance = 84 + 64 * at + at % 3
    bits.extend(samples.sixbit(name, 12) + model.bits_of(balance, 36))
    if at >= 2 {
      rows.add("{at}\t{18 * at - 8}\t{Int(at == 2)}\t{name}\t{balance}\n")
    }
  }

  whole = model.packed(:six, bits)
  with_tool(() => {
    write_file("tape", whole[..20] + whole[28..])
    write_file("table", "bits 6\n00 space\n07 '\n14 ,\n41 ABCDEFGHIJKLMNOPQRSTUVWXYZ\n")
    write_file("layout", "name text 12\nbalance signed 36\n")
    run = run_command("read tape -t table -l layout -p six --resync")
    expect run.exit_code == 1
    expect run.stdout
      == "record\tbyte\tdoubts\tname\tbalance\n"
        + "0\t0\t0\tADAMS, JOHN\t84\n"
        + "1\t18\t2\tLI      \{02}\{25}BR\t-17318756308\n"
        + "2\t36\t2\tINDA    \{03}\{26}NG\t-10844970240\n"
        + "3\t54\t2\tPAUL    \{04}\{24}O'\t-18695666944\n"
        + "4\t72\t2\tMARY    \{05}\{25}MI\t-20726734080\n"
        + "5\t90\t2\tANA     \{06}\{26}KO\t-9098282263\n"
        + "6\t108\t1\t, AL    '\{24}SM\t-23813111769\n"
        + "7\t126\t2\tRACE    \{10}\{25}JO\t-18693177294\n"
        + "8\t144\t2\tUTH     \{11}\{26}DA\t-10036133853\n"
        + "9\t162\t2\tARL     \{12}\{24}CL\t-32435814363\n"
        + "10\t180\t2\tDNA     \{13}\{25}LO\t-16543858646\n"
        + "11\t198\t2\tOSE     ,\{26}\{cut}\t\{cut}\n"
    expect run.stderr.ends_with(
      "no clear restart: the records could begin at bytes 28, 29, 30, 31, 32, 46, 47, 48, 49, 50\n"
        + "12 records, 11 doubtful, in 1 stretch\n"
    )

    picked = run_command("read tape -t table -l layout -p six --resync --restart 28")
    expect picked.exit_code == 1 and picked.stdout == rows
    expect picked.stderr.contains("byte 28: reading restarts here\n")
    expect not picked.stderr.contains("no clear restart")
  })
}

test "a report's restarts give the same records again" (packing: Packing, seed: u32, is_brief: Bool)
    with scenarios {
  var rng = random.new(seed), bytes = people.file(packing, 24).repeat(3)
  for _ in 0..3 { _ = bytes.remove(rng.below(bytes.size)) }
  (given, command) =
    (1 + rng.below(bytes.size - 1), "read tape -t table -l layout -p {packing.label}")
  with_tool(() => {
    write_file("tape", bytes)
    write_file("layout", people.layout_text)
    option = if is_brief { "--brief 1" } else { "" }
    found = run_command("{command} --resync --restart {given} {option}")
    list = found.stderr.lines()
      .filter_map(line => line.strip_suffix(": reading restarts here"))
      .map(position => copy position.cut_text(", byte ").1 else "")
      .join(",")
    expect run_command("{command} --restart {list}").stdout == found.stdout
    expect run_command("{command} --restart {list} --resync").stdout == found.stdout
  })
}

// The first two look scrambled.
const statements: List<Text> = [
  "      X(I)=A(I,J)*B(J)+C/D-1.0",
  "      Y=(A+B)*(C-D)/E",
  "   10 CONTINUE",
  "C     COMPUTE THE TOTAL",
  "      CALL OUTPUT(X,N)",
]

test "the search leaves undamaged cards alone, though their formulas look scrambled"
    with scenarios {
  var bits = List<Bool>(), rows = "record\tbyte\tdoubts\tcard\n"
  for at, pick in [0, 0, 1, 1, 3, 1, 4, 2, 2, 2, 3, 2, 3, 0] {
    bits.extend(samples.ascii(statements[pick], 80))
    rows.add("{at}\t{80 * at}\t{Int(pick < 2)}\t{statements[pick]}\n")
  }

  with_tool(() => {
    write_file("tape", model.packed(:five, bits))
    write_file("table", samples.ascii_table)
    write_file("layout", "card text 80\n")
    run = run_command("read tape -t table -l layout --resync")
    expect run.exit_code == 1 and run.stdout == rows
    expect run.stderr.ends_with("14 records, 6 doubtful, in 3 stretches\n")
    expect run_command("read tape -t table -l layout").stdout == rows
  })
}

test "a reading whose only doubts are scrambled text is never restarted" (
  packing: Packing,
  is_ascii: Bool,
  seed: u32,
) {
  var rng = random.new(seed), bits = List<Bool>()
  length = (1 + rng.below(5)) * if is_ascii { 5 } else { 6 }
  for _ in 0..6 {
    (alphabet, size) = (["ABCDEF", "(*)=/+,-."][rng.below(2)], 5 + rng.below(length - 4))
    for _ in 0..=rng.below(10) {
      text = List.filled_by(size, _ => alphabet[rng.below(alphabet.size)]).utf8_lossy()
      bits.extend(if is_ascii { samples.ascii(text, length) } else { samples.sixbit(text, length) })
    }
  }

  table_text = if is_ascii { samples.ascii_table } else { samples.sixbit_table }
  format = samples.format_of(table_text, "card text {length}")
  expect search(:held(model.packed(packing, bits)), format, packing, []) == Found {}
}

test "eight records of scrambled text are a fit" {
  packing = each(Packing.all)
  record = samples.staff_record("Y=(A+B)*(C-D)/E", "", 1921, 7, -250)
  expect staff_restarts(packing, concat(["X", model.packed(packing, record.repeat(8))])) == [1]
}

test "clues change no answer, in long records with a few words that aren't blank" {
  (packing, words) = (each(Packing.all), each(18, 19))
  format = samples.format_of(
    samples.letters_table,
    "a text 40\nb octal 36\nc text {6 * (words - 9)}\nn unsigned 36 0..99999",
  )

  var restarts = 0
  for seed in 0..3 {
    var rng = random.new(seed), bits = List<Bool>()
    for _ in 0..16 {
      var record = List.filled(words, 0)
      (record[rng.below(6)], record[7]) = (0o414243444546, rng.below(1 << 36))
      bits.extend(record.flat_map(word => model.bits_of(word, 36)))
    }

    var bytes = model.packed(packing, bits), expected = Listed {}
    _ = bytes.remove(rng.below(300))
    plain_search(packing, bytes, format, 0, edit expected)
    found = search(:held(copy bytes), format, packing, [], rng.below(200))
    expect found.listed(format, packing) == expected
    restarts += expected.restarts.size
  }

  expect restarts >= 1
}
