// These tests run the real main on a simulated machine.
import server/scenarios {
  CommandResult, check_all_or_nothing, read_file, read_file_bytes, run_command, write_file,
}
import ./model
import ./plain
import ./samples { with_parity }
import ./source { Source }
import ./tool { check_undecided, refusal, two_words, with_tool }

test "a listing is packed, and listed again" with scenarios {
  packing = each(Packing.all).label
  with_tool(() => {
    expect run_command("repack listing -p {packing} -o tape") == CommandResult {}
    expect run_command("words tape -p {packing}") == CommandResult { stdout: two_words }
  })
}

test "a doubtful word makes the exit code 1" with scenarios {
  with_tool(() => {
    write_file("tape", [1])
    expect run_command("words tape -p six") == CommandResult {
      exit_code: 1,
      stdout: "bits 000001 # word 0, byte 0: the final word is incomplete\n",
      stderr: "recover36: the listing marks 1 doubtful word\n",
    }
  })
}

test "bad input and lost output have their own exit codes" with scenarios {
  with_tool(() => {
    expect run_command("words x -p six") == refusal(2, "\"x\": no such file or folder")
    write_file("bad", "9")
    expect run_command("repack bad -p six")
      == refusal(2, "listing, line 1: {repacking.Problem.not_a_word.message}")
    expect run_command("repack listing -p six -o x/y")
      == refusal(3, "the output couldn't be written: \"x/y\": no such file or folder")
  })
}

test "an input is never overwritten" with scenarios {
  command = each("words", "repack")
  with_tool(() => {
    expect run_command("{command} listing -p six -o ./listing")
      == refusal(2, "an output would overwrite another of the command's files")
    expect read_file_bytes("listing") == two_words.bytes
  })
}

test "whatever fails, an output is whole or absent" with scenarios {
  with_tool(() => check_all_or_nothing("repack listing -p nine -o tape"))
}

test "detect names the packing" with scenarios {
  packing = each(Packing.all)
  with_tool(() => {
    write_file("tape", samples.staff_file(packing))
    run = run_command("detect tape -t table -l layout")
    expect run.exit_code == 0
    expect run.stdout.ends_with("packing: {packing.label} (it clearly outscores the others)\n")
  })
}

test "detect and read exit with 4 if no packing is clear, and there are no records" with scenarios {
  (bytes, reason) = each(
    (List.filled(900, u8(0xff)), "none clearly outscores the others"),
    (List.filled(900, u8(0)), "the file has no text"),
    (List<u8>(), "the file has no text"),
  )

  with_tool(() => {
    write_file("tape", bytes)
    _ = check_undecided(reason)
  })
}

test "a mistake in a definition says which file it's in" with scenarios {
  with_tool(() => {
    write_file("empty", "")
    write_file("binary", [0xff])
    expect run_command("detect empty -t layout -l layout")
      == refusal(2, "table, line 2: expected 'bits' and 6, 7, 8 or 9")
    expect run_command("detect empty -t table -l empty")
      == refusal(2, "layout: the layout has no fields")
    expect run_command("detect empty -t binary -l layout")
      == refusal(2, "table: it isn't UTF-8 text")
  })
}

const staff_rows = "record\tbyte\tdoubts\tname\toffice\tborn\tgrade\tbalance\tflags\n"
  + "0\t0\t0\tADAMS JOHN\tTREASURY\t1921\t7\t-250\t644\n"
  + "1\t48\t0\tO'NEIL MARY\tPATENTS\t1934\t12\t10000\t644\n"

test "read detects the packing, and reports its scores" with scenarios {
  with_tool(() => {
    write_file("tape", samples.staff_file(:six))
    scores = run_command("detect tape -t table -l layout").stdout
    expect run_command("read tape -t table -l layout") == CommandResult {
      stdout: staff_rows,
      stderr: "{scores}2 records, 0 doubtful, in 0 stretches\n",
    }
  })
}

test "read saves its records and its report, and exits with 1 if it has doubts" with scenarios {
  with_tool(() => {
    write_file("tape", samples.staff_file(:six) + [0o41])
    expect run_command("read tape -t table -l layout -p six -o rows -r report")
      == CommandResult { exit_code: 1 }
    expect read_file("rows") == staff_rows + "2\t96\t1\tA\{cut}" + "\t\{cut}".repeat(5) + "\n"
    expect read_file("report") == """
      packing: six (it was given)
      stretch 1 begins at record 2
        record 2, word 16, bit 0, byte 96: the final word is incomplete, with 6 of its 36 bits: 100001
      stretch 1 has 1 doubt in records 2 to 2, bytes 96 to 96
      3 records, 1 doubtful, in 1 stretch

      """
  })
}

test "the report is still printed when only the records are saved" with scenarios {
  with_tool(() => {
    write_file("tape", samples.staff_file(:six) + [0o41])
    printed = run_command("read tape -t table -l layout")
    expect printed.stderr.contains("the final word is incomplete")
    expect run_command("read tape -t table -l layout -o rows")
      == CommandResult { exit_code: 1, stderr: printed.stderr }
    expect read_file("rows") == printed.stdout
  })
}

const ledger_scores = """
  packing            score          text   unused bits       numbers        strays
  five-left            696           -72             0           768             0
  five-right           384             0             0           384             0
  five                   0             0          -384           384             6
  nine                -116          -100          -128           112             2
  six                 -928           -80          -880            32            15
  packing: undecided (the file has no text)

  """

// The accounts are 257, 260, 263 and so on, and every note is blank.
test "a ledger with no text isn't read until its packing is given" with scenarios {
  var listed = "", rows = "record\tbyte\tdoubts\taccount\tflags\tnote\n"
  for n in 0..12 {
    listed.add("{(257 + 3 * n).to_radix(8, 6)}000{n % 2}00\n000000000000\n")
    rows.add("{n}\t{10 * n}\t0\t{257 + 3 * n}\t000{n % 2}\t\n")
  }

  with_tool(() => {
    write_file("listing", listed)
    write_file("layout", "account unsigned 18\nflags octal 12\nnote text 6\n")
    expect run_command("repack listing -p five-right -o tape") == CommandResult {}
    expect check_undecided("the file has no text") == ledger_scores

    given = run_command("read tape -t table -l layout -p five-right")
    expect given.exit_code == 0 and given.stdout == rows
  })
}

// A word in `six`, with an account and an amount.
fn ledger_numbers(n: u8) -> List<u8> { [1, n, n, 1, 2 * n, 2 * n - 1] }

test "a file has no text if its layout has no text field" with scenarios {
  with_tool(() => {
    write_file("tape", List.filled_by(12, n => ledger_numbers(u8(n + 1))).join([]))
    write_file("layout", "account unsigned 18\namount signed 18\n")
    _ = check_undecided("the file has no text")
  })
}

test "spaces aren't text, whatever their code, but one last letter is" with scenarios {
  var bytes = List<u8>(), rows = "record\tbyte\tdoubts\taccount\tamount\tnote"
  for n in 0..8 {
    bytes.extend(ledger_numbers(u8(n + 1)) + List.filled(6, u8(5)))
    rows.add("\n{n}\t{12 * n}\t0\t{4161 + 65 * n}\t{4225 + 130 * n}\t")
  }

  with_tool(() => {
    write_file("table", "bits 6\n05 space\n06 ABCDEFGHIJKLMNOPQRSTUVWXYZ\n60 0123456789\n")
    write_file("layout", "account unsigned 18\namount signed 18\nnote text 6\n")
    write_file("tape", bytes)
    _ = check_undecided("the file has no text")

    write_file("tape", bytes[..95] + [0o35])
    run = run_command("read tape -t table -l layout")
    expect run.exit_code == 0 and run.stdout == "{rows}     X\n"
    expect run.stderr.contains("packing: six (it clearly outscores the others)\n")
  })
}

// Each is a station's five digits, and then its temperature.
const weather = """
  50494+17.9 55125-18.0 67013+4.3 39755+28.4 46930+9.2 28631+5.2 36941-13.0 12429+10.9 32834+29.4
  69804+29.1 78892+25.1 40651-15.1 09665+24.9 89651-3.5 73375-15.0 56907-4.2 83941+25.7 72420+3.9
  68334-7.0 71919+25.8 12225+16.0 52274+15.5 87576+11.3 80202+4.7 43664-7.8 42625+15.2 08255-10.4
  74384-8.9 18677+20.2 58716-15.4 41950+23.8 64131-14.5 72255-5.4 16359+7.4 70816-9.8 79060+7.4
  """

const weather_scores = """
  packing            score          text   unused bits       numbers        strays
  nine                 632           632             0             0             0
  five                 232           232             0             0             0
  five-left            232           232             0             0             0
  five-right        -4,276           332        -4,608             0            72
  six              -10,904          -152       -10,752             0           182
  packing: undecided (sound under nine, five, five-left)

  """

test "a file that's sound under a packing that lost isn't read until one is given" with scenarios {
  bits = weather.words()
    .list()
    .flat_map(entry => samples.sixbit(entry[..5], 12) + samples.sixbit(entry[5..], 6))
  with_tool(() => {
    write_file("tape", model.packed(:five, bits))
    write_file("layout", "s text 12\nd text 6\n")
    expect check_undecided("sound under nine, five, five-left") == weather_scores

    given = run_command("read tape -t table -l layout -p five")
    expect given.exit_code == 0 and given.stdout.contains("\n1\t15\t0\t55125\t-18.0\n")
  })
}

test "a quote is marked just if it starts a field" with scenarios {
  entries = [
    ("ADAMS, JOHN", "CENSUS"),
    ("LI, WEI", `"`),
    (`"BOB" SMITH`, "LABOR"),
    (`BROWN, "AL"`, ` "`),
    (`""`, `A"`),
  ]

  bits = entries.flat_map(((name, office)) => samples.sixbit(name, 12) + samples.sixbit(office, 6))
  with_tool(() => {
    write_file("tape", model.packed(:six, bits))
    write_file("layout", "name text 12\noffice text 6\n")
    expect run_command("read tape -t table -l layout -p six") == CommandResult {
      stdout: "record\tbyte\tdoubts\tname\toffice\n"
        + "0\t0\t0\tADAMS, JOHN\tCENSUS\n"
        + "1\t18\t0\tLI, WEI\t\{U+0022}\n"
        + "2\t36\t0\t\{U+0022}BOB\" SMITH\tLABOR\n"
        + "3\t54\t0\tBROWN, \"AL\"\t \"\n"
        + "4\t72\t0\t\{U+0022}\"\tA\"\n",
      stderr: "packing: six (it was given)\n5 records, 0 doubtful, in 0 stretches\n",
    }
  })
}

test "a quote is marked if it starts a name or a cut field" with scenarios {
  with_tool(() => {
    write_file("tape", model.packed(:six, samples.sixbit(`ADAMS, JOHN CENSUS"BO`, 21)))
    write_file("layout", "\"name text 12\noffice text 6\n")
    run = run_command("read tape -t table -l layout -p six")
    expect run.exit_code == 1 and run.stderr.contains("incomplete")
    expect run.stdout
      == "record\tbyte\tdoubts\t\{U+0022}name\toffice\n"
        + "0\t0\t0\tADAMS, JOHN\tCENSUS\n"
        + "1\t18\t1\t\{U+0022}BO\{cut}\t\{cut}\n"
  })
}

test "read's outputs can't replace its inputs or each other" with scenarios {
  outputs =
    each("-o tape", "-o table", "-o layout", "-r tape", "-r table", "-r layout", "-o x -r ./x")
  with_tool(() => {
    write_file("tape", samples.staff_file(:six))
    expect run_command("read tape -t table -l layout {outputs}")
      == refusal(2, "an output would overwrite another of the command's files")
  })
}

test "repack writes nothing if a later line has a mistake" with scenarios {
  out = each("", "-o tape")
  with_tool(() => {
    write_file("bad", two_words + "#".repeat(600_000) + "\n9")
    expect run_command("repack bad -p six {out}")
      == refusal(2, "listing, line 4: {repacking.Problem.not_a_word.message}")
    expect read_file_bytes("tape") is none
  })
}

test "repack refuses a listing with no words, and creates or replaces nothing" with scenarios {
  text = each("", "# Two words, with CR alone for line endings.\r414441556314\r005257505600\r")
  out = each("", "-o tape", "-o new")
  with_tool(() => {
    write_file("nothing", text)
    write_file("tape", "old")
    expect run_command("repack nothing -p nine {out}") == refusal(2, "listing: it has no words")
    expect read_file("tape") == "old"
    expect read_file("new") is none
  })
}

// Of a file of 7,680 bytes, these are the first 480 of each half.
const two_samples = Sampling { count: 2, bytes: 480 }

// Does what `read` does to a large file, and exits with 4 if it's undecided or else with 0.
fn read_with_two_samples() -> u8 {
  {
    outputs = Outputs { rows: "rows", report: "report" }
    (tape, format) = (input.open("tape"), samples.Sample.staff.format())
    _ = detect_and_recover(tape, format, Plan.whole(tape.size()), outputs, two_samples, none)
  } catch e {
    return if e is Stop(given) { given.outcome.exit_code } else { 3 }
  }

  0
}

fn repeated(bytes: [u8], size: Size) -> List<u8> {
  List.filled_by(size, at => bytes[at % bytes.size])
}

// Puts records in the decoy's packing wherever the samples are taken.
fn with_decoys(take bytes: List<u8>, decoy: Packing) -> List<u8> {
  for start in [0, 3840] {
    bytes[start..][..480].copy_from(repeated(samples.staff_file(decoy), start + 480)[start..])
  }

  forecast = detection.forecast(
    :held(copy bytes),
    samples.Sample.staff.format(),
    Plan.whole(bytes.size),
    two_samples,
  )
  expect forecast is some(sampled) and sampled.winner == decoy
  bytes
}

test "read writes the whole file's packing, whichever its samples suggest" with scenarios {
  (packing, decoy) = (each(Packing.all), each(Packing.nine, Packing.six))
  format = samples.Sample.staff.format()
  bytes = with_decoys(repeated(samples.staff_file(packing), 7681), decoy)
  scores = detection.detect(:held(copy bytes), format, Plan.whole(bytes.size)).summary()
  expected = plain.recover(Source(packing, bytes), format)
  scenarios.run(read_with_two_samples, autostart: false, () => {
    write_file("tape", bytes)
    expect run_command("") == CommandResult {}
    expect read_file("rows") == expected.rows
    expect read_file("report") == scores + expected.report
  })
}

test "read exits with 4 if only its samples have a clear packing" with scenarios {
  bytes = with_decoys(List.filled(7680, u8(0xff)), each(Packing.all))
  scores = detection.detect(
    :held(copy bytes),
    samples.Sample.staff.format(),
    Plan.whole(bytes.size),
  ).summary()
  scenarios.run(read_with_two_samples, autostart: false, files: [("rows", "old")], () => {
    write_file("tape", bytes)
    expect run_command("") == CommandResult { exit_code: 4, stderr: scores }
    expect read_file("rows") == "old"
    expect read_file("report") is none
  })
}

const accounts: List<(Text, Int, Int)> = [
  ("MILLER", 77679, 71333),
  ("NGUYEN", 48491, 79157),
  ("GARCIA", 82015, 76133),
  ("BROWN", 79378, 1725),
  ("GARCIA", 33995, 72192),
  ("MILLER", 25133, 93998),
  ("GARCIA", 70907, 72041),
  ("GARCIA", 52054, 83763),
  ("NGUYEN", 30399, 83212),
  ("NGUYEN", 68575, 51109),
  ("ADAMS", 88004, 8392),
  ("NGUYEN", 99383, 77476),
  ("ADAMS", 39488, 4064),
  ("SMITH", 61965, 77955),
  ("LI", 93603, 55959),
  ("LI", 95437, 75616),
  ("GARCIA", 17584, 47909),
  ("BROWN", 4704, 17821),
  ("GARCIA", 28441, 33814),
  ("WILSON", 57169, 82136),
  ("SMITH", 55201, 66485),
  ("LI", 75239, 45994),
  ("JONES", 76687, 53421),
]

const accounts_scores = """
  packing            score          text   unused bits       numbers        strays
  five-right           996          -484           480         1,000             8
  five                -448           -48          -320           -80            15
  nine                -664          -560             0          -104             0
  five-left         -3,280          -128        -2,240          -912            35
  six               -7,100          -668        -5,920          -512           111
  packing: undecided (no clear restart under five)

  """

test "a packing doesn't win by a restart if the search gave up under another" with scenarios {
  whole = model.packed(:five, accounts.flat_map(((name, account, balance)) => {
    samples.sixbit(name, 12) + model.bits_of(account, 36) + model.bits_of(balance, 36)
  }))

  with_tool(() => {
    write_file("tape", whole[..149] + whole[150..])
    write_file("layout", "name text 12\naccount unsigned 36 1..99999\nbalance signed 36\n")
    expect check_undecided("no clear restart under five", "--resync") == accounts_scores

    given = run_command("read tape -t table -l layout --resync -p five")
    expect given.exit_code == 1 and given.stdout.contains("\n0\t0\t0\tMILLER\t77679\t71333\n")
    expect given.stderr.contains("no clear restart")
  })
}
