// These tests run the real main on a simulated machine.
import server/scenarios {
  CommandResult, check_all_or_nothing, read_file, read_file_bytes, run_command, write_file,
}
import ./model
import ./plain
import ./samples { with_parity }
import ./source { Source }
import ./tool { check_undecided, refusal, two_words, with_tool }

test "a listing is packed, and listed again" with scenarios {
  packing = each(Packing.all).label
  with_tool(() => {
    expect run_command("repack listing -p {packing} -o tape") == CommandResult {}
    expect run_command("words tape -p {packing}") == CommandResult { stdout: two_words }
  })
}

test "a doubtful word makes the exit code 1" with scenarios {
  with_tool(() => {
    write_file("tape", [1])
    expect run_command("words tape -p six") == CommandResult {
      exit_code: 1,
      stdout: "bits 000001 # word 0, byte 0: the final word is incomplete\n",
      stderr: "recover36: the listing marks 1 doubtful word\n",
    }
  })
}

test "bad input and lost output have their own exit codes" with scenarios {
  with_tool(() => {
    expect run_command("words x -p six") == refusal(2, "\"x\": no such file or folder")
    write_file("bad", "9")
    expect run_command("repack bad -p six")
      == refusal(2, "listing, line 1: {repacking.Problem.not_a_word.message}")
    expect run_command("repack listing -p six -o x/y")
      == refusal(3, "the output couldn't be written: \"x/y\": no such file or folder")
  })
}

test "an input is never overwritten" with scenarios {
  command = each("words", "repack")
  with_tool(() => {
    expect run_command("{command} listing -p six -o ./listing")
      == refusal(2, "an output would overwrite another of the command's files")
    expect read_file_bytes("listing") == two_words.bytes
  })
}

test "whatever fails, an output is whole or absent" with scenarios {
  with_tool(() => check_all_or_nothing("repack listing -p nine -o tape"))
}

test "a mistake in a definition says which file it's in" with scenarios {
  with_tool(() => {
    write_file("empty", "")
    write_file("binary", [0xff])
    expect run_command("detect empty -t layout -l layout")
      == refusal(2, "table, line 2: expected 'bits' and 6, 7, 8 or 9")
    expect run_command("detect empty -t table -l empty")
      == refusal(2, "layout: the layout has no fields")
    expect run_command("detect empty -t binary -l layout")
      == refusal(2, "table: it isn't UTF-8 text")
  })
}

test "read saves its records and its report, and exits with 1 if it has doubts" with scenarios {
  with_tool(() => {
    write_file("tape", samples.staff_file(:six) + [0o41])
    expect run_command("read tape -t table -l layout -p six -o rows -r report")
      == CommandResult { exit_code: 1 }
    expect read_file("rows")
      == samples.staff_rows + "2\t96\t1\tA\{cut}" + "\t\{cut}".repeat(5) + "\n"
    expect read_file("report") == """
      packing: six (it was given)
      stretch 1 begins at record 2
        record 2, word 16, bit 0, byte 96: the final word is incomplete, with 6 of its 36 bits: 100001
      stretch 1 has 1 doubt in records 2 to 2, bytes 96 to 96
      3 records, 1 doubtful, in 1 stretch

      """
  })
}

test "the report is still printed when only the records are saved" with scenarios {
  with_tool(() => {
    write_file("tape", samples.staff_file(:six) + [0o41])
    printed = run_command("read tape -t table -l layout")
    expect printed.stderr.contains("the final word is incomplete")
    expect run_command("read tape -t table -l layout -o rows")
      == CommandResult { exit_code: 1, stderr: printed.stderr }
    expect read_file("rows") == printed.stdout
  })
}

test "a quote is marked just if it starts a field" with scenarios {
  entries = [
    ("ADAMS, JOHN", "CENSUS"),
    ("LI, WEI", `"`),
    (`"BOB" SMITH`, "LABOR"),
    (`BROWN, "AL"`, ` "`),
    (`""`, `A"`),
  ]

  bits = entries.flat_map(((name, office)) => samples.sixbit(name, 12) + samples.sixbit(office, 6))
  with_tool(() => {
    write_file("tape", model.packed(:six, bits))
    write_file("layout", "name text 12\noffice text 6\n")
    expect run_command("read tape -t table -l layout -p six") == CommandResult {
      stdout: "record\tbyte\tdoubts\tname\toffice\n"
        + "0\t0\t0\tADAMS, JOHN\tCENSUS\n"
        + "1\t18\t0\tLI, WEI\t\{U+0022}\n"
        + "2\t36\t0\t\{U+0022}BOB\" SMITH\tLABOR\n"
        + "3\t54\t0\tBROWN, \"AL\"\t \"\n"
        + "4\t72\t0\t\{U+0022}\"\tA\"\n",
      stderr: "packing: six (it was given)\n5 records, 0 doubtful, in 0 stretches\n",
    }
  })
}

test "a quote is marked if it starts a name or a cut field" with scenarios {
  with_tool(() => {
    write_file("tape", model.packed(:six, samples.sixbit(`ADAMS, JOHN CENSUS"BO`, 21)))
    write_file("layout", "\"name text 12\noffice text 6\n")
    run = run_command("read tape -t table -l layout -p six")
    expect run.exit_code == 1 and run.stderr.contains("incomplete")
    expect run.stdout
      == "record\tbyte\tdoubts\t\{U+0022}name\toffice\n"
        + "0\t0\t0\tADAMS, JOHN\tCENSUS\n"
        + "1\t18\t1\t\{U+0022}BO\{cut}\t\{cut}\n"
  })
}

test "read's outputs can't replace its inputs or each other" with scenarios {
  outputs =
    each("-o tape", "-o table", "-o layout", "-r tape", "-r table", "-r layout", "-o x -r ./x")
  with_tool(() => {
    write_file("tape", samples.staff_file(:six))
    expect run_command("read tape -t table -l layout {outputs}")
      == refusal(2, "an output would overwrite another of the command's files")
  })
}

test "repack writes nothing if a later line has a mistake" with scenarios {
  out = each("", "-o tape")
  with_tool(() => {
    write_file("bad", two_words + "#".repeat(600_000) + "\n9")
    expect run_command("repack bad -p six {out}")
      == refusal(2, "listing, line 4: {repacking.Problem.not_a_word.message}")
    expect read_file_bytes("tape") is none
  })
}

test "repack refuses a listing with no words, and creates or replaces nothing" with scenarios {
  text = each("", "# Two words, with CR alone for line endings.\r414441556314\r005257505600\r")
  out = each("", "-o tape", "-o new")
  with_tool(() => {
    write_file("nothing", text)
    write_file("tape", "old")
    expect run_command("repack nothing -p nine {out}") == refusal(2, "listing: it has no words")
    expect read_file("tape") == "old"
    expect read_file("new") is none
  })
}

// Of a file of 7,680 bytes, these are the first 480 of each half.
const two_samples = Sampling { count: 2, bytes: 480 }

// Does what `read` does to a large file, and exits with 4 if it's undecided or else with 0.
fn read_with_two_samples() -> u8 {
  {
    outputs = Outputs { rows: "rows", report: "report" }
    (tape, format) = (input.open("tape"), samples.Sample.staff.format())
    _ = detect_and_recover(tape, format, Plan.whole(tape.size()), outputs, two_samples, none)
  } catch e {
    return if e is Stop(given) { given.outcome.exit_code } else { 3 }
  }

  0
}

fn repeated(bytes: [u8], size: Size) -> List<u8> {
  List.filled_by(size, at => bytes[at % bytes.size])
}

// Puts records in the decoy's packing wherever the samples are taken.
fn with_decoys(take bytes: List<u8>, decoy: Packing) -> List<u8> {
  for start in [0, 3840] {
    bytes[start..][..480].copy_from(repeated(samples.staff_file(decoy), start + 480)[start..])
  }

  forecast = detection.forecast(
    :held(copy bytes),
    samples.Sample.staff.format(),
    Plan.whole(bytes.size),
    two_samples,
  )
  expect forecast is some(sampled) and sampled.winner == decoy
  bytes
}

test "read writes the whole file's packing, whichever its samples suggest" with scenarios {
  (packing, decoy) = (each(Packing.all), each(Packing.nine, Packing.six))
  format = samples.Sample.staff.format()
  bytes = with_decoys(repeated(samples.staff_file(packing), 7681), decoy)
  scores = detection.detect(:held(copy bytes), format, Plan.whole(bytes.size)).summary()
  expected = plain.recover(Source(packing, bytes), format)
  scenarios.run(read_with_two_samples, autostart: false, () => {
    write_file("tape", bytes)
    expect run_command("") == CommandResult {}
    expect read_file("rows") == expected.rows
    expect read_file("report") == scores + expected.report
  })
}

test "read exits with 4 if only its samples have a clear packing" with scenarios {
  bytes = with_decoys(List.filled(7680, u8(0xff)), each(Packing.all))
  scores = detection.detect(
    :held(copy bytes),
    samples.Sample.staff.format(),
    Plan.whole(bytes.size),
  ).summary()
  scenarios.run(read_with_two_samples, autostart: false, files: [("rows", "old")], () => {
    write_file("tape", bytes)
    expect run_command("") == CommandResult { exit_code: 4, stderr: scores }
    expect read_file("rows") == "old"
    expect read_file("report") is none
  })
}
