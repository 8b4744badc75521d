import server/scenarios {
  CommandResult, check_all_or_nothing, read_file, read_file_bytes, run_command, write_file,
}
import ./input
import ./plan { plan_of }
import ./recovery { Recovery }
import ./samples
import ./tool { refusal, two_words, with_tool }

test "an input is never overwritten" with scenarios {
  command = each("words", "repack")
  with_tool(() => {
    expect run_command("{command} listing -p six -o ./listing")
      == refusal(2, "an output would overwrite another of the command's files")
    expect read_file_bytes("listing") == two_words.bytes
  })
}

test "read's outputs can't replace its inputs or each other" with scenarios {
  outputs =
    each("-o tape", "-o table", "-o layout", "-r tape", "-r table", "-r layout", "-o x -r ./x")
  with_tool(() => {
    write_file("tape", samples.staff_file(:six))
    expect run_command("read tape -t table -l layout {outputs}")
      == refusal(2, "an output would overwrite another of the command's files")
  })
}

test "read saves its records and its report, and exits with 1 if it has doubts" with scenarios {
  with_tool(() => {
    write_file("tape", samples.staff_file(:six) + [0o41])
    expect run_command("read tape -t table -l layout -p six -o rows -r report")
      == CommandResult { exit_code: 1 }
    expect read_file("rows")
      == samples.staff_rows + "2\t96\t1\tA\{cut}" + "\t\{cut}".repeat(5) + "\n"
    expect read_file("report") == """
      packing: six (it was given)
      stretch 1 begins at record 2
        record 2, word 16, bit 0, byte 96: the final word is incomplete, with 6 of its 36 bits: 100001
      stretch 1 has 1 doubt in records 2 to 2, bytes 96 to 96
      3 records, 1 doubtful, in 1 stretch

      """
  })
}

test "the report is still printed when only the records are saved" with scenarios {
  with_tool(() => {
    write_file("tape", samples.staff_file(:six) + [0o41])
    printed = run_command("read tape -t table -l layout")
    expect printed.stderr.contains("the final word is incomplete")
    expect run_command("read tape -t table -l layout -o rows")
      == CommandResult { exit_code: 1, stderr: printed.stderr }
    expect read_file("rows") == printed.stdout
  })
}

test "whatever fails, an output is whole or absent" with scenarios {
  with_tool(() => check_all_or_nothing("repack listing -p nine -o tape"))
}

// Saves or streams the records of "tape", as its argument says. It cuts a small file into so many
// pieces that several cores write it at once.
fn recover() {
  format = samples.format_of("bits 6\n0 ABCDEFGHIJ", "text text 6")
  source = input.open("tape")
  work = Recovery(plan_of(source, format).under(:six), format, "heading\n", piece_bytes: 12)
  outputs = Outputs { rows: "rows", report: "report" }
  if Env.args()[0] == "save" {
    _ = outputs.write(work, source)
  } else {
    _ = outputs.stream(work, source, _ => {})
  }
}

fn command() -> u8 {
  recover() catch _ { return 3 }
  0
}

fn with_tape(size: Size, scene: fn()) {
  scenarios.run(command, autostart: false, () => {
    write_file("tape", List.filled_by(size, at => u8(at % 11)))
    scene()
  })
}

test "cores that write at once make the same files as one that writes in order" with scenarios {
  with_tape(800, () => {
    expect run_command("stream") == CommandResult {}
    expected = (read_file("rows"), read_file("report"))
    write_file("rows", "old")
    write_file("report", "old")
    expect run_command("save") == CommandResult {}
    expect (read_file("rows"), read_file("report")) == expected
  })
}

test "however the cores are interleaved, the pieces come out in order" with scenarios {
  with_tape(100, () => {
    expect run_command("stream") == CommandResult {}
    expected = (read_file("rows"), read_file("report"))
    simulate(only: [], () => expect run_command("save") == CommandResult {})
    expect (read_file("rows"), read_file("report")) == expected
  })
}

test "whichever core's write fails, the rows are whole or absent" with scenarios {
  with_tape(60, () => check_all_or_nothing("save", ignored_files: ["report"]))
}
