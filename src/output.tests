// These tests cut a small file into so many pieces that several cores write it at once.
import server/scenarios { CommandResult, check_all_or_nothing, read_file, run_command, write_file }
import ./input
import ./parts { Parts }
import ./recovery { Recovery }
import ./samples

// Saves or streams the records of "tape", as its argument says.
fn recover() {
  format = samples.format_of("bits 6\n0 ABCDEFGHIJ", "text text 6")
  source = input.open("tape")
  work = Recovery(Parts.whole(:six, source.size()), format, "heading\n", piece_bytes: 12)
  outputs = Outputs { rows: "rows", report: "report" }
  if Env.args()[0] == "save" {
    _ = outputs.write(work, source)
  } else {
    _ = outputs.stream(work, source, _ => {})
  }
}

fn command() -> u8 {
  recover() catch _ { return 3 }
  0
}

fn with_tape(size: Size, scene: fn()) {
  scenarios.run(command, autostart: false, () => {
    write_file("tape", List.filled_by(size, at => u8(at % 11)))
    scene()
  })
}

test "cores that write at once make the same files as one that writes in order" with scenarios {
  with_tape(800, () => {
    expect run_command("stream") == CommandResult {}
    expected = (read_file("rows"), read_file("report"))
    write_file("rows", "old")
    write_file("report", "old")
    expect run_command("save") == CommandResult {}
    expect (read_file("rows"), read_file("report")) == expected
  })
}

test "however the cores are interleaved, the pieces come out in order" with scenarios {
  with_tape(100, () => {
    expect run_command("stream") == CommandResult {}
    expected = (read_file("rows"), read_file("report"))
    simulate(only: [], () => expect run_command("save") == CommandResult {})
    expect (read_file("rows"), read_file("report")) == expected
  })
}

test "whichever core's write fails, the rows are whole or absent" with scenarios {
  with_tape(60, () => check_all_or_nothing("save", ignored_files: ["report"]))
}
