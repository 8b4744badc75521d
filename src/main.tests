// These test what main.stet does itself: its messages, its exit codes and when it reads a file a
// second time. The tests of each command and option are beside the module that carries it out.
import server/scenarios { CommandResult, read_file, run_command, write_file }
import ./detection { detected }
import ./plain
import ./plan { plan_of }
import ./ranking { rank }
import ./samples
import ./source { Source }
import ./tool { refusal, with_tool }

test "bad input and lost output have their own exit codes" with scenarios {
  with_tool(() => {
    expect run_command("words x -p six") == refusal(2, "\"x\": no such file or folder")
    write_file("bad", "9")
    expect run_command("repack bad -p six")
      == refusal(2, "listing, line 1: {repacking.Problem.not_a_word.message}")
    expect run_command("repack listing -p six -o x/y")
      == refusal(3, "the output couldn't be written: \"x/y\": no such file or folder")
  })
}

test "a mistake in a definition says which file it's in" with scenarios {
  with_tool(() => {
    write_file("empty", "")
    write_file("binary", [0xff])
    expect run_command("detect empty -t layout -l layout")
      == refusal(2, "table, line 2: expected 'bits' and 6, 7, 8 or 9")
    expect run_command("detect empty -t table -l empty")
      == refusal(2, "layout: the layout has no fields")
    expect run_command("detect empty -t binary -l layout")
      == refusal(2, "table: it isn't UTF-8 text")

    write_file("tape", "!!!!!!")
    write_file("table", "bits 6\n41 ABCDEFGH\n50 X\n")
    write_file("layout", "name text 6\n")
    expect run_command("detect tape -t table -l layout")
      == refusal(2, "table, line 3: code 50 is given twice")
  })
}

// Of a file of 7,680 bytes, these are the first 480 of each half.
const two_samples = Sampling { count: 2, bytes: 480 }

// Does what `read` does to a large file, and exits with 4 if it's undecided or else with 0.
fn read_with_two_samples() -> u8 {
  {
    outputs = Outputs { rows: "rows", report: "report" }
    (tape, format) = (input.open("tape"), samples.Sample.staff.format())
    _ = detect_and_recover(tape, format, plan_of(tape, format), outputs, two_samples, none)
  } catch e {
    return if e is Stop(given) { given.outcome.exit_code } else { 3 }
  }

  0
}

fn repeated(bytes: [u8], size: Size) -> List<u8> {
  List.filled_by(size, at => bytes[at % bytes.size])
}

// Puts records in the decoy's packing wherever the samples are taken.
fn with_decoys(take bytes: List<u8>, decoy: Packing) -> List<u8> {
  for start in [0, 3840] {
    bytes[start..][..480].copy_from(repeated(samples.staff_file(decoy), start + 480)[start..])
  }

  (tape, format) = (Input.held(copy bytes), samples.Sample.staff.format())
  forecast = scoring.forecast(tape, format, plan_of(tape, format), two_samples)
  expect forecast is some(sampled) and rank(sampled).leader == decoy
  bytes
}

test "read writes the whole file's packing, whichever its samples suggest" with scenarios {
  (packing, decoy) = (each(Packing.all), each(Packing.nine, Packing.six))
  format = samples.Sample.staff.format()
  bytes = with_decoys(repeated(samples.staff_file(packing), 7681), decoy)
  scores = summary.of_detection(detected(bytes, format))
  expected = plain.recover(Source(packing, bytes), format)
  scenarios.run(read_with_two_samples, autostart: false, () => {
    write_file("tape", bytes)
    expect run_command("") == CommandResult {}
    expect read_file("rows") == expected.rows
    expect read_file("report") == scores + expected.report
  })
}

test "read exits with 4 if only its samples have a clear packing" with scenarios {
  bytes = with_decoys(List.filled(7680, u8(0xff)), each(Packing.all))
  scores = summary.of_detection(detected(bytes, samples.Sample.staff.format()))
  scenarios.run(read_with_two_samples, autostart: false, files: [("rows", "old")], () => {
    write_file("tape", bytes)
    expect run_command("") == CommandResult { exit_code: 4, stderr: scores }
    expect read_file("rows") == "old"
    expect read_file("report") is none
  })
}
