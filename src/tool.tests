// Helpers for tests that run the real main on a simulated machine.
import server/scenarios { CommandResult, read_file, run_command }
import ./main
import ./samples

pub const two_words = "123456701234\n777777000001\n"

// The machine starts with the files "listing", "table" and "layout".
pub fn with_tool(scene: fn()) {
  scenarios.run(
    main.main,
    autostart: false,
    files: [
      ("listing", two_words),
      ("table", samples.sixbit_table),
      ("layout", samples.staff_layout),
    ],
    scene,
  )
}

pub fn refusal(exit_code: u8, message: Str) -> CommandResult {
  CommandResult { exit_code, stderr: "recover36: {message}\n" }
}

// Both commands have to print the same scores for "tape", and end them with this reason. Nothing
// may be saved. Returns what `detect` printed.
pub fn check_undecided(reason: Str, options: Str = "") -> Text {
  detected = run_command("detect tape -t table -l layout {options}")
  scores = detected.stdout
  expect detected == CommandResult { exit_code: 4, stdout: scores }
  expect scores.ends_with("\npacking: undecided ({reason})\n")
  for outputs in ["", "-o rows", "-o rows -r report"] {
    expect run_command("read tape -t table -l layout {options} {outputs}") == CommandResult {
      exit_code: 4,
      stderr: "{scores}recover36: check the table and the layout, or give --packing\n",
    }
  }

  expect read_file("rows") is none and read_file("report") is none
  scores
}
