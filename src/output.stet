// Writes a job's rows and report to wherever the user has asked.
import io
import ./draft { Draft }
import ./input { Input, Unreadable }
import ./job { Job }
import ./relay { write_stderr }
import ./stop { Stop, bad_input }

// With no path, the rows go to standard output, and the report to standard error.
pub data Outputs { rows: Path?, report: Path? = none }

// The shell may have sent a standard stream to any file, so it's checked like a named output.
fn Outputs.rows_target(self) -> Path { @rows else "/dev/stdout" }
fn Outputs.report_target(self) -> Path { @report else "/dev/stderr" }

fn is_printed(output: Path) -> Bool {
  output.display() is "/dev/stdout" | "/dev/stderr" | "/dev/fd/1" | "/dev/fd/2"
}

fn would_replace(output: Path, other: Path) -> Bool {
  {
    // A device or a pipe isn't replaced, and two names that don't exist yet may still be one file.
    stat = io.stat(output) else return io.is_within(output, other)
    stat.kind is :file and io.is_same_file(output, other)
  } catch e {
    fail bad_input("{e}")
  }
}

fn check_apart(output: Path, other: Path) {
  claim if succeeds { would_replace(output, other) returned false }

  if would_replace(output, other) {
    fail bad_input("an output would overwrite another of the command's files")
  }
}

// Saving either would throw the other away, but they can share a file if both are printed.
fn Outputs.check_each_other(self) {
  (rows, report) = (@rows_target(), @report_target())
  if not (is_printed(rows) and is_printed(report)) { check_apart(rows, report) }
}

// Fails if an output would replace an input, or the other output.
pub fn Outputs.check(self, inputs: [Path]) {
  claim if succeeds {
    every given in inputs {
      check_apart(@rows_target(), given) returned _
        and check_apart(@report_target(), given) returned _
    }
  }

  claim if succeeds and not (is_printed(@rows_target()) and is_printed(@report_target())) {
    check_apart(@rows_target(), @report_target()) returned _
  }

  for input in inputs {
    // There's no message, since it would go into the input.
    if would_replace("/dev/stderr", input) { fail Stop { outcome: :bad_input, message: none } }
  }

  @check_each_other()
  for input in inputs {
    check_apart(@rows_target(), input)
    check_apart(@report_target(), input)
  }
}

// Text to put in place of the report's first `old_size` bytes.
pub data Heading { old_size: Size, text: Text }

// The quick way, which needs plain files. For any other output it does nothing, and returns none.
// Nothing is saved if `approve` fails. It may return a new heading, if the report is a file.
pub fn Outputs.save<J: Job, E>(
  self,
  work: J,
  input: Input,
  approve: fn(J.Tally) -> Heading? fails E,
) -> J.Tally? {
  var tally: J.Tally? = none
  rows_path = try @rows
  report_path = @report else {
    draft.save(rows_path, rows => {
      baton = relay.run(work, input, rows, none)
      if approve(baton.tally) is not none { panic("the report has been printed") }
      tally = baton.tally
      baton.rows_size
    })

    return tally
  }

  draft.save(report_path, report => {
    var report_size: Size? = none
    draft.save(rows_path, rows => {
      baton = relay.run(work, input, rows, report)
      report_size = match approve(baton.tally) {
        some(heading) => report.replace_start(heading.old_size, heading.text, baton.report_size)
        none => baton.report_size
      }

      tally = baton.tally
      baton.rows_size
    })

    @check_each_other()
    report_size
  })

  tally
}

// The way that suits any output, such as a pipe, a device or a link.
pub fn Outputs.stream<J: Job>(
  self,
  work: J,
  input: Input,
  approve: fn(J.Tally) fails Stop,
) -> J.Tally {
  var tally = work.new_tally()
  with_report(@report, add_report => {
    io.save_or_print(@rows, add_rows => {
      tally = job.run(work, input, page => {
        add_report(page.report[..page.heading_size])
        add_rows(page.rows)
        add_report(page.report[page.heading_size..])
      })

      approve(tally)
    })

    // A link to a new file can only be recognized now that the records are saved.
    @check_each_other()
  })

  tally
}

fn with_report<E>(path: Path?, fill: fn(fn([u8]) fails io.Error) fails E | io.Error) {
  if path is none { fill(write_stderr) } else { io.save_or_print(path, fill) }
}

pub fn Outputs.write<J: Job>(self, work: J, input: Input) -> J.Tally {
  @save(work, input, _ => none) else @stream(work, input, _ => {})
}
