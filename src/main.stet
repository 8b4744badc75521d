// The command line.
import cli
import io
import system
import ./format { Format }
import ./charset
import ./definition { Mistake }
import ./detection
import ./input { Input, Unreadable }
import ./job
import ./layout
import ./listing { Listing }
import ./packing { Packing }
import ./recovery { Recovery }
import ./repacking { Progress, Repacking }

// Recovers text and numbers from 36-bit words that were copied into bytes.
type Command =
  | read(file: cli.File, Reading)          // write a file's records, and report what's doubtful
  | detect(file: cli.File, Definitions)    // score each packing of a file
  | words(file: cli.File, Conversion)      // list a file's words in octal
  | repack(listing: cli.File, Conversion)  // pack such a listing into bytes again

data Reading {
  table_file: cli.File,   // the character table
  layout_file: cli.File,  // the record layout
  packing: Packing?,      // use this packing, in place of detecting it
  out: cli.File?,         // write the records here, in place of standard output
  report: cli.File?,      // write the report here, in place of standard error
}

data Definitions {
  table_file: cli.File,   // the character table
  layout_file: cli.File,  // the record layout
}

data Conversion {
  packing: Packing,  // how the words are packed
  out: cli.File?,    // write here, in place of standard output
}

Command is cli.Cli

Reading is cli.Cli {
  table_file as "-t --table FILE",
  layout_file as "-l --layout FILE",
  packing as "-p --packing",
  out as "-o --out FILE",
  report as "-r --report FILE"
}

Definitions is cli.Cli {
  table_file as "-t --table FILE", layout_file as "-l --layout FILE"
}

Conversion is cli.Cli { packing as "-p --packing", out as "-o --out FILE" }

table Outcome | exit_code: u8 {
  clean       | 0
  doubtful    | 1
  bad_input   | 2
  lost_output | 3
  undecided   | 4
}

// A run that ends early, with a message for the user.
type Stop { outcome: Outcome, message: Text }

fn read_input(path: Path) -> List<u8> {
  io.reader(path).read_all() catch e { fail bad_input("{e}") }
}

fn read_definition(path: Path, role: Str) -> Text {
  read_input(path).into_text() else fail bad_input("{role}: it isn't UTF-8 text")
}

fn mistake_in(role: Str, mistake: Mistake) -> Stop {
  line = mistake.line else return bad_input("{role}: {mistake.message}")
  bad_input("{role}, line {line}: {mistake.message}")
}

fn read_format(table_file: Path, layout_file: Path) -> Format {
  table_text = read_definition(table_file, "table")
  layout_text = read_definition(layout_file, "layout")
  characters = charset.parse(table_text) catch e { fail mistake_in("table", e) }
  fields = layout.parse(layout_text, characters.bits) catch e { fail mistake_in("layout", e) }
  Format { charset: characters, layout: fields }
}

fn would_replace(output: Path, other: Path) -> Bool {
  // A device or a pipe isn't replaced, and two names that don't exist yet may still be one file.
  stat = io.stat(output) else return io.is_within(output, other)
  stat.kind is :file and io.is_same_file(output, other)
}

fn check_apart(output: Path?, other: Path?) {
  (some(first), some(second)) = (output, other) else return
  clashes = would_replace(first, second) catch e { fail bad_input("{e}") }
  if clashes {
    fail bad_input("an output would overwrite another of the command's files")
  }
}

fn bad_input(message: Str) -> Stop { Stop { outcome: :bad_input, message } }

fn lost_output(error: io.Error) -> Stop {
  Stop { outcome: :lost_output, message: "the output couldn't be written: {error}" }
}

fn write_stderr(bytes: [u8]) {
  if Stderr.write(bytes) is :failed(reason) { fail io.Error { path: "standard error", reason } }
}

fn with_report<E>(path: Path?, fill: fn(fn([u8]) fails io.Error) fails E | io.Error) {
  if path is none { fill(write_stderr) } else { io.save_or_print(path, fill) }
}

fn read_records(file: Path, options: Reading) -> Outcome {
  (table_file, layout_file) = (options.table_file.path(), options.layout_file.path())
  (out, report) = (options.out?.path(), options.report?.path())
  check_apart(out, report)
  for input in [file, table_file, layout_file] {
    check_apart(out, input)
    check_apart(report, input)
  }

  format = read_format(table_file, layout_file)
  source = input.open(file)
  (packing, heading) = choose_packing(options.packing, source, format)
  recovery = Recovery(packing, format, heading, source.size())

  var doubtful = 0
  with_report(report, add_report => {
    io.save_or_print(out, add_rows => {
      doubtful = job.run(recovery, source, page => {
        add_rows(page.rows)
        add_report(page.report)
      }).doubtful_records
    })

    // A link to a new file can only be recognized now that the records are saved.
    check_apart(out, report)
  }) catch io.Error(e) {
    fail lost_output(e)
  }

  if doubtful == 0 { :clean } else { :doubtful }
}

// Also returns the start of the report, which says how the packing was chosen.
fn choose_packing(given: Packing?, source: Input, format: Format) -> (Packing, Text) {
  if given is some(packing) {
    return (packing, "packing: {packing.label} (it was given)\n")
  }

  found = detection.detect(source, format)
  if found.winner is some(packing) { return (packing, found.summary()) }

  io.print_error(found.summary().trim_end())
  fail Stop { outcome: :undecided, message: "check the table and the layout, or give --packing" }
}

fn detect(file: Path, options: Definitions) -> Outcome {
  format = read_format(options.table_file.path(), options.layout_file.path())
  found = detection.detect(input.open(file), format)
  io.with_stdout(add => add(found.summary())) catch e { fail lost_output(e) }
  if found.winner is none { :undecided } else { :clean }
}

fn list_words(file: Path, packing: Packing, out: Path?) -> Outcome {
  check_apart(out, file)
  source = input.open(file)
  var doubts = 0
  io.save_or_print(out, add => {
    doubts = job.run(Listing(packing, source.size()), source, page => add(page.rows))
  }) catch io.Error(e) {
    fail lost_output(e)
  }

  if doubts == 0 { return :clean }
  io.print_error(
    "recover36: the listing marks {doubts.with_noun("doubtful word", "doubtful words")}"
  )
  :doubtful
}

fn repack(file: Path, packing: Packing, out: Path?) -> Outcome {
  check_apart(out, file)
  source = input.open(file)
  work = Repacking(packing, source.size())

  // Nothing is written if the listing has a mistake.
  check_listing(job.run(work, source, _ => {}))
  io.save_or_print(out, add => {
    check_listing(job.run(work, source, page => add(page.rows)))
  }) catch io.Error(e) {
    fail lost_output(e)
  }

  :clean
}

fn check_listing(progress: Progress) {
  error = progress.error else return
  fail bad_input("listing, line {error.line}: {error.problem.message}")
}

fn run(command: Command) -> Outcome {
  match command {
    :read(file, options) => read_records(file.path(), options)
    :detect(file, options) => detect(file.path(), options)
    :words(file, options) => list_words(file.path(), options.packing, options.out?.path())
    :repack(file, options) => repack(file.path(), options.packing, options.out?.path())
  }
}

fn main() -> u8 {
  command = cli.read<Command>("recover36") catch e { return cli.report(e) }
  outcome = run(command) catch e {
    stop = match e {
      Stop(stop) => stop
      Unreadable { error } => bad_input("{error}")
    }

    return io.report(stop.outcome.exit_code, "recover36: {system.unquoted_line(stop.message)}")
  }

  outcome.exit_code
}
