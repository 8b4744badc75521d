// The command line.
import cli
import io
import system
import ./brief
import ./charset
import ./definition { Mistake }
import ./detection
import ./format { Format }
import ./input { Input, Unreadable }
import ./job
import ./layout
import ./listing { Listing }
import ./one_pass
import ./output { Outputs }
import ./packing { Packing }
import ./plan { Plan }
import ./recovery { Recovery }
import ./repacking { Progress, Repacking }
import ./report { Report }
import ./restarts { Restarts }
import ./scoring { Sampling }
import ./stop { Outcome, Stop, bad_input, lost_output }
import ./summary

// Recovers text and numbers from 36-bit words that were copied into bytes.
type Command =
  | read(file: cli.File, Reading)          // write a file's records, and report what's doubtful
  | detect(file: cli.File, Definitions)    // score each packing of a file
  | words(file: cli.File, Conversion)      // list a file's words in octal
  | repack(listing: cli.File, Conversion)  // pack such a listing into bytes again

data Reading {
  table_file: cli.File,   // the character table
  layout_file: cli.File,  // the record layout
  packing: Packing?,      // use this packing, in place of detecting it
  restart: Text?,         // start reading again at these bytes, as in 80,5231
  resync: Bool,           // search for where the records begin again after a slip
  brief: Text?,           // shorten each stretch's report after its first N doubts
  out: cli.File?,         // write the records here, in place of standard output
  report: cli.File?,      // write the report here, in place of standard error
}

data Definitions {
  table_file: cli.File,   // the character table
  layout_file: cli.File,  // the record layout
  restart: Text?,         // start reading again at these bytes, as in 80,5231
  resync: Bool,           // search for where the records begin again after a slip
}

data Conversion {
  packing: Packing,  // how the words are packed
  out: cli.File?,    // write here, in place of standard output
}

Command is cli.Cli

Reading is cli.Cli {
  table_file as "-t --table FILE",
  layout_file as "-l --layout FILE",
  packing as "-p --packing",
  restart as "--restart BYTES",
  brief as "--brief N",
  out as "-o --out FILE",
  report as "-r --report FILE"
}

Definitions is cli.Cli {
  table_file as "-t --table FILE", layout_file as "-l --layout FILE", restart as "--restart BYTES"
}

Conversion is cli.Cli { packing as "-p --packing", out as "-o --out FILE" }

// Files are only written as a command's outputs, once those have been found not to be its inputs.
claim never uses files except [files.read, Outputs.save, Outputs.stream]
claim before Outputs.save(outputs, _, _, _) { is_checked(outputs) }
claim before Outputs.stream(outputs, _, _, _) { is_checked(outputs) }

// Printing can write to a file too, so even a command that saves nothing checks each of its inputs.
claim before input.open(path) { is_protected(path) }
claim before read_input(path) { is_protected(path) }

spec fn is_protected(path: Path) -> Bool {
  any Outputs.check(_, inputs) returned _ {
    any each in inputs { identical(each, path) }
  }
}

spec fn is_checked(outputs: Outputs) -> Bool {
  any Outputs.check(checked, inputs) returned _ {
    identical(checked, outputs)
      and (every input.open(path) returned _ {
        any each in inputs { identical(each, path) }
      })
      and every read_input(path) returned _ {
        any each in inputs { identical(each, path) }
      }
  }
}

fn read_input(path: Path) -> List<u8> {
  io.reader(path).read_all() catch e { fail bad_input("{e}") }
}

fn read_definition(path: Path, role: Str) -> Text {
  read_input(path).into_text() else fail bad_input("{role}: it isn't UTF-8 text")
}

fn mistake_in(role: Str, mistake: Mistake) -> Stop {
  line = mistake.line else return bad_input("{role}: {mistake.message}")
  bad_input("{role}, line {line}: {mistake.message}")
}

fn read_format(table_file: Path, layout_file: Path) -> Format {
  table_text = read_definition(table_file, "table")
  layout_text = read_definition(layout_file, "layout")
  characters = charset.parse(table_text) catch e { fail mistake_in("table", e) }
  fields = layout.parse(layout_text, characters.bits) catch e { fail mistake_in("layout", e) }
  Format { charset: characters, layout: fields }
}

fn read_restarts(list: Text?, should_search: Bool, source: Input) -> Restarts {
  given = if list is some(text) { restarts.parse(text, source.size()) } else { [] }
  Restarts { given, should_search }
}

fn read_records(file: Path, options: Reading) -> Outcome {
  (table_file, layout_file) = (options.table_file.path(), options.layout_file.path())
  outputs = Outputs { rows: options.out?.path(), report: options.report?.path() }
  outputs.check([file, table_file, layout_file])

  limit = options.brief.map(digits => brief.parse(digits))
  format = read_format(table_file, layout_file)
  source = input.open(file)
  wanted = read_restarts(options.restart, options.resync, source)
  report = match options.packing {
    some(packing) => {
      heading = summary.of_given(packing)
      work = Recovery(wanted.plan_under(source, format, packing), format, heading, limit: limit)
      outputs.write(work, source)
    }
    none =>
      detect_and_recover(source, format, wanted.plan(source, format), outputs, Sampling {}, limit)
  }

  if report.doubtful_records == 0 { :clean } else { :doubtful }
}

fn detect_and_recover(
  source: Input,
  format: Format,
  plan: Plan,
  outputs: Outputs,
  sampling: Sampling,
  limit: brief.Limit?,
) -> Report {
  // A second pass goes by the whole file's scores, and never by the forecast's.
  claim before Outputs.write<Recovery>(_, work, _) {
    (any detection.score_and_choose(_, _, _, _) returned whole {
      whole.decision == :chosen(work.packing)
    })
      or any one_pass.attempt(_, _, _, _, _, _) returned outcome {
        outcome is :misled(whole) and whole.decision == :chosen(work.packing)
      }
  }

  attempt = match scoring.forecast(source, format, plan, sampling) {
    some(forecast) => one_pass.attempt(source, format, plan, outputs, forecast, limit)
    none => :not_tried
  }

  found = match attempt {
    :saved(report) => return report
    :misled(whole) => whole
    :not_tried => detection.score_and_choose(source, format, plan)
  }

  if found.decision is :chosen(packing) {
    work = Recovery(plan.under(packing), format, summary.of_detection(found), limit: limit)
    return outputs.write(work, source)
  }

  io.print_error(summary.of_detection(found).trim_end())
  fail Stop { outcome: :undecided, message: "check the table and the layout, or give --packing" }
}

fn detect(file: Path, options: Definitions) -> Outcome {
  (table_file, layout_file) = (options.table_file.path(), options.layout_file.path())
  Outputs { rows: none }.check([file, table_file, layout_file])

  format = read_format(table_file, layout_file)
  source = input.open(file)
  plan = read_restarts(options.restart, options.resync, source).plan(source, format)
  found = detection.score_and_choose(source, format, plan)
  io.with_stdout(add => add(summary.of_detection(found))) catch e { fail lost_output(e) }
  if found.decision is :undecided(_) { :undecided } else { :clean }
}

fn list_words(file: Path, packing: Packing, out: Path?) -> Outcome {
  outputs = Outputs { rows: out }
  outputs.check([file])
  source = input.open(file)
  doubts = outputs.write(Listing(packing, source.size()), source)
  if doubts == 0 { return :clean }
  io.print_error(
    "recover36: the listing marks {doubts.with_noun("doubtful word", "doubtful words")}"
  )
  :doubtful
}

fn repack(file: Path, packing: Packing, out: Path?) -> Outcome {
  outputs = Outputs { rows: out }
  outputs.check([file])
  source = input.open(file)
  work = Repacking(packing, source.size())
  saved = outputs.save(work, source, progress => {
    check_listing(progress)
    none
  })

  if saved is none {
    // A pipe can't take its bytes back, so the whole listing is checked before any are written.
    check_listing(job.run(work, source, _ => {}))
    _ = outputs.stream(work, source, check_listing)
  }

  :clean
}

fn check_listing(progress: Progress) {
  if progress.refusal() is some(reason) { fail bad_input(reason.message()) }
}

fn run(command: Command) -> Outcome {
  match command {
    :read(file, options) => read_records(file.path(), options)
    :detect(file, options) => detect(file.path(), options)
    :words(file, options) => list_words(file.path(), options.packing, options.out?.path())
    :repack(file, options) => repack(file.path(), options.packing, options.out?.path())
  }
}

pub fn main() -> u8 {
  command = cli.read<Command>("recover36") catch e { return cli.report(e) }
  outcome = run(command) catch e {
    ending = match e {
      Stop(given) => given
      io.Error(error) => lost_output(error)
      Unreadable { error } => bad_input("{error}")
    }

    message = ending.message else return ending.outcome.exit_code
    return io.report(ending.outcome.exit_code, "recover36: {system.unquoted_line(message)}")
  }

  outcome.exit_code
}
