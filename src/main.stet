// The command line. Only this module reads or writes anything.
import cli
import io
import system
import ./block { Format }
import ./charset
import ./definition { Mistake }
import ./detection
import ./layout
import ./listing
import ./packing { Packing }
import ./source { Source }

// Recovers text and numbers from 36-bit words that were copied into bytes.
type Command =
  | detect(file: cli.File, Definitions)    // score each packing of a file
  | words(file: cli.File, Conversion)      // list a file's words in octal
  | repack(listing: cli.File, Conversion)  // pack such a listing into bytes again

data Definitions {
  table_file: cli.File,   // the character table
  layout_file: cli.File,  // the record layout
}

data Conversion {
  packing: Packing,  // how the words are packed
  out: cli.File?,    // write here in place of standard output
}

Command is cli.Cli

Definitions is cli.Cli {
  table_file as "-t --table FILE", layout_file as "-l --layout FILE"
}

Conversion is cli.Cli { packing as "-p --packing", out as "-o --out FILE" }

table Outcome | exit_code: u8 {
  clean       | 0
  doubtful    | 1
  bad_input   | 2
  lost_output | 3
  undecided   | 4
}

// A run that ends early, with a message for the user.
type Stop { outcome: Outcome, message: Text }

fn read_input(path: Path) -> List<u8> {
  io.reader(path).read_all() catch e { fail bad_input("{e}") }
}

fn read_definition(path: Path, role: Str) -> Text {
  read_input(path).into_text() else fail bad_input("{role}: it isn't UTF-8 text")
}

fn mistake_in(role: Str, mistake: Mistake) -> Stop {
  line = mistake.line else return bad_input("{role}: {mistake.message}")
  bad_input("{role}, line {line}: {mistake.message}")
}

fn read_format(table_file: Path, layout_file: Path) -> Format {
  table_text = read_definition(table_file, "table")
  layout_text = read_definition(layout_file, "layout")
  characters = charset.parse(table_text) catch e { fail mistake_in("table", e) }
  fields = layout.parse(layout_text, characters.bits) catch e { fail mistake_in("layout", e) }
  Format { charset: characters, layout: fields }
}

fn would_replace(output: Path, other: Path) -> Bool {
  // A device or a pipe isn't replaced, and two names that don't exist yet may still be one file.
  stat = io.stat(output) else return io.is_within(output, other)
  stat.kind is :file and io.is_same_file(output, other)
}

fn check_apart(output: Path?, other: Path?) {
  (some(first), some(second)) = (output, other) else return
  clashes = would_replace(first, second) catch e { fail bad_input("{e}") }
  if clashes {
    fail bad_input("an output would overwrite another of the command's files")
  }
}

fn bad_input(message: Str) -> Stop { Stop { outcome: :bad_input, message } }

fn lost_output(error: io.Error) -> Stop {
  Stop { outcome: :lost_output, message: "the output couldn't be written: {error}" }
}

fn detect(file: Path, options: Definitions) -> Outcome {
  format = read_format(options.table_file.path(), options.layout_file.path())
  found = detection.detect(read_input(file), format)
  io.with_stdout(add => add(found.summary())) catch e { fail lost_output(e) }
  if found.winner is none { :undecided } else { :clean }
}

fn list_words(file: Path, packing: Packing, out: Path?) -> Outcome {
  check_apart(out, file)
  bytes = read_input(file)
  var doubts = 0
  io.save_or_print(out, add => { doubts = listing.write(Source(packing, bytes), add) }) catch e {
    fail lost_output(e)
  }

  if doubts == 0 { return :clean }
  io.print_error(
    "recover36: the listing marks {doubts.with_noun("doubtful word", "doubtful words")}"
  )
  :doubtful
}

fn repack(file: Path, packing: Packing, out: Path?) -> Outcome {
  check_apart(out, file)
  text = read_input(file)
  bytes = listing.repack(text, packing) catch e {
    fail bad_input("listing, line {e.line}: {e.problem.message}")
  }

  io.save_or_print(out, add => add(bytes)) catch e { fail lost_output(e) }
  :clean
}

fn run(command: Command) -> Outcome {
  match command {
    :detect(file, options) => detect(file.path(), options)
    :words(file, options) => list_words(file.path(), options.packing, options.out?.path())
    :repack(file, options) => repack(file.path(), options.packing, options.out?.path())
  }
}

fn main() -> u8 {
  command = cli.read<Command>("recover36") catch e { return cli.report(e) }
  outcome = run(command) catch stop {
    return io.report(stop.outcome.exit_code, "recover36: {system.unquoted_line(stop.message)}")
  }

  outcome.exit_code
}
