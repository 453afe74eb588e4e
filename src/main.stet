// The command: reads a table of scores or each method's evaluation file, and prints or saves the
// picture.
import cli
import csv
import io
import system { Disk }
import ./comparison { Alpha, Settings, Top }
import ./evaluation
import ./failure { Failure }
import ./joining
import ./naming
import ./permutation { Shuffles }
import ./picture
import ./reports
import ./scores { Missing }
import ./table_reader

// Draws search methods by average rank as SVG, with bars joining those not shown to differ. FILE is
// CSV or TSV, with a header, a row for each query, its id first, and a column for each method.
// Higher scores are better. With no FILE, standard input is read. With --measure, give two or more
// FILEs, each with what trec_eval -q printed for one method.
data Options {
  files: List<cli.FileOrDash>,
  out: cli.FileOrDash?,          // save the picture here instead of printing it
  measure: Text?,                // read this measure from each method's evaluation file
  missing: Missing = :drop,      // drop a query that lacks a score, or count the score as 0
  top: Top?,                     // draw only this many of the leading methods (at least 2)
  title: Text?,                  // the picture's heading, in place of "Methods by average rank"
  alpha: Alpha = 0.05,           // the accepted chance of even one false difference
  shuffles: Shuffles = 100_000,  // how many permutations each test draws
  seed: Int = 1,                 // chooses the permutations
}

Options is cli.Cli {
  files as "FILE",
  out as "-o --out",
  measure as "--measure NAME",
  missing as "--missing",
  top as "--top N"
}

// No file is written but the picture.
claim never uses files except [files.read, io.save_or_print]

// It only replaces a file that's empty, or begins as a picture does.
claim before io.save_or_print(output, _) {
  if output is some(path) {
    (last names_ordinary_file(path) returned false) or every contents: List<u8> {
      if io.holds(path.display(), contents) {
        contents.is_empty() or contents.starts_with("<svg") or contents.starts_with("<?xml")
      }
    }
  }
}

fn read_scores(options: Options) -> scores.Table {
  output = options.out?.path()
  if options.measure is some(measure) {
    return read_evaluations(options.files, measure, options.missing, output)
  }

  if options.files.size > 1 {
    message = "a table is one file: to read each method's evaluation file, add --measure NAME"
    fail Failure.bad_command(message)
  }

  parse_table(read_input(options.files.first()?.path(), output), options.missing)
}

fn read_evaluations(
  files: [cli.FileOrDash],
  measure: Str,
  missing: Missing,
  output: Path?,
) -> scores.Table {
  if files.size < 2 or files.any(file => file.path() is none) {
    message = "--measure takes two or more files, one for each method, and - can't be among them"
    fail Failure.bad_command(message)
  }

  methods = naming.method_names(files.map(file => "{file.text()}")) catch problem {
    fail Failure.bad_command(problem.message())
  }

  columns =
    files.map(file => parse_evaluation(file.text(), read_input(file.path(), output), measure))
  scores.tabulate(joining.join_columns(methods, columns), missing) catch problem {
    fail Failure.bad_input(problem.message())
  }
}

fn read_input(input: Path?, output: Path?) -> List<u8> {
  read_unless_output(input, output) catch io.Error(e) { fail Failure.bad_command("{e}") }
}

fn read_unless_output(input: Path?, output: Path?) -> List<u8> {
  if input is some(path) {
    refuse_as_output(io.stat(path), output)
  } else if io.open_stdin() is some(redirected) {
    refuse_as_output(redirected.stat(), output)
    return redirected.read_all()
  }

  io.reader_or_stdin(input).read_all()
}

fn refuse_as_output(input: io.Stat?, output: Path?) {
  path = output else return

  // If the output can't be looked at, saving it will fail and say why.
  existing = io.stat(path) catch _ { none }
  if input is some(source) and existing is some(target) and source.is_same_file(target) {
    fail Failure.bad_command("--out is the input file")
  }
}

fn refuse_unless_replaceable(output: Path?) {
  path = output else return
  is_file = names_ordinary_file(path) catch e { fail couldnt_write(e) }
  if not is_file { return }

  refusal = "--out won't replace \"{path}\", which isn't an SVG picture"
  is_replaceable = is_empty_or_picture(path) catch e {
    fail Failure.bad_command("{refusal} that can be read: {e.reason}")
  }

  if not is_replaceable { fail Failure.bad_command(refusal) }
}

// A link such as /dev/stdout may lead to a file, but a save doesn't follow it to replace that.
fn names_ordinary_file(path: Path) -> Bool {
  stat = if Disk.save_target(path) is :same { io.stat_no_follow(path) } else { io.stat(path) }
  stat?.kind == :file
}

fn is_empty_or_picture(file: Path) -> Bool {
  var start: [u8; 5] = [0; 5]
  size = io.open(file).read_at(0, edit start)
  size == 0 or start[..size].starts_with("<svg") or start[..size].starts_with("<?xml")
}

fn couldnt_write(e: io.Error) -> Failure { Failure.output_lost("couldn't write the picture: {e}") }

fn parse_table(input: [u8], missing: Missing) -> scores.Table {
  text = input.utf8() else fail Failure.bad_input("the table isn't UTF-8")
  scores.tabulate(table_reader.parse(text), missing) catch e {
    message = match e {
      scores.Refusal(refusal) => refusal.message()
      table_reader.Problem(problem) => problem.message()
      csv.ParseError(problem) => problem.text()
    }

    fail Failure.bad_input(message)
  }
}

fn parse_evaluation(path: Str, input: [u8], measure: Str) -> joining.Column {
  text = input.utf8() else fail Failure.bad_input("{path} isn't UTF-8")
  evaluation.parse(text, measure) catch problem {
    fail Failure.bad_input("{path}: {problem.message()}")
  }
}

fn default_title(measure: Str?) -> Text {
  name = measure else return "Methods by average rank"
  "Methods by average rank on {name}"
}

fn run(options: Options) {
  // The methods are compared with the settings that were asked for.
  claim before comparison.compare(_, used) {
    used.alpha == options.alpha
      and used.shuffles == options.shuffles
      and used.seed == options.seed
      and used.top == options.top
  }

  // Missing scores are treated as was asked, whatever they're read from.
  claim before scores.tabulate(_, used) { used == options.missing }

  // The picture goes where it was asked to.
  claim before io.save_or_print(destination, _) { destination == options.out?.path() }

  table = read_scores(options)
  output = options.out?.path()
  refuse_unless_replaceable(output)
  reports.log_left_out(table)
  reports.log_filled(table)

  settings = Settings {
    alpha: options.alpha,
    shuffles: options.shuffles,
    seed: options.seed,
    top: options.top,
  }

  compared = comparison.compare(table, settings) catch shortage {
    fail Failure.bad_command(reports.advice(shortage))
  }

  svg = picture.svg(compared, options.title else default_title(options.measure))

  // Comparing can take minutes, and the file may have changed meanwhile.
  refuse_unless_replaceable(output)
  io.save_or_print(output, add => add(svg)) catch e { fail couldnt_write(e) }
  reports.log_outsiders(compared)
}

fn main() -> u8 {
  options = cli.read<Options>("tiebars") catch e { return cli.report(e) }
  run(options) catch failure {
    return io.report(failure.exit_code(), "tiebars: {system.unquoted_line(failure.message())}")
  }

  0
}
