// The command: reads a table of scores or each method's evaluation file, and prints or saves the
// picture.
part out_guard

import cli
import io
import system { Disk }
import ./comparison { Alpha, Settings, Top }
import ./failure { Failure }
import ./inputs
import ./joining
import ./permutation { Shuffles }
import ./picture
import ./reports
import ./scores { Missing, Sheet }

// Draws search methods by average rank as SVG, with bars joining those not shown to differ. FILE is
// CSV or TSV, with a header, a row for each query, its id first, and a column for each method.
// Higher scores are better. With no FILE, standard input is read. With --measure, give two or more
// FILEs, each with what trec_eval -q printed for one method.
data Options {
  files: List<cli.FileOrDash>,
  out: cli.FileOrDash?,          // save the picture here instead of printing it
  measure: Text?,                // read this measure from each method's evaluation file
  missing: Missing = :drop,      // drop a query that lacks a score, or count the score as 0
  top: Top?,                     // draw only this many of the leading methods (at least 2)
  title: Text?,                  // the picture's heading, in place of "Methods by average rank"
  alpha: Alpha = 0.05,           // the accepted chance of even one false difference
  shuffles: Shuffles = 100_000,  // how many permutations each test draws
  seed: Int = 1,                 // chooses the permutations
}

Options is cli.Cli {
  files as "FILE",
  out as "-o --out",
  measure as "--measure NAME",
  missing as "--missing",
  top as "--top N"
}

// No file is written but the picture.
claim never uses files except [files.read, io.save_or_print]

// It only replaces a file that's empty, or begins as a picture does.
claim before io.save_or_print(output, _) {
  if output is some(path) {
    (last names_ordinary_file(path) returned false) or every contents: List<u8> {
      if io.holds(path.display(), contents) {
        contents.is_empty() or contents.starts_with("<svg") or contents.starts_with("<?xml")
      }
    }
  }
}

// Each file is parsed before the next is looked at, so the first fault is the one that's told.
fn read_sheet(options: Options) -> Sheet {
  output = options.out?.path()
  measure = options.measure
    else return inputs.parse_table(read_unless_output(inputs.table_path(options.files), output))

  methods = inputs.method_names(options.files)
  columns = options.files.map(file => {
    inputs.parse_evaluation(file.text(), read_unless_output(file.path(), output), measure)
  })

  joining.join_columns(methods, columns)
}

// Reads standard input if there's no path.
fn read_unless_output(input: Path?, output: Path?) -> List<u8> {
  {
    if input is some(path) {
      refuse_as_output(io.stat(path), output)
    } else if io.open_stdin() is some(redirected) {
      refuse_as_output(redirected.stat(), output)
      return redirected.read_all()
    }

    io.reader_or_stdin(input).read_all()
  } catch io.Error(e) {
    fail Failure.bad_command("{e}")
  }
}

fn couldnt_write(e: io.Error) -> Failure { Failure.output_lost("couldn't write the picture: {e}") }

fn default_title(measure: Str?) -> Text {
  name = measure else return "Methods by average rank"
  "Methods by average rank on {name}"
}

fn run(options: Options) {
  // The methods are compared with the settings that were asked for.
  claim before comparison.compare(_, used) {
    used.alpha == options.alpha
      and used.shuffles == options.shuffles
      and used.seed == options.seed
      and used.top == options.top
  }

  // Missing scores are treated as was asked, whatever they're read from.
  claim before scores.tabulate(_, used) { used == options.missing }

  // The picture goes where it was asked to.
  claim before io.save_or_print(destination, _) { destination == options.out?.path() }

  table = scores.tabulate(read_sheet(options), options.missing) catch scores.Refusal(refusal) {
    fail Failure.bad_input(refusal.message())
  }

  output = options.out?.path()
  refuse_unless_replaceable(output)
  reports.log_left_out(table)
  reports.log_filled(table)

  settings = Settings {
    alpha: options.alpha,
    shuffles: options.shuffles,
    seed: options.seed,
    top: options.top,
  }

  compared = comparison.compare(table, settings) catch shortage {
    fail Failure.bad_command(reports.advice(shortage))
  }

  svg = picture.svg(compared, options.title else default_title(options.measure))

  // Comparing can take minutes, and the file may have changed meanwhile.
  refuse_unless_replaceable(output)
  io.save_or_print(output, add => add(svg)) catch e { fail couldnt_write(e) }
  reports.log_outsiders(compared)
}

fn main() -> u8 {
  options = cli.read<Options>("tiebars") catch e { return cli.report(e) }
  run(options) catch failure {
    return io.report(failure.exit_code(), "tiebars: {system.unquoted_line(failure.message())}")
  }

  0
}
