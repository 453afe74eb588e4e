// Makes sense of the command's input files, and words what's wrong with them. They're one table, or
// an evaluation file for each method.
import cli { FileOrDash }
import csv
import ./evaluation
import ./failure { Failure }
import ./joining { Column }
import ./naming
import ./scores { Sheet }
import ./table_reader

// Returns none for standard input.
pub fn table_path(files: [FileOrDash]) -> Path? {
  if files.size > 1 {
    fail Failure.bad_command(
      "a table is one file: to read each method's evaluation file, add --measure NAME"
    )
  }

  files.first()?.path()
}

pub fn parse_table(input: [u8]) -> Sheet {
  text = input.utf8() else fail Failure.bad_input("the table isn't UTF-8")
  table_reader.parse(text) catch e {
    message = match e {
      table_reader.Problem(problem) => problem.message()
      csv.ParseError(problem) => problem.text()
    }

    fail Failure.bad_input(message)
  }
}

// The names are in the order of the evaluation files.
pub fn method_names(files: [FileOrDash]) -> List<Text> {
  if files.size < 2 or files.any(file => file.path() is none) {
    fail Failure.bad_command(
      "--measure takes two or more files, one for each method, and - can't be among them"
    )
  }

  naming.method_names(files.map(file => "{file.text()}")) catch problem {
    fail Failure.bad_command(problem.message())
  }
}

pub fn parse_evaluation(path: Str, input: [u8], measure: Str) -> Column {
  text = input.utf8() else fail Failure.bad_input("{path} isn't UTF-8")
  evaluation.parse(text, measure) catch problem {
    fail Failure.bad_input("{path}: {problem.message()}")
  }
}
