// The ways that the command can fail, each with the message for standard error.

pub type Failure =
  | bad_input(Text)    // a table or an evaluation file that's refused
  | bad_command(Text)  // including a file that can't be read, or that --out won't replace
  | output_lost(Text)

pub fn Failure.exit_code(self) -> u8 {
  match self {
    :bad_input(_) => 1
    :bad_command(_) => 2
    :output_lost(_) => 3
  }
}

pub fn Failure.message(self) -> Str {
  match self {
    :bad_input(message) | :bad_command(message) | :output_lost(message) => message
  }
}
