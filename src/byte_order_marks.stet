// Joining files leaves a byte-order mark at the start of each part, and several in a row if some
// parts have nothing else.

// Drops the marks at the start of a table's row, or of an evaluation file's line.
pub fn strip(row: Str) -> Str {
  var rest = row
  while rest.strip_prefix("\u{feff}") is some(after) { rest = after }
  rest
}
