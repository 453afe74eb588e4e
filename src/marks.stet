// Drops byte-order marks. Joining files leaves one at the start of each part, and several in a row
// if some parts have nothing else.

pub fn trim(line: Str) -> Str {
  var rest = line
  while rest.strip_prefix("\u{feff}") is some(after) { rest = after }
  rest
}

pub fn trim_lines(text: Str) -> Text { text.split_inclusive('\n').map(line => trim(line)).join("") }
