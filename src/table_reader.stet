// Reads a table's text, which has a row for each query and a column for each method.
import csv
import ./cells { Score, are_distinct, as_id, as_name, as_score, is_id_of_averages, unquoted }
import ./marks
import ./scores { AveragesRow, Row, Sheet }

pub type Problem =
  | too_few_methods
  | unnamed_method(column: Int)
  | repeated_method(name: Text)
  | wrong_cell_count(line: Int, found: Int, expected: Int)
  | repeated_header(line: Int)
  | repeated_query(line: Int, id: Text)
  | stray_quote(line: Int)
  | not_a_number(line: Int, method: Text, cell: Text)
  | no_queries

pub fn Problem.message(self) -> Text {
  match self {
    :too_few_methods => "the first row must name the query column, and then at least two methods"
    :unnamed_method(column) => "column {column} has no method's name"
    :repeated_method(name) => "two methods are named \"{name}\""
    :wrong_cell_count(line, found, expected) =>
      "line {line}: expected {expected} cells, but found {found}"
    :repeated_header(line) => "line {line} repeats the header"
    :repeated_query(line, id) => "line {line}: query \"{id}\" appears twice"
    :stray_quote(line) => "line {line}: a quote in the query's id isn't closed until a later row"
    :not_a_number(line, method, cell) =>
      "line {line}: the score of \"{method}\" isn't a finite number: \"{cell}\""
    :no_queries => "there are no queries"
  }
}

const separators: List<csv.Separator> = [',', '\t', ';', '|']

// Names and ids can mislead the guess. Only the table's own separator splits its scores into
// numbers, so it's safe to try the rest. If none fits, the problem is told as the guess found it.
pub fn parse(text: Str) -> Sheet {
  guess = csv.guess_separator(marks.trim_lines(text))
  parse_separated(text, guess) catch problem {
    for other in separators.filter(separator => separator != guess) {
      return parse_separated(text, other) catch _ { continue }
    }

    fail problem
  }
}

// Some programs quote a TSV's cells as they would a CSV's, and others write each quote as it is.
fn parse_separated(text: Str, separator: csv.Separator) -> Sheet {
  quoted = as_csv(text, separator)
  parse_rows(quoted, separator) catch e {
    if separator != '\t' or quotes_fit_csv(quoted) { fail e }
    parse_rows(with_plain_quotes(marks.trim_lines(text)), separator)
  }
}

// Keeps byte-order marks, and a TSV's rows of averages, from deciding whether the quotes fit CSV.
fn as_csv(text: Str, separator: csv.Separator) -> Text {
  var rewritten = "", is_below_header = false
  for marked in split_rows(text) {
    row = marks.trim(marked)
    if separator == '\t' and is_below_header and padded_id_of_averages(row) is some(id) {
      rewritten.add(with_plain_quotes(id) + row[id.size..])
    } else {
      rewritten.add(row)
    }

    is_below_header = is_below_header or not row.is_blank()
  }

  rewritten
}

// A space outside an id's quotes doesn't fit CSV, though the id is read without it.
fn padded_id_of_averages(tsv_row: Str) -> Str? {
  (cell, some(_)) = tsv_row.cut('\t') else return none
  id = as_id(cell)
  if id != cell and is_id_of_averages(id) { cell } else { none }
}

// Each row keeps its line ending. As in CSV, a line break between quotes doesn't end one.
fn split_rows(text: Str) -> List<Str> {
  var rows = List<Str>(), start = 0, end = 0, quote_count = 0
  for line in text.split_inclusive('\n') {
    end += line.size
    quote_count += line.count("\"")
    if quote_count % 2 == 0 or end == text.size {
      rows.push(text[start..end])
      start = end
    }
  }

  rows
}

// Rewrites a TSV so that the CSV reader takes each of its quotes as plain text.
fn with_plain_quotes(tsv: Str) -> Text { csv.repair(tsv, '\t', csv.Leniency { quotes: :off }) }

// This looks at every row, and only at its quotes, so that the order of the rows can't matter.
fn quotes_fit_csv(tsv: Str) -> Bool {
  lines = tsv.lines().filter(line => not line.is_blank())
  is_each_line_a_row = Set.of(lines.map(line => line.count("\t"))).size == 1

  var reader = csv.reader(tsv, '\t')
  while next_row(edit reader) catch _ { return false } {
    if has_stray_quote(reader.row, '\t') { return false }
    if is_each_line_a_row and reader.row.any(cell => cell.has('\n')) { return false }
  }

  true
}

// Two stray quotes would make one id of all the rows from the first to the second.
fn has_stray_quote(row: [Text], separator: csv.Separator) -> Bool {
  row[0].has('\n') and row[0].split(separator).count() >= row.size
}

fn parse_rows(text: Str, separator: csv.Separator) -> Sheet {
  var reader = csv.reader(text, separator)
  if not next_row(edit reader) { fail Problem.too_few_methods }
  header = copy reader.row
  methods = parse_header(header)
  if has_stray_quote(header, separator) { fail Problem.stray_quote(reader.line) }

  var rows = List<Row>(), averages_rows = List<AveragesRow>(), seen = Set<Text>()
  while next_row(edit reader) {
    invariant every earlier in rows { seen.has(earlier.id) }
    invariant every later in 0..rows.size {
      every earlier in 0..later { rows[earlier].id != rows[later].id }
    }

    row = reader.row
    if row.size != methods.size + 1 {
      fail Problem.wrong_cell_count(reader.line, row.size, methods.size + 1)
    }

    if has_stray_quote(row, separator) { fail Problem.stray_quote(reader.line) }
    if repeats_header(row, header) { fail Problem.repeated_header(reader.line) }

    id = as_id(row[0])
    if seen.has(id) { fail Problem.repeated_query(reader.line, id) }
    seen.add(id)

    cells = parse_scores(row[1..], methods, reader.line)
    if is_id_of_averages(id) {
      averages_rows.push(AveragesRow { line: reader.line, id: unquoted(id) })
    } else {
      rows.push(Row { id, cells })
    }
  }

  if rows.is_empty() { fail Problem.no_queries }
  rows.sort_by(row => row.id[..])
  Sheet.new(methods, rows, averages_rows)
}

// A joined table's header would pass for a query if the methods' names are numbers.
fn repeats_header(row: [Text], header: [Text]) -> Bool {
  id = as_id(row[0])
  id == as_id(header[0])
    and not is_id_of_averages(id)
    and row[1..].map(cell => as_name(cell)).sorted()
      == header[1..].map(cell => as_name(cell)).sorted()
}

// Skips rows of blank cells, and returns false at the end.
fn next_row(edit reader: csv.Reader) -> Bool {
  while reader.next() {
    if not reader.row.all(cell => cell.is_blank()) { return true }
  }

  false
}

fn parse_header(row: [Text]) -> List<Text> {
  claim if succeeds { result.size >= 2 and are_distinct(result) }

  if row.size < 3 { fail Problem.too_few_methods }
  var methods = List<Text>(), seen = Set<Text>()
  for column in 1..row.size {
    invariant every method in methods { seen.has(method) }

    name = as_name(row[column])
    if name.is_blank() { fail Problem.unnamed_method(column + 1) }
    if seen.has(name) { fail Problem.repeated_method(name) }
    seen.add(name)
    methods.push(name)
  }

  methods
}

fn parse_scores(cells: [Text], methods: [Text], line: Int) -> List<Score?> {
  require cells.size == methods.size
  claim if succeeds { result.size == cells.size }

  var scores = List<Score?>()
  for at, cell in cells {
    score = as_score(cell) catch _ { fail Problem.not_a_number(line, methods[at], cell) }
    scores.push(score)
  }

  scores
}
