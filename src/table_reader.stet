// Reads a table's text, which has a row for each query and a column for each method.
import csv
import ./cells { Score, are_distinct, as_id, as_name, as_score, is_id_of_averages, unquoted }
import ./dialect { has_stray_quote, next_row }
import ./scores { AveragesRow, Row, Sheet }

pub type Problem =
  | too_few_methods
  | unnamed_method(column: Int)
  | repeated_method(name: Text)
  | wrong_cell_count(line: Int, found: Int, expected: Int)
  | repeated_header(line: Int)
  | repeated_query(line: Int, id: Text)
  | stray_quote(line: Int)
  | not_a_number(line: Int, method: Text, cell: Text)
  | no_queries

pub fn Problem.message(self) -> Text {
  match self {
    :too_few_methods => "the first row must name the query column, and then at least two methods"
    :unnamed_method(column) => "column {column} has no method's name"
    :repeated_method(name) => "two methods are named \"{name}\""
    :wrong_cell_count(line, found, expected) =>
      "line {line}: expected {expected} cells, but found {found}"
    :repeated_header(line) => "line {line} repeats the header"
    :repeated_query(line, id) => "line {line}: query \"{id}\" appears twice"
    :stray_quote(line) => "line {line}: a quote in the query's id isn't closed until a later row"
    :not_a_number(line, method, cell) =>
      "line {line}: the score of \"{method}\" isn't a finite number: \"{cell}\""
    :no_queries => "there are no queries"
  }
}

pub fn parse(text: Str) -> Sheet { dialect.read(text, parse_rows) }

fn parse_rows(text: Str, separator: csv.Separator) -> Sheet {
  var reader = csv.reader(text, separator)
  if not next_row(edit reader) { fail Problem.too_few_methods }
  methods = parse_header(reader.row)
  header_id = copy as_id(reader.row[0])
  if has_stray_quote(reader.row, separator) { fail Problem.stray_quote(reader.line) }

  var rows = List<Row>(), averages_rows = List<AveragesRow>(), seen = Set<Text>()
  while next_row(edit reader) {
    invariant every earlier in rows { seen.has(earlier.id) }
    invariant every later in 0..rows.size {
      every earlier in 0..later { rows[earlier].id != rows[later].id }
    }

    row = reader.row
    if row.size != methods.size + 1 {
      fail Problem.wrong_cell_count(reader.line, row.size, methods.size + 1)
    }

    if has_stray_quote(row, separator) { fail Problem.stray_quote(reader.line) }

    id = as_id(row[0])
    if repeats_header(id, row[1..], header_id, methods) {
      fail Problem.repeated_header(reader.line)
    }

    if seen.has(id) { fail Problem.repeated_query(reader.line, id) }
    seen.add(id)

    cells = parse_scores(row[1..], methods, reader.line)
    if is_id_of_averages(id) {
      averages_rows.push(AveragesRow { line: reader.line, id: unquoted(id) })
    } else {
      rows.push(Row { id, cells })
    }
  }

  if rows.is_empty() { fail Problem.no_queries }
  rows.sort_by(row => row.id[..])
  Sheet.new(methods, rows, averages_rows)
}

// A joined table's header would pass for a query if the methods' names are numbers.
fn repeats_header(id: Str, cells: [Text], header_id: Str, methods: [Text]) -> Bool {
  id == header_id
    and not is_id_of_averages(id)
    and cells.map(cell => as_name(cell)).sorted() == methods.sorted()
}

fn parse_header(row: [Text]) -> List<Text> {
  claim if succeeds { result.size >= 2 and are_distinct(result) }

  if row.size < 3 { fail Problem.too_few_methods }
  var methods = List<Text>(), seen = Set<Text>()
  for column in 1..row.size {
    invariant every method in methods { seen.has(method) }

    name = as_name(row[column])
    if name.is_blank() { fail Problem.unnamed_method(column + 1) }
    if seen.has(name) { fail Problem.repeated_method(name) }
    seen.add(name)
    methods.push(name)
  }

  methods
}

fn parse_scores(cells: [Text], methods: [Text], line: Int) -> List<Score?> {
  require cells.size == methods.size
  claim if succeeds { result.size == cells.size }

  var scores = List<Score?>()
  for at, cell in cells {
    score = as_score(cell) catch _ { fail Problem.not_a_number(line, methods[at], cell) }
    scores.push(score)
  }

  scores
}
