// Works out how a table is written: what separates its cells, and what its quotes mean. It rewrites
// the text to suit the CSV reader, and leaves every row on its own line number.
import csv { Separator }
import ./byte_order_marks
import ./cells

const separators: List<Separator> = [',', '\t', ';', '|']

// Some programs quote a TSV's cells as they would a CSV's, and others write each quote as it is.
type Quoting = as_in_csv | plain_text

// Returns what `parse` makes of the rewritten text, in the first dialect that it accepts.
//
// Names and ids can mislead the guess. Only the table's own separator splits its scores into
// numbers, so it's safe to try the rest. If none fits, the problem is told as the guess found it.
pub fn read<T: Owned, E>(text: Str, parse: fn(Str, Separator) -> T fails E) -> T {
  // The quotes can't be judged until the separator is known, so here each line is a row.
  guess = csv.guess_separator(split_rows(text, :plain_text).join(""))
  read_separated(text, guess, parse) catch problem {
    for other in separators.filter(separator => separator != guess) {
      return read_separated(text, other, parse) catch _ { continue }
    }

    fail problem
  }
}

// A table's quotes are CSV's, unless it's a TSV that can't be read that way and has a quote that
// doesn't fit CSV. Then they're all plain text. Neither condition depends on the order of the rows.
//
// CSV is tried first because `quotes_fit_csv` takes another pass, and only judges what's likely. It
// would turn down a few tables that read well, such as one with tabs in a name that spans lines.
fn read_separated<T: Owned, E>(
  text: Str,
  separator: Separator,
  parse: fn(Str, Separator) -> T fails E,
) -> T {
  quoted = with_csv_quotes(text, separator)
  parse(quoted, separator) catch problem {
    are_quotes_plain = separator == '\t' and not quotes_fit_csv(quoted)
    if not are_quotes_plain { fail problem }
    parse(with_plain_quotes(text), separator)
  }
}

// This looks at every row, and only at its quotes, since the reader stops at the first fault of any
// kind.
fn quotes_fit_csv(tsv: Str) -> Bool {
  lines = tsv.lines().filter(line => not line.is_blank())
  is_each_line_a_row = Set.of(lines.map(line => line.count("\t"))).size == 1

  var reader = csv.reader(tsv, '\t')
  while next_row(edit reader) catch _ { return false } {
    if has_stray_quote(reader.row, '\t') { return false }
    if is_each_line_a_row and reader.row.any(cell => cell.has('\n')) { return false }
  }

  true
}

// Two stray quotes would make one id of all the rows from the first to the second.
pub fn has_stray_quote(row: [Text], separator: Separator) -> Bool {
  row[0].has('\n') and row[0].split(separator).count() >= row.size
}

// Skips rows of blank cells, and returns false at the end.
pub fn next_row(edit reader: csv.Reader) -> Bool {
  while reader.next() {
    if not reader.row.all(cell => cell.is_blank()) { return true }
  }

  false
}

// Each row keeps its line ending, and loses the byte-order marks at its start.
//
// The CSV reader can't find the rows for us, since it stops at a mark before a quote. csv/split
// can, by the same count of quotes, but takes several times as long to find every row.
fn split_rows(text: Str, quoting: Quoting) -> List<Str> {
  var rows = List<Str>(), start = 0, end = 0, is_in_quotes = false
  for line in text.split_inclusive('\n') {
    end += line.size
    if quoting is :as_in_csv and line.count("\"") % 2 == 1 { is_in_quotes = not is_in_quotes }
    if is_in_quotes and end < text.size { continue }
    rows.push(byte_order_marks.strip(text[start..end]))
    start = end
  }

  rows
}

fn with_plain_quotes(tsv: Str) -> Text { escape_quotes(split_rows(tsv, :plain_text).join("")) }

fn with_csv_quotes(text: Str, separator: Separator) -> Text {
  rows = split_rows(text, :as_in_csv)
  if separator == '\t' { escape_padded_averages(rows) } else { rows.join("") }
}

// A row of averages must never change the picture, but an id such as ` "mean"` doesn't fit CSV, and
// would make all of a TSV's quotes plain text. So this makes just that id's quotes plain, and joins
// the rows.
fn escape_padded_averages(tsv_rows: [Str]) -> Text {
  var tsv = "", is_below_header = false
  for row in tsv_rows {
    if is_below_header and row.cut('\t') is (first, some(_)) and is_padded_id_of_averages(first) {
      tsv.add(escape_quotes(first) + row[first.size..])
    } else {
      tsv.add(row)
    }

    is_below_header = is_below_header or not row.is_blank()
  }

  tsv
}

fn is_padded_id_of_averages(cell: Str) -> Bool {
  id = cells.as_id(cell)
  id != cell and cells.is_id_of_averages(id)
}

// Rewrites a TSV so that the CSV reader takes each of its quotes as plain text.
fn escape_quotes(tsv: Str) -> Text { csv.repair(tsv, '\t', csv.Leniency { quotes: :off }) }
