import ./samples { Line, read_table, written }
import ./scores { AveragesRow, Query }
import ./table_reader { Problem }

test "a TSV may have commas in its names and ids" {
  table = read_table("query\tBM25,0.9,0.4\tDPR\nparis, france\t1\t2\n")
  expect table.methods == ["BM25,0.9,0.4", "DPR"]
  expect table.queries == [Query { id: "paris, france", scores: [1.0, 2.0] }]
  expect read_table("query\tBM25,k1,b\tBM25,k2,b\nq,1\t1\t2\n").methods
    == ["BM25,k1,b", "BM25,k2,b"]
}

table Mark  | text: Str {
  tab       | "\t"
  comma     | ","
  semicolon | ";"
  bar       | "|"
}

test "names and ids may have any separator but the table's own" (
  own: Mark,
  marks: [List<Mark>; 4],
) {
  texts =
    marks.map(group => group.filter(mark => mark != own).map(mark => "x{mark.text}y").join(""))
  rows: List<List<Text>> = [
    ["query", "a{texts[0]}", "b{texts[1]}"],
    ["p{texts[2]}", "1", "2"],
    ["q{texts[3]}", "3", "4"],
  ]
  table = read_table(rows.map(row => row.join(own.text)).join("\n"))
  expect table.methods == rows[0][1..].map(name => name.replace("\t", " "))
  expect table.queries
    == [Query { id: rows[1][0], scores: [1.0, 2.0] }, Query { id: rows[2][0], scores: [3.0, 4.0] }]
}

test "a bad header is told of, even if another separator would read it as a table with no rows" {
  expect read_table("query\ta\t\tb;x\tc\td;x\n") fails Problem.unnamed_method(3)
}

test "a query that's properly quoted is read as it was meant" {
  separator = each("\t", ",", ";", "|")
  id = each("\"new york\" hotels", "27\"", "a{separator}b", "two\nlines")
  quoted = "\"{id.replace("\"", "\"\"")}\""
  table =
    read_table("\"query\"{separator}\"a\"{separator}\"b\"\n{quoted}{separator}1{separator}2\n")
  expect table.methods == ["a", "b"] and table.queries == [Query { id, scores: [1.0, 2.0] }]
}

test "a quote in a TSV's query doesn't swallow the rows below it" {
  table = read_table("query\ta\tb\n\"new york\t1\t2\nparis\t3\t4\nmonitor 27\"\t5\t6\n")
  expect table.queries.map(query => query.id) == ["\"new york", "monitor 27\"", "paris"]
}

test "a quote in the header doesn't swallow the rows below it" {
  expect read_table("\"query\ta\tb\n27\"\t1\t2\nq\t3\t4\n").methods == ["a", "b"]
  expect read_table("query\ta\t\"b\n27\"\t1\t2\nq\t3\t4\n").methods == ["a", "\"b"]
  expect read_table("\"query,a,b\n27\",1,2\nq,3,4\n") fails Problem.stray_quote(1)
}

test "a TSV whose quoted cells span lines is told its own fault" {
  text = "query\t\"a\nv2\"\tb\n\"two\nlines\"\t1\t2\n"
  expect read_table(text).methods == ["a v2", "b"]
  expect read_table(text + "q\t1\tx\n") fails Problem.not_a_number(5, "b", "x")
}

test "a TSV may have a phrase query" {
  table = read_table("query\ta\tb\n\"new york\" hotels\t1\t2\n")
  expect table.queries == [Query { id: "\"new york\" hotels", scores: [1.0, 2.0] }]
}

// The ways that a script may print a cell, and whether they fit CSV.
table CellStyle | before: Str | after: Str   | fits: Bool {
  bare          | ""          | ""           | true
  quoted        | `"`         | `"`          | true
  opening       | `"`         | ""           | false
  closing       | ""          | `"`          | false
  doubled       | `""`        | `""`         | false
  phrase        | `"`         | `" hotels`   | false
  amid_phrases  | `"a b" c`   | `"a b" c`    | false
  backslash     | `"`         | `\" screen"` | false
}

// Each id begins in one style and ends in another.
type Ids = List<(CellStyle, CellStyle)> where 1 <= it.size <= 6

test "whatever quotes the queries have, no line's scores are lost" (ids: Ids) {
  separator = each("\t", ",", ";", "|")
  rows = List.filled_by(ids.size, at => {
    Line { id: "{ids[at].0.before}q{at}{ids[at].1.after}", scores: "{at},0" }
  })

  text = written("query,a,b", rows, separator)
  table = read_table(text) catch _ {
    // Only a TSV may leave its quotes as they are.
    expect separator != "\t" and text.contains("\"")
    return
  }

  expect table.queries.map(query => F64(query.scores[0])).sorted_by(score => score)
    == List.filled_by(ids.size, at => F64(at))
}

data Cell { word: Str, style: CellStyle }

fn Cell.typed(self) -> Text { "{@style.before}{@word}{@style.after}" }

// With so few words, two ids often differ only in their quotes.
type Word = paris | rome
type QuotedIds = List<(Word, CellStyle)> where 1 <= it.size <= 4

test "the quotes of the whole table decide how it's read, in any order of its rows" (
  drawn: QuotedIds,
) {
  separator = each("\t", ",")
  var header: List<Cell> = ["query", "a", "b"].map(word => Cell { word, style: :bare })
  header[each(0..3)].style = each(CellStyle.all)
  ids = drawn.map(((word, style)) => Cell { word: word.name, style })

  all_fit = (header + ids).all(cell => cell.style.fits)
  meant = (header + ids).map(cell => if all_fit { "{cell.word}" } else { cell.typed() })
  is_readable = (all_fit or separator == "\t") and Set.of(meant[3..]).size == ids.size

  rows = ids.map(id => "{id.typed()}{separator}1{separator}2")
  for first in 0..rows.size {
    turned = rows[first..] + rows[..first]
    for order in [turned, turned.reversed()] {
      text = "{header.map(cell => cell.typed()).join(separator)}\n{order.join("\n")}"
      table = read_table(text) catch _ {
        expect not is_readable
        continue
      }

      expect is_readable and table.methods == meant[1..3]
      expect table.queries.map(query => query.id) == meant[3..].sorted()
    }
  }
}

test "a space outside the quotes of a row of averages leaves a TSV's other quotes as they were" {
  table = read_table("query\t\"a\"\tb\nq\t1\t2\n \"avg\" \t1\t2\n")
  expect table.methods == ["a", "b"] and table.averages_rows == [AveragesRow { line: 3, id: "avg" }]

  // The header isn't such a row, whatever its first cell is.
  expect read_table("\n \"avg\" \t\"a\"\tb\nq\t1\t2\n").methods == ["\"a\"", "b"]
}

test "a byte-order mark is ignored at the start of a row, and kept inside a cell" {
  expect read_table("query,a,b\nq,1,2\n\u{feff}q,1,2\n") fails Problem.repeated_query(3, "q")
  table = read_table("query,a,b\n\u{feff}\"x\n\u{feff}y\",1,2\n\"\u{feff}z\",1,2\n")
  expect table.queries.map(query => query.id) == ["x\n\u{feff}y", "\u{feff}z"]
}

test "a byte-order mark is ignored after any number of empty lines, even before a quote" {
  text = "{"\n".repeat(each(0..=3))}\u{feff}\"query\",a,b\n\n\u{feff}\"q\",1,2"
  expect read_table(text).queries == [Query { id: "q", scores: [1.0, 2.0] }]
}

test "a TSV that reads well as CSV keeps its quotes, even if each line could be a row" {
  expect read_table("query\t\"a\tb\nc\td\"\te\nq\t1\t2\n").methods == ["a b c d", "e"]
}

table Content | text: Str {
  word        | "a"
  quote       | "\""
  comma       | ","
  line_break  | "\n"
  crlf        | "\r\n"
}

test "rows are split where the CSV reader splits them" (drawn: List<[List<Content>; 2]>) {
  rows = drawn.map(row => row.map(cell => cell.map(content => content.text).join("")))
  var writer = csv.Writer.for_programs(',', line_ending: each(:lf, :crlf))
  for row in rows { writer.write_row(row) }
  text = writer.take_text()
  one_by_one = split_rows(text, :as_in_csv).map(row => csv.rows(row, ','))
  expect one_by_one.all(found => found.size == 1)
  expect one_by_one.map(found => found[0]) == csv.rows(text, ',')
}
