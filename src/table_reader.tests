import ./samples { read_table }
import ./scores { Query }

test "reads a score for each method on each query, and sorts the queries" {
  table = read_table("query,BM25, Dense  v2 \nq2,0.5,1e-3\nq1, -1 ,2\n")
  expect table.methods == ["BM25", "Dense v2"]
  expect table.queries
    == [Query { id: "q1", scores: [-1.0, 2.0] }, Query { id: "q2", scores: [0.5, 0.001] }]
  expect table.left_out.is_empty()
}

test "reads what spreadsheets and data frames write" {
  table = read_table(
    each(
      "query\ta\tb\nq\t1\t2\n",
      "query;a;b\nq;1;2",
      "query|a|b\nq|1|2",
      ",a,b\nq,1,2\n",
      "\u{feff}query,\"a\",b\r\n\r\nq,1,\"2\"\r\n,,\r\n",
    )
  )

  expect table.methods == ["a", "b"]
  expect table.queries == [Query { id: "q", scores: [1.0, 2.0] }]
}

test "a table needs two methods, each with a name of its own" {
  expect read_table("") fails Problem.too_few_methods
  expect read_table("query,a\nq,1\n") fails Problem.too_few_methods
  expect read_table("query,a, \nq,1,2\n") fails Problem.unnamed_method(3)
  expect read_table("query,a b,a  b\nq,1,2\n") fails Problem.repeated_method("a b")
}

test "a damaged row is refused, even if it would be left out" {
  expect read_table("query,a,b\nq,1\n") fails Problem.wrong_cell_count(2, 2, 3)
  expect read_table("query,a,b\nq,1,2,3\n") fails Problem.wrong_cell_count(2, 4, 3)
  expect read_table("query,a,b\nq,1,\nq,1,2\n") fails Problem.repeated_query(3, "q")
  expect read_table("query,a,b\nq,,x\n") fails Problem.not_a_number(2, "b", "x")
  expect read_table("query,a,b\nq,inf,1\n") fails Problem.not_a_number(2, "a", "inf")
  expect read_table("query,a,b\nq,1e999,1\n") fails Problem.not_a_number(2, "a", "1e999")
}

test "a quote in a TSV's query doesn't swallow the rows below it" {
  table = read_table("query\ta\tb\n\"new york\t1\t2\nparis\t3\t4\nmonitor 27\"\t5\t6\n")
  expect table.queries.map(query => query.id) == ["\"new york", "monitor 27\"", "paris"]
}

test "a quote in the header doesn't swallow the rows below it" {
  expect read_table("\"query\ta\tb\n27\"\t1\t2\nq\t3\t4\n").methods == ["a", "b"]
  expect read_table("query\ta\t\"b\n27\"\t1\t2\nq\t3\t4\n").methods == ["a", "\"b"]
  expect read_table("\"query,a,b\n27\",1,2\nq,3,4\n") fails Problem.stray_quote(1)
}

test "a TSV whose quoted cells span lines is told its own fault" {
  text = "query\t\"a\nv2\"\tb\n\"two\nlines\"\t1\t2\n"
  expect read_table(text).methods == ["a v2", "b"]
  expect read_table(text + "q\t1\tx\n") fails Problem.not_a_number(5, "b", "x")
}

test "a TSV may have a phrase query" {
  table = read_table("query\ta\tb\n\"new york\" hotels\t1\t2\n")
  expect table.queries == [Query { id: "\"new york\" hotels", scores: [1.0, 2.0] }]
}

// What a query has on one side of its number.
table Affix | text: Str {
  nothing   | ""
  quote     | "\""
  quotes    | "\"\""
  phrase    | "\"a b\" c"
}

// Writes one query on each line, with no care for quotes, as a script's print does.
fn printed(ids: [(Affix, Affix)], separator: Str) -> Text {
  var text = ["query", "a", "b"].join(separator) + "\n"
  for at, (before, after) in ids {
    text.add("{before.text}q{at}{after.text}{separator}{at}{separator}0\n")
  }

  text
}

type Ids = List<(Affix, Affix)> where 1 <= it.size <= 6

test "whatever quotes the queries have, no line's scores are lost" (ids: Ids) {
  separator = each("\t", ",", ";", "|")
  table = read_table(printed(ids, separator)) catch _ {
    // Only a TSV may leave its quotes as they are.
    expect separator != "\t" and ids.any(id => id != (:nothing, :nothing))
    return
  }

  expect table.queries.map(query => F64(query.scores[0])).sorted_by(score => score)
    == List.filled_by(ids.size, at => F64(at))
}

// The ways that a script may print a cell, and whether they fit CSV.
table Quoting | before: Str | after: Str   | fits: Bool {
  bare        | ""          | ""           | true
  quoted      | `"`         | `"`          | true
  opening     | `"`         | ""           | false
  closing     | ""          | `"`          | false
  phrase      | `"`         | `" hotels`   | false
  backslash   | `"`         | `\" screen"` | false
}

data Cell { word: Str, quoting: Quoting }

fn Cell.typed(self) -> Text { "{@quoting.before}{@word}{@quoting.after}" }

// With so few words, two ids often differ only in their quotes.
type Word = paris | rome
type QuotedIds = List<(Word, Quoting)> where 1 <= it.size <= 4

test "the quotes of the whole table decide how it's read, in any order of its rows" (
  drawn: QuotedIds,
) {
  separator = each("\t", ",")
  var header: List<Cell> = ["query", "a", "b"].map(word => Cell { word, quoting: :bare })
  header[each(0..3)].quoting = each(Quoting.all)
  ids = drawn.map(((word, quoting)) => Cell { word: word.name, quoting })

  all_fit = (header + ids).all(cell => cell.quoting.fits)
  meant = (header + ids).map(cell => if all_fit { "{cell.word}" } else { cell.typed() })
  is_readable = (all_fit or separator == "\t") and Set.of(meant[3..]).size == ids.size

  rows = ids.map(id => "{id.typed()}{separator}1{separator}2")
  for first in 0..rows.size {
    turned = rows[first..] + rows[..first]
    for order in [turned, turned.reversed()] {
      text = "{header.map(cell => cell.typed()).join(separator)}\n{order.join("\n")}"
      table = read_table(text) catch _ {
        expect not is_readable
        continue
      }

      expect is_readable and table.methods == meant[1..3]
      expect table.queries.map(query => query.id) == meant[3..].sorted()
    }
  }
}

test "a query that's properly quoted is read as it was meant" {
  separator = each("\t", ",", ";", "|")
  id = each("\"new york\" hotels", "27\"", "a{separator}b", "two\nlines")
  quoted = "\"{id.replace("\"", "\"\"")}\""
  table =
    read_table("\"query\"{separator}\"a\"{separator}\"b\"\n{quoted}{separator}1{separator}2\n")
  expect table.methods == ["a", "b"] and table.queries == [Query { id, scores: [1.0, 2.0] }]
}

test "a TSV may have commas in its names and ids" {
  table = read_table("query\tBM25,0.9,0.4\tDPR\nparis, france\t1\t2\n")
  expect table.methods == ["BM25,0.9,0.4", "DPR"]
  expect table.queries == [Query { id: "paris, france", scores: [1.0, 2.0] }]
  expect read_table("query\tBM25,k1,b\tBM25,k2,b\nq,1\t1\t2\n").methods
    == ["BM25,k1,b", "BM25,k2,b"]
}

table Mark  | text: Str {
  tab       | "\t"
  comma     | ","
  semicolon | ";"
  bar       | "|"
}

test "names and ids may have any separator but the table's own" (
  own: Mark,
  marks: [List<Mark>; 4],
) {
  texts =
    marks.map(group => group.filter(mark => mark != own).map(mark => "x{mark.text}y").join(""))
  rows: List<List<Text>> = [
    ["query", "a{texts[0]}", "b{texts[1]}"],
    ["p{texts[2]}", "1", "2"],
    ["q{texts[3]}", "3", "4"],
  ]
  table = read_table(rows.map(row => row.join(own.text)).join("\n"))
  expect table.methods == rows[0][1..].map(name => name.replace("\t", " "))
  expect table.queries
    == [Query { id: rows[1][0], scores: [1.0, 2.0] }, Query { id: rows[2][0], scores: [3.0, 4.0] }]
}

test "a spreadsheet's table may start below its first row" {
  expect read_table(",,\nquery,a,b\nq,1,2\n").methods == ["a", "b"]
}

test "a byte-order mark is ignored at the start of a row, and kept inside a cell" {
  expect read_table("query,a,b\nq,1,2\n\u{feff}q,1,2\n") fails Problem.repeated_query(3, "q")
  table = read_table("query,a,b\n\u{feff}\"x\n\u{feff}y\",1,2\n\"\u{feff}z\",1,2\n")
  expect table.queries.map(query => query.id) == ["x\n\u{feff}y", "\u{feff}z"]
}

test "a score that's only a no-break space is missing" {
  expect read_table("query,a,b\nq1,1,2\nq2,\u{a0},2\n").left_out == ["q2"]
}

test "a cell that looks empty is read as an empty one, wherever it is" {
  blank = each("", " ", "\u{a0}", "\u{3000} ", "\u{200b}", "\u{feff}")
  var lines: List<Text> = ["query,a,b", "q1,1,2", "q2,{blank},2"]
  lines.insert(each(0..=3), List.filled(each(1..=4), "{blank}").join(","))
  table = read_table(lines.join("\n"))
  expect table.methods == ["a", "b"] and table.left_out == ["q2"]
  expect table.queries == [Query { id: "q1", scores: [1.0, 2.0] }]
  expect read_table("query,a,{blank}\nq,1,2\n") fails Problem.unnamed_method(3)
}

test "a row of averages is checked as any other row is" {
  expect read_table("query,a,b\nq,1,2\nall,1\n") fails Problem.wrong_cell_count(3, 2, 3)
  expect read_table("query,a,b\nq,1,2\nall,,inf\n") fails Problem.not_a_number(3, "b", "inf")
  expect read_table("query,a,b\nq,1,2\nall,1,2\nall,1,2\n") fails Problem.repeated_query(4, "all")
}

test "a row of averages is known by its line in the file, and a row of blank cells isn't one" {
  table = read_table("\nquery,a,b\n\"two\nlines\",1,2\n,,\n\n\" Mean \",1,2\n")
  expect table.averages_rows == [AveragesRow { line: 7, id: "Mean" }]
}

test "an id that only contains a word for averages is a query, and a method may have that name" {
  id = each("all inclusive", "overall", "means", "avg.", "a mean", "total")
  table = read_table("average,all,mean\n{id},0.5,0.4\n")
  expect table.methods == ["all", "mean"] and table.averages_rows.is_empty()
  expect table.queries == [Query { id, scores: [0.5, 0.4] }]
}

test "an id with any quotes but one pair around a word for averages is a query, as it's typed" {
  id = each(`"`, `"mean`, `mean"`, `""mean""`, `"""`, `'mean'`, `"means"`, `"all" in`)
  table = read_table("query\ta\tb\n27\" monitor\t1\t2\n{id}\t1\t2\n")
  expect table.queries.any(query => query.id == id) and table.averages_rows.is_empty()
}

test "a space outside the quotes of a row of averages leaves a TSV's other quotes as they were" {
  table = read_table("query\t\"a\"\tb\nq\t1\t2\n \"avg\" \t1\t2\n")
  expect table.methods == ["a", "b"] and table.averages_rows == [AveragesRow { line: 3, id: "avg" }]

  // The header isn't such a row, whatever its first cell is.
  expect read_table("\n \"avg\" \t\"a\"\tb\nq\t1\t2\n").methods == ["\"a\"", "b"]
}

test "the first row is the header and the first column has the ids, even if they look like scores" {
  table = read_table("0.1,0.2,0.3\n0.4,0.5,0.6\n")
  expect table.methods == ["0.2", "0.3"]
  expect table.queries == [Query { id: "0.4", scores: [0.5, 0.6] }]
}

test "names and ids that only look alike are different" {
  table = read_table("query,caf\u{e9},cafe\u{301}\ncaf\u{e9},1,2\ncafe\u{301},3,4\n")
  expect table.methods.size == 2 and table.queries.size == 2
}

test "a bad header is told of, even if another separator would read it as a table with no rows" {
  expect read_table("query\ta\t\tb;x\tc\td;x\n") fails Problem.unnamed_method(3)
}

// `1` and `1.0` are the same score, but different names.
table HeaderWord | typed: Str | name: Str {
  one            | "1"        | "1"
  padded_one     | "\u{a0}1 " | "1"
  two            | "2"        | "2"
  quoted_two     | `"2"`      | "2"
  decimal_one    | "1.0"      | "1.0"
  missing        | "NA"       | "NA"
  words          | "a b"      | "a b"
  spaced_words   | "a  b"     | "a b"
}

// The header's first cell, a row's id, and whether the row is a header if the names follow.
table Corner | first: Str | id: Str     | is_repeat: Bool {
  same       | "query"    | "query"     | true
  padded     | " query"   | "query "    | true
  quoted     | "query"    | `"query"`   | true
  number     | "0"        | "0"         | true
  capitals   | "query"    | "Query"     | false
  spaced     | "query id" | "query  id" | false
  blank      | ""         | ""          | false
  averages   | "mean"     | "mean"      | false
}

test "a row is refused as a header just if it has the header's cells, and is otherwise read as any" (
  names: [HeaderWord; 2],
  is_tsv: Bool,
) {
  if names[0].name == names[1].name { return }
  corner = each(Corner.all)
  cells = [each(HeaderWord.all), each(HeaderWord.all)]
  separator = if is_tsv { "\t" } else { "," }
  header = [corner.first, names[0].typed, names[1].typed].join(separator)
  row = [corner.id, cells[0].typed, cells[1].typed].join(separator)
  below = "\nq{separator}1{separator}2\n{row}\n"

  has_names = names.all(name => cells.any(cell => cell.name == name.name))
  expected = if corner.is_repeat and has_names {
    "line 3 repeats the header"
  } else {
    outcome(["topic", names[0].typed, names[1].typed].join(separator) + below)
  }

  expect outcome(header + below) == expected
}

fn outcome(text: Str) -> Text {
  table = read_table(text) catch Problem(problem) { return problem.message() }
  "{table.queries} {table.left_out} {table.averages_rows}"
}
