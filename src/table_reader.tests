import ./samples { read_table }
import ./scores { Query }

test "reads a score for each method on each query, and sorts the queries" {
  table = read_table("query,BM25, Dense  v2 \nq2,0.5,1e-3\nq1, -1 ,2\n")
  expect table.methods == ["BM25", "Dense v2"]
  expect table.queries
    == [Query { id: "q1", scores: [-1.0, 2.0] }, Query { id: "q2", scores: [0.5, 0.001] }]
  expect table.left_out.is_empty()
}

test "reads what spreadsheets and data frames write" {
  table = read_table(
    each(
      "query\ta\tb\nq\t1\t2\n",
      "query;a;b\nq;1;2",
      "query|a|b\nq|1|2",
      ",a,b\nq,1,2\n",
      "\u{feff}query,\"a\",b\r\n\r\nq,1,\"2\"\r\n,,\r\n",
    )
  )

  expect table.methods == ["a", "b"]
  expect table.queries == [Query { id: "q", scores: [1.0, 2.0] }]
}

test "a table needs two methods, each with a name of its own" {
  expect read_table("") fails Problem.too_few_methods
  expect read_table("query,a\nq,1\n") fails Problem.too_few_methods
  expect read_table("query,a, \nq,1,2\n") fails Problem.unnamed_method(3)
  expect read_table("query,a b,a  b\nq,1,2\n") fails Problem.repeated_method("a b")
}

test "a damaged row is refused, even if it would be left out" {
  expect read_table("query,a,b\nq,1\n") fails Problem.wrong_cell_count(2, 2, 3)
  expect read_table("query,a,b\nq,1,2,3\n") fails Problem.wrong_cell_count(2, 4, 3)
  expect read_table("query,a,b\nq,1,\nq,1,2\n") fails Problem.repeated_query(3, "q")
  expect read_table("query,a,b\nq,,x\n") fails Problem.not_a_number(2, "b", "x")
  expect read_table("query,a,b\nq,inf,1\n") fails Problem.not_a_number(2, "a", "inf")
  expect read_table("query,a,b\nq,1e999,1\n") fails Problem.not_a_number(2, "a", "1e999")
}

test "a spreadsheet's table may start below its first row" {
  expect read_table(",,\nquery,a,b\nq,1,2\n").methods == ["a", "b"]
}

test "a score that's only a no-break space is missing" {
  expect read_table("query,a,b\nq1,1,2\nq2,\u{a0},2\n").left_out == ["q2"]
}

test "a cell that looks empty is read as an empty one, wherever it is" {
  blank = each("", " ", "\u{a0}", "\u{3000} ", "\u{200b}", "\u{feff}")
  var lines: List<Text> = ["query,a,b", "q1,1,2", "q2,{blank},2"]
  lines.insert(each(0..=3), List.filled(each(1..=4), "{blank}").join(","))
  table = read_table(lines.join("\n"))
  expect table.methods == ["a", "b"] and table.left_out == ["q2"]
  expect table.queries == [Query { id: "q1", scores: [1.0, 2.0] }]
  expect read_table("query,a,{blank}\nq,1,2\n") fails Problem.unnamed_method(3)
}

test "a row of averages is checked as any other row is" {
  expect read_table("query,a,b\nq,1,2\nall,1\n") fails Problem.wrong_cell_count(3, 2, 3)
  expect read_table("query,a,b\nq,1,2\nall,,inf\n") fails Problem.not_a_number(3, "b", "inf")
  expect read_table("query,a,b\nq,1,2\nall,1,2\nall,1,2\n") fails Problem.repeated_query(4, "all")
}

test "a row of averages is known by its line in the file, and a row of blank cells isn't one" {
  table = read_table("\nquery,a,b\n\"two\nlines\",1,2\n,,\n\n\" Mean \",1,2\n")
  expect table.averages_rows == [AveragesRow { line: 7, id: "Mean" }]
}

test "an id that only contains a word for averages is a query, and a method may have that name" {
  id = each("all inclusive", "overall", "means", "avg.", "a mean", "total")
  table = read_table("average,all,mean\n{id},0.5,0.4\n")
  expect table.methods == ["all", "mean"] and table.averages_rows.is_empty()
  expect table.queries == [Query { id, scores: [0.5, 0.4] }]
}

test "an id with any quotes but one pair around a word for averages is a query, as it's typed" {
  id = each(`"`, `"mean`, `mean"`, `""mean""`, `"""`, `'mean'`, `"means"`, `"all" in`)
  table = read_table("query\ta\tb\n27\" monitor\t1\t2\n{id}\t1\t2\n")
  expect table.queries.any(query => query.id == id) and table.averages_rows.is_empty()
}

test "the first row is the header and the first column has the ids, even if they look like scores" {
  table = read_table("0.1,0.2,0.3\n0.4,0.5,0.6\n")
  expect table.methods == ["0.2", "0.3"]
  expect table.queries == [Query { id: "0.4", scores: [0.5, 0.6] }]
}

test "names and ids that only look alike are different" {
  table = read_table("query,caf\u{e9},cafe\u{301}\ncaf\u{e9},1,2\ncafe\u{301},3,4\n")
  expect table.methods.size == 2 and table.queries.size == 2
}

// `1` and `1.0` are the same score, but different names.
table HeaderWord | typed: Str | name: Str {
  one            | "1"        | "1"
  padded_one     | "\u{a0}1 " | "1"
  two            | "2"        | "2"
  quoted_two     | `"2"`      | "2"
  decimal_one    | "1.0"      | "1.0"
  missing        | "NA"       | "NA"
  words          | "a b"      | "a b"
  spaced_words   | "a  b"     | "a b"
}

// The header's first cell, a row's id, and whether the row is a header if the names follow.
table Corner | first: Str | id: Str     | is_repeat: Bool {
  same       | "query"    | "query"     | true
  padded     | " query"   | "query "    | true
  quoted     | "query"    | `"query"`   | true
  number     | "0"        | "0"         | true
  capitals   | "query"    | "Query"     | false
  spaced     | "query id" | "query  id" | false
  blank      | ""         | ""          | false
  averages   | "mean"     | "mean"      | false
}

test "a row is refused as a header just if it has the header's cells, and is otherwise read as any" (
  names: [HeaderWord; 2],
  is_tsv: Bool,
) {
  if names[0].name == names[1].name { return }
  corner = each(Corner.all)
  cells = [each(HeaderWord.all), each(HeaderWord.all)]
  separator = if is_tsv { "\t" } else { "," }
  header = [corner.first, names[0].typed, names[1].typed].join(separator)
  row = [corner.id, cells[0].typed, cells[1].typed].join(separator)
  below = "\nq{separator}1{separator}2\n{row}\n"

  has_names = names.all(name => cells.any(cell => cell.name == name.name))
  expected = if corner.is_repeat and has_names {
    "line 3 repeats the header"
  } else {
    outcome(["topic", names[0].typed, names[1].typed].join(separator) + below)
  }

  expect outcome(header + below) == expected
}

fn outcome(text: Str) -> Text {
  table = read_table(text) catch Problem(problem) { return problem.message() }
  "{table.queries} {table.left_out} {table.averages_rows}"
}
