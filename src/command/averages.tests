// Rows of averages, in tables and in evaluation files.
import system
import server/scenarios { CommandResult, run_command, write_file }
import /src/main { saved_picture, with_tool }
import /src/samples { Line, five_wins, wins, written }
import /src/scores { Missing }
import /src/shown

test "a last row of averages doesn't make a difference" with scenarios {
  with_tool(() => {
    write_file("in.csv", five_wins() + "all,0.5,0.4\n")
    result = run_command("in.csv --out p.svg")
    picture = saved_picture()
    expect picture.contains("the same 5 queries.") and picture.contains(">p = 0.063<")
    expect picture.count("class='bar'") == 1
    expect result == CommandResult {
      stderr: "tiebars: left out line 7 (\"all\"), which looks like a row of averages\n",
    }
  })
}

test "a quoted row of averages is left out of a TSV whose quotes are plain text" with scenarios {
  header = `"query","a","b"`
  ids: List<Str> = [`"27\" monitor"`, `"q2"`, `"q3"`, `"q4"`, `"q5"`, `"mean"`]
  with_tool(() => {
    result = run_command("", input: written(header, wins(ids), "\t"))
    expect result.stderr
      == "tiebars: left out line 7 (\"mean\"), which looks like a row of averages\n"
    expect result.stdout.contains("the same 5 queries.") and result.stdout.contains(">p = 0.063<")
    expect result.stdout.count("class='bar'") == 1 and result.exit_code == 0
    expect result.stdout == run_command("", input: written(header, wins(ids[..5]), "\t")).stdout
  })
}

test "methods named as averages are drawn, and an id that only contains such a word is a query"
    with scenarios {
  with_tool(() => {
    result = run_command("", input: written("query,all,mean", wins(["all inclusive"])))
    expect result.exit_code == 0 and result.stderr == ""
    expect shown.placed(result.stdout) == ["all 1.00", "mean 2.00"]
  })
}

table AveragesId | text: Str {
  nothing        | ""
  zero_width     | "\u{200b}"
  all            | "all"
  mean           | "mean"
  amean          | "amean"
  average        | "average"
  avg            | "avg"
}

table Padding | text: Str {
  nothing     | ""
  spaces      | "  "
  no_break    | "\u{a0}"
}

type Cells = [u8?; 2]
type Queries = List<Cells> where it.size <= 8

// `place` says how far down the table the row goes.
data Averages { id: AveragesId, capitals: [Bool; 7], padding: Padding, cells: Cells, place: u8 }

fn Averages.spelled(self) -> Text {
  var spelled = ""
  for at, c in @id.text.char_list() {
    spelled.add(if @capitals[at] { "{c}".upper_ascii() } else { "{c}" })
  }

  spelled
}

fn line_of(id: Str, cells: Cells) -> Line {
  scores = cells.map(cell => if cell is some(score) { "{score}" } else { "NA" })
  Line { id, scores: scores.join(",") }
}

// A row of averages often comes last, and may then have no line ending.
fn unended(table: Str) -> Str { table.trim_suffix("\n") }

test "adding rows of averages never changes the picture, and each is named" (
  queries: Queries,
  added: [Averages; 2],
  is_tsv: Bool,
  missing: Missing,
) with scenarios {
  separator = if is_tsv { "\t" } else { "," }
  var lines: List<Line> = [line_of("q", [1, 2])]
  for at, cells in queries { lines.push(line_of("q{at}", cells)) }
  plain = written("query,a,b", lines, separator)

  // An id can't be repeated, and each row goes below the one before, whose line then stays put.
  rows = added.first_items(if added[0].spelled() == added[1].spelled() { 1 } else { 2 })
  var notes = "", line = 1
  for row in rows {
    line += 1 + Int(row.place) % (lines.size + 2 - line)
    padded = "{row.padding.text}{row.spelled()}{row.padding.text}"
    lines.insert(line - 2, line_of(padded, row.cells))  // The first row is on line 2.
    named = system.unquoted_line(row.spelled())
    notes.add("tiebars: left out line {line} (\"{named}\"), which looks like a row of averages\n")
  }

  table = written("query,a,b", lines, separator)
  with_tool(() => {
    without = run_command("--missing {missing.name}", input: unended(plain))
    result = run_command("--missing {missing.name}", input: unended(table))
    expect result.exit_code == 0 and result.stdout == without.stdout
    expect result.stderr == notes + without.stderr
  })
}

// A table's header and ids, in each way that its quotes can be read.
table Style     | separator: Str | header: Str       | id: Str {
  bare_csv      | ","            | "query,a,b"       | "q"
  quoted_csv    | ","            | `"query","a","b"` | `"27"" monitor"`
  bare_tsv      | "\t"           | "query,a,b"       | "q"
  quoted_tsv    | "\t"           | `"query","a","b"` | "\"two\nlines\""
  backslash_tsv | "\t"           | `"query","a","b"` | `"27\" monitor"`
  unclosed_tsv  | "\t"           | `query,"a",b`     | `"new york`
}

test "a row of averages changes no picture, however it and its table are quoted" (
  row: Averages,
  inner: Padding,
  is_quoted: Bool,
) with scenarios {
  style = each(Style.all)
  quote = if is_quoted { "\"" } else { "" }

  // Only a TSV may have a space outside a cell's quotes.
  outer = if style.separator == "\t" { row.padding.text } else { "" }
  id = "{outer}{quote}{inner.text}{row.spelled()}{inner.text}{quote}{outer}"

  var lines: List<Line> = [line_of(style.id, [2, 1]), line_of("r", [2, 1])]
  plain = written(style.header, lines, style.separator)
  lines.insert(Int(row.place) % 3, line_of(id, row.cells))
  table = written(style.header, lines, style.separator)
  with_tool(() => {
    result = run_command("", input: unended(table))
    expect result.exit_code == 0 and result.stdout == run_command("", input: unended(plain)).stdout
    expect result.stderr.lines() is [note] and note.ends_with("looks like a row of averages")
  })
}

test "a quoted line of averages in an evaluation file changes no answer" (row: Averages)
    with scenarios {
  with_tool(() => {
    write_file("a.eval", "map 1 0.5\n")
    write_file("b.eval", "map 1 0.4\n")
    without = run_command("--measure map a.eval b.eval")
    write_file("b.eval", "map 1 0.4\nmap \"{row.spelled()}\" 0.4\n")
    expect without.exit_code == 0 and run_command("--measure map a.eval b.eval") == without
  })
}
