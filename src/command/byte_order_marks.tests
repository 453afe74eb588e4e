// Files that are joined from parts, each of which begins with a byte-order mark.
import server/scenarios { run_command, write_file }
import /src/main { with_tool }

// A part that has no lines leaves its mark next to the following part's.
type MarkCount = Int where 0 <= it <= 2

fn with_marks(lines: [Str], counts: [MarkCount]) -> Text {
  List.filled_by(lines.size, at => "{"\u{feff}".repeat(counts[at])}{lines[at]}\n").join("")
}

table TableRow | text: Str {
  first        | "q1,1,2"
  second       | "q2,3,1"
  quoted       | `"q1",4,2`
  padded       | " q0,2,2"
  two_lines    | "\"two\nlines\",1,0"
  stray_quote  | `27" monitor,1,0`
  gap          | "q3,1,NA"
  averages     | "all,1,2"
  no_id        | ",1,2"
  blank        | ""
  header       | "query,1,2"
}

test "byte-order marks at the start of a table's rows change no answer" (
  rows: [TableRow; 4],
  counts: [MarkCount; 5],
  is_tsv: Bool,
  is_header_quoted: Bool,
) with scenarios {
  header = if is_header_quoted { `"query","1","2"` } else { "query,1,2" }
  texts = [header] + rows.map(row => row.text)
  separator = if is_tsv { "\t" } else { "," }
  marked = with_marks(texts, counts).replace(",", separator)
  with_tool(() => {
    expect run_command("", input: marked) == run_command("", input: marked.replace("\u{feff}", ""))
  })
}

test "evaluation files that are joined from parts with byte-order marks keep every query"
    with scenarios {
  with_tool(() => {
    for (path, score) in [("a.eval", "0.5000"), ("b.eval", "0.4000")] {
      lines = List.filled_by(6, at => "map\t{301 + at}\t{score}\n")
      write_file(path, "\u{feff}{lines[..3].join("")}\u{feff}{lines[3..].join("")}")
    }

    result = run_command("--measure map a.eval b.eval")
    expect result.exit_code == 0 and result.stderr == ""
    expect result.stdout.contains("the same 6 queries.") and result.stdout.contains(">▲ p = 0.032<")
  })
}

table EvaluationLine | text: Str {
  first              | "map 1 0.5"
  second             | "map\t2\t0.1"
  indented           | " map 3 0.7"
  other_measure      | "P_5 1 0.2"
  averages           | "map all 0.3"
  short              | " 4 0.5"
  blank              | ""
}

test "byte-order marks at the start of an evaluation file's lines change no answer" (
  lines: [EvaluationLine; 3],
  counts: [MarkCount; 3],
) with scenarios {
  marked = with_marks(lines.map(line => line.text), counts)
  with_tool(() => {
    write_file("a.eval", "map 1 0.4\nmap 2 0.4\nmap 3 0.4\n")
    write_file("b.eval", marked.replace("\u{feff}", ""))
    unmarked = run_command("--measure map a.eval b.eval")
    write_file("b.eval", marked)
    expect run_command("--measure map a.eval b.eval") == unmarked
  })
}
