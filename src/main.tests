// These tests run the real main on a simulated machine.
import file_details
import random
import server/scenarios {
  CommandResult, check_all_or_nothing, main_host, read_file, read_file_bytes, run_command,
  start_command, write_file,
}
import ./samples { Line, five_wins, wins, written }
import ./shown

const old_picture = "<svg>an earlier picture</svg>"

pub fn with_tool(scene: fn()) {
  table = samples.lucky_mean()
  files: [(Str, [u8])] = [("in.csv", table.bytes), ("old.svg", old_picture.bytes)]
  scenarios.run(main, autostart: false, files: files, scene)
}

pub fn refused(exit_code: Int, message: Str) -> CommandResult {
  CommandResult { exit_code, stderr: "tiebars: {message}\n" }
}

// What `--out p.svg` saved.
pub fn saved_picture() -> Text { read_file("p.svg") else panic("no picture was saved") }

test "prints or saves the same picture, from a file or standard input" with scenarios {
  with_tool(() => {
    printed = run_command("in.csv")
    expect printed.exit_code == 0 and printed.stderr == ""
    expect printed.stdout.starts_with("<svg ") and printed.stdout.ends_with("</svg>\n")
    expect run_command("", input: samples.lucky_mean()) == printed
    expect run_command("- -o -", input: samples.lucky_mean()) == printed
    expect run_command("in.csv -o old.svg") == CommandResult {}
    expect read_file("old.svg") == printed.stdout
  })
}

// Six wins in six have a p-value of 2/64.
test "--alpha decides whether a pair differs" with scenarios {
  table = samples.table_text("a,b", [(6, "3,2")])
  with_tool(() => {
    at_p = run_command("--alpha 0.03125", input: table).stdout
    expect not at_p.contains("class='bar'") and at_p.contains(">▲ p = 0.03125<")

    below_p = run_command("--alpha 0.03124", input: table).stdout
    expect below_p.contains("class='bar'") and below_p.contains(">p = 0.03125<")
  })
}

// The captions name the settings too, so these look at the p-values that the tests gave.
fn p_values_with(options: Str, table: Str) -> List<Text> {
  shown.p_values(run_command(options, input: table).stdout)
}

test "--seed chooses the shuffles, and is 1 if it's left out" with scenarios {
  table = samples.table_text("a,b", [(24, "1,0"), (16, "0,1")])
  with_tool(() => {
    by_seed = [1, 2, 3].map(seed => p_values_with("--shuffles 999 --seed {seed}", table))
    expect Set.of(by_seed).size == 3
    expect p_values_with("--shuffles 999", table) == by_seed[0]
  })
}

// No shuffle is likely to match 40 wins in 40, so only the real scores count.
test "--shuffles says how many are drawn" with scenarios {
  table = samples.table_text("a,b", [(40, "1,0")])
  with_tool(() => {
    expect p_values_with("--shuffles 99", table) == ["▲ p = 0.010", "▼ p = 0.010"]
    expect p_values_with("--shuffles 499", table) == ["▲ p = 0.002", "▼ p = 0.002"]
  })
}

test "--title is the picture's heading, and can't add markup" with scenarios {
  with_tool(() => {
    picture = run_command("in.csv --title P@10<b>").stdout
    expect picture.contains(">P@10&lt;b&gt;</title>") and picture.contains(">P@10&lt;b&gt;</text>")
  })
}

test "a query with a missing score is named, and counts for nobody" with scenarios {
  with_tool(() => {
    result = run_command("", input: "query,a,b,c\nq1,1,2,3\nq2,9,,0\n")
    expect result.exit_code == 0
    expect result.stderr == "tiebars: left out query q2, which lacks a score\n"
    expect ["1.00", "2.00", "3.00"].all(rank => result.stdout.contains(">{rank}<"))
  })
}

test "a bad table exits with 1, and leaves the old picture" with scenarios {
  with_tool(() => {
    expect run_command("-o old.svg", input: "query,a,b\nq,1,x\n")
      == refused(1, `line 2: the score of "b" isn't a finite number: "x"`)
    expect read_file("old.svg") == old_picture
    expect run_command("", input: "query,a,b\n") == refused(1, "there are no queries")
    expect run_command("", input: "query,a,b\n\"q,1,2\n").exit_code == 1
  })
}

test "a refused table is told what's wrong with it" with scenarios {
  (table, message): (Text, Str) = each(
    ("query,a\n", "the first row must name the query column, and then at least two methods"),
    ("query,a,,c\n", "column 3 has no method's name"),
    ("query,a,a\n", `two methods are named "a"`),
    ("query,a,b\nq,1\n", "line 2: expected 3 cells, but found 2"),
    ("query,a,b\nq,1,2\n q ,3,4\n", `line 3: query "q" appears twice`),
    (
      "query,a,b\n\"q,1,2\nr\",3,4\n",
      "line 2: a quote in the query's id isn't closed until a later row",
    ),
    ("query,a,b\nq,1,\n", "no query has a score for every method"),
    ("query,a,b\nq,1,\nall,1,2\n", "no query has a score for every method"),
    (
      "query,a,b\n Mean ,0.5,0.4\nAVG,0.5,0.4\n,0.5,0.4\namean,0.5,NA\naverage,0.5,0.4\n",
      "there are no queries",
    ),
    (five_wins() + "all,0.5,high\n", `line 7: the score of "b" isn't a finite number: "high"`),
  )

  with_tool(() => { expect run_command("", input: table) == refused(1, message) })
}

test "101 methods need more than the default shuffles" with scenarios {
  with_tool(() => {
    names = List.filled_by(101, method => "m{method}").join(",")
    table = samples.table_text(names, [(1, List.filled(101, "0").join(","))])
    expect run_command("", input: table) == refused(
      2,
      "too few shuffles to show any difference among 5,050 pairs of methods: --shuffles must be at least 101000",
    )
  })
}

test "a bad command exits with 2" with scenarios {
  with_tool(() => {
    expect run_command("x") == refused(2, `"x": no such file or folder`)
    expect run_command("in.csv -o ./in.csv") == refused(2, "--out is the input file")

    // 59 would give 1/60 at best, which rounds up to just over a third of 0.05.
    expect run_command("in.csv --shuffles 59") == refused(
      2,
      "too few shuffles to show any difference among 3 pairs of methods: --shuffles must be at least 60",
    )
    expect run_command("in.csv --alpha 0.000000000002")
      == refused(2, "--alpha is too small to share among 3 pairs of methods")
    for option in [
      "--alpha 0", "--alpha 1", "--shuffles 0", "--seed x", "--missing one", "--missing Zero",
    ] {
      expect run_command("in.csv {option}").exit_code == 2
    }
  })
}

test "a picture that can't be saved exits with 3" with scenarios {
  with_tool(() => {
    expect run_command("in.csv -o missing/out.svg").exit_code == 3
  })
}

test "a reader that goes away ends the tool with 141" with scenarios {
  with_tool(() => {
    process = start_command("in.csv")
    process.close_output()
    expect process.wait_for_exit(1m) == 141
  })
}

test "whatever fails, the saved picture is the old one or the new one" with scenarios {
  with_tool(() => check_all_or_nothing("in.csv -o old.svg"))
}

// Scores take three values, so that methods often tie on a query and sometimes on average rank.
test "the order of rows and columns doesn't change the picture" (seed: Int) with scenarios {
  var rng = random.new(seed)
  var rows: List<List<Text>> = List.filled_by(20, query => [
    "q{query}",
    "0.{rng.below(3) + 1}",
    "0.{rng.below(3)}",
    "0.{rng.below(3)}",
  ])
  header: List<Text> = ["query", "a", "b", "c"]
  first = ([header] + rows).map(row => row.join(",")).join("\n")
  rng.shuffle(edit rows)
  second = ([header] + rows).map(row => "{row[0]},{row[3]},{row[1]},{row[2]}").join("\n")

  with_tool(() => {
    picture = run_command("--shuffles 500 --seed={seed}", input: first)
    expect picture.exit_code == 0
    expect run_command("--shuffles 500 --seed={seed}", input: second) == picture
  })
}

test "a last row of averages doesn't make a difference" with scenarios {
  with_tool(() => {
    write_file("in.csv", five_wins() + "all,0.5,0.4\n")
    result = run_command("in.csv --out p.svg")
    picture = saved_picture()
    expect picture.contains("the same 5 queries.") and picture.contains(">p = 0.063<")
    expect picture.count("class='bar'") == 1
    expect result == CommandResult {
      stderr: "tiebars: left out line 7 (\"all\"), which looks like a row of averages\n",
    }
  })
}

test "methods named as averages are drawn, and an id that only contains such a word is a query"
    with scenarios {
  with_tool(() => {
    result = run_command("", input: written("query,all,mean", wins(["all inclusive"])))
    expect result.exit_code == 0 and result.stderr == ""
    expect shown.placed(result.stdout) == ["all 1.00", "mean 2.00"]
  })
}

table AveragesId | text: Str {
  nothing        | ""
  zero_width     | "\u{200b}"
  all            | "all"
  mean           | "mean"
  amean          | "amean"
  average        | "average"
  avg            | "avg"
}

table Padding | text: Str {
  nothing     | ""
  spaces      | "  "
  no_break    | "\u{a0}"
}

type Cells = [u8?; 2]
type Queries = List<Cells> where it.size <= 8

// `place` says how far down the table the row goes.
data Averages { id: AveragesId, capitals: [Bool; 7], padding: Padding, cells: Cells, place: u8 }

fn Averages.spelled(self) -> Text {
  var spelled = ""
  for at, c in @id.text.char_list() {
    spelled.add(if @capitals[at] { "{c}".upper_ascii() } else { "{c}" })
  }

  spelled
}

fn line_of(id: Str, cells: Cells) -> Line {
  scores = cells.map(cell => if cell is some(score) { "{score}" } else { "NA" })
  Line { id, scores: scores.join(",") }
}

// A row of averages often comes last, and may then have no line ending.
fn unended(table: Str) -> Str { table.trim_suffix("\n") }

test "adding rows of averages never changes the picture, and each is named" (
  queries: Queries,
  added: [Averages; 2],
  is_tsv: Bool,
  missing: Missing,
) with scenarios {
  separator = if is_tsv { "\t" } else { "," }
  var lines: List<Line> = [line_of("q", [1, 2])]
  for at, cells in queries { lines.push(line_of("q{at}", cells)) }
  plain = written("query,a,b", lines, separator)

  // An id can't be repeated, and each row goes below the one before, whose line then stays put.
  rows = added.first_items(if added[0].spelled() == added[1].spelled() { 1 } else { 2 })
  var notes = "", line = 1
  for row in rows {
    line += 1 + Int(row.place) % (lines.size + 2 - line)
    padded = "{row.padding.text}{row.spelled()}{row.padding.text}"
    lines.insert(line - 2, line_of(padded, row.cells))  // The first row is on line 2.
    named = system.unquoted_line(row.spelled())
    notes.add("tiebars: left out line {line} (\"{named}\"), which looks like a row of averages\n")
  }

  table = written("query,a,b", lines, separator)
  with_tool(() => {
    without = run_command("--missing {missing.name}", input: unended(plain))
    result = run_command("--missing {missing.name}", input: unended(table))
    expect result.exit_code == 0 and result.stdout == without.stdout
    expect result.stderr == notes + without.stderr
  })
}

fn not_a_picture(path: Str) -> CommandResult {
  refused(2, "--out won't replace \"{path}\", which isn't an SVG picture")
}

test "a slip in --out doesn't destroy scores" with scenarios {
  with_tool(() => {
    // As after `grep -v all in.csv | tiebars --out in.csv`.
    write_file("in.csv", five_wins() + "all,0.5,0.4\n")
    expect run_command("--out in.csv", input: five_wins()) == not_a_picture("in.csv")
    expect read_file("in.csv") == five_wins() + "all,0.5,0.4\n"

    write_file("old.csv", "query,a,b\nq1,0.1,0.2\n")
    expect run_command("in.csv --out old.csv") == not_a_picture("old.csv")
    expect read_file("old.csv") == "query,a,b\nq1,0.1,0.2\n"
  })
}

table Opening | text: Str                                 | is_picture: Bool {
  svg         | "<svg"                                    | true
  edited      | "<?xml version='1.0'?>\n<svg/>\n"         | true
  xml         | "<?xml"                                   | true
  almost_svg  | "<sv"                                     | false
  almost_xml  | "<?xm"                                    | false
  capitals    | "<SVG>"                                   | false
  blank_line  | "\n<svg/>"                                | false
  marked      | "\u{feff}<svg/>"                          | false
  page        | "<html><svg/>"                            | false
  zero        | "\u{0}"                                   | false
  scores      | "query,all,mean\nall inclusive,0.5,0.4\n" | false
}

test "--out replaces a file just if it's empty or begins as a picture does" (
  rest: List<u8>,
  is_linked: Bool,
) with scenarios {
  opening = each(Opening.all)
  contents = if rest.is_empty() {
    copy opening.text.bytes
  } else {
    concat([opening.text, " ", rest])
  }

  table = five_wins()
  with_tool(() => {
    write_file("file", contents)
    main_host().run_function(() => file_details.make_symlink("file", "link"))
    output = if is_linked { "link" } else { "file" }
    result = run_command("--out {output}", input: table)
    if opening.is_picture {
      expect result == CommandResult {}
      expect read_file("file") == run_command("", input: table).stdout
    } else {
      expect result == not_a_picture(output)
      expect read_file_bytes("file") == contents
    }
  })
}

test "--out replaces an empty file" with scenarios {
  with_tool(() => {
    write_file("empty", "")
    expect run_command("in.csv --out empty") == CommandResult {}
    expect read_file("empty") == run_command("in.csv").stdout
  })
}

test "--out leaves a file that can't be read, even if it could be written" with scenarios {
  with_tool(() => {
    main_host().run_function(() => file_details.chmod("old.svg", 0o200))
    expect run_command("in.csv --out old.svg") == refused(
      2,
      `--out won't replace "old.svg", which isn't an SVG picture that can be read: access is denied`,
    )
    expect read_file("old.svg") == old_picture
  })
}

test "whichever look at the disk fails, scores that --out names are left as they were"
    with scenarios {
  output = each("old.csv", "link")
  failing_call = each(0..12)
  with_tool(() => {
    write_file("old.csv", five_wins())
    main_host().run_function(() => file_details.make_symlink("old.csv", "link"))
    main_host().edit_disk(disk => { disk.failing_calls = [failing_call] })
    expect run_command("--out {output}", input: samples.lucky_mean()).exit_code is 2 | 3
    main_host().edit_disk(disk => { disk.failing_calls = [] })
    expect read_file("old.csv") == five_wins()
  })
}

test "--missing zero says how many scores it filled in, for each method in order of name"
    with scenarios {
  table = "query,sparse v2,full,dense\nq1,,1,\nq2,2,1,NA\nq3,2,1,3\nq4,NA,,\n"
  with_tool(() => {
    result = run_command("--missing zero", input: table)
    expect result.exit_code == 0
    expect result.stderr.lines() == [
      "tiebars: left out query q4, which lacks a score",
      "tiebars: counted 2 missing scores of dense as 0",
      "tiebars: counted 1 missing score of sparse v2 as 0",
    ]

    expect result.stdout.count("counted as 0") == 1
    expect result.stdout.contains(">3 missing scores were counted as 0.<")
    expect result.stdout.contains("the same 3 queries.")
    expect result.stdout.contains(">1 other query was left out")
    expect run_command("--missing drop", input: table) == run_command("", input: table)
  })
}

test "--missing zero refuses to let a 0 beat a negative score, or stand for a whole method"
    with scenarios {
  with_tool(() => {
    expect run_command("--missing zero", input: "query,a,b\nq1,0.5,-0.4\nq2,0.2,NA\n") == refused(
      1,
      `can't count missing scores as 0, since a 0 would beat a negative score, such as that of "b" on query "q1"`,
    )
    expect run_command("--missing zero", input: "query,a,b\nq1,0.5,\n")
      == refused(1, `"b" has no score on any query`)
  })
}

test "with nothing to fill in, --missing zero changes nothing" with scenarios {
  table = "query,a,b\nq1,0.5,-0.4\nq2,NA,\nq3,0.1,0.1\nall,0.3,NA\n"
  with_tool(() => {
    result = run_command("--missing zero", input: table)
    expect result.exit_code == 0 and result.stderr.contains("left out query q2")
    expect result == run_command("", input: table)
  })
}

// As trec_eval -q writes it, for queries from 301 on, with other measures and the averages.
fn evaluation_lines(values: [Str], average: Str) -> List<Text> {
  var lines = List<(Text, Text, Text)>()
  for at, value in values {
    id = "{301 + at}"
    lines.extend([("num_ret", id, "1000"), ("map", id, value), ("map_cut_5", id, "0.5900")])
  }

  lines.extend([("runid", "all", "run"), ("map", "all", average)])
  lines.map(((measure, id, value)) => "{measure.pad_end(22)}\t{id}\t{value}")
}

// Saves six scores of 0.4 for one method, and five of 0.5 for the other.
fn write_uneven_runs(bm25: Str, dense: Str) {
  write_file(bm25, evaluation_lines(["0.4000"; 6], "0.4000").join("\n"))
  write_file(dense, evaluation_lines(["0.5000"; 5], "0.5000").join("\n"))
}

test "--measure draws a method for each file, under a title that names the measure" with scenarios {
  bm25 = evaluation_lines(["0.4100", "0.3000", "0.1200", "0.5500", "0.2000", "0.3300"], "0.3183")
  dense = evaluation_lines(["0.5200", "0.4700", "0.1500", "0.6000", "0.3800", "0.3400"], "0.4100")
  table = "query,bm25.v2,dense\n301,.41,.52\n302,.3,.47\n303,.12,.15\n304,.55,.6\n305,.2,.38\n"
    + "306,.33,.34\n"
  with_tool(() => {
    write_file("runs/bm25.v2.eval", bm25.join("\n"))
    write_file("runs/dense.eval", "\r\n{dense.reversed().join("\r\n")}\r\n")
    result = run_command("--measure map runs/dense.eval runs/bm25.v2.eval")
    expect result.exit_code == 0 and result.stderr == ""
    expect result.stdout.contains(">6–0–0<") and result.stdout.contains(">▲ p = 0.032<")
    expect result == run_command("--title 'Methods by average rank on map'", input: table)
  })
}

test "a query that one file doesn't list is left out, and files of one name go by their paths"
    with scenarios {
  with_tool(() => {
    write_uneven_runs("bm25/eval.txt", "dense/eval.txt")
    result = run_command("--measure map --title 'Dev set' bm25/eval.txt dense/eval.txt")
    expect result.exit_code == 0
    expect result.stderr == "tiebars: left out query 306, which lacks a score\n"
    for part in [
      "<title>Dev set<",
      ">bm25/eval.txt<",
      ">dense/eval.txt<",
      "the same 5 queries.",
      ">1 other query was left out",
    ] {
      expect result.stdout.contains(part)
    }
  })
}

test "--missing zero counts a query that one file doesn't list as 0" with scenarios {
  with_tool(() => {
    write_uneven_runs("bm25.eval", "dense.eval")
    expect run_command("--measure map --missing zero --out p.svg bm25.eval dense.eval")
      == CommandResult { stderr: "tiebars: counted 1 missing score of dense as 0\n" }
    picture = saved_picture()
    expect picture.contains("the same 6 queries.")
    expect picture.contains(">1 missing score was counted as 0.<")

    expect shown.means(picture)[0] == "dense 0.4167"
    expect shown.records(picture)[0] == "5–0–1" and shown.p_values(picture)[0] == "p = 1.000"
  })
}

test "a bad list of evaluation files exits with 2" with scenarios {
  too_few = "--measure takes two or more files, one for each method, and - can't be among them"
  (command, message): (Str, Str) = each(
    (
      "a.eval b.eval",
      "a table is one file: to read each method's evaluation file, add --measure NAME",
    ),
    ("--measure map", too_few),
    ("--measure map a.eval", too_few),
    ("--measure map a.eval - b.eval", too_few),
    ("--measure map a.eval b.eval a.eval", `"a.eval" is given twice`),
    ("--measure map a.eval c.eval", `"c.eval": no such file or folder`),
    ("--measure map a.eval b.eval --out a.eval", "--out is the input file"),
    ("--measure map a.eval b.eval --out ./b.eval", "--out is the input file"),
  )

  // These begin as a picture does, so only being inputs keeps them from being replaced.
  text = "<svg 1 0.5\nmap 1 0.5\n"
  with_tool(() => {
    write_file("a.eval", text)
    write_file("b.eval", text)
    expect run_command(command) == refused(2, message)
    expect read_file("a.eval") == text and read_file("b.eval") == text
  })
}

test "a bad evaluation file is named, and exits with 1 whatever --missing says" with scenarios {
  missing = each(Missing.all)
  (text, message): (Str, Str) = each(
    ("map 1 0.5\n\nP_5 2\n", "line 3: expected 3 fields (measure, query id, value), but found 2"),
    ("map 1 high\n", `line 1: the score isn't a finite number: "high"`),
    ("map 1 0.5\nmap 2 0.3\nmap 1 0.5\n", `line 3: query "1" appears twice`),
    (
      "recip_rank 1 0.5\nrecip_rank 2 1.0\nP_5 2 0.2\nmap all 0.3\n",
      `no query has a score for "map". Its measures per query are: P_5, recip_rank`,
    ),
    (
      "map all 0.3\n",
      `no query has a score for "map". It has no measures per query, which trec_eval -q would write`,
    ),
  )

  with_tool(() => {
    write_file("a.eval", "map 1 0.5\nmap 2 0.4\n")
    write_file("runs/b.eval", text)
    expect run_command("--measure map --missing {missing.name} a.eval runs/b.eval -o old.svg")
      == refused(1, "runs/b.eval: {message}")
    expect read_file("old.svg") == old_picture
  })
}

table Listing | value: Str? | cell: Str {
  low         | "0.2500"    | ".25"
  unlisted    | none        | ""
  high        | "0.7000"    | "0.7"
  missing     | "NaN"       | "NA"
  zero        | "0.0000"    | "0"
  top         | "1.0000"    | "1"
  minus_zero  | "-0.0000"   | "-0"
  negative    | "-0.1000"   | "-.1"
}

const run_paths: List<Text> = ["runs/b.v2.eval", "a  z.txt", "more.runs/C"]

// Writes each column to its evaluation file in any order, and returns the table that they make.
fn write_drawn_runs(edit rng: random.Rng) -> Text {
  // If most tables had a negative score, few would have their gaps filled in.
  kinds = Listing.all.first_items(1 + rng.below(Listing.all.size))
  var table = "query,b.v2,a  z,C\n"
  var files: List<Text> = List.filled_by(3, _ => "runid all x\nP_5 0 0.2\nP_5 other 0.2\n")
  for id in List.filled_by(rng.below(13), at => "{at * 7}") + ["all"] {
    row = List.filled_by(3, _ => kinds[rng.below(kinds.size)])
    if row.all(listing => listing is :unlisted) { continue }
    table.add("{id},{row.map(listing => listing.cell).join(",")}\n")
    for method, listing in row {
      if listing.value is some(value) { files[method].add("\nmap\t{id} {value}") }
    }
  }

  for method, path in run_paths {
    var lines = files[method].lines()
    rng.shuffle(edit lines)
    write_file(path, lines.join("\n"))
  }

  table
}

test "evaluation files give the picture of their table, in any order of files and lines"
    with scenarios {
  with_tool(() => {
    var rng = random.new(1), paths = run_paths, printed = ""
    for seed in 0..150 {
      table = write_drawn_runs(edit rng)
      rng.shuffle(edit paths)
      for missing in Missing.all {
        options = "--missing {missing.name} --title T --shuffles 99 --seed {seed}"
        from_table = run_command(options, input: table)
        from_files = run_command("{options} --measure map '{paths.join("' '")}'")
        expect from_files.exit_code == from_table.exit_code
        expect from_files.stdout == from_table.stdout
        if from_table.exit_code == 0 {
          expect from_files.stderr.lines()
            == from_table.stderr.lines().filter(line => not line.ends_with("a row of averages"))
        }

        printed.add(from_files.stderr)
      }
    }

    // The drawn scores reach each way that a gap can end.
    for outcome in [
      "left out query",
      "lacks a score\ntiebars: counted",
      "would beat a negative score",
      "no query has a score for every method",
      `no query has a score for "map"`,
    ] {
      expect printed.contains(outcome)
    }
  })
}

test "--top draws the leaders of a table, and names the rest" with scenarios {
  rows = List.filled_by(16, at => "q{at + 1},0.{10 + at},0.{30 + at},0.{50 + at}\n")
  with_tool(() => {
    write_file("in.csv", "query,tfidf,bm25,dense\n" + rows.join(""))
    expect run_command("--top 2 --out p.svg in.csv")
      == CommandResult { stderr: "tiebars: tfidf is outside the top 2\n" }
    picture = saved_picture()
    expect shown.placed(picture) == ["dense 1.00", "bm25 2.00"]
    expect shown.ticks(picture) == ["1", "1.5", "2"]
    expect not picture.contains("class='bar'") and not picture.contains("tfidf")
    expect shown.records(picture) == ["16–0–0", "0–0–16"]
  })
}

test "--top works on evaluation files, and counts a score that's filled in for any method"
    with scenarios {
  with_tool(() => {
    ids = List.filled_by(16, at => 301 + at)
    write_file("tfidf.eval", ids.filter(id => id != 304).map(id => "map\t{id}\t0.1000\n").join(""))
    write_file("dense.eval", ids.map(id => "map\t{id}\t0.{6 - id % 2}000\n").join(""))
    write_file("bm25.eval", ids.map(id => "map\t{id}\t0.{5 + id % 2}000\n").join(""))
    files = "tfidf.eval dense.eval bm25.eval"
    expect run_command("--measure map --missing zero --top 2 --out p.svg {files}")
      == CommandResult {
        stderr: "tiebars: counted 1 missing score of tfidf as 0\ntiebars: tfidf is outside the top 2\n",
      }

    picture = saved_picture()
    expect shown.placed(picture) == ["bm25 1.50", "dense 1.50"]
      and picture.count("class='bar'") == 1
    expect shown.records(picture) == ["8–0–8", "8–0–8"]
    expect picture.contains(">1 missing score was counted as 0.<")
  })
}

test "a method outside the top still takes its ranks, and still has a query left out"
    with scenarios {
  table = samples.table_text("bm25,tfidf,dense", [(5, "0.50,0.52,0.51"), (15, "0.50,0.10,0.70")])
  with_tool(() => {
    expect run_command("--top 2 --out p.svg", input: table + "q21,0.90,NA,0.10\n")
      == CommandResult {
        stderr: "tiebars: left out query q21, which lacks a score\ntiebars: tfidf is outside the top 2\n",
      }

    picture = saved_picture()
    expect shown.placed(picture) == ["dense 1.25", "bm25 2.25"]
    expect shown.ticks(picture) == ["1", "1.5", "2", "2.5", "3"]
    expect picture.contains("the same 20 queries.")
    expect picture.contains(">1 other query was left out")
  })
}

const three_methods = "query,a,b,c\nq1,0.5,0.4,0.1\nq2,0.2,0.3,0.3\nq3,0.6,0.1,0.2\n"

test "a --top that leaves no method out changes nothing, however large it is" with scenarios {
  top = each("3", "+3", "50", "99999999999999999999")
  with_tool(() => {
    full = run_command("", input: three_methods)
    expect full.exit_code == 0 and run_command("--top {top}", input: three_methods) == full

    write_file("a.eval", "map 1 0.5\nmap 2 0.4\n")
    write_file("b.eval", "map 1 0.3\nmap 2 0.4\n")
    both = run_command("--measure map a.eval b.eval")
    expect both.exit_code == 0 and run_command("--top {top} --measure map a.eval b.eval") == both
  })
}

test "--top takes only a whole number from 2 up" with scenarios {
  top = each("1", "0", "-2", "2.5", "2e1", "two", "", "+", "++2", "-99999999999999999999")
  with_tool(() => {
    expect run_command("--top={top}", input: three_methods)
      == refused(2, "--top has to be a whole number, at least 2 (see --help)")
  })
}

test "--top doesn't lower the shuffles that are needed, and a failed run names no method"
    with scenarios {
  options = each("--shuffles 59", "-o missing/out.svg")
  with_tool(() => {
    failed = run_command("in.csv {options}")
    expect failed.exit_code != 0 and run_command("in.csv --top 2 {options}") == failed
  })
}

// Scores take three values, so that the cut often falls between equal average ranks.
test "--top draws the first methods of the full picture, and names the others in order" (
  seed: Int,
  missing: Missing,
) with scenarios {
  var rng = random.new(seed), table = "query,e,run b,d,a,c\nfirst,1,1,1,1,1\n"
  for query in 0..rng.below(6) {
    row = List.filled_by(5, _ => if rng.below(12) == 0 { "NA" } else { "{rng.below(3)}" })
    table.add("q{query},{row.join(",")}\n")
  }

  with_tool(() => {
    full = run_command("--missing {missing.name}", input: table)
    order = shown.placed(full.stdout)
    expect order.size == 5
    for top in 2..5 {
      result = run_command("--missing {missing.name} --top {top}", input: table)
      expect result.exit_code == 0 and shown.placed(result.stdout) == order[..top]
      named = order[top..].map(at => "tiebars: {at.cut_last(' ').0} is outside the top {top}\n")
      expect result.stderr == full.stderr + named.join("")
    }
  })
}

test "a TSV's quotes are all plain text if one doesn't fit CSV, wherever that one is"
    with scenarios {
  alike: List<Str> = each([`"new york"`, "new york"], ["new york", `"new york"`])
  var ids = copy alike
  ids.insert(each(0..=2), `27" monitor`)
  with_tool(() => {
    result = run_command("", input: written("query,a,b", wins(ids), "\t"))
    expect result.exit_code == 0 and result.stdout.contains("the same 3 queries.")
    expect result == run_command("", input: written("query,a,b", wins(["q1", "q2", "q3"]), "\t"))
    expect run_command("", input: written("query,a,b", wins(alike), "\t"))
      == refused(1, `line 3: query "new york" appears twice`)
  })
}

test "evaluation files that are joined from parts with byte-order marks keep every query"
    with scenarios {
  with_tool(() => {
    for (path, score) in [("a.eval", "0.5000"), ("b.eval", "0.4000")] {
      lines = List.filled_by(6, at => "map\t{301 + at}\t{score}\n")
      write_file(path, "\u{feff}{lines[..3].join("")}\u{feff}{lines[3..].join("")}")
    }

    result = run_command("--measure map a.eval b.eval")
    expect result.exit_code == 0 and result.stderr == ""
    expect result.stdout.contains("the same 6 queries.") and result.stdout.contains(">▲ p = 0.032<")
  })
}

// A part that has no lines leaves its mark next to the following part's.
type MarkCount = Int where 0 <= it <= 2

fn with_marks(lines: [Str], counts: [MarkCount]) -> Text {
  List.filled_by(lines.size, at => "{"\u{feff}".repeat(counts[at])}{lines[at]}\n").join("")
}

table TableRow | text: Str {
  first        | "q1,1,2"
  second       | "q2,3,1"
  quoted       | `"q1",4,2`
  padded       | " q0,2,2"
  two_lines    | "\"two\nlines\",1,0"
  stray_quote  | `27" monitor,1,0`
  gap          | "q3,1,NA"
  averages     | "all,1,2"
  no_id        | ",1,2"
  blank        | ""
  header       | "query,1,2"
}

test "byte-order marks at the start of a table's rows change no answer" (
  rows: [TableRow; 4],
  counts: [MarkCount; 5],
  is_tsv: Bool,
  is_header_quoted: Bool,
) with scenarios {
  header = if is_header_quoted { `"query","1","2"` } else { "query,1,2" }
  texts = [header] + rows.map(row => row.text)
  separator = if is_tsv { "\t" } else { "," }
  marked = with_marks(texts, counts).replace(",", separator)
  with_tool(() => {
    expect run_command("", input: marked) == run_command("", input: marked.replace("\u{feff}", ""))
  })
}

table EvaluationLine | text: Str {
  first              | "map 1 0.5"
  second             | "map\t2\t0.1"
  indented           | " map 3 0.7"
  other_measure      | "P_5 1 0.2"
  averages           | "map all 0.3"
  short              | " 4 0.5"
  blank              | ""
}

test "byte-order marks at the start of an evaluation file's lines change no answer" (
  lines: [EvaluationLine; 3],
  counts: [MarkCount; 3],
) with scenarios {
  marked = with_marks(lines.map(line => line.text), counts)
  with_tool(() => {
    write_file("a.eval", "map 1 0.4\nmap 2 0.4\nmap 3 0.4\n")
    write_file("b.eval", marked.replace("\u{feff}", ""))
    unmarked = run_command("--measure map a.eval b.eval")
    write_file("b.eval", marked)
    expect run_command("--measure map a.eval b.eval") == unmarked
  })
}

test "a quoted row of averages is left out of a TSV whose quotes are plain text" with scenarios {
  header = `"query","a","b"`
  ids: List<Str> = [`"27\" monitor"`, `"q2"`, `"q3"`, `"q4"`, `"q5"`, `"mean"`]
  with_tool(() => {
    result = run_command("", input: written(header, wins(ids), "\t"))
    expect result.stderr
      == "tiebars: left out line 7 (\"mean\"), which looks like a row of averages\n"
    expect result.stdout.contains("the same 5 queries.") and result.stdout.contains(">p = 0.063<")
    expect result.stdout.count("class='bar'") == 1 and result.exit_code == 0
    expect result.stdout == run_command("", input: written(header, wins(ids[..5]), "\t")).stdout
  })
}

// A table's header and ids, in each way that its quotes can be read.
table Style     | separator: Str | header: Str       | id: Str {
  bare_csv      | ","            | "query,a,b"       | "q"
  quoted_csv    | ","            | `"query","a","b"` | `"27"" monitor"`
  bare_tsv      | "\t"           | "query,a,b"       | "q"
  quoted_tsv    | "\t"           | `"query","a","b"` | "\"two\nlines\""
  backslash_tsv | "\t"           | `"query","a","b"` | `"27\" monitor"`
  unclosed_tsv  | "\t"           | `query,"a",b`     | `"new york`
}

test "a row of averages changes no picture, however it and its table are quoted" (
  row: Averages,
  inner: Padding,
  is_quoted: Bool,
) with scenarios {
  style = each(Style.all)
  quote = if is_quoted { "\"" } else { "" }

  // Only a TSV may have a space outside a cell's quotes.
  outer = if style.separator == "\t" { row.padding.text } else { "" }
  id = "{outer}{quote}{inner.text}{row.spelled()}{inner.text}{quote}{outer}"

  var lines: List<Line> = [line_of(style.id, [2, 1]), line_of("r", [2, 1])]
  plain = written(style.header, lines, style.separator)
  lines.insert(Int(row.place) % 3, line_of(id, row.cells))
  table = written(style.header, lines, style.separator)
  with_tool(() => {
    result = run_command("", input: unended(table))
    expect result.exit_code == 0 and result.stdout == run_command("", input: unended(plain)).stdout
    expect result.stderr.lines() is [note] and note.ends_with("looks like a row of averages")
  })
}

test "a quoted line of averages in an evaluation file changes no answer" (row: Averages)
    with scenarios {
  with_tool(() => {
    write_file("a.eval", "map 1 0.5\n")
    write_file("b.eval", "map 1 0.4\n")
    without = run_command("--measure map a.eval b.eval")
    write_file("b.eval", "map 1 0.4\nmap \"{row.spelled()}\" 0.4\n")
    expect without.exit_code == 0 and run_command("--measure map a.eval b.eval") == without
  })
}

test "a joined table's second header is refused, even if the methods' names are numbers"
    with scenarios {
  ids = List.filled_by(12, at => "q{at + 1}")
  parts = ids.chunks(6).map(part => written("query,10,100", wins(part.map(id => id[..]))))
  with_tool(() => {
    expect run_command("", input: parts.join("")) == refused(1, "line 8 repeats the header")

    first = written("\u{feff}query,0.9,1.2", wins(["q1", "q2", "q3"]))
    write_file("folds.csv", first + written("\u{feff}query,1.2,0.9", wins(["q4", "q5"])))
    expect run_command("folds.csv") == refused(1, "line 5 repeats the header")

    lookalikes = run_command("", input: "query,0,1\nquery,1,1\nq2,0,1\nq3,1,0\nq4,0,1\n")
    expect lookalikes.exit_code == 0 and lookalikes.stdout.contains("the same 4 queries.")
  })
}

test "a sweep's methods keep the settings in their files' names" with scenarios {
  table = "query,bm25_k0.9,bm25_k1.2_rm3,bm25_k1.5\n1,0.5,0.6,0.3\n2,0.4,0.7,0.4\n"
  with_tool(() => {
    write_file("runs/bm25_k0.9", "map 1 0.5\nmap 2 0.4\n")
    write_file("runs/bm25_k1.2_rm3", "map 1 0.6\nmap 2 0.7\n")
    write_file("runs/bm25_k1.5.eval", "map 1 0.3\nmap 2 0.4\n")
    result = run_command("--measure map runs/bm25_k0.9 runs/bm25_k1.2_rm3 runs/bm25_k1.5.eval")
    expect shown.placed(result.stdout) == ["bm25_k1.2_rm3 1.00", "bm25_k0.9 2.25", "bm25_k1.5 2.75"]
    expect result == run_command("--title 'Methods by average rank on map'", input: table)
  })
}
