// Reading an evaluation file for each method, with --measure.
import random
import server/scenarios { CommandResult, read_file, run_command, write_file }
import /src/main { old_picture, refused, saved_picture, with_tool }
import /src/scores { Missing }
import /src/shown

// As trec_eval -q writes it, for queries from 301 on, with other measures and the averages.
fn evaluation_lines(values: [Str], average: Str) -> List<Text> {
  var lines = List<(Text, Text, Text)>()
  for at, value in values {
    id = "{301 + at}"
    lines.extend([("num_ret", id, "1000"), ("map", id, value), ("map_cut_5", id, "0.5900")])
  }

  lines.extend([("runid", "all", "run"), ("map", "all", average)])
  lines.map(((measure, id, value)) => "{measure.pad_end(22)}\t{id}\t{value}")
}

test "--measure draws a method for each file, under a title that names the measure" with scenarios {
  bm25 = evaluation_lines(["0.4100", "0.3000", "0.1200", "0.5500", "0.2000", "0.3300"], "0.3183")
  dense = evaluation_lines(["0.5200", "0.4700", "0.1500", "0.6000", "0.3800", "0.3400"], "0.4100")
  table = "query,bm25.v2,dense\n301,.41,.52\n302,.3,.47\n303,.12,.15\n304,.55,.6\n305,.2,.38\n"
    + "306,.33,.34\n"
  with_tool(() => {
    write_file("runs/bm25.v2.eval", bm25.join("\n"))
    write_file("runs/dense.eval", "\r\n{dense.reversed().join("\r\n")}\r\n")
    result = run_command("--measure map runs/dense.eval runs/bm25.v2.eval")
    expect result.exit_code == 0 and result.stderr == ""
    expect result.stdout.contains(">6–0–0<") and result.stdout.contains(">▲ p = 0.032<")
    expect result == run_command("--title 'Methods by average rank on map'", input: table)
  })
}

test "a sweep's methods keep the settings in their files' names" with scenarios {
  table = "query,bm25_k0.9,bm25_k1.2_rm3,bm25_k1.5\n1,0.5,0.6,0.3\n2,0.4,0.7,0.4\n"
  with_tool(() => {
    write_file("runs/bm25_k0.9", "map 1 0.5\nmap 2 0.4\n")
    write_file("runs/bm25_k1.2_rm3", "map 1 0.6\nmap 2 0.7\n")
    write_file("runs/bm25_k1.5.eval", "map 1 0.3\nmap 2 0.4\n")
    result = run_command("--measure map runs/bm25_k0.9 runs/bm25_k1.2_rm3 runs/bm25_k1.5.eval")
    expect shown.placed(result.stdout) == ["bm25_k1.2_rm3 1.00", "bm25_k0.9 2.25", "bm25_k1.5 2.75"]
    expect result == run_command("--title 'Methods by average rank on map'", input: table)
  })
}

// Saves six scores of 0.4 for one method, and five of 0.5 for the other.
fn write_uneven_runs(bm25: Str, dense: Str) {
  write_file(bm25, evaluation_lines(["0.4000"; 6], "0.4000").join("\n"))
  write_file(dense, evaluation_lines(["0.5000"; 5], "0.5000").join("\n"))
}

test "a query that one file doesn't list is left out, and files of one name go by their paths"
    with scenarios {
  with_tool(() => {
    write_uneven_runs("bm25/eval.txt", "dense/eval.txt")
    result = run_command("--measure map --title 'Dev set' bm25/eval.txt dense/eval.txt")
    expect result.exit_code == 0
    expect result.stderr == "tiebars: left out query 306, which lacks a score\n"
    for part in [
      "<title>Dev set<",
      ">bm25/eval.txt<",
      ">dense/eval.txt<",
      "the same 5 queries.",
      ">1 other query was left out",
    ] {
      expect result.stdout.contains(part)
    }
  })
}

test "--missing zero counts a query that one file doesn't list as 0" with scenarios {
  with_tool(() => {
    write_uneven_runs("bm25.eval", "dense.eval")
    expect run_command("--measure map --missing zero --out p.svg bm25.eval dense.eval")
      == CommandResult { stderr: "tiebars: counted 1 missing score of dense as 0\n" }
    picture = saved_picture()
    expect picture.contains("the same 6 queries.")
    expect picture.contains(">1 missing score was counted as 0.<")

    expect shown.means(picture)[0] == "dense 0.4167"
    expect shown.records(picture)[0] == "5–0–1" and shown.p_values(picture)[0] == "p = 1.000"
  })
}

test "a bad list of evaluation files exits with 2" with scenarios {
  too_few = "--measure takes two or more files, one for each method, and - can't be among them"
  (command, message): (Str, Str) = each(
    (
      "a.eval b.eval",
      "a table is one file: to read each method's evaluation file, add --measure NAME",
    ),
    ("--measure map", too_few),
    ("--measure map a.eval", too_few),
    ("--measure map a.eval - b.eval", too_few),
    ("--measure map a.eval b.eval a.eval", `"a.eval" is given twice`),
    ("--measure map a.eval c.eval", `"c.eval": no such file or folder`),
    ("--measure map a.eval b.eval --out a.eval", "--out is the input file"),
    ("--measure map a.eval b.eval --out ./b.eval", "--out is the input file"),
  )

  // These begin as a picture does, so only being inputs keeps them from being replaced.
  text = "<svg 1 0.5\nmap 1 0.5\n"
  with_tool(() => {
    write_file("a.eval", text)
    write_file("b.eval", text)
    expect run_command(command) == refused(2, message)
    expect read_file("a.eval") == text and read_file("b.eval") == text
  })
}

test "a bad evaluation file is named, and exits with 1 whatever --missing says" with scenarios {
  missing = each(Missing.all)
  (text, message): (Str, Str) = each(
    ("map 1 0.5\n\nP_5 2\n", "line 3: expected 3 fields (measure, query id, value), but found 2"),
    ("map 1 high\n", `line 1: the score isn't a finite number: "high"`),
    ("map 1 0.5\nmap 2 0.3\nmap 1 0.5\n", `line 3: query "1" appears twice`),
    (
      "recip_rank 1 0.5\nrecip_rank 2 1.0\nP_5 2 0.2\nmap all 0.3\n",
      `no query has a score for "map". Its measures per query are: P_5, recip_rank`,
    ),
    (
      "map all 0.3\n",
      `no query has a score for "map". It has no measures per query, which trec_eval -q would write`,
    ),
  )

  with_tool(() => {
    write_file("a.eval", "map 1 0.5\nmap 2 0.4\n")
    write_file("runs/b.eval", text)
    expect run_command("--measure map --missing {missing.name} a.eval runs/b.eval -o old.svg")
      == refused(1, "runs/b.eval: {message}")
    expect read_file("old.svg") == old_picture
  })
}

table Listing | value: Str? | cell: Str {
  low         | "0.2500"    | ".25"
  unlisted    | none        | ""
  high        | "0.7000"    | "0.7"
  missing     | "NaN"       | "NA"
  zero        | "0.0000"    | "0"
  top         | "1.0000"    | "1"
  minus_zero  | "-0.0000"   | "-0"
  negative    | "-0.1000"   | "-.1"
}

const run_paths: List<Text> = ["runs/b.v2.eval", "a  z.txt", "more.runs/C"]

// Writes each column to its evaluation file in any order, and returns the table that they make.
fn write_drawn_runs(edit rng: random.Rng) -> Text {
  // If most tables had a negative score, few would have their gaps filled in.
  kinds = Listing.all.first_items(1 + rng.below(Listing.all.size))
  var table = "query,b.v2,a  z,C\n"
  var files: List<Text> = List.filled_by(3, _ => "runid all x\nP_5 0 0.2\nP_5 other 0.2\n")
  for id in List.filled_by(rng.below(13), at => "{at * 7}") + ["all"] {
    row = List.filled_by(3, _ => kinds[rng.below(kinds.size)])
    if row.all(listing => listing is :unlisted) { continue }
    table.add("{id},{row.map(listing => listing.cell).join(",")}\n")
    for method, listing in row {
      if listing.value is some(value) { files[method].add("\nmap\t{id} {value}") }
    }
  }

  for method, path in run_paths {
    var lines = files[method].lines()
    rng.shuffle(edit lines)
    write_file(path, lines.join("\n"))
  }

  table
}

test "evaluation files give the picture of their table, in any order of files and lines"
    with scenarios {
  with_tool(() => {
    var rng = random.new(1), paths = run_paths, printed = ""
    for seed in 0..150 {
      table = write_drawn_runs(edit rng)
      rng.shuffle(edit paths)
      for missing in Missing.all {
        options = "--missing {missing.name} --title T --shuffles 99 --seed {seed}"
        from_table = run_command(options, input: table)
        from_files = run_command("{options} --measure map '{paths.join("' '")}'")
        expect from_files.exit_code == from_table.exit_code
        expect from_files.stdout == from_table.stdout
        if from_table.exit_code == 0 {
          expect from_files.stderr.lines()
            == from_table.stderr.lines().filter(line => not line.ends_with("a row of averages"))
        }

        printed.add(from_files.stderr)
      }
    }

    // The drawn scores reach each way that a gap can end.
    for outcome in [
      "left out query",
      "lacks a score\ntiebars: counted",
      "would beat a negative score",
      "no query has a score for every method",
      `no query has a score for "map"`,
    ] {
      expect printed.contains(outcome)
    }
  })
}
