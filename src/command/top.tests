// Drawing only the leaders, with --top.
import random
import server/scenarios { CommandResult, run_command, write_file }
import /src/main { refused, saved_picture, with_tool }
import /src/samples
import /src/scores { Missing }
import /src/shown

test "--top draws the leaders of a table, and names the rest" with scenarios {
  rows = List.filled_by(16, at => "q{at + 1},0.{10 + at},0.{30 + at},0.{50 + at}\n")
  with_tool(() => {
    write_file("in.csv", "query,tfidf,bm25,dense\n" + rows.join(""))
    expect run_command("--top 2 --out p.svg in.csv")
      == CommandResult { stderr: "tiebars: tfidf is outside the top 2\n" }
    picture = saved_picture()
    expect shown.placed(picture) == ["dense 1.00", "bm25 2.00"]
    expect shown.ticks(picture) == ["1", "1.5", "2"]
    expect not picture.contains("class='bar'") and not picture.contains("tfidf")
    expect shown.records(picture) == ["16–0–0", "0–0–16"]
  })
}

test "--top works on evaluation files, and counts a score that's filled in for any method"
    with scenarios {
  with_tool(() => {
    ids = List.filled_by(16, at => 301 + at)
    write_file("tfidf.eval", ids.filter(id => id != 304).map(id => "map\t{id}\t0.1000\n").join(""))
    write_file("dense.eval", ids.map(id => "map\t{id}\t0.{6 - id % 2}000\n").join(""))
    write_file("bm25.eval", ids.map(id => "map\t{id}\t0.{5 + id % 2}000\n").join(""))
    files = "tfidf.eval dense.eval bm25.eval"
    expect run_command("--measure map --missing zero --top 2 --out p.svg {files}")
      == CommandResult {
        stderr: "tiebars: counted 1 missing score of tfidf as 0\ntiebars: tfidf is outside the top 2\n",
      }

    picture = saved_picture()
    expect shown.placed(picture) == ["bm25 1.50", "dense 1.50"]
      and picture.count("class='bar'") == 1
    expect shown.records(picture) == ["8–0–8", "8–0–8"]
    expect picture.contains(">1 missing score was counted as 0.<")
  })
}

test "a method outside the top still takes its ranks, and still has a query left out"
    with scenarios {
  table = samples.table_text("bm25,tfidf,dense", [(5, "0.50,0.52,0.51"), (15, "0.50,0.10,0.70")])
  with_tool(() => {
    expect run_command("--top 2 --out p.svg", input: table + "q21,0.90,NA,0.10\n")
      == CommandResult {
        stderr: "tiebars: left out query q21, which lacks a score\ntiebars: tfidf is outside the top 2\n",
      }

    picture = saved_picture()
    expect shown.placed(picture) == ["dense 1.25", "bm25 2.25"]
    expect shown.ticks(picture) == ["1", "1.5", "2", "2.5", "3"]
    expect picture.contains("the same 20 queries.")
    expect picture.contains(">1 other query was left out")
  })
}

const three_methods = "query,a,b,c\nq1,0.5,0.4,0.1\nq2,0.2,0.3,0.3\nq3,0.6,0.1,0.2\n"

test "a --top that leaves no method out changes nothing, however large it is" with scenarios {
  top = each("3", "+3", "50", "99999999999999999999")
  with_tool(() => {
    full = run_command("", input: three_methods)
    expect full.exit_code == 0 and run_command("--top {top}", input: three_methods) == full

    write_file("a.eval", "map 1 0.5\nmap 2 0.4\n")
    write_file("b.eval", "map 1 0.3\nmap 2 0.4\n")
    both = run_command("--measure map a.eval b.eval")
    expect both.exit_code == 0 and run_command("--top {top} --measure map a.eval b.eval") == both
  })
}

test "--top takes only a whole number from 2 up" with scenarios {
  top = each("1", "0", "-2", "2.5", "2e1", "two", "", "+", "++2", "-99999999999999999999")
  with_tool(() => {
    expect run_command("--top={top}", input: three_methods)
      == refused(2, "--top has to be a whole number, at least 2 (see --help)")
  })
}

test "--top doesn't lower the shuffles that are needed, and a failed run names no method"
    with scenarios {
  options = each("--shuffles 59", "-o missing/out.svg")
  with_tool(() => {
    failed = run_command("in.csv {options}")
    expect failed.exit_code != 0 and run_command("in.csv --top 2 {options}") == failed
  })
}

// Scores take three values, so that the cut often falls between equal average ranks.
test "--top draws the first methods of the full picture, and names the others in order" (
  seed: Int,
  missing: Missing,
) with scenarios {
  var rng = random.new(seed), table = "query,e,run b,d,a,c\nfirst,1,1,1,1,1\n"
  for query in 0..rng.below(6) {
    row = List.filled_by(5, _ => if rng.below(12) == 0 { "NA" } else { "{rng.below(3)}" })
    table.add("q{query},{row.join(",")}\n")
  }

  with_tool(() => {
    full = run_command("--missing {missing.name}", input: table)
    order = shown.placed(full.stdout)
    expect order.size == 5
    for top in 2..5 {
      result = run_command("--missing {missing.name} --top {top}", input: table)
      expect result.exit_code == 0 and shown.placed(result.stdout) == order[..top]
      named = order[top..].map(at => "tiebars: {at.cut_last(' ').0} is outside the top {top}\n")
      expect result.stderr == full.stderr + named.join("")
    }
  })
}
