// Whole answers, byte for byte. A change to the picture's layout means saving recorded/ again.
import server/scenarios { CommandResult, run_command }
import /src/main { refused, with_tool }
import /src/samples

const alpha_and_title: [u8] = embed "recorded/alpha_and_title.svg"
const sampled: [u8] = embed "recorded/sampled.svg"
const hidden_tie: [u8] = embed "recorded/hidden_tie.svg"
const reversal_at_foot: [u8] = embed "recorded/reversal_at_foot.svg"
const quoted_tsv: [u8] = embed "recorded/quoted_tsv.svg"
const blank_header: [u8] = embed "recorded/blank_header.svg"

fn drew(picture: [u8], stderr: Str = "") -> CommandResult {
  CommandResult { stdout: picture.utf8() else panic("a picture is UTF-8"), stderr }
}

test "a p-value that equals --alpha, with markup in the title and commas in the names"
    with scenarios {
  table = "query|BM25 (k1=0.9, b=0.4)|BM25 (k1=1.2, b=0.75)\n"
    + List.filled_by(6, at => "q0{at + 1}|0.3|0.2\n").join("")
  with_tool(() => {
    expect run_command("--alpha 0.03125 --title 'P@10 <dev> & test'", input: table)
      == drew(alpha_and_title)
  })
}

test "a sampled p-value, from a table with semicolons" with scenarios {
  table = samples.table_text("a,b", [(24, "1,0"), (16, "0,1")]).replace(",", ";")
  with_tool(() => {
    expect run_command("--shuffles 999 --seed 7", input: table) == drew(sampled)
  })
}

test "a tie that no bar can show" with scenarios {
  with_tool(() => {
    expect run_command("", input: samples.hidden_tie()) == drew(hidden_tie)
  })
}

test "a reversal outside the top" with scenarios {
  table = samples.table_text("a,b,often,big", [(20, "3,2,0.51,0.5"), (15, "3,2,0.1,0.9")])
  with_tool(() => {
    expect run_command("--top 2", input: table) == drew(
      reversal_at_foot,
      "tiebars: often is outside the top 2\ntiebars: big is outside the top 2\n",
    )
  })
}

test "too few shuffles, even where every test would be exact" with scenarios {
  with_tool(() => {
    expect run_command("--shuffles 59", input: "query,a,b,c\nq1,0.5,0.4,0.1\n") == refused(
      2,
      "too few shuffles to show any difference among 3 pairs of methods: --shuffles must be at least 60",
    )
  })
}

test "a quoted TSV with a name on two lines, a byte-order mark and a padded row of averages"
    with scenarios {
  table = """
    "query"\t"dense
    v2"\t"bm25"
    \u{feff}"27"" monitor"\t0.5\t0.4
     "Mean" \t0.1\t0.9
    "q2"\t0.5\t0.4

    """
  with_tool(() => {
    expect run_command("", input: table) == drew(
      quoted_tsv,
      "tiebars: left out line 4 (\"Mean\"), which looks like a row of averages\n",
    )
  })
}

test "a CSV with two stray quotes" with scenarios {
  table = "query,a,b\n\"new york,0.5,0.4\nparis,0.5,0.4\nmonitor 27\",0.5,0.4\n"
  with_tool(() => {
    expect run_command("", input: table)
      == refused(1, "line 2: a quote in the query's id isn't closed until a later row")
  })
}

test "a second header with a blank first cell" with scenarios {
  with_tool(() => {
    expect run_command("", input: ",10,100\nq1,0.5,0.4\nq2,0.5,0.4\n,10,100\nq3,0.5,0.4\n")
      == drew(blank_header, "tiebars: left out line 4 (\"\"), which looks like a row of averages\n")
  })
}
