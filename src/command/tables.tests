// Reading a table, and refusing a bad one.
import random
import server/scenarios { read_file, run_command, write_file }
import /src/main { old_picture, refused, with_tool }
import /src/samples { five_wins, wins, written }

// Scores take three values, so that methods often tie on a query and sometimes on average rank.
test "the order of rows and columns doesn't change the picture" (seed: Int) with scenarios {
  var rng = random.new(seed)
  var rows: List<List<Text>> = List.filled_by(20, query => [
    "q{query}",
    "0.{rng.below(3) + 1}",
    "0.{rng.below(3)}",
    "0.{rng.below(3)}",
  ])
  header: List<Text> = ["query", "a", "b", "c"]
  first = ([header] + rows).map(row => row.join(",")).join("\n")
  rng.shuffle(edit rows)
  second = ([header] + rows).map(row => "{row[0]},{row[3]},{row[1]},{row[2]}").join("\n")

  with_tool(() => {
    picture = run_command("--shuffles 500 --seed={seed}", input: first)
    expect picture.exit_code == 0
    expect run_command("--shuffles 500 --seed={seed}", input: second) == picture
  })
}

test "a bad table exits with 1, and leaves the old picture" with scenarios {
  with_tool(() => {
    expect run_command("-o old.svg", input: "query,a,b\nq,1,x\n")
      == refused(1, `line 2: the score of "b" isn't a finite number: "x"`)
    expect read_file("old.svg") == old_picture
    expect run_command("", input: "query,a,b\n") == refused(1, "there are no queries")
    expect run_command("", input: "query,a,b\n\"q,1,2\n").exit_code == 1
  })
}

test "a refused table is told what's wrong with it" with scenarios {
  (table, message): (Text, Str) = each(
    ("query,a\n", "the first row must name the query column, and then at least two methods"),
    ("query,a,,c\n", "column 3 has no method's name"),
    ("query,a,a\n", `two methods are named "a"`),
    ("query,a,b\nq,1\n", "line 2: expected 3 cells, but found 2"),
    ("query,a,b\nq,1,2\n q ,3,4\n", `line 3: query "q" appears twice`),
    (
      "query,a,b\n\"q,1,2\nr\",3,4\n",
      "line 2: a quote in the query's id isn't closed until a later row",
    ),
    ("query,a,b\nq,1,\n", "no query has a score for every method"),
    ("query,a,b\nq,1,\nall,1,2\n", "no query has a score for every method"),
    (
      "query,a,b\n Mean ,0.5,0.4\nAVG,0.5,0.4\n,0.5,0.4\namean,0.5,NA\naverage,0.5,0.4\n",
      "there are no queries",
    ),
    (five_wins() + "all,0.5,high\n", `line 7: the score of "b" isn't a finite number: "high"`),
  )

  with_tool(() => { expect run_command("", input: table) == refused(1, message) })
}

test "a TSV's quotes are all plain text if one doesn't fit CSV, wherever that one is"
    with scenarios {
  alike: List<Str> = each([`"new york"`, "new york"], ["new york", `"new york"`])
  var ids = copy alike
  ids.insert(each(0..=2), `27" monitor`)
  with_tool(() => {
    result = run_command("", input: written("query,a,b", wins(ids), "\t"))
    expect result.exit_code == 0 and result.stdout.contains("the same 3 queries.")
    expect result == run_command("", input: written("query,a,b", wins(["q1", "q2", "q3"]), "\t"))
    expect run_command("", input: written("query,a,b", wins(alike), "\t"))
      == refused(1, `line 3: query "new york" appears twice`)
  })
}

test "a joined table's second header is refused, even if the methods' names are numbers"
    with scenarios {
  ids = List.filled_by(12, at => "q{at + 1}")
  parts = ids.chunks(6).map(part => written("query,10,100", wins(part.map(id => id[..]))))
  with_tool(() => {
    expect run_command("", input: parts.join("")) == refused(1, "line 8 repeats the header")

    first = written("\u{feff}query,0.9,1.2", wins(["q1", "q2", "q3"]))
    write_file("folds.csv", first + written("\u{feff}query,1.2,0.9", wins(["q4", "q5"])))
    expect run_command("folds.csv") == refused(1, "line 5 repeats the header")

    lookalikes = run_command("", input: "query,0,1\nquery,1,1\nq2,0,1\nq3,1,0\nq4,0,1\n")
    expect lookalikes.exit_code == 0 and lookalikes.stdout.contains("the same 4 queries.")
  })
}
