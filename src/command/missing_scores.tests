// Scores that a table lacks, and what --missing does about them.
import server/scenarios { run_command }
import /src/main { refused, with_tool }

test "a query with a missing score is named, and counts for nobody" with scenarios {
  with_tool(() => {
    result = run_command("", input: "query,a,b,c\nq1,1,2,3\nq2,9,,0\n")
    expect result.exit_code == 0
    expect result.stderr == "tiebars: left out query q2, which lacks a score\n"
    expect ["1.00", "2.00", "3.00"].all(rank => result.stdout.contains(">{rank}<"))
  })
}

test "--missing zero says how many scores it filled in, for each method in order of name"
    with scenarios {
  table = "query,sparse v2,full,dense\nq1,,1,\nq2,2,1,NA\nq3,2,1,3\nq4,NA,,\n"
  with_tool(() => {
    result = run_command("--missing zero", input: table)
    expect result.exit_code == 0
    expect result.stderr.lines() == [
      "tiebars: left out query q4, which lacks a score",
      "tiebars: counted 2 missing scores of dense as 0",
      "tiebars: counted 1 missing score of sparse v2 as 0",
    ]

    expect result.stdout.count("counted as 0") == 1
    expect result.stdout.contains(">3 missing scores were counted as 0.<")
    expect result.stdout.contains("the same 3 queries.")
    expect result.stdout.contains(">1 other query was left out")
    expect run_command("--missing drop", input: table) == run_command("", input: table)
  })
}

test "--missing zero refuses to let a 0 beat a negative score, or stand for a whole method"
    with scenarios {
  with_tool(() => {
    expect run_command("--missing zero", input: "query,a,b\nq1,0.5,-0.4\nq2,0.2,NA\n") == refused(
      1,
      `can't count missing scores as 0, since a 0 would beat a negative score, such as that of "b" on query "q1"`,
    )
    expect run_command("--missing zero", input: "query,a,b\nq1,0.5,\n")
      == refused(1, `"b" has no score on any query`)
  })
}

test "with nothing to fill in, --missing zero changes nothing" with scenarios {
  table = "query,a,b\nq1,0.5,-0.4\nq2,NA,\nq3,0.1,0.1\nall,0.3,NA\n"
  with_tool(() => {
    result = run_command("--missing zero", input: table)
    expect result.exit_code == 0 and result.stderr.contains("left out query q2")
    expect result == run_command("", input: table)
  })
}
