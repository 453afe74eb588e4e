import ./samples { read_table }
import ./table_reader

test "a query that one method has no score for is left out for all" {
  missing = each("", " ", "NA", "n/a", "NaN")
  table = read_table("query,a,b,c\nq1,1,{missing},3\nq2,4,5,6\n")
  expect table.queries == [Query { id: "q2", scores: [4.0, 5.0, 6.0] }]
  expect table.left_out == ["q1"]
}

test "each score stays with its own query and method, wherever others are missing" (
  rows: List<[u8?; 3]>,
) {
  var text = "query,a,b,c\nfull,1,2,3\n"
  var kept: List<Query> = [Query { id: "full", scores: [1.0, 2.0, 3.0] }], left_out = List<Text>()
  for at, row in rows {
    cells = row.map(cell => if cell is some(score) { "{score}" } else { "" })
    text.add("q{at},{cells.join(",")}\n")
    if row is [some(a), some(b), some(c)] {
      kept.push(Query { id: "q{at}", scores: [Score(F64(a)), Score(F64(b)), Score(F64(c))] })
    } else {
      left_out.push("q{at}")
    }
  }

  table = read_table(text)
  expect table.queries == kept.sorted_by(query => query.id[..])
  expect table.left_out == left_out.sorted()
}

test "a table needs a query that every method has a score for" {
  expect read_table("query,a,b\n") fails table_reader.Problem.no_queries
  expect read_table("query,a,b\nq1,1,\nq2,,2\n") fails Refusal.no_complete_queries
}

test "a missing score can count as 0, unless its query has no score at all" {
  missing = each("", " ", "NA", "n/a", "NaN")
  table = read_table("query,a,b,c\nq1,1,{missing},3\nq2,4,5,0\nq3,NA,{missing},\n", :zero)
  expect table.queries
    == [Query { id: "q1", scores: [1.0, 0.0, 3.0] }, Query { id: "q2", scores: [4.0, 5.0, 0.0] }]
  expect table.left_out == ["q3"] and table.filled_counts == [0, 1, 0]
}

test "with zeros filled in, no query has to be complete, but each method needs a score" {
  expect read_table("query,a,b\nq1,1,\nq2,,2\n", :zero).filled_counts == [1, 1]
  expect read_table("query,a,b\nq1,1,\nq2,2,\nall,1,2\n", :zero) fails Refusal.no_scores("b")
  expect read_table("query,a,b\nq1,NA,NA\n", :zero) fails Refusal.no_scores("a")
  expect read_table("query,a,b\nall,1,2\n", :zero) fails table_reader.Problem.no_queries
}

test "a 0 isn't filled in if any query's score is negative" {
  expect read_table("query,a,b,c\nq,1,,-1e-300\n r ,1,1,1\n", :zero) fails Refusal.negative(
    "q",
    "c",
  )
  expect read_table("query,a,b\nq1,1,\nq2,-1,2\n", :zero) fails Refusal.negative("q2", "a")

  // The commas in these names and ids mislead the guess at the separator.
  expect read_table(
    "query\ta,1,2\tb,1,2\nq,1,2,3,4\t-1\t\nr,1,2,3,4\t1\t1\n",
    :zero,
  ) fails Refusal.negative("q,1,2,3,4", "a,1,2")
}

test "a negative score is accepted where nothing is filled in, and -0 isn't negative" {
  expect read_table("query,a,b\nq1,1,-1\nq2,NA,\nall,1,NA\n", :zero).filled_counts == [0, 0]
  expect read_table("query,a,b\nq1,1,-1\nq2,1,\n", :drop).filled_counts == [0, 0]
  expect read_table("query,a,b\nq1,1,2\nq2,-0.0,\nall,-1,NA\n", :zero).filled_counts == [0, 1]
}
