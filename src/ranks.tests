import ./samples
import ./scores

const sample = "query,a,b,c\nq1,0.9,0.5,0.1\nq2,0.2,0.2,0.8\nq3,0,-0,0.0\n"

test "equal scores share the average of their ranks" {
  table = scores.parse(sample)
  expect doubled_rank_total(table, 0) == 2 + 5 + 4
  expect doubled_rank_total(table, 1) == 4 + 5 + 4
  expect doubled_rank_total(table, 2) == 6 + 2 + 4
}

type Grade = Int where 0 <= it <= 3

test "a query's ranks follow its scores, and add up as 1, 2, 3 and so on do" (grades: List<Grade>) {
  row = grades.map(grade => Score(F64(grade)))
  expect row.sum(own => doubled_rank(row, own)) == row.size * (row.size + 1)
  for own in row {
    expect row.all(other => (own > other) == (doubled_rank(row, own) < doubled_rank(row, other)))
  }
}

test "counts wins, ties and losses from the first method's side" {
  table = scores.parse(sample + "q4,1,0,0\n")
  expect record(table, 0, 1) == Record { wins: 2, ties: 2, losses: 0 }
  expect record(table, 1, 0) == Record { wins: 0, ties: 2, losses: 2 }
  expect record(table, 0, 2) == Record { wins: 2, ties: 1, losses: 1 }
}

test "averages scores, however large" {
  table = scores.parse("query,a,b\nq1,1,1.5e308\nq2,2,1.5e308\n")
  expect mean_score(table, 0) == 1.5
  expect mean_score(table, 1) == 1.5e308
}

test "rounding can't take the mean of the largest scores to infinity" {
  most = F64.max_value()
  table =
    scores.parse(samples.table_text("a,b", [(3, "1.7976931348623157e308,-1.7976931348623157e308")]))
  expect mean_score(table, 0) == most and mean_score(table, 1) == -most
}
