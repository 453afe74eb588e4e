import ./samples

const sample = "query,a,b,c\nq1,0.9,0.5,0.1\nq2,0.2,0.2,0.8\nq3,0,-0,0.0\n"

test "equal scores share the average of their ranks" {
  table = samples.read_table(sample)
  expect doubled_rank_total(table, 0) == 2 + 5 + 4
  expect doubled_rank_total(table, 1) == 4 + 5 + 4
  expect doubled_rank_total(table, 2) == 6 + 2 + 4
}

type Grade = Int where 0 <= it <= 3

test "a query's ranks follow its scores, and add up as 1, 2, 3 and so on do" (grades: List<Grade>) {
  row = grades.map(grade => Score(F64(grade)))
  expect row.sum(own => doubled_rank(row, own)) == row.size * (row.size + 1)
  for own in row {
    expect row.all(other => (own > other) == (doubled_rank(row, own) < doubled_rank(row, other)))
  }
}

test "counts wins, ties and losses from the first method's side" {
  table = samples.read_table(sample + "q4,1,0,0\n")
  expect record(table, 0, 1) == Record { wins: 2, ties: 2, losses: 0 }
  expect record(table, 1, 0) == Record { wins: 0, ties: 2, losses: 2 }
  expect record(table, 0, 2) == Record { wins: 2, ties: 1, losses: 1 }
}

test "averages scores, however large" {
  table = samples.read_table("query,a,b\nq1,1,1.5e308\nq2,2,1.5e308\n")
  expect mean_score(table, 0) == 1.5
  expect mean_score(table, 1) == 1.5e308
}

test "rounding can't take the mean of the largest scores to infinity" {
  most = F64.max_value()
  table = samples.read_table(samples.table_text("a,b", [
    (3, "1.7976931348623157e308,-1.7976931348623157e308"),
  ]))
  expect mean_score(table, 0) == most and mean_score(table, 1) == -most
}

type Gains = List<i16> where it.size <= 12
type Exponent = Int where -290 <= it <= 290

// The scores are whole numbers times a power of ten, so their total on paper is known.
test "a mean is zero just if it's under a trillionth of its method's largest score" (
  drawn: Gains,
  exponent: Exponent,
) {
  gains = drawn.map(gain => Int(gain)) + [1, -1 - drawn.sum()]
  largest = gains.map(gain => gain.abs()).max() else panic("there are at least two")

  // One more query brings the mean to this many hundredths of a trillionth of the largest score.
  hundredths = each(0, 1, 99, -99, 101, -101, 100_000)
  var text = "query,a,rival\nlast,{hundredths * largest * (gains.size + 1)}e{exponent - 14},1e305\n"
  for at, gain in gains { text.add("q{at},{gain}e{exponent},1e305\n") }
  text.add("incomplete,1e305,NA\nall,1e305,1e305\n")

  mean = mean_score(samples.read_table(text), 0)
  if hundredths.abs() < 100 {
    expect mean == 0.0
  } else {
    on_paper = "{hundredths * largest}e{exponent - 14}".to_float() else panic("it's a number")
    expect (mean / on_paper - 1.0).abs() < 0.001
  }
}
