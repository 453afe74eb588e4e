import random
import ./samples

const usual = Settings { alpha: 0.05, shuffles: 4096, seed: 1 }

fn compared(text: Str) -> Comparison { compare(samples.read_table(text), usual) }

test "the highest mean isn't crowned" {
  result = compared(samples.lucky_mean())
  expect result.standings.map(standing => standing.name) == ["steady", "lucky", "weak"]
  expect result.average_rank(0) == 13.0 / 12.0
  expect result.bars == [Bar { first: 0, last: 1 }]
  expect result.grid[0][2] == Matchup {
    record: Record { wins: 12, ties: 0, losses: 0 },
    p_value: 0.00146484375,  // 2 of the 4,096 ways to flip the signs, times 3 pairs
    verdict: :better,
  }

  expect result.grid[2][0].verdict == :worse
  expect result.hidden_ties.is_empty() and result.reversals.is_empty()
}

test "methods with the same average rank are placed by name" {
  result = compared("query,c,worst,a,b\nq1,3,0,2,1\nq2,1,0,2,3\n")
  expect result.standings.map(standing => standing.name) == ["a", "b", "c", "worst"]
}

test "a tie that no bar can show is listed" {
  result = compared(samples.hidden_tie())
  expect result.bars == [Bar { first: 1, last: 2 }]
  expect result.hidden_ties == [(0, 2)]
}

test "a test may favor the method in the later place" {
  result = compared(each(samples.reversal(), samples.same_rank()))
  expect result.bars.is_empty()
  expect result.reversals == [(1, 0)]
}

test "reversals are in order of the beaten method's place" {
  result = compared(samples.table_text("a,b,c,d", [(40, "4,3,2,1"), (20, "100,0,200,300")]))
  expect result.standings.map(standing => standing.name) == ["a", "b", "c", "d"]
  expect result.reversals == [(2, 0), (3, 0), (2, 1), (3, 1), (3, 2)]
}

test "six wins in six are enough for one pair, but not once there are three pairs" {
  two = compared(samples.table_text("a,b", [(6, "3,2")]))
  expect two.bars.is_empty() and not two.has_too_few_queries()

  three = compared(samples.table_text("a,b,c", [(6, "3,2,1")]))
  expect three.bars == [Bar { first: 0, last: 2 }] and three.has_too_few_queries()
}

test "the fewest shuffles that are accepted can show a difference" {
  table = samples.read_table(samples.table_text("a,b,c,d,e", [(40, "5,4,3,2,1")]))
  expect compare(table, Settings { ..usual, shuffles: 199 }).bars.is_empty()
  expect compare(table, Settings { ..usual, shuffles: 198 }) fails TooFewShuffles {
    pair_count: 10,
    needed: 199,
  }

  expect compare(table, Settings { ..usual, alpha: 0.000000000001 }) fails TooFewShuffles {
    pair_count: 10,
    needed: none,
  }
}

test "100,000 shuffles aren't refused for 100 methods" {
  expect check_shuffles(pair_count(100), Settings { ..usual, shuffles: 100_000 }) succeeds
}

// Without the correction, about 60 of these trials would find a difference.
test "methods that are alike test as different in about one trial in twenty, at most" {
  var rng = random.new(1), false_alarms = 0
  for seed in 0..200 {
    var text = "query,a,b,c,d,e\n"
    for query in 0..16 {
      row = List.filled_by(5, _ => "{rng.below(1000)}")
      text.add("{query},{row.join(",")}\n")
    }

    result = compare(samples.read_table(text), Settings { alpha: 0.05, shuffles: 399, seed })
    if result.bars != [Bar { first: 0, last: 4 }] { false_alarms += 1 }
  }

  expect 1 <= false_alarms <= 15
}

fn compared_with_top(count: Int, text: Str) -> Comparison {
  compare(samples.read_table(text), Settings { ..usual, top: Top { count } })
}

test "bars stop at the last method that's drawn, and the ties beyond it are listed" {
  result = compared_with_top(2, samples.table_text("d,c,b,a", [(3, "1,1,1,1")]))
  expect result.drawn_count == 2 and result.bars == [Bar { first: 0, last: 1 }]
  expect result.hidden_ties == [(0, 2), (0, 3), (1, 2), (1, 3), (2, 3)]
}

test "a bar that would keep only one of its methods becomes a listed tie" {
  result = compared_with_top(2, samples.hidden_tie())
  expect result.bars.is_empty() and result.hidden_ties == [(0, 2), (1, 2)]
}

// Six wins in six would be enough if the top two were the only pair.
test "drawing fewer methods doesn't make two of them differ" {
  text = samples.table_text("a,b,c", [(6, "3,2,1")])
  result = compared_with_top(2, text)
  expect result.bars == [Bar { first: 0, last: 1 }] and result.has_too_few_queries()
  expect result.standings == compared(text).standings and result.grid == compared(text).grid
}
