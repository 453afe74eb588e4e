// Scores in tenths, as precision at 10 has. Their totals often tie, and floats can't hold them.
type Tenths = Int where 0 <= it <= 10
type FewQueries = List<(Tenths, Tenths)> where it.size <= 10

fn as_scores(queries: [(Tenths, Tenths)]) -> List<(Score, Score)> {
  queries.map(((a, b)) => (Score(F64(a) / 10.0), Score(F64(b) / 10.0)))
}

fn as_float(p: Probability) -> F64 { F64(p.units) / 1e12 }

// The exact p-value, from the chance of each total in whole numbers.
fn model_p_value(queries: [(Tenths, Tenths)]) -> F64 {
  var chances = Map.of_pairs([(0, 1.0)])
  for (a, b) in queries {
    var next = Map<Int, F64>()
    for total, chance in chances {
      next.get_or_insert(total + a - b, 0.0) += chance / 2.0
      next.get_or_insert(total + b - a, 0.0) += chance / 2.0
    }

    chances = next
  }

  real = queries.sum(((a, b)) => a - b).abs()
  chances.map((total, chance) => if total.abs() >= real { chance } else { 0.0 }).sum()
}

fn many_queries(count: Size) -> List<(Tenths, Tenths)> {
  var rng = random.new(count)
  List.filled_by(count, _ => (Tenths(rng.between(1, 10)), Tenths(rng.between(0, 10))))
}

fn repeated(count: Size, a: Score, b: Score) -> List<(Score, Score)> { List.filled(count, (a, b)) }

test "a few queries get their exact p-value" (queries: FewQueries, seed: Int) {
  expect as_float(p_value(as_scores(queries), 1024, seed)) == model_p_value(queries)
}

test "exact p-values take more than one batch" {
  expect p_value(repeated(16, 1.0, 0.0), 65_536, 1) == 0.000030517579  // 2 / 65,536, rounded up
}

test "random shuffles come within four standard errors of the exact p-value" {
  queries = many_queries(each(30, 70, 150, 500))
  exact = model_p_value(queries)
  error = (exact * (1.0 - exact) / 20_000.0).sqrt()
  expect (as_float(p_value(as_scores(queries), 20_000, 1)) - exact).abs() <= 4.0 * error
}

test "a seed repeats its p-value, whichever method comes first" {
  pairs = as_scores(many_queries(30))
  expect p_value(pairs, 5000, 7) == p_value(pairs.map(((a, b)) => (b, a)), 5000, 7)
  expect p_value(pairs, 5000, 7) != p_value(pairs, 5000, 8)
}

test "methods with the same scores have a p-value of 1" {
  expect p_value(repeated(100, 0.5, 0.5), 999, 1) == 1
}

test "winning every query gives the least p-value, at any scale" {
  (high, low): (Score, Score) = each((1.0, 0.0), (1.7e308, -1.7e308), (5e-324, 0.0))
  expect p_value(repeated(100, high, low), 999, 1) == 0.001
  expect p_value(repeated(5, high, low), 999, 1) == 0.0625
}

test "the least p-values" {
  expect shuffles_to_reach(0.001) == 999
  expect shuffles_to_reach(0) is none
  expect least_for_queries(1) == 1
  expect least_for_queries(5) == 0.0625
  expect least_for_queries(1000) == 0.000000000001
}

test "a huge score that both methods share doesn't hide which one is ahead" {
  expect favors_first([(1e300, 1e300), (0.2, 0.1)])
  expect not favors_first([(1e300, 1e300), (0.1, 0.2)])
}
