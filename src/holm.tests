test "corrects as the textbook does" {
  expect correct([0.01, 0.04, 0.03, 0.005]) == [0.03, 0.06, 0.06, 0.02]
  expect correct([0.02, 0.02, 0.02]) == [0.06, 0.06, 0.06]
  expect correct([0.6, 0.9]) == [1, 1]
  expect correct([0.05]) == [0.05]
  expect correct([]).is_empty()
}

type Percent = Int where 0 <= it <= 20
type Level = Int where 1 <= it <= 99

fn from_percent(percent: Int) -> Probability {
  Probability(Fraction.units(percent * 10_000_000_000))
}

// Holm's procedure as he gave it: go up from the smallest p-value, and stop at the first that's
// above alpha divided by the number that are left.
test "agrees with stepping down one test at a time" (percents: List<Percent>, alpha: Level) {
  var rejected = List<Percent>()
  for done, percent in percents.sorted() {
    if percent * (percents.size - done) > alpha { break }
    rejected.push(percent)
  }

  corrected = correct(percents.map(percent => from_percent(percent)))
  for at, percent in percents {
    expect (corrected[at] <= from_percent(alpha)) == rejected.has(percent)
  }
}
