test "bars may overlap, and a method that differs from its neighbors has none" {
  different = [(0, 1), (0, 2), (0, 3), (0, 4), (1, 4)]
  bars = find(5, (a, b) => different.has((a, b)))
  expect bars == [Bar { first: 1, last: 3 }, Bar { first: 2, last: 4 }]
  expect hidden_ties(5, bars, (a, b) => different.has((a, b))).is_empty()
}

test "a tie is listed when its bar would join two methods that differ" {
  bars = find(3, (a, b) => (a, b) == (0, 1))
  expect bars == [Bar { first: 1, last: 2 }]
  expect hidden_ties(3, bars, (a, b) => (a, b) == (0, 1)) == [(0, 2)]
}

// `outcomes` has a bit for each pair.
fn differs_in(outcomes: Int, a: Int, b: Int) -> Bool {
  ((outcomes >> (b * (b - 1) / 2 + a)) & 1) == 1
}

test "for every outcome among five methods, the bars are the longest that are allowed" {
  for outcomes in 0..1024 {
    var allowed = List<Bar>()
    for first in 0..5 {
      for last in first + 1..5 {
        var is_allowed = true
        for a in first..last {
          for b in a + 1..=last {
            if differs_in(outcomes, a, b) { is_allowed = false }
          }
        }

        if is_allowed { allowed.push(Bar { first, last }) }
      }
    }

    longest = allowed.filter(
      bar => allowed.count(other => other.first <= bar.first and bar.last <= other.last) == 1
    )
    expect find(5, (a, b) => differs_in(outcomes, a, b)) == longest
  }
}
