// Holm's correction. Calling a pair different when its corrected p-value is at most alpha keeps the
// chance of even one false difference, among all the pairs, within alpha.
import ./permutation { Fraction, Probability, certain }

// Of n p-values, the smallest is multiplied by n, the next by n - 1, and so on. None may then be
// below one that started smaller. Equal p-values all take the largest of their multipliers.
pub fn correct(p_values: [Probability]) -> List<Probability> {
  claim result.size == p_values.size

  // The correction never makes a pair look more different than its own test did.
  claim every at, p in p_values { result[at] >= p }

  // Each is the largest product of any p-value that's no larger.
  claim every at, p in p_values {
    every step in p_values {
      if step <= p { result[at].units >= product(p_values, step) }
    }
  }

  claim every at, p in p_values {
    any step in p_values { step <= p and result[at].units == product(p_values, step) }
  }

  products = p_values.map(p => multiplied(p, p_values.count(other => other >= p)))
  prove every at, p in p_values { products[at].units == product(p_values, p) }
  List.filled_by(p_values.size, at => largest_so_far(p_values, products, at))
}

// Returns the largest product among the p-values that are no larger than the one at `at`.
fn largest_so_far(p_values: [Probability], products: [Probability], at: Size) -> Probability {
  require at < p_values.size, products.size == p_values.size
  claim every other, p in p_values {
    if p <= p_values[at] { result >= products[other] }
  }

  claim any other, p in p_values { p <= p_values[at] and result == products[other] }

  var largest = products[at]
  for other, p in p_values {
    if p <= p_values[at] { largest = max(largest, products[other]) }
  }

  largest
}

// `p` times the number of tests that are left when its turn comes, up to 1, in a Fraction's units.
// This is kept apart from `multiplied`, so that one slip can't change both.
spec fn product(p_values: [Probability], p: Probability) -> Int {
  min(p.units * p_values.count(other => other >= p), 1_000_000_000_000)
}

// What the smallest of this many p-values is corrected to.
pub fn multiplied(p: Probability, count: Size) -> Probability {
  claim result.units == min(p.units * count, certain.units)

  Probability(Fraction.units(Int(min(i128(p.units) * count, certain.units))))
}

// Why luck doesn't crown a method. Say that `is_alike` marks the n pairs that truly don't differ.
// None of them is called different unless one has a p-value of at most alpha / n, and the chance of
// that is at most alpha, whatever the other pairs' p-values are.
pub proof fn luck_is_limited(
  p_values: [Probability],
  is_alike: [Bool],
  at: Size,
  alpha: Probability,
) {
  require is_alike.size == p_values.size, at < p_values.size, is_alike[at], alpha < 1

  claim if correct(p_values)[at] <= alpha {
    any lucky, p in p_values {
      is_alike[lucky] and p.units * is_alike.count_of(true) <= alpha.units
    }
  }

  lucky = luckiest(p_values, is_alike, at, p_values.size)
  alike_are_left(p_values, is_alike, p_values[lucky])
}

// The alike pair with the smallest p-value, among `start` and the first `count`.
spec fn luckiest(p_values: [Probability], is_alike: [Bool], start: Int, count: Int) -> Int {
  require 0 <= start < p_values.size, 0 <= count <= p_values.size == is_alike.size, is_alike[start]
  claim 0 <= result < p_values.size and is_alike[result]
  claim every at in 0..count {
    if is_alike[at] { p_values[result] <= p_values[at] }
  }

  if count == 0 { return start }
  best = luckiest(p_values, is_alike, start, count - 1)
  if is_alike[count - 1] and p_values[count - 1] < p_values[best] { count - 1 } else { best }
}

proof fn alike_are_left(p_values: [Probability], is_alike: [Bool], least: Probability) {
  require is_alike.size == p_values.size
  require every at, p in p_values {
    if is_alike[at] { p >= least }
  }

  claim is_alike.count_of(true) <= p_values.count(other => other >= least)

  if p_values.size > 0 {
    alike_are_left(p_values[..p_values.size - 1], is_alike[..p_values.size - 1], least)
  }
}
