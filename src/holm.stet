// Holm's correction. Calling a pair different when its corrected p-value is at most alpha keeps the
// chance of even one false difference, among all the pairs, within alpha.
import ./permutation { Fraction, Probability, certain }

// Of n p-values, the smallest is multiplied by n, the next by n - 1, and so on. None may then be
// below one that started smaller. Equal p-values all take the largest of their multipliers.
pub fn correct(p_values: [Probability]) -> List<Probability> {
  claim result.size == p_values.size

  // The correction never makes a pair look more different than its own test did.
  claim every at, p in p_values { result[at] >= p }

  products = p_values.map(p => multiplied(p, p_values.count(other => other >= p)))
  List.filled_by(p_values.size, at => {
    var corrected = products[at]
    for other, p in p_values {
      if p <= p_values[at] { corrected = max(corrected, products[other]) }
    }

    corrected
  })
}

// What the smallest of this many p-values is corrected to.
pub fn multiplied(p: Probability, count: Size) -> Probability {
  claim result.units == min(p.units * count, certain.units)

  Probability(Fraction.units(Int(min(i128(p.units) * count, certain.units))))
}
