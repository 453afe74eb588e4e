// Pairs of methods. A method is named by its place in the order of average rank.

// The better method comes first, as the picture names them. It's the one with the better place,
// except in a reversal, where it's the one that tested as better.
pub type Pair = (Int, Int)

pub fn pair_count(count: Size) -> Size {
  claim result == all_pairs(count).size

  count * (count - 1) / 2
}

// Returns each pair of places once, with the better place first.
pub fn all_pairs(count: Size) -> List<Pair> {
  claim every a in 0..count {
    every b in a + 1..count { result.has((a, b)) }
  }

  claim 2 * result.size == count * (count - 1)
  claim every pair in result { 0 <= pair.0 < pair.1 < count }
  claim every later in 0..result.size {
    every earlier in 0..later { result[earlier] != result[later] }
  }

  var found = List<Pair>()
  for first in 0..count {
    invariant every pair in found { pair.0 < first }
    invariant 2 * found.size == first * (2 * count - first - 1)

    for second in first + 1..count { found.push((first, second)) }
  }

  found
}

expect all_pairs(3) == [(0, 1), (0, 2), (1, 2)]
