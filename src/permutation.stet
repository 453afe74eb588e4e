// The two-sided paired permutation test. If two methods are alike, swapping their scores on any
// query is as likely as not, which flips the sign of that query's difference. The p-value is the
// share of such shuffles whose total is at least as far from zero as the real one.
import random
import ./cells { Score }

pub type Fraction = Decimal(12)
pub type Probability = Fraction where 0 <= it <= 1
pub const certain: Probability = 1

// With more, the smallest p-value would be too small for a Fraction.
pub type Shuffles = Int where 1 <= it <= 1_000_000_000_000

// This many totals are kept at once. Changing it changes what seeds give.
const batch_size = 16_384

// Each item of `pairs` has the two methods' scores on one query.
pub fn p_value(pairs: [(Score, Score)], shuffles: Shuffles, seed: Int) -> Probability {
  sample = Sample.new(pairs)
  size = sample.differences.size

  // Where there are no more ways to flip the signs than shuffles, each way is tried once.
  if size < 63 and 1 << size <= shuffles {
    return share(sample.count_extreme(1 << size, shuffle => u64(shuffle)), 1 << size)
  }

  // The real signs count as one more shuffle, so that luck in the draws can't give a p-value of 0.
  var rng = random.new(seed)
  share(sample.count_extreme(shuffles, _ => rng.next()) + 1, shuffles + 1)
}

// Says which way the test points, which is toward the higher mean score.
pub fn favors_first(pairs: [(Score, Score)]) -> Bool { Sample.new(pairs).differences.sum() > 0.0 }

// Returns the fewest shuffles that can give a p-value as small as `p`.
pub fn shuffles_to_reach(p: Probability) -> Int? {
  claim every shuffles: Shuffles {
    (result is some(least) and shuffles >= least) == (p.units * (shuffles + 1) >= certain.units)
  }

  if p == 0 { none } else { certain.units.ceil_div(p.units) - 1 }
}

// The exact p-value of a method that wins every one of this many queries, which none can beat.
pub fn least_for_queries(query_count: Size) -> Probability {
  require query_count >= 1

  // Beyond 40 queries, it rounds up to the same Fraction.
  share(2, 1 << min(query_count, 41))
}

// This rounds up, so that rounding never makes two methods different.
fn share(part: Int, whole: Int) -> Probability {
  require 0 <= part <= whole, whole > 0

  Probability(Fraction.from_ratio(part, whole, :up) else panic("a share is at most 1"))
}

// A shuffle is extreme if its total is at least `threshold` from zero.
type Sample { differences: List<F64>, threshold: F64 }

fn Sample.new(all_pairs: [(Score, Score)]) -> Sample {
  pairs = all_pairs.filter(((a, b)) => a != b)

  // Scaling by a power of two changes no p-value, and keeps the totals from overflowing.
  var largest = 0.0
  for (a, b) in pairs { largest = max(largest, max(a.abs(), b.abs())) }
  (_, exponent) = largest.frexp()
  scaled = pairs.map(((a, b)) => (a.ldexp(-exponent), b.ldexp(-exponent)))
  differences = scaled.map(((a, b)) => a - b)

  // Totals that are equal on paper, as 0.1 + 0.2 and 0.3 are, have to count as equal here, or
  // coarse measures would get p-values that are too small. So allow for the most that rounding can
  // have moved two totals apart, as the scores were read and as they're added up.
  reading_error = scaled.sum(((a, b)) => a.abs() + b.abs())
  adding_error = F64(differences.size) * differences.sum(difference => difference.abs())
  allowance = 2.0 * F64.epsilon() * (reading_error + adding_error)
  threshold = differences.sum().abs() - allowance
  Sample { differences, threshold }
}

// `draw_signs` is given a shuffle's number, and returns its signs for the next 64 differences, with
// a bit set for each one to flip.
fn Sample.count_extreme(self, shuffles: Int, draw_signs: fn(Int) -> u64) -> Int {
  var extreme = 0
  for first in 0..shuffles by batch_size {
    var totals = List.filled(min(batch_size, shuffles - first), 0.0)
    for group in @differences.chunks(64) {
      tables = group.chunks(8).map(eight => signed_totals(eight))
      for at, edit total in totals {
        var signs = draw_signs(first + at)
        for table in tables {
          total += table[Int(signs & 255)]
          signs >>= 8
        }
      }
    }

    extreme += totals.count(total => total.abs() >= @threshold)
  }

  extreme
}

// Returns the total of up to eight differences under each byte of signs, so that a shuffle takes
// one addition for eight queries.
fn signed_totals(differences: [F64]) -> [F64; 256] {
  require differences.size <= 8

  var totals = [0.0; 256]
  for signs in 0..256 {
    for bit, difference in differences {
      totals[signs] += if ((signs >> bit) & 1) == 1 { -difference } else { difference }
    }
  }

  totals
}
