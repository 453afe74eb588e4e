// Chooses the bars. A method is named by its place in the order of average rank, and
// `differ(a, b)` says whether the methods at places a < b tested as different.
import ./pairs { Pair, all_pairs }

// A bar joins every method from `first` to `last`.
pub data Bar { first: Size, last: Size } where first < last

pub fn Bar.joins(self, a: Int, b: Int) -> Bool { @first <= a <= @last and @first <= b <= @last }

// Returns each longest run of neighbors in which no two differ.
pub fn find(count: Size, differ: pure fn(Int, Int) -> Bool) -> List<Bar> {
  claim every bar in result { bar.last < count }
  claim every bar in result {
    every a in bar.first..bar.last {
      every b in a + 1..bar.last + 1 { not differ(a, b) }
    }
  }

  // Two methods are only left without a bar if it would take in two that differ.
  claim every from in 0..count {
    every to in from + 1..count {
      if none_differ(from, to, differ) {
        any bar in result { bar.first <= from and to <= bar.last }
      }
    }
  }

  // No bar is inside another.
  claim every at, later in result {
    every earlier in result[..at] { earlier.first < later.first and earlier.last < later.last }
  }

  var bars = List<Bar>(), last = 0
  for first in 0..count {
    invariant every bar in bars { bar.first < first and bar.last <= last }
    invariant last <= first or any bar in bars { bar.first <= first and bar.last == last }
    invariant every from in 0..first {
      every to in from + 1..count {
        if none_differ(from, to, differ) {
          any bar in bars { bar.first <= from and to <= bar.last }
        }
      }
    }

    last = max(last, first)
    reached = last
    while last + 1 < count and can_join(first, last + 1, differ) { last += 1 }

    // A run that reaches no further than the one before it is already inside that one's bar.
    if last > reached { bars.push(Bar { first, last }) }
  }

  bars
}

spec fn none_differ(first: Int, last: Int, differ: pure fn(Int, Int) -> Bool) -> Bool {
  every a in first..last {
    every b in a + 1..last + 1 { not differ(a, b) }
  }
}

fn can_join(first: Size, newcomer: Size, differ: pure fn(Int, Int) -> Bool) -> Bool {
  claim result == every member in first..newcomer { not differ(member, newcomer) }

  for member in first..newcomer {
    if differ(member, newcomer) { return false }
  }

  true
}

// Returns the pairs that don't differ and yet share no bar. That happens when a bar between them
// would take in two methods that do differ.
pub fn hidden_ties(count: Size, bars: [Bar], differ: pure fn(Int, Int) -> Bool) -> List<Pair> {
  claim every a in 0..count {
    every b in a + 1..count { differ(a, b) or are_joined(bars, a, b) or result.has((a, b)) }
  }

  claim every tie in result {
    0 <= tie.0 < tie.1 < count and not differ(tie.0, tie.1) and not are_joined(bars, tie.0, tie.1)
  }

  all_pairs(count).filter(((a, b)) => not differ(a, b) and not are_joined(bars, a, b))
}

pub fn are_joined(bars: [Bar], a: Int, b: Int) -> Bool { bars.any(bar => bar.joins(a, b)) }
