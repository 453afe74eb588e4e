// Compares methods within each query. A method is named by its position in the table.
import math
import ./cells { Score }
import ./scores { Query, Table }

// The highest score has rank 1, and equal scores share the average of their ranks. That may end in
// a half, so ranks are doubled to keep them exact.
fn doubled_rank(scores: [Score], own: Score) -> Int {
  claim result == 2 * scores.count(score => score > own) + scores.count(score => score == own) + 1

  first = scores.count(score => score > own) + 1
  last = first + scores.count(score => score == own) - 1
  first + last
}

pub fn doubled_rank_total(table: Table, method: Size) -> Int {
  require method < table.methods.size
  claim result == total_of_doubled_ranks(table, method)

  table.queries.sum(query => doubled_rank(query.scores, query.scores[method]))
}

// On every query, a rank is 1, plus 1 for each higher score, plus a half for each other score
// that's equal. This is kept apart from the code above, so that one slip can't change both.
pub spec fn total_of_doubled_ranks(table: Table, method: Int) -> Int {
  require 0 <= method < table.methods.size

  table.queries.sum(query => {
    own = query.scores[method]
    2
      + 2 * query.scores.count(score => score > own)
      + (query.scores.count(score => score == own) - 1)
  })
}

pub data Record { wins: Size, ties: Size, losses: Size }

// Counts the queries on which `method` scored above, the same as and below `rival`.
pub fn record(table: Table, method: Size, rival: Size) -> Record {
  require method < table.methods.size, rival < table.methods.size
  claim result.wins + result.ties + result.losses == table.queries.size
  claim result.wins == table.queries.count(query => query.scores[method] > query.scores[rival])
  claim result.losses == table.queries.count(query => query.scores[method] < query.scores[rival])

  var record = Record { wins: 0, ties: 0, losses: 0 }
  for query in table.queries {
    own = query.scores[method]
    other = query.scores[rival]
    if own > other {
      record.wins += 1
    } else if own < other {
      record.losses += 1
    } else {
      record.ties += 1
    }
  }

  record
}

pub fn mean_score(table: Table, method: Size) -> F64 {
  require method < table.methods.size

  scores = table.queries.map(query => F64(query.scores[method]))
  if cancel_out(scores) { return 0.0 }

  // Dividing first keeps a total of huge scores from overflowing, except by its rounding.
  total = scores.sum(score => score / F64(scores.size))
  total.clamp(-F64.max_value(), F64.max_value())
}

// True if the mean is under a trillionth of the largest score, signs aside. The total has to be
// exact, since adding many scores in order can be off by more than that.
fn cancel_out(scores: [F64]) -> Bool {
  var largest = 0.0
  for score in scores { largest = max(largest, score.abs()) }
  largest > 0.0 and math.exact_sum(scores).abs() / largest < F64(scores.size) / 1e12
}
