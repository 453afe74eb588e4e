// Works out all that the picture says. A method is named by its place in the order of average
// rank, counted from 0.
import parallel
import ./bars { Bar }
import ./holm
import ./permutation { Fraction, Probability, Shuffles }
import ./ranks { Record }
import ./scores { Score, Table }

pub type Alpha = Fraction where 0 < it < 1
pub data Settings { alpha: Alpha, shuffles: Shuffles, seed: Int }

// `column` is the method's position in the table.
pub data Standing { name: Text, column: Size, doubled_rank_total: Int, mean_score: F64 }

// How one method did against another, from the first one's side. The p-value is corrected.
pub data Matchup { record: Record, p_value: Probability, verdict: Verdict }
pub type Verdict = better | worse | not_shown_to_differ

pub type Comparison {
  pub readonly settings: Settings,
  pub readonly query_count: Size,
  pub readonly left_out_count: Size,
  pub readonly standings: List<Standing>,
  pub readonly grid: List<List<Matchup>>,
  pub readonly bars: List<Bar>,
  pub readonly hidden_ties: List<(Int, Int)>,
}
  claim @grid.size == @standings.size and every row in @grid { row.size == @standings.size }
  // The methods are in order of average rank, and then of name.
  claim is_in_order(@standings)
  // Wins, ties and losses add up to the number of queries for every pair.
  claim every row in @grid {
    every cell in row {
      cell.record.wins + cell.record.ties + cell.record.losses == @query_count
    }
  }
  // A bar never joins two methods that tested as different.
  claim every a in 0..@grid.size {
    every b in a + 1..@grid.size {
      if share_a_bar(@bars, a, b) { @grid[a][b].verdict is :not_shown_to_differ }
    }
  }
  // Any tie that the bars don't show is listed, and nothing else is.
  claim every a in 0..@grid.size {
    every b in a + 1..@grid.size {
      @hidden_ties.has((a, b))
        == (@grid[a][b].verdict is :not_shown_to_differ and not share_a_bar(@bars, a, b))
    }
  }

spec fn is_in_order(standings: [Standing]) -> Bool {
  every b, later in standings {
    every a in 0..b {
      standings[a].doubled_rank_total < later.doubled_rank_total
        or (standings[a].doubled_rank_total == later.doubled_rank_total
          and standings[a].name <= later.name)
    }
  }
}

// Each of the table's methods has exactly one place, with its own name and its own rank on all of
// the table's queries.
spec fn places_each_method(table: Table, standings: [Standing]) -> Bool {
  standings.size == table.methods.size
    and (every column in 0..table.methods.size {
      standings.count(standing => standing.column == column) == 1
    })
    and every standing in standings {
      standing.column < table.methods.size
        and standing.name == table.methods[standing.column]
        and standing.doubled_rank_total == ranks.total_of_doubled_ranks(table, standing.column)
    }
}

// This is kept apart from the code that finds the ties, so that one slip can't change both.
spec fn share_a_bar(drawn: [Bar], a: Int, b: Int) -> Bool {
  any bar in drawn { bar.first <= a and b <= bar.last }
}

// No pair could test as different, whatever its scores. `needed` is none if no number would do.
pub data TooFewShuffles { pair_count: Size, needed: Int? }

pub fn compare(table: Table, settings: Settings) -> Comparison {
  claim if succeeds {
    result.query_count == table.queries.size and result.standings.size == table.methods.size
  }

  claim if succeeds { places_each_method(table, result.standings) }

  standings = rank(table)
  count = standings.size
  p_values = test_pairs(table, standings, settings)
  grid = List.filled_by(
    count,
    a => List.filled_by(
      count,
      b => matchup(table, standings[a].column, standings[b].column, p_values[a][b], settings.alpha),
    ),
  )

  found = bars.find(count, (a, b) => grid[a][b].verdict is not :not_shown_to_differ)
  hidden_ties =
    bars.hidden_ties(count, found, (a, b) => grid[a][b].verdict is not :not_shown_to_differ)
  Comparison {
    settings,
    query_count: table.queries.size,
    left_out_count: table.left_out.size,
    standings,
    grid,
    bars: found,
    hidden_ties,
  }
}

fn rank(table: Table) -> List<Standing> {
  claim places_each_method(table, result) and is_in_order(result)

  var standings = List.filled_by(table.methods.size, column => Standing {
    name: table.methods[column],
    column,
    doubled_rank_total: ranks.doubled_rank_total(table, column),
    mean_score: ranks.mean_score(table, column),
  })

  standings.sort_by(standing => (standing.doubled_rank_total, standing.name[..]))
  standings
}

// Returns the corrected p-value for each two places.
fn test_pairs(table: Table, standings: [Standing], settings: Settings) -> List<List<Probability>> {
  pairs = bars.pairs(standings.size)
  check_shuffles(pairs.size, settings)

  // Every pair starts from the same seed, so that other methods don't change its draws. Holm's
  // correction holds however the tests depend on each other.
  uncorrected = parallel.map(pairs, ((a, b)) => {
    paired = paired_scores(table, standings[a].column, standings[b].column)
    permutation.p_value(paired, settings.shuffles, settings.seed)
  })

  var p_values = List.filled(standings.size, List.filled(standings.size, permutation.certain))
  for at, p in holm.correct(uncorrected) {
    (a, b) = pairs[at]
    p_values[a][b] = p
    p_values[b][a] = p
  }

  p_values
}

// With too few shuffles, one bar would join every method and say nothing about the scores.
fn check_shuffles(pair_count: Size, settings: Settings) {
  needed = permutation.shuffles_to_reach(Probability(settings.alpha.div(pair_count, :down)))
  if needed is some(least) and settings.shuffles >= least { return }
  fail TooFewShuffles { pair_count, needed }
}

fn paired_scores(table: Table, method: Size, rival: Size) -> List<(Score, Score)> {
  table.queries.map(query => (query.scores[method], query.scores[rival]))
}

fn matchup(table: Table, method: Size, rival: Size, p_value: Probability, alpha: Alpha) -> Matchup {
  claim (result.verdict is :not_shown_to_differ) == (p_value > alpha)

  verdict: Verdict = if p_value > alpha {
    :not_shown_to_differ
  } else if permutation.favors_first(paired_scores(table, method, rival)) {
    :better
  } else {
    :worse
  }

  Matchup { record: ranks.record(table, method, rival), p_value, verdict }
}

pub fn Comparison.average_rank(self, place: Size) -> F64 {
  F64(@standings[place].doubled_rank_total) / F64(2 * @query_count)
}

// Returns the pairs whose test favors the method in the later place.
pub fn Comparison.reversals(self) -> List<(Int, Int)> {
  bars.pairs(@standings.size).filter(((a, b)) => @grid[a][b].verdict is :worse)
}

// True if even a method that won every query wouldn't test as different from the others.
pub fn Comparison.has_too_few_queries(self) -> Bool {
  pairs = bars.pairs(@standings.size)
  holm.multiplied(permutation.least_for_queries(@query_count), pairs.size) > @settings.alpha
    and pairs.all(((a, b)) => @grid[a][b].verdict is :not_shown_to_differ)
}
