// Works out all that the picture says. A method is named by its place in the order of average
// rank, counted from 0.
import parallel
import ./bars { Bar }
import ./cells { Score }
import ./holm
import ./pairs { Pair, all_pairs, pair_count }
import ./permutation { Fraction, Probability, Shuffles }
import ./ranks { Record }
import ./scores { Table }

pub type Alpha = Fraction where 0 < it < 1

// How many of the leading methods to draw.
pub data Top { count: Int } where count >= 2

pub Top is Shown {
  fn text(self) -> Text { "{@count}" }
}

pub Top is FromText {
  misfit = "has to be a whole number, at least 2"

  // A number that's too large to hold draws every method, just as the largest size does.
  fn read(text: Str) -> Top? {
    count = try text.trim_prefix("+").bytes.parse_size_clamped()
    if count >= 2 { Top { count } } else { none }
  }
}

pub data Settings { alpha: Alpha, shuffles: Shuffles, seed: Int, top: Top? = none }

// `column` is the method's position in the table.
pub data Standing { name: Text, column: Size, doubled_rank_total: Int, mean_score: F64 }

// How one method did against another, from the first one's side. The p-value is corrected.
pub data Matchup { record: Record, p_value: Probability, verdict: Verdict }
pub type Verdict = better | worse | not_shown_to_differ

// Only the first `drawn_count` methods go on the number line and get bars. All else here is about
// every method: the leaders were chosen by these same scores, so correcting for only their pairs
// could crown one by luck.
pub type Comparison {
  pub readonly settings: Settings,
  pub readonly query_count: Size,
  pub readonly left_out_count: Size,
  pub readonly filled_count: Int,
  pub readonly standings: List<Standing>,
  pub readonly drawn_count: Size,
  pub readonly grid: List<List<Matchup>>,
  pub readonly bars: List<Bar>,
  pub readonly hidden_ties: List<Pair>,
  // In these, the first method tested as better, though it isn't ahead on average rank.
  pub readonly reversals: List<Pair>,
}
  claim @grid.size == @standings.size and every row in @grid { row.size == @standings.size }
  // The methods are in order of average rank, and then of name.
  claim is_in_order(@standings)
  // Wins, ties and losses add up to the number of queries for every pair.
  claim every row in @grid {
    every cell in row {
      cell.record.wins + cell.record.ties + cell.record.losses == @query_count
    }
  }
  // A pair tested as different just when its corrected p-value is at most alpha.
  claim every row in @grid {
    every cell in row {
      (cell.verdict is :not_shown_to_differ) == (cell.p_value > @settings.alpha)
    }
  }
  // Both sides of a pair tell the same story, so the claims below cover the grid's lower half too.
  claim every a in 0..@grid.size {
    every b in 0..@grid.size { are_mirrors(@grid[a][b], @grid[b][a]) }
  }
  // A bar never joins two methods that tested as different.
  claim every a in 0..@grid.size {
    every b in a + 1..@grid.size {
      if share_a_bar(@bars, a, b) { @grid[a][b].verdict is :not_shown_to_differ }
    }
  }
  // Bars only take in methods that are drawn.
  claim @drawn_count <= @standings.size and every bar in @bars { bar.last < @drawn_count }
  // Two methods that are drawn only lack a bar if it would take in two that tested as different.
  claim every first in 0..@drawn_count {
    every last in first + 1..@drawn_count {
      share_a_bar(@bars, first, last) or any a in first..last {
        any b in a + 1..last + 1 { @grid[a][b].verdict is not :not_shown_to_differ }
      }
    }
  }
  // Any tie that the bars don't show is listed, and nothing else is.
  claim every (a, b) in @hidden_ties { 0 <= a < b < @grid.size }
  claim every a in 0..@grid.size {
    every b in a + 1..@grid.size {
      @hidden_ties.has((a, b))
        == (@grid[a][b].verdict is :not_shown_to_differ and not share_a_bar(@bars, a, b))
    }
  }
  // Any test that goes against the average ranks is listed, and nothing else is.
  claim every (a, b) in @reversals {
    0 <= a < @grid.size and 0 <= b < @grid.size and is_reversal(@standings, @grid, a, b)
  }
  claim every b in 0..@grid.size {
    every a in 0..@grid.size {
      if is_reversal(@standings, @grid, a, b) { @reversals.has((a, b)) }
    }
  }

spec fn is_in_order(standings: [Standing]) -> Bool {
  every b, later in standings {
    every a in 0..b {
      standings[a].doubled_rank_total < later.doubled_rank_total
        or (standings[a].doubled_rank_total == later.doubled_rank_total
          and standings[a].name <= later.name)
    }
  }
}

spec fn are_mirrors(one: Matchup, other: Matchup) -> Bool {
  one.record.wins == other.record.losses
    and one.record.ties == other.record.ties
    and one.record.losses == other.record.wins
    and one.p_value == other.p_value
    and (one.verdict is :better) == (other.verdict is :worse)
    and (one.verdict is :worse) == (other.verdict is :better)
}

// Each of the table's methods has exactly one place, with its own name and its own rank on all of
// the table's queries.
spec fn places_each_method(table: Table, standings: [Standing]) -> Bool {
  standings.size == table.methods.size
    and (every column in 0..table.methods.size {
      standings.count(standing => standing.column == column) == 1
    })
    and every standing in standings {
      standing.column < table.methods.size
        and standing.name == table.methods[standing.column]
        and standing.doubled_rank_total == ranks.total_of_doubled_ranks(table, standing.column)
    }
}

// Each cell counts the queries that its row's method won, tied and lost against its column's.
spec fn has_true_records(table: Table, standings: [Standing], grid: [List<Matchup>]) -> Bool {
  require places_each_method(table, standings)

  grid.size == standings.size and every a, row in grid {
    row.size == standings.size and every b, cell in row {
      is_record_of(table, standings[a].column, standings[b].column, cell.record)
    }
  }
}

spec fn is_record_of(table: Table, method: Size, rival: Size, record: Record) -> Bool {
  require method < table.methods.size, rival < table.methods.size

  record.wins == table.queries.count(query => query.scores[method] > query.scores[rival])
    and record.losses == table.queries.count(query => query.scores[rival] > query.scores[method])
    and record.wins + record.ties + record.losses == table.queries.size
}

// This is kept apart from the code that finds the ties, so that one slip can't change both.
spec fn share_a_bar(drawn: [Bar], a: Int, b: Int) -> Bool {
  any bar in drawn { bar.first <= a and b <= bar.last }
}

spec fn is_reversal(
  standings: [Standing],
  grid: [List<Matchup>],
  better: Int,
  beaten: Int,
) -> Bool {
  require grid.size == standings.size and every row in grid { row.size == standings.size }
  require 0 <= better < grid.size, 0 <= beaten < grid.size

  grid[beaten][better].verdict is :worse
    and standings[beaten].doubled_rank_total <= standings[better].doubled_rank_total
}

// No pair could test as different, whatever its scores. `needed` is none if no number would do.
pub data TooFewShuffles { pair_count: Size, needed: Int? }

// The least p-value, which is 1 / (shuffles + 1), is above each pair's share of alpha.
spec fn has_too_few_shuffles(pair_count: Int, settings: Settings) -> Bool {
  pair_count <= 0
    or settings.alpha.units / pair_count * (settings.shuffles + 1) < permutation.certain.units
}

pub fn compare(table: Table, settings: Settings) -> Comparison {
  claim fails == has_too_few_shuffles(all_pairs(table.methods.size).size, settings)

  // A refusal comes before any work that grows with the number of pairs.
  claim if fails { rank never called and all_pairs never called }

  claim if succeeds {
    result.query_count == table.queries.size and result.standings.size == table.methods.size
  }

  claim if succeeds {
    result.settings == settings and result.left_out_count == table.left_out.size
  }

  // As many methods are drawn as were asked for, or else all of them.
  claim if succeeds {
    result.drawn_count
      == if settings.top is some(top) and top.count < table.methods.size {
        top.count
      } else {
        table.methods.size
      }
  }

  // No setting changes a method's place, average rank or mean.
  claim if succeeds { identical(result.standings, rank(table)) }

  claim if succeeds { result.filled_count == table.filled_counts.sum() }
  claim if succeeds {
    places_each_method(table, result.standings)
      and has_true_records(table, result.standings, result.grid)
  }

  // Each pair gets the p-value of a test on its own two methods' scores, corrected for all the
  // pairs.
  claim if succeeds {
    pairs = all_pairs(table.methods.size)
    corrected = holm.correct(
      pairs.map(
        ((a, b)) => permutation.p_value(
          paired_scores(table, result.standings[a].column, result.standings[b].column),
          settings.shuffles,
          settings.seed,
        )
      )
    )
    every at, (a, b) in pairs { result.grid[a][b].p_value == corrected[at] }
  }

  // Of two methods that differ, the better is the one that their test favors.
  claim if succeeds {
    every (a, b) in all_pairs(table.methods.size) {
      is_favored = permutation.favors_first(
        paired_scores(table, result.standings[a].column, result.standings[b].column)
      )
      result.grid[a][b].verdict != if is_favored { :worse } else { :better }
    }
  }

  check_shuffles(pair_count(table.methods.size), settings)
  standings = rank(table)
  count = standings.size
  p_values = test_pairs(table, standings, settings)
  grid = fill_grid(table, standings, p_values, settings.alpha)

  drawn_count = if settings.top is some(top) { min(top.count, count) } else { count }
  found = bars.find(drawn_count, (a, b) => grid[a][b].differs())
  hidden_ties = bars.hidden_ties(count, found, (a, b) => grid[a][b].differs())
  reversals = find_reversals(standings, grid)
  Comparison {
    settings,
    query_count: table.queries.size,
    left_out_count: table.left_out.size,
    filled_count: table.filled_counts.sum(),
    standings,
    drawn_count,
    grid,
    bars: found,
    hidden_ties,
    reversals,
  }
}

fn rank(table: Table) -> List<Standing> {
  claim places_each_method(table, result) and is_in_order(result)

  var standings = List.filled_by(table.methods.size, column => Standing {
    name: table.methods[column],
    column,
    doubled_rank_total: ranks.doubled_rank_total(table, column),
    mean_score: ranks.mean_score(table, column),
  })

  standings.sort_by(standing => (standing.doubled_rank_total, standing.name[..]))
  standings
}

// Returns the corrected p-value of each pair of places, in the order of `all_pairs`.
fn test_pairs(table: Table, standings: [Standing], settings: Settings) -> List<Probability> {
  pairs = all_pairs(standings.size)

  // Every pair starts from the same seed, so that other methods don't change its draws. Holm's
  // correction holds however the tests depend on each other.
  uncorrected = parallel.map(pairs, ((a, b)) => {
    paired = paired_scores(table, standings[a].column, standings[b].column)
    permutation.p_value(paired, settings.shuffles, settings.seed)
  })

  holm.correct(uncorrected)
}

// Each pair is judged once, from its better place, so that its two cells can't disagree.
fn fill_grid(
  table: Table,
  standings: [Standing],
  p_values: [Probability],
  alpha: Alpha,
) -> List<List<Matchup>> {
  proved require places_each_method(table, standings)
  claim has_true_records(table, standings, result)
  claim every (a, b) in all_pairs(standings.size) {
    result[a][b].verdict
      != if permutation.favors_first(
        paired_scores(table, standings[a].column, standings[b].column)
      ) {
        :worse
      } else {
        :better
      }
  }

  claim every at, (a, b) in all_pairs(standings.size) { result[a][b].p_value == p_values[at] }
  claim every a in 0..result.size {
    every b in 0..result.size { are_mirrors(result[a][b], result[b][a]) }
  }

  claim every row in result {
    every cell in row {
      (cell.verdict is :not_shown_to_differ) == (cell.p_value > alpha)
    }
  }

  against_itself = Matchup {
    record: Record { wins: 0, ties: table.queries.size, losses: 0 },
    p_value: permutation.certain,
    verdict: :not_shown_to_differ,
  }

  var grid = List.filled(standings.size, List.filled(standings.size, against_itself))
  pairs = all_pairs(standings.size)
  for at, (a, b) in pairs {
    invariant grid.size == standings.size and every row in grid { row.size == standings.size }
    invariant every done, (i, j) in pairs[..at] { grid[i][j].p_value == p_values[done] }
    invariant every i in 0..grid.size { grid[i][i] == against_itself }
    invariant every (i, j) in pairs[..at] {
      is_record_of(table, standings[i].column, standings[j].column, grid[i][j].record)
        and is_record_of(table, standings[j].column, standings[i].column, grid[j][i].record)
    }

    cell = matchup(table, standings[a].column, standings[b].column, p_values[at], alpha)
    grid[a][b] = cell
    grid[b][a] = cell.mirrored()
  }

  grid
}

// The picture lists these in this order, which is by the place of the method that was beaten.
fn find_reversals(standings: [Standing], grid: [List<Matchup>]) -> List<Pair> {
  proved require grid.size == standings.size and every row in grid { row.size == standings.size }
  proved require every a in 0..grid.size {
    every b in 0..grid.size { are_mirrors(grid[a][b], grid[b][a]) }
  }

  claim every (a, b) in result {
    0 <= a < grid.size and 0 <= b < grid.size and is_reversal(standings, grid, a, b)
  }

  claim every b in 0..grid.size {
    every a in 0..grid.size {
      if is_reversal(standings, grid, a, b) { result.has((a, b)) }
    }
  }

  var found = List<Pair>()
  for b, beaten in standings {
    for a, better in standings {
      if grid[a][b].verdict is :better and better.doubled_rank_total >= beaten.doubled_rank_total {
        found.push((a, b))
      }
    }
  }

  found
}

// With too few shuffles, one bar would join every method and say nothing about the scores.
fn check_shuffles(pair_count: Size, settings: Settings) {
  require pair_count > 0
  claim fails == has_too_few_shuffles(pair_count, settings)

  needed = permutation.shuffles_to_reach(Probability(settings.alpha.div(pair_count, :down)))
  if needed is some(least) and settings.shuffles >= least { return }
  fail TooFewShuffles { pair_count, needed }
}

fn paired_scores(table: Table, method: Size, rival: Size) -> List<(Score, Score)> {
  require method < table.methods.size, rival < table.methods.size
  claim result.size == table.queries.size
  claim every at, query in table.queries {
    result[at].0 == query.scores[method] and result[at].1 == query.scores[rival]
  }

  table.queries.map(query => (query.scores[method], query.scores[rival]))
}

fn matchup(table: Table, method: Size, rival: Size, p_value: Probability, alpha: Alpha) -> Matchup {
  require method < table.methods.size, rival < table.methods.size
  claim (result.verdict is :not_shown_to_differ) == (p_value > alpha)
  claim is_record_of(table, method, rival, result.record)
    and is_record_of(table, rival, method, result.mirrored().record)

  verdict: Verdict = if p_value > alpha {
    :not_shown_to_differ
  } else if permutation.favors_first(paired_scores(table, method, rival)) {
    :better
  } else {
    :worse
  }

  Matchup { record: ranks.record(table, method, rival), p_value, verdict }
}

fn Matchup.differs(self) -> Bool { @verdict is not :not_shown_to_differ }

// The same matchup, from the rival's side.
fn Matchup.mirrored(self) -> Matchup {
  claim are_mirrors(self, result)

  Matchup {
    record: Record { wins: @record.losses, ties: @record.ties, losses: @record.wins },
    p_value: @p_value,
    verdict: match @verdict {
      :better => :worse
      :worse => :better
      :not_shown_to_differ => :not_shown_to_differ
    },
  }
}

// The methods that are drawn, with the best first.
pub fn Comparison.leaders(self) -> [Standing] {
  claim result.size == @drawn_count
  claim every place, leader in result { identical(leader, @standings[place]) }

  @standings[..@drawn_count]
}

// The methods that aren't drawn, with the best first.
pub fn Comparison.outsiders(self) -> [Standing] {
  // No method goes unmentioned, and none is left out in favor of one with a worse average rank.
  claim @leaders().size + result.size == @standings.size
  claim every outsider in result {
    every leader in @leaders() { leader.doubled_rank_total <= outsider.doubled_rank_total }
  }

  @standings[@drawn_count..]
}

pub fn Comparison.average_rank(self, place: Size) -> F64 {
  F64(@standings[place].doubled_rank_total) / F64(2 * @query_count)
}

// True if even a method that won every query wouldn't test as different from the others.
pub fn Comparison.has_too_few_queries(self) -> Bool {
  least = permutation.least_for_queries(@query_count)
  holm.multiplied(least, pair_count(@standings.size)) > @settings.alpha
    and not @grid.any(row => row.any(cell => cell.differs()))
}
