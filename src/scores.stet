// Turns the scores that were read into a table in which every method has a score on every query, by
// leaving out queries or filling in zeros.
import ./cells { Score, are_distinct, is_id_of_averages }

// A query's scores are in the order of its table's methods.
pub data Query { id: Text, scores: List<Score> }

pub data AveragesRow { line: Int, id: Text }

// A missing score either has its query left out, or counts as 0.
pub type Missing = drop | zero

// A cell is none where its method has no score.
pub data Row { id: Text, cells: List<Score?> }

// The scores as they were read, before anything is done about those that are missing.
pub type Sheet {
  pub readonly methods: List<Text>,
  pub readonly rows: List<Row>,
  averages_rows: List<AveragesRow>,
}
  claim @methods.size >= 2 and are_distinct(@methods)
  claim every row in @rows {
    row.cells.size == @methods.size and not is_id_of_averages(row.id)
  }
  claim every later in 0..@rows.size {
    every earlier in 0..later { @rows[earlier].id < @rows[later].id }
  }

// Each reader has to prove the claims above of what it read.
pub fn Sheet.new(
  take methods: List<Text>,
  take rows: List<Row>,
  take averages_rows: List<AveragesRow>,
) -> Sheet {
  proved require methods.size >= 2 and are_distinct(methods)
  proved require every row in rows {
    row.cells.size == methods.size and not is_id_of_averages(row.id)
  }

  proved require every later in 0..rows.size {
    every earlier in 0..later { rows[earlier].id < rows[later].id }
  }

  Sheet { methods, rows, averages_rows }
}

pub type Table {
  pub readonly methods: List<Text>,
  // These are sorted by id, so that the order of the file's rows changes no result.
  pub readonly queries: List<Query>,
  // The ids of the queries that were left out because scores are missing.
  pub readonly left_out: List<Text>,
  // How many of each method's scores were missing, and count as 0.
  pub readonly filled_counts: List<Size>,
  // These are in the file's order.
  pub readonly averages_rows: List<AveragesRow>,
}
  claim @methods.size >= 2 and @queries.size >= 1
  // Every method has a score on every query.
  claim every query in @queries { query.scores.size == @methods.size }
  // No method is ranked on filled-in scores alone.
  claim @filled_counts.size == @methods.size
  claim every count in @filled_counts { count < @queries.size }
  // A row of averages is never a query, not even one that lacks a score.
  claim every query in @queries { not is_id_of_averages(query.id) }
  claim every id in @left_out { not is_id_of_averages(id) }
  // A name stands for one method.
  claim are_distinct(@methods)
  // No query counts twice, and the order of the queries is fixed by their ids.
  claim every later in 0..@queries.size {
    every earlier in 0..later { @queries[earlier].id < @queries[later].id }
  }

// Why a sheet's missing scores can't be dealt with as was asked.
pub type Refusal = no_complete_queries | no_scores(method: Text) | negative(id: Text, method: Text)

pub fn Refusal.message(self) -> Text {
  match self {
    :no_complete_queries => "no query has a score for every method"
    :no_scores(method) => "\"{method}\" has no score on any query"
    :negative(id, method) =>
      "can't count missing scores as 0, since a 0 would beat a negative score, such as that of "
        + "\"{method}\" on query \"{id}\""
  }
}

// This is kept apart from `Row.is_kept`, so that one slip can't change both.
spec fn counts(row: Row, missing: Missing) -> Bool {
  (any cell in row.cells { cell is not none })
    and (missing is :zero or every cell in row.cells { cell is not none })
}

spec fn lacks_a_method(rows: [Row], method_count: Int) -> Bool {
  require every row in rows { row.cells.size == method_count }

  any method in 0..method_count {
    every row in rows { row.cells[method] is none }
  }
}

spec fn has_gap_and_negative(rows: [Row]) -> Bool {
  (any row in rows { has_gap(row) }) and any row in rows { has_negative(row) }
}

spec fn has_gap(row: Row) -> Bool {
  any cell in row.cells { cell is none }
}

spec fn has_negative(row: Row) -> Bool {
  any cell in row.cells { cell is some(score) and score < 0.0 }
}

pub fn tabulate(take sheet: Sheet, missing: Missing) -> Table {
  spec given = old sheet
  spec counted = given.rows.filter(row => counts(row, missing))

  // Each query that counts keeps its own scores, with a 0 in each gap, and the rest are left out.
  claim if succeeds {
    result.methods == given.methods
      and result.queries.size == counted.size
      and every at, row in counted {
        result.queries[at].id == row.id and every method, cell in row.cells {
          result.queries[at].scores[method] == (cell else 0.0)
        }
      }
  }

  claim if succeeds {
    result.left_out == given.rows.filter(row => not counts(row, missing)).map(row => row.id)
  }

  // Each score that's filled in is counted, for its own method.
  claim if succeeds {
    every method, count in result.filled_counts {
      count == counted.count(row => row.cells[method] is none)
    }
  }

  // A method never wins a query that it had no score for.
  claim if succeeds {
    every at, row in counted {
      every method, cell in row.cells {
        scores = result.queries[at].scores
        if cell is none {
          every rival in scores { not (scores[method] > rival) }
        }
      }
    }
  }

  // It only refuses a method with no score that counts, or a gap that could beat a negative score.
  claim fails == (lacks_a_method(counted, given.methods.size) or has_gap_and_negative(counted))

  Sheet { methods, rows, averages_rows } = take sheet
  left_out = rows.filter(row => not row.is_kept(missing)).map(row => row.id)
  kept = rows.filter(row => row.is_kept(missing))
  prove identical(kept, counted)
  filled_counts: List<Size> =
    List.filled_by(methods.size, method => kept.count(row => row.cells[method] is none))

  prove every method, count in filled_counts {
    if count > 0 {
      any row in kept { row.cells[method] is none and has_gap(row) }
    }
  }

  prove every row in kept {
    every method, cell in row.cells {
      if cell is none { filled_counts[method] > 0 }
    }
  }

  prove filled_counts.any(count => count > 0) == any row in kept { has_gap(row) }

  if missing is :zero and filled_counts.find(kept.size) is some(method) {
    fail Refusal.no_scores(methods[method])
  }

  if kept.is_empty() { fail Refusal.no_complete_queries }
  if filled_counts.any(count => count > 0) { refuse_negative(methods, kept) }

  queries = kept.map(row => Query { id: row.id, scores: row.cells.map(cell => cell else 0.0) })
  Table { methods, queries, left_out, filled_counts, averages_rows }
}

fn Row.is_kept(self, missing: Missing) -> Bool {
  claim if @cells.size > 0 { result == counts(self, missing) }

  match missing {
    :drop => @cells.all(cell => cell is not none)
    :zero => @cells.any(cell => cell is not none)
  }
}

fn refuse_negative(methods: [Text], rows: [Row]) {
  claim fails == any row in rows { has_negative(row) }

  for row in rows {
    for method, cell in row.cells {
      if cell is some(score) and score < 0.0 { fail Refusal.negative(row.id, methods[method]) }
    }
  }
}
