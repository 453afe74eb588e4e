// Joins the methods' evaluation files into one sheet of scores.
import ./cells { Score, are_distinct, is_id_of_averages }
import ./scores { Row, Sheet }

// One method's cells, by their ids, including any averages.
pub type Column = Map<Text, Score?>

pub fn join_columns(methods: [Text], columns: [Column]) -> Sheet {
  proved require methods.size == columns.size and methods.size >= 2 and are_distinct(methods)
  claim result.methods == methods

  // The rows are the queries that any column lists, and each cell is from its own method's column.
  claim every column in columns {
    every id, _ in column {
      is_id_of_averages(id) or any row in result.rows { row.id == id }
    }
  }

  claim every row in result.rows {
    any column in columns { column.has(row.id) }
  }

  claim every row in result.rows {
    every method, column in columns {
      if column.get(row.id) is some(cell) {
        row.cells[method] == cell
      } else {
        row.cells[method] is none
      }
    }
  }

  ids = listed_ids(columns)
  rows = ids.map(id => Row { id, cells: columns.map(column => cell_of(column, id)) })
  Sheet.new(methods, rows, averages_rows: [])
}

fn listed_ids(columns: [Column]) -> List<Text> {
  claim every column in columns {
    every id, _ in column { is_id_of_averages(id) or result.has(id) }
  }

  claim every id in result {
    not is_id_of_averages(id) and any column in columns { column.has(id) }
  }

  claim every later in 0..result.size {
    every earlier in 0..later { result[earlier] < result[later] }
  }

  var ids = Set<Text>()
  for at, column in columns {
    invariant every done in columns[..at] {
      every id, _ in done { ids.has(id) }
    }

    invariant every id in ids {
      any listing in columns { listing.has(id) }
    }

    for id, _ in column { ids.add(id) }
  }

  ids.keys().filter(id => not is_id_of_averages(id)).sorted()
}

fn cell_of(column: Column, id: Str) -> Score? { try column.get(id) }
