// What the command says on standard error about the scores and the comparison.
import system
import ./comparison { Comparison, TooFewShuffles }
import ./scores { Table }

pub fn log_left_out(table: Table) {
  for row in table.averages_rows {
    id = system.unquoted_line(row.id)
    Log.line("tiebars: left out line {row.line} (\"{id}\"), which looks like a row of averages")
  }

  for id in table.left_out {
    Log.line("tiebars: left out query {id}, which lacks a score")
  }
}

pub fn log_filled(table: Table) {
  counts = List.filled_by(table.methods.size, at => (table.methods[at], table.filled_counts[at]))
  for (name, count) in counts.filter(((_, count)) => count > 0).sorted() {
    filled = "{count.with_noun("missing score")} of {name}"
    Log.line("tiebars: counted {system.unquoted_line(filled)} as 0")
  }
}

pub fn log_outsiders(compared: Comparison) {
  for standing in compared.outsiders() {
    name = system.unquoted_line(standing.name)
    Log.line("tiebars: {name} is outside the top {compared.drawn_count}")
  }
}

pub fn advice(shortage: TooFewShuffles) -> Text {
  pairs = shortage.pair_count.with_noun("pair", "pairs")
  needed = shortage.needed else return "--alpha is too small to share among {pairs} of methods"
  "too few shuffles to show any difference among {pairs} of methods: --shuffles must be at least {needed}"
}
