// Tables of scores that several modules' tests use.
import ./scores { Missing, Table }
import ./table_reader

pub fn read_table(text: Str, missing: Missing = :drop) -> Table {
  scores.tabulate(table_reader.parse(text), missing)
}

// Each group is a number of queries, and the scores that they all have.
pub fn table_text(methods: Str, groups: [(Int, Str)]) -> Text {
  var text = "query,{methods}\n"
  for group, (count, scores) in groups {
    for query in 0..count { text.add("q{group}-{query},{scores}\n") }
  }

  text
}

// "lucky" has the highest mean, from one query, but "steady" wins all the others.
pub fn lucky_mean() -> Text {
  table_text("weak,lucky,steady", [(11, "0.1,0.4,0.5"), (1, "0.1,9,0.5")])
}

// "a" always beats "b", and "wild" is too erratic to tell from either.
pub fn hidden_tie() -> Text {
  table_text("a,b,wild", [(9, "0.51,0.5,0.4"), (3, "0.51,0.5,0.8")])
}

// "often" wins most queries by a little, and "big" wins the rest by a lot.
pub fn reversal() -> Text { table_text("often,big", [(20, "0.51,0.5"), (15, "0.1,0.9")]) }

// The same, but each wins half of the queries, so they have the same average rank.
pub fn same_rank() -> Text { table_text("a,b", [(15, "0.51,0.5"), (15, "0.1,0.9")]) }
