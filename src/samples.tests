// Tables of scores that several modules' tests use.
import ./scores { Missing, Table }
import ./table_reader

pub fn read_table(text: Str, missing: Missing = :drop) -> Table {
  scores.tabulate(table_reader.parse(text), missing)
}

// The scores have commas between them.
pub data Line { id: Text, scores: Text }

// The commas in the header and the scores become `separator`. An id is written just as it is.
pub fn written(header: Str, rows: [Line], separator: Str = ",") -> Text {
  var text = "{header.replace(",", separator)}\n"
  for row in rows {
    text.add("{row.id}{separator}{row.scores.replace(",", separator)}\n")
  }

  text
}

// Each group is a number of queries, and the scores that they all have.
pub fn table_text(methods: Str, groups: [(Int, Str)]) -> Text {
  var rows = List<Line>()
  for group, (count, scores) in groups {
    for query in 0..count { rows.push(Line { id: "q{group}-{query}", scores }) }
  }

  written("query,{methods}", rows)
}

// The first of two methods wins each of these queries.
pub fn wins(ids: [Str]) -> List<Line> { ids.map(id => Line { id, scores: "0.5,0.4" }) }

// Five wins have a p-value of 0.063, so a row that's mistaken for a sixth makes "a" the better.
pub fn five_wins() -> Text { written("query,a,b", wins(["q1", "q2", "q3", "q4", "q5"])) }

// "lucky" has the highest mean, from one query, but "steady" wins all the others.
pub fn lucky_mean() -> Text {
  table_text("weak,lucky,steady", [(11, "0.1,0.4,0.5"), (1, "0.1,9,0.5")])
}

// "a" always beats "b", and "wild" is too erratic to tell from either.
pub fn hidden_tie() -> Text {
  table_text("a,b,wild", [(9, "0.51,0.5,0.4"), (3, "0.51,0.5,0.8")])
}

// "often" wins most queries by a little, and "big" wins the rest by a lot.
pub fn reversal() -> Text { table_text("often,big", [(20, "0.51,0.5"), (15, "0.1,0.9")]) }

// The same, but each wins half of the queries, so they have the same average rank.
pub fn same_rank() -> Text { table_text("a,b", [(15, "0.51,0.5"), (15, "0.1,0.9")]) }
