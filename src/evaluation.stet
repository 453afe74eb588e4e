// Reads one method's scores from its evaluation file, as `trec_eval -q` writes it.
import ./byte_order_marks
import ./cells
import ./joining { Column }

pub type Problem =
  | wrong_field_count(line: Int, found: Int)
  | repeated_query(line: Int, id: Text)
  | not_a_number(line: Int, value: Text)
  | no_scores(measure: Text, per_query: List<Text>)

pub fn Problem.message(self) -> Text {
  match self {
    :wrong_field_count(line, found) =>
      "line {line}: expected 3 fields (measure, query id, value), but found {found}"
    :repeated_query(line, id) => "line {line}: query \"{id}\" appears twice"
    :not_a_number(line, value) => "line {line}: the score isn't a finite number: \"{value}\""
    :no_scores(measure, per_query) => {
      hint = if per_query.is_empty() {
        "It has no measures per query, which trec_eval -q would write"
      } else {
        "Its measures per query are: {per_query.join(", ")}"
      }

      "no query has a score for \"{measure}\". {hint}"
    }
  }
}

data Entry { line: Int, measure: Str, id: Str, value: Str }

pub fn parse(text: Str, measure: Str) -> Column {
  var column = Column()
  for at, line in text.lines() {
    entry = parse_entry(line, at + 1) else continue
    if entry.measure != measure { continue }
    if column.has(entry.id) { fail Problem.repeated_query(entry.line, entry.id) }
    column[entry.id] = cells.as_score(entry.value) catch _ {
      fail Problem.not_a_number(entry.line, entry.value)
    }
  }

  if not column.any((id, cell) => cell is not none and not cells.is_id_of_averages(id)) {
    fail Problem.no_scores(measure, measures_per_query(text))
  }

  column
}

const separators = ascii_set(" \t")

// Returns none for a blank line.
fn parse_entry(text: Str, line: Int) -> Entry? {
  if text.is_blank() { return none }
  fields = byte_order_marks.strip(text).split_in(separators).filter(field => not field.is_empty())
  [measure, id, value] = fields else fail Problem.wrong_field_count(line, fields.size)
  Entry { line, measure, id: cells.as_id(id), value }
}

fn measures_per_query(text: Str) -> List<Text> {
  var measures = Set<Text>()
  for at, line in text.lines() {
    entry = parse_entry(line, at + 1) else continue
    if not cells.is_id_of_averages(entry.id) { measures.add(entry.measure) }
  }

  measures.keys().sorted()
}
