// What a cell means as a query's id, a method's name or a score. Tables and evaluation files share
// these rules.
import unicode

pub type Score = F64 where it.is_finite()

// The spaces around an id aren't part of it, but those inside it are.
pub fn as_id(cell: Str) -> Str { unicode.trim(cell) }

// An id still has its quotes in an evaluation file, or in a TSV whose quotes are plain text.
pub fn is_id_of_averages(id: Str) -> Bool {
  word = unquoted(id)
  word.is_blank() or word.lower_ascii() is "all" | "mean" | "amean" | "average" | "avg"
}

// Drops one pair of double quotes from around an id, and the spaces just inside them.
pub fn unquoted(id: Str) -> Str {
  opened = id.strip_prefix("\"") else return id
  inner = opened.strip_suffix("\"") else return id
  as_id(inner)
}

// A picture shows any run of spaces as one, so names that differ only there are the same name.
pub fn as_name(cell: Str) -> Text { unicode.words(cell).join(" ") }

pub spec fn are_distinct(names: [Text]) -> Bool {
  every later in 0..names.size {
    every earlier in 0..later { names[earlier] != names[later] }
  }
}

pub data NotANumber {}

// Returns none for a missing score.
pub fn as_score(cell: Str) -> Score? {
  if is_missing(cell.trim()) { return none }
  score = parse_finite(cell.trim()) else fail NotANumber {}
  score
}

fn parse_finite(cell: Str) -> Score? { Score.of(try cell.to_float()) }

fn is_missing(cell: Str) -> Bool {
  cell.is_blank() or cell.lower_ascii() is "na" | "n/a" | "nan"
}
