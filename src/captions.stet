// The picture's sentences: how it was made, and what the number line can't say.
import ./comparison { Comparison }
import ./pairs { Pair, pair_count }

pub fn summary(comparison: Comparison) -> Text {
  queries = comparison.query_count.with_noun("query", "queries")
  top = if comparison.outsiders().is_empty() { "" } else { "The top {comparison.drawn_count} of " }
  "{top}{comparison.standings.size} methods, ranked on the same {queries}. A bar joins methods that "
    + "weren't shown to differ, which doesn't prove that they're equal."
}

pub fn warnings(comparison: Comparison) -> List<Text> {
  var found = List<Text>()
  if comparison.left_out_count > 0 {
    queries = comparison.left_out_count.with_noun("other query was", "other queries were")
    found.push("{queries} left out for every method, because a score was missing.")
  }

  if comparison.filled_count > 0 {
    scores = comparison.filled_count.with_noun("missing score was", "missing scores were")
    found.push("{scores} counted as 0.")
  }

  if comparison.has_too_few_queries() {
    found.push("There are too few queries for any pair to test as different, whatever the scores.")
  }

  found
}

// Which pairs a list covers. A pair is leading if either of its methods is drawn.
pub type Scope = leading | outside

fn scope_of(comparison: Comparison, pair: Pair) -> Scope {
  if min(pair.0, pair.1) < comparison.drawn_count { :leading } else { :outside }
}

pub fn hidden_ties(comparison: Comparison, scope: Scope) -> List<Text> {
  listed(comparison, comparison.hidden_ties, "≈", scope)
}

pub fn reversals(comparison: Comparison, scope: Scope) -> List<Text> {
  listed(comparison, comparison.reversals, ">", scope)
}

fn listed(comparison: Comparison, pairs: [Pair], sign: Str, scope: Scope) -> List<Text> {
  pairs
    .filter(pair => scope_of(comparison, pair) == scope)
    .map(((a, b)) => "{name(comparison, a)} {sign} {name(comparison, b)}")
}

// A name that may have right-to-left text goes between Unicode's isolate marks, or it could change
// places with the text around it.
fn name(comparison: Comparison, place: Int) -> Text {
  text = comparison.standings[place].name
  if text.bytes.is_ascii() { text } else { "\u{2066}{text}\u{2069}" }
}

pub const grid_key = "Queries that the row's method won–tied–lost against the column's. It tested as better (▲ blue), as worse (▼ orange), or wasn't shown to differ (gray)."

pub fn procedure(comparison: Comparison) -> Text {
  settings = comparison.settings
  pairs = pair_count(comparison.standings.size).with_noun("pair", "pairs")
  "Two-sided paired permutation tests on the scores, with up to {settings.shuffles.with_commas()} "
    + "shuffles and seed {settings.seed}. P-values have Holm's correction for {pairs}, and a pair "
    + "differs if p ≤ {settings.alpha.text().without_trailing_zeros()}."
}
